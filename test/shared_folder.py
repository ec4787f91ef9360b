#!/usr/bin/env python3
# Saves with the built program, PROGRAM, while another program takes the file's name.
#
# strace plays a slow disk with neither hard links nor a rename that refuses to replace. A fake disk
# won't do, since nothing can come between its look at a name and its rename.
import os, pty, re, select, subprocess, sys, time
from pathlib import Path

CALL_SECONDS = 0.2
STRACE = ["strace", "-f", "-o", os.devnull]
DISK = [
    "-einject=renameat2:error=EINVAL",
    "-einject=/^link:error=EPERM",
    f"-einject=/^(open.*|rename|renameat)$:delay_enter={int(CALL_SECONDS * 1e6)}",
]
FIRST, SECOND = Path("four-steps-home.txt"), Path("four-steps-home-2.txt")


# Returns the sentence that begins with these words, once Ctrl-L has had the whole screen redrawn.
def wait_for(terminal, words):
    os.write(terminal, b"\x0c")
    output, pattern = b"", rb"(?s)\x1b\[2J.*(%s[^\x1b]*)\x1b" % words.encode()
    while not (found := re.search(pattern, output)):
        assert select.select([terminal], [], [], 30)[0], f"it didn't show {words}, but {output}"
        output += os.read(terminal, 65536)
    return found[1].decode().strip()


def take_name():
    try:
        with FIRST.open("x") as file:
            file.write("mine")
        return True
    except FileExistsError:
        return False


def save_repeatedly(terminal):
    wait_for(terminal, "Four steps home")
    os.write(terminal, b"a3 f4 c5 g3 g4 c5 g3 f4 b4 g3 e4 c5")
    wait_for(terminal, "Solved!")

    # Each call that can give a file its name is slow, so this comes during each of them in turn.
    for call in range(5):
        os.write(terminal, b"s")
        time.sleep((call + 0.5) * CALL_SECONDS)
        has_name = take_name()
        reply = wait_for(terminal, "Saved as ")
        if has_name:
            assert FIRST.read_text() == "mine", "the save destroyed the other program's file"
            FIRST.unlink()

        saved = SECOND if has_name else FIRST
        assert reply == f"Saved as {saved}." and list(Path().iterdir()) == [saved], reply
        assert saved.read_text().endswith("Chord    F   C   G7  C\n")
        saved.unlink()

        os.write(terminal, b"h")  # This replaces the reply.
        wait_for(terminal, "Type a letter")


try:
    subprocess.run(STRACE + ["true"], check=True)
except (OSError, subprocess.CalledProcessError):
    Path(os.environ["SKIP_FILE"]).write_text("strace doesn't work here")
    sys.exit()

pid, terminal = pty.fork()
if pid == 0:
    subprocess.run(["stty", "rows", "24", "cols", "80"], check=True)
    os.execvp("strace", STRACE + DISK + [os.environ["PROGRAM"]])

try:
    save_repeatedly(terminal)
finally:
    os.close(terminal)  # This ends the program.
    os.waitpid(pid, 0)
