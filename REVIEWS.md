# Reviews

## 2027-01-07, at 349a755

No bug was found.

### What was tried
All of it was in the built program, on a terminal.

- About 9,000 random steps (notes, erasures, pasted solutions, `r`, `t`, `n` and `s`) in all eight
  exercises, against a separate checker and solver written from README.md. After each step, the
  title, the table and its marks, each complaint's rule, voices, notes and chords, the warning and
  its notes, "Solved!" and any refusal agreed. So did all 185 saved files. All twelve rules came up.
- `t` twice and 1,000 times, at octaves 0 and 9, with double signs, around saves and `q`, and with
  `r` in exercises 6 and 8. The solver agrees on which keys and levels have no solution.
- Pastes with control codes, broken UTF-8, other digits and spaces, and a pause of up to 35 seconds.
  Function keys, the mouse, and Esc with another key.
- Windows from 1 by 1 to 1000 by 500, a resize during a paste, during `q`'s question and after
  Ctrl-Z, and paging through 61 complaints at 80 by 24.
- Saving when the name is taken by a dangling link, a folder, a pipe or 5,000 files, when the folder
  has been removed or renamed, and from two programs at once. No file was replaced.

Not tried: a full disk, and the kind of shared folder where README.md says that a save could
replace a file. The lines' colors weren't checked.

### For the owner to decide
None of these breaks a rule in SPEC.md, README.md or NOTES.md.

1. **On a terminal that doesn't mark pastes, a paste can lose every note.** Type `a3 f4 c5`, and send
   the word `quality` as such a terminal would. Its `q` asks, its `y` answers, and the program ends.
   README.md names this gap. Should the question ignore a `y` that arrives together with the `q`?
2. **A typed sign that isn't `#` or `b` is skipped, and the note is still written.** `f♯4` and `fx4`
   write F4. With Caps Lock on, `EB4` writes B4. The help that `♯` or `x` brings up is gone at the
   digit, and a capital B brings none. Pasted, all three are refused. Should typing refuse them too?
3. **`t` doesn't move every exercise, as its ticket asks.** It's refused in exercise 8, and in
   exercise 6 at strict, since neither would have a solution. This is NOTES.md's open question.
4. **A paste whose end mark never arrives takes every key, even Ctrl-C.** Send `ESC [200~f4`, and
   then Ctrl-C or `q`: nothing happens until `ESC [201~` comes. It takes a faulty terminal or link,
   but closing the window then loses unsaved notes. Is that an acceptable price for never taking
   pasted text as a command?

### What was called proved
The program gets both of these right, but README.md called them proved, and now calls them tested.
Each slip was made in a throwaway copy, where `stet prove` still passed.

- That a saved file's title is in the key of its music. The slip: `Exercise.title` names the other
  key.
- That a paste writes all of its notes or none. The slip: `handle_paste` cuts a paste that's too
  long down to the room that's left.

## 2027-01-07, at a8094ec

No bug was found. This review looked where the one above didn't, whose four questions still stand.
It didn't check what README.md calls proved.

### What was tried
All of it was in the built program, on a terminal.

- **Colors and the list.** About 1,500 random screens, across the exercises, both levels and keys,
  and six window sizes. All twelve rules came up. No line had a color without a complaint, every
  note had its initial, each screen matched a full redraw, and Page Down reached every complaint,
  in its rule's color. On 28 screens blue or orange was wholly covered, as NOTES.md allows.
- **The panel,** at every height from 24 to 60, at both levels, and with Tab. No rule was cut short.
- **Failing disks,** simulated by making system calls fail or stall: full, over quota, read-only,
  access denied, a size limit, a failed flush or rename, and no hard links. Each failure said "Not
  saved", and left no partial file. `q` still asked, and `s` worked once the fault had gone. If only
  the folder's flush fails, it says "Not saved" although the whole file is there.
- **Stopping during a slow save.** Ctrl-C waits for the save, and SIGTERM leaves no file. SIGKILL
  leaves a hidden one, which the next save removes.
- **Quick keys.** 270 random runs of keys, pastes, clicks and scrolling, some during `q`'s question,
  gave the same screen whether they were sent at once or one by one.
- **Terminals.** Eight settings of TERM, NO_COLOR, no terminal at all, and closing the terminal. Four
  signals, each of which put the terminal back. In tmux, pastes were still taken as pastes after
  Ctrl-Z, `bg`, `fg` and SIGSTOP. A paste's start and end marks were also split at every byte.
- **Speed.** `t` and `r` take under 2 ms in exercise 3. A paste of 105 MB was refused in 5 seconds,
  with 520 MB of memory.

Not tried: a disk that's really full or shared, and any terminal but tmux and a scripted one.

### For the owner to decide
1. **On a disk with neither hard links nor a rename that refuses to replace, a save can destroy
   another program's file.** README.md names this gap, but NOTES.md's rule 6 makes no exception. With
   such a disk simulated and its rename slowed, solve exercise 1, press `s`, and have another program
   create four-steps-home.txt before the rename. The reply is "Saved as four-steps-home.txt.", and
   the other file is gone. Two copies of this program, on one machine, kept both of their files.
   Should it refuse to save on such a disk, or is the risk small enough?
2. **Rule 9's complaint can ask for what the soprano already does.** In exercise 7, press `r`, and
   write the soprano B#4 in chord 6 and Db5 in chord 7. It says "Soprano B#4→Db5 should rise a
   semitone.", and that is a rise of a semitone. The rule is rightly broken, since Db isn't the next
   letter, and rule 1's complaint beside it names C#5. The words are the ticket's. Should they name
   the note, as in "should rise to C#5"?
3. **With 16 colors, rules 7 to 12 are yellow, like rule 4.** Run it with TERM set to `xterm` or
   `screen`. `r c4 a3` draws a crossing's bracket in bold yellow, and `r a3 c4 f5` draws wide
   spacing's in bold bright yellow, where README.md says orange. A terminal that shows bold as bright
   makes them the same. The list still gives each rule's number. Should those rules have another
   color there, or should README.md ask for 256 colors?
