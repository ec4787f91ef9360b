# Chords Over a Falling Bass

A harmony exercise for the terminal. It gives you a falling bass with chord names, and you type the
tenor, alto and soprano. The voices are drawn as lines, which take the color of any rule that they
break, and you're warned when your notes leave no legal way to finish. There are eight exercises,
and two levels of rules. All but the last can be tried a whole tone higher too.

## Running it

    stet build
    tmp/main

It needs a UTF-8 terminal of at least 80 by 24. In a smaller window only `q`, the answers to its
question and Ctrl-C work, and your work waits as you left it. It takes 256 colors to tell orange
from yellow.

Some things to type in the first exercise, each from a fresh start:

- `c4 f4 a4 c4 e4 g4` makes parallel octaves between the bass and the alto.
- `f3 f4` is a dead end, since the soprano can't sing both A and C.
- `a3 f4 c5 g3 g4 c5 g3 f4 b4 g3 e4 c5` solves it, and `s` then saves four-steps-home.txt:

      Four steps home, in C major

      Soprano  C5  C5  B4  C5
      Alto     F4  G4  F4  E4
      Tenor    A3  G3  G3  G3
      Bass     F3  E3  D3  C3
      Chord    F   C   G7  C

| Key | What it does |
|-|-|
| `a` to `g`, any `#` or `b`, then a digit | Writes a note, such as `c4` (middle C), `f#4` or `bb3`, and moves up a voice or on to the next chord |
| Arrows | Move to any upper note |
| Backspace, Delete | Erase |
| Esc | Drops a half-typed note |
| Page Down, Page Up | Scroll the complaints |
| `n`, `p` | Turn to the next or the previous exercise |
| `r` | Switches the open exercise between the basic and the strict rules |
| `t` | Moves the open exercise up a whole tone, or back to its own key |
| Tab | Swaps the halves of the strict rules, if the panel has no room for all twelve |
| `s` | Saves a solved exercise in the working folder |
| `q` | Quits, and asks first if any notes aren't saved |
| Ctrl-C | Quits at once. It doesn't ask, and unsaved notes are lost |

A note's sign is `#`, `##`, `b`, `bb` or nothing. Any other, such as `x`, `♯`, `#b` or a capital B,
spoils the half-typed note, which is then struck through. Its digit drops it with a reply, and
writes nothing. The letters a and c to g start afresh, in either case. Space, Enter and the command
keys spoil nothing.

In the table, `!` marks a note that a complaint names, and `?` one that causes a dead end. Rules 7
to 12 never mark the bass.

You can also paste whole notes, with or without spaces, tabs or line ends around them. A paste drops
any half-typed note, and writes from the cursor as typing would. If it holds anything else, or has
more notes than there are places left in the exercise, it's refused with a reply and changes
nothing. This needs a terminal that marks pastes, as most do. On any other, a paste can't be told
from typing, so its letters act as keys. If a paste's end never arrives, as over a faulty link, it
goes on taking every key, even Ctrl-C, since pasted text must never be a command.

A save creates a file under a free name and then writes it, so it replaces no other file on any
disk, even in a shared folder. If the disk fails, it removes that file again, and the reply says so
if it can't. Ctrl-C waits for a save, but if the program is killed or the power fails in mid-save,
an empty or unfinished file can be left under that name. Later saves leave it alone.

## The rules
Each exercise starts at the basic level, which has six rules. They're in the panel on the right.

1. Use only the chord's notes, spelled as the chord spells them (red).
2. Use all of its notes. The bass counts (red).
3. Keep the soprano in C4–G5, the alto in G3–D5 and the tenor in C3–G4 (red).
4. Voices may meet, but may not cross (yellow).
5. No two voices move the same way in perfect fifths or octaves. Unisons and compound intervals
   count too (magenta).
6. An upper voice moves at most five semitones, a perfect fourth (blue).

`r` makes the open exercise strict, which adds six more (all orange). The key is the one in the
title, and its leading note is one letter and one semitone below the keynote, in minor too. A step
goes to the next letter.

7. The soprano is at most 12 semitones above the alto, and the alto at most 12 above the tenor.
8. No two voices of a chord have the leading note. The bass counts.
9. If the soprano has the leading note and the next chord's root is the keynote, the soprano rises
   by a step of one semitone.
10. An upper voice that has the seventh of a 7 chord falls by a step of one or two semitones.
11. No upper voice moves by an augmented second, a step of three semitones.
12. No voice is higher than the voice just above it was in the chord before, or lower than the voice
    just below it was. The bass counts.

Rules 7 and 12 go by pitch alone, and 8 to 11 by spelling too. The panel shows all twelve in a
window of 42 rows or more, and otherwise six at a time.

Each exercise keeps its own level. Switching keeps your notes and judges them again. A strict save
has " (strict)" after its title, and notes that were saved at either level count as saved. The
eighth exercise has no strict solution, so it stays at basic.

## A whole tone higher
`t` moves the key in the title, the chords, the bass and your notes by one letter and two semitones,
and judges the notes again. The cursor, the level and the voices' ranges stay, and a half-typed note
is dropped. Each exercise stays in the key where you leave it. A save is in the key that's showing,
and notes only count as saved in that key.

`t` is refused, with a reply, in two cases:

- One of your notes would need a third sharp or flat, or an octave outside 0 to 9.
- The exercise would have no solution at its level. A tone higher, the eighth has none at all, and
  the sixth has no strict one. So `r` is also refused while the sixth is moved, and says that it has
  no strict solution in this key.

## What's proved, and what's tested
src/rulebook.stet states the rules apart from the code that checks them. What follows is proved
against it, for any notes at either level and in either key. It isn't proved that the program never
crashes or hangs. Indexes and arithmetic are checked at run time.

Three things that the rules below rely on are only tested:

- **The exercises themselves.** That each has the title, chords and falling bass of its row in
  src/exercises.stet, that these are a whole tone higher after `t`, and that rules 8 and 9 go by the
  key in the title. So it's tested, for all eight, that a title names the key of the music under it,
  on the screen or in a saved file.
- **The keyboard.** That each key does the job that the table of keys gives it, in the open
  exercise.
- **The screen.** The wording of replies, the lines, marks and colors, the panel, and the drawing,
  order and scrolling of the list.

**Exercises and notes**
- Every exercise has a solution at its present level and in its present key. The build checks this
  for basic in the exercise's own key, and the program checks it at each `r` or `t`.
- An exercise always keeps the chords and the bass that it's given for its present key.
- A note's pitch agrees with the circle of fifths, and a chord's tones are those of its name.

Only tested: that notes are read and shown by their right names (all 350), and that no chord's name
is refused wrongly (all 140).

**Levels**
- An exercise starts at basic. Its level can be switched exactly when it has a strict solution in
  its present key, whatever notes are written.
- A switch changes no note, written or half typed. Nor does it move the cursor, or change another
  exercise.
- Writing, erasing, pasting, moving the cursor and turning the page change no level.

**Moving a whole tone**
- An exercise starts in its own key. Writing, erasing, pasting, moving the cursor, turning the page
  and switching the level leave it in the key that it's in.
- A move takes every note that you wrote a whole tone up, or back down, by spelling as well as
  pitch. Empty places stay empty, and a half-typed note is dropped. The level, the cursor and the
  other exercises stay as they are.
- It's refused exactly when a note can't be written in the other key, or the exercise has no
  solution there at its level. Then only the reply changes. If several notes can't be written, the
  one to blame is the first in the order of typing.
- Moving straight back is never refused, and gives the same notes, complaints and warning as before.

**Complaints**
- Any solution passes, and nothing else does. When the list says that all is well, it says "Solved!"
  exactly when the notes are a solution.
- Every complaint is true of the voices and chords that it's about. None is left out, except that a
  missing note is only reported once its chord is full and has no wrong note.
- A complaint blames just the upper notes that cause it. Erasing any of them ends it, and changing
  the others doesn't.

Only tested: that the rules in the panel say what the rulebook does, that a complaint's sentence
gives the right rule's number, voices, chords and notes, that it never asks for the move that a
voice already makes, that none is listed twice, and that a solution always gets its "Solved!" line
and the heading's "solved".

**Dead ends**
- There's a complaint or a warning exactly when there's no way to finish.
- The warning treats every note that has a complaint as erased. It comes exactly when there's still
  no way to finish.
- Its chords are the first passage that can't be finished, and the shortest one that ends there.
- The notes that it blames are written in those chords and have no complaint. They block the chords
  by themselves, and wouldn't if any one of them were erased.
- The complaints and the warning are always those of the present notes, level and key, and each gets
  a line in the list under the picture. The list only says that all is well when there's a way to
  finish.

Only tested: that the warning's sentence names those chords and notes.

**Writing**
- A half-typed note that isn't spoiled is exactly the letter and the signs that you typed, with no
  character but a space left out. A b or B never starts it afresh.
- Its digit puts it at the cursor, and changes no other note in any exercise. A spoiled note is
  never written.
- Erasing empties one place, and changes no other. That's the place at the cursor, though Backspace
  may first step back by one from an empty place. While a note is half typed, erasing changes no
  written note.
- Moving the cursor and turning the page change no written note.

Only tested, partly against a plain model: that a rightly spelled note is never spoiled (all 350),
what drops a spoiled one, and where the cursor goes.

**Pasting**
- The code that writes pasted notes writes all that it's given, in order from the cursor, and
  changes no other note. If they don't fit before the end of the exercise, only the reply changes.
- The code that takes a paste never saves, quits, asks to quit or turns the page. If it can't read
  the text as notes, only the reply changes.

Only tested: reading the text as notes (all 350 in either case, and short texts against a plain
grammar), and passing them all on to be written, so that a paste is never cut short to fit. Also
that no paste is handled as keys, where the cursor ends up, dropping the half-typed note, and
ignoring a paste that's blank or made while `q` is asking.

**A window that's too small**
- The code that takes keys and pastes there saves nothing, and changes nothing except whether `q` is
  asking its question. It only lets through Ctrl-C, and keys while that question is open.

Only tested: that this code is the first to get each key and paste, at just those sizes, and that
the keys that it lets through only quit or answer the question.

**Saving**
- An exercise is only saved when it's solved at its level and in its present key. A solved one is
  never refused as unsolved.
- A save only succeeds once a new file has been written and flushed, and the name that it gives is
  that file's. It never removes a file that it reports as saved.
- If the disk fails after the file was created, the save removes it, or reports that it couldn't.
- " (strict)" is added to the title exactly when the level is strict, so such a file keeps all
  twelve rules.
- The file holds the title, and then a table of just that exercise's notes and chords, each in its
  own row and column and spelled as it was written.
- The compiler checks that this is the program's only use of files. It never renames one, and only
  writes or removes a file that it has itself created under a free name.

Only tested: laying the table out as text, which a library does, how the name is chosen, which notes
count as saved and so when `q` asks first, and saving on a failing disk, by two students at once or
beside another program. The disk without hard links or a rename that refuses to replace is only
simulated, by a script that needs strace.

The system can't check a file and remove it in one step. So when a failed save removes its own
file, it first checks that the name is still that file's, but would miss a program that replaced the
file in the instant after the check. One that only takes free names is never affected.
