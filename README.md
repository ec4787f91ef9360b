# Chords Over a Falling Bass

This is a harmony exercise for the terminal, for students who are learning to write in four parts.
It gives you a falling bass with chord names, and you type the tenor, alto and soprano. The voices
are drawn as lines, which take the color of any rule that they break, and you're warned when your
notes leave no legal way to finish. There are eight exercises, and two levels of rules.

## Solving and saving an exercise
You need a UTF-8 terminal of at least 80 by 24, with 256 colors to tell orange from yellow. In a
smaller window you can only quit, and your work waits as you left it. Build and start the program:

    stet build
    tmp/main

A note is a letter, then `#`, `##`, `b`, `bb` or no sign, and then its octave, as in `c4` (middle
C), `f#4` or `bb3`. The cursor goes up through the tenor, alto and soprano, and then on to the next
chord. To solve the first exercise, type this:

    a3 f4 c5 g3 g4 c5 g3 f4 b4 g3 e4 c5

The screen says "Solved!". Press `s`, and the program saves four-steps-home.txt in the working
folder:

    Four steps home, in C major

    Soprano  C5  C5  B4  C5
    Alto     F4  G4  F4  E4
    Tenor    A3  G3  G3  G3
    Bass     F3  E3  D3  C3
    Chord    F   C   G7  C

To see a mistake, start again and type `c4 f4 a4 c4 e4 g4`. The list under the picture complains of
parallel octaves between the bass and the alto, and `!` marks those notes. If you start with `f3 f4`
instead, it warns of a dead end, since the soprano can't sing both A and C, and `?` marks the notes
that cause it.

| Key | What it does |
|-|-|
| Arrows | Move to any upper note |
| Backspace, Delete | Erase a note |
| Esc | Drops a half-typed note |
| Page Down, Page Up | Scroll the complaints |
| `n`, `p` | Turn to the next or the previous exercise |
| `r` | Switches the open exercise between the basic and the strict rules |
| `t` | Transposes the open exercise up a whole tone, or back to its own key |
| Tab | Swaps the halves of the strict rules, if the panel has no room for all twelve |
| `s` | Saves a solved exercise in a new file, adding -2, -3 and so on if the name is taken |
| `q` | Quits, and asks first if any notes aren't saved |
| Ctrl-C | Quits at once, and loses any notes that aren't saved |

You can also paste whole notes, which are written from the cursor. A paste is refused if it holds
anything else, or has more notes than there are places left in the exercise.

## The rules
Each exercise starts at the basic level, which has six rules. They're in the panel on the right.

1. Use only the chord's notes, spelled as the chord spells them (red).
2. Use all of its notes. The bass counts (red).
3. Keep the soprano in C4–G5, the alto in G3–D5 and the tenor in C3–G4 (red).
4. Voices may meet, but may not cross (yellow).
5. No two voices move the same way in perfect fifths or octaves. Unisons and compound intervals
   count too (magenta).
6. An upper voice moves at most five semitones, a perfect fourth (blue).

`r` makes the open exercise strict, which adds six more (all orange). The key is the one in the
title, and its leading note is one letter and one semitone below the keynote, in minor too. A step
goes to the next letter.

7. The soprano is at most 12 semitones above the alto, and the alto at most 12 above the tenor.
8. No two voices of a chord have the leading note. The bass counts.
9. If the soprano has the leading note and the next chord's root is the keynote, the soprano rises
   by a step of one semitone.
10. An upper voice that has the seventh of a 7 chord falls by a step of one or two semitones.
11. No upper voice moves by an augmented second, a step of three semitones.
12. No voice is higher than the voice just above it was in the chord before, or lower than the voice
    just below it was. The bass counts.

`t` transposes the title's key, the chords, the bass and your notes, but not the voices' ranges.
After `r` or `t` your notes are judged again. Each exercise keeps its own notes, level and key until
the program ends.

## Limits
- `r` and `t` are refused if the exercise would have no solution. So the eighth can't be strict or
  transposed, and the sixth can't be both at once.
- `t` is also refused if one of your notes would need a third sharp or flat, or an octave outside 0
  to 9.
- Pasting needs a terminal that marks pastes, as most do. On any other, pasted letters act as keys.
  If a paste's end never arrives, as over a faulty link, it goes on taking every key, even Ctrl-C.
- If the program is killed or the power fails during a save, an empty or unfinished file can be
  left. Later saves leave it alone.
- If the disk fails, a save removes its own file, and says so if it can't. It can't check that file
  and remove it in one step, so a program that replaced the file in that instant would lose its own.
  One that only takes free names is never affected.

## What's proved, and what's tested
The rules are stated in src/rulebook.stet, apart from the code that checks them. `stet prove` proves
the following for any notes, at either level and in either key.

- **Solutions.** Any solution passes, and nothing else does. Every exercise that you can work on has
  one, because the build checks how each starts, and the program checks at every `r` or `t`.
- **Complaints.** Each complaint is true of your present notes, and blames just the upper notes that
  cause it. None is left out, except that a missing note is only reported once its chord is full and
  has no wrong note.
- **Dead ends.** There's a complaint or a warning exactly when there's no way to finish. The notes
  that a warning blames are enough to block its chords, and each of them is needed for that.
- **Typing.** A note is only written as you spelled it, and writing or erasing one changes no other.
  That a rightly spelled note is always accepted is only tested.
- **Pasting.** The code that takes a paste never saves, quits or turns to another exercise. The code
  that writes its notes writes all that it's given, or none. Reading the text as notes, and passing
  them all on, is only tested.
- **Levels and keys.** Switching the level changes no note. Transposing takes every note a whole
  tone up or down, and going straight back restores them all, spelling included.
- **A small window.** The code that takes your keys there changes no note and saves nothing. That it
  gets every key first, and only lets through those for quitting, is only tested.
- **Saving.** Only a solution is saved, with the notes as you wrote them, and the title only gets
  " (strict)" at the strict level. A save only reports success once its new file is on the disk. The
  compiler checks that the program never renames a file, and only opens one by creating it under a
  free name.

The rest is only tested, by `stet test --scripts`:

- The tests check that each exercise has the right chords and bass in both keys, and that its title
  names the key that the music and the rules are in.
- They check that each key does its job, that notes are read and shown by their right names, and
  when `q` asks first.
- They check what the screen shows, including the lines, marks and colors, the panel's rules, and
  the words of the replies, complaints and warnings.
- They check a saved file's name and layout, and saving on a failing disk or beside another program.
  Those disks are only simulated, one of them by a script that needs strace.

It isn't proved that the program never crashes or hangs. Indexes and arithmetic are checked as it
runs.
