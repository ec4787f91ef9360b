# Chords Over a Falling Bass

A harmony exercise for the terminal. It gives you a falling bass with chord names, and you type the
tenor, alto and soprano. The voices are drawn as lines, which take the color of any rule that they
break, and you're warned when your notes leave no legal way to finish. There are eight exercises.

## Running it

    stet build
    tmp/main

It needs a UTF-8 terminal of at least 80 by 24. Some things to type in the first exercise, each
from a fresh start:

- `c4 f4 a4 c4 e4 g4` makes parallel octaves between the bass and the alto.
- `f3 f4` is a dead end, since the soprano can't sing both A and C.
- `a3 f4 c5 g3 g4 c5 g3 f4 b4 g3 e4 c5` solves it, and `s` then saves four-steps-home.txt:

      Four steps home, in C major

      Soprano  C5  C5  B4  C5
      Alto     F4  G4  F4  E4
      Tenor    A3  G3  G3  G3
      Bass     F3  E3  D3  C3
      Chord    F   C   G7  C

| Key | What it does |
|-|-|
| `a` to `g`, any `#` or `b`, then a digit | Writes a note, such as `c4` (middle C), `f#4` or `bb3`, and moves up a voice or on to the next chord |
| Arrows | Move to any upper note |
| Backspace, Delete | Erase |
| Esc | Drops a half-typed note |
| Page Down, Page Up | Scroll the complaints |
| `n`, `p` | Turn to the next or the previous exercise |
| `s` | Saves a solved exercise in the working folder |
| `q` | Quits |

In the table, `!` marks a note that a complaint names, and `?` one that causes a dead end.

## The rules
They're always on the screen.

1. Use only the chord's notes, spelled as the chord spells them (red).
2. Use all of its notes. The bass counts (red).
3. Keep the soprano in C4–G5, the alto in G3–D5 and the tenor in C3–G4 (red).
4. Voices may meet, but may not cross (yellow).
5. No two voices move the same way in perfect fifths or octaves. Unisons and compound intervals
   count too (magenta).
6. An upper voice moves at most five semitones, a perfect fourth (blue).

## What's proved, and what's tested
src/rulebook.stet states the rules apart from the code that checks them. These are proved against
it, for any chords, bass and notes:

- Any solution passes, and nothing else does.
- Every complaint is true of the voices and chords that it records, and none is left out, except
  that a missing note is only reported once its chord is full and has no wrong note.
- There's never a dead-end warning while the exercise can still be finished. If there's no warning
  and no complaint, it can be.
- The stored complaints and warning are always those of the current notes.
- An exercise is only saved when it's solved. The compiler also checks that the program's only use
  of files is to create a new one.

These are only tested:

- Each of the eight exercises has a solution. One is typed in and saved for each.
- Reading notes and chord names, spelling chords, and working out a note's pitch, which the
  rulebook shares with the checker.
- Which notes and chords a dead-end warning blames.
- The wording of rules and complaints, the colors, the keys, and the text of a saved file.

Indexes and arithmetic are checked at run time. It isn't proved that the program never panics.
