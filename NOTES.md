# Notes

## What must always hold
1. At either level and in either key, every exercise that I can work on can be solved under that level's rules, which are the ones in the panel.
2. Any answer that follows those rules passes, and no other does.
3. My notes are judged by spelling as well as pitch: Ab is never taken for G#.
4. Each complaint and refusal is true as it's worded, and a complaint names the exact voices and chords involved.
5. As soon as my notes leave no way to finish, a complaint or a warning says so, and never before.
6. What's saved is the finished exercise as I wrote it, with its title, chords, bass and notes all in the same key. If it says "(strict)", it keeps all twelve rules.
7. Saving never destroys another file, on any disk. The one exception, which I accept, is README.md's limit on a failed save.
8. A note is only ever written as I spelled it, whether I type it or paste it, and a paste writes all of its notes or none.
9. Pasted text is never taken for a command: it can't save, quit, change the level or the key, or turn to another exercise.
10. Nothing that I press or paste in a window that's too small changes a note, a level or an exercise's key, or saves a file.
11. Changing the level never changes a note. Nor does transposing an exercise up and straight back, spelling included.
12. No complaint, warning or "Solved!" is left over from the other level or the other key.

## Other rules

### Judging the notes
- A level's rules, six at basic and twelve at strict, are all that's checked. What they don't forbid passes, even at strict, such as hidden fifths, fifths by contrary motion, or an unresolved leading note in the alto or tenor.
- The octave's number goes with the letter, so B#3 sounds as C4. Rules 3, 4, 6, 7 and 12 go by pitch alone, and rules 5 and 8 to 11 by spelling too.
- A step's letter and pitch go the same way. So B4 to Cbb5 doesn't resolve a seventh, and E##4 to Fbb4 isn't an augmented second. Nor is an augmented ninth.
- A chord's name doesn't give its inversion. The bass shows that.
- Rule 9 goes by the next chord's root alone, so in C minor it holds before C7 as well as Cm, whatever is in the bass.
- No complaint asks for the move that a voice already makes. So rule 9's ends by naming the title's keynote, with no octave. Rule 10's says "should fall a step", and adds "of 1 or 2 semitones" if the voice falls too wide a step, as from F4 to Ebb4.
- The look-ahead treats a note that has a complaint as unwritten, so a dead end that depends on it shows once the complaint is gone.
- A warning names the first passage that can't be finished, and the shortest one that ends there. Changing a note that it blames may uncover another dead end.

### Typing and pasting
- Notes can be written in any order, and neither a complaint nor a warning stops the typing.
- A note's letter may be in either case. While a note is half typed, a and c to g start afresh, but b and B are taken for signs.
- Any character spoils a half-typed note unless it's a digit from 0 to 9, a sign that fits, a letter that starts afresh, a plain space or a command. So `x`, `♯`, the b of `#b`, a capital B or S and a no-break space all do. A spoiled note is struck through, and its digit drops it with a reply.
- Enter acts as a space. Both bring up the typing help while a note is half typed, whether it's spoiled or not.
- Backspace and Delete drop a half-typed note, and otherwise erase the note at the cursor. On an empty place, Backspace first steps back by one. Ctrl-H is Backspace, since some terminals send that for it.
- Keys do the same however quickly they arrive, except that Esc followed at once by `[` or `O` begins a key's code. Most terminals send Alt and a key as Esc and that key, so that's what it does.
- A paste drops any half-typed note, and writes as typing would. A refused one changes only the reply.
- Pasted notes may have spaces, tabs or line ends (LF or CR) around them, and need none. Any other white space, such as a no-break space, has the paste refused, and so does a capital B as a flat.
- A paste that holds anything but notes is refused for that, even if it's too long as well. One that's blank, or made while `q` is asking, does nothing at all.

### Levels and keys
- `r` and `t` change only the open exercise, and leave the cursor where it is. `t` keeps the level and drops a half-typed note, and `r` keeps both the key and that note.
- Whether an exercise has a solution, for `r` or `t`, doesn't depend on the notes that are written. In the transposed exercise 6, `r` says that there's no strict solution in this key.
- A refused `t` changes only the reply. That names the first note, in the order of typing, that can't be written, even if the other key has no solution either. Going straight back is never refused.

### The screen
- The warning is listed first, and then each complaint once, from those nearest the cursor. A move or an overlap is as near as the nearer of its chords. Ties go in the order of their chords (for a move, the later one), and then by the rule's number. Typing, pasting, erasing, moving, `r` or `t` scrolls the list back to its top.
- A solution always has "Solved!" in the list, and "solved" in the heading.
- A line that breaks several rules has one color: that of parallels first, then that of a leap, and that of rules 7 to 12 last.
- Two notes of one chord that break rule 7 or 8 are joined by a bracket on their left. Rules 7 to 12 never mark the bass.
- A note that breaks rule 1, 2 or 3 also has a red dash on its left, and crossed voices have a yellow bracket there. Those go on top, so where three or four initials stand side by side in a long exercise, one rule's color may cover another's.
- A note above G5 or below the bass's last note is drawn at the edge of the picture.
- The panel shows all twelve strict rules in a window of 42 rows or more, where Tab swaps nothing. Otherwise it shows six at a time, and goes back to 7 to 12 after `r`, `n` or `p`, but not `t`.
- In a window that's too small, only `q`, the answers to its question (`y`, `n` and Esc) and Ctrl-C work. Even Ctrl-Z, Ctrl-L and Page Down are ignored. A key goes by the size that the window has when the key is read.

### Saving
- A save is in the key that's showing, and has " (strict)" after its title at the strict level. Files aren't read back.
- Notes count as saved at either level, but only in the key in which they were saved.
- A save also counts as failed, and its file is removed, if the text was written but couldn't be flushed to the disk.
- Ctrl-C waits for a save to end.
