# Notes

## What must always hold
1. At either level and in either key, every exercise that I can work on can be solved under that level's rules, which are the ones in the panel.
2. Any answer that follows those rules passes, and no other does.
3. My notes are judged by spelling as well as pitch: Ab is never taken for G#.
4. Each complaint and refusal is true as it's worded, and a complaint names the exact voices and chords involved.
5. As soon as my notes leave no way to finish, a complaint or a warning says so, and never before.
6. What's saved is the finished exercise as I wrote it, with its title, chords, bass and notes all in the same key. If it says "(strict)", it keeps all twelve rules.
7. Saving never destroys another file, on any disk. The one exception, which I accept, is README.md's limit on a failed save.
8. A note is only ever written as I spelled it, whether I type it or paste it, and a paste writes all of its notes or none.
9. Pasted text is never taken for a command: it can't save, quit, change the level or the key, or turn to another exercise.
10. Nothing that I press or paste in a window that's too small changes a note, a level or an exercise's key, or saves a file.
11. Changing the level never changes a note. Nor does transposing an exercise up and straight back, spelling included.
12. No complaint, warning or "Solved!" is left over from the other level or the other key.

## Other rules
- A level's rules, six at basic and twelve at strict, are all that's checked. What they don't forbid passes, even at strict, such as hidden fifths, fifths by contrary motion, or an unresolved leading note in the alto or tenor.
- A step's letter and pitch go the same way. So B4 to Cbb5 doesn't resolve a seventh, and E##4 to Fbb4 isn't an augmented second. Nor is an augmented ninth.
- Rule 9 goes by the next chord's root alone, so in C minor it holds before C7 as well as Cm, whatever is in the bass. Its complaint ends by naming the title's keynote, with no octave.
- Rule 10's complaint says "should fall a step". If the voice already falls a step, but too wide a one, as from F4 to Ebb4, it says "should fall a step of 1 or 2 semitones".
- The octave's number goes with the letter, so B#3 sounds as C4. Parallels go by spelling and pitch, and ranges, crossings and leaps by pitch alone.
- A chord's name doesn't give its inversion. The bass shows that.
- Notes can be written in any order, and neither a complaint nor a warning stops the typing.
- Any character spoils a half-typed note unless it's a digit from 0 to 9, a sign that fits, a letter that starts afresh, a plain space or a command. So a no-break space does, and so does a capital S. Space and Enter bring up the typing help, whether the note is spoiled or not.
- A missing note is only reported once its chord is full and has no wrong note.
- The look-ahead treats a note that has a complaint as unwritten, so a dead end that depends on it shows once the complaint is gone.
- A warning names the earliest chords that are blocked, and only notes that are needed to block them. Changing one may uncover another dead end.
- The warning is listed first, and then the complaints, from those nearest the cursor. A move or an overlap is as near as the nearer of its chords. Ties go in the order of their chords (for a move, the later one), and then by the rule's number. Typing, pasting, erasing, moving, `r` or `t` scrolls the list back to its top.
- A line that breaks several rules has one color: that of parallels first, then that of a leap, and that of rules 7 to 12 last.
- Two notes of one chord that break rule 7 or 8 are joined by a bracket on their left.
- A panel that has no room for all twelve rules goes back to 7 to 12 after `r`, `n` or `p`. Tab swaps nothing while every rule of the level is showing.
- If `t` meets both a note that can't be written and a key with no solution, the reply names the note. A refused `t` keeps a half-typed note, and no `t` swaps the panel.
- A note that breaks rule 1, 2 or 3 also has a red dash on its left, and crossed voices have a yellow bracket there. Those go on top, so where three or four initials stand side by side in a long exercise, one rule's color may cover another's.
- A note above G5 or below the bass's last note is drawn at the edge of the picture.
- Keys do the same however quickly they arrive, except that Esc followed at once by `[` or `O` begins a key's code. Most terminals send Alt and a key as Esc and that key, so that's what it does.
- A window that's too small ignores Ctrl-Z, Ctrl-L and Page Down too, and Esc there only answers `q`'s question. A key goes by the size that the window has when the key is read.
- A paste's white space is spaces, tabs and line ends (LF or CR). Any other kind, such as a no-break space, has it refused, and so does a capital B as a flat.
- A paste that holds anything but notes is refused for that, even if it's too long as well. One that's blank, or made while `q` is asking, does nothing at all.
- Ctrl-H is Backspace, since some terminals send that for it.
- Each save makes a new file, and adds -2, -3 and so on if the name is taken. Files aren't read back.
- A save also counts as failed, and its file is removed, if the text was written but couldn't be flushed to the disk.
- Each exercise keeps its notes until the program ends. `q` asks first if any aren't saved in the key that they're in now, and Ctrl-C quits at once.
