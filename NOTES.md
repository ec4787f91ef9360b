# Notes

## What must always hold
1. Every exercise that I'm given can be solved under the rules on the screen.
2. Any answer that follows those rules passes, and no other does.
3. My notes are judged by spelling as well as pitch: Ab is never taken for G#.
4. Each complaint is true, and names the exact voices and chords involved.
5. As soon as my notes leave no way to finish, a complaint or a warning says so, and never before.
6. What's saved is the finished exercise as I wrote it, and saving never destroys another file.
7. Nothing that I press or paste in a window that's too small changes a note or saves a file.
8. A paste writes all of its notes, spelled as I pasted them, or none.
9. Pasted text is never taken for a command: it can't save, quit or turn to another exercise.

## Other rules
- The six displayed rules are all that's checked. What they don't forbid passes, such as wide spacing, doubling, overlaps, hidden fifths, fifths by contrary motion, or an unresolved leading note or seventh.
- The octave's number goes with the letter, so B#3 sounds as C4. Parallels go by spelling and pitch, and ranges, crossings and leaps by pitch alone.
- A chord's name doesn't give its inversion. The bass shows that.
- Notes can be written in any order, and neither a complaint nor a warning stops the typing.
- A missing note is only reported once its chord is full and has no wrong note.
- The look-ahead treats a note that has a complaint as unwritten, so a dead end that depends on it shows once the complaint is gone.
- A warning names the earliest chords that are blocked, and only notes that are needed to block them. Changing one may uncover another dead end.
- The warning is listed first, and then the complaints, from those nearest the cursor. A move is as near as the nearer of its chords. Typing, pasting, erasing or moving scrolls the list back to its top.
- A line that breaks several rules has one color: that of parallels first, and then that of a leap.
- A note that breaks rule 1, 2 or 3 also has a red dash on its left, and crossed voices have a yellow bracket there. Those go on top, so where three or four initials stand side by side in a long exercise, one rule's color may cover another's. The list has every complaint, so 80 by 24 is still enough.
- A note above G5 or below the bass's last note is drawn at the edge of the picture.
- Keys do the same however quickly they arrive, except that Esc followed at once by `[` or `O` begins a key's code. Most terminals send Alt and a key as Esc and that key, so that's what it does.
- A window that's too small ignores Ctrl-Z, Ctrl-L and Page Down too, and Esc there only answers `q`'s question. A key goes by the size that the window has when the key is read.
- A paste's white space is spaces, tabs and line ends (LF or CR). Any other kind, such as a no-break space, has it refused, and so does a capital B as a flat.
- A paste that holds anything but notes is refused for that, even if it's too long as well. One that's blank, or made while `q` is asking, does nothing at all.
- Ctrl-H is Backspace, since some terminals send that for it.
- Each save makes a new file, and adds -2, -3 and so on if the name is taken. Files aren't read back.
- Each exercise keeps its notes until the program ends. `q` asks first if any aren't saved, and Ctrl-C quits at once.
