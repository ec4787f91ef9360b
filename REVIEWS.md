# Reviews

## 2027-01-07, at 349a755

No bug was found.

### What was tried
All of it was in the built program, on a terminal.

- About 9,000 random steps (notes, erasures, pasted solutions, `r`, `t`, `n` and `s`) in all eight
  exercises, against a separate checker and solver written from README.md. After each step, the
  title, the table and its marks, each complaint's rule, voices, notes and chords, the warning and
  its notes, "Solved!" and any refusal agreed. So did all 185 saved files. All twelve rules came up.
- `t` twice and 1,000 times, at octaves 0 and 9, with double signs, around saves and `q`, and with
  `r` in exercises 6 and 8. The solver agrees on which keys and levels have no solution.
- Pastes with control codes, broken UTF-8, other digits and spaces, and a pause of up to 35 seconds.
  Function keys, the mouse, and Esc with another key.
- Windows from 1 by 1 to 1000 by 500, a resize during a paste, during `q`'s question and after
  Ctrl-Z, and paging through 61 complaints at 80 by 24.
- Saving when the name is taken by a dangling link, a folder, a pipe or 5,000 files, when the folder
  has been removed or renamed, and from two programs at once. No file was replaced.

Not tried: a full disk, and the kind of shared folder where README.md says that a save could
replace a file. The lines' colors weren't checked.

### For the owner to decide
None of these breaks a rule in SPEC.md, README.md or NOTES.md.

1. **On a terminal that doesn't mark pastes, a paste can lose every note.** Type `a3 f4 c5`, and send
   the word `quality` as such a terminal would. Its `q` asks, its `y` answers, and the program ends.
   README.md names this gap. Should the question ignore a `y` that arrives together with the `q`?
2. **A typed sign that isn't `#` or `b` is skipped, and the note is still written.** `f♯4` and `fx4`
   write F4. With Caps Lock on, `EB4` writes B4. The help that `♯` or `x` brings up is gone at the
   digit, and a capital B brings none. Pasted, all three are refused. Should typing refuse them too?
3. **`t` doesn't move every exercise, as its ticket asks.** It's refused in exercise 8, and in
   exercise 6 at strict, since neither would have a solution. This is NOTES.md's open question.
4. **A paste whose end mark never arrives takes every key, even Ctrl-C.** Send `ESC [200~f4`, and
   then Ctrl-C or `q`: nothing happens until `ESC [201~` comes. It takes a faulty terminal or link,
   but closing the window then loses unsaved notes. Is that an acceptable price for never taking
   pasted text as a command?

### What was called proved
The program gets both of these right, but README.md called them proved, and now calls them tested.
Each slip was made in a throwaway copy, where `stet prove` still passed.

- That a saved file's title is in the key of its music. The slip: `Exercise.title` names the other
  key.
- That a paste writes all of its notes or none. The slip: `handle_paste` cuts a paste that's too
  long down to the room that's left.
