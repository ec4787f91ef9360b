# Notes

## Open questions
- **Which rules are displayed?** SPEC.md names wrong notes, crossed voices and parallels. The program
  adds three from the usual textbook exercise: every note of the chord is sung, each voice stays in
  a singer's range, and an upper voice moves by at most five semitones (a perfect fourth). Without
  the last one a legal chord almost never leads to a dead end, so the warning that SPEC.md asks for
  would have little to say.
- **Which are left out?** Spacing, doubling, overlaps, hidden fifths, fifths by contrary motion, and
  resolving leading notes and sevenths. A teacher may mark those, but here they pass.

## What must always hold
1. Every exercise that I'm given can be solved under the rules on the screen.
2. Any answer that follows those rules passes, and no other does.
3. My notes are judged by spelling as well as pitch: Ab is never taken for G#.
4. Each complaint is true, and names the exact voices and chords involved.
5. I'm warned as soon as my notes leave no way to finish, and never while there is one.
6. What's saved is the finished exercise as I wrote it, and saving never destroys another file.
