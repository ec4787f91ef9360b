// When q asks first, and what its question takes.
import system { FakeDisk }
import ./samples { other_answer, readme_answer }
import ./window { Window, after_typing, has_notes, notes_after, quits_after, screen_after }

with Fs, Disk, FileInfo, FileControl = FakeDisk.new()

test "q asks first if any exercise has notes that aren't saved" {
  expect quits_after(each("q", "c4qy", "{other_answer}sq"))
  expect not quits_after(each("c4q", "c4nq", "c4qny", "{other_answer}sg4q"))
  expect notes_after("c4qe4nf4") == "C4 F4"
}

test "notes that are changed and then changed back count as saved again" {
  var window = Window()
  window.send("{readme_answer}sg4")
  expect has_notes(window.state, "A3 F4 C5 | G3 G4 C5 | G3 F4 B4 | G3 E4 G4")
  expect window.list()[0] == "Solved! Press s to save it."
  window.send("c5")
  expect window.list()[0] == "Solved! Press n for the next exercise."
  window.send("q")
  expect window.session.has_quit()
}

test "notes that were saved at either level count as saved" {
  expect quits_after(each("rq", "{readme_answer}srq", "r{readme_answer}srq"))
  expect screen_after("{readme_answer}sr").contains("Solved! Press n for the next exercise.")
}

test "notes count as saved only in the key in which they were saved" {
  keys = readme_answer + each("st", "tst")
  expect screen_after(keys).contains("Solved! Press s to save it.")
  expect not screen_after(keys).contains("Saved as")
  expect screen_after("{keys}q").contains("Quit?") and not quits_after("{keys}q")
  expect quits_after("{keys}qntq")
}

test "Esc answers the question, and keeps a half-typed note" {
  var window = Window()
  window.send("a3 f#q")
  expect window.screen().contains("Quit?")
  window.session.send_event(:key(:escape, :plain))
  expect not window.screen().contains("Quit?") and not window.session.has_quit()
  expect window.screen().contains("Alto    F#_")
  window.send("4")
  expect has_notes(window.state, "A3 F#4")
  expect window.screen().lines()[0].ends_with(" 1 complaint, 2/12 notes")
}

test "r and Tab do nothing while q is asking" {
  expect after_typing("ra3qr\tn").0 == after_typing("ra3").0
}
