// When q asks first, and what its question takes.
import system { FakeDisk }
import ./samples { other_answer, readme_answer }
import ./window { after_typing, notes_after, quits_after, screen_after }

with Fs, Disk, FileInfo, FileControl = FakeDisk.new()

test "q asks first if any exercise has notes that aren't saved" {
  expect quits_after(each("q", "c4qy", "{other_answer}sq"))
  expect not quits_after(each("c4q", "c4nq", "c4qny", "{other_answer}sg4q"))
  expect notes_after("c4qe4nf4") == "C4 F4"
}

test "notes that were saved at either level count as saved" {
  expect quits_after(each("rq", "{readme_answer}srq", "r{readme_answer}srq"))
  expect screen_after("{readme_answer}sr").contains("Solved! Press n for the next exercise.")
}

test "notes count as saved only in the key in which they were saved" {
  keys = readme_answer + each("st", "tst")
  expect screen_after(keys).contains("Solved! Press s to save it.")
  expect not screen_after(keys).contains("Saved as")
  expect screen_after("{keys}q").contains("Quit?") and not quits_after("{keys}q")
  expect quits_after("{keys}qntq")
}

test "r and Tab do nothing while q is asking" {
  expect after_typing("ra3qr\tn").0 == after_typing("ra3").0
}
