import system { FakeDisk }
import extra/tui { Color, Frame }
import ./rules
import ./samples { every_note }
import ./voice { Upper }
import ./window {
  Window, after_typing, down, findings_after, has_notes, page_down, right, screen_after, up,
}

with Fs, Disk, FileInfo, FileControl = FakeDisk.new()

const strict_words = [
  "7 S is at most an octave above A, and A above T.",
  "8 Don't double the leading note. The bass counts.",
  "9 A leading note in S steps up a semitone if the next root is tonic.",
  "10 A chord's 7th in S, A or T steps down 1 or 2 semitones.",
  "11 S, A and T never move by an augmented second.",
  "12 No voice goes past its neighbor's last note. The bass counts.",
].join(" ")

const tab_help = "Tab shows the rest."

fn panel_of(screen: Str) -> Text {
  panel = screen.lines().filter_map(line => line.split_text("│").get(1)).join(" ")
  panel.words().list().join(" ")
}

fn shown_rules() -> Text { panel_of(screen_after("p")) }

test "every rule is shown in full on the smallest screen" {
  shown = shown_rules()
  for rule in wording.basic_rules { expect shown.contains("{rule.number()} {rule.statement()}") }
}

// Returns the screen with these notes in the first exercise.
fn screen_with(notes: Str) -> Frame {
  columns = samples.first_exercise(notes)
  var window = Window(samples.opened(:four_steps_home, columns), (80, 40))
  window.draw()
}

// Returns the numbers that the screen has beside its complaints.
fn rules_cited(notes: Str) -> Text {
  screen = screen_with(notes).text()
  screen.lines().filter_map(line => line.strip_prefix("[")?.cut(']').0).join(" ")
}

// Each rule's number, notes that break it alone, and notes that only just keep it. The chords are
// F C G7 C, over F3 E3 D3 C3.
const examples: List<(Int, List<Text>, List<Text>)> = [
  (1, ["D4", "B#3"], ["C4"]),
  (2, ["A3 F4 A4"], ["A3 A4 C5"]),
  (3, ["A4"], ["- | G4"]),
  (4, ["C4 A3", "C3"], ["C4 C4", "F3"]),
  // Fifths, twelfths, octaves and unisons, and then fourths and a fifth that's reached obliquely.
  (
    5,
    ["- | C4 G4 | G3 D4", "- | C4 - G5 | G3 - D5", "F4 | E4", "F3 | E3"],
    ["C4 F4 | G3 C4", "- | - | G3 | G3"],
  ),
  (6, ["C4 | G4", "- | - | F3 | C4"], ["F4 | C4"]),
]

// The words are written out here beside what they allow and forbid, so neither can change alone.
test "each rule forbids what its words say, and its complaints cite its number" {
  expect shown_rules()
    == [
      "1 Use only the chord's notes, spelled its way.",
      "2 Use all of its notes. The bass counts.",
      "3 Ranges: Soprano C4–G5, Alto G3–D5, Tenor C3–G4.",
      "4 Voices may meet, but may not cross.",
      "5 No two voices move the same way in perfect fifths or octaves.",
      "Unisons and compound intervals count too.",
      "6 S, A and T move at most 5 semitones (a fourth).",
    ].join(" ")

  for (number, forbidden, allowed) in examples {
    for notes in forbidden { expect rules_cited(notes) == "{number}" }
    for notes in allowed { expect rules_cited(notes) == "" }
  }
}

// Returns the word that follows this one in the rules on the screen.
fn shown_after(word: Str) -> Text {
  rest = shown_rules().cut_text("{word} ").1 else panic("the rules don't say {word}")
  rest.cut(' ').0.trim_chars(ascii_set(",."))
}

test "the ranges and the leap on the screen are those that are enforced, for every note" {
  upper = each(Upper.all)
  ends = shown_after(upper.voice.title).split_text("–").map(end => samples.note_of(end).pitch())
  widest = shown_after("at most").to_int() else panic("the leap isn't a number")
  var columns = samples.music("C C", "C3 C3", "E4 E4 E4")
  for sung in every_note {
    columns[1].voicing.set(upper, sung)
    faults = rules.complaints(columns, :basic).map(complaint => complaint.fault)
    expect faults.has(:out_of_range(upper)) == not ends[0] <= sung.pitch() <= ends[1]
    expect faults.has(:leap(upper))
      == ((sung.pitch() - samples.note_of("E4").pitch()).abs() > widest)
  }
}

fn color_of(frame: Frame, start: Str, is_reversed: Bool) -> Color? {
  runs = frame.runs().flat_map(row => row.filter(run => run.style.reverse == is_reversed))
  runs.first_where(run => run.text.starts_with(start))?.style.color
}

test "a rule's number and its complaints have the color that the README gives" {
  colors: List<Color> = [:red, :red, :red, :yellow, :magenta, :numbered(12)]
  for (number, forbidden, _) in examples {
    frame = screen_with(forbidden[0])
    expect color_of(frame, "{number}", is_reversed: true) == colors[number - 1]
    expect color_of(frame, "[{number}]", is_reversed: false) == colors[number - 1]
  }

  expect color_of(screen_with("F3 F4"), "Dead end", is_reversed: false) == :cyan
}

test "each strict rule can be broken alone, and its number and complaint are orange" {
  (number, keys) = each(
    (7, "a3c4f5"),
    (8, "n{right}e4"),
    (9, "{right}{right}{up}{up}b4{up}{up}g4"),
    (10, "{right}{right}f3{right}{down}g3"),
    (11, "nnn{right}{right}{up}f4{right}{down}g#4"),
    (12, "c4f4a4 g3c4e4"),
  )
  expect findings_after(keys).is_empty() and findings_after("{keys}r").size == 1
  (_, frame) = after_typing("{keys}r")
  expect color_of(frame, "{number}", is_reversed: true) == :numbered(208)
  expect color_of(frame, "[{number}]", is_reversed: false) == :numbered(208)
}

test "Tab swaps the halves of the strict rules, except in a window that's too small" {
  var window = Window()
  window.send("a3 fr")
  expect window.screen().contains("Strict rules")
  expect panel_of(window.screen()) == "{strict_words} {tab_help}"
  window.send("\t")
  swapped = window.screen()
  expect swapped.contains("Strict rules") and panel_of(swapped) == "{shown_rules()} {tab_help}"
  window.resize(60, 20)
  window.send("r\t")
  window.resize(80, 24)
  expect window.screen() == swapped
  window.send("4")
  expect has_notes(window.state, "A3 F4")
  window.resize(120, 50)
  expect panel_of(window.screen()) == "{shown_rules()} {strict_words}"
}

test "all twelve rules show at just the heights where they fit, and Tab then swaps nothing" {
  rows = each(24..=60)
  (state, frame) = after_typing("r\t", (each(80, 200), rows))
  rest = if rows < 42 { tab_help } else { strict_words }
  expect panel_of(frame.text()) == "{shown_rules()} {rest}"
    and state.is_panel_swapped == (rows < 42)

  // There's no row to spare.
  if rows == 42 {
    expect not frame.text().contains("│{" ".repeat(panel_width - 2)}│")
  }
}

test "Tab keeps the notes, the cursor, the draft, the reply and the list's scrolling" {
  keys = "r" + "c#4".repeat(9) + each("f#", "s", page_down)
  (before, frame) = after_typing(keys)
  (after, swapped) = after_typing("{keys}\t")
  expect after == App { ..before, is_panel_swapped: true }
  expect swapped.text().lines()[19..] == frame.text().lines()[19..]
  expect screen_after("{keys}\t\t") == frame.text()
}

test "the strict panel starts again at rule 7 after r or a turn of the page" {
  expect screen_after(each("\tr", "r\trr", "r\tnp")) == screen_after("r")
}

test "a basic exercise has the six rules, even after a refused r or a Tab" {
  screen = screen_after(each("pr", "pr\t", "\t", "rr", "r\tn"))
  expect screen.contains("Rules") and not screen.contains("Strict")
  expect panel_of(screen) == shown_rules()
}
