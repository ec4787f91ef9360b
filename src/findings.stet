// The list under the picture, which has the reply, the warning and the complaints.
import extra/term_ui as ui
import extra/tui { Style }
import ./app { App }
import ./rulebook
import ./rules { Complaint }
import ./score
import ./sheet { Sheet }
import ./wording

const list_name = "findings"

pub data Line { text: Text, style: Style = Style {} }

pub fn show(state: App) {
  lines = finding_lines(state)
  ui.scroll_list(
    list_name,
    lines.size,
    takes_focus: false,
    i => ui.text(lines[i].text, style: lines[i].style),
  )
}

// The reply, the warning and the nearest complaints are all at the top.
pub fn scroll_to_top() { ui.scroll_to(list_name, 0) }

pub fn finding_lines(state: App) -> List<Line> {
  // The warning and every complaint have a line.
  claim if state.sheet().dead_end is some(dead_end) {
    result.any(line => line.text == wording.dead_end_text(dead_end, state.sheet().columns))
  }

  claim every complaint in state.sheet().complaints {
    result.any(line => line.text == cited(complaint, state.sheet()))
  }

  current = state.sheet()
  var lines = List<Line>()
  if not state.notice.is_empty() {
    lines.push(Line { text: state.notice, style: Style { bold: true } })
  }

  if current.dead_end is some(dead_end) {
    text = wording.dead_end_text(dead_end, current.columns)
    lines.push(Line { text, style: Style { color: score.dead_end_color, bold: true } })
  }

  // Those nearest the cursor come first, so that older ones don't push a new one out of sight.
  for complaint in current.complaints.sorted_by(complaint => complaint.distance(state.cursor.at)) {
    rule = wording.rule_of(complaint.fault)
    lines.push(Line {
      text: cited(complaint, current),
      style: Style { color: score.rule_color(rule) },
    })
  }

  if lines.is_empty() or current.is_solved() {
    lines.push(all_clear(current, state.is_saved(current)))
  }

  lines
}

fn cited(complaint: Complaint, current: Sheet) -> Text {
  number = wording.rule_of(complaint.fault).number()
  "[{number}] {wording.complaint_text(complaint, current.columns)}"
}

fn all_clear(current: Sheet, is_saved: Bool) -> Line {
  // The student is only told that all is well while there's a way to finish.
  proved require rulebook.can_be_finished(current.columns, current.level)

  // And only a solution is called solved.
  claim result.text.starts_with("Solved!") == rulebook.is_solution(current.columns, current.level)

  if current.is_solved() {
    next = if is_saved { "n for the next exercise" } else { "s to save it" }
    Line { text: "Solved! Press {next}.", style: Style { color: :green, bold: true } }
  } else if current.notes_written() == 0 {
    Line { text: wording.typing_help }
  } else {
    Line { text: "No rule is broken, and there's still a way to finish." }
  }
}
