// The panel of rules, beside the picture.
import extra/term_ui as ui
import extra/tui { Style }
import ./app { App }
import ./layout { panel_width }
import ./score
import ./wording { Rule, basic_rules, strict_rules }

// `rows` is the window's height.
pub fn show(state: App, rows: Int) {
  is_basic = state.sheet().level is :basic
  ui.panel(if is_basic { "Rules" } else { "Strict rules" }, width: :fixed(panel_width), () => {
    if not is_split(state, rows) {
      return list_rules(if is_basic { basic_rules } else { Rule.all })
    }

    list_rules(if state.is_panel_swapped { basic_rules } else { strict_rules })
    ui.label("Tab shows the rest.", style: Style { dim: true })
  })
}

// Each rule's number has the color of the lines that break it, so this is also their legend.
fn list_rules(shown: [Rule]) {
  for rule in shown {
    ui.row(gap: 1, () => {
      ui.label("{rule.number()}", style: Style { color: score.rule_color(rule), reverse: true })
      ui.text(rule.statement(), width: :fill)
    })
  }
}

// Whether a window of this height only has room for half of the open exercise's rules.
pub fn is_split(state: App, rows: Int) -> Bool {
  state.sheet().level is :strict(_) and Rule.all.sum(rule_height) > layout.panel_room(rows)
}

// A rule wraps between the panel's two borders, after its number and a gap.
fn rule_height(rule: Rule) -> Int {
  width = panel_width - 2 - "{rule.number()} ".size
  tui.wrap([tui.Run { text: rule.statement(), style: Style {} }], width).size
}
