// Draws sloping lines in braille characters, each of which has two columns of four dots.
import extra/tui { Frame, Style }

pub const dots_across = 2
pub const dots_down = 4

// A position in dots, from the top left of the frame.
pub data Point { x: Int, y: Int }

data Cell { dots: u8, style: Style }

pub type Plot { cells: Map<(Int, Int), Cell> }

// Unicode's bit for each dot, by its column and row.
const dot_bits: [[u8; 4]; 2] = [[0x01, 0x02, 0x04, 0x40], [0x08, 0x10, 0x20, 0x80]]

pub fn Plot.new() -> Plot { Plot { cells: Map() } }

// Returns the column and the row of the character that holds this dot.
pub fn Point.cell(self) -> (Int, Int) { (@x.floor_div(dots_across), @y.floor_div(dots_down)) }

pub fn Point.left_by(self, columns: Int) -> Point { Point { x: @x - columns * dots_across, y: @y } }

// A character has only one style, so where lines share one, the later line's style wins.
pub fn Plot.line(edit self, from: Point, to: Point, style: Style) {
  steps = max(1, max((to.x - from.x).abs(), (to.y - from.y).abs()))
  for step in 0..=steps {
    point = Point { x: between(from.x, to.x, step, steps), y: between(from.y, to.y, step, steps) }
    edit cell = @cells.get_or_insert(point.cell(), Cell { dots: 0, style })
    cell.dots |= dot_bits[point.x.floor_mod(dots_across)][point.y.floor_mod(dots_down)]
    cell.style = style
  }
}

// This rounds to the nearest dot.
fn between(from: Int, to: Int, step: Int, steps: Int) -> Int {
  from + (2 * (to - from) * step + steps).floor_div(2 * steps)
}

pub fn Plot.draw(self, edit frame: Frame) {
  for (column, row), cell in @cells {
    char = Char.of(0x2800 + u32(cell.dots)) else panic("every braille pattern is a character")
    frame.put(column, row, "{char}", cell.style)
  }
}

test "lines are drawn dot by dot, and may share a character" {
  var plot = Plot.new(), frame = Frame.new((3, 1))
  plot.line(Point { x: 0, y: 0 }, Point { x: 3, y: 3 }, Style {})
  plot.line(Point { x: 5, y: 0 }, Point { x: 3, y: 0 }, Style {})
  plot.draw(edit frame)
  expect frame.text().trim() == "⠑⢌⠉"
}
