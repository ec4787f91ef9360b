// How the window is shared out.

// This much room shows the longest exercise beside the panel of rules.
pub const min_columns = 80
pub const min_rows = 24

pub const panel_width = 28

pub fn is_too_small(size: (Int, Int)) -> Bool {
  (columns, rows) = size
  columns < min_columns or rows < min_rows
}

// The rows of the list under the picture, in a window of this height.
pub fn findings_height(rows: Int) -> Int { rows / 5 }

// The rows between the panel's borders. The heading, the key help and the two borders take one
// each.
pub fn panel_room(rows: Int) -> Int { rows - findings_height(rows) - 4 }
