// The outlines in a drawing of the roll. Its middle is at 0,0.
import ../../share/spiral { Cell, cell_at }

pub const cell_size = 100
const half = cell_size / 2

// Runs through the middle of the letters from `start` up to, but not including, `end`.
pub fn along_strip(start: Int, end: Int) -> Text {
  var path = "M{cell_at(start).x * cell_size} {cell_at(start).y * cell_size}"
  for position in start..end {
    path += "L{cell_at(position).x * cell_size} {cell_at(position).y * cell_size}"
  }

  path
}

// Runs along the strip's inner edge, where the jam is spread. That's on its right-hand side, and
// begins where the third letter folds back against the first two.
pub fn inner_edge(length: Int) -> Text {
  var path = "M{half} {half}"
  for position in 3..length {
    if is_corner(cell_at(position)) { continue }
    (across, down) = heading(position)
    x = cell_at(position).x * cell_size - down * half
    y = cell_at(position).y * cell_size + across * half

    // This curve is straight unless the strip has just turned a corner.
    path += "Q{x - across * half} {y - down * half} {x} {y}"
  }

  path
}

// The strip turns on the diagonals, except at the top right, where it first steps out to a new
// coil.
fn is_corner(cell: Cell) -> Bool {
  if cell.x > 0 and cell.y <= 0 { cell.x == 1 - cell.y } else { cell.x.abs() == cell.y.abs() }
}

// Which way the strip is going as it reaches a position.
fn heading(position: Int) -> (Int, Int) {
  (from, to) = (cell_at(position - 1), cell_at(position))
  (to.x - from.x, to.y - from.y)
}

expect along_strip(0, 3) == "M0 0L0 0L100 0L100 100"
expect along_strip(9, 10) == "M200 -100L200 -100"
expect inner_edge(6) == "M50 50Q50 50 0 50Q-50 50 -50 0"
