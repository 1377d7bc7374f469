// Where each letter of the strip lands. The strip leaves the middle to the right and rolls
// clockwise, so its first positions are:
//
//     6 7 8 9
//     5 0 1 10
//     4 3 2 11

// The largest tray has this many coils round its middle letter.
pub const max_radius = 5

pub type Offset = Int where -max_radius <= it <= max_radius

// A letter's place along the strip.
pub type Position = Int where 0 <= it < (2 * max_radius + 1) * (2 * max_radius + 1)

// A place on the tray, counted rightward and downward from its middle.
pub data Cell { x: Offset, y: Offset }

// The middle letter is coil 0, and each square ring round it is the next.
pub fn Cell.coil(self) -> Int { max(@x.abs(), @y.abs()) }

// The position of a coil's first letter, which is also how many letters it encloses.
pub fn coil_start(coil: Int) -> Int {
  if coil == 0 { 0 } else { (2 * coil - 1) * (2 * coil - 1) }
}

pub fn Cell.position(self) -> Position {
  coil = @coil()
  if coil == 0 { return 0 }

  along = if @y == -coil {
    7 * coil + @x
  } else if @x == -coil {
    5 * coil - @y
  } else if @y == coil {
    3 * coil - @x
  } else {
    coil + @y
  }

  coil_start(coil) + along - 1
}

table coil_at(position: Position) -> Int {
  0       => 0
  1..=8   => 1
  9..=24  => 2
  25..=48 => 3
  49..=80 => 4
  else    => 5
}

pub fn cell_at(position: Position) -> Cell {
  coil = coil_at(position)
  if coil == 0 { return Cell { x: 0, y: 0 } }

  along = position - coil_start(coil) + 1
  if along <= 2 * coil {
    Cell { x: coil, y: along - coil }
  } else if along <= 4 * coil {
    Cell { x: 3 * coil - along, y: coil }
  } else if along <= 6 * coil {
    Cell { x: -coil, y: 5 * coil - along }
  } else {
    Cell { x: along - 7 * coil, y: -coil }
  }
}

// No two letters share a cell, and no cell is left out.
pub proof fn one_letter_to_a_cell(position: Position, cell: Cell) {
  claim cell_at(position).position() == position
  claim cell_at(cell.position()) == cell
}

// Each letter lands beside the one before it, and the strip never turns inward.
pub proof fn strip_is_unbroken(position: Position, next: Position) {
  require next == position + 1
  claim (cell_at(next).x - cell_at(position).x).abs()
      + (cell_at(next).y - cell_at(position).y).abs()
    == 1
  claim cell_at(next).coil() >= cell_at(position).coil()
}
