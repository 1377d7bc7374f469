// What may be claimed as a slice, and what it scores.
import ./spiral { Cell, max_radius }

// A line of letters, which is read from `first` to `last`.
pub data Line { first: Cell, last: Cell }

fn Line.across(self) -> Int { @last.x - @first.x }
fn Line.down(self) -> Int { @last.y - @first.y }

pub fn Line.is_straight(self) -> Bool {
  // Its ends share a column, a row or one of the two diagonals.
  claim result
    == (@first.x == @last.x
      or @first.y == @last.y
      or @first.x - @first.y == @last.x - @last.y
      or @first.x + @first.y == @last.x + @last.y)

  @across() == 0 or @down() == 0 or @across().abs() == @down().abs()
}

// The cells that the line passes through, in order. A crooked line has none.
pub fn Line.cells(self) -> List<Cell> {
  claim result.is_empty() != @is_straight()
  claim if @is_straight() { result[0] == @first and result[result.size - 1] == @last }

  // Every step is the same, and goes to a neighboring cell.
  claim every i in 1..result.size {
    result[i].x - result[i - 1].x == @across().clamp(-1, 1)
      and result[i].y - result[i - 1].y == @down().clamp(-1, 1)
  }

  if not @is_straight() { return [] }
  List.filled_by(max(@across().abs(), @down().abs()) + 1, steps => Cell {
    x: @first.x + @across().clamp(-steps, steps),
    y: @first.y + @down().clamp(-steps, steps),
  })
}

pub fn Line.points(self) -> Int {
  claim result == coils_crossed(self)

  cells = @cells()
  var points = 0
  for coil in 0..=max_radius {
    if cells.any(cell => cell.coil() == coil) { points += 1 }
  }

  points
}

// How many of the tray's square rings have a letter of this line on one of their four sides.
pub spec fn coils_crossed(line: Line) -> Int {
  range_list(0, max_radius + 1).count(ring => line.cells().any(cell => is_on_ring(cell, ring)))
}

spec fn is_on_ring(cell: Cell, ring: Int) -> Bool {
  -ring <= cell.x <= ring
    and -ring <= cell.y <= ring
    and (cell.x == ring or cell.x == -ring or cell.y == ring or cell.y == -ring)
}

pub table Flaw | message: Str {
  crooked      | "A slice has to be a straight line: across, down or diagonal."
  broken       | "A slice can't pass over an empty space."
  in_one_coil  | "A slice has to cross at least two coils."
  nothing_new  | "A slice has to include a letter of your new word."
}

// Returns why this line can't be claimed, or none if it can. `strip` ends with the player's new
// word, which begins at `new_from`.
pub fn Line.flaw(self, strip: Str, new_from: Int) -> Flaw? {
  claim (result is none) == is_claimable(self, strip.size, new_from)

  cells = @cells()
  if not @is_straight() { return :crooked }
  if cells.any(cell => cell.position() >= strip.size) { return :broken }
  if @points() < 2 { return :in_one_coil }
  if cells.all(cell => cell.position() < new_from) { return :nothing_new }
  none
}

pub spec fn is_claimable(line: Line, letters: Int, new_from: Int) -> Bool {
  line.is_straight()
    and coils_crossed(line) >= 2
    and (every cell in line.cells() { cell.position() < letters })
    and (any cell in line.cells() { cell.position() >= new_from })
}

// What a line spells. It mustn't pass over an empty cell.
pub fn Line.spell(self, strip: Str) -> Text {
  claim result.bytes == @cells().map(cell => strip.bytes.get(cell.position()) else 0)

  @cells().map(cell => Text(strip[cell.position()..cell.position() + 1])).join("")
}
