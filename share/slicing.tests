// RASPBERRY, and then the new word TOAST:
//
//     . . . . .
//     . R R Y T
//     . E R A O
//     . B P S A
//     . . . T S
const strip = "RASPBERRYTOAST"

pub fn line(first: (Int, Int), last: (Int, Int)) -> Line {
  Line { first: Cell { x: first.0, y: first.1 }, last: Cell { x: last.0, y: last.1 } }
}

test "a slice is read from its first letter to its last, in any direction" {
  expect line((-1, 0), (2, 0)).spell(strip) == "ERAO"
  expect line((2, 0), (0, 0)).spell(strip) == "OAR"
  expect line((1, 2), (1, -1)).spell(strip) == "TSAY"
  expect line((2, -1), (0, 1)).spell(strip) == "TAP"
}

test "a coil scores once, however many of its letters are in the slice" {
  expect line((2, 0), (0, 0)).points() == 3
  expect line((2, -1), (0, 1)).points() == 2
  expect line((-1, 0), (2, 0)).points() == 3
  expect line((-5, -5), (5, 5)).points() == 6
  expect line((-5, 4), (5, 4)).points() == 2
}

test "each flaw is told apart" {
  expect line((2, 0), (0, 0)).flaw(strip, 9) is none
  expect line((2, 0), (0, 1)).flaw(strip, 9) == :crooked
  expect line((2, 0), (0, 2)).flaw(strip, 9) == :broken
  expect line((2, -1), (2, 2)).flaw(strip, 9) == :in_one_coil
  expect line((2, 0), (2, 0)).flaw(strip, 9) == :in_one_coil
  expect line((1, -1), (-1, 1)).flaw(strip, 9) == :nothing_new
}

test "the new word's first and last letters both count as new" {
  expect line((2, -1), (0, 1)).flaw(strip, 9) is none
  expect line((1, 2), (1, 1)).flaw(strip, 9) is none
  expect line((2, -1), (0, 1)).flaw(strip, 10) == :nothing_new
}

// A line can't jump a coil, so its score can also be worked out from its outermost and innermost.
test "every straight line scores the span of its coils" {
  for first in 0..121 {
    for last in 0..121 {
      tried = Line { first: spiral.cell_at(first), last: spiral.cell_at(last) }
      coils = tried.cells().map(cell => cell.coil()).sorted()
      if tried.is_straight() {
        expect tried.points() == coils[coils.size - 1] - coils[0] + 1
      }
    }
  }
}
