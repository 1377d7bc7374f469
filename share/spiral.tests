import ./recipe { Tray }

test "the strip leaves the middle to the right, and rolls clockwise" {
  rows = [
    [20, 21, 22, 23, 24],
    [19, 6, 7, 8, 9],
    [18, 5, 0, 1, 10],
    [17, 4, 3, 2, 11],
    [16, 15, 14, 13, 12],
  ]

  (x, y) = (each(0..5), each(0..5))
  expect Cell { x: x - 2, y: y - 2 }.position() == rows[y][x]
}

test "a full strip covers its tray exactly" {
  position = each(0..121)
  for tray in Tray.all {
    expect (cell_at(position).coil() <= tray.radius) == (position < tray.capacity())
  }
}
