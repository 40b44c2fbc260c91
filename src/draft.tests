import ./helpers { choking_squares, cups, square }

test "an empty shelf draws" { expect draws([], each(Shelf.all)) }

test "a wall stops only its own shelf, and one gap lets the flame through" {
  wall = cups("A3 B3 C3 D3 E3")
  expect not draws(wall, :top) and draws(wall, :middle) and not is_choked(wall)
  expect draws(wall[1..], :top)
}

test "flame doesn't slip between corners" { expect not draws(cups("A1 B2 C3 D4 E5"), :top) }

test "flame doubles back if it has to" {
  maze = cups("B2 C2 D2 E2 A7 B7 C7 D7 B4 B5 D4 D5 D6 B3")
  expect draws(maze, :top)
  expect steps_to_chimney(maze, :top).get(square("A1")) == 17
}

test "a load is choked when every shelf is walled off, even at the very front or back" {
  expect is_choked(cups(choking_squares))
}
