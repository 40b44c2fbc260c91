import ./helpers { bare, square }

test "a pot has to fit under the shelf above, and inside the edges" {
  var load = Load()
  expect load.set(bare(1, :bottle, "A1")) fails :too_tall(_)
  expect load.set(bare(1, :jar, "F1")) fails :too_tall(_)
  expect load.set(bare(1, :bowl, "E1")) fails :overhangs(_)
  expect load.set(bare(1, :bowl, "A8")) fails :overhangs(_)
  expect load.pots.is_empty()

  load.set(bare(1, :jar, "N7"))
  expect load.pots.size == 1
}

test "turning a pot swaps its rows and columns" {
  var load = Load()
  dish = bare(1, :dish, "E1")
  expect load.set(dish) fails :overhangs(_)

  load.set(Placed { ..dish, is_turned: true })
  expect load.pots[0].covers(square("E2")) and not load.pots[0].covers(square("E3"))
}

test "pots may touch, but not overlap" {
  var load = Load()
  load.set(bare(1, :bowl, "A1"))
  expect load.set(bare(2, :cup, "B2")) fails :collides(_, _)

  load.set(bare(2, :cup, "B3"))
  load.set(bare(3, :cup, "G2"))
  expect load.pots.size == 3
}

test "a pot that moves isn't in its own way" {
  var load = Load()
  load.set(bare(1, :bowl, "A1"))
  load.set(bare(1, :bowl, "B2"))
  expect load.pots == [bare(1, :bowl, "B2")]
  expect load.find(1) == bare(1, :bowl, "B2") and load.find(2) is none
}

test "a square's name reads back" {
  named = Square { shelf: each(Shelf.all), row: each(0..row_count), column: each(1..=last_column) }
  expect Square.from_name(named.name()) == named
}

expect square("f3") == Square { shelf: :middle, row: 0, column: 3 }

test "other names are refused" {
  expect Square.from_name(each("", "A", "A0", "A9", "P1", "A10", "1A", "é")) is none
}
