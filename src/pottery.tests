import ./helpers { choking_squares, square }

// Makes a bare cup for each of the named squares, and sets it there.
fn Pottery.load_cups(edit self, names: Str) {
  for name in names.words() {
    @place(@make(:cup, :stoneware, :bare).number, square(name), false)
  }
}

test "pots take days, and scrapping one gives them back and frees its number" {
  var pottery = Pottery(1)
  for _ in 0..6 { _ = pottery.make(:jar, :stoneware, :bare) }
  expect pottery.make(:jar, :stoneware, :bare) fails Refusal.no_time(:jar)

  _ = pottery.scrap(2)
  expect pottery.days_left == 10 and pottery.make(:cup, :stoneware, :bare).number == 2
}

test "a pot can be coated on the rack or in the kiln, and lifted out again" {
  var pottery = Pottery(1)
  pottery.load_cups("A1")
  _ = pottery.coat(1, :shino)
  expect pottery.rack.is_empty() and pottery.load.pots[0].pot.coating == :shino

  _ = pottery.lift(1)
  _ = pottery.lift(1)
  _ = pottery.coat(1, :slip)
  expect pottery.load.pots.is_empty() and pottery.rack.map(pot => pot.coating) == [:slip]
  expect pottery.lift(2) fails Refusal.no_such_pot(2)
}

test "a firing sells the load, and leaves the rack for next season" {
  var pottery = Pottery(1)
  pottery.load_cups("H1 H2")
  _ = pottery.make(:jar, :porcelain, :celadon)
  fired = pottery.fire(10).firing
  expect fired.sales.map(sale => (sale.piece.finish, sale.price)) == [(:ashglass, 16), (:plain, 6)]
  expect pottery.finances.purse == 100 + 22 - 150 - 4
  expect pottery.rack.size == 1 and pottery.days_left == days_per_season

  _ = pottery.scrap(3)
  expect pottery.days_left == days_per_season
}

test "the rack stays with whoever keeps the pottery, tenant or owner" {
  (at_years_end, now, pots) = each(
    (Finances { purse: 999 }, Finances { purse: 0 }, 0),
    (Finances { purse: 1000 }, Finances { purse: 0 }, 1),
    (Finances { purse: 6000 }, Finances { purse: 0, is_owner: true }, 1),
    (Finances { purse: 0, is_owner: true }, Finances { purse: 0, is_owner: true }, 1),
    (Finances { purse: -1, is_owner: true }, Finances { purse: 0 }, 0),
  )
  var pottery = Pottery(1)
  pottery.finances = Finances { ..at_years_end, purse: at_years_end.purse + 4 * 17 }
  _ = pottery.make(:jar, :stoneware, :bare)
  for _ in 0..4 {
    pottery.load_cups("A1")
    expect pottery.fire(1).firing.profit() == -17
  }

  expect pottery.finances == now and pottery.rack.size == pots and pottery.notebook.size == 4
}

test "an empty or choked kiln isn't fired, and one gap is enough" {
  var pottery = Pottery(1)
  expect pottery.fire(10) fails firing.Unfit.empty

  pottery.load_cups(choking_squares)
  expect pottery.fire(10) fails firing.Unfit.choked
  expect pottery.finances.purse == year.starting_purse

  _ = pottery.lift(8)
  expect pottery.fire(10).firing.sales.size == 14
}

test "the numbers run out if pots are hoarded" {
  var pottery = Pottery(1)
  for count in [39, 39] {
    for _ in 0..count { _ = pottery.make(:cup, :stoneware, :bare) }
    pottery.load_cups("A1")
    _ = pottery.fire(1)
  }

  for _ in 0..21 { _ = pottery.make(:cup, :stoneware, :bare) }
  expect pottery.make(:cup, :stoneware, :bare) fails Refusal.no_room
}

test "buyers remember the last firing, and forget the one before it" {
  var pottery = Pottery(1), demands = List<Int>()
  for names in ["H1", "H1", "H8", "H1"] {
    pottery.load_cups(names)
    demands.push(pottery.fire(10).firing.sales[0].demand_percent)
  }

  expect demands == [100, 94, 100, 100]
}
