import ./helpers { bare, say }
import ./pots { Form, Number }
import ./pottery { Pottery }

fn piece(number: Number, form: Form, finish: Finish, heat: Int = 1220) -> Piece {
  Piece { placed: bare(number, form, "K1"), exposure: Exposure { heat, ash: 0 }, finish }
}

fn prices(pieces: [Piece], recent: [Finish] = [], orders: [Order] = []) -> List<Int> {
  sell(pieces, recent, orders).map(sale => sale.price)
}

test "the form, the finish and the ring set the worth" {
  expect piece(1, :bowl, :jade).worth() == 63
  expect piece(1, :bowl, :plain).worth() == 21
  expect [1164, 1165, 1275, 1276].map(heat => piece(1, :bowl, :jade, heat).worth())
    == [54, 63, 63, 79]
}

test "a shadow adds to a fine piece only" {
  exposure = Exposure { heat: 1220, ash: 9, has_shadow: true }
  expect Piece { ..piece(1, :bowl, :ember), exposure }.worth() == 82
  expect Piece { ..piece(1, :bowl, :dry), exposure }.worth() == piece(1, :bowl, :dry).worth()
}

test "buyers tire of a finish, and the best piece of it sells first" {
  pieces = [piece(1, :cup, :jade), piece(2, :bowl, :jade), piece(3, :bowl, :jade)]
  expect prices(pieces) == [15, 63, 60]
}

test "buyers remember the last firing, but always pay something" {
  bowl = piece(1, :bowl, :jade)
  expect prices([bowl], [:jade, :snow, :jade]) == [56]
  expect prices([bowl], List.filled(50, Finish.jade)) == [26]
}

expect prices([piece(1, :jar, :slumped)]) == [0]

test "an order's bonus is paid once, for the right form and finish" {
  pieces = [
    piece(1, :jar, :jade),
    piece(2, :bowl, :jade),
    piece(3, :bowl, :jade),
    piece(4, :bowl, :snow),
  ]
  expect prices(pieces) == [135, 60, 56, 42]
  expect prices(pieces, [], [Order { customer: :poet, form: :bowl, finish: :jade }])
    == [135, 130, 56, 42]
}

test "a piece is paid for a shadow only if it's behind another" {
  (moves, heading, conditions, has_shadow, purse) = each(
    (
      "make cup; make platter; place 1 L5 2 M7",
      "ASHGLASS (glassy) 103 coins",
      "1217°C, ash 35, at M7, with nothing in front.",
      false,
      42,
    ),
    (
      "make bowl; make cup; place 1 L7 2 M5",
      "SESAME (pale) 49 coins",
      "at L7, partly behind cup 2.",
      true,
      -8,
    ),
  )
  var pottery = Pottery(1)
  reply = say(edit pottery, "{moves}; fire 11").words().list().join(" ")
  expect reply.contains("left its shadow") == has_shadow
  expect reply.contains(heading) and reply.contains(conditions) and pottery.finances.purse == purse
}
