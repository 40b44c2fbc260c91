import random
import ./finish { Finish, finish_of }
import ./flame { Exposure }
import ./guide
import ./helpers { random_square, say }
import ./kiln { Placed, Shelf, Square }
import ./market { Piece }
import ./orders { Order }
import ./pots { Clay, Coating, Form, Pot }
import ./pottery { Pottery }

// The reply to the last of these lines, in a new game.
fn reply_to(lines: Str, seed: u32 = 1) -> Text {
  var pottery = Pottery(seed)
  say(edit pottery, lines)
}

const three_cups = "make 3 cups shino; place 1 H1 2 H2 3 H6"

test "a first forecast has wide ranges, and names no fine finish" {
  expect reply_to("{three_cups}; forecast 10") == """
     1  shino stoneware cup at H1: 1250-1299°C, ash 25-49
        SAFE: something new
     2  shino stoneware cup at H2: 1200-1249°C, ash 0-7
        SAFE: something new
     3  shino stoneware cup at H6: 1150-1199°C, ash 8-24
        RISKY: dry, something new
    Wood 10: 2 safe, 1 risky, 0 doomed.

    """
}

const mixed_load = "make cup tenmoku; make bowl porcelain celadon; make dish earthenware amber;"
  + "make vase; make jar; place 5 K7 4 M1 3 C7 turned 2 G3 1 A3"

test "pots are listed by number, whatever the order of placing" {
  expect reply_to("{mixed_load}; forecast 12") == """
     1  tenmoku stoneware cup at A3: 1250-1299°C, ash 25-49
        RISKY: fused, something new
     2  celadon porcelain bowl at G3: 1250-1299°C, ash 25-49
        RISKY: fused, something new
     3  amber earthenware dish at C7 turned: 1250-1299°C, ash 8-24
        DOOMED: slumped
     4  bare stoneware vase at M1: 1250-1299°C, ash 50-74
        SAFE: something new
     5  bare stoneware jar at K7: 1200-1249°C, ash 25-49
        SAFE: something new
    Wood 12: 2 safe, 2 risky, 1 doomed.

    """
}

const hopeless_cup = "make cup porcelain amber; place 1 H1"

test "the least wood and the most can be forecast" {
  expect reply_to("{hopeless_cup}; forecast 1") == """
     1  amber porcelain cup at H1: 500-549°C, ash 0-7
        DOOMED: underfired
    Wood 1: 0 safe, 0 risky, 1 doomed.

    """
  expect reply_to("{hopeless_cup}; forecast 20") == """
     1  amber porcelain cup at H1: 1400-1449°C, ash 75-99
        DOOMED: slumped
    Wood 20: 0 safe, 0 risky, 1 doomed.

    """
}

test "a fine finish is named once any piece has had it" {
  expect reply_to("{three_cups}; fire 10; make bottle porcelain shino; place 1 J1; forecast 10")
    .contains("\n    RISKY: smoke, underfired\n")
}

const three_walls = "make 15 cups; place 1 A4 2 B4 3 C4 4 D4 5 E4 6 F4 7 G4 8 H4 9 I4 10 J4 "
  + "11 K4 12 L4 13 M4 14 N4 15 O4"

test "an empty kiln or a choked load gets just one line" {
  asking = each("forecast 10", "forecast")
  expect reply_to(asking) == "The kiln is empty.\n"
  expect reply_to("make cup; {asking}") == "The kiln is empty.\n"
  expect reply_to("{three_walls}; {asking}")
    == "CHOKED: no shelf leaves a path to the chimney. Lift a pot to open one.\n"
}

const two_warnings = "Warning: the top shelf is walled off, so no flame or ash will reach it.\n"
  + "Warning: the middle shelf is walled off, so no flame or ash will reach it.\n"

test "the rack is left out, and the warnings for walled-off shelves come last" {
  walled_off = [" 1", " 2", " 3", " 4", " 5", " 6", " 7", " 8", " 9", "10"]
  var expected = ""
  for i, number in walled_off {
    expected.add("{number}  bare stoneware cup at {Char(u8('A' + i))}4: 1100-1149°C, ash 0-7\n")
    expected.add("    RISKY: underfired, something new\n")
  }

  expected.add("""
    11  bare stoneware cup at K4: 1250-1299°C, ash 100-124
        SAFE: something new
    12  bare stoneware cup at L4: 1300-1349°C, ash 200-224
        RISKY: slumped, something new
    14  bare stoneware cup at N4: 1300-1349°C, ash 200-224
        RISKY: slumped, something new
    15  bare stoneware cup at O4: 1250-1299°C, ash 100-124
        SAFE: something new
    Wood 12: 2 safe, 12 risky, 0 doomed.

    """)
  expect reply_to("{three_walls}; lift 13; forecast 12") == expected + two_warnings
}

test "even a ruined piece narrows the heat for its clay and coating, in any form" {
  var pottery = Pottery(1)
  _ = say(edit pottery, "make cup shino; make cup tenmoku; place 1 H1 2 A1; fire 14")
  _ = say(edit pottery, "make bottle shino; make bottle porcelain shino; make bottle tenmoku")
  expect say(edit pottery, "place 1 F1 2 J1 3 H5; forecast 10") == """
     1  shino stoneware bottle at F1: 1240-1249°C, ash 25-49
        SAFE: something new
     2  shino porcelain bottle at J1: 1200-1249°C, ash 25-49
        RISKY: underfired, something new
     3  tenmoku stoneware bottle at H5: 1210-1219°C, ash 8-24
        SAFE: something new
    Wood 10: 2 safe, 1 risky, 0 doomed.

    """
  expect say(edit pottery, "forecast 14") == """
     1  shino stoneware bottle at F1: 1320-1329°C, ash 25-49
        DOOMED: slumped
     2  shino porcelain bottle at J1: 1300-1349°C, ash 25-49
        RISKY: slumped, something new
     3  tenmoku stoneware bottle at H5: 1290-1299°C, ash 25-49
        RISKY: fused, something new
    Wood 14: 0 safe, 2 risky, 1 doomed.

    """
}

test "a clay and a coating that were only fired apart narrow nothing" {
  earlier = "make cup shino; make cup porcelain; place 1 A1 2 F1; fire 10"
  expect reply_to("{earlier}; make bottle porcelain shino; place 1 J1; forecast 10")
    .contains("1200-1249°C")
}

test "figures are exact for the same wood and layout, whatever the coatings and numbers" {
  var pottery = Pottery(1)
  _ = say(edit pottery, "{three_cups}; fire 10; repeat 1; coat 2 celadon; place 1 H6 turned 3 H1")
  expect say(edit pottery, "forecast 10") == """
     1  shino stoneware cup at H6 turned: 1180°C, ash 9
        SAFE: ember
     2  celadon stoneware cup at H2: 1200°C, ash 4
        SAFE: something new
     3  shino stoneware cup at H1: 1264°C, ash 40
        SAFE: smoke
    Wood 10: 3 safe, 0 risky, 0 doomed.

    """
  expect say(edit pottery, "forecast 11") == """
     1  shino stoneware cup at H6 turned: 1200-1209°C, ash 8-24
        SAFE: ember
     2  celadon stoneware cup at H2: 1200-1249°C, ash 0-7
        SAFE: something new
     3  shino stoneware cup at H1: 1280-1289°C, ash 25-49
        SAFE: smoke
    Wood 11: 3 safe, 0 risky, 0 doomed.

    """
  expect say(edit pottery, "lift 1; forecast 10") == """
     2  celadon stoneware cup at H2: 1200-1249°C, ash 0-7
        SAFE: something new
     3  shino stoneware cup at H1: 1260-1269°C, ash 25-49
        SAFE: smoke
    Wood 10: 2 safe, 0 risky, 0 doomed.

    """
}

const second_dish = "make dish; place 1 H1 turned; fire 11; make dish"

test "a turn that covers other squares is another layout" {
  expect reply_to("{second_dish}; place 1 H1; forecast 11") == """
     1  bare stoneware dish at H1: 1290-1299°C, ash 50-74
        SAFE: something new
    Wood 11: 1 safe, 0 risky, 0 doomed.

    """
  expect reply_to("{second_dish}; place 1 H1 turned; forecast 11") == """
     1  bare stoneware dish at H1 turned: 1283°C, ash 32
        SAFE: ashglass
    Wood 11: 1 safe, 0 risky, 0 doomed.

    """
}

test "layouts are compared pot for pot, on every shelf" {
  (change, is_exact) = each(
    ("place 3 K1 turned 1 F3 2 F4", true),
    ("place 1 F4 2 F3", true),
    ("place 1 F3 turned 2 G3 turned", false),
    ("scrap 3; make jar; place 3 K1", false),
    ("make cup; place 4 A8", false),
    ("lift 3", false),
    ("place 3 A1", false),
  )
  earlier = "make 2 dishes; make bowl; place 1 F3 2 F4 3 K1; fire 10"
  reply = reply_to("{earlier}; repeat 1; {change}; forecast 10")
  expect reply.contains("°C") and reply.contains("-") != is_exact
}

test "the wood and the layout have to come from one firing" {
  earlier = "make cup; place 1 A1; fire 10; make cup; place 1 H1; fire 11"
  expect reply_to("{earlier}; repeat 2; forecast 10").contains("1260-1269°C, ash 25-49")
}

test "firings from before the pottery was lost still count" {
  var pottery = Pottery(1)
  _ = say(edit pottery, "{three_cups}; fire 10")
  for _ in 0..2 { _ = say(edit pottery, "make cup; place 1 A1; fire 1") }
  expect say(edit pottery, "make cup; place 1 A1; fire 1").contains("LOST")
  expect say(edit pottery, "repeat 1; forecast 10").contains("1264°C, ash 40\n    SAFE: smoke\n")
}

test "with no amount, it tallies each one at which some pot isn't doomed" {
  expect reply_to("{mixed_load}; forecast") == """
    Wood 5: 0 safe, 1 risky, 4 doomed.
    Wood 6: 1 safe, 0 risky, 4 doomed.
    Wood 7: 1 safe, 2 risky, 2 doomed.
    Wood 8: 0 safe, 4 risky, 1 doomed.
    Wood 9: 3 safe, 1 risky, 1 doomed.
    Wood 10: 2 safe, 2 risky, 1 doomed.
    Wood 11: 2 safe, 2 risky, 1 doomed.
    Wood 12: 2 safe, 2 risky, 1 doomed.
    Wood 13: 1 safe, 2 risky, 2 doomed.
    Wood 14: 1 safe, 2 risky, 2 doomed.
    Wood 15: 1 safe, 2 risky, 2 doomed.
    Wood 16: 1 safe, 0 risky, 4 doomed.
    Wood 17: 1 safe, 0 risky, 4 doomed.
    Wood 18: 0 safe, 1 risky, 4 doomed.
    Wood 19: 0 safe, 1 risky, 4 doomed.
    Wood 20: 0 safe, 1 risky, 4 doomed.

    """
}

test "the tallies are as sharp as the notebook allows" {
  expect reply_to("{second_dish}; place 1 H1 turned; forecast") == """
    Wood 7: 1 safe, 0 risky, 0 doomed.
    Wood 8: 1 safe, 0 risky, 0 doomed.
    Wood 9: 1 safe, 0 risky, 0 doomed.
    Wood 10: 1 safe, 0 risky, 0 doomed.
    Wood 11: 1 safe, 0 risky, 0 doomed.
    Wood 12: 1 safe, 0 risky, 0 doomed.

    """
}

test "it says when no amount will do, and still warns of walled-off shelves" {
  hopeless = "No amount of wood will do for this load.\n"
  expect reply_to("{hopeless_cup}; forecast") == hopeless

  all_amber = three_walls.replace("15 cups", "15 cups porcelain amber")
  expect reply_to("{all_amber}; lift 13; forecast") == hopeless + two_warnings
  expect reply_to("{three_walls}; lift 13; forecast").ends_with(" doomed.\n{two_warnings}")
}

// This puts scarlet in the notebook, and starts a summer in which a poet wants a scarlet bowl.
const scarlet_spring = "make 2 cups slip; place 1 C1 2 C2; fire 12"
const two_bowls = "make 2 bowls slip; place 1 B1 2 B3"

test "a pot that could fill an order is pointed out, with the extra that's then paid" {
  var pottery = Pottery(1)
  expect say(edit pottery, "{scarlet_spring}; {two_bowls}; forecast 12") == """
     1  slip stoneware bowl at B1: 1320-1329°C, ash 25-49
        DOOMED: slumped
     2  slip stoneware bowl at B3: 1240-1249°C, ash 0-7
        SAFE: scarlet
        Could fill a poet's order: one scarlet bowl, for 70 extra.
    Wood 12: 1 safe, 0 risky, 1 doomed.

    """
  expect say(edit pottery, "fire 12").contains("It's just what a poet ordered: 70 extra!")
}

test "each pot that could fill an order is pointed out, but not another form or one on the rack" {
  load = "make 5 bowls slip; make 2 cups slip; place 1 A1 2 A3 3 G1 4 G3 6 E1 7 E2"
  expect reply_to("{scarlet_spring}; {load}; forecast 13") == """
     1  slip stoneware bowl at A1: 1340-1349°C, ash 25-49
        DOOMED: slumped
     2  slip stoneware bowl at A3: 1230-1239°C, ash 0-7
        SAFE: scarlet
        Could fill a poet's order: one scarlet bowl, for 70 extra.
     3  slip stoneware bowl at G1: 1330-1339°C, ash 50-74
        DOOMED: slumped
     4  slip stoneware bowl at G3: 1250-1259°C, ash 0-7
        SAFE: scarlet
        Could fill a poet's order: one scarlet bowl, for 70 extra.
     6  slip stoneware cup at E1: 1310-1319°C, ash 25-49
        RISKY: slumped, something new
     7  slip stoneware cup at E2: 1240-1249°C, ash 0-7
        SAFE: scarlet
    Wood 13: 3 safe, 1 risky, 2 doomed.

    """
}

const bare_and_slip_bowls = "make bowl; make bowl porcelain slip"

test "the words are the same for exact figures and for a risky pot" {
  var pottery = Pottery(1)
  placing = "place 1 C1 2 C2 3 G1 4 G3"
  _ = say(edit pottery, "make 2 cups slip; make 2 bowls; {placing}; fire 12")
  expect say(edit pottery, "make 2 cups; {bare_and_slip_bowls}; {placing}; forecast 12") == """
     1  bare stoneware cup at C1: 1328°C, ash 36
        DOOMED: slumped
     2  bare stoneware cup at C2: 1264°C, ash 4
        SAFE: plain
     3  bare stoneware bowl at G1: 1313°C, ash 49
        DOOMED: slumped
     4  slip porcelain bowl at G3: 1234°C, ash 4
        SAFE: scarlet
        Could fill a poet's order: one scarlet bowl, for 70 extra.
    Wood 12: 2 safe, 0 risky, 2 doomed.

    """
  expect say(edit pottery, "forecast 11") == """
     1  bare stoneware cup at C1: 1300-1309°C, ash 25-49
        SAFE: something new
     2  bare stoneware cup at C2: 1240-1249°C, ash 0-7
        SAFE: plain
     3  bare stoneware bowl at G1: 1290-1299°C, ash 25-49
        SAFE: something new
     4  slip porcelain bowl at G3: 1200-1249°C, ash 0-7
        RISKY: scarlet, underfired, something new
        Could fill a poet's order: one scarlet bowl, for 70 extra.
    Wood 11: 3 safe, 1 risky, 0 doomed.

    """
}

test "the ranges shown decide what a pot could fill, and not what it would really get" {
  var pottery = Pottery(1)
  placing = "place 1 C1 2 C2 3 E1 4 E2 5 G1 6 G3"
  _ = say(edit pottery, "make 4 cups slip; make 2 bowls; {placing}; fire 11")
  expect say(edit pottery, "make 4 cups; {bare_and_slip_bowls}; {placing}; forecast 11") == """
     1  bare stoneware cup at C1: 1309°C, ash 32
        SAFE: dragonfly
     2  bare stoneware cup at C2: 1247°C, ash 4
        SAFE: plain
     3  bare stoneware cup at E1: 1290°C, ash 27
        SAFE: dragonfly
     4  bare stoneware cup at E2: 1213°C, ash 2
        SAFE: plain
     5  bare stoneware bowl at G1: 1294°C, ash 47
        SAFE: dragonfly
     6  slip porcelain bowl at G3: 1215°C, ash 4
        SAFE: blush
    Wood 11: 6 safe, 0 risky, 0 doomed.

    """
  expect say(edit pottery, "lift 4; forecast 11") == """
     1  bare stoneware cup at C1: 1300-1309°C, ash 25-49
        SAFE: dragonfly
     2  bare stoneware cup at C2: 1240-1249°C, ash 0-7
        SAFE: plain
     3  bare stoneware cup at E1: 1290-1299°C, ash 25-49
        SAFE: dragonfly
     5  bare stoneware bowl at G1: 1290-1299°C, ash 25-49
        SAFE: dragonfly
     6  slip porcelain bowl at G3: 1200-1249°C, ash 0-7
        RISKY: blush, scarlet, underfired
        Could fill a poet's order: one scarlet bowl, for 70 extra.
    Wood 11: 4 safe, 1 risky, 0 doomed.

    """
}

// In this game's first summer, the orders are for an oilspot dish and then a mirror dish.
const dish_seed = 2389
const two_dishes = "make dish; make dish porcelain tenmoku; place 1 B1 2 B2"

test "a pot that could fill both orders gets two lines, as status lists them" {
  spring = "make 4 cups tenmoku; place 1 C1 2 C2 3 H1 4 H2; fire 12"
  expect reply_to("{spring}; {two_dishes}; forecast 14", dish_seed) == """
     1  bare stoneware dish at B1: 1350-1399°C, ash 25-49
        DOOMED: slumped
     2  tenmoku porcelain dish at B2: 1250-1299°C, ash 0-7
        SAFE: mirror, oilspot
        Could fill the ferryman's order: one oilspot dish, for 57 extra.
        Could fill the tea master's order: one mirror dish, for 57 extra.
    Wood 14: 1 safe, 0 risky, 1 doomed.

    """
}

test "the tally and warnings still come last, and a lapsed order is left out" {
  var pottery = Pottery(2)
  _ = say(edit pottery, "{three_cups}; fire 10; make 2 teapots shino; make 5 cups")
  _ = say(edit pottery, "place 1 G1 2 G6 3 A4 4 B4 5 C4 6 D4 7 E4")
  warning = "Warning: the top shelf is walled off, so no flame or ash will reach it.\n"
  expect say(edit pottery, "forecast 10") == """
     1  shino stoneware teapot at G1: 1290-1299°C, ash 75-99
        RISKY: fused, smoke
     2  shino stoneware teapot at G6: 1200-1209°C, ash 8-24
        SAFE: ember
        Could fill a bride's order: one ember teapot, for 78 extra.
    {walled_off_cups("1100-1149°C, ash 0-7", "RISKY: underfired, something new")}
    Wood 10: 1 safe, 6 risky, 0 doomed.
    {warning}
    """
  expect not say(edit pottery, "forecast").contains("Could fill")
  expect say(edit pottery, "fire 10; repeat 2; forecast 10") == """
     1  shino stoneware teapot at G1: 1296°C, ash 77
        SAFE: smoke
     2  shino stoneware teapot at G6: 1204°C, ash 14
        SAFE: ember
    {walled_off_cups("1103°C, ash 0", "DOOMED: underfired")}
    Wood 10: 2 safe, 0 risky, 5 doomed.
    {warning}
    """
}

fn walled_off_cups(ranges: Str, verdict: Str) -> Text {
  [(3, "A4"), (4, "B4"), (5, "C4"), (6, "D4"), (7, "E4")]
    .map(((number, at)) => " {number}  bare stoneware cup at {at}: {ranges}\n    {verdict}")
    .join("\n")
}

test "an order doesn't give away a finish that isn't in the notebook, even with exact figures" {
  (spring, ranges) = each(
    ("make cup; place 1 A1", "1200-1249°C, ash 0-7"),
    ("make 2 bowls; place 1 B1 2 B3", "1246°C, ash 3"),
  )
  var pottery = Pottery(1)
  reply = say(edit pottery, "{spring}; fire 12; {two_bowls}; forecast 12")
  expect reply.contains("at B3: {ranges}\n    SAFE: something new\nWood 12: ")
  expect not reply.contains("scarlet") and not reply.contains("poet")
  expect say(edit pottery, "fire 12").contains("a poet\n    ordered: 70 extra!")
}

test "of two orders that a pot could fill, only one for a known finish is pointed out" {
  spring = "make 2 cups tenmoku; place 1 H1 2 H2; fire 12"
  expect reply_to("{spring}; {two_dishes}; forecast 14", dish_seed) == """
     1  bare stoneware dish at B1: 1350-1399°C, ash 25-49
        DOOMED: slumped
     2  tenmoku porcelain dish at B2: 1250-1299°C, ash 0-7
        SAFE: mirror, something new
        Could fill the tea master's order: one mirror dish, for 57 extra.
    Wood 14: 1 safe, 0 risky, 1 doomed.

    """
}

test "the help and the guide explain the command, and how it sharpens" {
  page = each(guide.help(), guide.craft()).replace("\n", " ")
  expect page.contains("forecast 10") and page.contains("Forecasts sharpen as your notebook fills")
}

expect guide.craft().replace("\n", " ").contains("could fill one of this season's orders")

// A slow model, written from the rules' words. It fires the load to see what each pot would get,
// and shares no code with the forecast.

fn covered_squares(placed: Placed) -> Text {
  var text = "{placed.pot.form.name}"
  for row in 0..5 {
    for column in 1..=8 {
      square = Square { shelf: placed.corner.shelf, row, column }
      if placed.covers(square) { text.add(" {square.name()}") }
    }
  }

  text
}

fn plan_of(fired: Firing) -> List<Text> {
  fired.load().map(placed => covered_squares(placed)).sorted()
}

fn model_ranges(piece: Piece, earlier: [Piece], is_exact: Bool) -> (Int, Int, Int, Int) {
  Exposure { heat, ash, .. } = piece.exposure
  if is_exact { return (heat, heat, ash, ash) }

  Pot { clay, coating, .. } = piece.placed.pot
  is_known =
    earlier.any(other => other.placed.pot.clay == clay and other.placed.pot.coating == coating)
  width = if is_known { 10 } else { 50 }
  (least, most) = match ash {
    0..=7 => (0, 7)
    8..=24 => (8, 24)
    else => (ash - ash % 25, ash - ash % 25 + 24)
  }

  (heat - heat % width, heat - heat % width + width - 1, least, most)
}

const faults: List<Text> = ["crusted", "dry", "fused", "slumped", "underfired"]

fn model_entry(piece: Piece, earlier: [Piece], is_exact: Bool, orders: [Order]) -> Text {
  Pot { number, form, clay, coating } = piece.placed.pot
  (coolest, hottest, least, most) = model_ranges(piece, earlier, is_exact)
  var possible = Set<Finish>()
  for heat in coolest..=hottest {
    for ash in least..=most { possible.add(finish_of(clay, coating, heat, ash)) }
  }

  names = possible.keys().map(finish => "{finish.name}").sorted()
  fine = names.count(name => not faults.has(name))
  verdict = if fine == names.size { "SAFE" } else if fine == 0 { "DOOMED" } else { "RISKY" }
  var shown =
    names.filter(name => faults.has(name) or earlier.any(other => other.finish.name == name))
  if shown.size < names.size { shown.push("something new") }

  at = "{piece.placed.corner.name()}{if piece.placed.is_turned { " turned" } else { "" }}"
  ranges = if is_exact {
    "{coolest}°C, ash {least}"
  } else {
    "{coolest}-{hottest}°C, ash {least}-{most}"
  }

  var chances = ""
  for order in orders {
    is_known = earlier.any(other => other.finish == order.finish)
    if order.form == form and possible.has(order.finish) and is_known {
      chances.add("    Could fill {order.customer.title}'s order: ")
      chances.add("one {order.finish.name} {form.name}, for {form.value + 40} extra.\n")
    }
  }

  "{if number < 10 { " " } else { "" }}{number}  {coating.name} {clay.name} {form.name} at {at}: "
    + "{ranges}\n    {verdict}: {shown.join(", ")}\n{chances}"
}

fn model(fired: Firing, notebook: [Firing], orders: [Order]) -> Text {
  earlier = notebook.flat_map(other => other.sales.map(sale => sale.piece))
  is_exact = notebook.any(other => other.wood == fired.wood and plan_of(other) == plan_of(fired))
  pieces = fired.sales.map(sale => sale.piece).sorted_by(piece => piece.placed.pot.number)
  text = pieces.map(piece => model_entry(piece, earlier, is_exact, orders)).join("")
  text
    + "Wood {fired.wood}: {text.count("SAFE")} safe, {text.count("RISKY")} risky, "
    + "{text.count("DOOMED")} doomed.\n"
}

// Makes a pot of any clay and sets it anywhere, or scraps it if it doesn't fit there.
fn try_new_pot(edit rng: random.Rng, edit pottery: Pottery, form: Form, coating: Coating) {
  pot = pottery.make(form, Clay.all[rng.below(Clay.all.size)], coating) catch _ { return }
  corner = random_square(edit rng)
  pottery.place(pot.number, corner, rng.below(2) == 0) catch _ { _ = pottery.scrap(pot.number) }
}

// Half of these loads start as an earlier one, so that many are the same as one, or nearly so.
fn load_up(edit rng: random.Rng, edit pottery: Pottery) {
  is_repeat = rng.below(2) == 0 and not pottery.notebook.is_empty()
  if is_repeat {
    _ = say(edit pottery, "repeat {1 + rng.below(pottery.notebook.size)}")
  }

  for _ in 0..if is_repeat { rng.below(3) } else { 30 } {
    coating = Coating.all[rng.below(Coating.all.size)]
    if rng.below(2) == 0 and rng.choice(pottery.load.pots) is some(placed) {
      _ = pottery.coat(placed.pot.number, coating)
      pottery.place(placed.pot.number, placed.corner, not placed.is_turned) catch _ {}
    } else {
      form = Form.all[rng.below(Form.all.size)]
      try_new_pot(edit rng, edit pottery, form, coating)
    }
  }
}

test "every forecast in a drawn game agrees with the model, and so with the firing" (seed: u32) {
  var rng = random.new(seed), pottery = Pottery(1)
  for _ in 0..6 {
    load_up(edit rng, edit pottery)
    if firing.unfit(pottery.load) is not none { return }

    warnings = drawing.draft_warning(pottery.load.pots)
    var tallies = ""
    for wood in 1..=20 {
      expected = model(firing.fire(pottery.load, wood, [], []), pottery.notebook, pottery.orders())
      expect say(edit pottery, "forecast {wood}") == expected + warnings

      last_line = expected.lines().last() else panic("there's always a tally")
      if not last_line.contains(" 0 safe, 0 risky") { tallies.add("{last_line}\n") }
    }

    if tallies.is_empty() { tallies = "No amount of wood will do for this load.\n" }
    expect say(edit pottery, "forecast") == tallies + warnings
    _ = pottery.fire(7 + rng.below(7))
  }
}

// Drawn loads seldom have what was ordered, so these are made with the season's orders in mind.
fn load_for_orders(edit rng: random.Rng, edit pottery: Pottery) {
  wanted = pottery.orders()
  for _ in 0..20 {
    order = wanted[rng.below(2)]
    form = if rng.below(3) == 0 { Form.cup } else { order.form }
    name = finish.recipe(order.finish).cut(' ').0
    try_new_pot(edit rng, edit pottery, form, Coating.from_name(name) else panic("no {name}"))
  }
}

test "in a game played for its orders, forecasts agree with the model and the pay" (seed: u32) {
  var rng = random.new(seed), pottery = Pottery(seed)
  for _ in 0..8 {
    load_for_orders(edit rng, edit pottery)
    if firing.unfit(pottery.load) is not none { return }

    wood = 7 + rng.below(7)
    unordered = firing.fire(pottery.load, wood, pottery.recent_finishes(), [])
    reply = say(edit pottery, "forecast {wood}")
    expect reply
      == model(unordered, pottery.notebook, pottery.orders())
        + drawing.draft_warning(pottery.load.pots)

    seen = pottery.notebook.flat_map(fired => fired.sales.map(sale => sale.piece.finish))
    for unseen in Finish.all.filter(finish => finish.is_fine() and not seen.has(finish)) {
      expect not reply.replace(",", "").words().has(unseen.name)
    }

    for i, sale in pottery.fire(wood).firing.sales {
      if sale.order is some(order) and seen.has(order.finish) {
        extra = sale.price - unordered.sales[i].price
        expect reply.contains("one {order.finish.name} {order.form.name}, for {extra} extra.\n")
      }
    }
  }
}
