import ./helpers { say }
import ./pottery { Pottery }

// The reply to the last of these lines, in a new game.
fn reply_to(lines: Str) -> Text {
  var pottery = Pottery(1)
  say(edit pottery, lines)
}

const three_cups = "make 3 cups shino; place 1 H1 2 H2 3 H6"

test "a first forecast has wide ranges, and names no fine finish" {
  expect reply_to("{three_cups}; forecast 10") == """
     1  shino stoneware cup at H1: 1250-1299°C, ash 25-49
        SAFE: something new
     2  shino stoneware cup at H2: 1200-1249°C, ash 0-7
        SAFE: something new
     3  shino stoneware cup at H6: 1150-1199°C, ash 8-24
        RISKY: dry, something new
    Wood 10: 2 safe, 1 risky, 0 doomed.

    """
}

const mixed_load = "make cup tenmoku; make bowl porcelain celadon; make dish earthenware amber;"
  + "make vase; make jar; place 5 K7 4 M1 3 C7 turned 2 G3 1 A3"

test "pots are listed by number, whatever the order of placing" {
  expect reply_to("{mixed_load}; forecast 12") == """
     1  tenmoku stoneware cup at A3: 1250-1299°C, ash 25-49
        RISKY: fused, something new
     2  celadon porcelain bowl at G3: 1250-1299°C, ash 25-49
        RISKY: fused, something new
     3  amber earthenware dish at C7 turned: 1250-1299°C, ash 8-24
        DOOMED: slumped
     4  bare stoneware vase at M1: 1250-1299°C, ash 50-74
        SAFE: something new
     5  bare stoneware jar at K7: 1200-1249°C, ash 25-49
        SAFE: something new
    Wood 12: 2 safe, 2 risky, 1 doomed.

    """
}

const hopeless_cup = "make cup porcelain amber; place 1 H1"

test "the least wood and the most can be forecast" {
  expect reply_to("{hopeless_cup}; forecast 1") == """
     1  amber porcelain cup at H1: 500-549°C, ash 0-7
        DOOMED: underfired
    Wood 1: 0 safe, 0 risky, 1 doomed.

    """
  expect reply_to("{hopeless_cup}; forecast 20") == """
     1  amber porcelain cup at H1: 1400-1449°C, ash 75-99
        DOOMED: slumped
    Wood 20: 0 safe, 0 risky, 1 doomed.

    """
}

test "a fine finish is named once any piece has had it" {
  expect reply_to("{three_cups}; fire 10; make bottle porcelain shino; place 1 J1; forecast 10")
    .contains("\n    RISKY: smoke, underfired\n")
}

const three_walls = "make 15 cups; place 1 A4 2 B4 3 C4 4 D4 5 E4 6 F4 7 G4 8 H4 9 I4 10 J4 "
  + "11 K4 12 L4 13 M4 14 N4 15 O4"

test "an empty kiln or a choked load gets just one line" {
  asking = "forecast 10"
  expect reply_to(asking) == "The kiln is empty.\n"
  expect reply_to("make cup; {asking}") == "The kiln is empty.\n"
  expect reply_to("{three_walls}; {asking}")
    == "CHOKED: no shelf leaves a path to the chimney. Lift a pot to open one.\n"
}

const two_warnings = "Warning: the top shelf is walled off, so no flame or ash will reach it.\n"
  + "Warning: the middle shelf is walled off, so no flame or ash will reach it.\n"

test "the rack is left out, and the warnings for walled-off shelves come last" {
  walled_off = [" 1", " 2", " 3", " 4", " 5", " 6", " 7", " 8", " 9", "10"]
  var expected = ""
  for i, number in walled_off {
    expected.add("{number}  bare stoneware cup at {Char(u8('A' + i))}4: 1100-1149°C, ash 0-7\n")
    expected.add("    RISKY: underfired, something new\n")
  }

  expected.add("""
    11  bare stoneware cup at K4: 1250-1299°C, ash 100-124
        SAFE: something new
    12  bare stoneware cup at L4: 1300-1349°C, ash 200-224
        RISKY: slumped, something new
    14  bare stoneware cup at N4: 1300-1349°C, ash 200-224
        RISKY: slumped, something new
    15  bare stoneware cup at O4: 1250-1299°C, ash 100-124
        SAFE: something new
    Wood 12: 2 safe, 12 risky, 0 doomed.

    """)
  expect reply_to("{three_walls}; lift 13; forecast 12") == expected + two_warnings
}
