import json
import random
import ./helpers { load_of, random_square, say, unfired, unfired_numbers }
import ./kiln { Placed }
import ./models { DayLedger, missing_pots }
import ./pots { Form }

test "a command that fails partway does nothing, and says why" {
  var pottery = Pottery(1)
  _ = say(edit pottery, "make 2 bowls; make vase; place 1 A1")
  was = copy pottery
  expect say(edit pottery, "make 6 jars")
    == "There aren't enough days left for that. A jar takes 6."
  expect say(edit pottery, "scrap 1 9") == "You have no pot 9."
  expect say(edit pottery, "place 1 F1 2 G2") == "At G2, bowl 2 would overlap bowl 1."
  expect say(edit pottery, "place 2 E1") == "At E1, bowl 2 would hang off the shelf."
  expect say(edit pottery, "place 3 F1")
    == "Your vase 3 is 3 hands high, and the middle shelf has room for 2."
  expect pottery == was
}

test "coating, lifting or repeating an older pot doesn't make it new" {
  var pottery = Pottery(1)
  reply = say(edit pottery, "make 3 cups; place 1 A1 2 C1; fire 1; repeat 1")
  expect unfired_numbers(pottery) == [3, 1] and reply.ends_with("\n39 days left at the wheel.\n")
  expect say(edit pottery, "coat 3 shino; lift 3; scrap 3")
    .ends_with("\n39 days left at the wheel.\n")
  expect say(edit pottery, "scrap 1").ends_with("cup: 1\n40 days left at the wheel.\n")
}

test "two pots can trade places" {
  var pottery = Pottery(1)
  _ = say(edit pottery, "make 2 cups; place 1 A1 2 A2; place 1 A2 2 A1")
  expect pottery.load.find(1)?.corner.column == 2 and pottery.load.find(2)?.corner.column == 1
}

test "a choked load is flagged as it's built, and again in place of firing" {
  var pottery = Pottery(1)
  _ = say(edit pottery, "make 3 platters; make 3 dishes; place 1 A1 4 D1 2 F1 5 I1 3 K1")
  expect say(edit pottery, "place 6 N1").contains("CHOKED")
  expect say(edit pottery, "status").contains("CHOKED")
  expect say(edit pottery, "fire 10").contains("CHOKED") and pottery.finances.purse == 100
  expect not say(edit pottery, "lift 6").contains("CHOKED")
  expect say(edit pottery, "fire 10").contains("Sales")
}

test "no pot is lost or doubled, and the purse moves by what the unloading says" (
  actions: List<Action>,
) {
  var pottery = Pottery(1)
  _ = say(edit pottery, "make 4 cups; make 2 bowls; place 1 A1 5 F2")
  for action in actions {
    was = copy pottery
    reply = act(edit pottery, action) catch _ { continue }
    added = match action {
      :make(batch) => batch.count
      :scrap(scrapped) => -scrapped.size
      :repeat(number) => missing_pots(was.notebook[number - 1].load(), was.rack).size
      :fire(_) if reply.contains("You can't pay what you owe") => -unfired(was).size
      :fire(_) => -was.load.pots.size
      else => 0
    }

    expect unfired(pottery).size == unfired(was).size + added
    expect Set.of(unfired_numbers(pottery)).size == unfired(pottery).size

    gain = pottery.finances.purse - was.finances.purse
    if action is :fire(_) and not reply.contains("The year is over") {
      expect reply.contains(if gain < 0 { "loss of {-gain}." } else { "profit of {gain}." })
    }
  }
}

test "the landlord comes after every fourth firing" {
  var pottery = Pottery(1)
  for firings in 1..=8 {
    reply = say(edit pottery, "make cup; place 1 A1; fire 10")
    expect reply.contains("The year is over") == (firings % 4 == 0)
  }

  expect status(pottery).starts_with("It's spring of year 3. Purse: 0.")
}

test "whoever loses the pottery starts again with just the notebook" {
  var pottery = Pottery(1)
  for _ in 0..3 { _ = say(edit pottery, "make cup; place 1 A1; fire 1") }
  reply = say(edit pottery, "make cup; make jar; place 1 A1; fire 1").replace("\n", " ")
  expect reply.contains("It's spring of year 2. Purse: 0. 40 days left at the wheel. Rent of")
  expect reply.contains(
    "THE POTTERY IS LOST. Your rack goes with it. You take your notebook to the next valley, "
      + "and start again with nothing."
  )
  expect say(edit pottery, "scrap 2") == "You have no pot 2."
  for number in 1..=4 {
    expect say(edit pottery, "notebook {number}").starts_with("Firing {number}, ")
  }
}

expect guide.craft().replace("\n", " ").contains("you lose the pottery and your rack with it")

test "the first try, repeated, about pays the rent, but doesn't get rich" {
  var pottery = Pottery(1)
  _ = say(edit pottery, guide.welcome().lines().filter(line => line.starts_with("  ")).join(";"))
  for _ in 0..3 { _ = say(edit pottery, "repeat 1; fire 10") }
  expect year.rent < pottery.notebook.sum(fired => fired.profit()) < 2 * year.rent
}

test "a well planned load buys the pottery in its second year" {
  var pottery = Pottery(1)
  _ = say(
    edit pottery,
    "make 2 platters porcelain; make platter porcelain shino; make teapot porcelain;"
      + "make platter porcelain tenmoku;"
      + "make jar porcelain; make jar porcelain shino; make vase slip;"
      + "place 1 C3 2 G2 3 H5 4 F1 5 B6 turned 6 M5 7 N3 8 O1; fire 12",
  )
  for _ in 0..7 { _ = say(edit pottery, "repeat 1; fire 12") }
  expect pottery.finances.is_owner
}

expect explain_mistake(:misused(:make)).contains("\nClays: earthenware stoneware porcelain\n")

// Generated actions seldom name a pot that exists, so this player picks from the ones that do.
fn random_line(edit rng: random.Rng, pottery: Pottery) -> Text {
  number = rng.choice(unfired_numbers(pottery)) else 1
  square = random_square(edit rng).name()
  coating = Coating.all[rng.below(Coating.all.size)].name
  match rng.below(40) {
    0..=9 => "make {Form.all[rng.below(Form.all.size)].name} {coating}"
    10..=22 => "place {number} {square}"
    23..=29 => "place {number} {square} turned"
    30 | 31 => "coat {number} {coating}"
    32 => "lift {number}"
    33 => "scrap {number}"
    34 => "stack"
    35 => "repeat {1 + rng.below(3)}"
    36 => "notebook {1 + rng.below(3)}"
    37 => "status"
    else => "fire {1 + rng.below(20)}"
  }
}

test "a long game keeps its notebook and its pots apart, and can always be read back" {
  var rng = random.new(each(0..4)), pottery = Pottery(1)
  for _ in 0..400 {
    was = copy pottery
    reply = say(edit pottery, random_line(edit rng, was))
    expect not reply.is_empty() and pottery.is_possible()
    expect pottery.notebook[..was.notebook.size] == was.notebook

    var covered = Set<(Shelf, Int, Int)>()
    for placed in pottery.load.pots {
      for row in placed.corner.row..placed.corner.row + placed.rows() {
        for column in placed.corner.column..placed.corner.column + placed.columns() {
          expect row < 5
            and 1 <= column <= 8
            and not covered.has((placed.corner.shelf, row, column))
          covered.add((placed.corner.shelf, row, column))
        }
      }
    }
  }

  expect pottery.notebook.size > 4
  expect json.decode_saved<Pottery>(json.encode(pottery)) == pottery
}

// This player scraps and fires often, so that pots of several seasons mix and numbers are reused.
fn hoarders_line(edit rng: random.Rng, pottery: Pottery) -> Text {
  number = rng.choice(unfired_numbers(pottery)) else 1
  match rng.below(8) {
    0 | 1 => "make 2 {Form.all[rng.below(Form.all.size)].name}"
    2 => "scrap {number} {rng.choice(unfired_numbers(pottery)) else 1}"
    3 => "fire 12"
    4 => "repeat {max(pottery.notebook.size, 1)}"
    else => random_line(edit rng, pottery)
  }
}

test "the pots made in a season and not scrapped account for just the days that are gone" (
  seed: u32,
) {
  var rng = random.new(seed), pottery = Pottery(1), ledger = DayLedger {}
  for _ in 0..60 {
    was = copy pottery
    _ = say(edit pottery, hoarders_line(edit rng, was))
    pottery = json.decode_saved<Pottery>(json.encode(pottery))

    ledger.record_move(was, pottery)
    expect pottery.days_left == ledger.days_left()
  }
}

test "a last scrap that leaves 40 days anyway says nothing of the whole season" {
  var pottery = Pottery(1)
  expect say(edit pottery, "make 3 cups; place 1 A1; fire 1; make bowl; scrap 2; scrap 1 3")
    == "Scrapped:\n  bare stoneware bowl: 1\n  bare stoneware cup: 3\n"
      + "Pots from an earlier season give no days back.\n40 days left at the wheel.\n"
  expect say(edit pottery, "make jar; scrap 1")
    == "Scrapped:\n  bare stoneware jar: 1\n40 days left at the wheel.\n"
}

expect guide.help().contains("only this season's give days back")

test "a piece is paid for a shadow only if it's behind another" {
  (moves, verdict, conditions, has_shadow, purse) = each(
    (
      "make cup; make platter; place 1 L5 2 M7",
      "ASHGLASS (glassy) 103 coins",
      "1217°C, ash 35, at M7, with nothing in front.",
      false,
      42,
    ),
    (
      "make bowl; make cup; place 1 L7 2 M5",
      "SESAME (pale) 49 coins",
      "at L7, partly behind cup 2.",
      true,
      -8,
    ),
  )
  var pottery = Pottery(1)
  reply = say(edit pottery, "{moves}; fire 11").words().list().join(" ")
  expect reply.contains("left its shadow") == has_shadow
  expect reply.contains(verdict) and reply.contains(conditions) and pottery.finances.purse == purse
}

test "a piece that lands right at a limit gets that limit's finish" {
  (moves, heat, ash, expected, price) = each(
    ("make cup; place 1 M4; fire 9", 1183, 25, Finish.crusted, 0),
    ("make cup tenmoku; place 1 A3; fire 13", 1299, 22, Finish.fused, 0),
    ("make cup; make cup tenmoku; place 1 G1 2 G2; fire 13", 1260, 5, Finish.oilspot, 24),
  )
  var pottery = Pottery(1)
  _ = say(edit pottery, moves)
  sale = pottery.notebook[0].sales.last() else panic("nothing was fired")
  expect sale.piece.exposure.heat == heat and sale.piece.exposure.ash == ash
  expect sale.piece.finish == expected and sale.price == price
}

test "the order that status shows is paid once, and lapses with its season" {
  var pottery = Pottery(35)
  expect status(pottery).contains("one smoke cup (shino), for 48 extra.")

  _ = say(edit pottery, "make 2 cups shino; place 1 G1 2 I1; fire 10")
  expect not status(pottery).contains("smoke cup")

  _ = say(edit pottery, "repeat 1; fire 10")
  expect pottery.notebook.flat_map(fired => fired.sales.map(sale => sale.price))
    == [20 + 48, 19, 18, 17]
}
