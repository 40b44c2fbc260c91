import random
import ./helpers { older_game, random_line, say, unfired }
import ./kiln { Placed, Shelf }
import ./market { Piece }
import ./models { DayLedger }
import ./pots { Form, Pot }
import ./pottery { Days }

test "a long game keeps its notebook and its pots apart, and can always be read back" {
  var rng = random.new(each(0..4)), pottery = Pottery(1)
  for _ in 0..400 {
    was = copy pottery
    reply = say(edit pottery, random_line(edit rng, was))
    expect not reply.is_empty() and is_possible(pottery)
    expect pottery.notebook[..was.notebook.size] == was.notebook

    var covered = Set<(Shelf, Int, Int)>()
    for placed in pottery.load.pots {
      for row in placed.corner.row..placed.corner.row + placed.rows() {
        for column in placed.corner.column..placed.corner.column + placed.columns() {
          expect row < 5
            and 1 <= column <= 8
            and not covered.has((placed.corner.shelf, row, column))
          covered.add((placed.corner.shelf, row, column))
        }
      }
    }
  }

  expect pottery.notebook.size > 4
  expect json.decode_saved<Pottery>(json.encode(pottery)) == pottery
}

// One firing with every form, clay and coating, as the game's first version saved it.
const first_version: [u8] = embed "golden/first_version.json"

// One firing, and then a jar on the rack and a bowl in the kiln. It was saved before pots had an
// age, and before a shadow needed a pot in front.
const second_version: [u8] = embed "golden/second_version.json"

// Retuning the flame or the finishes fails this, since it would spoil players' notebooks.
test "a notebook that the first version saved still gives its finishes" {
  var pottery = decode(first_version)
  expect is_possible(pottery)

  _ = say(edit pottery, "repeat 1; fire 12")
  pieces = pottery.notebook.map(fired => fired.sales.map(sale => sale.piece))
  expect pieces[0].size == 15 and pieces[1] == pieces[0]
}

test "an old firing keeps its stray shadow and its price, and repeats without them" {
  var pottery = decode(second_version)
  expect not say(edit pottery, "lift all; repeat 1; fire 11").contains("shadow")
  for fired in pottery.notebook {
    pieces = fired.sales.map(sale => sale.piece)
    expect pieces.map(piece => (piece.exposure.heat, piece.exposure.ash, piece.finish))
      == [(1227, 29, :ashglass), (1217, 35, :ashglass)]
  }

  page = say(edit pottery, "notebook 1")
  expect pottery.notebook.size == 2 and page.contains("134 coins") and page.contains("shadow")
  expect say(edit pottery, "notebook ashglass").contains("platter, worth 134")
}

test "firings that an older version saved still count in a forecast" {
  var pottery = decode(each(first_version, second_version))
  fired = copy pottery.notebook[0]
  reply = say(edit pottery, "lift all; repeat 1; forecast {fired.wood}")
  for sale in fired.sales {
    Piece { exposure, finish, .. } = sale.piece
    verdict = if finish.is_fine() { "SAFE" } else { "DOOMED" }
    expect reply.contains(": {exposure.heat}°C, ash {exposure.ash}\n    {verdict}: {finish.name}\n")
  }
}

test "in a game that was saved without ages, every pot is an earlier season's" {
  var pottery = decode(second_version)
  expect is_possible(pottery) and pottery.days_left == 31
  (number, last) = each((1, 2), (2, 1))
  expect say(edit pottery, "scrap {number}").contains("give no days back.\n31 days left")
  expect say(edit pottery, "make jar; scrap {number}").contains("jar: {number}\n31 days left")
  expect say(edit pottery, "scrap {last}").contains("whole season again.\n40 days left")
}

test "the whole season comes back only with the last pot, on the rack or in the kiln" {
  var pottery = decode(second_version)
  expect say(edit pottery, "scrap 1").ends_with("give no days back.\n31 days left at the wheel.\n")
  expect say(edit pottery, "make cup; scrap 2")
    .ends_with("give no days back.\n30 days left at the wheel.\n")
  expect say(edit pottery, "place 1 A1; scrap 1")
    == "Scrapped:\n  bare stoneware cup: 1\n"
      + "With no pots left, you have the whole season again.\n40 days left at the wheel.\n"
}

// Tries to fire a single pot, which is a new cup if there's no other.
fn can_reach_next_season(take pottery: Pottery) -> Bool {
  firings = pottery.notebook.size
  _ = say(edit pottery, "lift all; make cup")
  number = pottery.rack.first()?.number else return false
  _ = say(edit pottery, "place {number} K1; fire 1")
  pottery.notebook.size == firings + 1
}

type Step = make(Form) | scrap_one(u8) | scrap_all | stack | lift_all | fire | repeat | reopen

fn Step.apply(self, edit pottery: Pottery) {
  numbers = unfired(pottery).map(pot => "{pot.number}")
  line = match self {
    :make(form) => "make {form.name}"
    :scrap_one(_) | :scrap_all if numbers.is_empty() => return
    :scrap_one(choice) => "scrap {numbers[Int(choice) % numbers.size]}"
    :scrap_all => "scrap {numbers.join(" ")}"
    :stack => "stack"
    :lift_all => "lift all"
    :fire => "fire 12"
    :repeat => "repeat 1"
    :reopen => {
      pottery = decode(encode(pottery))
      return
    }
  }

  _ = say(edit pottery, line)
}

test "in any game that opens, and after any moves, the next season can be reached" (
  days_left: Days,
  racked: List<Pot>,
  attempts: List<Placed>,
  steps: List<Step>,
) {
  var pottery = decode(older_game(each(0, days_left), racked, attempts))
  expect can_reach_next_season(pottery)
  for step in steps {
    step.apply(edit pottery)
    expect can_reach_next_season(pottery)
  }
}

test "an older game gets days only for this season's pots, or when no pot is left" (
  days_left: Days,
  racked: List<Pot>,
  attempts: List<Placed>,
  steps: List<Step>,
) {
  var pottery = decode(older_game(days_left, racked, attempts))
  var ledger = DayLedger { allowance: if unfired(pottery).is_empty() { 40 } else { days_left } }
  expect pottery.days_left == ledger.days_left()
  for step in steps {
    was = copy pottery
    step.apply(edit pottery)
    ledger.record_move(was, pottery)
    expect pottery.days_left == ledger.days_left()
  }
}
