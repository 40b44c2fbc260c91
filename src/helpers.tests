// Short ways for tests to build pots, loads and older saved games, and to play.
import json
import random
import ./command
import ./draft
import ./kiln { Load, Placed, Shelf, Square, last_column, row_count }
import ./play
import ./pots { Coating, Form, Number, Pot }
import ./pottery { Days, Pottery }

pub fn square(name: Str) -> Square { Square.from_name(name) else panic("no square {name}") }

pub fn bare(number: Number, form: Form, at: Str) -> Placed {
  Placed { pot: Pot { number, form, clay: :stoneware, coating: :bare }, corner: square(at) }
}

// A load of whichever of these fit, numbered in order.
pub fn load_of(attempts: [Placed]) -> Load {
  var load = Load()
  for placed in attempts {
    pot = Pot { ..placed.pot, number: load.pots.size + 1 }
    load.set(Placed { ..placed, pot }) catch _ {}
  }

  load
}

// Bare cups on the named squares, such as "A1 B2".
pub fn cups(names: Str) -> List<Placed> {
  load_of(names.words().map(name => bare(1, :cup, name))).pots
}

// Cups on these squares wall off every shelf: one at the very front, and one at the very back.
pub const choking_squares = "A1 B1 C1 D1 E1 F4 G4 H4 I4 J4 K8 L8 M8 N8 O8"

// With the other shelves walled off, this one takes all the fire however crowded it is. That's the
// hardest case for shelter.
pub fn other_shelves(shelf: Shelf, are_walled_off: Bool) -> List<Placed> {
  if not are_walled_off { return [] }
  cups("A8 B8 C8 D8 E8 F8 G8 H8 I8 J8 K8 L8 M8 N8 O8").filter(cup => cup.corner.shelf != shelf)
}

// A square where a pot may stand, on any shelf unless one is given.
pub fn random_square(edit rng: random.Rng, shelf: Shelf? = none) -> Square {
  Square {
    shelf: shelf else Shelf.all[rng.below(Shelf.all.size)],
    row: rng.below(row_count),
    column: 1 + rng.below(last_column),
  }
}

// These pots, followed by as many more as fit on the shelf in some random tries. It never walls the
// shelf off, since a pot that gets no flame would pass most tests.
pub fn crowd(edit rng: random.Rng, pots: [Placed], shelf: Shelf) -> List<Placed> {
  var load = load_of(pots)
  for _ in 0..1 + rng.below(40) {
    form = if rng.below(2) == 0 { Form.cup } else { Form.all[rng.below(Form.all.size)] }
    pot = Pot { number: load.pots.size + 1, form, clay: :stoneware, coating: :bare }
    corner = random_square(edit rng, shelf)
    load.set(Placed { pot, corner, is_turned: rng.below(2) == 0 }) catch _ { continue }
    if not draft.draws(load.pots, shelf) { load.remove(pot.number) }
  }

  load.pots
}

data OlderGame { seed: u32, days_left: Days, rack: List<Pot>, load: Load }

OlderGame is json.Json

// The file of a game from before pots had an age, so its days needn't match its pots. The pots are
// numbered in order, the kiln's first.
pub fn older_game(days_left: Days, racked: [Pot], attempts: [Placed] = []) -> Text {
  load = load_of(attempts.first_items(20))
  var rack = List<Pot>()
  for pot in racked.first_items(20) {
    rack.push(Pot { ..pot, number: load.pots.size + rack.size + 1 })
  }

  json.encode(OlderGame { seed: 1, days_left, rack, load })
}

// The pots on the rack, and then those in the kiln.
pub fn unfired(pottery: Pottery) -> List<Pot> {
  pottery.rack + pottery.load.pots.map(placed => placed.pot)
}

pub fn unfired_numbers(pottery: Pottery) -> List<Number> { unfired(pottery).map(pot => pot.number) }

// Runs these lines, and returns the reply to the last.
pub fn say(edit pottery: Pottery, lines: Str) -> Text {
  var reply = ""
  for line in lines.split(';') {
    reply = match command.parse(line) {
      :act(action) => play.act(edit pottery, action) catch refused { refused.reason }
      :ask(query) => play.answer(pottery, query)
      :quit => ""
    }
  }

  reply
}

// Generated actions seldom name a pot that exists, so this player picks from the ones that do.
pub fn random_line(edit rng: random.Rng, pottery: Pottery) -> Text {
  number = rng.choice(unfired_numbers(pottery)) else 1
  corner = random_square(edit rng).name()
  coating = Coating.all[rng.below(Coating.all.size)].name
  match rng.below(40) {
    0..=9 => "make {Form.all[rng.below(Form.all.size)].name} {coating}"
    10..=22 => "place {number} {corner}"
    23..=29 => "place {number} {corner} turned"
    30 | 31 => "coat {number} {coating}"
    32 => "lift {number}"
    33 => "scrap {number}"
    34 => "stack"
    35 => "repeat {1 + rng.below(3)}"
    36 => "notebook {1 + rng.below(3)}"
    37 => "status"
    else => "fire {1 + rng.below(20)}"
  }
}
