import ./helpers { load_of, say, unfired }
import ./kiln { Load, Placed }
import ./models { DayLedger }
import ./pots { Form, Pot }
import ./pottery { Days }

// A game as it was saved before pots had an age, so its days needn't match its pots.
data OlderGame { seed: u32, days_left: Days, rack: List<Pot>, load: Load }

OlderGame is json.Json

fn older_game(days_left: Days, racked: [Pot], attempts: [Placed]) -> Text {
  load = load_of(attempts.first_items(20))
  var rack = List<Pot>()
  for pot in racked.first_items(20) {
    rack.push(Pot { ..pot, number: load.pots.size + rack.size + 1 })
  }

  json.encode(OlderGame { seed: 1, days_left, rack, load })
}

// Tries to fire a single pot, which is a new cup if there's no other.
fn can_reach_next_season(take pottery: Pottery) -> Bool {
  firings = pottery.notebook.size
  _ = say(edit pottery, "lift all; make cup")
  number = pottery.rack.first()?.number else return false
  _ = say(edit pottery, "place {number} K1; fire 1")
  pottery.notebook.size == firings + 1
}

type Step = make(Form) | scrap_one(u8) | scrap_all | stack | lift_all | fire | repeat | reopen

fn Step.apply(self, edit pottery: Pottery) {
  numbers = unfired(pottery).map(pot => "{pot.number}")
  line = match self {
    :make(form) => "make {form.name}"
    :scrap_one(_) | :scrap_all if numbers.is_empty() => return
    :scrap_one(choice) => "scrap {numbers[Int(choice) % numbers.size]}"
    :scrap_all => "scrap {numbers.join(" ")}"
    :stack => "stack"
    :lift_all => "lift all"
    :fire => "fire 12"
    :repeat => "repeat 1"
    :reopen => {
      pottery = decode(encode(pottery))
      return
    }
  }

  _ = say(edit pottery, line)
}

test "in any game that opens, and after any moves, the next season can be reached" (
  days_left: Days,
  racked: List<Pot>,
  attempts: List<Placed>,
  steps: List<Step>,
) {
  var pottery = decode(older_game(each(0, days_left), racked, attempts))
  expect can_reach_next_season(pottery)
  for step in steps {
    step.apply(edit pottery)
    expect can_reach_next_season(pottery)
  }
}

test "an older game gets days only for this season's pots, or when no pot is left" (
  days_left: Days,
  racked: List<Pot>,
  attempts: List<Placed>,
  steps: List<Step>,
) {
  var pottery = decode(older_game(days_left, racked, attempts))
  var ledger = DayLedger { allowance: if unfired(pottery).is_empty() { 40 } else { days_left } }
  expect pottery.days_left == ledger.days_left()
  for step in steps {
    was = copy pottery
    step.apply(edit pottery)
    ledger.record_move(was, pottery)
    expect pottery.days_left == ledger.days_left()
  }
}
