// Slow models of the workshop, for tests to compare it with. They share none of its sums on
// purpose, so that one slip can't change both.
import ./helpers { unfired, unfired_numbers }
import ./kiln { Placed }
import ./pots { Number, Pot }
import ./pottery { Pottery }
import ./prose

// Crosses off each pot on the rack against a wanted one, and returns the rest.
pub fn missing_pots(wanted: [Placed], rack: [Pot]) -> List<Pot> {
  var rest = wanted.map(placed => placed.pot)
  for racked in rack {
    at = rest.find_where(pot => prose.kind(pot) == prose.kind(racked)) else continue
    _ = rest.remove(at)
  }

  rest
}

// Counts a season's days just by watching pots come and go. `work` has the days of each pot that
// appeared this season. Only an older game starts with an allowance of under 40.
pub data DayLedger { allowance: Int = 40, work: Map<Number, Int> = Map() }

pub fn DayLedger.record_move(edit self, was: Pottery, now: Pottery) {
  if now.notebook.size > was.notebook.size or unfired(now).is_empty() { self = DayLedger {} }

  @work.retain((number, _) => unfired_numbers(now).has(number))
  for pot in unfired(now) {
    if not unfired_numbers(was).has(pot.number) { @work[pot.number] = pot.form.days }
  }
}

pub fn DayLedger.days_left(self) -> Int { @allowance - @work.values().sum() }
