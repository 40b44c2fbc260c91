// What a potter can tell about a load before it's fired.
import ./finish { Finish, dusted_ash, finish_of, thick_ash }
import ./firing { Firing }
import ./flame { Flow, Wood }
import ./kiln { Load, Placed }
import ./pots { Pot }

// Both ends are included.
pub data Band { low: Int, high: Int }

pub type Verdict = safe | risky | doomed

// `named` has the finishes that the pot might get, apart from the fine ones that the potter has
// never seen. If there are any of those, `may_be_new` is true.
pub data Outlook {
  placed: Placed,
  heat: Band,
  ash: Band,
  named: List<Finish>,
  may_be_new: Bool,
  verdict: Verdict,
}

// An outlook for each pot, in the load's order.
pub fn foresee(load: Load, wood: Wood, notebook: [Firing]) -> List<Outlook> {
  flow = Flow(load.pots)
  seen = finishes_in(notebook)
  load.pots.map(placed => {
    exposure = flow.exposure(placed, wood)
    judge(placed, band_of(exposure.heat, 50), ash_band(exposure.ash), seen)
  })
}

// The band that holds the value, of those that start at multiples of their width.
fn band_of(value: Int, width: Int) -> Band {
  low = value.floor_div(width) * width
  Band { low, high: low + width - 1 }
}

fn ash_band(ash: Int) -> Band {
  if ash < dusted_ash { return Band { low: 0, high: dusted_ash - 1 } }
  if ash < thick_ash { return Band { low: dusted_ash, high: thick_ash - 1 } }
  band_of(ash, 25)
}

// It's given only the bands, so that the outcomes can't give away more than the ranges do.
fn judge(placed: Placed, heat: Band, ash: Band, seen: Set<Finish>) -> Outlook {
  possible = finishes_within(placed.pot, heat, ash)
  Outlook {
    placed,
    heat,
    ash,
    named: possible.filter(finish => not finish.is_success() or seen.has(finish)),
    may_be_new: possible.any(finish => finish.is_success() and not seen.has(finish)),
    verdict: verdict_on(possible),
  }
}

// Every point is tried, since a finish may hold only a sliver between a band's corners.
fn finishes_within(pot: Pot, heat: Band, ash: Band) -> List<Finish> {
  var found = List<Finish>()
  for degrees in heat.low..heat.high + 1 {
    for pinches in ash.low..ash.high + 1 {
      found.push_unique(finish_of(pot.clay, pot.coating, degrees, pinches))
    }
  }

  found
}

fn verdict_on(possible: [Finish]) -> Verdict {
  if possible.all(finish => finish.is_success()) { return :safe }
  if possible.any(finish => finish.is_success()) { :risky } else { :doomed }
}

fn finishes_in(notebook: [Firing]) -> Set<Finish> {
  var seen = Set<Finish>()
  for fired in notebook {
    for sale in fired.sales { seen.add(sale.piece.finish) }
  }

  seen
}
