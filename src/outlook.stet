// What a potter can tell about a load before it's fired.
import ./finish { Finish, dusted_ash, finish_of, thick_ash }
import ./firing { Firing }
import ./flame { Exposure, Flow, Wood }
import ./kiln { Load, Placed, Square }
import ./pots { Clay, Coating, Form, Pot }

// Both ends are included, so an exact figure is a band whose ends are the same.
pub data Band { low: Int, high: Int }

// How wide a band of heat is, before and after a clay and coating have been fired together.
pub const wide_degrees = 50
pub const narrow_degrees = 10

pub type Verdict = safe | risky | doomed

// `named` has the finishes that the pot might get, apart from the fine ones that the potter has
// never seen. If there are any of those, `may_be_new` is true.
pub data Outlook {
  placed: Placed,
  heat: Band,
  ash: Band,
  named: List<Finish>,
  may_be_new: Bool,
  verdict: Verdict,
}

// An outlook for each pot, in the load's order.
pub fn foresee(load: Load, wood: Wood, notebook: [Firing]) -> List<Outlook> {
  flow = Flow(load.pots)
  known = experience_of(notebook)
  is_exact = notebook.any(fired => fired.wood == wood and layout(fired.load()) == layout(load.pots))
  load.pots.map(placed => {
    Exposure { heat, ash, .. } = flow.exposure(placed, wood)
    if is_exact {
      return judge(placed, band_of(heat, 1), band_of(ash, 1), known.finishes)
    }

    is_familiar = known.pairings.has((placed.pot.clay, placed.pot.coating))
    heat_band = band_of(heat, if is_familiar { narrow_degrees } else { wide_degrees })
    judge(placed, heat_band, ash_band(ash), known.finishes)
  })
}

// What the notebook's pieces were made of, and how they came out.
data Experience { pairings: Set<(Clay, Coating)> = Set(), finishes: Set<Finish> = Set() }

fn experience_of(notebook: [Firing]) -> Experience {
  var known = Experience {}
  for fired in notebook {
    for sale in fired.sales {
      pot = sale.piece.placed.pot
      known.pairings.add((pot.clay, pot.coating))
      known.finishes.add(sale.piece.finish)
    }
  }

  known
}

// It has rows and columns in place of a turn, since turning a square pot changes nothing.
data Footprint { form: Form, corner: Square, rows: Int, columns: Int }

fn layout(pots: [Placed]) -> Set<Footprint> {
  Set.of(pots.map(placed => Footprint {
    form: placed.pot.form,
    corner: placed.corner,
    rows: placed.rows(),
    columns: placed.columns(),
  }))
}

// The band that holds the value, of those that start at multiples of their width.
fn band_of(value: Int, width: Int) -> Band {
  low = value.floor_div(width) * width
  Band { low, high: low + width - 1 }
}

fn ash_band(ash: Int) -> Band {
  if ash < dusted_ash { return Band { low: 0, high: dusted_ash - 1 } }
  if ash < thick_ash { return Band { low: dusted_ash, high: thick_ash - 1 } }
  band_of(ash, 25)
}

// It's given only the bands, so that the outcomes can't give away more than the ranges do.
fn judge(placed: Placed, heat: Band, ash: Band, seen: Set<Finish>) -> Outlook {
  possible = finishes_within(placed.pot, heat, ash)
  Outlook {
    placed,
    heat,
    ash,
    named: possible.filter(finish => not finish.is_success() or seen.has(finish)),
    may_be_new: possible.any(finish => finish.is_success() and not seen.has(finish)),
    verdict: verdict_on(possible),
  }
}

// Every point is tried, since a finish may hold only a sliver between a band's corners.
fn finishes_within(pot: Pot, heat: Band, ash: Band) -> List<Finish> {
  var found = List<Finish>()
  for degrees in heat.low..heat.high + 1 {
    for pinches in ash.low..ash.high + 1 {
      found.push_unique(finish_of(pot.clay, pot.coating, degrees, pinches))
    }
  }

  found
}

fn verdict_on(possible: [Finish]) -> Verdict {
  if possible.all(finish => finish.is_success()) { return :safe }
  if possible.any(finish => finish.is_success()) { :risky } else { :doomed }
}
