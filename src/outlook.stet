// What a potter can tell about a load before it's fired.
import ./books
import ./finish { Finish, dusted_ash, finish_of, thick_ash }
import ./firing { Firing }
import ./flame { Exposure, Flow, Wood }
import ./kiln { Load, Placed, Square }
import ./market { Piece }
import ./orders { Order }
import ./pots { Clay, Coating, Form, Pot }
import ./pottery { Pottery }

// Both ends are included, so an exact figure is a band whose ends are the same.
pub data Band { low: Int, high: Int }

// How wide a band of heat is, before and after a clay and coating have been fired together.
pub const wide_degrees = 50
pub const narrow_degrees = 10

pub type Verdict = safe | risky | doomed

// `named` has the finishes that the pot might get, apart from the fine ones that the potter has
// never seen. If there are any of those, `may_be_new` is true.
pub data Outlook {
  placed: Placed,
  heat: Band,
  ash: Band,
  named: List<Finish>,
  may_be_new: Bool,
  verdict: Verdict,
}

// An outlook for each pot, in the load's order.
pub fn foresee(load: Load, wood: Wood, notebook: [Firing]) -> List<Outlook> {
  claim result.size == load.pots.size
  claim every i, ahead in result {
    ahead.placed == load.pots[i] and ahead.holds(Flow(load.pots).exposure(load.pots[i], wood))
  }

  claim every ahead in result { is_judged(ahead, notebook) }

  // The unloading isn't spoiled.
  claim every ahead in result {
    every finish in ahead.named { not finish.is_fine() or has_had(notebook, finish) }
  }

  flow = Flow(load.pots)
  known = experience_of(notebook)
  is_exact = notebook.any(fired => fired.wood == wood and layout(fired.load()) == layout(load.pots))
  load.pots.map(placed => {
    Exposure { heat, ash, .. } = flow.exposure(placed, wood)
    if is_exact {
      return judge(placed, band_of(heat, 1), band_of(ash, 1), known.finishes)
    }

    is_familiar = known.pairings.has((placed.pot.clay, placed.pot.coating))
    heat_band = band_of(heat, if is_familiar { narrow_degrees } else { wide_degrees })
    judge(placed, heat_band, ash_band(ash), known.finishes)
  })
}

// The orders that the pot could fill. One for a finish that the potter has never seen is left out,
// since it would give away what "something new" is.
pub fn Outlook.could_fill(self, orders: [Order]) -> List<Order> {
  orders.filter(order => order.form == @placed.pot.form and @named.has(order.finish))
}

// What the notebook's pieces were made of, and how they came out.
data Experience { pairings: Set<(Clay, Coating)> = Set(), finishes: Set<Finish> = Set() }

fn experience_of(notebook: [Firing]) -> Experience {
  claim every finish: Finish { result.finishes.has(finish) == has_had(notebook, finish) }

  var known = Experience {}
  for fired in notebook {
    for sale in fired.sales {
      pot = sale.piece.placed.pot
      known.pairings.add((pot.clay, pot.coating))
      known.finishes.add(sale.piece.finish)
    }
  }

  known
}

// It has rows and columns in place of a turn, since turning a square pot changes nothing.
data Footprint { form: Form, corner: Square, rows: Int, columns: Int }

fn layout(pots: [Placed]) -> Set<Footprint> {
  Set.of(pots.map(placed => Footprint {
    form: placed.pot.form,
    corner: placed.corner,
    rows: placed.rows(),
    columns: placed.columns(),
  }))
}

// The band that holds the value, of those that start at multiples of their width.
fn band_of(value: Int, width: Int) -> Band {
  low = value.floor_div(width) * width
  Band { low, high: low + width - 1 }
}

fn ash_band(ash: Int) -> Band {
  if ash < dusted_ash { return Band { low: 0, high: dusted_ash - 1 } }
  if ash < thick_ash { return Band { low: dusted_ash, high: thick_ash - 1 } }
  band_of(ash, 25)
}

// It's given only the bands, so that the outcomes can't give away more than the ranges do.
fn judge(placed: Placed, heat: Band, ash: Band, seen: Set<Finish>) -> Outlook {
  claim result.placed == placed and result.heat == heat and result.ash == ash
  claim every finish: Finish {
    result.named.has(finish)
      == (result.allows(finish) and (not finish.is_fine() or seen.has(finish)))
  }

  claim result.may_be_new == any finish: Finish {
    result.allows(finish) and finish.is_fine() and not seen.has(finish)
  }

  claim is_verdict_right(result)

  possible = finishes_within(placed.pot, heat, ash)
  Outlook {
    placed,
    heat,
    ash,
    named: possible.filter(finish => not finish.is_fine() or seen.has(finish)),
    may_be_new: possible.any(finish => finish.is_fine() and not seen.has(finish)),
    verdict: verdict_on(possible),
  }
}

// Every point is tried, since a finish may hold only a sliver between a band's corners.
fn finishes_within(pot: Pot, heat: Band, ash: Band) -> List<Finish> {
  claim every finish: Finish { result.has(finish) == can_get(pot, heat, ash, finish) }

  var found = List<Finish>()
  for degrees in heat.low..heat.high + 1 {
    for pinches in ash.low..ash.high + 1 {
      found.push_unique(finish_of(pot.clay, pot.coating, degrees, pinches))
    }
  }

  found
}

fn verdict_on(possible: [Finish]) -> Verdict {
  if possible.all(finish => finish.is_fine()) { return :safe }
  if possible.any(finish => finish.is_fine()) { :risky } else { :doomed }
}

// What a forecast promises.

spec fn Outlook.holds(self, exposure: Exposure) -> Bool {
  @heat.low <= exposure.heat <= @heat.high and @ash.low <= exposure.ash <= @ash.high
}

spec fn has_had(notebook: [Firing], finish: Finish) -> Bool {
  any fired in notebook {
    any sale in fired.sales { sale.piece.finish == finish }
  }
}

spec fn can_get(pot: Pot, heat: Band, ash: Band, finish: Finish) -> Bool {
  any degrees in heat.low..heat.high + 1 {
    any pinches in ash.low..ash.high + 1 {
      finish_of(pot.clay, pot.coating, degrees, pinches) == finish
    }
  }
}

spec fn Outlook.allows(self, finish: Finish) -> Bool { can_get(@placed.pot, @heat, @ash, finish) }

spec fn is_new(notebook: [Firing], finish: Finish) -> Bool {
  finish.is_fine() and not has_had(notebook, finish)
}

// The outcomes and the verdict are just those of the finishes within the ranges.
spec fn is_judged(ahead: Outlook, notebook: [Firing]) -> Bool {
  (every finish: Finish {
    ahead.named.has(finish) == (ahead.allows(finish) and not is_new(notebook, finish))
  })
    and ahead.may_be_new
      == (any finish: Finish { ahead.allows(finish) and is_new(notebook, finish) })
    and is_verdict_right(ahead)
}

spec fn is_verdict_right(ahead: Outlook) -> Bool {
  may_be_fine = any finish: Finish { ahead.allows(finish) and finish.is_fine() }
  may_be_spoiled = any finish: Finish { ahead.allows(finish) and not finish.is_fine() }
  ahead.verdict == if not may_be_spoiled { :safe } else if may_be_fine { :risky } else { :doomed }
}

spec fn came_true(ahead: Outlook, piece: Piece, notebook: [Firing]) -> Bool {
  piece.placed == ahead.placed
    and ahead.holds(piece.exposure)
    and (ahead.named.has(piece.finish) or (ahead.may_be_new and is_new(notebook, piece.finish)))
    and ahead.verdict != if piece.finish.is_fine() { :doomed } else { :safe }
}

// If the load is then fired with that wood, each piece comes out as it was forecast.
pub proof fn a_forecast_is_never_wrong(was: Pottery, wood: Wood, now: Pottery) {
  require books.is_fired(was, now, wood)
  claim every i, ahead in foresee(was.load, wood, was.notebook) {
    came_true(ahead, now.notebook[was.notebook.size].sales[i].piece, was.notebook)
  }
}

// A pot is pointed out for just those of the season's orders that it could fill within its ranges,
// apart from any whose finish would be new.
pub proof fn just_the_right_orders_are_shown(game: Pottery, wood: Wood, order: Order) {
  claim every ahead in foresee(game.load, wood, game.notebook) {
    ahead.could_fill(game.orders()).has(order)
      == (game.orders().has(order)
        and order.form == ahead.placed.pot.form
        and ahead.allows(order.finish)
        and has_had(game.notebook, order.finish))
  }
}

// If the load is then fired with that wood, a piece that fills an order was pointed out for it,
// unless its finish is new. It fetches that order's bonus on top of what any buyer would pay.
pub proof fn a_filled_order_was_foreseen(was: Pottery, wood: Wood, now: Pottery) {
  require books.is_fired(was, now, wood)
  claim every i, ahead in foresee(was.load, wood, was.notebook) {
    sale = now.notebook[was.notebook.size].sales[i]
    if sale.order is some(order) {
      ahead.could_fill(was.orders()).has(order) == has_had(was.notebook, order.finish)
        and sale.price == (sale.piece.worth() * sale.demand_percent).ceil_div(100) + order.bonus()
    }
  }
}
