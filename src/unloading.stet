// Describes what comes out of the kiln.
import ./draft
import ./firing { Firing }
import ./kiln { Placed }
import ./market { Piece, Ring, Sale }
import ./prose

pub fn report(firing: Firing) -> Text {
  pots = firing.load()
  in_order = firing.sales.sorted_by(sale => sale.piece.placed.pot.number)
  in_order.map(sale => entry(sale, pots) + "\n").join("") + accounts(firing)
}

fn entry(sale: Sale, pots: [Placed]) -> Text {
  piece = sale.piece
  pot = piece.placed.pot
  finish_label = "{piece.finish.name.upper_ascii()} ({piece.finish.surface.name})"
  heading = "{"{pot.number}".pad_start(2)}  {prose.kind(pot).pad_end(31)}{finish_label.pad_end(24)}"
  "{heading}{sale.price.with_noun("coin", "coins").pad_start(10)}\n"
    + prose.paragraph(description(sale), 4)
    + prose.paragraph(conditions(piece, pots), 4)
}

fn description(sale: Sale) -> Text {
  piece = sale.piece
  var text = "{piece.finish.look}"
  if piece.finish.surface == :ruined { return text }

  if piece.shows_shadow() { text.add(" A neighbor has left its shadow across the face.") }
  text.add(ring_remark(market.ring_of(piece.placed.pot.clay, piece.exposure.heat)))
  if sale.demand_percent < 100 {
    text.add(" Buyers have seen its like: {100 - sale.demand_percent}% off.")
  }

  if sale.order is some(order) {
    text.add(" It's just what {order.customer.title} ordered: {order.bonus()} extra!")
  }

  text
}

table ring_remark(ring: Ring) -> Str {
  :dull  => " Its ring is dull."
  :clear => ""
  :bell  => " It rings like a bell."
}

// Where a piece stood in its load, and what reached it there.
pub fn conditions(piece: Piece, pots: [Placed]) -> Text {
  placed = piece.placed
  shelter = tell_shelter(placed, pots)
  "{piece.exposure.heat}°C, ash {piece.exposure.ash}, at {prose.position(placed)}, {shelter}."
}

fn tell_shelter(placed: Placed, pots: [Placed]) -> Text {
  if not draft.draws(pots, placed.corner.shelf) { return "on a shelf that was walled off" }

  by_row = kiln.shields_by_row(placed, pots)
  if by_row.is_empty() { return "with nothing in front" }

  names = Set.of(by_row.map(shield => prose.label(shield.pot))).keys()
  "{if by_row.size < placed.rows() { "partly behind" } else { "behind" }} {prose.series(names)}"
}

fn accounts(firing: Firing) -> Text {
  outcome = if firing.profit() >= 0 { "profit" } else { "loss" }
  "Sales {firing.takings()}, less wood {firing.wood_cost()}, less clay and coatings "
    + "{firing.materials()}: a {outcome} of {firing.profit().abs()}.\n"
}
