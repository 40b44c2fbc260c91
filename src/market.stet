// What fired pieces sell for.
import ./finish { Finish }
import ./flame { Exposure }
import ./kiln { Placed }
import ./orders { Order }
import ./pots { Clay, Pot }

// A fired pot, with where it stood and what reached it.
pub data Piece { placed: Placed, exposure: Exposure, finish: Finish }

// `demand_percent` is less than 100 if buyers had seen the finish before. The price includes the
// bonus for `order`.
pub data Sale { piece: Piece, price: Int, demand_percent: Int, order: Order? }

pub table Ring | value_percent: Int {
  dull         | 85
  clear        | 100
  bell         | 125
}

// Clay rings best just short of slumping, which tempts a potter to burn one more stack.
pub fn ring_of(clay: Clay, heat: Int) -> Ring {
  if heat > clay.slumps - 35 { :bell } else if heat < clay.matures + 35 { :dull } else { :clear }
}

// A shadow only shows on a surface that has come out well.
pub fn Piece.shows_shadow(self) -> Bool { @exposure.has_shadow and @finish.is_fine() }

const shadow_percent = 130

// Its price if it were the only one of its finish.
pub fn Piece.worth(self) -> Int {
  claim result >= 0 and (result == 0) == (@finish.surface == :ruined)
  claim result == full_price(self)

  pot = @placed.pot
  var worth = pot.form.value * pot.clay.value_percent * @finish.value_percent
  worth = worth * ring_of(pot.clay, @exposure.heat).value_percent / 100
  if @shows_shadow() { worth = worth * shadow_percent / 100 }
  worth.ceil_div(100 * 100)
}

// Buyers tire of a finish with each piece of it that they've seen.
pub fn demand_percent(seen: Size) -> Int { max(100 - 6 * seen, 40) }

// Sells a firing. `recent` has the finish of each piece in the firing before it.
pub fn sell(pieces: [Piece], recent: [Finish], orders: [Order]) -> List<Sale> {
  claim result.size == pieces.size
  claim every i, sale in result { sale.piece == pieces[i] and is_priced(sale) }
  claim are_sold_by_the_rules(result, recent, orders)

  var sales = List<Sale>()
  for piece in pieces {
    seen = recent.count(finish => finish == piece.finish)
      + pieces.count(other => other.finish == piece.finish and sells_before(other, piece))
    demand = demand_percent(seen)
    order = orders.first_where(order => gets_order(piece, order, pieces))
    price = (piece.worth() * demand).ceil_div(100) + (order?.bonus() else 0)
    sales.push(Sale { piece, price, demand_percent: demand, order })
  }

  prove sales.map(sale => sale.piece) == pieces
  prove every sale in sales { is_sold_by_the_rules(sale, pieces, recent, orders) }
  sales
}

// A customer takes just one piece, the best of those that fit the order.
fn gets_order(piece: Piece, order: Order, pieces: [Piece]) -> Bool {
  fits(piece, order) and not pieces.any(other => fits(other, order) and sells_before(other, piece))
}

fn fits(piece: Piece, order: Order) -> Bool {
  piece.finish.is_fine() and piece.finish == order.finish and piece.placed.pot.form == order.form
}

// The best piece goes first, so that it gets the best of the demand.
fn sells_before(a: Piece, b: Piece) -> Bool {
  (-a.worth(), a.placed.pot.number) < (-b.worth(), b.placed.pot.number)
}

// A ruined piece fetches nothing, and any other fetches something.
pub spec fn is_priced(sale: Sale) -> Bool {
  sale.price >= 0 and (sale.price == 0) == (sale.piece.finish.surface == :ruined)
}

// The rules for prices, as NOTES.md gives them. They repeat the code's numbers on purpose, so that
// one slip can't change both.

pub spec fn are_sold_by_the_rules(sales: [Sale], recent: [Finish], orders: [Order]) -> Bool {
  pieces = sales.map(sale => sale.piece)
  every sale in sales { is_sold_by_the_rules(sale, pieces, recent, orders) }
}

spec fn is_sold_by_the_rules(
  sale: Sale,
  pieces: [Piece],
  recent: [Finish],
  orders: [Order],
) -> Bool {
  piece = sale.piece
  bonus = if sale.order is none { 0 } else { 40 + piece.placed.pot.form.value }
  sale.demand_percent == max(100 - 6 * seen_before(piece, pieces, recent), 40)
    and sale.order == orders.first_where(order => is_best_match(piece, order, pieces))
    and sale.price == (full_price(piece) * sale.demand_percent).ceil_div(100) + bonus
}

spec fn full_price(piece: Piece) -> Int {
  opaque

  Pot { form, clay, .. } = piece.placed.pot
  heat = piece.exposure.heat
  ring = if clay.slumps - heat < 35 { 125 } else if heat - clay.matures < 35 { 85 } else { 100 }
  shadow = if piece.exposure.has_shadow and piece.finish != :dry { 130 } else { 100 }
  (form.value * clay.value_percent * piece.finish.value_percent * ring * shadow).ceil_div(
    100 * 100 * 100 * 100
  )
}

spec fn seen_before(piece: Piece, pieces: [Piece], recent: [Finish]) -> Int {
  recent.count(finish => finish == piece.finish)
    + pieces.count(other => other.finish == piece.finish and is_better(other, piece))
}

spec fn is_better(a: Piece, b: Piece) -> Bool {
  full_price(a) > full_price(b)
    or (full_price(a) == full_price(b) and a.placed.pot.number < b.placed.pot.number)
}

spec fn is_match(piece: Piece, order: Order) -> Bool {
  piece.finish == order.finish and piece.placed.pot.form == order.form and order.finish.is_fine()
}

spec fn is_best_match(piece: Piece, order: Order, pieces: [Piece]) -> Bool {
  is_match(piece, order)
    and every other in pieces { not (is_match(other, order) and is_better(other, piece)) }
}

// What would cheat the potter or a buyer. These hold of any firing that's sold by the rules.

pub proof fn price_stays_near_worth(sales: [Sale], recent: [Finish], orders: [Order]) {
  require are_sold_by_the_rules(sales, recent, orders)
  claim every sale in sales {
    paid = sale.price - (sale.order?.bonus() else 0)
    paid <= sale.piece.worth() and 100 * paid >= 40 * sale.piece.worth()
  }
}

pub proof fn best_piece_sells_first(
  sales: [Sale],
  recent: [Finish],
  orders: [Order],
  better: Sale,
  worse: Sale,
) {
  require are_sold_by_the_rules(sales, recent, orders), sales.has(better), sales.has(worse)
  require better.piece.finish == worse.piece.finish, better.piece.worth() > worse.piece.worth()
  claim better.demand_percent >= worse.demand_percent
  claim better.demand_percent > worse.demand_percent or worse.demand_percent == 40

  fewer_seen_before(better.piece, worse.piece, sales.map(sale => sale.piece), recent)
}

pub proof fn order_is_paid_once(
  sales: [Sale],
  recent: [Finish],
  orders: [Order],
  a: Sale,
  b: Sale,
) {
  require are_sold_by_the_rules(sales, recent, orders), sales.has(a), sales.has(b)
  claim if a.order is some(order) { orders.has(order) and is_match(a.piece, order) }
  claim if a.order is not none and a.order == b.order {
    a.piece.placed.pot.number == b.piece.placed.pot.number
  }
}

pub proof fn no_order_is_missed(sales: [Sale], recent: [Finish], orders: [Order], order: Order) {
  require are_sold_by_the_rules(sales, recent, orders), orders.has(order)
  require every other in orders { other == order or other.finish != order.finish }
  require any sale in sales { is_match(sale.piece, order) }
  claim any sale in sales { sale.order == order }

  pieces = sales.map(sale => sale.piece)
  best = best_match_at(pieces, order)
  prove is_best_match(sales[best].piece, order, pieces)
  prove sales[best].order == order
}

proof fn fewer_seen_before(a: Piece, b: Piece, pieces: [Piece], recent: [Finish]) {
  require a.finish == b.finish, is_better(a, b)
  claim seen_before(a, pieces, recent) + Int(pieces.has(a)) <= seen_before(b, pieces, recent)

  if not pieces.is_empty() { fewer_seen_before(a, b, pieces[..pieces.size - 1], recent) }
}

// Where the best match for an order is, or -1 if there's none.
spec fn best_match_at(pieces: [Piece], order: Order) -> Int {
  claim -1 <= result < pieces.size
  claim if result < 0 {
    every piece in pieces { not is_match(piece, order) }
  } else {
    is_best_match(pieces[result], order, pieces)
  }

  last = pieces.last() else return -1
  best = best_match_at(pieces[..pieces.size - 1], order)
  if is_match(last, order) and (best < 0 or is_better(last, pieces[best])) {
    pieces.size - 1
  } else {
    best
  }
}
