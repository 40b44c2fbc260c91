// The state of a game, and each thing that the player can do to it.
part repeat

import json { Json }
import ./books
import ./draft
import ./finish { Finish }
import ./firing { Firing }
import ./flame { Wood }
import ./kiln { Load, Placed, Square }
import ./market
import ./orders { Order }
import ./pots { Clay, Coating, Form, Number, Pot, max_number }
import ./year { Finances, Reckoning }

pub const days_per_season = 40

pub type Days = Int where 0 <= it <= days_per_season

pub type Refusal =
  | no_such_pot(Number)
  | no_time(Form)
  | no_time_to_repeat(needed: Int, left: Days)
  | no_room
  | no_such_firing
  | kiln_in_use

// An unfired pot is either on the rack or in the load.
pub type Pottery {
  seed: u32,  // It decides the orders, and nothing else.
  pub readonly finances: Finances = Finances {},
  pub readonly days_left: Days = days_per_season,
  pub readonly rack: List<Pot> = [],
  pub readonly load: Load,
  pub readonly notebook: List<Firing> = [],

  // Every other unfired pot is an earlier season's, as are all those in a game saved without this.
  made_this_season: Map<Number, Form> = Map(),
}
  // This season's pots and the days that are left never come to more than a season.
  claim @days_left + @made_this_season.values().sum(form => form.days) <= days_per_season
  // A pot that's gone isn't counted, so its number starts afresh.
  // allow(slow-guard): the workshop holds fewer than a hundred pots.
  claim every number, form in @made_this_season {
    (any pot in @rack { pot.number == number and pot.form == form })
      or any placed in @load.pots { placed.pot.number == number and placed.pot.form == form }
  }
  claim every method except [fire] { keeps_time(old self, self) }
  // This isn't a claim on every value, since an older version may have saved one that breaks it.
  claim every method {
    has_pots_or_all_days(self) or not has_pots_or_all_days(old self)
  }
  // A number names just one pot.
  // allow(slow-guard): the workshop holds fewer than a hundred pots.
  claim every i, a in @rack {
    (every j, b in @rack { i == j or a.number != b.number })
      and every placed in @load.pots { placed.pot.number != a.number }
  }
  // The notebook only grows.
  claim every method {
    @notebook.size >= (old @notebook).size and @notebook[..(old @notebook).size] == old @notebook
  }
  // Money only moves when the kiln is fired.
  claim every method except [fire] { @finances == old @finances }

pub Pottery is Json { is_saved = true }

pub fn Pottery.new(seed: u32) -> Pottery { Pottery { seed, load: Load() } }

pub fn Pottery.find(self, number: Number) -> Pot? {
  @rack.first_where(pot => pot.number == number) else @load.find(number)?.pot
}

pub fn Pottery.make(edit self, form: Form, clay: Clay, coating: Coating) -> Pot {
  if form.days > @days_left { fail Refusal.no_time(form) }

  for number in 1..=max_number {
    if @find(number) is not none { continue }
    pot = Pot { number, form, clay, coating }
    @days_left -= form.days
    @made_this_season[number] = form
    @rack.push(pot)
    return pot
  }

  fail Refusal.no_room
}

pub fn Pottery.coat(edit self, number: Number, coating: Coating) -> Pot {
  was = @find(number) else fail Refusal.no_such_pot(number)
  pot = Pot { ..was, coating }
  if @load.find(number) is some(placed) { @load.set(Placed { ..placed, pot }) }
  if edit @rack.first_where(racked => racked.number == number) is some(racked) { racked = pot }
  pot
}

// What a scrap gave back. A pot gives its days only if it was made this season.
pub type Refund = its_days | no_days | whole_season

pub data Scrapped { pot: Pot, refund: Refund }

pub fn Pottery.scrap(edit self, number: Number) -> Scrapped {
  pot = @find(number) else fail Refusal.no_such_pot(number)
  @load.remove(number)
  @rack.retain(racked => racked.number != number)

  var refund = Refund.no_days
  if @made_this_season.swap_remove(number) is some(form) {
    @days_left += form.days
    refund = :its_days
  }

  if @is_owed_whole_season() {
    @days_left = days_per_season
    refund = :whole_season
  }

  Scrapped { pot, refund }
}

// A potter with no pots has the whole season. Only a game that was saved before pots had an age can
// be short of it, since its days went on pots that don't give them back.
fn Pottery.is_owed_whole_season(self) -> Bool {
  @rack.is_empty() and @load.pots.is_empty() and @days_left < days_per_season
}

// Mends a game that an older version saved with no pots, and short of days.
pub fn Pottery.restore_days_if_empty(edit self) {
  claim identical(self, Pottery { ..old self, days_left: @days_left })

  if @is_owed_whole_season() { @days_left = days_per_season }
}

pub fn Pottery.place(edit self, number: Number, corner: Square, is_turned: Bool) {
  pot = @find(number) else fail Refusal.no_such_pot(number)
  @load.set(Placed { pot, corner, is_turned })
  @rack.retain(racked => racked.number != number)
}

// Puts the pot back on the rack, if it isn't there already.
pub fn Pottery.lift(edit self, number: Number) -> Pot {
  pot = @find(number) else fail Refusal.no_such_pot(number)
  if @load.find(number) is not none {
    @load.remove(number)
    @rack.push(pot)
  }

  pot
}

pub fn Pottery.orders(self) -> List<Order> { orders.for_season(@seed, @notebook.size) }

// The finish of each piece in the last firing, which buyers still remember.
pub fn Pottery.recent_finishes(self) -> List<Finish> {
  claim if @notebook.is_empty() {
    result.is_empty()
  } else {
    result == @notebook[@notebook.size - 1].sales.map(sale => sale.piece.finish)
  }

  last = @notebook.last() else return []
  last.sales.map(sale => sale.piece.finish)
}

// `reckoning` is how the year ended, if this was its last firing.
pub data Unloaded { firing: Firing, reckoning: Reckoning? }

// Fires the load, sells it, pays for it and starts the next season.
pub fn Pottery.fire(edit self, wood: Wood) -> Unloaded {
  claim succeeds == (draft.has_route(old @load.pots) and not (old @load.pots).is_empty())
  claim if fails { identical(self, old self) }
  claim if succeeds { books.is_fired(old self, self, wood) }

  // It returns the notebook's new entry, and how the year ended.
  claim if succeeds { @notebook.last() == result.firing }
  claim if succeeds {
    result.reckoning == books.reckoning_after(old self, result.firing)
  }

  // The new season has all its days, and no pots of its own yet.
  claim if succeeds { @days_left == 40 and @made_this_season.is_empty() }

  if firing.unfit(@load) is some(reason) { fail reason }

  fired = firing.fire(@load, wood, @recent_finishes(), @orders())
  @finances.purse += fired.profit()
  @notebook.push(fired)
  @load = Load()
  @days_left = days_per_season
  @made_this_season = Map()

  is_year_over = @notebook.size % year.firings_a_year == 0
  reckoning = if is_year_over { @finances.reckon() } else { none }
  if reckoning == :evicted { @rack.clear() }
  Unloaded { firing: fired, reckoning }
}

// Within a season, a pot is new from when it appears until it's gone, and an older one stays old.
// Days are spent or given back only as the new ones come and go, or all at once with the last pot.
spec fn keeps_time(was: Pottery, now: Pottery) -> Bool {
  (now.days_left + now.made_this_season.values().sum(form => form.days)
        == was.days_left + was.made_this_season.values().sum(form => form.days)
      or (now.rack.is_empty() and now.load.pots.is_empty() and now.days_left == 40))
    and every number: Number {
      now.made_this_season.has(number)
        == (has_pot(now, number) and (was.made_this_season.has(number) or not has_pot(was, number)))
    }
}

spec fn has_pot(pottery: Pottery, number: Number) -> Bool {
  (any pot in pottery.rack { pot.number == number })
    or any placed in pottery.load.pots { placed.pot.number == number }
}

// A season only ends with a firing, so a potter needs a pot, or the days to make one.
pub spec fn has_pots_or_all_days(pottery: Pottery) -> Bool {
  pottery.rack.size + pottery.load.pots.size > 0 or pottery.days_left == 40
}
