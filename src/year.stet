// The seasons, and the landlord's visit at the end of each year.

pub type Season = spring | summer | autumn | winter

pub const firings_a_year = 4
pub const starting_purse = 100
pub const rent = 1000
pub const purchase_price = 5000

// `done` counts the firings before the one that's meant.
pub fn date(done: Size) -> Text {
  "{Season.all[done % firings_a_year].name} of year {done / firings_a_year + 1}"
}

pub data Finances { purse: Int = starting_purse, is_owner: Bool = false }

pub type Reckoning = paid_rent | bought | kept | evicted

// Settles a year. A potter who can't meet what's owed starts again somewhere else.
pub fn Finances.reckon(edit self) -> Reckoning {
  spec due = if old @is_owner { 0 } else { rent }
  claim (result == :evicted) == (old @purse < due)
  claim (result == :bought) == (not old @is_owner and old @purse >= rent + purchase_price)
  claim @purse == match result {
    :evicted => 0
    :bought => old @purse - rent - purchase_price
    :paid_rent | :kept => old @purse - due
  }

  // Nobody starts a year in debt.
  claim @purse >= 0

  if not @is_owner { @purse -= rent }
  if @purse < 0 {
    self = Finances { purse: 0, is_owner: false }
    return :evicted
  }

  if @is_owner { return :kept }
  if @purse < purchase_price { return :paid_rent }

  @purse -= purchase_price
  @is_owner = true
  :bought
}

// Whether a potter who ends the year with this purse loses the pottery.
pub spec fn falls_short(purse: Int, is_owner: Bool) -> Bool {
  purse < if is_owner { 0 } else { rent }
}

// How the year ends for a potter with this purse.
pub spec fn reckoning_for(purse: Int, is_owner: Bool) -> Reckoning {
  if falls_short(purse, is_owner) { return :evicted }
  if is_owner { :kept } else if purse - rent >= purchase_price { :bought } else { :paid_rent }
}

// Whether `now` is what's left to a potter who ended the year with this purse.
pub spec fn is_settled(purse: Int, was_owner: Bool, now: Finances) -> Bool {
  if falls_short(purse, was_owner) { return now.purse == 0 and not now.is_owner }

  left = if was_owner { purse } else { purse - rent }
  buys = not was_owner and left >= purchase_price
  now.is_owner == (was_owner or buys)
    and now.purse == if buys { left - purchase_price } else { left }
}
