// The rules for the books, which are the purse and the notebook. A move either leaves them alone,
// or enters one firing. Only claims use these rules, and they repeat the sums of `Pottery.fire` on
// purpose, so that one slip can't change both.
import ./draft
import ./firing { Firing }
import ./flame { Wood }
import ./market
import ./pottery { Pottery }
import ./year { Reckoning }

pub spec fn keeps_books(was: Pottery, now: Pottery) -> Bool {
  now.finances == was.finances and now.notebook == was.notebook
}

// The notebook has gained a true record of the load, and the purse what that record says. Buyers
// remember the firing before, and the orders are those of the season that has ended.
pub spec fn is_fired(was: Pottery, now: Pottery, wood: Wood) -> Bool {
  fired = now.notebook.last() else return false
  earned = purse_after(was, fired)
  now.notebook == was.notebook + [fired]
    and now.load.pots.is_empty()
    and (if is_lost(was, now) { now.rack.is_empty() } else { now.rack == was.rack })
    and draft.has_route(was.load.pots)
    and fired.wood == wood
    and firing.is_record_of(fired, was.load)
    and market.are_sold_by_the_rules(fired.sales, was.recent_finishes(), was.orders())
    and if now.notebook.size % 4 == 0 {
      year.is_settled(earned, was.finances.is_owner, now.finances)
    } else {
      now.finances.purse == earned and now.finances.is_owner == was.finances.is_owner
    }
}

// The purse once a firing is sold and paid for, before any rent.
spec fn purse_after(was: Pottery, fired: Firing) -> Int {
  was.finances.purse
    + fired.sales.sum(sale => sale.price)
    - fired.sales.sum(sale => sale.piece.placed.pot.cost())
    - fired.wood * firing.wood_price
}

// How the year ends, if this firing is its last.
pub spec fn reckoning_after(was: Pottery, fired: Firing) -> Reckoning? {
  if (was.notebook.size + 1) % 4 != 0 { return none }
  year.reckoning_for(purse_after(was, fired), was.finances.is_owner)
}

// The firing that led from `was` to `now` ended a year, with less than was owed.
spec fn is_lost(was: Pottery, now: Pottery) -> Bool {
  fired = now.notebook.last() else return false
  now.notebook.size % 4 == 0 and year.falls_short(purse_after(was, fired), was.finances.is_owner)
}

pub spec fn is_one_move_on(was: Pottery, now: Pottery) -> Bool {
  keeps_books(was, now) or (now.notebook.last() is some(fired) and is_fired(was, now, fired.wood))
}

// Of any two potters who end a year, one who loses the pottery has no more than one who keeps it.
pub proof fn losing_never_beats_keeping(
  loser: Pottery,
  losers_wood: Wood,
  lost: Pottery,
  keeper: Pottery,
  keepers_wood: Wood,
  kept: Pottery,
) {
  require is_fired(loser, lost, losers_wood), is_lost(loser, lost)
  require is_fired(keeper, kept, keepers_wood), not is_lost(keeper, kept)
  require kept.notebook.size % 4 == 0
  claim lost.finances.purse <= kept.finances.purse
  claim lost.rack.size + lost.load.pots.size <= kept.rack.size + kept.load.pots.size
}
