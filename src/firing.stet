// One firing of the kiln, from the load and the wood to the pieces and the accounts.
import ./draft
import ./finish { Finish, finish_of }
import ./flame { Flow, Wood }
import ./kiln { Load, Placed }
import ./market { Piece, Sale }
import ./orders { Order }

pub const wood_price = 15

pub type Unfit = empty | choked

// Why a load can't be fired, if it can't.
pub fn unfit(load: Load) -> Unfit? {
  claim (result == :choked) == not draft.has_route(load.pots)
  claim (result is none) == (draft.has_route(load.pots) and not load.pots.is_empty())

  if draft.is_choked(load.pots) { :choked } else if load.pots.is_empty() { :empty } else { none }
}

pub data Firing { wood: Wood, sales: List<Sale> }

pub fn Firing.load(self) -> List<Placed> { @sales.map(sale => sale.piece.placed) }

pub fn Firing.takings(self) -> Int { @sales.sum(sale => sale.price) }
pub fn Firing.wood_cost(self) -> Int { @wood * wood_price }
pub fn Firing.materials(self) -> Int { @sales.sum(sale => sale.piece.placed.pot.cost()) }
pub fn Firing.profit(self) -> Int { @takings() - @wood_cost() - @materials() }

// The firing has a sale for each pot of the load. It records what reached that pot, in that load,
// with that wood, and the finish follows from that.
pub spec fn is_record_of(firing: Firing, load: Load) -> Bool {
  firing.sales.size == load.pots.size and every i, sale in firing.sales {
    sale.piece.placed == load.pots[i]
      and sale.piece.exposure == Flow(load.pots).exposure(load.pots[i], firing.wood)
      and is_explained(sale.piece)
      and market.is_priced(sale)
  }
}

spec fn is_explained(piece: Piece) -> Bool {
  pot = piece.placed.pot
  piece.finish == finish_of(pot.clay, pot.coating, piece.exposure.heat, piece.exposure.ash)
}

pub fn fire(load: Load, wood: Wood, recent: [Finish], orders: [Order]) -> Firing {
  proved require draft.has_route(load.pots)
  claim result.wood == wood and is_record_of(result, load)
  claim market.are_sold_by_the_rules(result.sales, recent, orders)

  // However the rest is loaded, a pot that's boxed in is fully sheltered.
  claim every sale in result.sales {
    if flame.is_boxed_in(load.pots, sale.piece.placed) {
      flame.is_only_soaked(sale.piece.exposure, sale.piece.placed, wood)
    }
  }

  // A face that no ash can reach has no shadow, so nobody pays for one.
  claim every sale in result.sales {
    if flame.is_face_covered(load.pots, sale.piece.placed) { not sale.piece.exposure.has_shadow }
  }

  // A shadow needs a pot to cast it.
  claim every sale in result.sales {
    if sale.piece.exposure.has_shadow {
      any other in load.pots { kiln.is_in_front_of(other, sale.piece.placed) }
    }
  }

  flow = Flow(load.pots)
  pieces = load.pots.map(placed => {
    exposure = flow.exposure(placed, wood)
    finish = finish_of(placed.pot.clay, placed.pot.coating, exposure.heat, exposure.ash)
    Piece { placed, exposure, finish }
  })

  Firing { wood, sales: market.sell(pieces, recent, orders) }
}
