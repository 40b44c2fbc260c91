// The apprentice sets pots wherever they fit, with no eye for how they'll come out.
import ./draft
import ./kiln { Load, Placed, Shelf, Square, last_column, row_count }
import ./pots { Pot }

// The spot nearest the fire where the pot fits and doesn't wall off its shelf. Pots only touch when
// there's no other way.
pub fn find_spot(load: Load, pot: Pot) -> Placed? {
  first_spot(load, pot, may_touch: false) else first_spot(load, pot, may_touch: true)
}

fn first_spot(load: Load, pot: Pot, may_touch: Bool) -> Placed? {
  for column in 1..=last_column {
    for row in 0..row_count {
      for shelf in Shelf.all {
        for is_turned in [false, true] {
          placed = Placed { pot, corner: Square { shelf, row, column }, is_turned }
          if not may_touch and load.pots.any(other => touch(placed, other)) { continue }
          if still_draws(copy load, placed) { return placed }
        }
      }
    }
  }

  none
}

// Whether two pots meet at a side or a corner.
fn touch(a: Placed, b: Placed) -> Bool {
  a.corner.shelf == b.corner.shelf
    and a.corner.row <= b.corner.row + b.rows()
    and b.corner.row <= a.corner.row + a.rows()
    and a.corner.column <= b.corner.column + b.columns()
    and b.corner.column <= a.corner.column + a.columns()
}

fn still_draws(take load: Load, placed: Placed) -> Bool {
  load.set(placed) catch _ { return false }
  draft.draws(load.pots, placed.corner.shelf)
}
