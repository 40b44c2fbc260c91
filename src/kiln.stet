// The kiln's shelves, and the load of pots that stands on them.
import json { Json }
import ./pots { Number, Pot }

// Headroom is in hands, like a pot's height.
pub table Shelf | headroom: Int {
  top           | 1
  middle        | 2
  bottom        | 3
}

pub const row_count = 5
pub const last_column = 8

pub type Row = Int where 0 <= it < row_count

// Column 0 is the gap between the firebox and the shelf, where no pot can stand. The chimney is
// behind the last column.
pub type Column = Int where 0 <= it <= last_column

pub data Square { shelf: Shelf, row: Row, column: Column }

// `corner` is the first row and column that the pot covers. A pot stands with its width across the
// flame, unless it's turned.
pub data Placed { pot: Pot, corner: Square, is_turned: Bool = false }

pub fn Placed.rows(self) -> Int {
  if @is_turned { @pot.form.length } else { @pot.form.width }
}

pub fn Placed.columns(self) -> Int {
  if @is_turned { @pot.form.width } else { @pot.form.length }
}

pub fn Placed.covers(self, square: Square) -> Bool {
  square.shelf == @corner.shelf
    and @corner.row <= square.row < @corner.row + @rows()
    and @corner.column <= square.column < @corner.column + @columns()
}

fn Placed.is_within_edges(self) -> Bool {
  @corner.row + @rows() <= row_count
    and @corner.column >= 1
    and @corner.column + @columns() - 1 <= last_column
}

fn Placed.has_headroom(self) -> Bool { @pot.form.height <= @corner.shelf.headroom }

fn Placed.overlaps(self, other: Placed) -> Bool {
  @corner.shelf == other.corner.shelf
    and @corner.row < other.corner.row + other.rows()
    and other.corner.row < @corner.row + @rows()
    and @corner.column < other.corner.column + other.columns()
    and other.corner.column < @corner.column + @columns()
}

// Ties `overlaps`, which the load's rule uses, to what a potter means by it.
pub proof fn overlapping_is_sharing_a_square(a: Placed, b: Placed) {
  claim a.overlaps(b) == any square: Square { a.covers(square) and b.covers(square) }

  first_shared = Square {
    shelf: a.corner.shelf,
    row: max(a.corner.row, b.corner.row),
    column: max(a.corner.column, b.corner.column),
  }

  prove if a.overlaps(b) { a.covers(first_shared) and b.covers(first_shared) }
}

// The nearest pot on the fire's side, for each of this pot's rows that has one.
pub fn shields_by_row(placed: Placed, pots: [Placed]) -> List<Placed> {
  claim if not result.is_empty() {
    any other in pots { is_in_front_of(other, placed) }
  }

  var shields = List<Placed>()
  for row in placed.corner.row..placed.corner.row + placed.rows() {
    for column in reverse 1..placed.corner.column {
      square = Square { shelf: placed.corner.shelf, row, column }
      shield = pots.first_where(other => other.covers(square)) else continue
      shields.push(shield)
      break
    }
  }

  shields
}

// `front` is nearer the fire, in at least one of the rows that `behind` stands in.
pub spec fn is_in_front_of(front: Placed, behind: Placed) -> Bool {
  front.corner.shelf == behind.corner.shelf
    and front.corner.column < behind.corner.column
    and front.corner.row < behind.corner.row + behind.rows()
    and behind.corner.row < front.corner.row + front.rows()
}

pub type Misfit = too_tall(Placed) | overhangs(Placed) | collides(Placed, other: Placed)

pub type Load { pub readonly pots: List<Placed> = [] }
  claim every placed in @pots { placed.is_within_edges() and placed.has_headroom() }
  // allow(slow-guard): the kiln holds fewer than a hundred pots.
  claim every i, a in @pots {
    every j, b in @pots {
      i == j or (a.pot.number != b.pot.number and not a.overlaps(b))
    }
  }

pub Load is Json

pub fn Load.new() -> Load { Load {} }

pub fn Load.find(self, number: Number) -> Placed? {
  @pots.first_where(placed => placed.pot.number == number)
}

// Sets a pot on a shelf. If it was in the kiln already, it moves.
pub fn Load.set(edit self, placed: Placed) {
  spec others = (old @pots).filter(other => other.pot.number != placed.pot.number)
  claim succeeds
    == (placed.is_within_edges()
      and placed.has_headroom()
      and every other in others { not other.overlaps(placed) })
  claim if succeeds { @pots == others + [placed] } else { @pots == old @pots }

  if not placed.has_headroom() { fail Misfit.too_tall(placed) }
  if not placed.is_within_edges() { fail Misfit.overhangs(placed) }
  for other in @pots {
    if other.pot.number != placed.pot.number and other.overlaps(placed) {
      fail Misfit.collides(placed, other)
    }
  }

  @remove(placed.pot.number)
  @pots.push(placed)
}

pub fn Load.remove(edit self, number: Number) {
  claim @pots == (old @pots).filter(placed => placed.pot.number != number)

  @pots.retain(placed => placed.pot.number != number)
}

// Rows are lettered from the top shelf down, so a name such as F3 also says which shelf.
pub fn row_letter(shelf: Shelf, row: Row) -> Char { Char(u8('A' + Int(shelf) * row_count + row)) }

pub fn Square.name(self) -> Text { "{row_letter(@shelf, @row)}{@column}" }

pub fn Square.from_name(name: Str) -> Square? {
  [letter, digit] = name.bytes else return none
  lower = letter.lower_ascii()
  if lower is not 'a'..='o' or digit is not '1'..='8' { return none }

  index = Int(lower - 'a')
  Square { shelf: Shelf.all[index / row_count], row: index % row_count, column: Int(digit - '0') }
}
