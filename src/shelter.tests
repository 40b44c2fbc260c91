// What a player can count on from shelter, which is rule 4 of NOTES.md, and where that stops.
// The rule allows for rounding, but these loads are fixed and none needs it, so they compare
// exactly.
import random
import ./flame { Exposure, Flow, Wood, max_wood }
import ./helpers { bare, crowd, cups, load_of, other_shelves }
import ./kiln { Placed, Shelf, Square, last_column, row_count }
import ./pots { Form }

fn exposure(placed: Placed, others: [Placed], wood: Wood = max_wood) -> Exposure {
  Flow([placed] + others).exposure(placed, wood)
}

// Each way that a form can stand on a shelf.
fn spots(form: Form, shelf: Shelf) -> List<Placed> {
  var found = List<Placed>()
  for row in 0..row_count {
    for column in 1..=last_column {
      placed = Placed { ..bare(1, form, "A1"), corner: Square { shelf, row, column } }
      found.push(placed)
      if form.width != form.length { found.push(Placed { ..placed, is_turned: true }) }
    }
  }

  found.filter(placed => load_of([placed]).pots.size == 1)
}

fn all_spots(shelf: Shelf) -> List<Placed> { Form.all.flat_map(form => spots(form, shelf)) }

// The columns between two pots, which is negative unless `front` is nearer the fire.
fn gap(front: Placed, behind: Placed) -> Int {
  behind.corner.column - front.corner.column - front.columns()
}

fn shared_rows(a: Placed, b: Placed) -> Int {
  max(min(a.corner.row + a.rows(), b.corner.row + b.rows()) - max(a.corner.row, b.corner.row), 0)
}

// Picks from the choices until they stand right against the pot's whole face.
fn cover_face(edit rng: random.Rng, behind: Placed, choices: [Placed]) -> List<Placed> {
  var touching = choices.filter(front => gap(front, behind) == 0 and shared_rows(front, behind) > 0)
  rng.shuffle(edit touching)
  cover = load_of(touching).pots
  expect cover.sum(front => shared_rows(front, behind)) == behind.rows()
  cover
}

test "of two pots on a shelf, one that covers the other's whole face shelters it at any distance" {
  shelf = each(Shelf.all)
  elsewhere = other_shelves(shelf, each(false, true))
  fronts = all_spots(shelf)
  for behind in spots(each(Form.all.filter(form => form.height <= shelf.headroom)), shelf) {
    alone = exposure(behind, elsewhere)
    for front in fronts {
      if gap(front, behind) < 0 or shared_rows(front, behind) < behind.rows() { continue }
      sheltered = exposure(behind, [front] + elsewhere)
      expect sheltered.heat < alone.heat and sheltered.ash < alone.ash
    }
  }
}

test "on a crowded shelf, pots against the whole face keep off a third of the ash or more" {
  shelf = each(Shelf.all)
  form = each(Form.all.filter(form => form.height <= shelf.headroom))
  fronts = all_spots(shelf)
  var rng = random.stream(Int(shelf), Int(form))
  for behind in spots(form, shelf).filter(spot => spot.corner.column > 1) {
    for are_walled_off in [false, true] {
      elsewhere = other_shelves(shelf, are_walled_off)
      cover = cover_face(edit rng, behind, fronts)
      neighbors = copy crowd(edit rng, [behind] + cover, shelf)[1..]
      expect 3 * exposure(behind, neighbors + elsewhere).ash <= 2 * exposure(behind, elsewhere).ash
    }
  }
}

test "on a crowded shelf, covering just a pot's face never brings it more heat or ash" {
  shelf = each(Shelf.all)
  form = each(Form.all.filter(form => form.height <= shelf.headroom))
  fronts = all_spots(shelf)
  var rng = random.stream(Int(shelf), Int(form))
  for behind in spots(form, shelf).filter(spot => spot.corner.column > 1) {
    no_wider = fronts.filter(front => shared_rows(front, behind) == front.rows())
    for are_walled_off in [false, true] {
      cover = cover_face(edit rng, behind, no_wider)
      others = crowd(edit rng, [behind] + cover, shelf)[1 + cover.size..]
        + other_shelves(shelf, are_walled_off)
      exposed = exposure(behind, others)
      sheltered = exposure(behind, cover + others)
      expect sheltered.heat <= exposed.heat and sheltered.ash <= exposed.ash
    }
  }
}

test "the worst load that a search found still keeps off a third of the ash, but not the heat" {
  dish = Placed { ..bare(1, :dish, "M7"), is_turned: true }
  walls = other_shelves(:bottom, are_walled_off: true)
  expect exposure(dish, walls) == Exposure { heat: 1398, ash: 93 }
  expect exposure(dish, cups("M6 K8 O8") + walls) == Exposure { heat: 1404, ash: 48 }
}

test "a pot that covers part of a face can aim the flame at the rest" {
  platter = bare(1, :platter, "G6")
  expect exposure(platter, [], 12) == Exposure { heat: 1259, ash: 23 }
  expect exposure(platter, [bare(2, :dish, "I5")], 12)
    == Exposure { heat: 1264, ash: 26, has_shadow: true }

  bowl = bare(4, :bowl, "G6")
  expect exposure(bowl, cups("H1 I7 F8"), 10) == Exposure { heat: 1203, ash: 19 }
  expect exposure(bowl, cups("H1 I7 F8") + [bare(5, :platter, "H3")], 10)
    == Exposure { heat: 1229, ash: 28 }
}

test "a cup in another row leaves no shadow on a pot, however it aims the flame" {
  cup_spots = spots(:cup, :bottom)
  for placed in spots(each(Form.dish, Form.bowl, Form.platter), :bottom) {
    for cup in cup_spots.filter(spot => shared_rows(spot, placed) == 0) {
      expect not exposure(placed, [cup]).has_shadow
    }
  }
}

test "on a crowded shelf, a wider pot in front can send the flame along a pot's side" {
  cup = bare(1, :cup, "M7")
  others =
    cups("O2 L4") + [bare(3, :platter, "L1"), Placed { ..bare(4, :dish, "L7"), is_turned: true }]
  expect exposure(cup, others) == Exposure { heat: 1205, ash: 1 }
  expect exposure(cup, others + [bare(5, :platter, "K5")]) == Exposure { heat: 1213, ash: 0 }
}

test "a pot that's boxed in gets only the heat that soaks in, though its back is open" {
  expect exposure(bare(1, :cup, "H3"), cups("H2 G3 I3"), 10) == Exposure { heat: 1094, ash: 0 }
  expect exposure(bare(1, :cup, "F3"), cups("F2 G3"), 10) == Exposure { heat: 1094, ash: 0 }
  expect exposure(bare(1, :cup, "H3"), cups("H2 G3"), 10).heat > 1094
}
