import random
import ./helpers { bare, crowd, cups, load_of, other_shelves, square }
import ./kiln { Load }
import ./pots { Clay, Coating, Form, Pot }

// What reaches the first of these pots.
fn first_exposure(pots: [Placed], wood: Wood = 10) -> Exposure {
  Flow(pots).exposure(pots[0], wood)
}

fn all_squares() -> List<Square> {
  var squares = List<Square>()
  for shelf in Shelf.all {
    for row in 0..row_count {
      for column in 0..=last_column { squares.push(Square { shelf, row, column }) }
    }
  }

  squares
}

test "a cup shelters any pot that stands right behind it, anywhere in the kiln" {
  form = each(Form.all)
  for corner in all_squares() {
    if corner.column < 2 { continue }
    behind = Placed { ..bare(1, form, "A1"), corner }
    if load_of([behind]).pots.is_empty() { continue }

    shield = Placed {
      ..bare(2, :cup, "A1"),
      corner: Square { ..corner, column: corner.column - 1 },
    }

    exposed = first_exposure([behind])
    sheltered = first_exposure([behind, shield])
    expect sheltered.heat < exposed.heat and sheltered.ash < exposed.ash
  }
}

test "shelter fades with distance" {
  ash = ["H5 H4", "H5 H3", "H5 H1", "H5"].map(names => first_exposure(cups(names), 20).ash)
  expect ash[0] < ash[1] < ash[2] < ash[3]
}

test "a gap aims the flame at the pot behind it" {
  expect first_exposure(cups("H4 F2 G2 I2 J2")).heat > first_exposure(cups("H4")).heat
}

test "a walled-off shelf gets no flame, and the others get its share" {
  expect first_exposure(cups("A1 B1 C1 D1 E1")).ash == 0
  expect first_exposure(cups("H1 A1 B1 C1 D1 E1")).heat > first_exposure(cups("H1")).heat
}

test "a cup leaves its shadow on a wide pot that it half shelters" {
  jar = bare(1, :jar, "L2")
  expect first_exposure([jar, bare(2, :cup, "L1")]).has_shadow
  expect not first_exposure([jar]).has_shadow
  expect not first_exposure([jar, bare(2, :cup, "L1"), bare(3, :cup, "M1")]).has_shadow
}

test "ash on a pot's side doesn't make a shadow on its covered face" {
  walls = cups("A1 B1 C1 D1 E1 F1 G1 H1 I1 J1")
  bowl = first_exposure([bare(1, :bowl, "K2"), bare(2, :dish, "K1")] + walls, 12)
  expect bowl == Exposure { heat: 1282, ash: 14, has_shadow: false }
}

test "ash on a pot's side doesn't hide the shadow on its face" {
  bowl = first_exposure([bare(1, :bowl, "L7"), bare(2, :cup, "M5")], 11)
  expect bowl == Exposure { heat: 1195, ash: 15, has_shadow: true }
}

// The ash that blows through each square of a shelf that has the fire to itself.
fn ash_through(pots: [Placed], shelf: Shelf) -> Map<Square, Int> {
  steps = draft.steps_to_chimney(pots, shelf)
  whole_fire = Stream { flame: 3 * full_stream, ash: 3 * full_stream }
  var flow = Flow {}, streams = Map<Square, Stream>(), ash = Map<Square, Int>()
  for row in 0..row_count { streams[Square { shelf, row, column: 0 }] = whole_fire }
  while not streams.is_empty() {
    for at, stream in streams { ash.get_or_insert(at, 0) += stream.ash }
    streams = flow.advance(streams, steps)
  }

  ash
}

test "a pot has a shadow just when it's behind another, and its face's ash is thick and uneven" (
  seed: u32,
  shelf: Shelf,
  wood: Wood,
) {
  var rng = random.new(seed)
  pots = crowd(edit rng, other_shelves(shelf, are_walled_off: true), shelf)
  flow = Flow(pots)
  blown = ash_through(pots, shelf)
  for placed in pots {
    struck = all_squares()
      .filter(at => not placed.covers(at))
      .filter(at => draft.step(at, :ahead) is some(next) and placed.covers(next))
      .map(at => (blown.get(at) else 0) * 40 / 100)
      .sorted()
    thickest = struck[struck.size - 1]
    is_behind = all_squares().any(at => {
      at.column < placed.corner.column
        and placed.covers(Square { ..at, column: placed.corner.column })
        and pots.any(other => other.covers(at))
    })

    expect flow.exposure(placed, wood).has_shadow
      == (is_behind and pinches(thickest, shelf, wood) >= 12 and 3 * struck[0] <= thickest)
  }
}

test "flame follows a path that doubles back" {
  expect Flow(cups("B2 C2 D2 E2 A7 B7 C7 D7 B3 B4 B5 D4 D5 D6")).flame_at(square("E8")) > 0
}

test "flame stays out of pots, and pots catch no more than the fire gave" (attempts: List<Placed>) {
  pots = load_of(attempts).pots
  flow = Flow(pots)
  for at, _ in flow.passed { expect not pots.any(placed => placed.covers(at)) }
  for at, _ in flow.caught { expect pots.any(placed => placed.covers(at)) }

  given = full_stream * row_count * Shelf.all.size
  expect flow.caught.values().sum(stream => stream.flame) <= given
  expect flow.caught.values().sum(stream => stream.ash) <= given
  for shelf in Shelf.all {
    expect draft.draws(pots, shelf) == flow.passed.any((at, _) => at.shelf == shelf)
  }
}

test "neither the order of loading nor left and right matters" (
  attempts: List<Placed>,
  wood: Wood,
) {
  pots = load_of(attempts).pots
  mirrored = pots.map(placed => Placed {
    ..placed,
    corner: Square { ..placed.corner, row: row_count - placed.corner.row - placed.rows() },
  })

  flow = Flow(pots)
  mirrored_flow = Flow(mirrored.reversed())
  for i, placed in pots {
    expect flow.exposure(placed, wood) == mirrored_flow.exposure(mirrored[i], wood)
  }
}

test "more wood means more heat, and no less ash" (attempts: List<Placed>) {
  pots = load_of(attempts).pots
  flow = Flow(pots)
  for placed in pots {
    for wood in 1..max_wood {
      less = flow.exposure(placed, wood)
      more = flow.exposure(placed, wood + 1)
      expect less.heat < more.heat and less.ash <= more.ash
    }
  }
}

test "in a crowded kiln, no pot's number, clay or coating changes what reaches it" (
  seed: u32,
  clay: Clay,
  coating: Coating,
  wood: Wood,
) {
  var rng = random.new(seed), pots = List<Placed>()
  for shelf in Shelf.all { pots = crowd(edit rng, pots, shelf) }
  others = pots.map(placed => Placed {
    ..placed,
    pot: Pot { ..placed.pot, number: 100 - placed.pot.number, clay, coating },
  })

  flow = Flow(pots)
  other_flow = Flow(others)
  for i, placed in pots {
    expect flow.exposure(placed, wood) == other_flow.exposure(others[i], wood)
  }
}
