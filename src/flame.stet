// How flame and ash travel through a load. It's all whole numbers with no chance in it, so that a
// load that's repeated is repeated exactly.
//
// Don't retune any number here. A firing in a player's notebook has to give the same heat, ash and
// finishes when it's repeated, however old it is. Even the order of the sums matters, since each
// division rounds down. save.tests repeats firings that older versions saved.
import ./draft { Direction }
import ./kiln { Placed, Shelf, Square, last_column, row_count }

// Stacks of wood for one firing. The firebox holds no more.
pub const max_wood = 20
pub type Wood = Int where 1 <= it <= max_wood

// What reached a pot. Heat is in °C, and ash is in pinches. A pot has a shadow if it stood behind
// another, and part of its face took ash while part was sheltered.
pub data Exposure { heat: Int, ash: Int, has_shadow: Bool = false }

// What enters one row when the shelves share the fire evenly.
pub const full_stream = 100_000

data Stream { flame: Int = 0, ash: Int = 0 }

fn Stream.add(edit self, other: Stream) {
  @flame += other.flame
  @ash += other.ash
}

fn Stream.percent(self, flame: Int, ash: Int) -> Stream {
  Stream { flame: @flame * flame / 100, ash: @ash * ash / 100 }
}

fn Stream.share(self, part: Int, whole: Int) -> Stream {
  Stream { flame: @flame * part / whole, ash: @ash * part / whole }
}

// Flame holds its line and leans toward the chimney, so it's slow to fill in behind a pot.
table pull(direction: Direction, is_toward_chimney: Bool) -> Int {
  :ahead          | true  => 12
  :ahead          | false => 3
  :left or :right | true  => 3
  :left or :right | false => 1
  :back           | true  => 3
  :back           | false => 0
}

// The part of a stream that a pot takes from the next square. Ash is heavy and flies straight on.
fn catch_by_pot(stream: Stream, direction: Direction) -> Stream {
  match direction {
    :ahead => stream.percent(22, 40)
    :left | :right => stream.percent(9, 3)
    :back => Stream {}
  }
}

// Where the flame went. It doesn't depend on the wood, which only sets how fierce it is.
pub type Flow {
  pots: List<Placed> = [],              // kept just for `has_shadow`, to see what stands in front
  passed: Map<Square, Stream> = Map(),  // what went through each clear square
  caught: Map<Square, Stream> = Map(),  // what each square of a pot took
}

pub fn Flow.new(pots: [Placed]) -> Flow {
  claim is_caught_in_the_open(result.caught, pots) and stays_out_of_pots(result.passed, pots)
  claim result.pots == pots
  claim has_no_negative_ash(result.caught)

  var flow = Flow { pots }
  routes = Shelf.all.map(shelf => draft.steps_to_chimney(pots, shelf))
  total = routes.sum(steps => openness(steps))
  for shelf in Shelf.all {
    invariant is_caught_in_the_open(flow.caught, pots) and stays_out_of_pots(flow.passed, pots)
    invariant has_no_negative_ash(flow.caught)

    steps = routes[Int(shelf)]
    prove every square, _ in steps { draft.is_clear(pots, square) }
    if openness(steps) == 0 { continue }

    entering =
      Stream { flame: full_stream, ash: full_stream }.share(openness(steps) * Shelf.all.size, total)
    var streams = Map<Square, Stream>()
    for row in 0..row_count { streams[Square { shelf, row, column: 0 }] = entering }
    while not streams.is_empty() {
      invariant is_caught_in_the_open(flow.caught, pots) and stays_out_of_pots(flow.passed, pots)
      invariant has_no_negative_ash(flow.caught) and has_no_negative_ash(streams)

      streams = flow.advance(streams, steps)
    }
  }

  flow
}

// Any shelf that draws has this much claim on the fire, so that crowding doesn't starve it. One
// with a gap of a single square still gets over half as much as an empty one.
const base_openness = 4

// A shelf's claim on the fire, which its narrowest gap decides. One that's walled off has none.
fn openness(steps: Map<Square, Int>) -> Int {
  var narrowest = row_count
  for column in 0..=last_column {
    narrowest = min(narrowest, steps.count((square, _) => square.column == column))
  }

  if narrowest == 0 { 0 } else { base_openness + narrowest }
}

// What a stream keeps from one square to the next. The rest is lost to the kiln, so every stream
// ends. Ash settles sooner than flame cools, which keeps the back of the kiln cleaner.
const flame_kept_percent = 97
const ash_kept_percent = 92

// Moves every stream on by one square.
fn Flow.advance(
  edit self,
  streams: Map<Square, Stream>,
  steps: Map<Square, Int>,
) -> Map<Square, Stream> {
  proved require has_no_negative_ash(streams) and has_no_negative_ash(@caught)
  claim is_caught_from(steps, old @caught, @caught)
  claim every square, _ in @passed { steps.has(square) or (old @passed).has(square) }
  claim has_no_negative_ash(result) and has_no_negative_ash(@caught)

  var moved = Map<Square, Stream>()
  for square, stream in streams {
    invariant is_caught_from(steps, old @caught, @caught)
    invariant every passed, _ in @passed { steps.has(passed) or (old @passed).has(passed) }
    invariant has_no_negative_ash(moved) and has_no_negative_ash(@caught)

    @passed.get_or_insert(square, Stream {}).add(stream)
    distance = steps.get(square) else panic("flame only enters squares that lead to the chimney")

    var rest = stream, ways = List<(Square?, Int)>()
    if square.column == last_column { ways.push((none, pull(:ahead, true))) }
    for tried, direction in Direction.all {
      // The pot ahead, which comes first, takes at most 40% of the ash, and any other far less.
      invariant 100 * rest.ash >= stream.ash * if tried == 0 { 100 } else { 70 - 10 * tried }
      invariant every way in ways { way.1 >= 0 }

      next = draft.step(square, direction) else continue
      if steps.get(next) is some(next_distance) {
        ways.push((next, pull(direction, next_distance < distance)))
      } else {
        taken = catch_by_pot(stream, direction)
        prove steps.has(square)
        prove taken == Stream {} or is_before_or_beside(square, next)
        prove taken == Stream {} or is_fed_by(steps, next)
        @caught.get_or_insert(next, Stream {}).add(taken)
        rest = Stream { flame: rest.flame - taken.flame, ash: rest.ash - taken.ash }
      }
    }

    total = ways.sum(way => way.1)
    for (way, weight) in ways {
      next = way else continue  // up the chimney
      part = rest.percent(flame_kept_percent, ash_kept_percent).share(weight, total)
      if part != Stream {} { moved.get_or_insert(next, Stream {}).add(part) }
    }
  }

  moved
}

pub fn Flow.flame_at(self, square: Square) -> Int { @passed.get(square)?.flame else 0 }

// Heat rises, and ash falls.
table shelf_heat(shelf: Shelf) -> Int {
  :top    => 15
  :middle => 0
  :bottom => -15
}

table shelf_ash_percent(shelf: Shelf) -> Int {
  :top    => 70
  :middle => 100
  :bottom => 135
}

// Each stack warms a cold kiln less than the one before. The gain levels off toward
// `max_soak_degrees`, and is half of that at `half_soak_stacks`.
const cold_kiln_degrees = 20
const max_soak_degrees = 1420
const half_soak_stacks = 3

// The heat that soaks in at the front of the middle shelf, with no flame on it.
fn soak(wood: Wood) -> Int {
  cold_kiln_degrees + max_soak_degrees * wood / (wood + half_soak_stacks)
}

// Less heat soaks in with each column from the fire.
const degrees_lost_per_column = 6

// The flame that licks a pot adds heat that levels off too, so that a jet through a gap can't heat
// it without limit. It nears `max_lick_degrees`, and is half of that at `half_lick_flame`.
const max_lick_degrees = 270
const half_lick_flame = full_stream / 3

pub fn Flow.exposure(self, placed: Placed, wood: Wood) -> Exposure {
  spec is_untouched = every square, stream in @caught {
    if placed.covers(square) { stream == Stream {} }
  }

  claim if has_no_negative_ash(@caught) { result.ash >= 0 }
  claim if is_untouched { is_only_soaked(result, placed, wood) }
  claim if result.has_shadow {
    any square, _ in @passed { is_at_face(square, placed) }
  }

  claim if result.has_shadow {
    any other in @pots { kiln.is_in_front_of(other, placed) }
  }

  var total = Stream {}
  for square, stream in @caught {
    if placed.covers(square) { total.add(stream) }
  }

  shelf = placed.corner.shelf
  taken = total.share(2, placed.rows() + placed.columns())  // A big pot spreads it thinner.
  soaked = soak(wood) + shelf_heat(shelf) - degrees_lost_per_column * placed.corner.column
  licked = max_lick_degrees * taken.flame / (taken.flame + half_lick_flame)
  Exposure {
    heat: soaked + licked,
    ash: pinches(taken.ash, shelf, wood),
    has_shadow: @has_shadow(placed, wood),
  }
}

// A shadow only shows if one row of the face took at least this many pinches, and at least
// `min_shadow_contrast` times as much ash as another.
const min_shadow_pinches = 12
const min_shadow_contrast = 3

// Uneven ash isn't enough, since a gap can aim it at one row with no pot in front to cast a shadow.
fn Flow.has_shadow(self, placed: Placed, wood: Wood) -> Bool {
  face = @ash_on_face(placed)
  thickest = face.max() else panic("a pot has a face")
  is_uneven = pinches(thickest, placed.corner.shelf, wood) >= min_shadow_pinches
    and face.any(ash => ash * min_shadow_contrast <= thickest)
  is_uneven and not kiln.shields_by_row(placed, @pots).is_empty()
}

// The ash that struck the pot head on, in each of its rows. What landed on its sides isn't counted.
fn Flow.ash_on_face(self, placed: Placed) -> List<Int> {
  claim every ash in result {
    ash == 0 or any square, _ in @passed { is_at_face(square, placed) }
  }

  Square { shelf, row, column } = placed.corner
  List.filled_by(placed.rows(), i => {
    in_front = Square { shelf, row: row + i, column: column - 1 }
    catch_by_pot(@passed.get(in_front) else Stream {}, :ahead).ash
  })
}

// The pinches in a full stream of ash on the middle shelf, for each stack of wood.
const pinches_per_stack = 8

fn pinches(ash: Int, shelf: Shelf, wood: Wood) -> Int {
  pinches_per_stack * ash * wood * shelf_ash_percent(shelf) / (100 * full_stream)
}

// What the claims about shelter and shadows mean.

// The pot's face and sides are all against other pots, or the side of the shelf.
pub spec fn is_boxed_in(pots: [Placed], placed: Placed) -> Bool {
  every square: Square {
    if placed.covers(square) { not is_in_the_open(pots, square) }
  }
}

// Other pots stand right against the pot's whole face.
pub spec fn is_face_covered(pots: [Placed], placed: Placed) -> Bool {
  every square: Square {
    if is_at_face(square, placed) { not draft.is_clear(pots, square) }
  }
}

spec fn is_at_face(square: Square, placed: Placed) -> Bool {
  square.shelf == placed.corner.shelf
    and square.column == placed.corner.column - 1
    and placed.corner.row <= square.row < placed.corner.row + placed.rows()
}

// No flame or ash reached the pot, but only the heat that soaks in where it stands. The 6 repeats
// `degrees_lost_per_column` on purpose, so that one slip can't change both.
pub spec fn is_only_soaked(exposure: Exposure, placed: Placed, wood: Wood) -> Bool {
  exposure.ash == 0
    and exposure.heat == soak(wood) + shelf_heat(placed.corner.shelf) - 6 * placed.corner.column
}

spec fn is_in_the_open(pots: [Placed], square: Square) -> Bool {
  any from: Square {
    is_before_or_beside(from, square) and draft.is_clear(pots, from)
  }
}

spec fn is_before_or_beside(from: Square, square: Square) -> Bool {
  draft.are_adjacent(from, square) and from.column <= square.column
}

spec fn is_caught_in_the_open(caught: Map<Square, Stream>, pots: [Placed]) -> Bool {
  every square, stream in caught { stream == Stream {} or is_in_the_open(pots, square) }
}

spec fn has_no_negative_ash(streams: Map<Square, Stream>) -> Bool {
  every _, stream in streams { stream.ash >= 0 }
}

spec fn stays_out_of_pots(passed: Map<Square, Stream>, pots: [Placed]) -> Bool {
  every square, _ in passed { draft.is_clear(pots, square) }
}

// Whatever has been caught since `was` came from a square in `steps`, and not from behind.
spec fn is_caught_from(
  steps: Map<Square, Int>,
  was: Map<Square, Stream>,
  now: Map<Square, Stream>,
) -> Bool {
  every square: Square {
    is_fed_by(steps, square) or caught_at(now, square) == caught_at(was, square)
  }
}

spec fn is_fed_by(steps: Map<Square, Int>, square: Square) -> Bool {
  any from: Square { steps.has(from) and is_before_or_beside(from, square) }
}

spec fn caught_at(caught: Map<Square, Stream>, square: Square) -> Stream {
  caught.get(square) else Stream {}
}
