// Whether flame can get from the firebox to the chimney. It moves between clear squares that share
// a side, so it can't slip between two corners, and it can't change shelves.
import ./kiln { Column, Placed, Row, Shelf, Square, last_column, row_count }

pub table Direction | rows: Int | columns: Int {
  ahead             | 0         | 1
  left              | -1        | 0
  right             | 1         | 0
  back              | 0         | -1
}

// The next square that way, or none at the shelf's edge.
pub fn step(from: Square, direction: Direction) -> Square? {
  Square {
    shelf: from.shelf,
    row: try Row.of(from.row + direction.rows),
    column: try Column.of(from.column + direction.columns),
  }
}

fn neighbors(square: Square) -> List<Square> {
  claim every other: Square { result.has(other) == are_adjacent(square, other) }

  var found = List<Square>()
  if step(square, :ahead) is some(next) { found.push(next) }
  if step(square, :left) is some(next) { found.push(next) }
  if step(square, :right) is some(next) { found.push(next) }
  if step(square, :back) is some(next) { found.push(next) }
  found
}

// How many steps each square of a shelf is from the chimney. It leaves out the squares that are
// covered or cut off.
pub fn steps_to_chimney(pots: [Placed], shelf: Shelf) -> Map<Square, Int> {
  claim leads_out(pots, shelf, result)
  claim has_exits(pots, shelf, result)
  claim every square, _ in result { has_neighbors(pots, result, square) }

  var steps = Map<Square, Int>(), frontier = List<Square>()
  for row in 0..row_count {
    invariant every exit: Square {
      if is_exit(pots, shelf, exit) and exit.row < row { steps.has(exit) }
    }

    exit = Square { shelf, row, column: last_column }
    if pots.any(placed => placed.covers(exit)) { continue }
    steps[exit] = 0
    frontier.push(exit)
  }

  while not frontier.is_empty() {
    invariant leads_out(pots, shelf, steps) and has_exits(pots, shelf, steps)
    invariant every square in frontier { steps.has(square) }
    invariant every square, _ in steps {
      frontier.has(square) or has_neighbors(pots, steps, square)
    }

    nearest = frontier.remove(0)
    distance = steps.get(nearest) else panic("the frontier has been measured")
    around = neighbors(nearest)
    for at, next in around {
      invariant leads_out(pots, shelf, steps) and has_exits(pots, shelf, steps)
      invariant steps.get(nearest) == distance
      invariant every square in frontier { steps.has(square) }
      invariant every square, _ in steps {
        square == nearest or frontier.has(square) or has_neighbors(pots, steps, square)
      }

      invariant every done in around[..at] { steps.has(done) or not is_clear(pots, done) }

      if steps.has(next) or pots.any(placed => placed.covers(next)) { continue }
      steps[next] = distance + 1
      frontier.push(next)
    }
  }

  steps
}

pub fn draws(pots: [Placed], shelf: Shelf) -> Bool {
  claim result == any route: Route { is_route(pots, shelf, route.path) }

  steps = steps_to_chimney(pots, shelf)
  for square, _ in steps {
    if square.column == 0 {
      proof follow(pots, shelf, steps, square)
      return true
    }
  }

  prove every route: Route { not is_route(pots, shelf, route.path) } by {
    finds_all(pots, shelf, steps, route.path)
  }

  false
}

pub fn is_choked(pots: [Placed]) -> Bool {
  claim result == not has_route(pots)

  not (draws(pots, :top) or draws(pots, :middle) or draws(pots, :bottom))
}

// What a path to the chimney is, in terms that share nothing with the search.

spec data Route { path: List<Square> }

pub spec fn has_route(pots: [Placed]) -> Bool {
  any shelf: Shelf {
    any route: Route { is_route(pots, shelf, route.path) }
  }
}

spec fn is_route(pots: [Placed], shelf: Shelf, path: [Square]) -> Bool {
  reaches_chimney(pots, shelf, path) and path[0].column == 0
}

spec fn reaches_chimney(pots: [Placed], shelf: Shelf, path: [Square]) -> Bool {
  path.size > 0
    and path[path.size - 1].column == last_column
    and (every square in path { square.shelf == shelf and is_clear(pots, square) })
    and every i in 1..path.size { are_adjacent(path[i - 1], path[i]) }
}

pub spec fn is_clear(pots: [Placed], square: Square) -> Bool {
  every placed in pots { not placed.covers(square) }
}

pub spec fn are_adjacent(a: Square, b: Square) -> Bool {
  a.shelf == b.shelf and (a.row - b.row).abs() + (a.column - b.column).abs() == 1
}

// Why the search finds just the squares that have a path.

spec fn leads_out(pots: [Placed], shelf: Shelf, steps: Map<Square, Int>) -> Bool {
  every square, distance in steps {
    square.shelf == shelf
      and is_clear(pots, square)
      and distance >= 0
      and (square.column == last_column
        or any next, nearer in steps { are_adjacent(square, next) and nearer < distance })
  }
}

spec fn is_exit(pots: [Placed], shelf: Shelf, square: Square) -> Bool {
  square.shelf == shelf and square.column == last_column and is_clear(pots, square)
}

spec fn has_exits(pots: [Placed], shelf: Shelf, steps: Map<Square, Int>) -> Bool {
  every exit: Square {
    if is_exit(pots, shelf, exit) { steps.has(exit) }
  }
}

spec fn has_neighbors(pots: [Placed], steps: Map<Square, Int>, square: Square) -> Bool {
  every next: Square {
    if are_adjacent(square, next) and is_clear(pots, next) { steps.has(next) }
  }
}

spec fn path_from(steps: Map<Square, Int>, from: Square) -> [Square] {
  decreases max(steps.get(from) else 0, 0)

  distance = steps.get(from) else 0
  next = steps.keys()
    .first_where(next => are_adjacent(from, next) and 0 <= (steps.get(next) else 0) < distance)
  if from.column < last_column and next is some(nearer) {
    [from] + path_from(steps, nearer)
  } else {
    [from]
  }
}

proof fn follow(pots: [Placed], shelf: Shelf, steps: Map<Square, Int>, from: Square) {
  require leads_out(pots, shelf, steps), steps.has(from)
  claim reaches_chimney(pots, shelf, path_from(steps, from)) and path_from(steps, from)[0] == from
  decreases steps.get(from) else 0

  if path_from(steps, from).get(1) is some(next) { follow(pots, shelf, steps, next) }
}

proof fn finds_all(pots: [Placed], shelf: Shelf, steps: Map<Square, Int>, path: [Square]) {
  require has_exits(pots, shelf, steps)
  require every square, _ in steps { has_neighbors(pots, steps, square) }
  claim if reaches_chimney(pots, shelf, path) { steps.has(path[0]) }

  if path.size > 1 { finds_all(pots, shelf, steps, path[1..]) }
}
