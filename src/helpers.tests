// Short ways for tests to build pots and loads.
import ./kiln { Load, Placed, Square }
import ./pots { Form, Number, Pot }

pub fn square(name: Str) -> Square { Square.from_name(name) else panic("no square {name}") }

pub fn bare(number: Number, form: Form, at: Str) -> Placed {
  Placed { pot: Pot { number, form, clay: :stoneware, coating: :bare }, corner: square(at) }
}

// A load of whichever of these fit, numbered in order.
pub fn load_of(attempts: [Placed]) -> Load {
  var load = Load()
  for placed in attempts {
    pot = Pot { ..placed.pot, number: load.pots.size + 1 }
    load.set(Placed { ..placed, pot }) catch _ {}
  }

  load
}

// Bare cups on the named squares, such as "A1 B2".
pub fn cups(names: Str) -> List<Placed> {
  load_of(names.words().map(name => bare(1, :cup, name))).pots
}
