import ./finish { finish_of }
import ./flame { Flow, max_wood }
import ./helpers { bare, cups, load_of, say }
import ./kiln { Placed }
import ./play { status }
import ./pots { Clay, Coating }
import ./pottery { Pottery }

test "a season's orders are for different, fine finishes" (seed: u32, season: u16) {
  [first, second] = for_season(seed, season) else panic("there should be two")
  expect first.finish != second.finish and first.finish.is_fine() and second.finish.is_fine()
}

expect for_season(1, 0) != for_season(1, 1) and for_season(1, 0) != for_season(2, 0)

test "every order can be filled, and every finish can happen" {
  form = each(Form.all)
  var reached = Set<Finish>()
  for spot in ["K1", "K3", "K6"] {
    for shields in ["", "K2", "K2 L2", "K2 L2 M2", "K1 K2 L1 L2 M1 M2"] {
      add_finishes(edit reached, load_of([bare(1, form, spot)] + cups(shields)).pots)
    }
  }

  expect Finish.all.filter(finish => not reached.has(finish)) == []
}

// Adds each finish that the first of these pots could be given.
fn add_finishes(edit reached: Set<Finish>, pots: [Placed]) {
  flow = Flow(pots)
  for wood in 1..=max_wood {
    exposure = flow.exposure(pots[0], wood)
    for clay in Clay.all {
      for coating in Coating.all {
        reached.add(finish_of(clay, coating, exposure.heat, exposure.ash))
      }
    }
  }
}

test "the order that status shows is paid once, and lapses with its season" {
  var pottery = Pottery(35)
  expect status(pottery).contains("one smoke cup (shino), for 48 extra.")

  _ = say(edit pottery, "make 2 cups shino; place 1 G1 2 I1; fire 10")
  expect not status(pottery).contains("smoke cup")

  _ = say(edit pottery, "repeat 1; fire 10")
  expect pottery.notebook.flat_map(fired => fired.sales.map(sale => sale.price))
    == [20 + 48, 19, 18, 17]
}
