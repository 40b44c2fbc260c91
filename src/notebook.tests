import ./command { Batch, Placing }
import ./flame { Wood }
import ./helpers { bare, load_of }
import ./kiln { Placed }
import ./pots { Pot }

fn two_firings() -> List<Firing> {
  [
    firing.fire(load_of([bare(1, :cup, "H1"), bare(2, :cup, "H2")]), 10, [], []),
    firing.fire(
      load_of([bare(1, :jar, "K1"), bare(2, :cup, "C3"), bare(3, :cup, "L3")]),
      9,
      [],
      [],
    ),
  ]
}

test "the overview has the best piece of each fine finish" {
  expect overview(two_firings()) == """
    You've found 3 of the 21 fine finishes, in 2 firings.

    FINISH    pot                 at    heat  ash  wood  firing
    plain     bare stoneware cup  H2  1200°C    4    10       1
    sesame    bare stoneware cup  C3  1230°C   16     9       2
    ashglass  bare stoneware jar  K1  1226°C   55     9       2

    Name a finish or a firing's number for more, as in: notebook 2

    """
}

test "the overview says which pieces were turned" {
  dish = bare(1, :dish, "H1")
  firings = [Placed { ..dish, is_turned: true }, dish].map(placed => {
    firing.fire(load_of([placed]), 11, [], [])
  })

  expect overview(firings) == """
    You've found 2 of the 21 fine finishes, in 2 firings.

    FINISH     pot                  at           heat  ash  wood  firing
    ashglass   bare stoneware dish  H1 turned  1283°C   32    11       1
    dragonfly  bare stoneware dish  H1         1291°C   54    11       2

    Name a finish or a firing's number for more, as in: notebook 2

    """
}

test "a row of the table, typed as commands, makes, sets and fires its pot as before" (
  attempts: List<Placed>,
  wood: Wood,
) {
  load = load_of(attempts)
  if firing.unfit(load) is not none { return }

  fired = firing.fire(load, wood, [], [])
  notes = fired.sales.map(sale => Note { index: 0, piece: sale.piece })
  printed = note_table([fired], notes)
  for i, placed in load.pots {
    cells = printed.lines()[i + 1].split_text("  ").filter(cell => not cell.is_blank())
    Pot { form, clay, coating, .. } = placed.pot
    placing = Placing { number: 1, corner: placed.corner, is_turned: placed.is_turned }
    expect command.parse("make {cells[1]}") == :act(:make(Batch { count: 1, form, clay, coating }))
    expect command.parse("place 1 {cells[2]}") == :act(:place([placing]))
    expect command.parse("fire {cells[5]}") == :act(:fire(wood))
  }
}

test "a finish's page has every piece of it, with its neighbors" {
  expect finish_page(two_firings(), :plain).contains("Firing 1, wood 10: bare stoneware cup")
  expect finish_page(two_firings(), :plain).contains("at H2, behind cup 1.")
  expect finish_page(two_firings(), :sky) == "No piece has come out sky yet.\n"
}

expect discoveries(two_firings()) == [:sesame]
expect discoveries([]) == []
