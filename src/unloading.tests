import ./flame { Wood }
import ./helpers { bare, cups, load_of }
import ./orders

test "each piece gets a description, its conditions and a price" {
  load = load_of([
    bare(1, :cup, "L1"),
    bare(2, :jar, "L2"),
    bare(3, :cup, "M1"),
    bare(4, :bowl, "F3"),
    bare(5, :cup, "F1"),
    bare(6, :cup, "L4"),
  ])
  expect report(firing.fire(load, 10, [], [])) == """
     1  bare stoneware cup             ASHGLASS (glassy)         16 coins
        Melted ash has wrapped it in runs of bottle green.
        1240°C, ash 54, at L1, with nothing in front.

     2  bare stoneware jar             PLAIN (pale)              45 coins
        Quiet bare clay, the color of biscuit.
        1191°C, ash 6, at L2, behind cup 1 and cup 3.

     3  bare stoneware cup             ASHGLASS (glassy)         16 coins
        Melted ash has wrapped it in runs of bottle green. Buyers have seen its
        like: 6% off.
        1240°C, ash 54, at M1, with nothing in front.

     4  bare stoneware bowl            SESAME (pale)             49 coins
        Golden specks of ash lie on it like scattered seeds. A neighbor has left
        its shadow across the face.
        1225°C, ash 20, at F3, partly behind cup 5.

     5  bare stoneware cup             ASHGLASS (glassy)         15 coins
        Melted ash has wrapped it in runs of bottle green. Buyers have seen its
        like: 12% off.
        1244°C, ash 34, at F1, with nothing in front.

     6  bare stoneware cup             PLAIN (pale)               5 coins
        Quiet bare clay, the color of biscuit. Its ring is dull. Buyers have seen
        its like: 6% off.
        1133°C, ash 2, at L4, behind jar 2.

    Sales 146, less wood 150, less clay and coatings 26: a loss of 30.

    """
}

test "the printed prices are the ones that are paid" (attempts: List<Placed>, wood: Wood) {
  load = load_of(attempts)
  if firing.unfit(load) is not none { return }

  fired = firing.fire(load, wood, [], orders.for_season(1, 0))
  printed = report(fired).lines().filter_map(line => {
    words = line.words().list()
    if words.last() is some("coin" | "coins") { words[words.size - 2].to_int() } else { none }
  })

  expect printed.size == load.pots.size and printed.sum() == fired.takings()
}

test "a piece that the flame never reached says why" {
  fired = firing.fire(load_of(cups("A1 B1 C1 D1 E1")), 10, [], [])
  expect report(fired).contains("ash 0, at A1, on a shelf that was walled off.")
}

test "a pot is only said to be behind others if they cover its whole face" {
  platter = bare(1, :platter, "G6")
  dish = bare(2, :dish, "I5")
  expect tell_shelter(platter, [platter, bare(2, :cup, "J5")]) == "with nothing in front"
  expect tell_shelter(platter, [platter, dish]) == "partly behind dish 2"
  expect tell_shelter(platter, [platter, dish, bare(3, :bowl, "G1")]) == "behind bowl 3 and dish 2"
  expect tell_shelter(platter, [platter, dish, bare(3, :bowl, "H1")])
    == "partly behind bowl 3 and dish 2"
}

test "a pot in front is named once, though another stands between its rows" {
  pots = [bare(1, :platter, "G6"), bare(2, :platter, "G1"), bare(3, :cup, "H4")]
  expect tell_shelter(pots[0], pots) == "behind platter 2 and cup 3"
}
