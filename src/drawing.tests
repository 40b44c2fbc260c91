import ./helpers { bare, choking_squares, cups }

test "a shelf shows its pots, and the flame that parts around them" {
  pots = [bare(1, :cup, "B1"), bare(12, :bowl, "D3"), bare(3, :cup, "B6")]
  expect shelves(pots, [:top]) == """
          1   2   3   4   5   6   7   8    TOP, 1 hand high
     A | >>> >>  >>  >>  >>  >>  >>  >> |  bare stoneware cup: 1 3
     B |[ 1]  .   >   >   > [ 3]  .   . |  bare stoneware bowl: 12
     C | >>> >>> >>> >>> >>> >>> >>  >> |
     D | >>  >>>[12][12]  .   .   .   . |
     E | >>  >> [12][12]  .   .   .   . |

    """
}

test "a walled-off shelf is flagged, whichever shelf is shown" {
  expect shelves(cups("A1 B1 C1 D1 E1"), [:bottom])
    .ends_with("Warning: the top shelf is walled off, so no flame or ash will reach it.\n")
}

test "a choked load is flagged" { expect whole_kiln(cups(choking_squares)).contains("CHOKED") }
