FOUR FIRINGS A YEAR

You have a wheel, a wood kiln and four firings a year to live on. Whatever
stands nearest the fire takes the flame and ash, and shelters what stands
behind it. For a first try:

  make 3 cups shino
  place 1 H1 2 H2 3 H6
  make 2 jars
  make 4 bowls slip
  make 3 teapots tenmoku
  stack
  forecast 10
  fire 10

Type help for commands, or guide for the craft.

It's spring of year 1. Purse: 100. 40 days left at the wheel.
Rent of 1000 is due after winter. With 5000 more, you'll buy the pottery.
Wanted by the ferryman: one oilspot teapot (tenmoku), for 78 extra.
Wanted by the doctor: one ember bottle (shino), for 58 extra.

$ fire 10
The kiln is empty, so no wood was burned.

$ make 3 platters
Made:
  bare stoneware platter: 1 2 3
25 days left at the wheel.

$ make 3 dishes
Made:
  bare stoneware dish: 4 5 6
19 days left at the wheel.

$ place 1 A1 4 D1 2 F1 5 I1 3 K1 6 N1
      1   2   3   4   5   6   7   8    TOP, 1 hand high
 A |[ 1][ 1]                        |  bare stoneware platter: 1
 B |[ 1][ 1]                        |  bare stoneware dish: 4
 C |[ 1][ 1]                        |
 D |[ 4]                            |
 E |[ 4]                            |

      1   2   3   4   5   6   7   8    MIDDLE, 2 hands high
 F |[ 2][ 2]                        |  bare stoneware platter: 2
 G |[ 2][ 2]                        |  bare stoneware dish: 5
 H |[ 2][ 2]                        |
 I |[ 5]                            |
 J |[ 5]                            |

      1   2   3   4   5   6   7   8    BOTTOM, 3 hands high
 K |[ 3][ 3]                        |  bare stoneware platter: 3
 L |[ 3][ 3]                        |  bare stoneware dish: 6
 M |[ 3][ 3]                        |
 N |[ 6]                            |
 O |[ 6]                            |
CHOKED: no shelf leaves a path to the chimney. Lift a pot to open one.

$ fire 10
CHOKED: no shelf leaves a path to the chimney. Lift a pot to open one.
No wood was burned.

$ status
It's spring of year 1. Purse: 100. 19 days left at the wheel.
Rent of 1000 is due after winter. With 5000 more, you'll buy the pottery.
Wanted by the ferryman: one oilspot teapot (tenmoku), for 78 extra.
Wanted by the doctor: one ember bottle (shino), for 58 extra.
In the kiln: 6 pots, whose clay and coatings will cost 42.
CHOKED: no shelf leaves a path to the chimney. Lift a pot to open one.

$ lift 6
On the rack:
  bare stoneware dish: 6
Warning: the top shelf is walled off, so no flame or ash will reach it.
Warning: the middle shelf is walled off, so no flame or ash will reach it.

$ fire 10
You burn 10 stacks of wood, wait for the kiln to cool, and unbrick the door.

 1  bare stoneware platter         UNDERFIRED (ruined)        0 coins
    It never matured, and it's still soft enough to scratch.
    1121°C, ash 0, at A1, on a shelf that was walled off.

 2  bare stoneware platter         UNDERFIRED (ruined)        0 coins
    It never matured, and it's still soft enough to scratch.
    1106°C, ash 0, at F1, on a shelf that was walled off.

 3  bare stoneware platter         SLUMPED (ruined)           0 coins
    The clay gave way in the heat and folded in on itself.
    1326°C, ash 279, at K1, with nothing in front.

 4  bare stoneware dish            UNDERFIRED (ruined)        0 coins
    It never matured, and it's still soft enough to scratch.
    1121°C, ash 0, at D1, on a shelf that was walled off.

 5  bare stoneware dish            UNDERFIRED (ruined)        0 coins
    It never matured, and it's still soft enough to scratch.
    1106°C, ash 0, at I1, on a shelf that was walled off.

Sales 0, less wood 150, less clay and coatings 38: a loss of 188.

It's summer of year 1. Purse: -88. 40 days left at the wheel.
Rent of 1000 is due after winter. With 5000 more, you'll buy the pottery.
Wanted by a poet: one scarlet bowl (slip), for 70 extra.
Wanted by the abbot: one jade platter (celadon), for 94 extra.
On the rack:
  bare stoneware dish: 6

