FOUR FIRINGS A YEAR

You have a wheel, a wood kiln and four firings a year to live on. Whatever
stands nearest the fire takes the flame and ash, and shelters what stands
behind it. For a first try:

  make 3 cups shino
  place 1 H1 2 H2 3 H6
  make 2 jars
  make 4 bowls slip
  make 3 teapots tenmoku
  stack
  forecast 10
  fire 10

Type help for commands, or guide for the craft.

It's spring of year 1. Purse: 100. 40 days left at the wheel.
Rent of 1000 is due after winter. With 5000 more, you'll buy the pottery.
Wanted by the ferryman: one oilspot teapot (tenmoku), for 78 extra.
Wanted by the doctor: one ember bottle (shino), for 58 extra.

$ make 2 bowls
Made:
  bare stoneware bowl: 1 2
34 days left at the wheel.

$ make vase
Made:
  bare stoneware vase: 3
31 days left at the wheel.

$ place 1 A1 2 A4
      1   2   3   4   5   6   7   8    TOP, 1 hand high
 A |[ 1][ 1]  . [ 2][ 2]  .   .   . |  bare stoneware bowl: 1 2
 B |[ 1][ 1]  . [ 2][ 2]  .   .   . |
 C | >>> >>> >>> >>> >>  >>  >>  >> |
 D | >>  >>  >>  >>  >>  >>  >>  >> |
 E | >>  >>  >>  >>  >>  >>  >>  >> |

$ place 1 F1 2 G2
At G2, bowl 2 would overlap bowl 1.

$ place 2 E1
At E1, bowl 2 would hang off the shelf.

$ place 3 F1
Your vase 3 is 3 hands high, and the middle shelf has room for 2.

$ scrap 1 9
You have no pot 9.

$ place 1 A4 2 A1
      1   2   3   4   5   6   7   8    TOP, 1 hand high
 A |[ 2][ 2]  . [ 1][ 1]  .   .   . |  bare stoneware bowl: 1 2
 B |[ 2][ 2]  . [ 1][ 1]  .   .   . |
 C | >>> >>> >>> >>> >>  >>  >>  >> |
 D | >>  >>  >>  >>  >>  >>  >>  >> |
 E | >>  >>  >>  >>  >>  >>  >>  >> |

$ status
It's spring of year 1. Purse: 100. 31 days left at the wheel.
Rent of 1000 is due after winter. With 5000 more, you'll buy the pottery.
Wanted by the ferryman: one oilspot teapot (tenmoku), for 78 extra.
Wanted by the doctor: one ember bottle (shino), for 58 extra.
On the rack:
  bare stoneware vase: 3
In the kiln: 2 pots, whose clay and coatings will cost 12.

$ lift all
On the rack:
  bare stoneware bowl: 1 2
  bare stoneware vase: 3

