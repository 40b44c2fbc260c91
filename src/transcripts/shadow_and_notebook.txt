FOUR FIRINGS A YEAR

You have a wheel, a wood kiln and four firings a year to live on. Whatever
stands nearest the fire takes the flame and ash, and shelters what stands
behind it. For a first try:

  make 3 cups shino
  place 1 H1 2 H2 3 H6
  make 2 jars
  make 4 bowls slip
  make 3 teapots tenmoku
  stack
  forecast 10
  fire 10

Type help for commands, or guide for the craft.

It's spring of year 1. Purse: 100. 40 days left at the wheel.
Rent of 1000 is due after winter. With 5000 more, you'll buy the pottery.
Wanted by the ferryman: one oilspot teapot (tenmoku), for 78 extra.
Wanted by the doctor: one ember bottle (shino), for 58 extra.

$ notebook
The notebook is blank until your first firing.

$ make bowl
Made:
  bare stoneware bowl: 1
37 days left at the wheel.

$ make cup
Made:
  bare stoneware cup: 2
36 days left at the wheel.

$ place 1 L7 2 M5
      1   2   3   4   5   6   7   8    BOTTOM, 3 hands high
 K | >>  >>  >>  >>  >>  >>> >>> >> |  bare stoneware bowl: 1
 L | >>  >>  >>  >>   >   > [ 1][ 1]|  bare stoneware cup: 2
 M | >>  >>  >>  >> [ 2]  . [ 1][ 1]|
 N | >>> >>> >>> >>> >>> >>> >>  >> |
 O | >>  >>  >>  >>  >>  >>  >>  >> |

$ fire 11
You burn 11 stacks of wood, wait for the kiln to cool, and unbrick the door.

 1  bare stoneware bowl            SESAME (pale)             49 coins
    Golden specks of ash lie on it like scattered seeds. A neighbor has left
    its shadow across the face.
    1195°C, ash 15, at L7, partly behind cup 2.

 2  bare stoneware cup             ASHGLASS (glassy)         16 coins
    Melted ash has wrapped it in runs of bottle green.
    1215°C, ash 26, at M5, with nothing in front.

Sales 65, less wood 165, less clay and coatings 8: a loss of 108.

New in your notebook: sesame and ashglass.

It's summer of year 1. Purse: -8. 40 days left at the wheel.
Rent of 1000 is due after winter. With 5000 more, you'll buy the pottery.
Wanted by a poet: one scarlet bowl (slip), for 70 extra.
Wanted by the abbot: one jade platter (celadon), for 94 extra.
After the last firing, buyers pay less for sesame 6% and ashglass 6%.

$ notebook sesame
SESAME (pale). Golden specks of ash lie on it like scattered seeds.

Firing 1, wood 11: bare stoneware bowl, worth 49
    1195°C, ash 15, at L7, partly behind cup 2.

$ notebook sky
No piece has come out sky yet.

$ notebook 1
Firing 1, spring of year 1, with 11 stacks of wood.

Firebox on the left, chimney on the right. Flame: >>> fierce, >> steady,
> gentle, . faint, blank for none.

      1   2   3   4   5   6   7   8    TOP, 1 hand high
 A | >>> >>  >>  >>  >>  >>  >>  >> |
 B | >>> >>> >>> >>  >>  >>  >>  >> |
 C | >>> >>> >>> >>  >>  >>  >>  >> |
 D | >>> >>> >>> >>  >>  >>  >>  >> |
 E | >>> >>  >>  >>  >>  >>  >>  >> |

      1   2   3   4   5   6   7   8    MIDDLE, 2 hands high
 F | >>> >>  >>  >>  >>  >>  >>  >> |
 G | >>> >>> >>> >>  >>  >>  >>  >> |
 H | >>> >>> >>> >>  >>  >>  >>  >> |
 I | >>> >>> >>> >>  >>  >>  >>  >> |
 J | >>> >>  >>  >>  >>  >>  >>  >> |

      1   2   3   4   5   6   7   8    BOTTOM, 3 hands high
 K | >>  >>  >>  >>  >>  >>> >>> >> |  bare stoneware bowl: 1
 L | >>  >>  >>  >>   >   > [ 1][ 1]|  bare stoneware cup: 2
 M | >>  >>  >>  >> [ 2]  . [ 1][ 1]|
 N | >>> >>> >>> >>> >>> >>> >>  >> |
 O | >>  >>  >>  >>  >>  >>  >>  >> |

 1  bare stoneware bowl            SESAME (pale)             49 coins
    Golden specks of ash lie on it like scattered seeds. A neighbor has left
    its shadow across the face.
    1195°C, ash 15, at L7, partly behind cup 2.

 2  bare stoneware cup             ASHGLASS (glassy)         16 coins
    Melted ash has wrapped it in runs of bottle green.
    1215°C, ash 26, at M5, with nothing in front.

Sales 65, less wood 165, less clay and coatings 8: a loss of 108.
To make and load it all again: repeat 1

$ notebook 2
The notebook has no such firing.

$ repeat 2
The notebook has no such firing.

