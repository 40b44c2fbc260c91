FOUR FIRINGS A YEAR

You have a wheel, a wood kiln and four firings a year to live on. Whatever
stands nearest the fire takes the flame and ash, and shelters what stands
behind it. For a first try:

  make 3 cups shino
  place 1 H1 2 H2 3 H6
  make 2 jars
  make 4 bowls slip
  make 3 teapots tenmoku
  stack
  forecast 10
  fire 10

Type help for commands, or guide for the craft.

It's spring of year 1. Purse: 100. 40 days left at the wheel.
Rent of 1000 is due after winter. With 5000 more, you'll buy the pottery.
Wanted by the ferryman: one oilspot teapot (tenmoku), for 78 extra.
Wanted by the doctor: one ember bottle (shino), for 58 extra.

$ make 2 jars
Made:
  bare stoneware jar: 1 2
28 days left at the wheel.

$ make 28 cups
Made:
  bare stoneware cup: 3 4 5 6 7 8 9 10 11 12 13 14 15 16 17 18 19 20 21 22 23
  24 25 26 27 28 29 30
0 days left at the wheel.

$ place 1 K1 2 K3
      1   2   3   4   5   6   7   8    BOTTOM, 3 hands high
 K |[ 1][ 1][ 2][ 2]  .   .   .   . |  bare stoneware jar: 1 2
 L |[ 1][ 1][ 2][ 2]  .   .   .   . |
 M | >>> >>> >>> >>> >>  >>  >>  >> |
 N | >>  >>  >>  >>  >>  >>  >>  >> |
 O | >>  >>  >>  >>  >>  >>  >>  >> |

$ fire 1
You burn 1 stack of wood, wait for the kiln to cool, and unbrick the door.

 1  bare stoneware jar             UNDERFIRED (ruined)        0 coins
    It never matured, and it's still soft enough to scratch.
    513°C, ash 5, at K1, with nothing in front.

 2  bare stoneware jar             UNDERFIRED (ruined)        0 coins
    It never matured, and it's still soft enough to scratch.
    407°C, ash 0, at K3, behind jar 1.

Sales 0, less wood 15, less clay and coatings 24: a loss of 39.

It's summer of year 1. Purse: 61. 40 days left at the wheel.
Rent of 1000 is due after winter. With 5000 more, you'll buy the pottery.
Wanted by a poet: one scarlet bowl (slip), for 70 extra.
Wanted by the abbot: one jade platter (celadon), for 94 extra.
On the rack:
  bare stoneware cup: 3 4 5 6 7 8 9 10 11 12 13 14 15 16 17 18 19 20 21 22 23
  24 25 26 27 28 29 30

$ make 40 cups
Made:
  bare stoneware cup: 1 2 31 32 33 34 35 36 37 38 39 40 41 42 43 44 45 46 47
  48 49 50 51 52 53 54 55 56 57 58 59 60 61 62 63 64 65 66 67 68
0 days left at the wheel.

$ place 1 A1
      1   2   3   4   5   6   7   8    TOP, 1 hand high
 A |[ 1]  .   .   .   >   >   >   > |  bare stoneware cup: 1
 B | >>> >>> >>> >>  >>  >>  >>  >> |
 C | >>> >>  >>  >>  >>  >>  >>  >> |
 D | >>  >>  >>  >>  >>  >>  >>  >> |
 E | >>  >>  >>  >>  >>  >>  >>  >> |

$ fire 1
You burn 1 stack of wood, wait for the kiln to cool, and unbrick the door.

 1  bare stoneware cup             UNDERFIRED (ruined)        0 coins
    It never matured, and it's still soft enough to scratch.
    526°C, ash 2, at A1, with nothing in front.

Sales 0, less wood 15, less clay and coatings 2: a loss of 17.

It's autumn of year 1. Purse: 44. 40 days left at the wheel.
Rent of 1000 is due after winter. With 5000 more, you'll buy the pottery.
Wanted by a bride: one honey cup (amber), for 48 extra.
Wanted by a poet: one snow vase (shino), for 68 extra.
On the rack:
  bare stoneware cup: 2 3 4 5 6 7 8 9 10 11 12 13 14 15 16 17 18 19 20 21 22
  23 24 25 26 27 28 29 30 31 32 33 34 35 36 37 38 39 40 41 42 43 44 45 46 47
  48 49 50 51 52 53 54 55 56 57 58 59 60 61 62 63 64 65 66 67 68

$ make 32 cups
Made:
  bare stoneware cup: 1 69 70 71 72 73 74 75 76 77 78 79 80 81 82 83 84 85 86
  87 88 89 90 91 92 93 94 95 96 97 98 99
8 days left at the wheel.

$ make cup
The workshop holds only 99 pots. Fire or scrap some.

$ repeat 1
There aren't enough days left for that.
The pots that your rack lacks would take 12 days, and you have 8.

$ place 1 A1
      1   2   3   4   5   6   7   8    TOP, 1 hand high
 A |[ 1]  .   .   .   >   >   >   > |  bare stoneware cup: 1
 B | >>> >>> >>> >>  >>  >>  >>  >> |
 C | >>> >>  >>  >>  >>  >>  >>  >> |
 D | >>  >>  >>  >>  >>  >>  >>  >> |
 E | >>  >>  >>  >>  >>  >>  >>  >> |

$ fire 1
You burn 1 stack of wood, wait for the kiln to cool, and unbrick the door.

 1  bare stoneware cup             UNDERFIRED (ruined)        0 coins
    It never matured, and it's still soft enough to scratch.
    526°C, ash 2, at A1, with nothing in front.

Sales 0, less wood 15, less clay and coatings 2: a loss of 17.

It's winter of year 1. Purse: 27. 40 days left at the wheel.
Rent of 1000 is due after winter. With 5000 more, you'll buy the pottery.
Wanted by a bride: one scarlet bottle (slip), for 58 extra.
Wanted by a poet: one moss cup (slip), for 48 extra.
On the rack:
  bare stoneware cup: 2 3 4 5 6 7 8 9 10 11 12 13 14 15 16 17 18 19 20 21 22
  23 24 25 26 27 28 29 30 31 32 33 34 35 36 37 38 39 40 41 42 43 44 45 46 47
  48 49 50 51 52 53 54 55 56 57 58 59 60 61 62 63 64 65 66 67 68 69 70 71 72
  73 74 75 76 77 78 79 80 81 82 83 84 85 86 87 88 89 90 91 92 93 94 95 96 97
  98 99

$ make cup
Made:
  bare stoneware cup: 1
39 days left at the wheel.

$ repeat 1
The workshop holds only 99 pots. Fire or scrap some.

