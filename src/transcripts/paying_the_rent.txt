Welcome back. Type help for commands.

It's spring of year 1. Purse: 1068. 40 days left at the wheel.
Rent of 1000 is due after winter. With 5000 more, you'll buy the pottery.
Wanted by the ferryman: one oilspot teapot (tenmoku), for 78 extra.
Wanted by the doctor: one ember bottle (shino), for 58 extra.

$ make jar
Made:
  bare stoneware jar: 1
34 days left at the wheel.

$ make cup
Made:
  bare stoneware cup: 2
33 days left at the wheel.

$ place 2 A1
      1   2   3   4   5   6   7   8    TOP, 1 hand high
 A |[ 2]  .   .   .   >   >   >   > |  bare stoneware cup: 2
 B | >>> >>> >>> >>  >>  >>  >>  >> |
 C | >>> >>  >>  >>  >>  >>  >>  >> |
 D | >>  >>  >>  >>  >>  >>  >>  >> |
 E | >>  >>  >>  >>  >>  >>  >>  >> |

$ fire 1
You burn 1 stack of wood, wait for the kiln to cool, and unbrick the door.

 2  bare stoneware cup             UNDERFIRED (ruined)        0 coins
    It never matured, and it's still soft enough to scratch.
    526°C, ash 2, at A1, with nothing in front.

Sales 0, less wood 15, less clay and coatings 2: a loss of 17.

It's summer of year 1. Purse: 1051. 40 days left at the wheel.
Rent of 1000 is due after winter. With 5000 more, you'll buy the pottery.
Wanted by a poet: one scarlet bowl (slip), for 70 extra.
Wanted by the abbot: one jade platter (celadon), for 94 extra.
On the rack:
  bare stoneware jar: 1

$ make cup
Made:
  bare stoneware cup: 2
39 days left at the wheel.

$ place 2 A1
      1   2   3   4   5   6   7   8    TOP, 1 hand high
 A |[ 2]  .   .   .   >   >   >   > |  bare stoneware cup: 2
 B | >>> >>> >>> >>  >>  >>  >>  >> |
 C | >>> >>  >>  >>  >>  >>  >>  >> |
 D | >>  >>  >>  >>  >>  >>  >>  >> |
 E | >>  >>  >>  >>  >>  >>  >>  >> |

$ fire 1
You burn 1 stack of wood, wait for the kiln to cool, and unbrick the door.

 2  bare stoneware cup             UNDERFIRED (ruined)        0 coins
    It never matured, and it's still soft enough to scratch.
    526°C, ash 2, at A1, with nothing in front.

Sales 0, less wood 15, less clay and coatings 2: a loss of 17.

It's autumn of year 1. Purse: 1034. 40 days left at the wheel.
Rent of 1000 is due after winter. With 5000 more, you'll buy the pottery.
Wanted by a bride: one honey cup (amber), for 48 extra.
Wanted by a poet: one snow vase (shino), for 68 extra.
On the rack:
  bare stoneware jar: 1

$ make cup
Made:
  bare stoneware cup: 2
39 days left at the wheel.

$ place 2 A1
      1   2   3   4   5   6   7   8    TOP, 1 hand high
 A |[ 2]  .   .   .   >   >   >   > |  bare stoneware cup: 2
 B | >>> >>> >>> >>  >>  >>  >>  >> |
 C | >>> >>  >>  >>  >>  >>  >>  >> |
 D | >>  >>  >>  >>  >>  >>  >>  >> |
 E | >>  >>  >>  >>  >>  >>  >>  >> |

$ fire 1
You burn 1 stack of wood, wait for the kiln to cool, and unbrick the door.

 2  bare stoneware cup             UNDERFIRED (ruined)        0 coins
    It never matured, and it's still soft enough to scratch.
    526°C, ash 2, at A1, with nothing in front.

Sales 0, less wood 15, less clay and coatings 2: a loss of 17.

It's winter of year 1. Purse: 1017. 40 days left at the wheel.
Rent of 1000 is due after winter. With 5000 more, you'll buy the pottery.
Wanted by a bride: one scarlet bottle (slip), for 58 extra.
Wanted by a poet: one moss cup (slip), for 48 extra.
On the rack:
  bare stoneware jar: 1

$ make cup
Made:
  bare stoneware cup: 2
39 days left at the wheel.

$ place 2 A1
      1   2   3   4   5   6   7   8    TOP, 1 hand high
 A |[ 2]  .   .   .   >   >   >   > |  bare stoneware cup: 2
 B | >>> >>> >>> >>  >>  >>  >>  >> |
 C | >>> >>  >>  >>  >>  >>  >>  >> |
 D | >>  >>  >>  >>  >>  >>  >>  >> |
 E | >>  >>  >>  >>  >>  >>  >>  >> |

$ fire 1
You burn 1 stack of wood, wait for the kiln to cool, and unbrick the door.

 2  bare stoneware cup             UNDERFIRED (ruined)        0 coins
    It never matured, and it's still soft enough to scratch.
    526°C, ash 2, at A1, with nothing in front.

Sales 0, less wood 15, less clay and coatings 2: a loss of 17.

The year is over. You count out 1000 coins of rent, and stay on for another.

It's spring of year 2. Purse: 0. 40 days left at the wheel.
Rent of 1000 is due after winter. With 5000 more, you'll buy the pottery.
Wanted by a poet: one honey dish (amber), for 57 extra.
Wanted by the abbot: one tortoiseshell dish (amber), for 57 extra.
On the rack:
  bare stoneware jar: 1

