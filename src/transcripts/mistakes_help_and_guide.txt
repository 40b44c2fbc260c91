FOUR FIRINGS A YEAR

You have a wheel, a wood kiln and four firings a year to live on. Whatever
stands nearest the fire takes the flame and ash, and shelters what stands
behind it. For a first try:

  make 3 cups shino
  place 1 H1 2 H2 3 H6
  make 2 jars
  make 4 bowls slip
  make 3 teapots tenmoku
  stack
  forecast 10
  fire 10

Type help for commands, or guide for the craft.

It's spring of year 1. Purse: 100. 40 days left at the wheel.
Rent of 1000 is due after winter. With 5000 more, you'll buy the pottery.
Wanted by the ferryman: one oilspot teapot (tenmoku), for 78 extra.
Wanted by the doctor: one ember bottle (shino), for 58 extra.

$ dance
That isn't a command. Type help for the list.

$ make 0 cups
Write it like this: make 3 cups porcelain celadon
That will make pots (bare stoneware, unless you say).
Forms: cup bottle dish vase bowl teapot platter jar
Clays: earthenware stoneware porcelain
Coatings: bare slip amber shino tenmoku celadon

$ coat 1
Write it like this: coat 1 2 shino
That will change the coating of pots, by number.
Coatings: bare slip amber shino tenmoku celadon

$ place 1 P1
Write it like this: place 1 F2 2 K4 turned
That will set pots down, by their top left squares.
Squares run from A1 to O8. A turned pot has its rows and columns swapped.

$ fire 21
Write it like this: fire 10
That will burn 1 to 20 stacks of wood, and unload.

$ forecast lots
Write it like this: forecast 10
That will show the risks of 1 to 20 stacks (or: forecast).

$ help
make 3 cups porcelain celadon  make pots (bare stoneware, unless you say)
coat 1 2 shino                 change the coating of pots, by number
scrap 1 2                      scrap pots (only this season's give days back)
place 1 F2 2 K4 turned         set pots down, by their top left squares
stack                          have the apprentice load whatever is on the rack
lift 1 2                       take pots out of the kiln (or: lift all)
kiln                           see the shelves, and where flame would go
forecast 10                    show the risks of 1 to 20 stacks (or: forecast)
fire 10                        burn 1 to 20 stacks of wood, and unload
status                         see your purse, your rack and the orders
notebook                       see your successes (or: notebook 3, notebook jade)
repeat 3                       make and place the load of an earlier firing
guide                          read about forms, clays, coatings and fire
help                           see this list
quit                           stop playing (every move is saved)

A forecast with no amount compares them all. Forecasts sharpen as your
notebook fills: for a clay and coating that you've fired together, and for a
load that you fire again with the same wood.

$ guide
FORM     rows x columns  hands high  days  value
cup               1 x 1           1     1      8
bottle            1 x 1           2     2     18
dish              2 x 1           1     2     17
vase              1 x 1           3     3     28
bowl              2 x 2           1     3     30
teapot            2 x 1           2     4     38
platter           3 x 2           1     5     54
jar               2 x 2           3     6     64

CLAY         matures at  slumps above  cost a day  value
earthenware      1000°C        1170°C           1    75%
stoneware        1130°C        1310°C           2   100%
porcelain        1210°C        1340°C           5   140%

COATING  melts at  runs above  cost a day  temperament
bare            -           -           0  wants all the ash it can get
slip            -           -           1  reddens when hot and clean
amber      1040°C      1200°C           1  for earthenware, in cool spots
shino      1160°C      1390°C           2  the more ash the better
tenmoku    1180°C      1320°C           2  likes a dusting, or clean heat
celadon    1195°C      1335°C           3  must be sheltered

Wood is 15 coins a stack. Ten stacks bring the front of the kiln to about
1250°C, and a sheltered spot at the back to about 1100°C. The top shelf is a
little hotter, and the bottom one gets the most ash. Wood, clay and coatings
are paid for when you unload.

Rows A to E are the top shelf, F to J the middle and K to O the bottom, with
1, 2 and 3 hands of headroom. Column 1 is next to the fire. Write turned after
a square to swap a pot's rows and columns.

Flame runs straight until a pot turns it aside. Gaps aim it, it can't slip
between corners, and an open shelf steals it from a crowded one. A small pot
in front of a wide one can leave its shadow in the ash, which buyers love.

To shelter a pot, cover its whole face with pots that stand right against it
and don't stick out past its sides. Any other pot in front usually helps, but
may aim the flame at it instead.

A pot is dusted by 8 pinches of ash, and thick with it at 25. Thick ash is
only a crust below 1190°C. Each pinch makes a glaze melt and run one degree
sooner. Clay rings best just short of slumping. Buyers tire of a finish, so
vary your load.

To see what's in danger while you can still move it, type forecast 10. It
gives each pot's range of heat and ash with that wood, and the finishes that
it could get there. A pot is SAFE if all of them are fine, DOOMED if none is,
and otherwise RISKY. Dry isn't fine. Type forecast alone to compare amounts of
wood. Forecasts are free, and never wrong.

Forecasts sharpen as your notebook fills. Heat is given to within 50 degrees,
or 10 once you've fired that clay and coating together. Figures are exact once
you've fired the same forms on the same squares, throughout the kiln, with the
same wood. A fine finish is only "something new" until you've had it.

With an amount of wood, a forecast also points out each pot that could fill
one of this season's orders, once that finish is in your notebook.

A tenant owes 1000 coins of rent after winter. If you can't pay it, or end a
year in debt as the owner, you lose the pottery and your rack with it. You
start again as a tenant with 0 coins, and keep only your notebook.

$ status
It's spring of year 1. Purse: 100. 40 days left at the wheel.
Rent of 1000 is due after winter. With 5000 more, you'll buy the pottery.
Wanted by the ferryman: one oilspot teapot (tenmoku), for 78 extra.
Wanted by the doctor: one ember bottle (shino), for 58 extra.

$ quit
$ make cup
