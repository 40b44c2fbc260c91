# Four Firings a Year

This is a terminal game in which you run a wood-fired pottery. Each pot shelters its neighbors from
flame and ash, so loading the kiln is how you decorate. You make pots, coat them, stack three shelves,
choose your wood, and see what comes out. There are 21 fine finishes to find, customers to please and
a rent to pay. If you save enough, the pottery is yours.

## A first firing

Build the game, and start a new one:

    stet build
    tmp/main example.json --seed 1

Each move is saved in the file that you name, or in pottery.json if you name none, and the game goes
on from there next time. So to start afresh, name a file that isn't there yet. `--seed` picks the
customers of a new game, who are otherwise drawn at random, and is ignored for a saved one. Their
orders add to prices, so you need it to be sure of the prices below.

Type these lines to fire three cups with one glaze, which come out three ways:

    make 3 cups shino
    place 1 H1 2 H2 3 H6
    forecast 10
    fire 10

`place` draws the shelf from above, with the fire on the left and the flame's path in arrows:

          1   2   3   4   5   6   7   8    MIDDLE, 2 hands high
     F | >>  >>  >>  >>  >>  >>  >>  >> |  shino stoneware cup: 1 2 3
     G | >>> >>  >>  >>  >>  >>  >>  >> |
     H |[ 1][ 2]  .   .   > [ 3]  .   . |
     I | >>> >>  >>  >>  >>  >>  >>  >> |
     J | >>  >>  >>  >>  >>  >>  >>  >> |

`forecast` shows what's in danger, while you can still move it:

     1  shino stoneware cup at H1: 1250-1299°C, ash 25-49
        SAFE: something new
     2  shino stoneware cup at H2: 1200-1249°C, ash 0-7
        SAFE: something new
     3  shino stoneware cup at H6: 1150-1199°C, ash 8-24
        RISKY: dry, something new
    Wood 10: 2 safe, 1 risky, 0 doomed.

`fire` burns the 10 stacks of wood, and unloads the kiln:

     1  shino stoneware cup            SMOKE (glassy)            20 coins
        Soot is trapped under the gloss in silver-black veils.
        1264°C, ash 40, at H1, with nothing in front.

     2  shino stoneware cup            SNOW (pale)               12 coins
        Thick, soft white, pricked with tiny holes.
        1200°C, ash 4, at H2, behind cup 1.

     3  shino stoneware cup            EMBER (glassy)            17 coins
        Orange glows up through a crackled white skin.
        1180°C, ash 9, at H6, behind cup 2.

    Sales 49, less wood 150, less clay and coatings 12: a loss of 113.

Three cups won't pay for the wood, so next time fill the kiln. `help` lists the commands, and `guide`
explains the forms, clays, coatings and fire.

## Playing on

**Seasons.** A season gives you 40 days at the wheel, and ends with its firing. Each pot takes some
of those days to make. Unused days are lost, and unfired pots stay on the rack. You can `scrap` any
pot, but you get days back only for one that was made this season. With no pots left, on the rack or
in the kiln, you always have all 40 days.

**Finishes.** A finish is fine if it's neither ruined nor dry. There's no luck in a firing: the same
load and the same wood always give the same finishes. `notebook` shows the conditions behind each fine
finish that you've had, and `repeat` loads an earlier firing again.

**Orders.** Each season, two customers each offer a bonus for one form with one finish. `status` lists
their orders, which lapse when the season ends.

**The year.** You start as a tenant with 100 coins, and owe 1,000 in rent after each winter. If you
then have 5,000 left, you buy the pottery with it at once, and pay no more rent. If you end a year in
debt, even as the owner, you lose the pottery. You start again as a tenant with no coins and an empty
rack, and keep your whole notebook.

## Forecasts

`forecast 10` gives each pot's range of heat and ash with 10 stacks, and every finish that it could
get in those ranges. A pot is SAFE if all of them are fine, DOOMED if none is, and otherwise RISKY.
`forecast` alone gives just the tally, for each amount of wood at which some pot isn't doomed.
Forecasts are free and unlimited, and `fire` still fires doomed pots.

With an amount of wood, a pot that could fill one of this season's orders gets a further line, if it
has the form that was ordered and could get the finish within its ranges:

     2  slip stoneware bowl at B3: 1240-1249°C, ash 0-7
        SAFE: scarlet
        Could fill a poet's order: one scarlet bowl, for 70 extra.

Forecasts sharpen as your notebook fills:

- Heat is given to within 50 degrees at first, and to within 10 once you've fired that clay and
  coating together, in any form, even if the piece was ruined.
- Heat and ash are exact once you've fired the same forms on the same squares, throughout the kiln,
  with the same wood. Their clays and coatings don't matter.
- A fine finish is only "something new" until some piece of yours has had it. Until then, no pot is
  pointed out for an order of that finish, though it can still fill one.

## What's proved, and what's only tested

A rule that's proved holds in every game, and `stet prove` checks that. A rule that's only tested has
held in the games that `stet test --scripts` tries. NOTES.md has the finer points of the rules.

The proofs are about moves that finish. They take as given the rent, the price of the pottery and of
wood, the heat that soaks in, and the tables of sizes, days, values and costs. They also trust some
short definitions, such as which squares a pot covers, what's within a shelf's edges and headroom,
which pots are alike, and which finishes are fine.

### Loading the kiln

These rules are proved:

- Pots in the kiln are within their shelf's edges and headroom, and no two share a square. The kiln
  accepts every pot that fits, and no two unfired pots share a number.
- A load counts as choked exactly when no chain of clear squares leads from the firebox to the
  chimney. A firing is refused, with nothing spent, exactly when the load is choked or empty.

It's only tested that you're warned of a choked load, and that no pot is lost on its way to the kiln.

### Flame, shelter and finishes

These rules are proved:

- A firing yields one piece for each pot. The heat and ash recorded for it are what the flame model
  gives for that pot, in that load, with that wood.
- A piece's finish depends only on its heat, ash, clay and coating. It's underfired or slumped exactly
  when that heat is outside its clay's range.
- In any load, a pot whose face and sides are all against other pots, or the side of the shelf, gets
  no ash, and only the heat that soaks in. Its face is its side toward the fire.
- A pot has no shadow if its whole face is against other pots, or if no pot is in front of it.

The rest is only tested:

- Tests check how much heat and ash reach a pot that isn't boxed in, and whether an open face with a
  pot somewhere in front of it has a shadow, which adds to the piece's worth.
- They check shelter for such a pot, as rule 4 of NOTES.md words it. Two pots on a shelf are tried in
  every form and position, with the other shelves empty and with them walled off. On crowded shelves,
  every form is tried in every position, but only among a sample of neighbors.
- They check each clay's range, and which finish comes out within it. Each clay and coating is
  compared with a second copy of the limits, at every degree from 900°C to 1450°C and every pinch of
  ash up to 250.

### Money

These rules are proved:

- Each price is exactly the one that NOTES.md gives, from the piece's worth, the demand left by this
  firing and the last, and the season's orders. A ruined piece fetches nothing, and any other fetches
  something. Before any bonus, a piece fetches from 40% to 100% of its worth, and a better piece of a
  finish never has a larger discount than a worse one in the same firing.
- A season has two orders, for different fine finishes. If any piece matches one, its bonus is paid
  for just one pot, which is the best that matches.
- A firing changes the purse by those prices, less wood, clay and coatings. Every fourth firing also
  settles the year, as described above. No other move changes the purse.
- Whoever loses the pottery is left a tenant with no coins and no pots, which is never more than
  anyone has who ends a year and keeps it. Any other firing leaves the rack as it was.

It's only tested what a pot's clay and coating cost, that every order can be filled, and that orders
change with the season.

### Days at the wheel

These rules are proved:

- The pots made in a season, less those of them that were scrapped, never come to more than 40 days'
  work. No move makes an earlier season's pot count as this season's.
- A firing starts a season of 40 days, which are spent or given back only as that season's pots come
  and go, or all given back when no pot is left.
- Every game that opens, and every game that's saved, has an unfired pot or all 40 days.

It's only tested that you're never stuck. After each move in random games of the older saved format, a
test plays on to the next season.

### The notebook and repeats

These rules are proved:

- Each firing is added to the notebook, and no move alters an earlier entry.
- A `repeat` that's accepted sets the same forms, clays and coatings in the same places as the firing
  that it names.
- It spends just the days of the pots that the rack lacks. With an empty kiln, it's refused for want
  of days exactly when those are more than are left.

It's only tested that the refusal prints those two numbers, and that a repeated firing gives the same
heat, ash and finishes, even from a notebook that the game's first version saved.

### Trusting a forecast

These rules are proved of how a forecast is worked out:

- A forecast is never wrong. If its load is fired with its wood, each piece's heat and ash are within
  its ranges, and its finish is among its outcomes. A SAFE pot comes out fine, and a DOOMED one
  doesn't.
- A pot's outcomes and verdict come from just the finishes within its ranges. A fine finish is named
  only if the notebook has it.
- A pot is pointed out for one of this season's orders exactly when it has the right form, and the
  finish is both within its ranges and in the notebook.
- A piece that fills an order fetches that order's bonus on top of its usual price. If the finish was
  in the notebook, the forecast for that firing pointed it out.

The rest is only tested, by comparing whole replies in random games with a slow model that fires the
load:

- Tests check that `forecast` works from your kiln, your notebook and the wood that you typed, and
  prints what it finds.
- They check how wide the ranges are, when they narrow or become exact, and which amounts of wood are
  listed.
- They check the wording and order of the "Could fill" lines, and that the extra that's shown is what
  the firing then pays.

A script also times `forecast` on a full kiln, with a notebook of over 400 firings.

### Commands and your saved game

These rules are proved:

- A move that's refused leaves the pottery as it was.
- A command that's read as only looking, as `forecast` is, saves nothing.
- Whatever a command saves has the purse and the notebook that were read from the file, or those
  after one firing by these rules.

The rest is only tested:

- Tests check that each command makes the move that was typed, so that only `fire` fires the kiln,
  that fair moves other than a firing are accepted, and that no move crashes or hangs.
- They check what's printed, including the first firing on this page.
- They check that the game remembers which pots are this season's after you quit, and that games from
  older versions open with their records as they were.
- They start a game, and read and write its file, through crashes and disk faults, and with two
  windows on one file. The file is checked each time it's read, and one that isn't a game is reported
  in one plain line (exit code 1) and left alone.
