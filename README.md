# Four Firings a Year

A terminal game about a wood-fired pottery. Each pot shelters its neighbors from flame and ash, so
loading the kiln is how you decorate. Make pots, coat them, stack three shelves, choose your wood,
and see what comes out. There are 21 fine finishes to find, customers to please and a rent to pay.
Save enough, and the pottery is yours.

    stet build
    tmp/main               # saves each move in pottery.json, and goes on from there next time
    tmp/main other.json    # another game

Here are three cups with one glaze, which come out three ways:

    make 3 cups shino
    place 1 H1 2 H2 3 H6
    forecast 10
    fire 10

`place` draws the shelf from above, with the fire on the left and the flame's path in arrows:

          1   2   3   4   5   6   7   8    MIDDLE, 2 hands high
     F | >>  >>  >>  >>  >>  >>  >>  >> |  shino stoneware cup: 1 2 3
     G | >>> >>  >>  >>  >>  >>  >>  >> |
     H |[ 1][ 2]  .   .   > [ 3]  .   . |
     I | >>> >>  >>  >>  >>  >>  >>  >> |
     J | >>  >>  >>  >>  >>  >>  >>  >> |

`forecast` shows what's in danger, while you can still move it:

     1  shino stoneware cup at H1: 1250-1299°C, ash 25-49
        SAFE: something new
     2  shino stoneware cup at H2: 1200-1249°C, ash 0-7
        SAFE: something new
     3  shino stoneware cup at H6: 1150-1199°C, ash 8-24
        RISKY: dry, something new
    Wood 10: 2 safe, 1 risky, 0 doomed.

`fire` unloads the kiln:

     1  shino stoneware cup            SMOKE (glassy)            20 coins
        Soot is trapped under the gloss in silver-black veils.
        1264°C, ash 40, at H1, with nothing in front.

     2  shino stoneware cup            SNOW (pale)               12 coins
        Thick, soft white, pricked with tiny holes.
        1200°C, ash 4, at H2, behind cup 1.

     3  shino stoneware cup            EMBER (glassy)            17 coins
        Orange glows up through a crackled white skin.
        1180°C, ash 9, at H6, behind cup 2.

Three cups won't pay for the wood, so fill the kiln. `help` lists the commands, and `guide` explains
the clays and coatings. `notebook` shows the conditions behind each success, and `repeat` loads an
earlier firing again.

`scrap` gives days back only for a pot that was made this season. A game that was saved before pots
had an age still opens, and all of its unfired pots count as an earlier season's. With no pots
left, on the rack or in the kiln, you always have all 40 days.

## Forecasts

`forecast 10` gives each pot's range of heat and ash with 10 stacks, and every finish that it could
get in those ranges. A pot is SAFE if all of them are fine, DOOMED if none is, and otherwise RISKY.
Dry isn't fine. `forecast` alone gives just the tally, for each amount of wood at which some pot
isn't doomed. Forecasts are free and unlimited, and `fire` still fires doomed pots.

With an amount of wood, a pot that could fill one of this season's orders gets a further line, if it
has the form that was ordered and could get the finish within its ranges:

     2  slip stoneware bowl at B3: 1240-1249°C, ash 0-7
        SAFE: scarlet
        Could fill a poet's order: one scarlet bowl, for 70 extra.

Forecasts sharpen as your notebook fills:

- Heat is given to within 50 degrees at first, and to within 10 once you've fired that clay and
  coating together, in any form, even if the piece was ruined.
- Heat and ash are exact once you've fired the same forms on the same squares, throughout the kiln,
  with the same wood. Their clays and coatings don't matter.
- A fine finish is only "something new" until some piece of yours has had it. Until then, no pot is
  pointed out for an order of that finish, though it can still fill one.

## What's proved

- Pots in the kiln are within their shelf's edges and headroom, and no two share a square. The load
  accepts every pot that fits.
- A load counts as choked exactly when no chain of clear squares leads from the firebox to the
  chimney. A firing is refused, with nothing spent, exactly when the load is choked or empty.
- A firing yields one piece for each pot. The heat and ash recorded for it are what the flame model
  gives for that pot, in that load, with that wood. Its finish depends only on those, its clay and
  its coating. It's underfired or slumped exactly when that heat is outside its
  clay's range.
- In any load, a pot whose face and sides are all against other pots, or the side of the shelf, gets
  no ash, and only the heat that soaks in. One whose whole face is against other pots has no shadow,
  and nor has one with no pot in front of it.
- Each price is exactly the one that NOTES.md gives, from the piece's worth, the demand left by this
  firing and the last, and the season's orders. A ruined piece fetches nothing, and any other fetches
  something. Before any bonus, a piece fetches from 40% to 100% of its worth, and a better piece of a
  finish never has a larger discount than a worse one.
- A season has two orders, for different fine finishes. If any piece matches one, its bonus is paid
  for just one pot, which is the best that matches.
- A firing changes the purse by those prices, less wood, clay and coatings, and by the settlement
  that NOTES.md gives after every fourth firing. No other move changes the purse.
- Whoever loses the pottery is left a tenant with no coins and no pots, which is never more than
  anyone has who ends a year and keeps it. Any other firing leaves the rack as it was.
- The pots made in a season, less those of them that were scrapped, never come to more than 40 days'
  work. A firing starts a season of 40 days, which are spent or given back only as that season's pots
  come and go, or all given back when no pot is left. No move makes an older pot new.
- Every game that opens, and every game that's saved, has an unfired pot or all 40 days.
- Each firing is added to the notebook, and no move alters an earlier entry.
- Whatever a command saves has the purse and the notebook that were read from the file, or those
  after one firing by these rules.
- A `repeat` that's accepted sets the same forms, clays and coatings in the same places as the firing
  that it names. No two unfired pots share a number.
- A `repeat` that's accepted spends just the days of the pots that the rack lacks. With an empty kiln,
  it's refused for want of days exactly when those are more than are left. The refusal is given both
  numbers, and it's only tested that it prints them.
- A move that's refused leaves the pottery as it was.
- A forecast is never wrong. If its load is fired with its wood, each piece's heat and ash are within
  its ranges, and its finish is among its outcomes. A SAFE pot comes out fine, and a DOOMED one
  doesn't.
- A pot's outcomes and verdict come from just the finishes within its ranges. A fine finish is named
  only if the notebook has it.
- A pot is pointed out for one of this season's orders exactly when it has the right form, and the
  finish is both within its ranges and in the notebook.
- A piece that fills an order fetches that order's bonus on top of its usual price. If the finish was
  in the notebook, the forecast for that firing pointed it out.
- A command that's read as only looking, as `forecast` is, saves nothing.

The rules about forecasts are proved of how one is worked out. It's only tested that `forecast` works
it out from your kiln, your notebook and the wood that you typed, and then prints it faithfully, with
the order's bonus as the extra. How wide the ranges are is only tested too.

The proofs are about moves that finish. They take as given the rent, the pottery's price, and the
tables of sizes, days, values and costs. They also trust the short definitions of which squares a pot
covers, of being within the edges and headroom, and of two pots being alike.

## What's only tested

- The flame model: how much heat and ash reach a pot that isn't boxed in, and whether an open face
  with a pot somewhere in front of it has a shadow, which adds to the piece's worth.
- Shelter for such a pot, as rule 4 of NOTES.md words it. Two pots on a shelf are tried in every form
  and position, with the other shelves empty and with them walled off. On crowded shelves, every form
  is tried in every position, but only among a sample of neighbors.
- Which finish comes out within the clay's range, whether it's a fine one, dry, crusted or fused, and
  the numbers of that range. Each clay and coating is compared with a second copy of the limits, at
  every degree from 900°C to 1450°C and every pinch of ash up to 250.
- Which bands a forecast uses, when they narrow or become exact, and which amounts of wood `forecast`
  lists. Whole replies in drawn games are compared with a slow model that fires the load.
  A script times it on a full kiln with a notebook of over 400 firings.
- The wording and order of the "Could fill" lines. In games drawn to suit their orders, they're
  compared with that model, and the extra that's shown with what the firing then pays.
- What a pot's clay and coating cost.
- That every order can be filled, and that orders change with the season.
- That a repeated firing gives the same heat, ash and finishes, even from a notebook that the first
  version saved.
- That a pot's age survives quitting, and that older saved games open with their records as they were.
- That you're never stuck. After each move in drawn older games, a test plays on to the next season.
- That fair moves other than a firing are accepted, that no pot is lost on its way to the kiln, and
  that no move crashes or hangs.
- Reading commands, and that each makes the move that was typed, so that only `fire` fires the kiln.
- Everything that's printed, including the warning about a choked load.
- Starting a game, and reading and writing its file: through crashes and disk faults, and with two
  windows on one file. The file is checked each time it's read, and one that isn't a game is reported
  in one plain line (exit code 1) and left alone.
