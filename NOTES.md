# Notes

## Open questions
None.

## Rules that must always hold
1. My pots fit their shelves, and no two of them overlap.
2. If my load leaves no path to the chimney, I'm told so before any wood is spent. A load that has a path is never called choked.
3. A pot's finish follows from its clay, its coating, and the heat and ash that reached it, and from nothing else.
4. A pot shelters the one behind it from flame and ash, if that pot's whole face is covered. Its face is its side toward the fire, in every row that it stands in. Give or take a degree or a pinch of rounding:
   - With just two pots on a shelf, the one behind is cooler and gets less ash than it would alone, at any distance.
   - However crowded the kiln is, pots that stand right against my pot's whole face keep off at least a third of the ash that it would get with the shelf to itself.
   - If they also stick out to neither side of it, setting them there never brings it more heat or ash.
   - If both of its sides are covered too, by pots or the side of the shelf, no flame or ash reaches it at all. It gets only the heat that soaks in.
5. Every pot that I fire comes out with a description and a price, and my purse changes by just those prices, less the costs that I'm shown.
6. My notebook never loses a firing, and every firing in it, however old, still gives the same heat, ash and finishes when I repeat it.
7. A command that's refused changes nothing.
8. Losing the pottery never leaves me more coins or pots than keeping it would have.
9. The pots that I make in one season, less those of them that I scrap in it, never come to more than 40 days' work.
10. A forecast is never wrong. If I fire that load with that wood, each piece's heat and ash are within its ranges, and its finish is among its outcomes.
11. A forecast never names a fine finish that isn't in my notebook, with no exception. So a pot gets no "Could fill" line for an order of such a finish.
12. Asking for a forecast changes nothing in my game.
13. A pot is pointed out only for an order of this season that it could fill within its ranges.
14. The extra that a forecast shows is what the customer pays when that order is filled.
15. I'm never stuck. In any game that opens, whichever version saved it, some moves lead to the next season.
16. With no unfired pots, on the rack or in the kiln, I have all 40 days.
17. A repeat is refused for want of days only when the pots that it would have to make take more days than I have, and the refusal gives both numbers truly.

## Other rules that a player would notice
The game's `guide` gives the numbers for forms, clays, coatings and wood.

- A season has 40 days at the wheel, and ends with its firing. Unused days are lost, and unfired pots stay on the rack. Any pot can be scrapped, but only one made this season, by `make` or `repeat`, gives its days back. Coating, placing or lifting an older pot, or a `repeat` that takes it from the rack, doesn't make it new. A pot's age survives quitting.
- If a scrap takes the last pot, and would otherwise leave under 40 days, its reply says "With no pots left, you have the whole season again.", in place of any line about an earlier season's pots. A game that was saved with no pots and under 40 days opens with 40, with no message.
- Pots are numbered from 1 to 99, lowest free number first, so the workshop holds 99.
- Nothing is paid for until it's fired, and the purse may go below zero during a year, so a player can always afford to fire.
- After winter the rent is 1,000. A player with 5,000 left buys the pottery at once, and pays no more rent. One who ends the year in debt, owner or not, loses the pottery, starts again as a tenant with 0 coins and an empty rack, and keeps the whole notebook. Only a new game starts with 100.
- There's no luck in a firing: the same load and the same wood always give the same surfaces. Only the customers vary.
- A load is choked only if all three shelves are walled off. If just some are, the player is warned and may fire, and the flame goes through the others.
- Shelter is sure only where rule 4 says so. Any other pot in front may turn the flame onto the one behind it.
- Flame doesn't pass over a short pot, between two corners or from one shelf to another. A walled-off shelf gets only the heat that soaks in, and no ash.
- A piece is said to be "behind" the nearest pot in each of its rows, at any distance, and "partly behind" them if one of its rows has none.
- A piece's worth is its form's value, scaled by its clay, its finish, its ring (85% if less than 35°C past maturing, 125% if less than 35°C short of slumping) and, on a success, a neighbor's shadow (130%), and rounded up.
- A shadow is uneven ash on the face of a piece that's "behind" or "partly behind" another. Ash on its sides doesn't count. It changes the description and the price, but not the finish. A firing in the notebook keeps the shadows and prices that it was given.
- Each piece of a finish takes 6% off the next, counting this firing and the last, down to 40% of its worth. The price is rounded up. The best piece sells first, and of equals the one with the lowest number.
- Each season has two orders, which lapse when it ends. The best piece that matches gets the bonus, which is 40 more than its form's value. `--seed` picks the orders of a new game, and is ignored for a saved one.
- A success is any piece that's neither ruined nor dry. The notebook keeps the failures too. Its table gives a turned piece's place as "H1 turned".
- `stack` never moves a pot that's already placed, never walls off a shelf, and keeps pots from touching while it can.
- A forecast's range is the band that holds what the pot would really get. Heat bands are 50 degrees wide, or 10 if the notebook has any piece of that clay and coating together, and start at multiples of their width. Ash bands are 0-7, 8-24, 25-49, and so on by 25.
- A forecast gives exact figures if some firing in the notebook had the same wood and the same layout in the whole kiln. Layouts are compared pot for pot, by form and squares covered, so two dishes side by side aren't the same as two turned ones on the same four squares.
- A forecast's outcomes are just the finishes that the clay and coating get somewhere in the ranges shown, alphabetically. Dry and the ruins are always named, and a fine finish only if some piece in the notebook, of any clay, has had it. The rest are one "something new", which comes last. A pot is SAFE if all of them are fine, DOOMED if none is, and otherwise RISKY.
- In a forecast for one amount of wood, a pot gets a "Could fill" line under its verdict for each of this season's orders, as `status` lists them, that has its form and a finish that's named among its outcomes. That goes for a RISKY pot, for exact figures, and for each of several pots that could fill one order. The line is never wrapped.
- `forecast` alone gives the tally for each amount of wood at which some pot isn't doomed, or else says that no amount will do.
- In both forms of `forecast`, an empty kiln or a choked load gets just one line, and the warnings for walled-off shelves end any other reply, even "No amount of wood will do". Pots on the rack are left out. The whole notebook counts, even from before the pottery was lost.
- `repeat` needs an empty kiln. It takes matching pots from the rack, and makes the rest. If those take more days than are left, the refusal says so even when the workshop is short of room too. If they take over 40, it adds that some should be made a season ahead.
- The reason why a file isn't a saved game is plain text on one line, with no quotes around the whole of it. A field that it names is in quotes, as in `"load": is needed`.
- The game prints no prompt. The end of input is the same as `quit`. If a move can't be saved, the game says so and exits with 1.
