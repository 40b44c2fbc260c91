# Notes

## Open questions
None.

## Rules that must always hold
1. My pots fit their shelves, and no two of them overlap.
2. If my load leaves no path to the chimney on any shelf, I'm told so before any wood is spent. A load that has a path is never called choked. If just some shelves are walled off, I'm warned and may fire, and the flame goes through the others.
3. A pot's finish follows from its clay, its coating, and the heat and ash that reached it, and from nothing else.
4. A pot shelters the one behind it from flame and ash, if that pot's whole face is covered. Its face is its side toward the fire, in every row that it stands in. Shelter is sure in just these cases, give or take a degree or a pinch of rounding, and any other pot in front may turn the flame onto mine:
   - With just two pots on a shelf, the one behind is cooler and gets less ash than it would alone, at any distance.
   - However crowded the kiln is, pots that stand right against my pot's whole face keep off at least a third of the ash that it would get with the shelf to itself.
   - If they also stick out to neither side of it, setting them there never brings it more heat or ash.
   - If both of its sides are covered too, by pots or the side of the shelf, no flame or ash reaches it at all. It gets only the heat that soaks in.
5. Every pot that I fire comes out with a description and a price, and my purse changes by just those prices, less the costs that I'm shown.
6. My notebook never loses a firing, or any of its pieces, and each keeps the shadow and the price that it was given. Every firing in it, however old, still gives the same heat, ash and finishes when I repeat it.
7. A command that's refused changes nothing.
8. Losing the pottery never leaves me more coins or pots than keeping it would have.
9. I never get more than a season's work, and I'm never stuck. The pots that I make in one season, by `make` or `repeat`, less those of them that I scrap in it, never come to more than 40 days. In any game that opens, whichever version saved it, some moves lead to the next season.
   - Coating, placing or lifting an earlier season's pot, or a `repeat` that takes it from the rack, doesn't make it new. A pot's age survives quitting. In a game that was saved before pots had an age, every unfired pot is an earlier season's.
   - With no unfired pots I have all 40 days. A game that was saved with none and under 40 days opens with 40, with no message. If a scrap takes my last pot, and would otherwise leave under 40, its reply says "With no pots left, you have the whole season again.", in place of any line about an earlier season's pots.
10. A forecast is never wrong, spoils no surprise and changes nothing in my game. If I fire that load with that wood, each piece's heat and ash are within its ranges, and its finish is among its outcomes.
    - It never names a fine finish that isn't in my notebook, even for an order. The whole notebook counts, with pieces of any clay, and from before the pottery was lost.
    - It points out a pot only for an order of this season that it could fill within its ranges, and the extra that it shows is what the customer pays. Every such pot, even a RISKY one or one with exact figures, gets one unwrapped line under its verdict for each order whose finish it names, in the order of `status`.
    - A range is the band that holds what the pot would really get. Heat bands start at multiples of their width. Ash bands are 0-7, 8-24, 25-49, and so on by 25.
    - For exact figures, the wood and the layout come from one firing. Layouts are compared pot for pot, by form and squares covered, so two dishes side by side aren't the same as two turned ones on the same four squares.
    - Outcomes are listed alphabetically, with any "something new" once, at the end. Dry and the ruins are always named.
    - It leaves out the rack. An empty kiln or a choked load gets just one line. `forecast` alone says so if no amount of wood will do. The warnings for walled-off shelves end that reply, and any that has a tally.
11. A repeat needs an empty kiln, takes matching pots from the rack, and makes the rest. It's refused for want of days only when those take more days than I have, and the refusal gives both numbers truly, even if the workshop is short of room too. If they take over 40, it adds that some should be made a season ahead.

## Other rules that a player would notice
The game's `guide` gives the numbers for forms, clays, coatings and wood.

### The workshop and the kiln
- Pots are numbered from 1 to 99, lowest free number first, so the workshop holds 99.
- `stack` never moves a pot that's already placed, never walls off a shelf, and keeps pots from touching while it can.
- Flame doesn't pass over a short pot, between two corners or from one shelf to another. A walled-off shelf gets only the heat that soaks in, and no ash.
- A piece is said to be "behind" the nearest pot in each of its rows, at any distance, and "partly behind" them if one of its rows has none.
- A shadow is uneven ash on the face of a piece that's "behind" or "partly behind" another. Ash on its sides doesn't count. It changes the description and the price, but not the finish.

### Prices
- Nothing is paid for until it's fired, and the purse may go below zero during a year, so a player can always afford to fire.
- A piece's worth is its form's value, scaled by its clay, its finish, its ring (85% if less than 35°C past maturing, 125% if less than 35°C short of slumping) and, on a fine finish, a neighbor's shadow (130%), and rounded up.
- Each piece of a finish takes 6% off the next, counting this firing and the last, down to 40% of its worth. The price is rounded up. The best piece sells first, and of equals the one with the lowest number.
- An order's bonus is 40 more than its form's value.

### What's printed
- The game prints no prompt. The end of input is the same as `quit`. If a move can't be saved, the game says so and exits with 1.
- The notebook's table gives a turned piece's place as "H1 turned".
- The reason why a file isn't a saved game has no quotes around the whole of it. A field that it names is in quotes, as in `"load": is needed`.
