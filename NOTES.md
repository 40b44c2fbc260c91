# Notes

## Open questions
SPEC.md is a short brief. These are the readings that were chosen, and the owner may want others.

- **Is there luck in a firing?** No. The same load and the same wood always give the same surfaces, or the notebook would be worth little. Only the customers vary.
- **What is a load with no path to the chimney?** One in which all three shelves are walled off, and it can't be fired. If only some are, the player is warned and may fire: the flame goes through the others.
- **Does the game end?** The brief gives no goal. There is a yearly rent that can close the pottery, and a price at which the player buys it.

## Rules that must always hold
1. My pots fit their shelves, and no two of them overlap.
2. If my load leaves no path to the chimney, I'm told so before any wood is spent. A load that has a path is never called choked.
3. A pot's finish follows from its clay, its coating, and the heat and ash that reached it, and from nothing else.
4. A pot shelters the one behind it from flame and ash.
5. Every pot that I fire comes out with a description and a price, and my purse changes by just those prices, less the costs that I'm shown.
6. My notebook never loses a firing, and what it records is enough to get the same finishes again.
7. A command that's refused changes nothing.
