# Reviews

## 2027-01-08, at 905df33

One bug, which only a game saved by an older version can meet, and one gap for the owner to decide.

### Bug: an older saved game can be left stuck for good

**Input.** Start a game with a version from before pots had an age (commit 106d28d), with
`--seed 1`. Type `make 8 platters`, which uses all 40 days, and quit. Open that file with today's
program, and type:

    scrap 1 2 3 4 5 6 7 8
    make cup
    fire 1

**The right answer.** Some move should still lead to the next season, since NOTES.md says that "a
player is never stuck". The owner did ask that these pots give no days back, but not that the game
could end there. Scrapping a season's work to start it afresh was free when this game was saved.

**What the program did.** It scraps the pots, saves, and only then says "Pots from an earlier season
give no days back. 0 days left at the wheel." `make cup` gets "There aren't enough days left for
that. A cup takes 1.", and `fire 1` gets "The kiln is empty, so no wood was burned." With no pots and
no days, nothing can be made or fired, so the season never ends. To play on, the player has to edit
the file, or start another game without this one's purse and notebook. It takes an older save with 0
days left, and scrapping every pot before the next firing.

### For the owner to decide

**A pot that will fill an order isn't pointed out if the finish is new.** This is the open question
in NOTES.md, and README.md mentions it. It brings back the missed chance that the ticket complains
of. With `--seed 1`, type `make cup`, `place 1 A1`, `fire 1`, `make 2 bowls slip`,
`place 1 B1 2 B3`, `forecast 12`. Bowl 2 is just "SAFE: something new", with no "Could fill" line.
Yet `fire 12` makes it the poet's scarlet bowl, for 70 extra. In the random games below, a quarter of
the lines that the ticket asks for were held back (87 of 347). In a game's first season, all are.

### What was tried, and held

- The 13 given cases, which the built program prints exactly.
- 40 random games of 30 seasons, with 13,374 pieces, against a separate model in Python that took
  only each piece's place, heat, ash and shadow from the program. It checked every line of
  `forecast N`, that amount's tally in `forecast`, each finish, price and bonus, and the purse through
  each year's end. 343 forecasts were exact. No pot could fill two orders at once, so that case rests
  on the given ones and the tests.
- A search for crowded shelves that break rule 4, on a copy of the flame model, with every footprint.
  The worst load let 52% of the ash through, and it's the one that the tests already have. A cover
  no wider than the face never added a whole degree or pinch.
- Odd input: huge, zero and signed numbers, capitals, commas, CR LF, bytes that aren't UTF-8, one pot
  named twice, and the program's own output piped back in.
- Saved games that were cut short, empty, edited to break a rule, reached through a link (also a
  dangling one), or replaced or removed during play. Four windows making pots in one file got just 40
  days' work between them.
- A notebook of 400 firings of 40 cups each, which is 4 MB. Playing it took 5 s. After that,
  `make`, `stack`, `forecast` and three notebook pages took under 0.1 s together.

## 2027-01-08, at 591a14a

A second look, where the review above didn't go. No new bug, and one small gap for the owner to
decide. The bug above is still there.

### For the owner to decide

**A big firing can't be repeated in one season, and the refusal doesn't say what's missing.** With
`--seed 1`, type `make 7 platters`, `make cup`, `place 8 A1`, `fire 1`, `make 6 cups`, `stack`,
`fire 10`. That load is 41 days' work, and its notebook page ends "To make and load it all again:
repeat 2". With all 40 days left, `repeat 2` gets only "There aren't enough days left for that. A cup
takes 1." Rule 9 of NOTES.md calls for the refusal, and the repeat works once a cup has been kept from
an earlier season. But the player isn't told that, or how many days the load needs.

### What was tried, and held

- 42,000 random moves in 60 games, against a separate model of the workshop in Python. It checked
  which moves are accepted, that a refused one leaves the file alone, each pot's number, age and
  place, the days left, the pots in the drawings, and the warnings. The games had pots trading
  places, 99 pots, walled-off shelves, choked loads, 692 repeats and 258 lost potteries.
- In those games, the "behind" words of 12,488 pieces, and the notebook's table and pages against
  what the firings had printed.
- `stack` never moved a placed pot, walled off a shelf, or left out a pot that still had a spot. It
  loaded all of a season's work in each of 1,500 mixes of forms.
- Games saved in mid-season by five earlier versions (440cb6d, 3bf57ae, 515fefb, 75c6f98, 382b663).
  They kept their records and orders, even with another `--seed`. All 360 of their firings had exact
  forecasts, and repeated with the same heat, ash and finishes.
- 2,000 loads that were mirrored and set in another order got the same heat, ash and shadows. Rule 4
  held for 5,000 pairs of pots with the other shelves partly filled, which the tests leave out.
- 200 games stopped at a random moment by KILL, TERM, INT or HUP lost no firing that had been printed.
  A save that met a file size limit was reported, with exit code 1 and the file as it was. Four
  windows that fired one load at once fired it just once.
- Other programs' JSON files, a folder, odd file names, the edges of `--seed`, a private file's
  permissions, a 10 MB line, and a terminal with Ctrl-C and Ctrl-D.
- README.md's example, and 25 years in one game, through renting, buying and then losing the pottery.
