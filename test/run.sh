#!/bin/sh
# Plays the built program, $PROGRAM. It runs in an empty folder.
set -eu

expect_text() {
  grep -qF -- "$1" out || { echo "expected '$1', but got: $(cat out)"; exit 1; }
}

printf 'make 3 cups shino\nplace 1 H1 2 H2 3 F4\nfire 10\n' | "$PROGRAM" > out
expect_text 'SMOKE (glassy)'
expect_text 'SNOW (pale)'

"$PROGRAM" --help > out
expect_text usage

# The game was saved, and can be played for a century.
for season in $(seq 400); do
  printf 'make 40 cups shino\nstack\nfire 10\n'
done > century
printf 'notebook\nnotebook snow\nnotebook 401\n' >> century
"$PROGRAM" < century > out
expect_text 'Welcome back'
expect_text 'Firing 401, spring of year 101'

# With that notebook and a kiln as full as the apprentice can get it, a forecast takes under a
# second, even on a slow machine.
printf 'make 34 cups shino\nplace 1 A1\nfire 10\nmake 34 cups\nplace 1 A1\nfire 10\n' > hoard
printf 'make 33 cups tenmoku\nstack\nstatus\n' >> hoard
"$PROGRAM" < hoard > out
expect_text 'In the kiln: 96 pots'

yes forecast | head -n 10 | timeout 10 "$PROGRAM" > out
tally=$(grep '^Wood 10: ' out | sort -u)
echo 'forecast 10' | "$PROGRAM" > out
[ "$(grep -c '°C, ash' out)" = 96 ]
[ "$(grep '^Wood 10: ' out)" = "$tally" ]

# That load is too much to repeat in one season, and the refusal counts all of it.
printf 'fire 10\nrepeat 404\n' | timeout 10 "$PROGRAM" > out
expect_text 'The pots that your rack lacks would take 96 days, and you have 40.'
