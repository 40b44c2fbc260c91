// Loading an earlier firing again.
import ./firing
import ./flame { Wood }
import ./helpers { load_of, say }
import ./kiln { Placed }
import ./models { missing_pots }
import ./pottery { Pottery }

test "repeating a firing gives the same pieces, whatever the season" (
  attempts: List<Placed>,
  wood: Wood,
) {
  var pottery = Pottery(1)
  for placed in load_of(attempts).pots {
    pot = pottery.make(placed.pot.form, placed.pot.clay, placed.pot.coating) catch _ { continue }
    pottery.place(pot.number, placed.corner, placed.is_turned)
  }

  if firing.unfit(pottery.load) is not none { return }
  _ = pottery.fire(wood)
  _ = say(edit pottery, "make cup; make jar; place 1 A1; fire 3")

  advice = say(edit pottery, "repeat 1")
  expect advice.contains("fire {wood}\n")
  _ = pottery.fire(wood)
  results = pottery.notebook.map(fired => {
    fired.sales.map(sale => (sale.piece.placed.corner, sale.piece.exposure, sale.piece.finish))
  })

  expect results[2] == results[0]
}

test "a repeat needs a firing, an empty kiln and the days" {
  var pottery = Pottery(1)
  expect say(edit pottery, "repeat 1") == "The notebook has no such firing."
  expect say(edit pottery, "repeat 72057594037927938") == "The notebook has no such firing."
  expect say(edit pottery, "notebook 1") == "The notebook has no such firing.\n"

  _ = say(edit pottery, "make 2 jars; place 1 K1 2 K3; fire 10; make 5 jars slip; place 1 K1")
  expect say(edit pottery, "repeat 1").starts_with("Empty the kiln")
  expect say(edit pottery, "lift all; repeat 1").starts_with("There aren't enough days")
  expect pottery.load.pots.is_empty() and pottery.days_left == 10
}

test "a repeat uses the rack first, so more than a season's work can be repeated" {
  var pottery = Pottery(1)
  for _ in 0..2 {
    _ = say(edit pottery, "make 7 platters; make cup; place 8 A1; fire 10")
    if pottery.notebook.size == 1 { _ = say(edit pottery, "make 4 bowls; stack; fire 10") }
  }

  expect pottery.notebook[1].load().sum(placed => placed.pot.form.days) > 40
  expect say(edit pottery, "repeat 2").contains("fire 10")
  expect pottery.rack.is_empty() and pottery.days_left == 28
}

const too_few_days = "There aren't enough days left for that.\n"
const a_season_ahead = "\nThat's more than a season's work, so make some of them a season ahead."

fn short_of(needed: Str, left: Int) -> Text {
  "{too_few_days}The pots that your rack lacks would take {needed}, and you have {left}."
}

test "a repeat of more than a season's work says to make some of it ahead" {
  var pottery = Pottery(1)
  _ = say(
    edit pottery,
    "make 7 platters; make cup; place 8 A1; fire 1; make 6 cups; stack; fire 10",
  )
  expect say(edit pottery, "repeat 2") == short_of("41 days", 40) + a_season_ahead
  expect say(edit pottery, "make cup; repeat 2") == short_of("40 days", 39)
  expect say(edit pottery, "make cup; place 2 A1; repeat 2")
    == "Empty the kiln first, with: lift all"
  expect say(edit pottery, "fire 1; repeat 2").ends_with("fire 10\n0 days left at the wheel.\n")
}

test "a repeat that's short of days counts just the pots that the rack lacks" {
  var pottery = Pottery(1)
  _ = say(edit pottery, "make 2 cups shino; make bowl; place 1 H1 2 H2 3 A1; fire 10")
  _ = say(edit pottery, "make cup shino; make cup; make bowl porcelain; make 7 platters")
  expect say(edit pottery, "repeat 1") == short_of("4 days", 0)
  expect say(edit pottery, "scrap 3; repeat 1") == short_of("4 days", 3)
  expect say(edit pottery, "make bowl; repeat 1") == short_of("1 day", 0)
  expect say(edit pottery, "make cup") == "There aren't enough days left for that. A cup takes 1."
  expect say(edit pottery, "coat 2 shino; repeat 1").ends_with("\n0 days left at the wheel.\n")
}

test "a repeat that's short of both days and room is told about the days" {
  var pottery = Pottery(1)
  _ = say(edit pottery, "make 2 jars; make 28 cups; place 1 K1 2 K3; fire 1")
  _ = say(edit pottery, "make 40 cups; place 1 A1; fire 1; make 32 cups")
  expect pottery.rack.size == 99
  expect say(edit pottery, "repeat 1") == short_of("12 days", 8)

  _ = say(edit pottery, "place 1 A1; fire 1; make cup")
  expect say(edit pottery, "repeat 1") == "The workshop holds only 99 pots. Fire or scrap some."
}

// There are few kinds, so that the rack often has some of those that a repeat wants.
data Kind { is_platter: Bool, is_porcelain: Bool, is_glazed: Bool }

// Makes as many of these as the days allow.
fn make_kinds(edit pottery: Pottery, kinds: [Kind]) {
  for kind in kinds {
    _ = pottery.make(
      if kind.is_platter { :platter } else { :dish },
      if kind.is_porcelain { :porcelain } else { :stoneware },
      if kind.is_glazed { :shino } else { :bare },
    ) catch _ {
      continue
    }
  }
}

test "with any days left, a repeat either spends what the rack lacks, or says how much that is" (
  first: List<Kind>,
  second: List<Kind>,
  kept: List<Kind>,
) {
  var pottery = Pottery(1)
  _ = say(edit pottery, "make cup; place 1 A1")
  make_kinds(edit pottery, first)
  _ = say(edit pottery, "fire 1; make cup")
  make_kinds(edit pottery, second)
  _ = say(edit pottery, "stack; fire 1; make cup; place 1 A1")
  make_kinds(edit pottery, kept)
  _ = say(edit pottery, "fire 1")

  needed = missing_pots(pottery.notebook[1].load(), pottery.rack).sum(pot => pot.form.days)
  for left in reverse 0..=40 {
    expect pottery.days_left == left
    var trial = copy pottery
    reply = say(edit trial, "repeat 2")
    if needed <= left {
      expect reply.contains("For the same finishes") and trial.days_left == left - needed
    } else {
      expect reply
        == short_of(if needed == 1 { "1 day" } else { "{needed} days" }, left)
          + if needed > 40 { a_season_ahead } else { "" }
      expect trial == pottery
    }

    _ = say(edit pottery, "make cup celadon")
  }
}
