// A season's days, and which scraps give them back. Older games are tried in save.tests.
import json
import random
import ./guide
import ./helpers { random_line, say, unfired_numbers }
import ./models { DayLedger }
import ./pots { Form }
import ./pottery { Pottery }

test "coating, lifting or repeating an older pot doesn't make it new" {
  var pottery = Pottery(1)
  reply = say(edit pottery, "make 3 cups; place 1 A1 2 C1; fire 1; repeat 1")
  expect unfired_numbers(pottery) == [3, 1] and reply.ends_with("\n39 days left at the wheel.\n")
  expect say(edit pottery, "coat 3 shino; lift 3; scrap 3")
    .ends_with("\n39 days left at the wheel.\n")
  expect say(edit pottery, "scrap 1").ends_with("cup: 1\n40 days left at the wheel.\n")
}

test "a last scrap that leaves 40 days anyway says nothing of the whole season" {
  var pottery = Pottery(1)
  expect say(edit pottery, "make 3 cups; place 1 A1; fire 1; make bowl; scrap 2; scrap 1 3")
    == "Scrapped:\n  bare stoneware bowl: 1\n  bare stoneware cup: 3\n"
      + "Pots from an earlier season give no days back.\n40 days left at the wheel.\n"
  expect say(edit pottery, "make jar; scrap 1")
    == "Scrapped:\n  bare stoneware jar: 1\n40 days left at the wheel.\n"
}

expect guide.help().contains("only this season's give days back")

// This player scraps and fires often, so that pots of several seasons mix and numbers are reused.
fn hoarders_line(edit rng: random.Rng, pottery: Pottery) -> Text {
  number = rng.choice(unfired_numbers(pottery)) else 1
  match rng.below(8) {
    0 | 1 => "make 2 {Form.all[rng.below(Form.all.size)].name}"
    2 => "scrap {number} {rng.choice(unfired_numbers(pottery)) else 1}"
    3 => "fire 12"
    4 => "repeat {max(pottery.notebook.size, 1)}"
    else => random_line(edit rng, pottery)
  }
}

test "the pots made in a season and not scrapped account for just the days that are gone" (
  seed: u32,
) {
  var rng = random.new(seed), pottery = Pottery(1), ledger = DayLedger {}
  for _ in 0..60 {
    was = copy pottery
    _ = say(edit pottery, hoarders_line(edit rng, was))
    pottery = json.decode_saved<Pottery>(json.encode(pottery))

    ledger.record_move(was, pottery)
    expect pottery.days_left == ledger.days_left()
  }
}
