import ./helpers { say, unfired, unfired_numbers }
import ./models { missing_pots }

test "a command that fails partway does nothing, and says why" {
  var pottery = Pottery(1)
  _ = say(edit pottery, "make 2 bowls; make vase; place 1 A1")
  was = copy pottery
  expect say(edit pottery, "make 6 jars")
    == "There aren't enough days left for that. A jar takes 6."
  expect say(edit pottery, "scrap 1 9") == "You have no pot 9."
  expect say(edit pottery, "place 1 F1 2 G2") == "At G2, bowl 2 would overlap bowl 1."
  expect say(edit pottery, "place 2 E1") == "At E1, bowl 2 would hang off the shelf."
  expect say(edit pottery, "place 3 F1")
    == "Your vase 3 is 3 hands high, and the middle shelf has room for 2."
  expect pottery == was
}

test "two pots can trade places" {
  var pottery = Pottery(1)
  _ = say(edit pottery, "make 2 cups; place 1 A1 2 A2; place 1 A2 2 A1")
  expect pottery.load.find(1)?.corner.column == 2 and pottery.load.find(2)?.corner.column == 1
}

test "a choked load is flagged as it's built, and again in place of firing" {
  var pottery = Pottery(1)
  _ = say(edit pottery, "make 3 platters; make 3 dishes; place 1 A1 4 D1 2 F1 5 I1 3 K1")
  expect say(edit pottery, "place 6 N1").contains("CHOKED")
  expect say(edit pottery, "status").contains("CHOKED")
  expect say(edit pottery, "fire 10").contains("CHOKED") and pottery.finances.purse == 100
  expect not say(edit pottery, "lift 6").contains("CHOKED")
  expect say(edit pottery, "fire 10").contains("Sales")
}

test "no pot is lost or doubled, and the purse moves by what the unloading says" (
  actions: List<Action>,
) {
  var pottery = Pottery(1)
  _ = say(edit pottery, "make 4 cups; make 2 bowls; place 1 A1 5 F2")
  for action in actions {
    was = copy pottery
    reply = act(edit pottery, action) catch _ { continue }
    added = match action {
      :make(batch) => batch.count
      :scrap(scrapped) => -scrapped.size
      :repeat(number) => missing_pots(was.notebook[number - 1].load(), was.rack).size
      :fire(_) if reply.contains("You can't pay what you owe") => -unfired(was).size
      :fire(_) => -was.load.pots.size
      else => 0
    }

    expect unfired(pottery).size == unfired(was).size + added
    expect Set.of(unfired_numbers(pottery)).size == unfired(pottery).size

    gain = pottery.finances.purse - was.finances.purse
    if action is :fire(_) and not reply.contains("The year is over") {
      expect reply.contains(if gain < 0 { "loss of {-gain}." } else { "profit of {gain}." })
    }
  }
}

expect explain_mistake(:misused(:make)).contains("\nClays: earthenware stoneware porcelain\n")
