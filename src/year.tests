import ./guide
import ./helpers { say }
import ./play { status }
import ./pottery { Pottery }

expect [0, 3, 4].map(done => date(done))
  == ["spring of year 1", "winter of year 1", "spring of year 2"]

test "each way that a year can end" {
  (was, reckoning, now) = each(
    (Finances { purse: 999 }, Reckoning.evicted, Finances { purse: 0 }),
    (Finances { purse: 1000 }, Reckoning.paid_rent, Finances { purse: 0 }),
    (Finances { purse: 5999 }, Reckoning.paid_rent, Finances { purse: 4999 }),
    (Finances { purse: 6000 }, Reckoning.bought, Finances { purse: 0, is_owner: true }),
    (Finances { purse: 0, is_owner: true }, Reckoning.kept, Finances { purse: 0, is_owner: true }),
    (Finances { purse: -1, is_owner: true }, Reckoning.evicted, Finances { purse: 0 }),
  )
  var finances = copy was
  expect finances.reckon() == reckoning and finances == now
}

test "the landlord comes after every fourth firing" {
  var pottery = Pottery(1)
  for firings in 1..=8 {
    reply = say(edit pottery, "make cup; place 1 A1; fire 10")
    expect reply.contains("The year is over") == (firings % 4 == 0)
  }

  expect status(pottery).starts_with("It's spring of year 3. Purse: 0.")
}

test "whoever loses the pottery starts again with just the notebook" {
  var pottery = Pottery(1)
  for _ in 0..3 { _ = say(edit pottery, "make cup; place 1 A1; fire 1") }
  reply = say(edit pottery, "make cup; make jar; place 1 A1; fire 1").replace("\n", " ")
  expect reply.contains("It's spring of year 2. Purse: 0. 40 days left at the wheel. Rent of")
  expect reply.contains(
    "THE POTTERY IS LOST. Your rack goes with it. You take your notebook to the next valley, "
      + "and start again with nothing."
  )
  expect say(edit pottery, "scrap 2") == "You have no pot 2."
  for number in 1..=4 {
    expect say(edit pottery, "notebook {number}").starts_with("Firing {number}, ")
  }
}

expect guide.craft().replace("\n", " ").contains("you lose the pottery and your rack with it")

test "the first try, repeated, about pays the rent, but doesn't get rich" {
  var pottery = Pottery(1)
  _ = say(edit pottery, guide.welcome().lines().filter(line => line.starts_with("  ")).join(";"))
  for _ in 0..3 { _ = say(edit pottery, "repeat 1; fire 10") }
  expect rent < pottery.notebook.sum(fired => fired.profit()) < 2 * rent
}

test "a well planned load buys the pottery in its second year" {
  var pottery = Pottery(1)
  _ = say(
    edit pottery,
    "make 2 platters porcelain; make platter porcelain shino; make teapot porcelain;"
      + "make platter porcelain tenmoku;"
      + "make jar porcelain; make jar porcelain shino; make vase slip;"
      + "place 1 C3 2 G2 3 H5 4 F1 5 B6 turned 6 M5 7 N3 8 O1; fire 12",
  )
  for _ in 0..7 { _ = say(edit pottery, "repeat 1; fire 12") }
  expect pottery.finances.is_owner
}
