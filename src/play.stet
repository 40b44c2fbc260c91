// Carries out a command, and words the reply.
import ./apprentice
import ./books { is_fired, keeps_books }
import ./command { Action, Batch, Mistake, Placing, Query, Verb }
import ./draft
import ./drawing
import ./finish { Finish }
import ./firing { Unfit }
import ./flame { Wood }
import ./forecast
import ./guide
import ./kiln { Misfit, Shelf }
import ./market
import ./notebook
import ./outlook
import ./pots { Clay, Coating, Form, Number, Pot, max_number }
import ./pottery { Pottery, Refusal, days_per_season, is_same_load }
import ./prose
import ./unloading
import ./year { Reckoning }

// Why an action wasn't carried out, in the player's words.
pub data Refused { reason: Text }

// An action on several pots is done for all of them or for none.
pub fn act(edit pottery: Pottery, action: Action) -> Text {
  claim if fails { identical(pottery, old pottery) }
  claim if action is not :fire(_) { keeps_books(old pottery, pottery) }
  claim if action is :fire(_) {
    succeeds == (draft.has_route(old pottery.load.pots) and not (old pottery.load.pots).is_empty())
  }

  claim if succeeds and action is :fire(wood) { is_fired(old pottery, pottery, wood) }
  claim if succeeds and action is :repeat(number) {
    pottery.notebook.get(number - 1) is some(fired)
      and is_same_load(pottery.load.pots, fired.load())
  }

  var trial = copy pottery
  reply = attempt(edit trial, action) catch e {
    reason = match e {
      Refusal(refusal) => explain_refusal(refusal)
      Misfit(misfit) => explain_misfit(misfit)
      Unfit(unfit) => explain_unfit(unfit)
    }

    fail Refused { reason }
  }

  pottery = trial
  reply
}

fn attempt(edit pottery: Pottery, action: Action) -> Text {
  match action {
    :make(batch) => make(edit pottery, batch)
    :coat(numbers, coating) => list("Coated", numbers.map(number => pottery.coat(number, coating)))
    :scrap(numbers) => scrap(edit pottery, numbers)
    :place(placings) => place(edit pottery, placings)
    :lift(numbers) => {
      list("On the rack", numbers.map(number => pottery.lift(number)))
        + drawing.draft_warning(pottery.load.pots)
    }
    :stack => stack(edit pottery)
    :lift_all => {
      for placed in copy pottery.load.pots { _ = pottery.lift(placed.pot.number) }
      list("On the rack", pottery.rack)
    }
    :fire(wood) => fire(edit pottery, wood)
    :repeat(number) => {
      wood = pottery.repeat(number - 1)
      drawing.whole_kiln(pottery.load.pots)
        + "\nFor the same finishes: fire {wood}\n"
        + days_left(pottery)
    }
  }
}

fn make(edit pottery: Pottery, batch: Batch) -> Text {
  var made = List<Pot>()
  for _ in 0..batch.count {
    made.push(pottery.make(batch.form, batch.clay, batch.coating))
  }

  list("Made", made) + days_left(pottery)
}

fn scrap(edit pottery: Pottery, numbers: [Number]) -> Text {
  scrapped = numbers.map(number => pottery.scrap(number))
  refunds = scrapped.map(gone => gone.refund)
  var text = list("Scrapped", scrapped.map(gone => gone.pot))
  if refunds.has(:whole_season) {
    text.add("With no pots left, you have the whole season again.\n")
  } else if refunds.has(:no_days) {
    text.add("Pots from an earlier season give no days back.\n")
  }

  text + days_left(pottery)
}

fn place(edit pottery: Pottery, placings: [Placing]) -> Text {
  // Lifting them all first lets pots trade places.
  for placing in placings { _ = pottery.lift(placing.number) }
  for placing in placings {
    pottery.place(placing.number, placing.corner, placing.is_turned)
  }

  touched = Shelf.all.filter(shelf => placings.any(placing => placing.corner.shelf == shelf))
  drawing.shelves(pottery.load.pots, touched)
}

fn stack(edit pottery: Pottery) -> Text {
  // Tall pots have the fewest places to go, and wide ones are the hardest to fit in late.
  waiting = pottery.rack.sorted_by(pot => (-pot.form.height, -pot.form.width * pot.form.length))
  for pot in waiting {
    spot = apprentice.find_spot(pottery.load, pot) else continue
    pottery.place(pot.number, spot.corner, spot.is_turned)
  }

  answer(pottery, :kiln)
}

fn fire(edit pottery: Pottery, wood: Wood) -> Text {
  unloaded = pottery.fire(wood)
  stacks = wood.with_noun("stack", "stacks")
  var text = "You burn {stacks} of wood, wait for the kiln to cool, and unbrick the door.\n\n"
  text.add("{unloading.report(unloaded.firing)}\n")

  found = notebook.discoveries(pottery.notebook).map(finish => "{finish.name}")
  if not found.is_empty() {
    text.add("{prose.paragraph("New in your notebook: {prose.series(found)}.")}\n")
  }

  if unloaded.reckoning is some(reckoning) {
    text.add("{prose.paragraph("The year is over. {tell_reckoning(reckoning)}")}\n")
  }

  text + status(pottery)
}

fn tell_reckoning(reckoning: Reckoning) -> Text {
  match reckoning {
    :paid_rent => "You count out {year.rent} coins of rent, and stay on for another."
    :bought => {
      "You pay the rent of {year.rent}, and then lay {year.purchase_price} more on the table. "
        + "THE POTTERY IS YOURS! Fire it for as long as you like, with no rent to pay."
    }
    :kept => "No landlord comes. You sweep the shelves of your own kiln."
    :evicted => {
      "You can't pay what you owe, and THE POTTERY IS LOST. Your rack goes with it. "
        + "You take your notebook to the next valley, and start again with nothing."
    }
  }
}

pub fn answer(pottery: Pottery, query: Query) -> Text {
  // A forecast looks at this season's orders, and no others.
  claim before outlook.Outlook.could_fill(_, orders) { orders == pottery.orders() }

  match query {
    :help => guide.help()
    :guide => guide.craft()
    :status => status(pottery)
    :forecast(wood) => forecast.report(pottery.load, wood, pottery.notebook, pottery.orders())
    :notebook => notebook.overview(pottery.notebook)
    :finish_page(finish) => notebook.finish_page(pottery.notebook, finish)
    :firing_page(number) => {
      firing = pottery.notebook.get(number - 1) else return "{explain_refusal(:no_such_firing)}\n"
      notebook.firing_page(firing, number - 1)
    }
    :kiln => drawing.whole_kiln(pottery.load.pots) + "\n" + list("On the rack", pottery.rack)
  }
}

pub fn status(pottery: Pottery) -> Text {
  var text = "It's {year.date(pottery.notebook.size)}. Purse: {pottery.finances.purse}. "
  text.add(days_left(pottery))
  if not pottery.finances.is_owner {
    text.add("Rent of {year.rent} is due after winter. ")
    text.add("With {year.purchase_price} more, you'll buy the pottery.\n")
  }

  for order in pottery.orders() {
    text.add("Wanted by {order.customer.title}: one {order.finish.name} {order.form.name} ")
    text.add("({finish.recipe(order.finish)}), for {order.bonus()} extra.\n")
  }

  text.add(tired_of(pottery.recent_finishes()))
  if not pottery.rack.is_empty() { text.add(list("On the rack", pottery.rack)) }
  if not pottery.load.pots.is_empty() {
    cost = pottery.load.pots.sum(placed => placed.pot.cost())
    text.add("In the kiln: {pottery.load.pots.size.with_noun("pot", "pots")}, ")
    text.add("whose clay and coatings will cost {cost}.\n")
    text.add(drawing.draft_warning(pottery.load.pots))
  }

  text
}

fn tired_of(recent: [Finish]) -> Text {
  seen = Finish.all.filter(finish => finish.surface != :ruined and recent.has(finish))
  if seen.is_empty() { return "" }

  discounts = seen.map(finish => {
    "{finish.name} {100 - market.demand_percent(recent.count(sold => sold == finish))}%"
  })

  prose.paragraph("After the last firing, buyers pay less for {prose.series(discounts)}.")
}

fn days_left(pottery: Pottery) -> Text {
  "{pottery.days_left.with_noun("day", "days")} left at the wheel.\n"
}

fn list(heading: Str, pots: [Pot]) -> Text {
  if pots.is_empty() { return "{heading}: nothing.\n" }
  "{heading}:\n" + prose.pot_lines(pots).map(line => prose.paragraph(line, 2)).join("")
}

pub fn explain_mistake(mistake: Mistake) -> Text {
  match mistake {
    :unknown_verb => "That isn't a command. Type help for the list."
    :misused(verb) => "Write it like this: {verb.usage}\nThat will {verb.purpose}.{choices(verb)}"
  }
}

// The words that a command takes, each kind on a new line.
fn choices(verb: Verb) -> Text {
  forms = "\nForms: {Form.all.map(form => form.name).join(" ")}"
  clays = "\nClays: {Clay.all.map(clay => clay.name).join(" ")}"
  coatings = "\nCoatings: {Coating.all.map(coating => coating.name).join(" ")}"
  match verb {
    :make => forms + clays + coatings
    :coat => coatings
    :place => "\nSquares run from A1 to O8. A turned pot has its rows and columns swapped."
    else => ""
  }
}

fn explain_refusal(refusal: Refusal) -> Text {
  match refusal {
    :no_such_pot(number) => "You have no pot {number}."
    :no_time(form) => "There aren't enough days left for that. A {form.name} takes {form.days}."
    :no_time_to_repeat(needed, left) => {
      var text =
        "There aren't enough days left for that.\nThe pots that your rack lacks would take "
      text.add("{needed.with_noun("day", "days")}, and you have {left}.")
      if needed > days_per_season {
        text.add("\nThat's more than a season's work, so make some of them a season ahead.")
      }

      text
    }
    :no_such_firing => "The notebook has no such firing."
    :kiln_in_use => "Empty the kiln first, with: lift all"
    :no_room => "The workshop holds only {max_number} pots. Fire or scrap some."
  }
}

fn explain_misfit(misfit: Misfit) -> Text {
  match misfit {
    :too_tall(placed) => {
      shelf = placed.corner.shelf
      "Your {prose.label(placed.pot)} is {placed.pot.form.height} hands high, "
        + "and the {shelf.name} shelf has room for {shelf.headroom}."
    }
    :overhangs(placed) =>
      "At {placed.corner.name()}, {prose.label(placed.pot)} would hang off the shelf."
    :collides(placed, other) => {
      "At {placed.corner.name()}, {prose.label(placed.pot)} would overlap {prose.label(other.pot)}."
    }
  }
}

table explain_unfit(unfit: Unfit) -> Text {
  :empty  => "The kiln is empty, so no wood was burned."
  :choked => "{drawing.choked_warning}\nNo wood was burned."
}
