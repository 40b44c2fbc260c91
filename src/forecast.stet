// Words what can be told about a load before it's fired.
import ./drawing
import ./firing { Firing, Unfit }
import ./flame { Wood, max_wood }
import ./kiln { Load }
import ./orders { Order }
import ./outlook { Band, Outlook, foresee }
import ./prose

// With no amount of wood, it compares them all.
pub fn report(load: Load, wood: Wood?, notebook: [Firing], orders: [Order]) -> Text {
  if firing.unfit(load) is some(unfit) { return explain_unfit(unfit) }

  text = match wood {
    some(stacks) => pot_by_pot(load, stacks, notebook, orders)
    none => wood_by_wood(load, notebook)
  }

  text + drawing.draft_warning(load.pots)
}

table explain_unfit(unfit: Unfit) -> Text {
  :empty  => "The kiln is empty.\n"
  :choked => "{drawing.choked_warning}\n"
}

fn wood_by_wood(load: Load, notebook: [Firing]) -> Text {
  var text = ""
  for wood in 1..=max_wood {
    outlooks = foresee(load, wood, notebook)
    if outlooks.any(ahead => ahead.verdict != :doomed) { text.add(tally(outlooks, wood)) }
  }

  if text.is_empty() { "No amount of wood will do for this load.\n" } else { text }
}

fn pot_by_pot(load: Load, wood: Wood, notebook: [Firing], orders: [Order]) -> Text {
  outlooks = foresee(load, wood, notebook).sorted_by(ahead => ahead.placed.pot.number)
  outlooks.map(ahead => entry(ahead, orders)).join("") + tally(outlooks, wood)
}

fn entry(ahead: Outlook, orders: [Order]) -> Text {
  pot = ahead.placed.pot
  var outcomes = ahead.named.map(finish => "{finish.name}").sorted()
  if ahead.may_be_new { outcomes.push("something new") }

  "{"{pot.number}".pad_start(2)}  {prose.kind(pot)} at {prose.position(ahead.placed)}: "
    + "{figures(ahead.heat)}°C, ash {figures(ahead.ash)}\n"
    + "    {ahead.verdict.name.upper_ascii()}: {outcomes.join(", ")}\n"
    + ahead.could_fill(orders).map(order => order_line(order)).join("")
}

fn order_line(order: Order) -> Text {
  "    Could fill {order.customer.title}'s order: one {order.finish.name} {order.form.name}, "
    + "for {order.bonus()} extra.\n"
}

fn figures(band: Band) -> Text {
  if band.low == band.high { "{band.low}" } else { "{band.low}-{band.high}" }
}

fn tally(outlooks: [Outlook], wood: Wood) -> Text {
  counts = outlook.Verdict.all.map(verdict => {
    "{outlooks.count(ahead => ahead.verdict == verdict)} {verdict.name}"
  })

  "Wood {wood}: {counts.join(", ")}.\n"
}
