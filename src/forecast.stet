// Words what can be told about a load before it's fired.
import ./drawing
import ./firing { Firing }
import ./flame { Wood }
import ./kiln { Load }
import ./outlook { Band, Outlook, foresee }
import ./prose

pub fn report(load: Load, wood: Wood, notebook: [Firing]) -> Text {
  match firing.unfit(load) {
    some(:empty) => "The kiln is empty.\n"
    some(:choked) => "{drawing.choked_warning}\n"
    none => pot_by_pot(load, wood, notebook) + drawing.draft_warning(load.pots)
  }
}

fn pot_by_pot(load: Load, wood: Wood, notebook: [Firing]) -> Text {
  outlooks = foresee(load, wood, notebook).sorted_by(ahead => ahead.placed.pot.number)
  outlooks.map(ahead => entry(ahead)).join("") + tally(outlooks, wood)
}

fn entry(ahead: Outlook) -> Text {
  pot = ahead.placed.pot
  var outcomes = ahead.named.map(finish => "{finish.name}").sorted()
  if ahead.may_be_new { outcomes.push("something new") }

  "{"{pot.number}".pad_start(2)}  {prose.kind(pot)} at {prose.position(ahead.placed)}: "
    + "{figures(ahead.heat)}°C, ash {figures(ahead.ash)}\n"
    + "    {ahead.verdict.name.upper_ascii()}: {outcomes.join(", ")}\n"
}

fn figures(band: Band) -> Text {
  if band.low == band.high { "{band.low}" } else { "{band.low}-{band.high}" }
}

fn tally(outlooks: [Outlook], wood: Wood) -> Text {
  counts = outlook.Verdict.all.map(verdict => {
    "{outlooks.count(ahead => ahead.verdict == verdict)} {verdict.name}"
  })

  "Wood {wood}: {counts.join(", ")}.\n"
}
