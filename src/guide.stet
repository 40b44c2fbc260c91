// The pages that teach the game. Their numbers come from the rules' own tables.
import unicode
import ./command { Verb }
import ./finish { ash_melts, dusted_ash, melt_of, thick_ash }
import ./firing { wood_price }
import ./outlook { narrow_degrees, wide_degrees }
import ./pots { Clay, Coating, Form }
import ./prose
import ./year { rent }

pub fn welcome() -> Text {
  "FOUR FIRINGS A YEAR\n\n"
    + prose.paragraph(
      "You have a wheel, a wood kiln and four firings a year to live on. Whatever stands nearest "
        + "the fire takes the flame and ash, and shelters what stands behind it. For a first try:"
    )
    + "\n  make 3 cups shino\n  place 1 H1 2 H2 3 H6\n"
    + "  make 2 jars\n  make 4 bowls slip\n  make 3 teapots tenmoku\n"
    + "  stack\n  forecast 10\n  fire 10\n\n"
    + "Type help for commands, or guide for the craft.\n"
}

pub fn help() -> Text {
  unicode.format_table(Verb.all.map(verb => ["{verb.usage}", "{verb.purpose}"]), [:left, :left])
    + "\n"
    + prose.paragraph(
      "A forecast with no amount compares them all. Forecasts sharpen as your notebook fills: for "
        + "a clay and coating that you've fired together, and for a load that you fire again "
        + "with the same wood."
    )
}

pub fn craft() -> Text { [forms(), clays(), coatings(), lore()].join("\n") }

fn forms() -> Text {
  var rows: List<List<Text>> = [["FORM", "rows x columns", "hands high", "days", "value"]]
  for form in Form.all {
    footprint = "{form.width} x {form.length}"
    rows.push([form.name, footprint, "{form.height}", "{form.days}", "{form.value}"])
  }

  unicode.format_table(rows, [:left, :right, :right, :right, :right])
}

fn clays() -> Text {
  var rows: List<List<Text>> = [["CLAY", "matures at", "slumps above", "cost a day", "value"]]
  for clay in Clay.all {
    rows.push([
      clay.name,
      "{clay.matures}°C",
      "{clay.slumps}°C",
      "{clay.cost}",
      "{clay.value_percent}%",
    ])
  }

  unicode.format_table(rows, [:left, :right, :right, :right, :right])
}

fn coatings() -> Text {
  var rows: List<List<Text>> = [["COATING", "melts at", "runs above", "cost a day", "temperament"]]
  for coating in Coating.all {
    melts = melt_of(coating).map(melt => "{melt.melts}°C") else "-"
    runs = melt_of(coating).map(melt => "{melt.runs}°C") else "-"
    rows.push([coating.name, melts, runs, "{coating.cost}", temperament(coating)])
  }

  unicode.format_table(rows, [:left, :right, :right, :right, :left])
}

table temperament(coating: Coating) -> Str {
  :bare    => "wants all the ash it can get"
  :slip    => "reddens when hot and clean"
  :amber   => "for earthenware, in cool spots"
  :shino   => "the more ash the better"
  :tenmoku => "likes a dusting, or clean heat"
  :celadon => "must be sheltered"
}

fn lore() -> Text {
  paragraphs: List<Text> = [
    "Wood is {wood_price} coins a stack. Ten stacks bring the front of the kiln to about 1250°C, and "
      + "a sheltered spot at the back to about 1100°C. The top shelf is a little hotter, and the "
      + "bottom one gets the most ash. Wood, clay and coatings are paid for when you unload.",
    "Rows A to E are the top shelf, F to J the middle and K to O the bottom, with 1, 2 and 3 hands of "
      + "headroom. Column 1 is next to the fire. Write turned after a square to swap a pot's rows and columns.",
    "Flame runs straight until a pot turns it aside. Gaps aim it, it can't slip between corners, and "
      + "an open shelf steals it from a crowded one. A small pot in front of a wide one can leave its "
      + "shadow in the ash, which buyers love.",
    "To shelter a pot, cover its whole face with pots that stand right against it and don't stick "
      + "out past its sides. Any other pot in front usually helps, but may aim the flame at it instead.",
    "A pot is dusted by {dusted_ash} pinches of ash, and thick with it at {thick_ash}. Thick ash is only "
      + "a crust below {ash_melts}°C. Each pinch makes a glaze melt and run one degree sooner. Clay "
      + "rings best just short of slumping. Buyers tire of a finish, so vary your load.",
    "To see what's in danger while you can still move it, type forecast 10. It gives each pot's "
      + "range of heat and ash with that wood, and the finishes that it could get there. A pot is SAFE "
      + "if all of them are fine, DOOMED if none is, and otherwise RISKY. Dry isn't fine. Type forecast "
      + "alone to compare amounts of wood. Forecasts are free, and never wrong.",
    "Forecasts sharpen as your notebook fills. Heat is given to within {wide_degrees} degrees, or {narrow_degrees} once "
      + "you've fired that clay and coating together. Figures are exact once you've fired the same forms "
      + "on the same squares, throughout the kiln, with the same wood. A fine finish is only "
      + "\"something new\" until you've had it.",
    "With an amount of wood, a forecast also points out each pot that could fill one of this season's "
      + "orders, once that finish is in your notebook.",
    "A tenant owes {rent} coins of rent after winter. If you can't pay it, or end a year in debt as "
      + "the owner, you lose the pottery and your rack with it. You start again as a tenant with 0 "
      + "coins, and keep only your notebook.",
  ]
  paragraphs.map(text => prose.paragraph(text)).join("\n")
}
