// Draws the shelves from above, with the firebox on the left and the chimney on the right.
import ./draft
import ./flame { Flow, full_stream }
import ./kiln { Placed, Shelf, Square, last_column, row_count, row_letter }
import ./prose

const key = "Firebox on the left, chimney on the right. Flame: >>> fierce, >> steady,\n"
  + "> gentle, . faint, blank for none.\n"

pub fn whole_kiln(pots: [Placed]) -> Text { key + "\n" + shelves(pots, Shelf.all) }

// Draws these shelves, and flags any trouble with the draft in the whole kiln.
pub fn shelves(pots: [Placed], shown: [Shelf]) -> Text {
  flow = Flow(pots)
  shown.map(shelf => shelf_plan(pots, flow, shelf)).join("\n") + draft_warning(pots)
}

fn shelf_plan(pots: [Placed], flow: Flow, shelf: Shelf) -> Text {
  var lines: List<Text> = ["    "]
  for column in 1..=last_column { lines[0].add("  {column} ") }
  lines[0].add("   {shelf.name.upper_ascii()}, {shelf.headroom.with_noun("hand", "hands")} high")

  for row in 0..row_count {
    var line = " {row_letter(shelf, row)} |"
    for column in 1..=last_column { line.add(cell(pots, flow, Square { shelf, row, column })) }
    lines.push(line + "|")
  }

  // The list of pots goes beside the plan, and runs on below it if it's long.
  standing = pots.filter(placed => placed.corner.shelf == shelf).map(placed => placed.pot)
  margin = lines[1].size
  for i, entry in prose.pot_lines(standing) {
    lines.grow_to(i + 2, " ".repeat(margin))
    lines[i + 1].add("  {entry}")
  }

  lines.join("\n") + "\n"
}

fn cell(pots: [Placed], flow: Flow, square: Square) -> Text {
  if pots.first_where(placed => placed.covers(square)) is some(placed) {
    return "[{"{placed.pot.number}".pad_start(2)}]"
  }

  flame = flow.flame_at(square)
  if flame == 0 { "    " } else { flame_mark(100 * flame / full_stream) }
}

table flame_mark(percent: Int) -> Str {
  0..=24   => "  . "
  25..=59  => "  > "
  60..=109 => " >> "
  else     => " >>>"
}

pub const choked_warning = "CHOKED: no shelf leaves a path to the chimney. Lift a pot to open one."

pub fn draft_warning(pots: [Placed]) -> Text {
  if draft.is_choked(pots) { return "{choked_warning}\n" }

  Shelf.all
    .filter(shelf => not draft.draws(pots, shelf))
    .map(
      shelf => "Warning: the {shelf.name} shelf is walled off, so no flame or ash will reach it.\n"
    )
    .join("")
}
