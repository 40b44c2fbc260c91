// Small pieces of wording that the screens share.
import unicode/wrapping
import ./kiln { Placed }
import ./pots { Pot }

const page_width = 78

// Wraps a paragraph, with a newline after each of its lines.
pub fn paragraph(text: Str, indent: Size = 0) -> Text {
  lines = wrapping.at_spaces(text, F64(page_width - indent), word => F64(word.char_count()))
  lines.map(line => "{" ".repeat(indent)}{line}\n").join("")
}

// Such as "celadon porcelain cup".
pub fn kind(pot: Pot) -> Text { "{pot.coating.name} {pot.clay.name} {pot.form.name}" }

// Such as "cup 3".
pub fn label(pot: Pot) -> Text { "{pot.form.name} {pot.number}" }

// Such as "H1" or "H1 turned", which is what `place` takes.
pub fn position(placed: Placed) -> Text {
  if placed.is_turned { "{placed.corner.name()} turned" } else { placed.corner.name() }
}

// Such as "a, b and c".
pub fn series(items: [Text]) -> Text {
  if items.size <= 1 { return items.join("") }
  "{items[..items.size - 1].join(", ")} and {items[items.size - 1]}"
}

// Lists pots with those of a kind together, as in "bare stoneware cup: 1 2".
pub fn pot_lines(pots: [Pot]) -> List<Text> {
  var numbers = Map<Text, List<Text>>()
  for pot in pots.sorted_by(pot => pot.number) {
    numbers.get_or_insert(kind(pot), []).push("{pot.number}")
  }

  numbers.map((name, alike) => "{name}: {alike.join(" ")}")
}

expect series([]) == "" and series(["a"]) == "a" and series(["a", "b", "c"]) == "a, b and c"
expect paragraph("word ".repeat(16), 2) == "  {"word ".repeat(14)}word\n  word\n"
