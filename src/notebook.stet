// The notebook's pages, which show the conditions behind each fine finish.
import unicode
import ./drawing
import ./finish { Finish }
import ./firing { Firing }
import ./market { Piece }
import ./prose
import ./unloading
import ./year

// A piece, and the index of its firing in the notebook.
data Note { index: Size, piece: Piece }

// The best pieces come first. Worth is used in place of price, which also depends on the buyers.
fn notes_on(firings: [Firing], finish: Finish) -> List<Note> {
  var notes = List<Note>()
  for index, firing in firings {
    for sale in firing.sales {
      if sale.piece.finish == finish { notes.push(Note { index, piece: sale.piece }) }
    }
  }

  notes.sorted_by(note => -note.piece.worth())
}

// The best piece so far of each fine finish.
pub fn overview(firings: [Firing]) -> Text {
  if firings.is_empty() { return "The notebook is blank until your first firing.\n" }

  fine = Finish.all.filter(finish => finish.is_fine())
  best = fine.filter_map(finish => notes_on(firings, finish).first())
  "You've found {best.size} of the {fine.size} fine finishes, in {firings.size.with_noun("firing", "firings")}.\n"
    + (if best.is_empty() { "" } else { "\n{note_table(firings, best)}\n" })
    + "Name a finish or a firing's number for more, as in: notebook {firings.size}\n"
}

fn note_table(firings: [Firing], notes: [Note]) -> Text {
  var rows: List<List<Text>> = [["FINISH", "pot", "at", "heat", "ash", "wood", "firing"]]
  for note in notes {
    Piece { placed, exposure, finish } = note.piece
    rows.push([
      finish.name,
      prose.kind(placed.pot),
      prose.position(placed),
      "{exposure.heat}°C",
      "{exposure.ash}",
      "{firings[note.index].wood}",
      "{note.index + 1}",
    ])
  }

  unicode.format_table(rows, [:left, :left, :left, :right, :right, :right, :right])
}

// Every piece that has had this finish, good or bad.
pub fn finish_page(firings: [Firing], finish: Finish) -> Text {
  notes = notes_on(firings, finish)
  if notes.is_empty() { return "No piece has come out {finish.name} yet.\n" }

  var text = "{finish.name.upper_ascii()} ({finish.surface.name}). {finish.look}\n"
  for note in notes {
    firing = firings[note.index]
    text.add("\nFiring {note.index + 1}, wood {firing.wood}: {prose.kind(note.piece.placed.pot)}, ")
    text.add("worth {note.piece.worth()}\n")
    text.add(prose.paragraph(unloading.conditions(note.piece, firing.load()), 4))
  }

  text
}

pub fn firing_page(firing: Firing, index: Size) -> Text {
  "Firing {index + 1}, {year.date(index)}, with {firing.wood.with_noun("stack", "stacks")} of wood.\n\n"
    + drawing.whole_kiln(firing.load())
    + "\n"
    + unloading.report(firing)
    + "To make and load it all again: repeat {index + 1}\n"
}

// The fine finishes that the last firing gave for the first time.
pub fn discoveries(firings: [Firing]) -> List<Finish> {
  Finish.all.filter(finish => {
    notes = notes_on(firings, finish)
    finish.is_fine() and not notes.is_empty() and notes.all(note => note.index == firings.size - 1)
  })
}
