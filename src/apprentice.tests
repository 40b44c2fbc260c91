import ./command { Batch }
import ./helpers { say }
import ./pots { Form }
import ./pottery { Pottery }

test "the apprentice leaves your pots alone, and never walls off a shelf" (batches: List<Batch>) {
  var pottery = Pottery(1)
  _ = say(edit pottery, "make 4 cups; place 1 A2 2 B2 3 C2 4 D2")
  mine = copy pottery.load.pots
  for batch in batches {
    _ = pottery.make(batch.form, batch.clay, batch.coating) catch _ { continue }
  }

  _ = say(edit pottery, "stack")
  expect pottery.load.pots[..4] == mine
  expect Shelf.all.all(shelf => draft.draws(pottery.load.pots, shelf))
}

test "the apprentice fits a season's work, and leaves on the rack what has no place" {
  var pottery = Pottery(1)
  _ = say(edit pottery, "make 6 jars; make cup; place 7 A1; fire 1; make 6 jars; make 4 cups")
  _ = say(edit pottery, "stack")
  expect pottery.rack.map(pot => pot.form) == List.filled(6, Form.jar)
  expect pottery.load.pots.size == 10
}
