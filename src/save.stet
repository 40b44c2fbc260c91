// Keeps the game in a file. Every command reads it afresh, and a change is saved before it's
// announced, so two windows on one file play the same game.
import io
import json
import ./firing { Firing }
import ./kiln { Load }
import ./pottery { Pottery, has_pots_or_all_days }

// The reason is a LogLine, since a Text would be quoted and escaped when it's reported.
pub data Unreadable { reason: LogLine }

fn decode(contents: [u8]) -> Pottery {
  claim if succeeds { has_pots_or_all_days(result) }

  var pottery = json.decode_saved<Pottery>(contents) catch e {
    fail Unreadable { reason: e.text() }
  }

  if not is_possible(pottery) {
    fail Unreadable { reason: "no game could have reached that state" }
  }

  pottery.restore_days_if_empty()
  pottery
}

// Checks a saved game for what its types don't rule out, since the file may have been edited.
fn is_possible(pottery: Pottery) -> Bool {
  is_modest(pottery.finances.purse) and pottery.notebook.all(fired => is_possible_firing(fired))
}

fn is_possible_firing(fired: Firing) -> Bool {
  var load = Load()
  for sale in fired.sales {
    if not (is_modest(sale.price) and 0 <= sale.demand_percent <= 100) { return false }
    load.set(sale.piece.placed) catch _ { return false }
  }

  load.pots.size == fired.sales.size
}

// No game comes near this much money, and sums of such amounts can't overflow.
fn is_modest(coins: Int) -> Bool { -(1 << 50) < coins < 1 << 50 }

fn encode(pottery: Pottery) -> List<u8> { json.encode(pottery).into_bytes() }

// Starts a game, unless the file is there already, and returns whether it did. An old game is
// saved again, in case its last session failed before it reached the disk.
pub fn begin(path: Path, seed: u32) -> Bool {
  var is_new = false
  io.update(path, contents => {
    is_new = contents is none
    encode(if contents is some(saved) { decode(saved) } else { Pottery(seed) })
  })

  is_new
}

pub fn load(path: Path) -> Pottery { decode(io.read(path)) }

// If `change` fails, the file is left as it was.
pub fn update<E>(path: Path, change: readonly fn(edit Pottery) -> Text fails E) -> Text {
  var reply = ""
  io.update(path, contents => {
    var pottery = decode(contents else fail io.error(path, :missing))
    reply = change(edit pottery)
    encode(pottery)
  })

  reply
}
