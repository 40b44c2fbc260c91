// Keeps the game in a file. Every command reads it afresh, and a change is saved before it's
// announced, so two windows on one file play the same game.
import io
import json
import ./pottery { Pottery, has_pots_or_all_days }

// The reason is a LogLine, since a Text would be quoted and escaped when it's reported.
pub data Unreadable { reason: LogLine }

fn decode(contents: [u8]) -> Pottery {
  claim if succeeds { has_pots_or_all_days(result) }

  var pottery = json.decode_saved<Pottery>(contents) catch e {
    fail Unreadable { reason: e.text() }
  }

  if not pottery.is_possible() {
    fail Unreadable { reason: "no game could have reached that state" }
  }

  pottery.restore_days_if_empty()
  pottery
}

fn encode(pottery: Pottery) -> List<u8> { json.encode(pottery).into_bytes() }

// Starts a game, unless the file is there already, and returns whether it did. An old game is
// saved again, in case its last session failed before it reached the disk.
pub fn begin(path: Path, seed: u32) -> Bool {
  var is_new = false
  io.update(path, contents => {
    is_new = contents is none
    encode(if contents is some(saved) { decode(saved) } else { Pottery(seed) })
  })

  is_new
}

pub fn load(path: Path) -> Pottery { decode(io.read(path)) }

// If `change` fails, the file is left as it was.
pub fn update<E>(path: Path, change: readonly fn(edit Pottery) -> Text fails E) -> Text {
  var reply = ""
  io.update(path, contents => {
    var pottery = decode(contents else fail io.error(path, :missing))
    reply = change(edit pottery)
    encode(pottery)
  })

  reply
}
