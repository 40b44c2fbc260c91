// These tests run the real main on a simulated machine.
import server/scenarios { check_all_or_nothing, read_file, run_command, start_command, write_file }
import ./command { Verb }
import ./helpers { older_game }
import ./pots { Pot }

fn with_game(scene: fn()) { scenarios.run(main, autostart: false, scene) }

// What a session prints, which has to end well.
fn session(input: [u8]) -> Text {
  ended = run_command("--seed 1", input: input)
  expect ended.exit_code == 0 and ended.stderr == ""
  ended.stdout
}

// In a transcript, the lines that begin with "$ " are typed, and the rest is all that's printed.
const transcripts = embed "transcripts/"

fn replay(name: Str) {
  (_, bytes) = transcripts.first_where(file => file.0 == "{name}.txt") else panic("no {name}")
  transcript = bytes.utf8() else panic("{name} isn't text")
  var typed = "", printed = ""
  for line in transcript.lines() {
    match line.strip_prefix("$ ") {
      some(words) => typed.add("{words}\n")
      none => printed.add("{line}\n")
    }
  }

  expect session(typed) == printed
}

test "a new game's replies are those of its transcript, word for word" with scenarios {
  name = each(
    "refused_placings",
    "refused_firings",
    "shadow_and_notebook",
    "full_workshop",
    "mistakes_help_and_guide",
  )
  with_game(() => replay(name))
}

test "each way that a year ends is told as in its transcript" with scenarios {
  (name, finances) = each(
    ("buying_the_pottery", `{"purse":6068,"is_owner":false}`),
    ("paying_the_rent", `{"purse":1068,"is_owner":false}`),
    ("owner_in_debt", `{"purse":68,"is_owner":true}`),
  )
  rest = `,"days_left":40,"rack":[],"load":{"pots":[]},"notebook":[]}`
  with_game(() => {
    write_file("pottery.json", `{"seed":1,"finances":` + finances + rest)
    replay(name)
  })
}

const readme: [u8] = embed "../README.md"

test "the README's first firing runs as shown" with scenarios {
  page = readme.utf8() else panic("it isn't text")
  (_, some(rest)) = page.cut_text("## A first firing") else panic("no such section")
  shown = rest.cut_text("\n## ").0.lines().filter_map(line => line.strip_prefix("    "))
  arguments = shown[1].strip_prefix("tmp/main ") else panic("the game isn't started")
  typed = shown[2..].filter(line => Verb.from_name(line.cut(' ').0) is not none)
  replies = shown[2 + typed.size..]
  with_game(() => {
    printed = run_command(arguments, input: typed.join("\n")).stdout
    expect not replies.is_empty() and printed.lines().filter(line => replies.has(line)) == replies
  })
}

test "the welcome's first try shows three finishes of one glaze, and makes a profit"
    with scenarios {
  with_game(() => {
    suggested = guide.welcome().lines().filter(line => line.starts_with("  "))
    printed = session(suggested.join("\n"))
    expect ["SMOKE", "SNOW", "EMBER"].all(finish => printed.contains(finish))
    expect printed.contains("  stack\n  forecast 10\n  fire 10\n")
    expect printed.contains("\nWood 10: ") and printed.contains("a profit of")
  })
}

test "nonsense is answered, and nothing is read after quit" with scenarios {
  with_game(() => {
    printed = session(concat([[0xff, '\n'], "\nfire lots\nquit\nmake cup\n"]))
    expect printed.contains("That isn't a command") and printed.contains("like this: fire 10")
    expect not printed.contains("Made")
  })
}

test "forecasts, good or bad, change nothing that's saved or printed later" with scenarios {
  with_game(() => {
    _ = session("make 3 cups shino\nplace 1 H1 2 H2 3 H6\n")
    saved = read_file("pottery.json") else panic("not saved")
    asked = session("forecast 10\nforecast\nforecast 21\n")
    expect asked.count("Wood 10: 2 safe") == 2 and asked.contains("like this: forecast 10\n")
    expect read_file("pottery.json") == saved

    (_, some(unasked)) = session("fire 10\n").cut_text("You burn") else panic("not fired")
    write_file("pottery.json", saved)
    expect session("forecast 10\nforecast\nfire 10\n").ends_with(unasked)
  })
}

const a_season = "make 3 cups shino\nmake jar\nplace 1 H1 2 H2 4 K1 turned\nfire 10\n"

test "a game goes on where it stopped, and another file is another game" with scenarios {
  with_game(() => {
    looks = "status\nkiln\nnotebook\nnotebook 1\n"
    first = session("{a_season}make bowl\nplace 1 A2\n{looks}")
    (_, some(seen_again)) = session(looks).cut_text("\n\nIt's") else panic("no status")
    expect seen_again.contains("summer") and first.contains(seen_again.last_bytes(2000))
    expect run_command("other.json").stdout.contains("It's spring of year 1")
  })
}

const no_days_back = "Pots from an earlier season give no days back.\n"

test "only this season's pots give their days back, with or without quitting" with scenarios {
  with_game(() => {
    moves = [
      "make 3 cups\nplace 1 A1\nfire 1\nmake jar\nmake bowl\n",
      "scrap 2\n",
      "scrap 3 4\n",
      "scrap 1\n",
    ]
    quits = each(false, true)
    printed = if quits {
      moves.map(move => session(move)).join("")
    } else {
      session(moves.join(""))
    }

    expect printed.contains("Made:\n  bare stoneware bowl: 4\n31 days left")
    expect printed.contains("Scrapped:\n  bare stoneware cup: 2\n{no_days_back}31 days left")
    expect printed.contains(
      "Scrapped:\n  bare stoneware cup: 3\n  bare stoneware bowl: 4\n{no_days_back}34 days left"
    )
    expect printed.contains("Scrapped:\n  bare stoneware jar: 1\n40 days left")
  })
}

const whole_season = "With no pots left, you have the whole season again.\n"

// A game from before pots had an age, whose 40 days all went on these platters.
fn eight_platters() -> Text {
  platter = Pot { number: 1, form: :platter, clay: :stoneware, coating: :bare }
  older_game(days_left: 0, racked: List.filled(8, platter))
}

test "an older game goes on after its last pot is scrapped" with scenarios {
  with_game(() => {
    write_file("pottery.json", eight_platters())
    printed = session("scrap 1 2 3 4 5 6 7 8\nmake cup\nplace 1 A1\nfire 1\n")
    expect printed.contains(
      "Scrapped:\n  bare stoneware platter: 1 2 3 4 5 6 7 8\n{whole_season}40 days left"
    )
    expect printed.contains("cup: 1\n39 days left") and printed.contains("It's summer of year 1")
  })
}

test "a game that was saved with no pots opens with 40 days, and the rest as it was"
    with scenarios {
  with_game(() => {
    _ = session("make cup\nmake platter\nplace 1 L5 2 M7\nfire 11\n")
    saved = read_file("pottery.json") else panic("not saved")
    moves = "notebook\nmake 8 platters\nmake cup\n"
    usual = session(moves)
    expect usual.contains("40 days left") and usual.contains("7 8\n0 days left")

    short = saved.replace(`"days_left":40`, `"days_left":` + each("0", "39"))
    expect short != saved
    write_file("pottery.json", short)
    expect session(moves) == usual

    write_file("pottery.json", short)
    _ = session("")
    expect read_file("pottery.json") == saved
  })
}

test "a file that isn't a game is left alone" with scenarios {
  with_game(() => {
    _ = session("{a_season}make cup\n")
    saved = read_file("pottery.json") else panic("not saved")
    other = each(
      "",
      "my diary",
      saved.replace(`"column":2`, `"column":1`),
      saved.replace(`"row":0`, `"row":4`),
      saved.replace(`"number":3`, `"number":1`),
      saved.replace(`"price":`, `"price":9000000000000000`),
      saved.replace(`"days_left":39`, `"days_left":40`),
    )
    write_file("pottery.json", other)
    ended = run_command("", input: "make cup\n")
    expect ended.exit_code == 1 and ended.stderr.contains("isn't a saved game")
    expect read_file("pottery.json") == other
  })
}

test "the reason why a file won't open is plain text on one line" with scenarios {
  with_game(() => {
    _ = session("{a_season}make cup\n")
    saved = read_file("pottery.json") else panic("not saved")
    (other, reason) = each(
      (eight_platters().replace(`"number":2`, `"number":1`), `breaks a rule on "rack" and "load"`),
      ("my diary", "must be JSON, but has a syntax error at byte 0"),
      (`{"seed":1}`, `"load": is needed`),
      (saved.replace(`"days_left":39`, `"days_left":41`), `"days_left": must be 0 to 40`),
      (saved.replace(`"row":0`, `"row":4`), "no game could have reached that state"),
      (
        saved.replace(`"seed"`, `"a \"name\"\non two\u001b lines":1,"seed"`),
        `"*": isn't known to this version of the program, so a newer one may have saved it`,
      ),
    )
    write_file("pottery.json", other)
    ended = run_command("", input: "status\n")
    expect ended.stderr == "four-firings: pottery.json isn't a saved game: {reason}\n"
    expect ended.exit_code == 1 and ended.stdout == "" and read_file("pottery.json") == other
  })
}

test "whatever fails, a firing is saved whole or not at all" with scenarios {
  with_game(() => {
    _ = session("make 2 cups\nstack\n")
    check_all_or_nothing("", input: "fire 10\n")
  })
}

test "two windows on one file lose none of each other's work" with scenarios {
  with_game(() => {
    windows = [start_command(""), start_command("")]
    for window in windows { window.type_text("make cup\n".repeat(5)) }
    for window in windows { window.close_input() }
    for window in windows { expect window.wait_for_exit(1m) == 0 }
    expect session("").contains("cup: 1 2 3 4 5 6 7 8 9 10\n")
  })
}
