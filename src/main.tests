// These tests run the real main on a simulated machine.
import server/scenarios { run_command }

fn with_game(scene: fn()) { scenarios.run(main, autostart: false, scene) }

// What a session prints, which has to end well.
fn session(input: [u8]) -> Text {
  ended = run_command("--seed 1", input: input)
  expect ended.exit_code == 0 and ended.stderr == ""
  ended.stdout
}

test "the welcome's first try shows three finishes of one glaze, and makes a profit"
    with scenarios {
  with_game(() => {
    suggested = guide.welcome().lines().filter(line => line.starts_with("  "))
    printed = session(suggested.join("\n"))
    expect ["SMOKE", "SNOW", "EMBER"].all(finish => printed.contains(finish))
    expect printed.contains("a profit of")
  })
}

test "nonsense is answered, and nothing is read after quit" with scenarios {
  with_game(() => {
    printed = session(concat([[0xff, '\n'], "\nfire lots\nquit\nmake cup\n"]))
    expect printed.contains("That isn't a command") and printed.contains("like this: fire 10")
    expect not printed.contains("Made")
  })
}
