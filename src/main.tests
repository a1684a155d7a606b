// These tests run the real main on a simulated machine.
import extra/tui
import server/scenarios {
  HostProcess, becomes_true, power_loss, run_command, start_command, write_file,
}
import ./examples { puzzle_text }

fn with_puzzle(scene: fn()) {
  scenarios.run(main, autostart: false, files: [("cup/puzzle.txt", puzzle_text)], scene)
}

fn screen(desk: HostProcess) -> Text {
  var pane = tui.Pane.new(80, 24, 0)
  _ = pane.push(desk.terminal_output().bytes)
  pane.frame(0).text()
}

fn shows(desk: HostProcess, text: Str) -> Bool {
  becomes_true(1s, () => screen(desk).contains(text))
}

fn open_desk() -> HostProcess {
  desk = start_command("cup", has_terminal: true)
  expect shows(desk, "Warm-up")
  desk
}

test "q quits, and Ctrl-C isn't a success" with scenarios {
  with_puzzle(() => {
    (key, code) = each(("q", 0), ("\x03", 130))
    desk = open_desk()
    desk.type_text(key)
    expect desk.wait_for_exit(1s) == code
  })
}

test "only one judge has a desk open at a time" with scenarios {
  with_puzzle(() => {
    desks = [start_command("cup", has_terminal: true), start_command("cup", has_terminal: true)]
    refused = desks.filter(desk => desk.wait_for_exit(1s) == 1)
    expect refused.size == 1 and shows(refused[0], "open somewhere else")

    for desk in desks { desk.signal(:kill) }
    _ = open_desk()
  })
}

test "it says why it can't start" with scenarios {
  with_puzzle(() => {
    expect run_command("").exit_code == 2
    expect run_command("cup").stderr.contains("can't use the terminal")
    expect run_command("elsewhere").stderr.contains("no such file or folder")

    write_file("cup/puzzle.txt", "CAT")
    broken = run_command("cup")
    expect broken.exit_code == 1 and broken.stderr.contains("puzzle.txt: it needs a time limit")
  })
}

test "whatever fails, a paper that was shown as filed is kept" with scenarios {
  with_puzzle(() => {
    var filed = List<Text>()
    simulate(() => {
      desk = start_command("cup", has_terminal: true)
      if not shows(desk, "Warm-up") { return }

      for solver in ["Ann", "Bob"] {
        desk.type_text("n{solver}\r10\rx\r")
        if not shows(desk, "Filed the paper of {solver}") { return }
        filed.push(solver)
      }
    })

    power_loss()
    reopened = open_desk()
    for solver in filed {
      expect shows(reopened, "{solver}                 10:00       160")
    }
  })
}
