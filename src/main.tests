// These tests run the real main on a simulated machine.
import file_details
import sim
import extra/tui
import server/scenarios {
  HostProcess, becomes_true, main_host, power_loss, read_file, remove_file, run_command,
  start_command, write_file,
}
import ./examples { puzzle_text, with_divisions }
import ./judging { rows_of }
import ./keys { clear_field, ctrl_c, ctrl_z, escape }

const leave_full_screen = "\x1b[?1049l"

fn with_puzzle(scene: fn()) {
  scenarios.run(main, autostart: false, files: [("cup/puzzle.txt", puzzle_text)], scene)
}

fn screen(desk: HostProcess) -> Text {
  var pane = tui.Pane.new(80, 24, 0)
  _ = pane.push(desk.terminal_output().bytes)
  pane.frame(0).text()
}

fn shows(desk: HostProcess, text: Str) -> Bool {
  becomes_true(1s, () => screen(desk).contains(text))
}

// Only a test in which the desk may not open calls this directly.
fn start_desk(folder: Str = "cup") -> HostProcess { start_command(folder, has_terminal: true) }

// Opens the desk, and files a perfect paper at 5:00 for each solver.
fn open_desk(folder: Str = "cup", solvers: [Str] = []) -> HostProcess {
  desk = start_desk(folder)
  expect shows(desk, "Papers")
  for solver in solvers {
    desk.type_text("n{solver}\r5\r\r")
    expect shows(desk, "Filed the paper of {solver}.")
  }

  desk
}

fn stop(desk: HostProcess) {
  desk.signal(:kill)
  _ = desk.wait_for_exit(1s)
}

// Opens the desk, presses the keys and quits. Returns the slips that are then there to be printed.
fn slips_after(keys: Str) -> Text? {
  desk = open_desk()
  desk.type_text("{keys}q")
  expect desk.wait_for_exit(1s) == 0
  read_file("cup/slips.txt")
}

test "the desk opens under its puzzle's title" with scenarios {
  with_puzzle(() => { expect shows(open_desk(), "Warm-up") })
}

test "q quits, and Ctrl-C isn't a success" with scenarios {
  with_puzzle(() => {
    (key, code) = each(("q", 0), (ctrl_c, 130))
    desk = open_desk()
    desk.type_text(key)
    expect desk.wait_for_exit(1s) == code
  })
}

test "on a grid or in a dialog, Ctrl-Z neither undoes nor suspends" with scenarios {
  with_puzzle(() => {
    desk = open_desk()
    desk.type_text("nAnn\r10\r?\r")
    expect shows(desk, "Filed the paper of Ann.")

    (keys, title) = each(
      ("\rx", "Marking"),
      ("\rx{escape}", "Discard what"),
      ("nBo", "New paper"),
      ("e", "Name and time"),
      ("/A", "Find a solver"),
      ("2a\r", "Look at the paper"),
      ("3nb", "New alternative"),
      ("3nb\r", "Every paper is rescored"),
    )
    desk.type_text(keys)
    expect shows(desk, title)

    (before, saved) = (screen(desk), read_file("cup/desk.json"))
    desk.type_text(ctrl_z)
    scenarios.wait(1s)
    expect not desk.terminal_output().contains(leave_full_screen)
    expect screen(desk).lines()[..22] == before.lines()[..22]
    expect read_file("cup/desk.json") == saved
  })
}

test "only one judge has a desk open at a time" with scenarios {
  with_puzzle(() => {
    desks = [start_desk(), start_desk()]
    refused = desks.filter(desk => desk.wait_for_exit(1s) == 1)
    expect refused.size == 1 and shows(refused[0], "open somewhere else")

    for desk in desks { desk.signal(:kill) }
    _ = open_desk()
  })
}

test "it says why it can't start" with scenarios {
  with_puzzle(() => {
    expect run_command("").exit_code == 2
    expect run_command("cup").stderr.contains("can't use the terminal")
    expect run_command("elsewhere").stderr.contains("no such file or folder")

    write_file("cup/puzzle.txt", "CAT")
    broken = run_command("cup")
    expect broken.exit_code == 1 and broken.stderr.contains("puzzle.txt: it needs a time limit")
  })
}

test "a paper keeps its division across runs, and the desk won't open without it" with scenarios {
  with_puzzle(() => {
    write_file("cup/puzzle.txt", with_divisions)
    slips = slips_after("nDi\r8\rsen\r\rw")
    expect (slips else "").contains("Senior: place 1 of 1 marked so far.")

    write_file("cup/puzzle.txt", with_divisions.replace("division Senior: Cup", ""))
    refused = run_command("cup")
    expect refused.exit_code == 1 and refused.stderr.contains(`no division "Senior"`)

    write_file("cup/puzzle.txt", with_divisions)
    expect slips_after("") == slips
  })
}

test "slips by the old time limit are gone once the desk has rescored the papers" with scenarios {
  with_puzzle(() => {
    slips = slips_after("nAnn\r5\rx\rnBo\r14\r\r4cw")
    expect (slips else "").contains("285\n\nPlace 1 of 2.\nFirst: won")

    write_file("cup/puzzle.txt", puzzle_text.replace("15", "5"))
    reopened = open_desk()
    expect read_file("cup/slips.txt") is none
    expect shows(reopened, "slips.txt was out of date")

    reopened.type_text("4")
    expect shows(reopened, "First   settled      Bo")
  })
}

// What may happen to the folder between two runs.
type Edit = set(Setting, u8) | restore_backup

table Setting | label: Str {
  title       | "title"
  minutes     | "minutes"
  prizes      | "prizes"
  per_word    | "points per word"
  per_minute  | "points per minute"
  per_error   | "points per letter error"
  for_perfect | "points for a perfect grid"
}

test "after any edits between runs, opening keeps the slips just if w would write the same" (
  edits: [Edit?; 2],
) with scenarios {
  with_puzzle(() => {
    _ = slips_after("nAnn\r5\rx\r")
    backup = read_file("cup/desk.json") else panic("Ann is filed")
    written = slips_after("nBo\r14\r\r4cw")

    var lines: List<Text> = puzzle_text.lines().map(line => copy line)
    for each_edit in edits {
      match each_edit {
        some(:set(setting, value)) => {
          lines.retain(line => not line.starts_with(setting.label))
          lines.push("{setting.label}: {value}")
        }
        some(:restore_backup) => write_file("cup/desk.json", backup)
        none => {}
      }
    }

    write_file("cup/puzzle.txt", lines.join("\n"))
    kept = slips_after("")
    fresh = slips_after("w")
    expect fresh is not none and kept == if written == fresh { written } else { none }
  })
}

test "whatever fails, a paper that was shown as filed is kept" with scenarios {
  with_puzzle(() => {
    var filed = List<Text>()
    simulate(() => {
      desk = start_desk()
      if not shows(desk, "Warm-up") { return }

      for solver in ["Ann", "Bob"] {
        desk.type_text("n{solver}\r10\rx\r")
        if not shows(desk, "Filed the paper of {solver}") { return }
        filed.push(solver)
      }
    })

    power_loss()
    reopened = open_desk()
    for solver in filed {
      expect shows(reopened, "{solver}                     10:00   160")
    }
  })
}

// `notice` is what the desk says once `keys` have been saved, and `leaves` is the `summary` then.
data Step { keys: Text, notice: Text, leaves: Text }

const filing = Step { keys: "nAnn\r10\r?o\r", notice: "Filed the", leaves: "125–160; 0; 0/3" }

// Reads the one paper's score, the number of alternatives and the settled prizes from the screen.
fn summary(desk: HostProcess) -> Text {
  text = screen(desk)
  score = between(text, "10:00 ", "│")?.trim() else "no paper"
  "{score}; {between(text, "Answers (", ")") else ""}; {between(text, "Prizes (", ")") else ""}"
}

fn between(text: Str, start: Str, end: Str) -> Str? { (try text.cut_text(start).1).cut_text(end).0 }

// Returns the screen once the desk has answered the step's keys, or has crashed.
fn answer_to(desk: HostProcess, step: Step) -> Text {
  // The last is the terminal library's, for a panic that the simulation causes.
  answers: List<Text> = [step.notice, "Not saved", "may have kept", "A bug stopped"]
  desk.type_text(step.keys)
  expect becomes_true(20m, () => {
    text = screen(desk)
    desk.exit_code() is not none or answers.any(answer => text.contains(answer))
  })

  screen(desk)
}

// Takes the steps in order, with faults in the last. The desk has to reopen with a change that it
// showed as made, and without one that it said wasn't saved.
fn check_faults_in_last(steps: [Step]) {
  with_puzzle(() => {
    desk = open_desk()
    var before = "no paper; 0; 0/3"
    for step in steps[..steps.size - 1] {
      expect answer_to(desk, step).contains(step.notice)
      before = step.leaves
    }

    last = steps[steps.size - 1]
    answer = simulate(() => answer_to(desk, last))
    stop(desk)
    if each(false, true) { power_loss() }

    again = open_desk()
    reopened = summary(again)
    if answer.contains(last.notice) {
      expect reopened == last.leaves
    } else if answer.contains("Not saved") {
      expect reopened == before
    } else {
      // It crashed or panicked first, or said that it couldn't tell.
      expect reopened == before or reopened == last.leaves
    }

    // What the reopened desk shows is as safe as what was filed on it.
    stop(again)
    power_loss()
    expect summary(open_desk()) == reopened
  })
}

test "whatever fails, a paper is filed or corrected as the desk says" with scenarios {
  steps = [
    filing,
    // The new name tells the second filing's notice from the first's.
    Step { keys: "e{clear_field}Bo\r\r", notice: "Set Bo", leaves: filing.leaves },
    Step { keys: "\rc\r", notice: "Filed the paper of Bo", leaves: "160; 0; 0/3" },
  ]
  check_faults_in_last(steps[..each(1, 3)])
}

test "whatever fails, a paper is removed or brought back as the desk says" with scenarios {
  steps = [
    filing,
    Step { keys: "xy", notice: "Removed the", leaves: "no paper; 0; 0/3" },
    Step { keys: ctrl_z, notice: "Undone: Removed", leaves: filing.leaves },
  ]
  check_faults_in_last(steps[..each(2, 3)])
}

test "whatever fails, a ruling is made or undone as the desk says" with scenarios {
  steps = [
    filing,
    Step { keys: "2a\rc", notice: "Ruled C", leaves: "160; 0; 0/3" },
    Step { keys: ctrl_z, notice: "Undone: Ruled C", leaves: filing.leaves },
  ]
  check_faults_in_last(steps[..each(2, 3)])
}

test "whatever fails, doubts are passed or reopened as the desk says" with scenarios {
  steps = [
    filing,
    Step { keys: "2b", notice: "Passed 1 doubt", leaves: "160; 0; 0/3" },
    Step { keys: ctrl_z, notice: "Undone: Passed", leaves: filing.leaves },
  ]
  check_faults_in_last(steps[..each(2, 3)])
}

test "whatever fails, an alternative is accepted, withdrawn or undone as the desk says"
    with scenarios {
  steps = [
    filing,
    Step { keys: "3ncot\r", notice: "Accepted COT", leaves: "125–355; 1; 0/3" },
    Step { keys: "\rx", notice: "Withdrew COT", leaves: filing.leaves },
    Step { keys: "\r{ctrl_z}", notice: "Undone: Withdrew", leaves: "125–355; 1; 0/3" },
  ]
  check_faults_in_last(steps[..each(2, 3, 4)])
}

test "whatever fails, the entries are closed or reopened as the desk says" with scenarios {
  steps = [
    filing,
    Step { keys: "4c", notice: "Every paper is in", leaves: "125–160; 0; 3/3" },
    Step { keys: "o", notice: "More papers are", leaves: filing.leaves },
  ]
  check_faults_in_last(steps[..each(2, 3)])
}

// The rest of this file changes the folder behind an open desk's back.

const changed_outside = "the desk was changed from outside. Please quit and reopen it."

fn make_desk(folder: Str, solvers: [Str]) {
  write_file("{folder}/puzzle.txt", puzzle_text)
  stop(open_desk(folder, solvers))
}

// Returns the solvers that the desk reopens with.
fn solvers_on(folder: Str) -> List<Text> {
  desk = open_desk(folder)
  rows = screen(desk).lines().filter_map(line => between(line, "│", "5:00 ")).map(row => row.trim())
  stop(desk)
  rows.filter(row => not row.contains("│")).map(row => copy row)
}

fn is_refused(desk: HostProcess, keys: Str) -> Bool {
  // Any key clears the last notice.
  desk.type_text(".")
  expect becomes_true(1s, () => not screen(desk).contains(changed_outside))
  desk.type_text(keys)
  shows(desk, changed_outside)
}

fn every_file() -> Map<Text, List<u8>> { main_host().edit_disk(disk => copy disk.files) }

test "a desk whose folder is replaced leaves both folders alone" with scenarios {
  with_puzzle(() => {
    first = open_desk("cup", ["Ann"])
    main_host().run_function(() => io.rename("cup", "old"))
    write_file("cup/puzzle.txt", "minutes: 9\nAB\nCD")
    expect is_refused(first, "4c")
    expect main_host().run_function(() => io.list_names("cup")) == ["puzzle.txt"]

    second = open_desk("cup", ["Bo"])
    second.type_text("wq")
    expect second.wait_for_exit(1s) == 0 and read_file("cup/slips.txt") is not none

    files = every_file()
    for key in ["c", ctrl_z, "w"] { expect is_refused(first, key) and every_file() == files }

    stop(first)
    expect solvers_on("cup") == ["Bo"] and solvers_on("old") == ["Ann"]
  })
}

test "a paper that's refused while the folder is away can be filed once it's back" with scenarios {
  with_puzzle(() => {
    desk = open_desk("cup", ["Ann"])
    desk.type_text("nBo\r6\rx")
    expect shows(desk, "[X]")

    main_host().run_function(() => io.rename("cup", "away"))
    expect is_refused(desk, "\r")
    expect screen(desk).contains("Bo, 6:00") and screen(desk).contains("[X]")
    expect not main_host().run_function(() => io.exists("cup"))

    main_host().run_function(() => io.rename("away", "cup"))
    desk.type_text("\r")
    expect shows(desk, "Filed the paper of Bo.")

    stop(desk)
    rows = rows_of(screen(open_desk()))
    expect rows[3].starts_with("Ann 5:00 480") and rows[4].starts_with("Bo 6:00 260")
  })
}

test "saved papers that are copied in aren't written over" with scenarios {
  with_puzzle(() => {
    make_desk("other", ["Ann", "Bo"])
    desk = open_desk("cup", ["Ann"])
    write_file("cup/desk.json", read_file("other/desk.json") else panic("it has papers"))
    expect is_refused(desk, "nCy\r5\r\r")

    stop(desk)
    expect solvers_on("cup") == ["Ann", "Bo"]
  })
}

test "a desk doesn't follow its link to another desk" with scenarios {
  with_puzzle(() => {
    make_desk("other", ["Bo"])
    main_host().run_function(() => file_details.make_symlink("cup", "link"))
    desk = open_desk("link", ["Ann"])
    main_host().run_function(() => {
      io.remove("link")
      file_details.make_symlink("other", "link")
    })

    expect is_refused(desk, "nCy\r5\r\r")
    stop(desk)
    expect solvers_on("cup") == ["Ann"] and solvers_on("other") == ["Bo"]
  })
}

test "deleting the saved papers and editing the puzzle are harmless" with scenarios {
  with_puzzle(() => {
    desk = open_desk("cup", ["Ann"])
    remove_file("cup/desk.json")
    write_file("cup/puzzle.txt", puzzle_text.replace("Warm-up", "Final"))
    desk.type_text("nBo\r5\r\r")
    expect shows(desk, "Filed the paper of Bo.")

    stop(desk)
    expect solvers_on("cup") == ["Ann", "Bo"]
  })
}

test "papers that are copied in during a save are kept, until just before its rename"
    with scenarios {
  with_puzzle(() => {
    make_desk("other", ["Ann", "Bo"])
    copied = read_file("other/desk.json") else panic("it has papers")
    var lost = List<Int>(), operation = 1
    loop {
      remove_file("cup/desk.json")
      desk = open_desk("cup", ["Ann"])
      (_, copying) = sim.pause_at_file_operation(
        operation,
        1m,
        () => {
          desk.type_text("nCy\r5\r\r")
          expect becomes_true(1m, () => ["of Cy.", "Not "].any(end => screen(desk).contains(end)))
        },
        _ => write_file("cup/desk.json", copied),
      )

      stop(desk)
      if copying is none { break }
      if read_file("cup/desk.json") != copied { lost.push(operation) }
      operation += 1
    }

    // The last check comes once the new file is written and synced. The library's rename is the
    // fifth operation after it, which is the limit that README.md gives.
    expect lost.size <= 5 and operation > 10
  })
}
