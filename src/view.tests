// What holds on every screen. Each screen has its own tests too.
import io
import ./examples { accept, add, paper_of, with_divisions }
import ./judging { judge_at, judge_with_ann_and_bo, rows_of }
import ./keys { backspace, clear_field, ctrl_z, down, end_key, escape, right, up }
import ./paper { time_text }
import ./store { Store }

with Fs, Disk, FileInfo, FileControl = examples.disk_with_puzzle()

test "each screen shows all of its key help" {
  if each(false, true) { io.save("cup/puzzle.txt", with_divisions) }
  var judge = judge_at([add("Ann", "?", 540), add("Bo", ""), add("Cy", ".O."), accept("CAB")])
  for keys in ["1", "2", "a", "3", down, "4", "c"] {
    help = rows_of(judge.press(keys))[23]
    expect help.ends_with("w slips ctrl+z undo q quit") and not help.contains("…")
  }
}

test "with room on the screen, both tables show any time and score in full" (
  times: [u32; 2],
  per_word: u32,
) {
  io.save("cup/puzzle.txt", "minutes: 0\npoints per word: {per_word}\nCAT")
  var judge = judge_at([add("Ann", "X", times[0]), add("Bo", "?", times[1])], size: (120, 24))
  (ann, bo) = (time_text(times[0]), time_text(times[1]))
  best = Int(per_word) + 150

  papers = rows_of(judge.press(""))
  expect papers[3].starts_with("Ann {ann} 0") and papers[4].starts_with("Bo {bo} 0–{best}")

  standings = rows_of(judge.press("4"))
  expect standings.any(row => row.ends_with("Ann {ann} 1 0"))
  expect standings.any(row => row.ends_with("Bo {bo} 0–1 0–{best}"))
}

test "Ctrl-Z undoes on each of the four screens" {
  var judge = judge_with_ann_and_bo()
  _ = judge.press("xy{each(1..=4)}")
  expect judge.solvers() == ["Ann"]
  _ = judge.press(ctrl_z)
  expect judge.solvers() == ["Ann", "Bo"]
  expect judge.press(ctrl_z).contains("Undone: Filed the paper of Bo.")
}

test "a name that's typed without n costs no paper" {
  var judge = judge_with_ann_and_bo()
  screen = judge.press("Paul Wu")
  expect judge.solvers() == ["Ann", "Bo"] and screen.contains("To undo, press Ctrl-Z.")
  _ = judge.press("Max Bryant{escape}")
  expect judge.solvers() == ["Ann", "Bo"] and judge.app.mode is :browsing
}

test "stray typing on any screen costs no paper, unless it has x and then y" (choices: List<u8>) {
  // The letters that are shortcuts come up most often.
  keys = "xxxyyyuuuY 1234abcdefghijklmnoprstvwzUX'-./"
  typed = choices.first_items(30).map(choice => "{Char(keys[choice % keys.size])}").join("")
  var judge = judge_with_ann_and_bo()
  _ = judge.press(typed.replace("xy", "xay"))
  expect judge.solvers() == ["Ann", "Bo"]
}

test "w writes every solver's slip to a file" {
  var judge = judge_at([add("Ann", ".O."), add("Bo\x1b", ""), accept("COT")])
  expect judge.press("w").contains("Wrote 2 slips")

  slips = io.read_text("cup/slips.txt")
  expect slips.starts_with("Ann\n") and slips.contains("from 160 to 355.\n\n- - -")
  expect slips.contains("-\n\nBo\u{fffd}\n")

  Fs.free_bytes = 0
  expect judge.press("w").contains("The slips weren't written")
}

test "the judge is warned of slips that can't be checked" {
  var judge = judge_at([add("Ann", "")])
  _ = judge.press("w")
  Fs.denied = ["cup/slips.txt"]
  judge.app.remove_stale_slips()
  expect judge.press("").contains("Don't print slips.txt")
}

test "a change that may be in the file isn't called unsaved, and the next save clears it up" {
  var judge = judge_at([add("Ann", "")])

  // The third sync is the folder's, once the new file is in place.
  Fs.syncs_before_failure = 2
  expect judge.press(each("xy", ctrl_z)).contains("the disk is failing and may have kept")
  expect judge.papers() == [paper_of("")]

  Fs.syncs_before_failure = none
  _ = judge.press("4c")
  expect Store.open("cup").desk.papers.size == 1
}

test "no keys or screen size make the view panic" (choices: List<u8>, columns: u8, rows: u8) {
  keys = [
    "\r",
    "\r",
    escape,
    down,
    up,
    right,
    end_key,
    "\t",
    backspace,
    "1",
    "2",
    "3",
    "4",
    "n",
    "x",
    "y",
    ctrl_z,
    "u",
    "a",
    "c",
    "e",
    "/",
    "?",
    "!",
    " ",
    "-",
    "nEve\r9\r",
    "d",
    "b",
    "2b",
    "e\r\r, r, seas\r",
    "e\r\r{clear_field}\r",
  ]

  if each(false, true) { io.save("cup/puzzle.txt", with_divisions) }
  var judge =
    judge_at([add("Ann", "?O?"), add("Bo", ".O."), accept("COG")], (Int(columns), Int(rows)))
  for choice in choices.first_items(60) { _ = judge.press(keys[choice % keys.size]) }
  expect Store.open("cup").desk.value == judge.app.store.desk.value
}
