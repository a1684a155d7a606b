// What holds on every screen. Each screen has its own tests too.
import io
import ./examples { accept, add, paper_of, puzzle_text, with_divisions }
import ./judging { Judge, judge_at, judge_with_ann_and_bo, prizes_on, rows_of }
import ./keys { backspace, clear_field, ctrl_z, down, end_key, escape, right, up }
import ./paper { time_text }
import ./store { Store }

with Fs, Disk, FileInfo, FileControl = examples.disk_with_puzzle()

test "with room on the screen, both tables show any time and score in full" (
  times: [u32; 2],
  per_word: u32,
) {
  io.save("cup/puzzle.txt", "minutes: 0\npoints per word: {per_word}\nCAT")
  var judge = judge_at([add("Ann", "X", times[0]), add("Bo", "?", times[1])], size: (120, 24))
  (ann, bo) = (time_text(times[0]), time_text(times[1]))
  best = Int(per_word) + 150

  papers = rows_of(judge.press(""))
  expect papers[3].starts_with("Ann {ann} 0") and papers[4].starts_with("Bo {bo} 0–{best}")

  standings = rows_of(judge.press("4"))
  expect standings.any(row => row.ends_with("Ann {ann} 1 0"))
  expect standings.any(row => row.ends_with("Bo {bo} 0–1 0–{best}"))
}

test "w writes every solver's slip to a file" {
  var judge = judge_at([add("Ann", ".O."), add("Bo\x1b", ""), accept("COT")])
  expect judge.press("w").contains("Wrote 2 slips")

  slips = io.read_text("cup/slips.txt")
  expect slips.starts_with("Ann\n") and slips.contains("from 160 to 355.\n\n- - -")
  expect slips.contains("-\n\nBo\u{fffd}\n")

  Fs.free_bytes = 0
  expect judge.press("w").contains("The slips weren't written")
}

test "the judge is warned of slips that can't be checked" {
  var judge = judge_at([add("Ann", "")])
  _ = judge.press("w")
  Fs.denied = ["cup/slips.txt"]
  judge.app.remove_stale_slips()
  expect judge.press("").contains("Don't print slips.txt")
}

test "no keys or screen size make the view panic" (choices: List<u8>, columns: u8, rows: u8) {
  keys = [
    "\r",
    "\r",
    escape,
    down,
    up,
    right,
    end_key,
    "\t",
    backspace,
    "1",
    "2",
    "3",
    "4",
    "n",
    "x",
    "y",
    ctrl_z,
    "u",
    "a",
    "c",
    "e",
    "/",
    "?",
    "!",
    " ",
    "-",
    "nEve\r9\r",
    "d",
    "b",
    "2b",
    "e\r\r, r, seas\r",
    "e\r\r{clear_field}\r",
  ]

  if each(false, true) { io.save("cup/puzzle.txt", with_divisions) }
  var judge =
    judge_at([add("Ann", "?O?"), add("Bo", ".O."), accept("COG")], (Int(columns), Int(rows)))
  for choice in choices.first_items(60) { _ = judge.press(keys[choice % keys.size]) }
  expect Store.open("cup").desk.value == judge.app.store.desk.value
}

test "a change that may be in the file isn't called unsaved, and the next save clears it up" {
  var judge = judge_at([add("Ann", "")])

  // The third sync is the folder's, once the new file is in place.
  Fs.syncs_before_failure = 2
  expect judge.press(each("xy", ctrl_z)).contains("the disk is failing and may have kept")
  expect judge.papers() == [paper_of("")]

  Fs.syncs_before_failure = none
  _ = judge.press("4c")
  expect Store.open("cup").desk.papers.size == 1
}

// Opens a desk that was saved when spacing and invisible characters still told solvers apart.
fn judge_at_old_desk(second_name: Str) -> Judge {
  io.save(
    "cup/desk.json",
    `{"solution":["CAT#","ARE#","BEND","##SO"],"alternatives":[],"papers":[`
      + `{"solver":"Ann Lee","seconds":300,"marks":[]},`
      + `{"solver":"NAME","seconds":300,"marks":[]},`.replace("NAME", second_name)
      + `{"solver":"Bo","seconds":360,"marks":[]}],"has_every_paper":false}`,
  )
  judge_at([])
}

test "a desk that was saved with a solver twice, or with an invisible name, still works" {
  var judge = judge_at_old_desk(each("Ann  Lee", "Ann\u{200b} Lee", "\u{200b}", ` Ann\t Lee `))
  expect judge.scores() == ["480", "480", "455"]
  expect judge.press("nCy\r7\r\r").contains("Filed the paper of Cy.")

  _ = judge.press("{up}{up}e\r{clear_field}8\r")
  expect judge.scores() == ["480", "405", "455", "430"]
  expect judge.press("nAnn   Lee\r5\r").contains("That solver already has a paper.")
  expect judge.press("{escape}e{clear_field}Ann   Lee\r\r")
    .contains("That solver already has a paper.")

  _ = judge.press("{escape}\rx\r")
  expect judge.scores() == ["480", "210", "455", "430"]
  papers = judge.papers()
  expect judge.press("e{clear_field}Di\r\r").contains("Set Di at 8:00.")
  expect judge.press("{ctrl_z}xy").contains("Removed the paper of")
    and judge.scores() == ["480", "455", "430"]
  _ = judge.press(ctrl_z)
  expect judge_at([]).papers() == papers
}

const sample_puzzle: [u8] = embed "../sample/puzzle.txt"
const sample_desk: [u8] = embed "../sample/desk.json"

// These were written before there were divisions.
const sample_slips: [u8] = embed "../test/sample_slips.txt"

test "the sample desk has the same slips as ever, and adding a division changes none of its results" {
  io.save("cup/puzzle.txt", sample_puzzle)
  io.save("cup/desk.json", sample_desk)
  var before = judge_at([])
  _ = before.press("w")
  expect io.read("cup/slips.txt") == sample_slips

  io.save("cup/puzzle.txt", concat([sample_puzzle, "\ndivision Rookie: Gold, Silver"]))
  var after = judge_at([])
  (was, now) = (copy before.app.store.results, copy after.app.store.results)
  expect now.standings == was.standings
    and now.overall() == was.overall()
    and now.queue == was.queue
  expect prizes_on(after.press("4d"))[..3]
    == ["Rookie", "Gold    provisional  nobody", "Silver  provisional  nobody"]
}

test "the sample desk opens with nothing passed, and the queue that it had before" {
  io.save("cup/puzzle.txt", sample_puzzle)
  io.save("cup/desk.json", sample_desk)
  var judge = judge_at([])
  screen = judge.press("2a")
  expect screen.contains("Doubts (2)") and not screen.contains("passed")
  for index, row in ["Carys Pugh r3 c3", "Hana Novak r1 c6", "Gus Moreau r5 c5"] {
    expect rows_of(screen)[2 + index].starts_with(row)
  }
}

test "a name that's typed without n costs no paper" {
  var judge = judge_with_ann_and_bo()
  screen = judge.press("Paul Wu")
  expect judge.solvers() == ["Ann", "Bo"] and screen.contains("To undo, press Ctrl-Z.")
  _ = judge.press("Max Bryant{escape}")
  expect judge.solvers() == ["Ann", "Bo"] and judge.app.mode is :browsing
}

test "Ctrl-Z undoes on each of the four screens" {
  var judge = judge_with_ann_and_bo()
  _ = judge.press("xy{each(1..=4)}")
  expect judge.solvers() == ["Ann"]
  _ = judge.press(ctrl_z)
  expect judge.solvers() == ["Ann", "Bo"]
  expect judge.press(ctrl_z).contains("Undone: Filed the paper of Bo.")
}

test "each screen shows all of its key help" {
  if each(false, true) { io.save("cup/puzzle.txt", with_divisions) }
  var judge = judge_at([add("Ann", "?", 540), add("Bo", ""), add("Cy", ".O."), accept("CAB")])
  for keys in ["1", "2", "a", "3", down, "4", "c"] {
    help = rows_of(judge.press(keys))[23]
    expect help.ends_with("w slips ctrl+z undo q quit") and not help.contains("…")
  }
}

test "stray typing on any screen costs no paper, unless it has x and then y" (choices: List<u8>) {
  // The letters that are shortcuts come up most often.
  keys = "xxxyyyuuuY 1234abcdefghijklmnoprstvwzUX'-./"
  typed = choices.first_items(30).map(choice => "{Char(keys[choice % keys.size])}").join("")
  var judge = judge_with_ann_and_bo()
  _ = judge.press(typed.replace("xy", "xay"))
  expect judge.solvers() == ["Ann", "Bo"]
}

test "a passed doubt counts as an alternative's letter on a desk that was saved when it didn't" {
  io.save("cup/puzzle.txt", puzzle_text + "prizes: First")
  io.save(
    "cup/desk.json",
    `{"solution":["CAT#","ARE#","BEND","##SO"],"alternatives":[`
      + `{"entries":[{"square":0,"letter":"C"},{"square":1,"letter":"O"},{"square":2,"letter":"G"}]},`
      + `{"entries":[{"square":0,"letter":"C"},{"square":1,"letter":"A"},{"square":2,"letter":"B"}]}`
      + `],"papers":[{"solver":"Ann","seconds":300,"marks":[],"divisions":[]},`
      + `{"solver":"Flo","seconds":600,"marks":[[1,{"written":"O"}],[2,"passed"]],"divisions":[]},`
      + `{"solver":"Gus","seconds":660,"marks":[[2,"passed"]],"divisions":[]}`
      + `],"has_every_paper":false}`,
  )
  judge = judge_at([])
  expect judge.scores() == ["480", "355", "330"] and judge.winners() == [0]
}
