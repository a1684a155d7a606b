// Desks that earlier versions saved still open, and still work.
import io
import ./examples { puzzle_text }
import ./judging { Judge, judge_at, prizes_on, rows_of }
import ./keys { clear_field, ctrl_z, escape, up }

with Fs, Disk, FileInfo, FileControl = examples.disk_with_puzzle()

const sample_puzzle: [u8] = embed "../sample/puzzle.txt"
const sample_desk: [u8] = embed "../sample/desk.json"

// These were written before there were divisions.
const sample_slips: [u8] = embed "../test/sample_slips.txt"

// Opens a desk that was saved when spacing and invisible characters still told solvers apart.
fn judge_at_old_desk(second_name: Str) -> Judge {
  io.save(
    "cup/desk.json",
    `{"solution":["CAT#","ARE#","BEND","##SO"],"alternatives":[],"papers":[`
      + `{"solver":"Ann Lee","seconds":300,"marks":[]},`
      + `{"solver":"NAME","seconds":300,"marks":[]},`.replace("NAME", second_name)
      + `{"solver":"Bo","seconds":360,"marks":[]}],"has_every_paper":false}`,
  )
  judge_at([])
}

test "the sample desk has the same slips as ever, and adding a division changes none of its results" {
  io.save("cup/puzzle.txt", sample_puzzle)
  io.save("cup/desk.json", sample_desk)
  var before = judge_at([])
  _ = before.press("w")
  expect io.read("cup/slips.txt") == sample_slips

  io.save("cup/puzzle.txt", concat([sample_puzzle, "\ndivision Rookie: Gold, Silver"]))
  var after = judge_at([])
  (was, now) = (copy before.app.store.results, copy after.app.store.results)
  expect now.standings == was.standings
    and now.overall() == was.overall()
    and now.queue == was.queue
  expect prizes_on(after.press("4d"))[..3]
    == ["Rookie", "Gold    provisional  nobody", "Silver  provisional  nobody"]
}

test "the sample desk opens with nothing passed, and the queue that it had before" {
  io.save("cup/puzzle.txt", sample_puzzle)
  io.save("cup/desk.json", sample_desk)
  var judge = judge_at([])
  screen = judge.press("2a")
  expect screen.contains("Doubts (2)") and not screen.contains("passed")
  for index, row in ["Carys Pugh r3 c3", "Hana Novak r1 c6", "Gus Moreau r5 c5"] {
    expect rows_of(screen)[2 + index].starts_with(row)
  }
}

test "a desk that was saved with a solver twice, or with an invisible name, still works" {
  var judge = judge_at_old_desk(each("Ann  Lee", "Ann\u{200b} Lee", "\u{200b}", ` Ann\t Lee `))
  expect judge.scores() == ["480", "480", "455"]
  expect judge.press("nCy\r7\r\r").contains("Filed the paper of Cy.")

  _ = judge.press("{up}{up}e\r{clear_field}8\r")
  expect judge.scores() == ["480", "405", "455", "430"]
  expect judge.press("nAnn   Lee\r5\r").contains("That solver already has a paper.")
  expect judge.press("{escape}e{clear_field}Ann   Lee\r\r")
    .contains("That solver already has a paper.")

  _ = judge.press("{escape}\rx\r")
  expect judge.scores() == ["480", "210", "455", "430"]
  papers = judge.papers()
  expect judge.press("e{clear_field}Di\r\r").contains("Set Di at 8:00.")
  expect judge.press("{ctrl_z}xy").contains("Removed the paper of")
    and judge.scores() == ["480", "455", "430"]
  _ = judge.press(ctrl_z)
  expect judge_at([]).papers() == papers
}

test "a passed doubt counts as an alternative's letter on a desk that was saved when it didn't" {
  io.save("cup/puzzle.txt", puzzle_text + "prizes: First")
  io.save(
    "cup/desk.json",
    `{"solution":["CAT#","ARE#","BEND","##SO"],"alternatives":[`
      + `{"entries":[{"square":0,"letter":"C"},{"square":1,"letter":"O"},{"square":2,"letter":"G"}]},`
      + `{"entries":[{"square":0,"letter":"C"},{"square":1,"letter":"A"},{"square":2,"letter":"B"}]}`
      + `],"papers":[{"solver":"Ann","seconds":300,"marks":[],"divisions":[]},`
      + `{"solver":"Flo","seconds":600,"marks":[[1,{"written":"O"}],[2,"passed"]],"divisions":[]},`
      + `{"solver":"Gus","seconds":660,"marks":[[2,"passed"]],"divisions":[]}`
      + `],"has_every_paper":false}`,
  )
  judge = judge_at([])
  expect judge.scores() == ["480", "355", "330"] and judge.winners() == [0]
}
