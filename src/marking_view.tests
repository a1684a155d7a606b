// Typing in a paper: first its name, time and divisions, and then its squares.
import io
import ./examples { add, paper_of, with_divisions }
import ./judging { ann_lee_again, judge_at, judge_with_ann_lee, judge_with_divisions, prizes_on }
import ./keys { backspace, clear_field, ctrl_z, delete, down, escape, up }

with Fs, Disk, FileInfo, FileControl = examples.disk_with_puzzle()

test "a bad time or a second paper is refused before any marking" {
  var judge = judge_at([add("Ann", "")])
  expect judge.press("nann\r9:6\r").contains("Give the time taken")
  expect judge.press("{backspace}06\r").contains("already has a paper")
  expect judge.app.mode is :naming(_)
}

test "a time over the limit is pointed out" {
  var judge = judge_at([])
  expect judge.press("nAnn\r410\r").contains("Ann, 410:00 (over the limit)")
  expect judge.press("\re\r{clear_field}15\r").contains("Set Ann at 15:00.")
}

test "spacing or an invisible character doesn't get a solver a second prize" {
  var judge = judge_with_ann_lee()
  for name in ann_lee_again {
    for start in ["n", "{down}e{clear_field}"] {
      expect judge.press("{start}{name}\r{clear_field}5\r")
        .contains("That solver already has a paper.")
      _ = judge.press("{escape}{up}")
    }
  }

  expect judge.press("n\u{200b}\r5\r").contains("A paper needs a solver's name or number.")
  expect prizes_on(judge.press("{escape}4c"))[1..]
    == ["First   settled      Ann Lee", "Second  settled      Bo", "Third   settled      Cy"]
  expect judge.scores() == ["480", "455", "430"]
}

test "a solver's own name can be respaced, and a name with no space is another solver's" {
  var judge = judge_with_ann_lee()
  _ = judge.press("e{clear_field}Ann  Lee\r\rnAnnLee\r5\r\r")
  expect judge.solvers() == ["Ann  Lee", "Bo", "Cy", "AnnLee"]
}

test "a paper's divisions are typed after its time, and e shows them" {
  var judge = judge_with_divisions()
  expect judge.scores() == ["480", "455", "430", "405", "380"]
  expect judge.divisions() == ["Senior", "", "Rookie", "Rookie, Senior", "Rookie"]
  expect judge.press("/Di\re").contains("Divisions  Rookie, Senior ")
}

test "a puzzle with no divisions has no field for them" {
  var judge = judge_at([])
  screen = judge.press("nAnn\r10")
  expect screen.contains("Time    10") and not screen.contains("Divisions")
}

test "an unknown or unclear division is refused before any marking" {
  var judge = judge_with_divisions()
  (typed, reason) = each(
    ("se", `"se" fits 2 divisions.`),
    ("Rookie, Junior", `No division's name starts with "Junior".`),
  )
  papers = judge.papers()
  expect judge.press("{each("nFlo\r10\r", "e\r\r{clear_field}")}{typed}\r").contains(reason)
  expect judge.app.mode is :naming(_) and judge.papers() == papers
}

test "a division's whole name is taken though it's the start of another" {
  _ = judge_with_divisions()
  io.save("cup/puzzle.txt", with_divisions + "division Sea: Net")
  var judge = judge_at([])
  _ = judge.press("nFlo\r10\rsea\r\rnGus\r11\rseas\r\r")
  expect judge.divisions()[5..] == ["Sea", "Seaside"]
}

test "changing a paper's divisions is a correction like any other" {
  var judge = judge_with_divisions()
  expect judge.press("we\r\r, seas\r").contains("Set Ann at 5:00. Divisions: Senior, Seaside.")
  expect not io.exists("cup/slips.txt") and judge.app.store.desk.has_every_paper
  expect judge_at([]).divisions()[0] == "Senior, Seaside"

  expect judge.press("e\r\r{clear_field}\r").contains("Set Ann at 5:00. Divisions: none.")
  _ = judge.press("{ctrl_z}{ctrl_z}")
  expect judge_at([]).divisions()[0] == "Senior"
}

test "other corrections leave a paper in its divisions" {
  var judge = judge_with_divisions()
  expect not judge.press("\rx\ree\r{clear_field}4\r\r").contains("Divisions")
  expect judge.papers()[0] == Paper { ..paper_of("X", 240, "Anne"), divisions: ["Senior"] }
}

// The rest of this file is about the paper's grid.

test "a judge types only the squares that differ" {
  var judge = judge_at([])
  screen = judge.press("nAnn\r10\rcx?5 ")
  expect screen.contains(" C  [X] [?]") and screen.contains("3 of 8 words")
  expect judge.papers().is_empty()

  expect judge.press("\r").contains("Filed the paper of Ann.")
  expect judge.papers() == [paper_of(".X?. .... _...")]
}

test "a grid opens with its accent stored apart, and is the same grid with it joined" {
  io.save("cup/puzzle.txt", "minutes: 5\nCAFE\u{301}")
  var judge = judge_at([])
  expect judge.app.store.desk.key.puzzle.grid.letters.size == 4
  _ = judge.press("nAnn\r5\rcaf\u{e9}\rnBo\r5\rcafe\r")
  expect judge.scores() == ["160", "0"]

  io.save("cup/puzzle.txt", "minutes: 5\nCAF\u{c9}")
  expect judge_at([]).scores() == ["160", "0"]
}

test "typing past a word's end overwrites its last square, and Backspace takes that back" {
  var judge = judge_at([])
  _ = judge.press("nAnn\r5\rcotore\rnBo\r6\rcotore{backspace.repeat(3)}\r")
  expect judge.papers() == [paper_of(".OE", 300), paper_of(".O.", 360, "Bo")]
  expect judge.scores() == ["250", "260"]
}

test "Backspace takes back a mistyped letter, and not the doubt after it" {
  var judge = judge_at([add("Ann", ".?")])
  _ = judge.press("\rq{backspace}\r")
  expect judge.papers() == [paper_of(".?")]
}

test "Backspace after a word's last letter keeps the error before it" {
  var judge = judge_at([])
  _ = judge.press("nAnn\r10\rcot{backspace}\r")
  expect judge.papers() == [paper_of(".O.")]
}

test "Backspace brings back the doubts that were typed over, and only Delete clears one" {
  var judge = judge_at([])
  _ = judge.press("nAnn\r5\r??\rnBo\r6\r\r4c1{up}")
  for keys in ["xy" + backspace.repeat(3), "-{backspace}"] {
    expect judge.press("1\r{keys}\r").contains("Filed the paper of Ann.")
    expect judge.papers()[0] == paper_of("??", 300) and judge.scores()[0] == "250–480"
    expect prizes_on(judge.press("4"))[1] == "First   in doubt     between Bo and Ann"
  }

  _ = judge.press("1\r{delete}\r")
  expect judge.papers()[0] == paper_of(".?", 300) and judge.scores()[0] == "285–480"
}

test "Backspace brings back a doubt at the end of a word, and a ruling" {
  var judge = judge_at([])
  _ = judge.press("nCy\r7\rca?t{backspace}\r")
  expect judge.papers() == [paper_of("..?", 420, "Cy")] and judge.scores() == ["235–430"]

  _ = judge.press("2a\rx1\rcat{backspace.repeat(3)}\r")
  expect judge.scores() == ["235"] and judge.slip_of("Cy").contains("ruled to be X")
}

test "Esc asks before it discards marks" {
  var judge = judge_at([add("Ann", "")])
  expect judge.press("\rx{escape}").contains("Discard what you've typed?")
  expect judge.press("z{escape}").contains("[X]  A ")
  _ = judge.press("{escape}y")
  expect judge.app.mode is :browsing and judge.papers() == [paper_of("")]
}

test "a paper that can't be saved stays on the screen, to be filed again" {
  var judge = judge_at([])
  Fs.free_bytes = 0
  expect judge.press("nAnn\r10\rx\r").contains("Not saved") and judge.papers().is_empty()

  Fs.free_bytes = 1 << 20
  _ = judge.press("\r")
  expect judge.papers() == [paper_of("X")]
}
