// The Answers screen, with the editor's grid and the report that it leads to.
import io
import ./examples { add, add_to }
import ./judging { judge_at, judge_in_twenty, judge_with_divisions, prizes_on, rows_of, twenty }
import ./keys { backspace, ctrl_z, page_down, right }

with Fs, Disk, FileInfo, FileControl = examples.disk_with_puzzle()

test "the editor accepts a common answer, sees who it reaches, and can withdraw it" {
  var judge = judge_at([add("Ann", ".O.", 540), add("Bo", ".O."), add("Cy", ""), add("Di", "X")])
  expect judge.press("3").contains("COT at 1-Across         2")
  expect judge.press("\r").contains("That's 2 papers so far.")

  report = judge.press("\r")
  expect report.contains("2 scores changed.") and report.contains("185 → 380")
  expect report.contains("It affects First, Second and Third.")
  expect judge.press("\r").contains("✓ COT at 1-Across")

  expect judge.press("x").contains("380 → 185")
  expect judge.app.store.desk.key.alternatives.is_empty()
}

test "the editor sees what the crossing words become, apart from the name" {
  var judge = judge_at([add("Ann", ".O.")])
  for keys in ["3", "\r\r\r"] {
    screen = judge.press(keys)
    expect screen.contains("│{"COT at 1-Across".pad_end(28)}│")
    expect screen.contains("Crossing it: ORE at 2-Down")
  }

  expect not judge.press("x\rncot2ore\r\r").contains("Crossing")
}

test "an alternative is withdrawn by the name that it was accepted by" {
  name = "COT at 1-Across and A at row 3, column 2"
  var judge = judge_at([add("Di", ".O.. .... .A..", 300)])
  expect judge.press("3ncot5{right}a\r").contains("Accepted {name}.")

  withdrawn = judge.press("\rx")
  expect withdrawn.contains("Withdrew {name}.") and withdrawn.contains("480 → 250")
  expect judge.press("\r{ctrl_z}").contains("Undone: Withdrew {name}.")
}

test "the editor can type an alternative that spans several words" {
  var judge = judge_at([add("Ann", "B... I"), add("Bo", "B")])
  expect judge.press("3n\r").contains("has to differ from the solution")
  expect judge.press("bat4ire\r").contains("1 score changed.")
  expect judge.press("\r1").contains("The editor accepted BAT at 1-Across")
  expect judge.scores() == ["355", "160"]
}

test "Backspace takes a square back out of an alternative, which then reaches more papers" {
  var judge = judge_at([add("Ann", ".O.", 300), add("Bo", ".OG", 360)])
  expect judge.press("3ncog{backspace}").contains("That's 2 papers so far.")

  report = judge.press("\r")
  expect report.contains("Accepted C at row 1, column 1 and O at row 1, column 2.")
  expect rows_of(report).any(row => row.contains("Ann 285 → 480"))
  expect rows_of(report).any(row => row.contains("Bo 225 → 260"))
}

test "an alternative is named by the squares that the editor typed" {
  (keys, name) = each(
    ("cot", "COT at 1-Across"),
    ("{right}o", "O at row 1, column 2"),
    ("cot2ore", "COT at 1-Across and ORE at 2-Down"),
  )
  var judge = judge_at([add("Ann", ".O.")], size: (160, 24))
  expect judge.press("3n{keys}\r").contains("Accepted {name}.")
  expect judge.press("\r").contains("✓ {name.first_bytes(20)}")

  sentence = "The editor accepted {name}, which you have."
  expect judge.press("1w").contains(sentence) and io.read_text("cup/slips.txt").contains(sentence)
  expect judge.press(ctrl_z).contains("Undone: Accepted {name}.")
}

test "the report on an alternative names the division prizes that it affects" {
  var judge = judge_with_divisions()
  expect prizes_on(judge.press("/Cy\r\rco\r4d"))
    == ["Rookie", "Gold    settled      Di", "Silver  settled      Ed"]
  expect judge.scores()[2] == "235" and judge.divisions()[2] == "Rookie"

  sentence = "It affects Gold (Rookie) and Silver (Rookie)."
  expect judge.press("3\r\r").contains(sentence) and judge.scores()[2] == "430"
  expect judge.press("\rx").contains(sentence)
}

test "a report with more prizes than fit on the screen scrolls to each of them" {
  names = twenty("Upstate area")
  _ = judge_in_twenty(names)
  var judge = judge_at(
    [add_to(names, "Cy", 7, ".O.")]
      + List.filled_by(each(0, 15), index => add("{index}", ".O.", 700))
  )

  var seen = judge.press("3ncot\r")
  expect seen.contains("It affects First, Second") and seen.contains("(Tab to scroll)")
  seen.add(judge.press("\t"))
  for _ in 0..8 { seen.add(judge.press(page_down)) }
  expect names.all(
    name => ["Gold", "Silver", "Bronze"].all(prize => seen.contains("{prize} ({name})"))
  )
  expect judge.press("\r").contains("✓ COT")
}
