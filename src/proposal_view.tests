// The grid on which the editor types an alternative.
import io
import ./examples { add }
import ./judging { judge_at, rows_of }
import ./keys { backspace, ctrl_z, right }

with Fs, Disk, FileInfo, FileControl = examples.disk_with_puzzle()

test "the editor can type an alternative that spans several words" {
  var judge = judge_at([add("Ann", "B... I"), add("Bo", "B")])
  expect judge.press("3n\r").contains("has to differ from the solution")
  expect judge.press("bat4ire\r").contains("1 score changed.")
  expect judge.press("\r1").contains("The editor accepted BAT at 1-Across")
  expect judge.scores() == ["355", "160"]
}

test "Backspace takes a square back out of an alternative, which then reaches more papers" {
  var judge = judge_at([add("Ann", ".O.", 300), add("Bo", ".OG", 360)])
  expect judge.press("3ncog{backspace}").contains("That's 2 papers so far.")

  report = judge.press("\r")
  expect report.contains("Accepted C at row 1, column 1 and O at row 1, column 2.")
  expect rows_of(report).any(row => row.contains("Ann 285 → 480"))
  expect rows_of(report).any(row => row.contains("Bo 225 → 260"))
}

test "an alternative is named by the squares that the editor typed" {
  (keys, name) = each(
    ("cot", "COT at 1-Across"),
    ("{right}o", "O at row 1, column 2"),
    ("cot2ore", "COT at 1-Across and ORE at 2-Down"),
  )
  var judge = judge_at([add("Ann", ".O.")], size: (160, 24))
  expect judge.press("3n{keys}\r").contains("Accepted {name}.")
  expect judge.press("\r").contains("✓ {name.first_bytes(20)}")

  sentence = "The editor accepted {name}, which you have."
  expect judge.press("1w").contains(sentence) and io.read_text("cup/slips.txt").contains(sentence)
  expect judge.press(ctrl_z).contains("Undone: Accepted {name}.")
}
