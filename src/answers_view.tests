// The Answers screen: its list, and accepting or withdrawing the answer that's selected.
import ./examples { add }
import ./judging { judge_at }
import ./keys { ctrl_z, right }

with Fs, Disk, FileInfo, FileControl = examples.disk_with_puzzle()

test "the editor accepts a common answer, sees who it reaches, and can withdraw it" {
  var judge = judge_at([add("Ann", ".O.", 540), add("Bo", ".O."), add("Cy", ""), add("Di", "X")])
  expect judge.press("3").contains("COT at 1-Across         2")
  expect judge.press("\r").contains("That's 2 papers so far.")

  report = judge.press("\r")
  expect report.contains("2 scores changed.") and report.contains("185 → 380")
  expect report.contains("It affects First, Second and Third.")
  expect judge.press("\r").contains("✓ COT at 1-Across")

  expect judge.press("x").contains("380 → 185")
  expect judge.app.store.desk.key.alternatives.is_empty()
}

test "the editor sees what the crossing words become, apart from the name" {
  var judge = judge_at([add("Ann", ".O.")])
  for keys in ["3", "\r\r\r"] {
    screen = judge.press(keys)
    expect screen.contains("│{"COT at 1-Across".pad_end(28)}│")
    expect screen.contains("Crossing it: ORE at 2-Down")
  }

  expect not judge.press("x\rncot2ore\r\r").contains("Crossing")
}

test "an alternative is withdrawn by the name that it was accepted by" {
  name = "COT at 1-Across and A at row 3, column 2"
  var judge = judge_at([add("Di", ".O.. .... .A..", 300)])
  expect judge.press("3ncot5{right}a\r").contains("Accepted {name}.")

  withdrawn = judge.press("\rx")
  expect withdrawn.contains("Withdrew {name}.") and withdrawn.contains("480 → 250")
  expect judge.press("\r{ctrl_z}").contains("Undone: Withdrew {name}.")
}
