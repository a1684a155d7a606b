// The report on an alternative that was accepted or withdrawn.
import ./examples { add, add_to }
import ./judging { judge_at, judge_in_twenty, judge_with_divisions, prizes_on, twenty }
import ./keys { page_down }

with Fs, Disk, FileInfo, FileControl = examples.disk_with_puzzle()

test "the report on an alternative names the division prizes that it affects" {
  var judge = judge_with_divisions()
  expect prizes_on(judge.press("/Cy\r\rco\r4d"))
    == ["Rookie", "Gold    settled      Di", "Silver  settled      Ed"]
  expect judge.scores()[2] == "235" and judge.divisions()[2] == "Rookie"

  sentence = "It affects Gold (Rookie) and Silver (Rookie)."
  expect judge.press("3\r\r").contains(sentence) and judge.scores()[2] == "430"
  expect judge.press("\rx").contains(sentence)
}

test "a report with more prizes than fit on the screen scrolls to each of them" {
  names = twenty("Upstate area")
  _ = judge_in_twenty(names)
  var judge = judge_at(
    [add_to(names, "Cy", 7, ".O.")]
      + List.filled_by(each(0, 15), index => add("{index}", ".O.", 700))
  )

  var seen = judge.press("3ncot\r")
  expect seen.contains("It affects First, Second") and seen.contains("(Tab to scroll)")
  seen.add(judge.press("\t"))
  for _ in 0..8 { seen.add(judge.press(page_down)) }
  expect names.all(
    name => ["Gold", "Silver", "Bronze"].all(prize => seen.contains("{prize} ({name})"))
  )
  expect judge.press("\r").contains("✓ COT")
}
