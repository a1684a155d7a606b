// The Papers screen: its list, the slip beside it, finding a paper and removing one.
import io
import ./examples { add, paper_of, with_divisions }
import ./judging {
  ann_lee_again, judge_at, judge_with_ann_and_bo, judge_with_ann_lee, judge_with_divisions,
  placings_on, rows_of,
}
import ./keys {
  backspace, clear_field, ctrl_c, ctrl_z, delete, down, escape, page_up, right, shift_tab, up,
}

with Fs, Disk, FileInfo, FileControl = examples.disk_with_puzzle()

test "the selected paper's slip is beside the list" {
  var judge = judge_at([add("Ann", ""), add("Bo", "X")])
  expect judge.press("").contains("Perfect grid")
  expect judge.press(down).contains("X in place of C")
}

test "the list of papers shows all of a long time and a large score" {
  io.save("cup/puzzle.txt", "minutes: 120\npoints per word: 10000\nCAT\nU#O\nPOP")
  var judge = judge_at([add("Ann", "?", 6100)])
  expect rows_of(judge.press(""))[3].starts_with("Ann 101:40 20425–40600 ")
}

test "a slip has each of the paper's divisions, after its overall place and prizes" {
  var judge = judge_with_divisions()
  expect placings_on(judge.slip_of("Di")) == """
    Place 4 of 5.
    Rookie: place 2 of 3.
    Silver (Rookie): won, and settled.
    Senior: place 2 of 2.
    """
  expect placings_on(judge.slip_of("Ann")) == """
    Place 1 of 5.
    First: won, and settled.
    Senior: place 1 of 2.
    Cup (Senior): won, and settled.
    """
  expect placings_on(judge.slip_of("Bo")) == "Place 2 of 5.\nSecond: won, and settled."

  _ = judge.press("/Ed\re\r{clear_field}7:00\r\r")
  expect placings_on(judge.slip_of("Di")).contains("Rookie: place 3 of 3.")
  expect placings_on(judge.slip_of("Cy"))
    .contains("Rookie: place 1= of 3.\nGold (Rookie): shared, and settled.")
}

test "a slip spells a division, and gives its prizes, as the puzzle does now" {
  _ = judge_with_divisions()
  io.save("cup/puzzle.txt", with_divisions.replace("Senior: Cup", "SENIOR: Cup, Plate"))
  expect placings_on(judge_at([]).slip_of("Di")).ends_with("Plate (SENIOR): won, and settled.")
}

test "a search finds a paper by part of its name" {
  var judge = judge_at([add("Ann", ""), add("112", ""), add("12", ""), add("Zoë", "")])
  _ = judge.press("/12\r")
  expect judge.app.paper == 2
  _ = judge.press("/OË\r")
  expect judge.app.paper == 3
  _ = judge.press("/nobody\r{escape}")
  expect judge.app.paper == 3 and judge.app.mode is :browsing
}

test "a search finds a solver however the name is spaced" {
  var judge = judge_with_ann_lee()
  _ = judge.press("{down}/{ann_lee_again[each(0..3)]}\r")
  expect judge.app.paper == 0 and judge.app.mode is :browsing
}

test "a search for a whole name finds that solver first, however it's padded" {
  var judge = judge_at([add("112", ""), add("1\u{200b}2", "")])
  _ = judge.press("/12\r")
  expect judge.app.paper == 1
}

test "a filed paper can be corrected, renamed or removed, and each can be undone" {
  var judge = judge_at([add("Ann", "XY")])
  _ = judge.press("\rc\r")
  expect judge.papers() == [paper_of(".Y")]
  _ = judge.press("ee\r{clear_field}9:30\r")
  expect judge.papers() == [paper_of(".Y", 570, "Anne")]
  _ = judge.press("x{escape}")
  expect judge.papers().size == 1
  _ = judge.press("xy")
  expect judge.papers().is_empty()

  expect judge.press("{ctrl_z}{ctrl_z}{ctrl_z}").contains("Undone: Filed the paper of Ann.")
  expect judge.papers() == [paper_of("XY")]
}

test "any key but y keeps the paper, and only closes the question" {
  var judge = judge_with_ann_and_bo()
  before = judge.press(".")
  others = ["\r", "\t", backspace, delete, page_up, shift_tab, "é", escape, up, right, ctrl_z]
  for key in List.filled_by(95, code => "{Char(u8(32 + code))}") + others.map(each => copy each) {
    if key == "y" { continue }
    expect judge.press("x").contains("Remove the paper of Bo?")
    expect judge.press(key) == before and not judge.session.has_quit()
  }
}

test "a stray name with x and then y removes a paper, and Ctrl-Z brings it back" {
  var judge = judge_with_ann_and_bo()
  _ = judge.press("Roxy")
  expect judge.solvers() == ["Ann"]
  expect judge.press(ctrl_z).contains("Undone: Removed the paper of Bo.")
  expect judge.solvers() == ["Ann", "Bo"]
}

test "Ctrl-C quits at the question about removing a paper" {
  var judge = judge_with_ann_and_bo()
  _ = judge.press("x{ctrl_c}")
  expect judge.session.has_quit() and judge.solvers() == ["Ann", "Bo"]
}
