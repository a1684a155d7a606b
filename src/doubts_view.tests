// The Doubts screen: the queue, ruling on a doubt, and passing the rest.
import io
import ./examples { add, add_to, paper_of, puzzle_text }
import ./judging {
  Judge, judge_at, judge_in_twenty, judge_with_divisions, placings_on, prizes_on, rows_of,
  standings_on, twenty,
}
import ./keys { ctrl_z, down, end_key, escape, right, up }

with Fs, Disk, FileInfo, FileControl = examples.disk_with_puzzle()

// The rows of the list on the Doubts screen.
fn doubts_on(screen: Str) -> List<Text> {
  screen.lines()
    .map(line => (line.split_text("│").get(1) else "").words().list().join(" "))
    .filter(row => row.contains(" r1 c") or row.contains(" r4 c"))
}

// What the Doubts screen says that the selected doubt is queued for.
fn queued_for(screen: Str) -> Text {
  below = screen.cut_text("Queued for").1 else return ""
  lines = below.cut_text("╯").0.lines()
  lines[1..lines.size - 1].map(line => (line.split_text("│").get(3) else "").trim()).join(" ")
}

// The count of papers beside an accepted word on the Answers screen.
fn count_for(screen: Str, word: Str) -> Text {
  after = screen.cut_text("✓ {word} at 1-Across").1 else panic("{word} isn't accepted")
  after.cut_text("│").0.trim()
}

// Di has one doubt and Flo two, and none can change a prize. The Doubts screen is showing.
fn judge_with_idle_doubts() -> Judge {
  io.save("cup/puzzle.txt", puzzle_text + "prizes: First, Second\ndivision Rookie: Gold")
  var judge = judge_at([
    add_to([], "Ann", 5),
    add_to([], "Bo", 6),
    add_to(["Rookie"], "Cy", 7),
    add_to(["Rookie"], "Di", 8, "?"),
    add_to([], "Ed", 9),
    add_to([], "Flo", 10, "?... .... .... ...?"),
    :close_entries,
  ])
  expect judge.press("2").contains("Doubts (0)")
  expect judge.scores() == ["480", "455", "430", "210–405", "380", "115–355"]
  judge
}

// Flo has CO? at 1-Across, and Gus CA?. Neither can catch Ann.
fn judge_with_flo_and_gus() -> Judge {
  io.save("cup/puzzle.txt", puzzle_text + "prizes: First")
  var judge = judge_at([])
  _ = judge.press("nAnn\r5\r\rnFlo\r10\rco?\rnGus\r11\rca?\r")
  judge
}

test "a ruling goes to the doubt that's selected, and the list has the whole queue" {
  var judge = judge_at([add("Ann", "X... .... .... ...?"), add("Bo", "?..."), add("Cy", "", 660)])
  rows = rows_of(judge.press("2"))
  expect rows[2].contains("Bo r1 c1") and rows[3].contains("Ann r4 c4")
  expect judge.press("{down}\rz").contains("Ruled Z for Ann at row 4, column 4.")
  expect judge.papers()[0].marks[15] == :read_as('Z')
    and judge.papers()[1] == paper_of("?", 600, "Bo")
}

test "a ruling can be a letter that's also a shortcut, or be put off" {
  var judge = judge_at([add("Ann", "?", 540), add("Bo", "")])
  expect judge.press("2\r{escape}").contains("Doubts (1)")
  _ = judge.press("\r{each("q", "u", "a")}")
  expect judge.papers()[0].marks[0] is :read_as(_) and not judge.session.has_quit()
}

test "the doubts that can't change a prize are a key away" {
  var judge = judge_at([add("Ann", "?")])
  expect judge.press("2").contains("Press a to see the 1 that can't.")
  expect judge.press("a").contains("It can't change a prize.")
  expect judge.press("\rc4\r").contains("ruled to be C")
}

test "with no divisions, the Doubts screen names no list" {
  var judge = judge_at([add("Ann", "?", 540), add("Bo", "")])
  screen = judge.press("2")
  expect screen.contains("Place 1–2") and not screen.contains("Queued for")
}

test "a doubt holds up just the division prize that it could change" {
  var judge = judge_with_divisions()
  expect judge.press("/Di\r\r?\r").contains("210–405")
  expect placings_on(judge.slip_of("Di"))
    .contains("Rookie: place 2–3 of 3.\nSilver (Rookie): possible, but in doubt.")

  rookie = judge.press("4d")
  expect rookie.contains("Prizes (5/6)") and rookie.contains("Doubts (1)")
  expect prizes_on(rookie)
    == ["Rookie", "Gold    settled      Cy", "Silver  in doubt     between Ed and Di"]
  expect queued_for(judge.press("2")) == "Rookie: 2–3"

  expect prizes_on(judge.press("\rx4"))[2] == "Silver  settled      Ed"
  expect prizes_on(judge.press("{ctrl_z}2\rc4"))[2] == "Silver  settled      Di"
}

test "doubts for an overall prize come first, and each names the lists that it's queued for" {
  var judge = judge_with_divisions()
  _ = judge.press("\r?\r/Cy\r\r?\r/Ed\r\r?\r")
  _ = judge.press("nFlo\r10\r\r?\rnGus\r11\rSeaside\r?\rnHal\r12\rSeaside\r\r")
  expect placings_on(judge.slip_of("Hal")).contains("Seaside: place 1–2 of 2 marked so far.")

  screen = judge.press("2")
  expect rows_of(screen).filter(row => row.contains("r1 c1")).map(row => copy row.cut(' ').0)
    == ["Ann", "Cy", "Gus", "Ed"]
  expect queued_for(screen) == "Overall: 1–8 and Senior: 1–2"
  expect queued_for(judge.press(down)) == "Overall: 2–8 and Rookie: 1–3"
  expect queued_for(judge.press(down)) == "Seaside: 1–2"
  expect queued_for(judge.press(down)) == "Rookie: 2–3"

  flo = judge.press("a{down}")
  expect rows_of(flo)[6].starts_with("Flo") and flo.contains("It can't change a prize.")
  expect not flo.contains("Queued for")
}

test "at 80 by 24, all of twenty divisions are on the screen for a paper and for its doubt" {
  names = twenty("Upstate area")
  var judge = judge_in_twenty(names)
  details = judge.press("e")
  expect names.all(name => details.contains(name.last_bytes(3))) and details.contains("Esc cancel")

  screen = judge.press("{escape}2")
  expect (["Overall"] + names).all(name => screen.contains("{name}: 1–2"))
  expect screen.contains("Worth up to") and screen.contains("[?]")
}

test "the lists that a doubt is queued for scroll if they don't fit" {
  names = twenty("Solvers from the coastal area")
  var judge = judge_in_twenty(names)
  first = judge.press("2")
  last = judge.press("\t{end_key}")
  expect names.all(name => first.contains("{name}: 1–2") or last.contains("{name}: 1–2"))
  expect judge.press("\rc").contains("Ruled C for Ann")
}

// The rest of this file is about passing.

test "b passes the doubts that can't change a prize, whichever list is showing" {
  var judge = judge_with_idle_doubts()
  expect placings_on(judge.slip_of("Ed")) == "Place 4–5 of 6."
  expect judge.press(each("b", "ab")).contains("Passed 3 doubts.")

  overall = judge.press("4")
  expect standings_on(overall) == [
    "1 Ann 5:00 0 480",
    "2 Bo 6:00 0 455",
    "3 Cy 7:00 0 430",
    "4 Di 8:00 0 405",
    "5 Ed 9:00 0 380",
    "6 Flo 10:00 0 355",
  ]
  expect prizes_on(overall) == ["Overall", "First   settled      Ann", "Second  settled      Bo"]
  expect prizes_on(judge.press("d")) == ["Rookie", "Gold  settled      Cy"]
  expect placings_on(judge.slip_of("Ed")) == "Place 5 of 6."
  expect judge.slip_of("Di") == """
    Di
    Warm-up, handed in at 8:00

    8 of 8 words × 10          80
    7 full minutes left × 25  175
    0 letter errors × 25        0
    Perfect grid              150
    Total                     405

    Place 4 of 6.
    Rookie: place 2 of 2.

    At row 1, column 1: hard to read, and given the benefit of the doubt.
    """
}

test "b is a key of the Doubts screen alone, and the key help has room for it" {
  var judge = judge_with_idle_doubts()
  for keys in ["", "a"] {
    help = rows_of(judge.press(keys))[23]
    expect help.contains("b benefit of doubt") and help.contains("q quit")
  }

  papers = judge.papers()
  _ = judge.press("1b3b4b")
  expect judge.papers() == papers
  expect judge.press("2\rb").contains("Ruled B for Di") and judge.scores()[5] == "115–355"
}

test "b leaves a doubt that's in the queue" {
  var judge = judge_with_idle_doubts()
  screen = judge.press("1/Bo\r\r?\r2b")
  expect screen.contains("Passed 3 doubts.") and doubts_on(screen) == ["Bo r1 c1"]
  expect judge.scores()[1] == "260–455"
  expect prizes_on(judge.press("4"))[2] == "Second  in doubt     between Cy and Bo"
  expect prizes_on(judge.press("2\rc4"))[2] == "Second  settled      Bo"
}

test "passing is one change like any other, and with none to pass nothing changes" {
  var judge = judge_with_idle_doubts()
  _ = judge.press("wb")
  expect not io.exists("cup/slips.txt")
  expect judge.press("wb").contains("No doubts to pass.") and io.exists("cup/slips.txt")

  expect judge.press(ctrl_z).contains("Undone: Passed 3 doubts.")
  expect judge.scores()[3..] == ["210–405", "380", "115–355"]
  _ = judge.press("b")
  expect judge_at([]).scores()[3..] == ["405", "380", "355"]
}

test "a passed doubt is still listed, and can be ruled on" {
  var unpassed = judge_with_idle_doubts()
  _ = unpassed.press("a\rc")
  ruled_slip = unpassed.slip_of("Di")
  _ = unpassed.press(ctrl_z)

  var judge = judge_at([])
  screen = judge.press("2ba")
  expect doubts_on(screen) == ["Di passed r1 c1", "Flo passed r1 c1", "Flo passed r4 c4"]
  expect screen.contains("(?)") and not screen.contains("[?]")

  expect doubts_on(judge.press("{down}\rx")) == ["Di passed r1 c1", "Flo passed r4 c4"]
  expect judge.scores()[5] == "160"
  expect judge.press("{up}\rc").contains("Ruled C for Di")
  expect judge.scores()[3] == "405" and judge.slip_of("Di") == ruled_slip
}

test "corrections leave a doubt passed, until ? is typed on its square" {
  var judge = judge_with_idle_doubts()
  expect judge.press("b1/Flo\r\r4 ").contains("160 points")
  _ = judge.press("\re\r\r\r")
  expect judge.scores()[5] == "160"
    and judge.papers()[5] == paper_of("~... _... .... ...~", 600, "Flo")

  _ = judge.press("\r7{right}?\r")
  expect judge.scores()[5] == "115–160"
  expect doubts_on(judge.press("2a"))[1..] == ["Flo passed r1 c1", "Flo r4 c4"]
}

test "a doubt that's marked later waits for the next b" {
  var judge = judge_with_idle_doubts()
  _ = judge.press("b1nGus\r11\r\r?\r")
  expect judge.scores()[3..] == ["405", "380", "355", "135–330"]
  expect judge.press("2b").contains("Passed 1 doubt.") and judge.scores()[6] == "330"
}

test "a passed doubt goes back in the queue if a prize comes to depend on it" {
  var judge = judge_with_idle_doubts()
  screen = judge.press("b1/Cy\r\rx\r2")
  expect doubts_on(screen) == ["Di passed r1 c1"] and queued_for(screen) == "Rookie: 1"
  expect judge.scores()[2..4] == ["235", "405"]
  expect placings_on(judge.slip_of("Di"))
    .ends_with("Rookie: place 1 of 2.\nGold (Rookie): possible, but in doubt.")
  expect judge.press("b").contains("No doubts to pass.")

  expect prizes_on(judge.press("4d"))[1] == "Gold  in doubt     between Di and Cy"
  expect prizes_on(judge.press("2\rx4"))[1] == "Gold  settled      Cy"
  expect prizes_on(judge.press("{ctrl_z}2\rc4"))[1] == "Gold  settled      Di"
}

test "a passed doubt counts as the letter that an alternative needs" {
  var judge = judge_with_flo_and_gus()
  _ = judge.press("2b")
  expect judge.scores() == ["480", "160", "330"] and judge.winners() == [0]

  report = judge.press("3ncog\r")
  expect report.contains("1 score changed.") and report.contains("160 → 355")
  expect report.contains("No prize is affected.") and count_for(judge.press("\r"), "COG") == "1"
  expect judge.slip_of("Flo") == """
    Flo
    Warm-up, handed in at 10:00

    8 of 8 words × 10          80
    5 full minutes left × 25  125
    0 letter errors × 25        0
    Perfect grid              150
    Total                     355

    Place 2 of 3 marked so far.

    The editor accepted COG at 1-Across. It counts for you, with the benefit of the doubt.
    Accepted answers raised your score from 160 to 355.

    At row 1, column 3: hard to read, and given the benefit of the doubt.
    """

  expect judge.press("ncab").contains("That's 0 papers so far.")
  expect count_for(judge.press("\r\r"), "CAB") == "0"
    and not judge.slip_of("Gus").contains("editor")
  expect judge.scores() == ["480", "355", "330"] and judge.winners() == [0]

  expect judge.press("2a\rt").contains("Ruled T for Flo")
  expect judge.scores() == ["480", "160", "330"] and judge.winners() == [0]
}

test "a doubt that's passed after an alternative is accepted counts as its letter too" {
  var judge = judge_with_flo_and_gus()
  _ = judge.press("3ncog\r\rncab\r\r")
  expect judge.scores() == ["480", "125–355", "135–330"]
  _ = judge.press("2b")
  expect judge.scores() == ["480", "355", "330"] and judge.winners() == [0]
}

test "a doubt stays passed when the alternative that it completed is withdrawn" {
  io.save("cup/puzzle.txt", puzzle_text + "prizes: First")
  var judge = judge_at([add("Ann", "", 300), add("Flo", ".O?")])
  report = judge.press("3ncog\r\r2b3x")
  expect rows_of(report).any(row => row.contains("Flo 355 → 160"))
  expect report.contains("No prize is affected.")
  expect judge.slip_of("Flo") == """
    Flo
    Warm-up, handed in at 10:00

    6 of 8 words × 10          60
    5 full minutes left × 25  125
    1 letter error × 25       -25
    No perfect-grid bonus       0
    Total                     160

    Place 2 of 2 marked so far.

    At row 1, column 2: O in place of A, which spoils 1-Across and 2-Down.
    At row 1, column 3: hard to read, and given the benefit of the doubt.
    """

  expect judge.press("\r{ctrl_z}").contains("Undone: Withdrew COG at 1-Across.")
  expect judge.scores() == ["480", "355"]
}

test "two alternatives that need different letters from a passed doubt count until it's ruled" {
  io.save("cup/puzzle.txt", puzzle_text + "prizes: First")
  var judge = judge_at([])
  _ = judge.press("3ndot\r\rn\thub\r\r1nAnn\r5\r\rnBo\r10\r?ot1\t?ub\r")
  expect judge.scores()[1] == "90–355"
  _ = judge.press("2b")
  expect judge.scores()[1] == "355"
  _ = judge.press("a\rd")
  expect judge.scores()[1] == "160"
}
