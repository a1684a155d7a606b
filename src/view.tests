// What holds on every screen. Each screen has its own tests too.
import io
import random
import unicode
import ./examples { accept, add, add_to, paper_of, puzzle_text, with_divisions }
import ./judging {
  Judge, judge_at, judge_in_twenty, judge_with_ann_and_bo, judge_with_divisions, placings_on,
  prizes_on, rows_of, standings_on, twenty,
}
import ./keys { backspace, clear_field, ctrl_z, down, end_key, escape, page_down, right, up }
import ./paper { time_text }
import ./store { Store }

with Fs, Disk, FileInfo, FileControl = examples.disk_with_puzzle()

test "a prize is settled once every paper is in and its doubts are ruled" {
  var judge = judge_at([add("Ann", "?", 540), add("Bo", "")])
  expect judge.press("4").contains("First   in doubt     between Bo and Ann")
  expect judge.press("2\rc").contains("No doubt could change a prize.")
  expect judge.press("4").contains("First   provisional  Ann")
  expect judge.press("c").contains("First   settled      Ann")
  expect judge.press("o").contains("First   provisional  Ann")
  expect judge.press("{ctrl_z}{ctrl_z}{ctrl_z}2\r!4c").contains("First   settled      Bo")
}

test "a ruling can be a letter that's also a shortcut, or be put off" {
  var judge = judge_at([add("Ann", "?", 540), add("Bo", "")])
  expect judge.press("2\r{escape}").contains("Doubts (1)")
  _ = judge.press("\r{each("q", "u", "a")}")
  expect judge.papers()[0].marks[0] is :read_as(_) and not judge.session.has_quit()
}

test "the doubts that can't change a prize are a key away" {
  var judge = judge_at([add("Ann", "?")])
  expect judge.press("2").contains("Press a to see the 1 that can't.")
  expect judge.press("a").contains("It can't change a prize.")
  expect judge.press("\rc4\r").contains("ruled to be C")
}

test "the standings show each paper's own place, time, errors and score, best first" {
  var judge = judge_at([
    add("Ann", "X"),
    add("Bo", "?X", 540),
    add("Cy", ""),
    add("Di", ""),
    add("Ed", "XXX"),
    :close_entries,
  ])
  screen = judge.press("4")
  expect prizes_on(screen)[1..] == [
    "First   settled      shared by Cy and Di",
    "Second  settled      shared by Cy and Di",
    "Third   in doubt     between Ann and Bo",
  ]
  expect standings_on(screen) == [
    "1= Cy 10:00 0 355",
    "1= Di 10:00 0 355",
    "3–4 Ann 10:00 1 160",
    "3–4 Bo 9:00 1–2 150–185",
    "5 Ed 10:00 3 90",
  ]
  heading_row = rows_of(screen)[0]
  expect heading_row.contains("Doubts (1)") and heading_row.contains("Prizes (2/3)")
}

test "with room on the screen, both tables show any time and score in full" (
  times: [u32; 2],
  per_word: u32,
) {
  io.save("cup/puzzle.txt", "minutes: 0\npoints per word: {per_word}\nCAT")
  var judge = judge_at([add("Ann", "X", times[0]), add("Bo", "?", times[1])], size: (120, 24))
  (ann, bo) = (time_text(times[0]), time_text(times[1]))
  best = Int(per_word) + 150

  papers = rows_of(judge.press(""))
  expect papers[3].starts_with("Ann {ann} 0") and papers[4].starts_with("Bo {bo} 0–{best}")

  standings = rows_of(judge.press("4"))
  expect standings.any(row => row.ends_with("Ann {ann} 1 0"))
  expect standings.any(row => row.ends_with("Bo {bo} 0–1 0–{best}"))
}

test "a ruling goes to the doubt that's selected, and the list has the whole queue" {
  var judge = judge_at([add("Ann", "X... .... .... ...?"), add("Bo", "?..."), add("Cy", "", 660)])
  rows = rows_of(judge.press("2"))
  expect rows[2].contains("Bo r1 c1") and rows[3].contains("Ann r4 c4")
  expect judge.press("{down}\rz").contains("Ruled Z for Ann at row 4, column 4.")
  expect judge.papers()[0].marks[15] == :read_as('Z')
    and judge.papers()[1] == paper_of("?", 600, "Bo")
}

test "a tie is shown as a shared prize" {
  var judge = judge_at("A B C D E".words().map(name => add(name, "")) + [:close_entries])
  expect judge.press("4").contains("Third   settled      shared by A, B, C and 2 others")
}

test "the editor accepts a common answer, sees who it reaches, and can withdraw it" {
  var judge = judge_at([add("Ann", ".O.", 540), add("Bo", ".O."), add("Cy", ""), add("Di", "X")])
  expect judge.press("3").contains("COT at 1-Across         2")
  expect judge.press("\r").contains("That's 2 papers so far.")

  report = judge.press("\r")
  expect report.contains("2 scores changed.") and report.contains("185 → 380")
  expect report.contains("It affects First, Second and Third.")
  expect judge.press("\r").contains("✓ COT at 1-Across")

  expect judge.press("x").contains("380 → 185")
  expect judge.app.store.desk.key.alternatives.is_empty()
}

test "the editor can type an alternative that spans several words" {
  var judge = judge_at([add("Ann", "B... I"), add("Bo", "B")])
  expect judge.press("3n\r").contains("has to differ from the solution")
  expect judge.press("bat4ire\r").contains("1 score changed.")
  expect judge.press("\r1").contains("The editor accepted BAT at 1-Across")
  expect judge.scores() == ["355", "160"]
}

test "an alternative is named by the squares that the editor typed" {
  (keys, name) = each(
    ("cot", "COT at 1-Across"),
    ("{right}o", "O at row 1, column 2"),
    ("cot2ore", "COT at 1-Across and ORE at 2-Down"),
  )
  var judge = judge_at([add("Ann", ".O.")], size: (160, 24))
  expect judge.press("3n{keys}\r").contains("Accepted {name}.")
  expect judge.press("\r").contains("✓ {name.first_bytes(20)}")

  sentence = "The editor accepted {name}, which you have."
  expect judge.press("1w").contains(sentence) and io.read_text("cup/slips.txt").contains(sentence)
  expect judge.press(ctrl_z).contains("Undone: Accepted {name}.")
}

test "an alternative is withdrawn by the name that it was accepted by" {
  name = "COT at 1-Across and A at row 3, column 2"
  var judge = judge_at([add("Di", ".O.. .... .A..", 300)])
  expect judge.press("3ncot5{right}a\r").contains("Accepted {name}.")

  withdrawn = judge.press("\rx")
  expect withdrawn.contains("Withdrew {name}.") and withdrawn.contains("480 → 250")
  expect judge.press("\r{ctrl_z}").contains("Undone: Withdrew {name}.")
}

test "the editor sees what the crossing words become, apart from the name" {
  var judge = judge_at([add("Ann", ".O.")])
  for keys in ["3", "\r\r\r"] {
    screen = judge.press(keys)
    expect screen.contains("│{"COT at 1-Across".pad_end(28)}│")
    expect screen.contains("Crossing it: ORE at 2-Down")
  }

  expect not judge.press("x\rncot2ore\r\r").contains("Crossing")
}

test "w writes every solver's slip to a file" {
  var judge = judge_at([add("Ann", ".O."), add("Bo\x1b", ""), accept("COT")])
  expect judge.press("w").contains("Wrote 2 slips")

  slips = io.read_text("cup/slips.txt")
  expect slips.starts_with("Ann\n") and slips.contains("from 160 to 355.\n\n- - -")
  expect slips.contains("-\n\nBo\u{fffd}\n")

  Fs.free_bytes = 0
  expect judge.press("w").contains("The slips weren't written")
}

test "the judge is warned of slips that can't be checked" {
  var judge = judge_at([add("Ann", "")])
  _ = judge.press("w")
  Fs.denied = ["cup/slips.txt"]
  judge.app.remove_stale_slips()
  expect judge.press("").contains("Don't print slips.txt")
}

test "no keys or screen size make the view panic" (choices: List<u8>, columns: u8, rows: u8) {
  keys = [
    "\r",
    "\r",
    escape,
    down,
    up,
    right,
    end_key,
    "\t",
    backspace,
    "1",
    "2",
    "3",
    "4",
    "n",
    "x",
    "y",
    ctrl_z,
    "u",
    "a",
    "c",
    "e",
    "/",
    "?",
    "!",
    " ",
    "-",
    "nEve\r9\r",
    "d",
    "b",
    "2b",
    "e\r\r, r, seas\r",
    "e\r\r{clear_field}\r",
  ]

  if each(false, true) { io.save("cup/puzzle.txt", with_divisions) }
  var judge =
    judge_at([add("Ann", "?O?"), add("Bo", ".O."), accept("COG")], (Int(columns), Int(rows)))
  for choice in choices.first_items(60) { _ = judge.press(keys[choice % keys.size]) }
  expect Store.open("cup").desk.value == judge.app.store.desk.value
}

test "a change that may be in the file isn't called unsaved, and the next save clears it up" {
  var judge = judge_at([add("Ann", "")])

  // The third sync is the folder's, once the new file is in place.
  Fs.syncs_before_failure = 2
  expect judge.press(each("xy", ctrl_z)).contains("the disk is failing and may have kept")
  expect judge.papers() == [paper_of("")]

  Fs.syncs_before_failure = none
  _ = judge.press("4c")
  expect Store.open("cup").desk.papers.size == 1
}

// Opens a desk that was saved when spacing and invisible characters still told solvers apart.
fn judge_at_old_desk(second_name: Str) -> Judge {
  io.save(
    "cup/desk.json",
    `{"solution":["CAT#","ARE#","BEND","##SO"],"alternatives":[],"papers":[`
      + `{"solver":"Ann Lee","seconds":300,"marks":[]},`
      + `{"solver":"NAME","seconds":300,"marks":[]},`.replace("NAME", second_name)
      + `{"solver":"Bo","seconds":360,"marks":[]}],"has_every_paper":false}`,
  )
  judge_at([])
}

test "a desk that was saved with a solver twice, or with an invisible name, still works" {
  var judge = judge_at_old_desk(each("Ann  Lee", "Ann\u{200b} Lee", "\u{200b}", ` Ann\t Lee `))
  expect judge.scores() == ["480", "480", "455"]
  expect judge.press("nCy\r7\r\r").contains("Filed the paper of Cy.")

  _ = judge.press("{up}{up}e\r{clear_field}8\r")
  expect judge.scores() == ["480", "405", "455", "430"]
  expect judge.press("nAnn   Lee\r5\r").contains("That solver already has a paper.")
  expect judge.press("{escape}e{clear_field}Ann   Lee\r\r")
    .contains("That solver already has a paper.")

  _ = judge.press("{escape}\rx\r")
  expect judge.scores() == ["480", "210", "455", "430"]
  papers = judge.papers()
  expect judge.press("e{clear_field}Di\r\r").contains("Set Di at 8:00.")
  expect judge.press("{ctrl_z}xy").contains("Removed the paper of")
    and judge.scores() == ["480", "455", "430"]
  _ = judge.press(ctrl_z)
  expect judge_at([]).papers() == papers
}

const long_names: List<Text> = [
  "Margaret Okonkwo-Bell",
  "Christopher Vanderbilt",
  "Alexandra Fitzgerald",
]

test "a three-way tie shows every winner at 80 columns" {
  var judge = judge_at(long_names.map(name => add(name, "", 300)))
  screen = judge.press("4c")
  expect prizes_on(screen)[1..].join("\n") == """
    First   settled      shared by Margaret Okonkwo-Bell, Christopher Vanderbilt
                                   and Alexandra Fitzgerald
    Second  settled      shared by Margaret Okonkwo-Bell, Christopher Vanderbilt
                                   and Alexandra Fitzgerald
    Third   settled      shared by Margaret Okonkwo-Bell, Christopher Vanderbilt
                                   and Alexandra Fitzgerald
    """
  expect not screen.contains("…")
}

test "at any width, a prize's names are all there, each line starting under the first" (seed: u64) {
  var rng = random.new(seed)
  io.save("cup/puzzle.txt", "minutes: 15\nprizes: Cup\nCAT")
  parts = ["Al", "Okonkwo-Bell", "Zoë", "ねこ", "van der", "Vanderbilt"]
  names = List.filled_by(2 + rng.below(4), index => {
    List.filled_by(1 + rng.below(3), _ => parts[rng.below(parts.size)]).join(" ") + "{index}"
  })

  (picture, keys, start) = [
    ("", "4c", "Cup  settled      shared by "),
    ("", "4", "Cup  provisional  shared by "),
    ("?", "4c", "Cup  in doubt     between "),
  ][rng.below(3)]
  columns = 55 + rng.below(60)
  var judge = judge_at(names.map(name => add(name, picture)), size: (columns, 24))

  lines = judge.press(keys).lines()[2..]
  end = lines.find_where(line => line.starts_with("╰") or line.contains("No prize is"))
  rows = lines[..end else panic("the list has no end")].map(line => line.replace("│", ""))
  var shown = List<Text>()
  for index, row in rows {
    rest = row.strip_prefix(if index == 0 { copy start } else { " ".repeat(start.size) })
    expect rest is some(text) and not text.starts_with(" ")
    shown.push(row[start.size..].trim_end())
  }

  expected = match names.size {
    2 => "{names[0]} and {names[1]}"
    3 => "{names[0]}, {names[1]} and {names[2]}"
    4 => "{names[..3].join(", ")} and 1 other"
    else => "{names[..3].join(", ")} and 2 others"
  }

  expect shown.join("").replace(" ", "") == expected.replace(" ", "")

  // The borders and the scroll bar take three columns.
  room = columns - 3 - start.size
  for name in names.first_items(3) {
    expect shown.any(row => row.contains(name)) or unicode.display_width("and {name}") > room
  }

  expect (shown.size == 1) == (unicode.display_width(expected) <= room)
}

test "a lone winner's long name goes on to a second line, and an unclaimed prize is nobody's" {
  var judge = judge_at([add(long_names.join(" "), "")])
  expect prizes_on(judge.press("4c"))[1..] == [
    "First   settled      Margaret Okonkwo-Bell Christopher Vanderbilt Alexandra",
    "                     Fitzgerald",
    "Second  settled      nobody",
    "Third   settled      nobody",
  ]
}

test "a prize list that's too tall scrolls to its last name" {
  var judge = judge_at(long_names.map(name => add(name, "", 300)), size: (60, 24))
  expect judge.press("4c").count("and Alexandra Fitzgerald") == 2
  expect judge.press("\t{down}").count("and Alexandra Fitzgerald") == 3
}

test "d steps through the lists, each with its own prizes and standings" {
  var judge = judge_with_divisions()
  overall = judge.press("4")
  expect overall.contains("Prizes (6/6)") and overall.contains("d division")
  expect prizes_on(overall) == ["Overall", "First   settled      Ann", "Second  settled      Bo"]
  expect standings_on(overall).size == 5

  rookie = judge.press("d")
  expect prizes_on(rookie) == ["Rookie", "Gold    settled      Cy", "Silver  settled      Di"]
  expect standings_on(rookie) == ["1 Cy 7:00 0 430", "2 Di 8:00 0 405", "3 Ed 9:00 0 380"]
  expect prizes_on(judge.press("d")) == ["Senior", "Cup  settled      Ann"]

  seaside = judge.press("d")
  expect prizes_on(seaside) == ["Seaside", "Shell  settled      nobody"]
    and standings_on(seaside).is_empty()
  expect judge.press("\r") == seaside and judge.press("d") == overall
}

test "Enter opens the selected paper of the list that's shown, which starts at its first" {
  var judge = judge_with_divisions()
  _ = judge.press("4{down}{down}{down}{each("", "dddd", "\tdddd")}d{down}\r")
  expect judge.app.tab is :papers and judge.papers()[judge.app.paper].solver == "Di"
}

test "d does nothing on a puzzle with no divisions" {
  var judge = judge_at([add("Ann", ""), add("Bo", "")])
  screen = judge.press("4{down}")
  expect prizes_on(screen)[0] == "Prizes" and not screen.contains("division")
  expect judge.press("d") == screen and judge.app.rank == 1
}

test "papers that tie in a division share its prizes, until one of them leaves it" {
  var judge = judge_with_divisions()
  shared: List<Text> = [
    "Rookie",
    "Gold    settled      shared by Cy and Ed",
    "Silver  settled      shared by Cy and Ed",
  ]
  expect prizes_on(judge.press("/Ed\re\r{clear_field}7:00\r\r4d")) == shared

  _ = judge.press("w")
  expect io.exists("cup/slips.txt")
  expect prizes_on(judge.press("1/Cy\re\r\r{clear_field}\r4"))
    == ["Rookie", "Gold    settled      Ed", "Silver  settled      Di"]
  expect not io.exists("cup/slips.txt")

  _ = judge.press(ctrl_z)
  var reopened = judge_at([])
  expect prizes_on(reopened.press("4d")) == shared
}

// What the Doubts screen says that the selected doubt is queued for.
fn queued_for(screen: Str) -> Text {
  below = screen.cut_text("Queued for").1 else return ""
  lines = below.cut_text("╯").0.lines()
  lines[1..lines.size - 1].map(line => (line.split_text("│").get(3) else "").trim()).join(" ")
}

test "a doubt holds up just the division prize that it could change" {
  var judge = judge_with_divisions()
  expect judge.press("/Di\r\r?\r").contains("210–405")
  expect placings_on(judge.slip_of("Di"))
    .contains("Rookie: place 2–3 of 3.\nSilver (Rookie): possible, but in doubt.")

  rookie = judge.press("4d")
  expect rookie.contains("Prizes (5/6)") and rookie.contains("Doubts (1)")
  expect prizes_on(rookie)
    == ["Rookie", "Gold    settled      Cy", "Silver  in doubt     between Ed and Di"]
  expect queued_for(judge.press("2")) == "Rookie: 2–3"

  expect prizes_on(judge.press("\rx4"))[2] == "Silver  settled      Ed"
  expect prizes_on(judge.press("{ctrl_z}2\rc4"))[2] == "Silver  settled      Di"
}

test "doubts for an overall prize come first, and each names the lists that it's queued for" {
  var judge = judge_with_divisions()
  _ = judge.press("\r?\r/Cy\r\r?\r/Ed\r\r?\r")
  _ = judge.press("nFlo\r10\r\r?\rnGus\r11\rSeaside\r?\rnHal\r12\rSeaside\r\r")
  expect placings_on(judge.slip_of("Hal")).contains("Seaside: place 1–2 of 2 marked so far.")

  screen = judge.press("2")
  expect rows_of(screen).filter(row => row.contains("r1 c1")).map(row => copy row.cut(' ').0)
    == ["Ann", "Cy", "Gus", "Ed"]
  expect queued_for(screen) == "Overall: 1–8 and Senior: 1–2"
  expect queued_for(judge.press(down)) == "Overall: 2–8 and Rookie: 1–3"
  expect queued_for(judge.press(down)) == "Seaside: 1–2"
  expect queued_for(judge.press(down)) == "Rookie: 2–3"

  flo = judge.press("a{down}")
  expect rows_of(flo)[6].starts_with("Flo") and flo.contains("It can't change a prize.")
  expect not flo.contains("Queued for")
}

test "with no divisions, the Doubts screen names no list" {
  var judge = judge_at([add("Ann", "?", 540), add("Bo", "")])
  screen = judge.press("2")
  expect screen.contains("Place 1–2") and not screen.contains("Queued for")
}

test "at 80 by 24, all of twenty divisions are on the screen for a paper and for its doubt" {
  names = twenty("Upstate area")
  var judge = judge_in_twenty(names)
  details = judge.press("e")
  expect names.all(name => details.contains(name.last_bytes(3))) and details.contains("Esc cancel")

  screen = judge.press("{escape}2")
  expect (["Overall"] + names).all(name => screen.contains("{name}: 1–2"))
  expect screen.contains("Worth up to") and screen.contains("[?]")
}

test "the lists that a doubt is queued for scroll if they don't fit" {
  names = twenty("Solvers from the coastal area")
  var judge = judge_in_twenty(names)
  first = judge.press("2")
  last = judge.press("\t{end_key}")
  expect names.all(name => first.contains("{name}: 1–2") or last.contains("{name}: 1–2"))
  expect judge.press("\rc").contains("Ruled C for Ann")
}

test "the report on an alternative names the division prizes that it affects" {
  var judge = judge_with_divisions()
  expect prizes_on(judge.press("/Cy\r\rco\r4d"))
    == ["Rookie", "Gold    settled      Di", "Silver  settled      Ed"]
  expect judge.scores()[2] == "235" and judge.divisions()[2] == "Rookie"

  sentence = "It affects Gold (Rookie) and Silver (Rookie)."
  expect judge.press("3\r\r").contains(sentence) and judge.scores()[2] == "430"
  expect judge.press("\rx").contains(sentence)
}

test "a report with more prizes than fit on the screen scrolls to each of them" {
  names = twenty("Upstate area")
  _ = judge_in_twenty(names)
  var judge = judge_at(
    [add_to(names, "Cy", 7, ".O.")]
      + List.filled_by(each(0, 15), index => add("{index}", ".O.", 700))
  )

  var seen = judge.press("3ncot\r")
  expect seen.contains("It affects First, Second") and seen.contains("(Tab to scroll)")
  seen.add(judge.press("\t"))
  for _ in 0..8 { seen.add(judge.press(page_down)) }
  expect names.all(
    name => ["Gold", "Silver", "Bronze"].all(prize => seen.contains("{prize} ({name})"))
  )
  expect judge.press("\r").contains("✓ COT")
}

const sample_puzzle: [u8] = embed "../sample/puzzle.txt"
const sample_desk: [u8] = embed "../sample/desk.json"

// These were written before there were divisions.
const sample_slips: [u8] = embed "../test/sample_slips.txt"

test "the sample desk has the same slips as ever, and adding a division changes none of its results" {
  io.save("cup/puzzle.txt", sample_puzzle)
  io.save("cup/desk.json", sample_desk)
  var before = judge_at([])
  _ = before.press("w")
  expect io.read("cup/slips.txt") == sample_slips

  io.save("cup/puzzle.txt", concat([sample_puzzle, "\ndivision Rookie: Gold, Silver"]))
  var after = judge_at([])
  (was, now) = (copy before.app.store.results, copy after.app.store.results)
  expect now.standings == was.standings
    and now.overall() == was.overall()
    and now.queue == was.queue
  expect prizes_on(after.press("4d"))[..3]
    == ["Rookie", "Gold    provisional  nobody", "Silver  provisional  nobody"]
}

// Di has one doubt and Flo two, and none can change a prize. The Doubts screen is showing.
fn judge_with_idle_doubts() -> Judge {
  io.save("cup/puzzle.txt", puzzle_text + "prizes: First, Second\ndivision Rookie: Gold")
  var judge = judge_at([
    add_to([], "Ann", 5),
    add_to([], "Bo", 6),
    add_to(["Rookie"], "Cy", 7),
    add_to(["Rookie"], "Di", 8, "?"),
    add_to([], "Ed", 9),
    add_to([], "Flo", 10, "?... .... .... ...?"),
    :close_entries,
  ])
  expect judge.press("2").contains("Doubts (0)")
  expect judge.scores() == ["480", "455", "430", "210–405", "380", "115–355"]
  judge
}

// The rows of the list on the Doubts screen.
fn doubts_on(screen: Str) -> List<Text> {
  screen.lines()
    .map(line => (line.split_text("│").get(1) else "").words().list().join(" "))
    .filter(row => row.contains(" r1 c") or row.contains(" r4 c"))
}

test "b passes the doubts that can't change a prize, whichever list is showing" {
  var judge = judge_with_idle_doubts()
  expect placings_on(judge.slip_of("Ed")) == "Place 4–5 of 6."
  expect judge.press(each("b", "ab")).contains("Passed 3 doubts.")

  overall = judge.press("4")
  expect standings_on(overall) == [
    "1 Ann 5:00 0 480",
    "2 Bo 6:00 0 455",
    "3 Cy 7:00 0 430",
    "4 Di 8:00 0 405",
    "5 Ed 9:00 0 380",
    "6 Flo 10:00 0 355",
  ]
  expect prizes_on(overall) == ["Overall", "First   settled      Ann", "Second  settled      Bo"]
  expect prizes_on(judge.press("d")) == ["Rookie", "Gold  settled      Cy"]
  expect placings_on(judge.slip_of("Ed")) == "Place 5 of 6."
  expect judge.slip_of("Di") == """
    Di
    Warm-up, handed in at 8:00

    8 of 8 words × 10          80
    7 full minutes left × 25  175
    0 letter errors × 25        0
    Perfect grid              150
    Total                     405

    Place 4 of 6.
    Rookie: place 2 of 2.

    At row 1, column 1: hard to read, and given the benefit of the doubt.
    """
}

test "passing is one change like any other, and with none to pass nothing changes" {
  var judge = judge_with_idle_doubts()
  _ = judge.press("wb")
  expect not io.exists("cup/slips.txt")
  expect judge.press("wb").contains("No doubts to pass.") and io.exists("cup/slips.txt")

  expect judge.press(ctrl_z).contains("Undone: Passed 3 doubts.")
  expect judge.scores()[3..] == ["210–405", "380", "115–355"]
  _ = judge.press("b")
  expect judge_at([]).scores()[3..] == ["405", "380", "355"]
}

test "a passed doubt is still listed, and can be ruled on" {
  var unpassed = judge_with_idle_doubts()
  _ = unpassed.press("a\rc")
  ruled_slip = unpassed.slip_of("Di")
  _ = unpassed.press(ctrl_z)

  var judge = judge_at([])
  screen = judge.press("2ba")
  expect doubts_on(screen) == ["Di passed r1 c1", "Flo passed r1 c1", "Flo passed r4 c4"]
  expect screen.contains("(?)") and not screen.contains("[?]")

  expect doubts_on(judge.press("{down}\rx")) == ["Di passed r1 c1", "Flo passed r4 c4"]
  expect judge.scores()[5] == "160"
  expect judge.press("{up}\rc").contains("Ruled C for Di")
  expect judge.scores()[3] == "405" and judge.slip_of("Di") == ruled_slip
}

test "corrections leave a doubt passed, until ? is typed on its square" {
  var judge = judge_with_idle_doubts()
  expect judge.press("b1/Flo\r\r4 ").contains("160 points")
  _ = judge.press("\re\r\r\r")
  expect judge.scores()[5] == "160"
    and judge.papers()[5] == paper_of("~... _... .... ...~", 600, "Flo")

  _ = judge.press("\r7{right}?\r")
  expect judge.scores()[5] == "115–160"
  expect doubts_on(judge.press("2a"))[1..] == ["Flo passed r1 c1", "Flo r4 c4"]
}

test "b leaves a doubt that's in the queue" {
  var judge = judge_with_idle_doubts()
  screen = judge.press("1/Bo\r\r?\r2b")
  expect screen.contains("Passed 3 doubts.") and doubts_on(screen) == ["Bo r1 c1"]
  expect judge.scores()[1] == "260–455"
  expect prizes_on(judge.press("4"))[2] == "Second  in doubt     between Cy and Bo"
  expect prizes_on(judge.press("2\rc4"))[2] == "Second  settled      Bo"
}

test "a doubt that's marked later waits for the next b" {
  var judge = judge_with_idle_doubts()
  _ = judge.press("b1nGus\r11\r\r?\r")
  expect judge.scores()[3..] == ["405", "380", "355", "135–330"]
  expect judge.press("2b").contains("Passed 1 doubt.") and judge.scores()[6] == "330"
}

test "a passed doubt goes back in the queue if a prize comes to depend on it" {
  var judge = judge_with_idle_doubts()
  screen = judge.press("b1/Cy\r\rx\r2")
  expect doubts_on(screen) == ["Di passed r1 c1"] and queued_for(screen) == "Rookie: 1"
  expect judge.scores()[2..4] == ["235", "405"]
  expect placings_on(judge.slip_of("Di"))
    .ends_with("Rookie: place 1 of 2.\nGold (Rookie): possible, but in doubt.")
  expect judge.press("b").contains("No doubts to pass.")

  expect prizes_on(judge.press("4d"))[1] == "Gold  in doubt     between Di and Cy"
  expect prizes_on(judge.press("2\rx4"))[1] == "Gold  settled      Cy"
  expect prizes_on(judge.press("{ctrl_z}2\rc4"))[1] == "Gold  settled      Di"
}

test "b is a key of the Doubts screen alone, and the key help has room for it" {
  var judge = judge_with_idle_doubts()
  for keys in ["", "a"] {
    help = rows_of(judge.press(keys))[23]
    expect help.contains("b benefit of doubt") and help.contains("q quit")
  }

  papers = judge.papers()
  _ = judge.press("1b3b4b")
  expect judge.papers() == papers
  expect judge.press("2\rb").contains("Ruled B for Di") and judge.scores()[5] == "115–355"
}

test "the sample desk opens with nothing passed, and the queue that it had before" {
  io.save("cup/puzzle.txt", sample_puzzle)
  io.save("cup/desk.json", sample_desk)
  var judge = judge_at([])
  screen = judge.press("2a")
  expect screen.contains("Doubts (2)") and not screen.contains("passed")
  for index, row in ["Carys Pugh r3 c3", "Hana Novak r1 c6", "Gus Moreau r5 c5"] {
    expect rows_of(screen)[2 + index].starts_with(row)
  }
}

test "a name that's typed without n costs no paper" {
  var judge = judge_with_ann_and_bo()
  screen = judge.press("Paul Wu")
  expect judge.solvers() == ["Ann", "Bo"] and screen.contains("To undo, press Ctrl-Z.")
  _ = judge.press("Max Bryant{escape}")
  expect judge.solvers() == ["Ann", "Bo"] and judge.app.mode is :browsing
}

test "Ctrl-Z undoes on each of the four screens" {
  var judge = judge_with_ann_and_bo()
  _ = judge.press("xy{each(1..=4)}")
  expect judge.solvers() == ["Ann"]
  _ = judge.press(ctrl_z)
  expect judge.solvers() == ["Ann", "Bo"]
  expect judge.press(ctrl_z).contains("Undone: Filed the paper of Bo.")
}

test "each screen shows all of its key help" {
  if each(false, true) { io.save("cup/puzzle.txt", with_divisions) }
  var judge = judge_at([add("Ann", "?", 540), add("Bo", ""), add("Cy", ".O."), accept("CAB")])
  for keys in ["1", "2", "a", "3", down, "4", "c"] {
    help = rows_of(judge.press(keys))[23]
    expect help.ends_with("w slips ctrl+z undo q quit") and not help.contains("…")
  }
}

test "stray typing on any screen costs no paper, unless it has x and then y" (choices: List<u8>) {
  // The letters that are shortcuts come up most often.
  keys = "xxxyyyuuuY 1234abcdefghijklmnoprstvwzUX'-./"
  typed = choices.first_items(30).map(choice => "{Char(keys[choice % keys.size])}").join("")
  var judge = judge_with_ann_and_bo()
  _ = judge.press(typed.replace("xy", "xay"))
  expect judge.solvers() == ["Ann", "Bo"]
}

// Flo has CO? at 1-Across, and Gus CA?. Neither can catch Ann.
fn judge_with_flo_and_gus() -> Judge {
  io.save("cup/puzzle.txt", puzzle_text + "prizes: First")
  var judge = judge_at([])
  _ = judge.press("nAnn\r5\r\rnFlo\r10\rco?\rnGus\r11\rca?\r")
  judge
}

// The count of papers beside an accepted word on the Answers screen.
fn count_for(screen: Str, word: Str) -> Text {
  after = screen.cut_text("✓ {word} at 1-Across").1 else panic("{word} isn't accepted")
  after.cut_text("│").0.trim()
}

test "a passed doubt counts as the letter that an alternative needs" {
  var judge = judge_with_flo_and_gus()
  _ = judge.press("2b")
  expect judge.scores() == ["480", "160", "330"] and judge.winners() == [0]

  report = judge.press("3ncog\r")
  expect report.contains("1 score changed.") and report.contains("160 → 355")
  expect report.contains("No prize is affected.") and count_for(judge.press("\r"), "COG") == "1"
  expect judge.slip_of("Flo") == """
    Flo
    Warm-up, handed in at 10:00

    8 of 8 words × 10          80
    5 full minutes left × 25  125
    0 letter errors × 25        0
    Perfect grid              150
    Total                     355

    Place 2 of 3 marked so far.

    The editor accepted COG at 1-Across. It counts for you, with the benefit of the doubt.
    Accepted answers raised your score from 160 to 355.

    At row 1, column 3: hard to read, and given the benefit of the doubt.
    """

  expect judge.press("ncab").contains("That's 0 papers so far.")
  expect count_for(judge.press("\r\r"), "CAB") == "0"
    and not judge.slip_of("Gus").contains("editor")
  expect judge.scores() == ["480", "355", "330"] and judge.winners() == [0]

  expect judge.press("2a\rt").contains("Ruled T for Flo")
  expect judge.scores() == ["480", "160", "330"] and judge.winners() == [0]
}

test "it counts as that letter if b comes last" {
  var judge = judge_with_flo_and_gus()
  _ = judge.press("3ncog\r\rncab\r\r")
  expect judge.scores() == ["480", "125–355", "135–330"]
  _ = judge.press("2b")
  expect judge.scores() == ["480", "355", "330"] and judge.winners() == [0]
}

test "it counts as that letter on a desk that was saved when it didn't" {
  io.save("cup/puzzle.txt", puzzle_text + "prizes: First")
  io.save(
    "cup/desk.json",
    `{"solution":["CAT#","ARE#","BEND","##SO"],"alternatives":[`
      + `{"entries":[{"square":0,"letter":"C"},{"square":1,"letter":"O"},{"square":2,"letter":"G"}]},`
      + `{"entries":[{"square":0,"letter":"C"},{"square":1,"letter":"A"},{"square":2,"letter":"B"}]}`
      + `],"papers":[{"solver":"Ann","seconds":300,"marks":[],"divisions":[]},`
      + `{"solver":"Flo","seconds":600,"marks":[[1,{"written":"O"}],[2,"passed"]],"divisions":[]},`
      + `{"solver":"Gus","seconds":660,"marks":[[2,"passed"]],"divisions":[]}`
      + `],"has_every_paper":false}`,
  )
  judge = judge_at([])
  expect judge.scores() == ["480", "355", "330"] and judge.winners() == [0]
}

test "two alternatives that need different letters from a passed doubt count until it's ruled" {
  io.save("cup/puzzle.txt", puzzle_text + "prizes: First")
  var judge = judge_at([])
  _ = judge.press("3ndot\r\rn\thub\r\r1nAnn\r5\r\rnBo\r10\r?ot1\t?ub\r")
  expect judge.scores()[1] == "90–355"
  _ = judge.press("2b")
  expect judge.scores()[1] == "355"
  _ = judge.press("a\rd")
  expect judge.scores()[1] == "160"
}

test "a long prize name doesn't hide the winners" {
  long = "The Chambers Dictionary and a year's subscription to The Listener"
  io.save("cup/puzzle.txt", puzzle_text + "prizes: {long}, A pen")
  var judge = judge_at([add("Ann Lee", "", 300), add("Bo", "", 360)])
  expect prizes_on(judge.press("4c"))[1..].join("\n") == """
    {long}
           settled      Ann Lee
    A pen  settled      Bo
    """
}

test "a long prize name doesn't hide those who share it" {
  long = "The Margaret Farrar Memorial Trophy and a $100 book token"
  io.save("cup/puzzle.txt", puzzle_text + "prizes: {long}, Second, Third")
  var judge = judge_at([add("Ann Lee", "", 300), add("Bo", "", 300), add("Cy", "", 360)])
  expect prizes_on(judge.press("4c"))[1..].join("\n") == """
    {long}
            settled      shared by Ann Lee and Bo
    Second  settled      shared by Ann Lee and Bo
    Third   settled      Cy
    """
}

// Scrolls through the prize list, and returns all of its lines.
fn Judge.whole_prize_list(edit self) -> List<Text> {
  var lines = List<Text>(), shown = List<Text>()
  var screen = @press("\t")
  loop {
    next = copy prizes_on(screen.replace("┃", "│"))[1..]
    if next == shown { return lines }

    lines.extend(if shown.is_empty() { next[..] } else { next.last_items(1) })
    (shown, screen) = (next, @press(down))
  }
}

test "from 80 columns up, any prizes show their names, states and winners, with no gaps" (
  seed: u64,
) {
  var rng = random.new(seed)
  words = [
    "A",
    "Trophy",
    "$100",
    "year's",
    "subscription",
    "ねこ",
    "book\ttoken",
    "Pokal".repeat(9),
  ]
  prizes = List.filled_by(1 + rng.below(3), index => {
    List.filled_by(1 + rng.below(12), _ => words[rng.below(words.size)]).join(" ") + "{index}"
  })

  io.save("cup/puzzle.txt", "minutes: 15\nprizes: {prizes.join(", ")}\nCAT")
  solvers = List.filled_by(1 + rng.below(5), index => {
    (if rng.chance(0.5) { "Bo" } else { long_names[rng.below(3)] }) + "{index}"
  })

  is_in_doubt = solvers.size > 1 and rng.chance(0.3)
  var judge = judge_at(
    solvers.map(solver => add(solver, if is_in_doubt { "?" } else { "" })),
    size: (80 + rng.below(2) * rng.below(60), 24),
  )
  _ = judge.press("4c")

  winners = match solvers.size {
    1 => solvers[0]
    2 => "{solvers[0]} and {solvers[1]}"
    3 => "{solvers[0]}, {solvers[1]} and {solvers[2]}"
    else => "{solvers[..3].join(", ")} and {(solvers.size - 3).with_noun("other")}"
  }

  var expected = ""
  for place, prize in prizes {
    expected.add(
      prize
        + if place >= solvers.size {
          "settled nobody"
        } else if is_in_doubt {
          "in doubt between {winners}"
        } else if solvers.size > 1 {
          "settled shared by {winners}"
        } else {
          "settled {winners}"
        }
    )
  }

  lines = judge.whole_prize_list()
  expect lines.join("").replace(" ", "") == expected.words().list().join("")
  expect not lines.has("")
}

test "a prize's name stays beside its winners wherever there's room for both" {
  long = "The Margaret Farrar Memorial Trophy and a $100 book token"
  io.save("cup/puzzle.txt", puzzle_text + "prizes: {long}")
  (solver, columns) = each(("Bo", 80), ("Christopher Vanderbilt", 120))
  var judge = judge_at([add(solver, "")], size: (columns, 24))
  expect prizes_on(judge.press("4c"))[1..] == ["{long}  settled      {solver}"]
}
