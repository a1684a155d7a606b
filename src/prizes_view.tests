// The Prizes screen: its lists and standings, and how it lays out long names.
import io
import random
import unicode
import ./examples { add, add_to, puzzle_text }
import ./judging { Judge, judge_at, judge_with_divisions, prizes_on, rows_of, standings_on }
import ./keys { clear_field, ctrl_z, down }

with Fs, Disk, FileInfo, FileControl = examples.disk_with_puzzle()

const long_names: List<Text> = [
  "Margaret Okonkwo-Bell",
  "Christopher Vanderbilt",
  "Alexandra Fitzgerald",
]

// Scrolls through the prize list, and returns all of its lines.
fn Judge.whole_prize_list(edit self) -> List<Text> {
  var lines = List<Text>(), shown = List<Text>()
  var screen = @press("\t")
  loop {
    next = copy prizes_on(screen.replace("┃", "│"))[1..]
    if next == shown { return lines }

    lines.extend(if shown.is_empty() { next[..] } else { next.last_items(1) })
    (shown, screen) = (next, @press(down))
  }
}

test "a prize is settled once every paper is in and its doubts are ruled" {
  var judge = judge_at([add("Ann", "?", 540), add("Bo", "")])
  expect judge.press("4").contains("First   in doubt     between Bo and Ann")
  expect judge.press("2\rc").contains("No doubt could change a prize.")
  expect judge.press("4").contains("First   provisional  Ann")
  expect judge.press("c").contains("First   settled      Ann")
  expect judge.press("o").contains("First   provisional  Ann")
  expect judge.press("{ctrl_z}{ctrl_z}{ctrl_z}2\r!4c").contains("First   settled      Bo")
}

test "a late paper keeps the perfect-grid bonus, and can win" {
  var judge = judge_at([add("Ann", "", 2400), add("Bo", "X", 540)])
  expect prizes_on(judge.press("4c"))[1..3]
    == ["First   settled      Ann", "Second  settled      Bo"]
  expect judge.scores() == ["230", "185"] and judge.slip_of("Ann").contains("(over the limit)")
}

test "a tie is shown as a shared prize" {
  var judge = judge_at("A B C D E".words().map(name => add(name, "")) + [:close_entries])
  expect judge.press("4").contains("Third   settled      shared by A, B, C and 2 others")
}

test "the standings show each paper's own place, time, errors and score, best first" {
  var judge = judge_at([
    add("Ann", "X"),
    add("Bo", "?X", 540),
    add("Cy", ""),
    add("Di", ""),
    add("Ed", "XXX"),
    :close_entries,
  ])
  screen = judge.press("4")
  expect prizes_on(screen)[1..] == [
    "First   settled      shared by Cy and Di",
    "Second  settled      shared by Cy and Di",
    "Third   in doubt     between Ann and Bo",
  ]
  expect standings_on(screen) == [
    "1= Cy 10:00 0 355",
    "1= Di 10:00 0 355",
    "3–4 Ann 10:00 1 160",
    "3–4 Bo 9:00 1–2 150–185",
    "5 Ed 10:00 3 90",
  ]
  heading_row = rows_of(screen)[0]
  expect heading_row.contains("Doubts (1)") and heading_row.contains("Prizes (2/3)")
}

test "d steps through the lists, each with its own prizes and standings" {
  var judge = judge_with_divisions()
  overall = judge.press("4")
  expect overall.contains("Prizes (6/6)") and overall.contains("d division")
  expect prizes_on(overall) == ["Overall", "First   settled      Ann", "Second  settled      Bo"]
  expect standings_on(overall).size == 5

  rookie = judge.press("d")
  expect prizes_on(rookie) == ["Rookie", "Gold    settled      Cy", "Silver  settled      Di"]
  expect standings_on(rookie) == ["1 Cy 7:00 0 430", "2 Di 8:00 0 405", "3 Ed 9:00 0 380"]
  expect prizes_on(judge.press("d")) == ["Senior", "Cup  settled      Ann"]

  seaside = judge.press("d")
  expect prizes_on(seaside) == ["Seaside", "Shell  settled      nobody"]
    and standings_on(seaside).is_empty()
  expect judge.press("\r") == seaside and judge.press("d") == overall
}

test "a comma ends a prize's name, a colon ends a division's, and 7 isn't 007" {
  io.save("cup/puzzle.txt", puzzle_text + "prizes: $1,000, $500\ndivision Age: 60s: Gold")
  var judge = judge_at([])
  expect prizes_on(judge.press("n7\r5\ra\r\rn007\r6\r\r\rnBo\r7\r\r\r4c"))
    == ["Overall", "$1    settled      7", "000   settled      007", "$500  settled      Bo"]
  expect prizes_on(judge.press("d")) == ["Age", "60s: Gold  settled      7"]
}

test "d does nothing on a puzzle with no divisions" {
  var judge = judge_at([add("Ann", ""), add("Bo", "")])
  screen = judge.press("4{down}")
  expect prizes_on(screen)[0] == "Prizes" and not screen.contains("division")
  expect judge.press("d") == screen and judge.app.rank == 1
}

test "Enter opens the selected paper of the list that's shown, which starts at its first" {
  var judge = judge_with_divisions()
  _ = judge.press("4{down}{down}{down}{each("", "dddd", "\tdddd")}d{down}\r")
  expect judge.app.tab is :papers and judge.papers()[judge.app.paper].solver == "Di"
}

test "papers that tie in a division share its prizes, until one of them leaves it" {
  var judge = judge_with_divisions()
  shared: List<Text> = [
    "Rookie",
    "Gold    settled      shared by Cy and Ed",
    "Silver  settled      shared by Cy and Ed",
  ]
  expect prizes_on(judge.press("/Ed\re\r{clear_field}7:00\r\r4d")) == shared

  _ = judge.press("w")
  expect io.exists("cup/slips.txt")
  expect prizes_on(judge.press("1/Cy\re\r\r{clear_field}\r4"))
    == ["Rookie", "Gold    settled      Ed", "Silver  settled      Di"]
  expect not io.exists("cup/slips.txt")

  _ = judge.press(ctrl_z)
  var reopened = judge_at([])
  expect prizes_on(reopened.press("4d")) == shared
}

// The rest of this file is about the layout of a prize list.

test "a three-way tie shows every winner at 80 columns" {
  var judge = judge_at(long_names.map(name => add(name, "", 300)))
  screen = judge.press("4c")
  expect prizes_on(screen)[1..].join("\n") == """
    First   settled      shared by Margaret Okonkwo-Bell, Christopher Vanderbilt
                                   and Alexandra Fitzgerald
    Second  settled      shared by Margaret Okonkwo-Bell, Christopher Vanderbilt
                                   and Alexandra Fitzgerald
    Third   settled      shared by Margaret Okonkwo-Bell, Christopher Vanderbilt
                                   and Alexandra Fitzgerald
    """
  expect not screen.contains("…")
}

test "a lone winner's long name goes on to a second line, and an unclaimed prize is nobody's" {
  var judge = judge_at([add(long_names.join(" "), "")])
  expect prizes_on(judge.press("4c"))[1..] == [
    "First   settled      Margaret Okonkwo-Bell Christopher Vanderbilt Alexandra",
    "                     Fitzgerald",
    "Second  settled      nobody",
    "Third   settled      nobody",
  ]
}

test "a prize list that's too tall scrolls to its last name" {
  var judge = judge_at(long_names.map(name => add(name, "", 300)), size: (60, 24))
  expect judge.press("4c").count("and Alexandra Fitzgerald") == 2
  expect judge.press("\t{down}").count("and Alexandra Fitzgerald") == 3
}

test "at any width, a prize's names are all there, each line starting under the first" (seed: u64) {
  var rng = random.new(seed)
  io.save("cup/puzzle.txt", "minutes: 15\nprizes: Cup\nCAT")
  parts = ["Al", "Okonkwo-Bell", "Zoë", "ねこ", "van der", "Vanderbilt"]
  names = List.filled_by(2 + rng.below(4), index => {
    List.filled_by(1 + rng.below(3), _ => parts[rng.below(parts.size)]).join(" ") + "{index}"
  })

  (picture, keys, start) = [
    ("", "4c", "Cup  settled      shared by "),
    ("", "4", "Cup  provisional  shared by "),
    ("?", "4c", "Cup  in doubt     between "),
  ][rng.below(3)]
  width = 55 + rng.below(60)
  var judge = judge_at(names.map(name => add(name, picture)), size: (width, 24))

  lines = judge.press(keys).lines()[2..]
  end = lines.find_where(line => line.starts_with("╰") or line.contains("No prize is"))
  rows = lines[..end else panic("the list has no end")].map(line => line.replace("│", ""))
  var shown = List<Text>()
  for index, row in rows {
    rest = row.strip_prefix(if index == 0 { copy start } else { " ".repeat(start.size) })
    expect rest is some(text) and not text.starts_with(" ")
    shown.push(row[start.size..].trim_end())
  }

  expected = match names.size {
    2 => "{names[0]} and {names[1]}"
    3 => "{names[0]}, {names[1]} and {names[2]}"
    4 => "{names[..3].join(", ")} and 1 other"
    else => "{names[..3].join(", ")} and 2 others"
  }

  expect shown.join("").replace(" ", "") == expected.replace(" ", "")

  // The borders and the scroll bar take three columns.
  room = width - 3 - start.size
  for name in names.first_items(3) {
    expect shown.any(row => row.contains(name)) or unicode.display_width("and {name}") > room
  }

  expect (shown.size == 1) == (unicode.display_width(expected) <= room)
}

test "a prize's name stays beside its winners wherever there's room for both" {
  long = "The Margaret Farrar Memorial Trophy and a $100 book token"
  io.save("cup/puzzle.txt", puzzle_text + "prizes: {long}")
  (solver, width) = each(("Bo", 80), ("Christopher Vanderbilt", 120))
  var judge = judge_at([add(solver, "")], size: (width, 24))
  expect prizes_on(judge.press("4c"))[1..] == ["{long}  settled      {solver}"]
}

test "a long prize name doesn't hide the winners" {
  long = "The Chambers Dictionary and a year's subscription to The Listener"
  io.save("cup/puzzle.txt", puzzle_text + "prizes: {long}, A pen")
  var judge = judge_at([add("Ann Lee", "", 300), add("Bo", "", 360)])
  expect prizes_on(judge.press("4c"))[1..].join("\n") == """
    {long}
           settled      Ann Lee
    A pen  settled      Bo
    """
}

test "a long prize name doesn't hide those who share it" {
  long = "The Margaret Farrar Memorial Trophy and a $100 book token"
  io.save("cup/puzzle.txt", puzzle_text + "prizes: {long}, Second, Third")
  var judge = judge_at([add("Ann Lee", "", 300), add("Bo", "", 300), add("Cy", "", 360)])
  expect prizes_on(judge.press("4c"))[1..].join("\n") == """
    {long}
            settled      shared by Ann Lee and Bo
    Second  settled      shared by Ann Lee and Bo
    Third   settled      Cy
    """
}

test "a division's long prize name has its own line, both in doubt and settled" {
  long = "The Margaret Farrar Memorial Trophy and a $100 book token"
  io.save("cup/puzzle.txt", puzzle_text + "division Rookie: {long}, Pen")
  var judge = judge_at([add_to(["Rookie"], "Ann Lee", 5, "?"), add_to(["Rookie"], "Bo", 6)])
  expect prizes_on(judge.press("4cd")).join("\n") == """
    Rookie
    {long}
         in doubt     between Bo and Ann Lee
    Pen  in doubt     between Bo and Ann Lee
    """
  expect prizes_on(judge.press("2\rc4")).join("\n") == """
    Rookie
    {long}
         settled      Ann Lee
    Pen  settled      Bo
    """
}

test "from 80 columns up, any prizes show their names, states and winners, with no gaps" (
  seed: u64,
) {
  var rng = random.new(seed)
  words = [
    "A",
    "Trophy",
    "$100",
    "year's",
    "subscription",
    "ねこ",
    "book\ttoken",
    "Pokal".repeat(9),
  ]
  prizes = List.filled_by(1 + rng.below(3), index => {
    List.filled_by(1 + rng.below(12), _ => words[rng.below(words.size)]).join(" ") + "{index}"
  })

  io.save("cup/puzzle.txt", "minutes: 15\nprizes: {prizes.join(", ")}\nCAT")
  solvers = List.filled_by(1 + rng.below(5), index => {
    (if rng.chance(0.5) { "Bo" } else { long_names[rng.below(3)] }) + "{index}"
  })

  is_in_doubt = solvers.size > 1 and rng.chance(0.3)
  var judge = judge_at(
    solvers.map(solver => add(solver, if is_in_doubt { "?" } else { "" })),
    size: (80 + rng.below(2) * rng.below(60), 24),
  )
  _ = judge.press("4c")

  winners = match solvers.size {
    1 => solvers[0]
    2 => "{solvers[0]} and {solvers[1]}"
    3 => "{solvers[0]}, {solvers[1]} and {solvers[2]}"
    else => "{solvers[..3].join(", ")} and {(solvers.size - 3).with_noun("other")}"
  }

  var expected = ""
  for place, prize in prizes {
    expected.add(
      prize
        + if place >= solvers.size {
          "settled nobody"
        } else if is_in_doubt {
          "in doubt between {winners}"
        } else if solvers.size > 1 {
          "settled shared by {winners}"
        } else {
          "settled {winners}"
        }
    )
  }

  lines = judge.whole_prize_list()
  expect lines.join("").replace(" ", "") == expected.words().list().join("")
  expect not lines.has("")
}
