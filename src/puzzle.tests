test "a puzzle needs only a time limit and a grid" {
  puzzle = Puzzle.parse("\u{feff}Minutes: 15\r\n\r\n#AT\r\nON#\r\n")
  expect puzzle.minutes == 15 and puzzle.grid.lines() == ["#AT", "ON#"]
  expect puzzle.rates == Rates { word: 10, minute: 25, letter_error: 25, perfect_grid: 150 }
  expect puzzle.prizes == ["First", "Second", "Third"]
}

test "a puzzle can set its own terms" {
  puzzle = Puzzle.parse("""
    title: Round 2: Themeless
    minutes: 20
    prizes: Cup, Book token
    points per word: 1
    points per minute: 2
    points per letter error: 3
    points for a perfect grid: 4
    AT
    """)

  expect puzzle.title == "Round 2: Themeless" and puzzle.prizes == ["Cup", "Book token"]
  expect puzzle.rates == Rates { word: 1, minute: 2, letter_error: 3, perfect_grid: 4 }
}

fn refusal(text: Str) -> Text {
  _ = Puzzle.parse(text) catch e { return e.message }
  "accepted"
}

expect refusal("AT") == `it needs a time limit, as in "minutes: 15"`
expect refusal("minutes: -1\nAT") == `"minutes" needs a whole number from 0 to 4294967295`
expect refusal("minutes: 1\nminutes: 2\nAT") == `"minutes" is set twice`
expect refusal("minuets: 1\nAT") == `there's no setting named "minuets"`
expect refusal("minutes: 1\nprizes: A,,B\nAT") == `"prizes" needs names with commas between them`
expect refusal("minutes: 1") == "there's no grid"

test "any text is read or refused" (text: Text) { _ = refusal("minutes: 1\n{text}") }

test "a puzzle is refused if its top score is too large to add up" {
  most = u32.max_value()
  expect refusal("minutes: {most}\npoints per minute: {most}\nAT")
    == "a perfect paper would score too many points to add up"
}

test "a puzzle can have divisions, each with its own prizes" {
  puzzle = Puzzle.parse("""
    division Rookie: Gold, Silver
    minutes: 15
    DIVISION\t Under  18 : Cup
    division\u{a0}Division: Gold
    AT
    """)

  expect puzzle.prizes == ["First", "Second", "Third"]
  expect puzzle.divisions == [
    Division { name: "Rookie", prizes: ["Gold", "Silver"] },
    Division { name: "Under  18", prizes: ["Cup"] },
    Division { name: "Division", prizes: ["Gold"] },
  ]
}

test "a division needs prizes, and a name that can be typed and told from the others" {
  no_name = `a division needs a name, as in "division Rookie: Gold"`
  (line, reason) = each(
    ("division : Cup", no_name),
    ("division \u{200b}: Cup", no_name),
    ("division rookie: Cup", `the division "rookie" is set twice`),
    ("division Rookie: Cup", `the division "Rookie" is set twice`),
    ("division top\u{a0} TEN: Cup", "the division \"top\u{a0} TEN\" is set twice"),
    ("division overall: Cup", `a division can't be named "overall", which is every paper's list`),
    ("division A, B: Cup", `the division "A, B" has a comma in its name`),
    ("division Junior:", `"division Junior" needs names with commas between them`),
    ("divisions: Junior", `there's no setting named "divisions"`),
  )
  expect refusal("minutes: 1\ndivision Rookie: Gold\ndivision Top ten: Pen\n{line}\nAT") == reason
}

test "any division line is read or refused" (name: Text, prizes: Text) {
  _ = refusal("minutes: 1\nAT\ndivision{name}:{prizes}\ndivision {name}:{prizes}")
}
