import ./desk { Change }
import ./examples { accept, add, desk_after }

fn first_slip(changes: [Change]) -> Text {
  desk = desk_after(changes)
  lines(desk, Results.of(desk), 0).join("\n")
}

test "a slip explains the score, the place and each square" {
  changes = [
    add("Ann", ".OG. ?... .... .._?"),
    add("Bo", ""),
    accept("COG"),
    :rule(0, 4, 'A'),
    :rule(0, 15, 'Q'),
    :close_entries,
  ]
  expect first_slip(changes) == """
    Ann
    Warm-up, handed in at 10:00

    5 of 8 words × 10          50
    5 full minutes left × 25  125
    2 letter errors × 25      -50
    No perfect-grid bonus       0
    Total                     125

    Place 2 of 2.
    Second: won, and settled.

    The editor accepted COG at 1-Across, which you have.
    Accepted answers raised your score from 55 to 125.

    At row 2, column 1: ruled to be A, which is right.
    At row 4, column 3: a blank in place of S, which spoils 3-Down and 7-Across.
    At row 4, column 4: ruled to be Q in place of O, which spoils 6-Down and 7-Across.
    """
}

test "a slip says why part of an alternative earned nothing" {
  slip = first_slip([add("Ann", ".O."), accept("COG")])
  expect slip.contains("but only as a whole. You have just part of it.")
    and not slip.contains("raised")
  expect not first_slip([add("Ann", ""), accept("COG")]).contains("editor")
}

test "a slip with an open doubt promises nothing" {
  slip = first_slip([add("Ann", ".O?", 540), add("Bo", ""), accept("COG"), :close_entries])
  expect slip.contains("Total so far              150\nAt most, after rulings    380")
  expect slip.contains("Place 1–2 of 2.\nFirst: possible, but in doubt.")
  expect slip.contains("depends on a ruling") and not slip.contains("settled")
}

// The slip of a paper that's handed in at 5:00, with single spaces in its table.
fn slip_for(picture: Str, alternatives: [Str]) -> Text {
  slip = first_slip([add("Ann", picture, 300)] + alternatives.map(other => accept(other)))
  slip.lines().map(line => line.words().list().join(" ")).join("\n")
}

test "a slip doesn't say that a solver has a crossing word" {
  slip = slip_for(".O.. .... .X..", ["COT"])
  expect slip.contains("The editor accepted COT at 1-Across, which you have.")
  expect not slip.contains("ORE") and slip.contains("Total 285")
}

test "an alternative has the same name on a slip that lacks it, or may" {
  part = slip_for("COX", ["COT"])
  expect part.contains(
    "The editor accepted COT at 1-Across, but only as a whole. You have just part of it."
  )
  expect part.contains("Total 250")

  doubt = slip_for("CO?", ["COT"])
  expect doubt.contains(
    "The editor accepted COT at 1-Across. Whether you have all of it depends on a ruling."
  )
  expect doubt.contains("Total so far 250\nAt most, after rulings 480")
}

test "a word that crosses two alternatives is named by neither" {
  slip = slip_for(".O.. .... .A..", ["COT", ".... .... BAND"])
  expect slip.contains("The editor accepted COT at 1-Across, which you have.")
  expect slip.contains("The editor accepted BAND at 5-Across, which you have.")
  expect not slip.contains("ORE") and not slip.contains("ARA") and slip.contains("Total 480")
}

test "an alternative of one square is named by that square" {
  slip = slip_for("_O_", [".O."])
  expect slip.contains("The editor accepted O at row 1, column 2, which you have.")
  expect not slip.contains("COT") and slip.contains("Total 250")
}

test "a crossing word is named if the alternative spans all of it" {
  slip = slip_for(".O.. .... .X..", ["COT. .R.. .E.."])
  expect slip.contains(
    "The editor accepted COT at 1-Across and ORE at 2-Down, but only as a whole. You have just part of it."
  )
  expect slip.contains("Total 250")
}

test "a square outside the alternative's words is named after them" {
  slip = slip_for(".O.. .... .A..", ["COT. .... .A.."])
  expect slip.contains(
    "The editor accepted COT at 1-Across and A at row 3, column 2, which you have."
  )
  expect slip.contains("Total 480")
}

test "a slip says when a prize is shared, or waits for other papers" {
  tie = [add("Ann", ""), add("Bo", "")]
  expect first_slip(tie).contains("Place 1= of 2 marked so far.\nFirst: provisional")
  expect first_slip(tie + [:close_entries])
    .ends_with("First: shared, and settled.\nSecond: shared, and settled.")
}

type Seconds = u32 where it <= 1000

test "the printed points add up to the score in the standings" (marks: [u8; 3], seconds: Seconds) {
  picture = marks.map(mark => "{Char(".X_?~OG"[mark % 7])}").join("")
  desk = desk_after([add("Ann", picture, seconds), accept("COG")])
  found = Results.of(desk)
  printed =
    lines(desk, found, 0)[3..8].map(line => line.words().last()?.to_int() else panic("no points"))
  expect printed[..4].sum() == printed[4] and printed[4] == found.standings[0].low.total()
}

// What the slip says after the name of each alternative that it mentions.
fn verdicts(desk: Desk, paper: Size) -> List<Text> {
  lines(desk, Results.of(desk), paper)
    .filter(line => line.starts_with("The editor accepted "))
    .map(line => line.trim_prefix("The editor accepted ").replace(" at 1-Across", ""))
}

test "a slip speaks of part of an alternative only to explain an error" {
  papers = [("Ann", ".O."), ("Ed", ".OG"), ("Bo", "..G"), ("Cy", ".OB"), ("Di", ".O?")]
  desk = desk_after(
    papers.map(((solver, picture)) => add(solver, picture, 300)) + [accept("COT"), accept("COG")]
  )
  expect Results.of(desk).standings.map(wording.points) == ["480", "480", "285", "250", "250–480"]

  part = ", but only as a whole. You have just part of it."
  depends = ". Whether you have all of it depends on a ruling."
  expect verdicts(desk, 0) == ["COT, which you have."]
  expect verdicts(desk, 1) == ["COG, which you have."]
  expect verdicts(desk, 2) == ["COG{part}"]
  expect verdicts(desk, 3) == ["COT{part}", "COG{part}"]
  expect verdicts(desk, 4) == ["COT{depends}", "COG{depends}"]

  ruled = desk.after(:rule(4, 2, 'G'))
  expect wording.points(Results.of(ruled).standings[4]) == "480"
  expect verdicts(ruled, 4) == ["COG, which you have."]
}

test "a slip whose doubts are all passed has a plain total, and says which they are" {
  expect first_slip([add("Ann", "~... .... .... ...~"), :close_entries]) == """
    Ann
    Warm-up, handed in at 10:00

    8 of 8 words × 10          80
    5 full minutes left × 25  125
    0 letter errors × 25        0
    Perfect grid              150
    Total                     355

    Place 1 of 1.
    First: won, and settled.

    At row 1, column 1: hard to read, and given the benefit of the doubt.
    At row 4, column 4: hard to read, and given the benefit of the doubt.
    """
}

test "a slip doesn't say that a solver has, or lacks, a letter that nobody has read" {
  counted = slip_for("~OT", ["COT"])
  expect counted.contains(
    "The editor accepted COT at 1-Across. It counts for you, with the benefit of the doubt."
  )
  expect counted.contains("Total 480") and not counted.contains("which you have")

  hidden = slip_for("CO~", ["COG"])
  expect hidden.contains(
    "The editor accepted COG at 1-Across. It counts for you, with the benefit of the doubt."
  )
  expect hidden.contains("Total 480")

  expect not slip_for(each("..~", "?.~", "~~~"), ["CAB"]).contains("editor")
}
