import ./examples { alternative_of, paper_of, small_puzzle }

fn key_with(alternatives: [Str]) -> AnswerKey {
  AnswerKey { puzzle: small_puzzle(), alternatives: alternatives.map(alternative_of) }
}

// Returns the complete words, the letter errors and the total.
fn marked(
  picture: Str,
  accepted: [Str] = [],
  seconds: u32 = 600,
  outlook: Outlook = :low,
) -> (Int, Int, Int) {
  score = key_with(accepted).score(paper_of(picture, seconds), outlook)
  (score.complete_words, score.letter_errors, score.total())
}

test "a perfect grid gets its words, its time and the bonus" { expect marked("") == (8, 0, 355) }

test "a wrong square is one letter error, and spoils both of its words" {
  expect marked(each("X", "_", "?")) == (6, 1, 160)
}

test "two wrong squares in a word spoil it once" { expect marked("XX") == (5, 2, 125) }

test "a square that's in one word spoils just that one" {
  key = AnswerKey { puzzle: Puzzle.parse("minutes: 10\nCAT\nU#O\nPOP") }
  score = key.score(paper_of(".O."), :low)
  expect score.complete_words == 3 and score.letter_errors == 1
}

test "only full minutes count, and a late paper loses nothing more" {
  expect marked("", seconds: 601) == (8, 0, 330)
  expect marked("", seconds: 840) == (8, 0, 255)
  expect marked("", seconds: each(841, 900, 5000)) == (8, 0, 230)
}

test "letter errors use up the time bonus, and no more" {
  expect marked("XXX", seconds: 780) == (4, 3, 40)
  expect marked("___. ___. ____ ..__") == (0, 12, 0)
}

test "a ruling on a doubt counts as what was ruled" {
  var ruled = paper_of("")
  ruled.marks[0] = :read_as('C')
  expect key_with([]).score(ruled, :low).total() == 355
  ruled.marks[0] = each(:read_as('G'), :illegible)
  expect key_with([]).score(ruled, :best).total() == 160
}

test "a whole alternative is as good as the solution, in the crossing words too" {
  expect marked(each("", ".OG"), [".OG"]) == (8, 0, 355)
}

test "part of an alternative earns nothing" {
  expect marked(each(".O.", "..G"), [".OG"]) == (6, 1, 160)
  expect marked(".O_", [".OG"]) == (5, 2, 125)
}

test "two alternatives can't be mixed into a third" {
  expect marked(each(".O.", "..B"), ["COT", "CAB"]) == (8, 0, 355)
  expect marked(".OB", ["COT", "CAB"]) == (5, 2, 125)
}

test "a passed doubt is the solution's letter, and any that an alternative needs" {
  outlook: Outlook = each(:low, :best)
  expect marked("~", outlook: outlook) == (8, 0, 355)
  expect marked("~O.", ["COT"], outlook: outlook) == (8, 0, 355)
  expect marked(".O~", ["COG"], outlook: outlook) == (8, 0, 355)
  expect marked("XO~", ["COG"], outlook: outlook) == (5, 2, 125)
}

test "a passed doubt's floor and best are an open one's" {
  expect marked(each(".O~", ".O?"), ["COG"], outlook: :floor) == (5, 2, 125)
  expect marked(each(".O~", ".O?"), ["COG"], outlook: :best) == (8, 0, 355)
}

test "a doubt that could complete an alternative carries all of it" {
  expect marked(".O?", [".OG"], outlook: :low) == (5, 2, 125)
  expect marked(".O?", [".OG"], outlook: :best) == (8, 0, 355)
}
