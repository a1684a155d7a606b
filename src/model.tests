// Compares the results with a slow model, which tries every way to rule the doubts. The model works
// on whole grids of characters, and calls none of the program's code.
import random
import ./desk { Desk }
import ./examples { accept, paper_of }
import ./paper { Paper }
import ./puzzle { Puzzle }
import ./results { Doubt, Results }
import ./slip

// A puzzle, and where and when its papers go wrong. No solution has an X or a Y.
data Terms {
  solution: Text,
  columns: Int,
  minutes: Int = 15,
  prize_count: Int = 3,
  per_word: Int = 10,
  per_minute: Int = 25,
  per_error: Int = 25,
  for_perfect: Int = 150,
  // Marks fall in a few squares, from a few letters, so that they often meet an alternative.
  busy: List<Int>,
  times: List<Int>,
}

const warm_up = Terms {
  solution: "CAT#ARE#BEND##SO",
  columns: 4,
  busy: [0, 1, 2, 4, 5, 15],
  times: [540, 600, 601, 840, 900, 900],
}

fn open_squares(solution: Str) -> List<Int> {
  List.filled_by(solution.size, square => square).filter(square => solution[square] != '#')
}

// Cuts each row and column at its blocks.
fn words_of(solution: Str, columns: Int) -> List<List<Int>> {
  rows = solution.size / columns
  lines = List.filled_by(rows, row => List.filled_by(columns, column => row * columns + column))
    + List.filled_by(columns, column => List.filled_by(rows, row => row * columns + column))

  var words = List<List<Int>>()
  for line in lines {
    words.push([])
    for square in line {
      if solution[square] == '#' { words.push([]) } else { words[words.size - 1].push(square) }
    }
  }

  words.filter(word => word.size > 1)
}

expect words_of(warm_up.solution, 4) == [
  [0, 1, 2],
  [4, 5, 6],
  [8, 9, 10, 11],
  [14, 15],
  [0, 4, 8],
  [1, 5, 9],
  [2, 6, 10, 14],
  [11, 15],
]

// Each doubt multiplies the outcomes by four.
const max_doubts = 4

// The grids are pictures, as in examples.tests.
data Contest {
  terms: Terms,
  words: List<List<Int>>,
  grids: List<List<u8>> = [],
  times: List<Int> = [],
  alternatives: List<List<u8>> = [],
  divisions: List<Division> = [],
}

data Division { name: Text, prize_count: Int, papers: List<Int> }

// Every paper competes overall, and in each of its divisions.
fn lists_of(contest: Contest) -> List<Division> {
  papers = List.filled_by(contest.grids.size, paper => paper)
  [Division { name: "", prize_count: contest.terms.prize_count, papers }] + contest.divisions
}

// A passed doubt counts as the solution's letter, and as the letter that any alternative needs.
fn model_score(contest: Contest, grid: [u8], seconds: Int) -> Int {
  terms = contest.terms
  solution = terms.solution
  letters = List.filled_by(grid.size, at => if grid[at] == '.' { solution[at] } else { grid[at] })
  open = open_squares(solution)

  var wrong = open.filter(square => not [solution[square], '~'].has(letters[square]))
  for other in contest.alternatives {
    span = open.filter(square => other[square] != '.')
    if span.all(square => [other[square], '~'].has(letters[square])) {
      wrong.retain(square => not span.has(square))
    }
  }

  var minutes = 0
  while seconds + (minutes + 1) * 60 <= terms.minutes * 60 { minutes += 1 }

  complete = contest.words.count(word => not word.any(square => wrong.has(square)))
  complete * terms.per_word
    + max(minutes * terms.per_minute - wrong.size * terms.per_error, 0)
    + if wrong.is_empty() { terms.for_perfect } else { 0 }
}

// `winners` has the papers for each prize of each list.
data Outcome { scores: List<Int>, winners: List<List<List<Int>>> }

// The digits of `number`, in base four, say how each doubt is ruled.
fn outcome(contest: Contest, doubts: [(Int, Int)], number: Int) -> Outcome {
  var grids = contest.grids
  for digit, (paper, square) in doubts { grids[paper][square] = "_.XY"[number / 4.pow(digit) % 4] }

  papers = List.filled_by(grids.size, paper => paper)
  scores = papers.map(paper => model_score(contest, grids[paper], contest.times[paper]))
  merits = papers.map(paper => (-scores[paper], contest.times[paper]))
  winners = lists_of(contest).map(list => {
    order = list.papers.map(paper => merits[paper]).sorted()
    List.filled_by(
      list.prize_count,
      place => list.papers.filter(paper => order.get(place) == merits[paper]),
    )
  })

  Outcome { scores, winners }
}

fn every_outcome(contest: Contest, doubts: [(Int, Int)]) -> List<Outcome> {
  List.filled_by(4.pow(doubts.size), number => outcome(contest, doubts, number))
}

// Returns each doubt's paper and square, whether it's open or passed.
fn doubts_of(contest: Contest) -> List<(Int, Int)> {
  var doubts = List<(Int, Int)>()
  for paper, grid in contest.grids {
    for square, mark in grid {
      if mark is '?' | '~' { doubts.push((paper, square)) }
    }
  }

  doubts
}

// Scores and places are by these, in which each passed doubt stays passed.
fn credited_outcomes(contest: Contest) -> List<Outcome> {
  open = doubts_of(contest).filter(((paper, square)) => contest.grids[paper][square] == '?')
  every_outcome(contest, open)
}

// The grid may be a single row or column, and any rate may be 0.
fn draw_terms(edit rng: random.Rng) -> Terms {
  columns = 1 + rng.below(5)
  rows = (if columns == 1 { 2 } else { 1 }) + rng.below(4)
  var drawn = List.filled_by(rows * columns, _ => "ABC#"[rng.below(4)])

  // The first two squares make a word, and a letter that's in no word becomes a block.
  (drawn[0], drawn[1]) = ('A', 'B')
  words = words_of(drawn.utf8_lossy(), columns)
  for square, edit letter in drawn {
    if not words.any(word => word.has(square)) { letter = '#' }
  }

  solution: Text = drawn.utf8_lossy()
  open = open_squares(solution)
  minutes = rng.below(7)
  rates = [0, 1, 2, 7, 25, 150]
  Terms {
    solution,
    columns,
    minutes,
    prize_count: 1 + rng.below(7),
    per_word: rates[rng.below(rates.size)],
    per_minute: rates[rng.below(rates.size)],
    per_error: rates[rng.below(rates.size)],
    for_perfect: rates[rng.below(rates.size)],
    busy: List.filled_by(6, _ => open[rng.below(open.size)]),
    times: List.filled_by(4, _ => rng.below(minutes + 2) * 60 + rng.below(2)),
  }
}

fn draw_contest(edit rng: random.Rng, terms: Terms) -> Contest {
  (solution, busy) = (terms.solution, terms.busy)
  var contest = Contest { terms, words: words_of(solution, terms.columns) }, doubts = 0

  for _ in 0..rng.below(4) {
    var picture = List.filled(solution.size, u8('.'))
    for _ in 0..rng.below(3) {
      square = busy[rng.below(busy.size)]
      picture[square] = solution[square]
    }

    for _ in 0..=rng.below(3) { picture[busy[rng.below(busy.size)]] = "XY"[rng.below(2)] }
    contest.alternatives.push_unique(picture)
  }

  for _ in 0..rng.below(7) {
    var picture = List.filled(solution.size, u8('.'))
    if contest.alternatives.get(rng.below(4)) is some(other) { picture = other }
    for _ in 0..rng.below(4) {
      mark = "XY_??"[rng.below(if doubts < max_doubts { 5 } else { 3 })]
      doubts += Int(mark == '?')
      picture[busy[rng.below(busy.size)]] = mark
    }

    contest.grids.push(picture)
    contest.times.push(terms.times[rng.below(terms.times.size)])
  }

  for name in ["Rookie", "Senior", "Seaside"].first_items(rng.below(4)) {
    papers = List.filled_by(contest.grids.size, paper => paper).filter(_ => rng.chance(0.6))
    contest.divisions.push(Division { name, prize_count: 1 + rng.below(3), papers })
  }

  // Any doubt may have been passed, since the desk may have changed after that.
  if rng.chance(0.5) {
    for (paper, square) in doubts_of(contest) {
      if rng.chance(0.6) { contest.grids[paper][square] = '~' }
    }
  }

  contest
}

fn prize_names(count: Int) -> Text {
  List.filled_by(count, place => "Prize {place + 1}").join(", ")
}

fn puzzle_file(contest: Contest) -> Text {
  terms = contest.terms
  """
    minutes: {terms.minutes}
    prizes: {prize_names(terms.prize_count)}
    {contest.divisions.map(each => "division {each.name}: {prize_names(each.prize_count)}").join("\n")}
    points per word: {terms.per_word}
    points per minute: {terms.per_minute}
    points per letter error: {terms.per_error}
    points for a perfect grid: {terms.for_perfect}
    {terms.solution.bytes.chunks(terms.columns).map(row => row.utf8_lossy()).join("\n")}
    """
}

fn desk_of(contest: Contest) -> Desk {
  var desk = Desk.empty(Puzzle.parse(puzzle_file(contest)))
  for paper, grid in contest.grids {
    desk = desk.after(:add_paper(Paper {
      ..paper_of(grid.utf8_lossy(), u32(contest.times[paper]), "{paper}"),
      divisions: contest.divisions.filter(each => each.papers.has(paper)).map(each => each.name),
    }))
  }

  for other in contest.alternatives { desk = desk.after(accept(other.utf8_lossy())) }
  desk.after(:close_entries)
}

test "scores, prizes and the queue agree with trying every ruling" (seed: u64) {
  var rng = random.new(seed)
  check_results(draw_contest(edit rng, warm_up))
}

test "they agree on any grid, with any points and any number of prizes" (seed: u64) {
  var rng = random.new(seed)
  terms = draw_terms(edit rng)
  check_results(draw_contest(edit rng, terms))
}

test "divisions change no score, overall place or overall prize, nor the start of the queue" (
  seed: u64,
) {
  var rng = random.new(seed)
  terms = draw_terms(edit rng)
  contest = draw_contest(edit rng, terms)
  found = Results.of(desk_of(contest))
  without = Results.of(desk_of(Contest { ..contest, divisions: [] }))
  expect found.standings == without.standings and [found.overall()] == without.lists

  for_overall = found.queue.first_items(without.queue.size)
  expect for_overall.map(doubt => Doubt { ..doubt, lists: doubt.lists[..1] }) == without.queue
}

test "a passed doubt is just the solution's letter, if no alternative needs another" (seed: u64) {
  var rng = random.new(seed)
  terms = draw_terms(edit rng)
  var contest = draw_contest(edit rng, terms)
  passed = doubts_of(contest).filter(((paper, square)) => contest.grids[paper][square] == '~')
  contest.alternatives.retain(other => passed.all(((_, square)) => other[square] is not 'X' | 'Y'))

  unmarked = Contest { ..contest, grids: contest.grids.map(grid => grid.replace("~", ".")) }
  (found, plain) = (Results.of(desk_of(contest)), Results.of(desk_of(unmarked)))
  expect found.standings == plain.standings
  expect found.lists.map(list => list.places_from_low)
    == plain.lists.map(list => list.places_from_low)
}

test "passing changes no prize, lowers no score, and leaves open only what's queued" (seed: u64) {
  var rng = random.new(seed)
  terms = if rng.chance(0.5) { warm_up } else { draw_terms(edit rng) }
  contest = draw_contest(edit rng, terms)
  desk = desk_of(contest)
  before = Results.of(desk)
  passed = desk.after(:pass(before.doubts_to_pass(desk)))
  after = Results.of(passed)

  expect after.lists.map(list => list.awards) == before.lists.map(list => list.awards)
  expect after.queue == before.queue and after.doubts_to_pass(passed).is_empty()
  for paper, standing in after.standings {
    expect standing.low.total() >= before.standings[paper].low.total()
    expect standing.best.total() >= before.standings[paper].best.total()
  }

  var expected = copy contest
  for (paper, square) in doubts_of(contest) {
    if not before.queue.any(doubt => doubt.paper == paper and doubt.square == square) {
      expected.grids[paper][square] = '~'
    }
  }

  expect passed == desk_of(expected)
  check_results(expected)
}

fn check_results(contest: Contest) {
  found = Results.of(desk_of(contest))
  solution = contest.terms.solution
  doubts = doubts_of(contest)
  outcomes = every_outcome(contest, doubts)

  // The best score is exact, unless two alternatives need different letters from one doubt.
  is_contested = doubts.any(((_, square)) => {
    "XY.".bytes.count(letter => contest.alternatives.any(other => {
      other[square] == if letter == '.' { solution[square] } else { letter }
    })) > 1
  })

  credited = credited_outcomes(contest)
  for paper, standing in found.standings {
    scores = credited.map(each => each.scores[paper])
    expect standing.low.total() == scores.min()
    expect scores.all(score => score <= standing.best.total())
    expect is_contested or standing.best.total() == scores.max()
  }

  lists = lists_of(contest)
  expect found.lists.size == lists.size
  for index, list in found.lists {
    expect list.awards.size == lists[index].prize_count
    expect list.ranking.map(paper => Int(paper))
      == lists[index].papers.sorted_by(paper => (-credited[0].scores[paper], contest.times[paper]))

    for place, award in list.awards {
      winners = outcomes.map(each => each.winners[index][place])
      is_fixed = winners.all(each => each == winners[0])
      if award.certainty is :settled {
        expect is_fixed and award.papers.map(paper => Int(paper)) == winners[0]
      } else {
        expect found.queue.any(doubt => doubt.lists.has(index))
        expect winners.all(each => each.all(paper => award.papers.has(paper)))

        // A prize is held up for no reason only where that, or a dead heat, blurs the picture.
        expect not is_fixed or is_contested or winners[0].size > 1
      }
    }
  }

  expect found.queue.size + found.other_doubts.size == doubts.size
  for digit, (paper, square) in doubts {
    queued = found.queue.first_where(doubt => doubt.paper == paper and doubt.square == square)
    for index in 0..lists.size {
      if queued is some(doubt) and doubt.lists.has(index) { continue }
      for number, each in outcomes {
        as_illegible = number - number / 4.pow(digit) % 4 * 4.pow(digit)
        expect each.winners[index] == outcomes[as_illegible].winners[index]
      }
    }
  }

  if is_contested { return }

  // A doubt is queued only for lists in which its paper could win or lose a prize. The highest of
  // those prizes sets its order, and an overall prize is higher than any division's.
  urgencies = found.queue.map(doubt => {
    at_stake = doubt.lists.map(index => {
      highest = List.filled_by(lists[index].prize_count, place => place).find_where(place => {
        outcomes.any(each => each.winners[index][place].has(doubt.paper))
      })

      (index > 0, highest else panic("the paper can't reach a prize in list {index}"))
    })

    (at_stake.min() else panic("it's queued for no list"), -doubt.stake)
  })

  expect urgencies.is_sorted()
}

// The claims end at the results, so this holds the words that a solver reads to the model.
test "a slip promises only what every ruling bears out, and all of it once they're made" (
  seed: u64,
) {
  var rng = random.new(seed)
  terms = draw_terms(edit rng)
  contest = draw_contest(edit rng, terms)
  doubts = doubts_of(contest)
  outcomes = every_outcome(contest, doubts)

  credited = credited_outcomes(contest)

  var desk = desk_of(contest)
  for paper in 0..contest.grids.size {
    lines = slip.lines(desk, Results.of(desk), paper)
    scores = credited.map(each => each.scores[paper])
    expect printed_total(lines) == scores.min()

    ceiling = lines.first_where(line => line.starts_with("At most")) else lines[7]
    expect scores.all(score => score <= last_number(ceiling))

    for index, list in lists_of(contest) {
      for place in 0..list.prize_count {
        said = prize_sentence(lines, list, place)
        expect (said == "possible, but in doubt." and list.papers.has(paper))
          or outcomes.all(each => said == settled_sentence(each.winners[index][place], paper))
      }
    }
  }

  number = rng.below(outcomes.size)
  for digit, (paper, square) in doubts {
    letters: [Char?] = [none, Char(terms.solution[square]), 'X', 'Y']
    desk = desk.after(:rule(paper, square, letters[number / 4.pow(digit) % 4]))
  }

  ruled = outcomes[number]
  merits = List.filled_by(ruled.scores.size, paper => (-ruled.scores[paper], contest.times[paper]))
  for paper, merit in merits {
    lines = slip.lines(desk, Results.of(desk), paper)
    expect printed_total(lines) == ruled.scores[paper]

    var expected = List<Text>()
    for index, list in lists_of(contest) {
      for place, winners in ruled.winners[index] {
        expect prize_sentence(lines, list, place) == settled_sentence(winners, paper)
      }

      if not list.papers.has(paper) { continue }
      rivals = list.papers.map(other => merits[other])
      tie = if rivals.count(other => other == merit) > 1 { "=" } else { "" }
      lead: Text = if index == 0 { "Place" } else { "{list.name}: place" }
      expected.push("{lead} {1 + rivals.count(other => other < merit)}{tie} of {rivals.size}.")
    }

    expect lines.filter(
      line => line.lower_ascii().contains("place ") and not line.starts_with("At ")
    ) == expected
  }
}

fn last_number(line: Str) -> Int {
  line.words().last()?.to_int() else panic("no points in {line}")
}

// Returns a slip's total, which has to be the sum of the four lines above it.
fn printed_total(lines: [Text]) -> Int {
  expect lines[7].starts_with("Total")
  expect lines[3..7].sum(line => last_number(line)) == last_number(lines[7])
  last_number(lines[7])
}

// It's empty if the slip doesn't mention this prize.
fn prize_sentence(lines: [Text], list: Division, place: Int) -> Text {
  start = "Prize {place + 1}" + if list.name == "" { ": " } else { " ({list.name}): " }
  lines.filter(line => line.starts_with(start)).join("").trim_prefix(start)
}

fn settled_sentence(winners: [Int], paper: Int) -> Str {
  if not winners.has(paper) { return "" }
  if winners.size == 1 { "won, and settled." } else { "shared, and settled." }
}
