// Compares the results with a slow model, which tries every way to rule the doubts. The model works
// on whole grids of characters, and calls none of the program's code.
import random
import ./desk { Change }
import ./examples { accept, add, desk_after }
import ./results { Results }

const solution = "CAT#ARE#BEND##SO"
const open_squares = [0, 1, 2, 4, 5, 6, 8, 9, 10, 11, 14, 15]

const words: List<List<Int>> = [
  [0, 1, 2],
  [4, 5, 6],
  [8, 9, 10, 11],
  [14, 15],
  [0, 4, 8],
  [1, 5, 9],
  [2, 6, 10, 14],
  [11, 15],
]

// Each doubt multiplies the outcomes by four.
const max_doubts = 4

// The grids are pictures, as in examples.tests.
data Contest { grids: List<List<u8>>, times: List<Int>, alternatives: List<List<u8>> }

fn letter_at(picture: [u8], square: Int) -> u8 {
  if picture[square] == '.' { solution[square] } else { picture[square] }
}

fn model_score(grid: [u8], seconds: Int, alternatives: [List<u8>]) -> Int {
  var wrong = open_squares.filter(square => letter_at(grid, square) != solution[square])
  for other in alternatives {
    span = open_squares.filter(square => other[square] != '.')
    if span.all(square => letter_at(grid, square) == other[square]) {
      wrong.retain(square => not span.has(square))
    }
  }

  var minutes = 0
  while seconds + (minutes + 1) * 60 <= 900 { minutes += 1 }

  complete = words.count(word => not word.any(square => wrong.has(square)))
  complete * 10 + max(25 * (minutes - wrong.size), 0) + if wrong.is_empty() { 150 } else { 0 }
}

data Outcome { scores: List<Int>, winners: List<List<Int>> }

// The digits of `number`, in base four, say how each doubt is ruled.
fn outcome(contest: Contest, doubts: [(Int, Int)], number: Int) -> Outcome {
  var grids = contest.grids
  for digit, (paper, square) in doubts { grids[paper][square] = "_.XY"[number / 4.pow(digit) % 4] }

  papers = List.filled_by(grids.size, paper => paper)
  scores =
    papers.map(paper => model_score(grids[paper], contest.times[paper], contest.alternatives))
  merits = papers.map(paper => (-scores[paper], contest.times[paper]))
  order = merits.sorted()
  Outcome {
    scores,
    winners: List.filled_by(3, place => papers.filter(paper => order.get(place) == merits[paper])),
  }
}

// Marks fall in a few squares, from a few letters, so that they often meet an alternative.
fn draw_contest(seed: u64) -> Contest {
  var rng = random.new(seed), doubts = 0
  var contest = Contest { grids: [], times: [], alternatives: [] }
  busy = [0, 1, 2, 4, 5, 15]

  for _ in 0..rng.below(4) {
    var picture = List.filled(16, u8('.'))
    for _ in 0..rng.below(3) {
      square = busy[rng.below(busy.size)]
      picture[square] = solution[square]
    }

    for _ in 0..=rng.below(3) { picture[busy[rng.below(busy.size)]] = "XY"[rng.below(2)] }
    contest.alternatives.push_unique(picture)
  }

  for _ in 0..rng.below(7) {
    var picture = List.filled(16, u8('.'))
    if contest.alternatives.get(rng.below(4)) is some(other) { picture = other }
    for _ in 0..rng.below(4) {
      mark = "XY_??"[rng.below(if doubts < max_doubts { 5 } else { 3 })]
      doubts += Int(mark == '?')
      picture[busy[rng.below(busy.size)]] = mark
    }

    contest.grids.push(picture)
    contest.times.push([540, 600, 601, 840, 900, 900][rng.below(6)])
  }

  contest
}

fn results_of(contest: Contest) -> Results {
  var changes = List<Change>()
  for paper, grid in contest.grids {
    changes.push(add("{paper}", grid.utf8_lossy(), u32(contest.times[paper])))
  }

  for other in contest.alternatives { changes.push(accept(other.utf8_lossy())) }
  changes.push(:close_entries)
  Results.of(desk_after(changes))
}

test "scores, prizes and the queue agree with trying every ruling" (seed: u64) {
  contest = draw_contest(seed)
  found = results_of(contest)

  var doubts = List<(Int, Int)>()
  for paper, grid in contest.grids {
    for square, mark in grid {
      if mark == '?' { doubts.push((paper, square)) }
    }
  }

  outcomes = List.filled_by(4.pow(doubts.size), number => outcome(contest, doubts, number))

  // The best score is exact, unless two alternatives need different letters from one doubt.
  is_contested = doubts.any(((_, square)) => {
    "XY.".bytes.count(letter => contest.alternatives.any(other => {
      other[square] == if letter == '.' { solution[square] } else { letter }
    })) > 1
  })

  for paper, standing in found.standings {
    scores = outcomes.map(each => each.scores[paper])
    expect standing.worst.total() == scores.min()
    expect scores.all(score => score <= standing.best.total())
    expect is_contested or standing.best.total() == scores.max()
  }

  for place, award in found.awards {
    is_fixed = outcomes.all(each => each.winners[place] == outcomes[0].winners[place])
    if award.certainty is :settled {
      expect is_fixed and award.papers.map(paper => Int(paper)) == outcomes[0].winners[place]
    } else {
      expect not found.queue.is_empty()
      expect outcomes.all(each => each.winners[place].all(paper => award.papers.has(paper)))

      // A prize is held up for no reason only where that, or a dead heat, blurs the picture.
      expect not is_fixed or is_contested or outcomes[0].winners[place].size > 1
    }
  }

  expect found.queue.size + found.other_doubts.size == doubts.size
  for digit, (paper, square) in doubts {
    if found.queue.any(doubt => doubt.paper == paper and doubt.square == square) { continue }
    for number, each in outcomes {
      as_illegible = number - number / 4.pow(digit) % 4 * 4.pow(digit)
      expect each.winners == outcomes[as_illegible].winners
    }
  }
}
