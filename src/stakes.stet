// How many points a ruling on one doubt could be worth.
import ./grid { Square }
import ./paper { Paper }
import ./puzzle { Puzzle }
import ./scoring { Alternative, AnswerKey, points_for, worth }

// A wrong square costs most when all else is right, so this supposes that the other doubts go well.
// It also fails each square that leans on an alternative through this one, even if a second
// alternative might rescue it. Otherwise two doubts that cover for each other would both look idle.
// A passed doubt may yet be ruled either way, so it counts here as an open one does.
pub fn stake(key: AnswerKey, paper: Paper, doubt: Square) -> Int {
  claim is_worth_at_most(key, paper, doubt, result)

  var wrong = key.wrong_squares(paper, :best)
  at_best = scoring.tally(key.puzzle, wrong, paper.seconds).total()
  prove at_best == worth(key, paper, :best)

  wrong[doubt] = true
  for index, alternative in key.alternatives {
    invariant wrong.size == key.puzzle.grid.letters.size
    invariant every square in 0..wrong.size {
      wrong[square] == is_lost(key, key.alternatives[..index], paper, doubt, square)
    }

    if not alternative.spans(doubt) or not key.has_whole(paper, alternative, :best) { continue }
    for at, entry in alternative.entries {
      invariant wrong.size == key.puzzle.grid.letters.size
      invariant every square in 0..wrong.size {
        wrong[square]
          == (is_lost(key, key.alternatives[..index], paper, doubt, square)
            or (not key.has_solution(paper, square, :floor)
              and any i in 0..at { alternative.entries[i].square == square }))
      }

      if not key.has_solution(paper, entry.square, :floor) { wrong[entry.square] = true }
    }
  }

  prove every square in 0..wrong.size {
    wrong[square] == is_lost(key, key.alternatives, paper, doubt, square)
  }

  if_lost = scoring.tally(key.puzzle, wrong, paper.seconds)
  prove if_lost.complete_words == words_if_lost(key, paper, doubt)
  prove if_lost.letter_errors == errors_if_lost(key, paper, doubt)
  prove if_lost.total() == worth_if_lost(key, paper, doubt)
  prove is_worth_at_most(key, paper, doubt, at_best - if_lost.total()) by {
    stake_is_enough(key, paper, doubt)
  }

  at_best - if_lost.total()
}

// Whether the ruling on `doubt` is worth no more than `points`, however the other doubts are ruled.
pub spec fn is_worth_at_most(key: AnswerKey, paper: Paper, doubt: Square, points: Int) -> Bool {
  every a: Paper, b: Paper {
    if paper.may_become(a) and paper.may_become(b) and a.agrees_except(b, doubt) {
      worth(key, a, :low) - worth(key, b, :low) <= points
    }
  }
}

pub proof fn sure_square_is_worth_nothing(key: AnswerKey, paper: Paper, square: Square) {
  require paper.marks.get(square) is not some(:doubtful | :passed)

  claim is_worth_at_most(key, paper, square, 0)

  prove every a: Paper, b: Paper {
    if paper.may_become(a) and paper.may_become(b) and a.agrees_except(b, square) {
      worth(key, a, :low) <= worth(key, b, :low)
    }
  } by {
    scoring.open_rulings_stay_in_range(key, a, b)
  }
}

// The rest of this file is the proof.

// Whether a square is wrong in the case that `stake` works out, looking only at these alternatives.
spec fn is_lost(
  key: AnswerKey,
  alternatives: [Alternative],
  paper: Paper,
  doubt: Square,
  square: Square,
) -> Bool {
  key.is_wrong(paper, square, :best)
    or square == doubt
    or (not key.has_solution(paper, square, :floor) and any other in alternatives {
      other.spans(doubt) and other.spans(square) and key.has_whole(paper, other, :best)
    })
}

spec fn words_if_lost(key: AnswerKey, paper: Paper, doubt: Square) -> Int {
  key.puzzle.grid.words.count(word => every square in word.squares {
    not is_lost(key, key.alternatives, paper, doubt, square)
  })
}

spec fn errors_if_lost(key: AnswerKey, paper: Paper, doubt: Square) -> Int {
  range_list(0, key.puzzle.grid.letters.size)
    .count(square => is_lost(key, key.alternatives, paper, doubt, square))
}

spec fn worth_if_lost(key: AnswerKey, paper: Paper, doubt: Square) -> Int {
  words = words_if_lost(key, paper, doubt)
  points_for(key.puzzle, words, errors_if_lost(key, paper, doubt), paper.seconds)
}

proof fn stake_is_enough(key: AnswerKey, paper: Paper, doubt: Square) {
  claim is_worth_at_most(
    key,
    paper,
    doubt,
    worth(key, paper, :best) - worth_if_lost(key, paper, doubt),
  )

  prove every a: Paper, b: Paper {
    if paper.may_become(a) and paper.may_become(b) and a.agrees_except(b, doubt) {
      worth(key, a, :low) - worth(key, b, :low)
        <= worth(key, paper, :best) - worth_if_lost(key, paper, doubt)
    }
  } by {
    ruling_costs_no_more(key, paper, doubt, a, b)
  }
}

proof fn ruling_costs_no_more(key: AnswerKey, paper: Paper, doubt: Square, a: Paper, b: Paper) {
  require paper.may_become(a), paper.may_become(b), a.agrees_except(b, doubt)

  claim worth(key, a, :low) - worth(key, b, :low)
    <= worth(key, paper, :best) - worth_if_lost(key, paper, doubt)

  prove every square: Square {
    if key.is_wrong(paper, square, :best) {
      key.is_wrong(a, square, :low) and key.is_wrong(b, square, :low)
    }
  }

  // A square that the ruling can spoil is one that `stake` counts as lost.
  prove every square: Square {
    if key.is_wrong(b, square, :low) and not key.is_wrong(a, square, :low) {
      is_lost(key, key.alternatives, paper, doubt, square)
    }
  }

  prove scoring.unspoiled_word_count(key, a, :low) + words_if_lost(key, paper, doubt)
    <= scoring.unspoiled_word_count(key, b, :low) + scoring.unspoiled_word_count(key, paper, :best)
  prove scoring.wrong_square_count(key, b, :low) + scoring.wrong_square_count(key, paper, :best)
    <= scoring.wrong_square_count(key, a, :low) + errors_if_lost(key, paper, doubt)
  prove scoring.wrong_square_count(key, paper, :best) <= scoring.wrong_square_count(key, a, :low)
  prove scoring.wrong_square_count(key, paper, :best) <= errors_if_lost(key, paper, doubt)

  later_errors_cost_no_more(
    key.puzzle,
    paper.seconds,
    scoring.wrong_square_count(key, paper, :best),
    errors_if_lost(key, paper, doubt),
    scoring.wrong_square_count(key, a, :low),
    scoring.wrong_square_count(key, b, :low),
  )
}

// The bonuses run out, so errors cost most on the paper that had the fewest.
proof fn later_errors_cost_no_more(
  puzzle: Puzzle,
  seconds: Int,
  best: Int,
  lost: Int,
  a: Int,
  b: Int,
) {
  require 0 <= best <= a, best <= lost, 0 <= b, b - a <= lost - best

  claim points_for(puzzle, 0, a, seconds) - points_for(puzzle, 0, b, seconds)
    <= points_for(puzzle, 0, best, seconds) - points_for(puzzle, 0, lost, seconds)
}
