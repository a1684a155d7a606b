// Which squares of a paper are wrong, and what the paper is worth.
import ./grid { Square, Word }
import ./paper { Mark, Outlook, Paper }
import ./puzzle { Puzzle }

// A paper is judged by the puzzle, and by the other answers that the editor has accepted.
pub data AnswerKey { puzzle: Puzzle, alternatives: List<Alternative> = [] }

pub data Entry { square: Square, letter: Char }

// Another answer for a group of squares. Some of its letters may be the solution's own.
pub data Alternative { entries: List<Entry> }

pub fn Alternative.spans(self, square: Square) -> Bool {
  @entries.any(entry => entry.square == square)
}

pub fn Alternative.spans_word(self, word: Word) -> Bool {
  word.squares.all(square => @spans(square))
}

// Returns its letters as marks, to be drawn or typed over on a grid.
pub fn Alternative.marks(self) -> Map<Square, Mark> {
  Map.of(@entries, entry => (entry.square, Mark.written(entry.letter)))
}

// Returns the solution's letter, or none for a block.
pub fn AnswerKey.solution(self, square: Square) -> Char? { try @puzzle.grid.letters.get(square) }

// Returns the entries that differ from the solution.
pub fn AnswerKey.changes_in(self, alternative: Alternative) -> List<Entry> {
  alternative.entries.filter(entry => @solution(entry.square) != some(entry.letter))
}

pub inline fn AnswerKey.has_solution(self, paper: Paper, square: Square, outlook: Outlook) -> Bool {
  paper.shows(square, @solution(square), @solution(square), outlook)
}

pub fn AnswerKey.has_entry(self, paper: Paper, entry: Entry, outlook: Outlook) -> Bool {
  paper.shows(entry.square, @solution(entry.square), entry.letter, outlook)
}

pub fn AnswerKey.has_whole(self, paper: Paper, alternative: Alternative, outlook: Outlook) -> Bool {
  alternative.entries.all(entry => @has_entry(paper, entry, outlook))
}

// Whether to say that the alternative counts for the paper. If passed doubts hide every letter that
// it changes, nothing suggests that the solver wrote it, and it earns them nothing.
pub fn AnswerKey.credits(self, paper: Paper, alternative: Alternative, outlook: Outlook) -> Bool {
  @has_whole(paper, alternative, outlook)
    and @changes_in(alternative).any(entry => not paper.has_passed_doubt(entry.square))
}

// A doubt that goes the solver's way stands for whichever letter each alternative needs. If two
// need different letters there, that's more than any ruling could give, which errs on the solver's
// side.
pub inline fn AnswerKey.is_wrong(self, paper: Paper, square: Square, outlook: Outlook) -> Bool {
  if @has_solution(paper, square, outlook) { return false }
  not @alternatives.any(other => other.spans(square) and @has_whole(paper, other, outlook))
}

// Returns whether each square is wrong.
pub fn AnswerKey.wrong_squares(self, paper: Paper, outlook: Outlook) -> List<Bool> {
  List.filled_by(@puzzle.grid.letters.size, square => @is_wrong(paper, square, outlook))
}

pub data Score {
  complete_words: Size,
  letter_errors: Size,
  minutes_left: Size,
  word_points: Int,
  time_points: Int,
  // What the letter errors take back out of `time_points`.
  penalty: Int,
  perfect_points: Int,
}

pub fn Score.total(self) -> Int { @word_points + @time_points - @penalty + @perfect_points }

pub fn AnswerKey.score(self, paper: Paper, outlook: Outlook) -> Score {
  claim is_account_of(result, self, paper, outlook)
  claim result.total() == worth(self, paper, outlook)

  tally(@puzzle, @wrong_squares(paper, outlook), paper.seconds)
}

// Scores a paper from whether each of its squares is wrong.
pub fn tally(puzzle: Puzzle, wrong: [Bool], seconds: u32) -> Score {
  require wrong.size == puzzle.grid.letters.size

  claim sum_of(result) == points_for(puzzle, result.complete_words, result.letter_errors, seconds)

  rates = puzzle.rates
  complete_words = puzzle.grid.words.count(word => word.squares.all(square => not wrong[square]))
  letter_errors = wrong.count(is_wrong => is_wrong)
  minutes_left = max(Int(puzzle.minutes) * 60 - seconds, 0) / 60
  time_points = minutes_left * rates.minute

  Score {
    complete_words,
    letter_errors,
    minutes_left,
    word_points: complete_words * rates.word,
    time_points,
    penalty: min(letter_errors * rates.letter_error, time_points),
    perfect_points: if letter_errors == 0 { rates.perfect_grid } else { 0 },
  }
}

// The rest of this file states the rules of scoring, and what follows from them.

// What `Score.total` returns, for a claim that can't suppose that it fits in an Int.
pub spec fn sum_of(score: Score) -> Int {
  score.word_points + score.time_points + score.perfect_points - score.penalty
}

pub spec fn wrong_square_count(key: AnswerKey, paper: Paper, outlook: Outlook) -> Int {
  range_list(0, key.puzzle.grid.letters.size).count(square => key.is_wrong(paper, square, outlook))
}

pub spec fn unspoiled_word_count(key: AnswerKey, paper: Paper, outlook: Outlook) -> Int {
  key.puzzle.grid.words.count(word => every square in word.squares {
    not key.is_wrong(paper, square, outlook)
  })
}

pub spec fn points_for(puzzle: Puzzle, words: Int, errors: Int, seconds: Int) -> Int {
  rates = puzzle.rates
  minutes_left = puzzle.minutes - seconds.ceil_div(60)
  time_bonus = if minutes_left < 0 {
    0
  } else {
    max(minutes_left * rates.minute - errors * rates.letter_error, 0)
  }

  words * rates.word + time_bonus + if errors == 0 { rates.perfect_grid } else { 0 }
}

pub spec fn worth(key: AnswerKey, paper: Paper, outlook: Outlook) -> Int {
  words = unspoiled_word_count(key, paper, outlook)
  points_for(key.puzzle, words, wrong_square_count(key, paper, outlook), paper.seconds)
}

// Whether each figure that explains a score is right, and not just their sum.
pub spec fn is_account_of(score: Score, key: AnswerKey, paper: Paper, outlook: Outlook) -> Bool {
  rates = key.puzzle.rates
  score.letter_errors == wrong_square_count(key, paper, outlook)
    and score.complete_words == unspoiled_word_count(key, paper, outlook)
    and score.minutes_left == max(key.puzzle.minutes - Int(paper.seconds).ceil_div(60), 0)
    and score.word_points == score.complete_words * rates.word
    and score.time_points == score.minutes_left * rates.minute
    and score.penalty == min(score.letter_errors * rates.letter_error, score.time_points)
    and score.perfect_points == if score.letter_errors == 0 { rates.perfect_grid } else { 0 }
}

// Whether a paper is known to have this letter in a square, or has a passed doubt there.
spec fn has_or_hides(key: AnswerKey, paper: Paper, square: Square, letter: Char?) -> Bool {
  mark = paper.marks.get(square) else return key.puzzle.grid.letters.get(square) == some(letter)
  match mark {
    :written(known) | :read_as(known) => letter == some(known)
    :passed => true
    :blank | :doubtful | :illegible => false
  }
}

// A square is right only if it has the solution's letter, or is in an alternative of which the
// paper has every letter. So part of an alternative earns nothing.
pub proof fn alternatives_count_only_whole(key: AnswerKey, paper: Paper, square: Square) {
  require key.puzzle.grid.is_open(square)

  claim key.is_wrong(paper, square, :low)
    == (not has_or_hides(key, paper, square, key.puzzle.grid.letters[square])
      and every alternative in key.alternatives {
        (every entry in alternative.entries { entry.square != square })
          or any entry in alternative.entries {
            not has_or_hides(key, paper, entry.square, entry.letter)
          }
      })
}

// Putting squares right never lowers a score.
proof fn fewer_errors_are_worth_no_less(
  key: AnswerKey,
  paper: Paper,
  outlook: Outlook,
  better_key: AnswerKey,
  better: Paper,
  better_outlook: Outlook,
) {
  require better_key.puzzle == key.puzzle, better.seconds == paper.seconds
  require every square: Square {
    if better_key.is_wrong(better, square, better_outlook) { key.is_wrong(paper, square, outlook) }
  }

  claim worth(key, paper, outlook) <= worth(better_key, better, better_outlook)

  prove unspoiled_word_count(key, paper, outlook)
    <= unspoiled_word_count(better_key, better, better_outlook)
  prove wrong_square_count(key, paper, outlook)
    >= wrong_square_count(better_key, better, better_outlook)
}

// However a paper's doubts are ruled, its score stays between its floor and its best.
pub proof fn rulings_stay_in_range(key: AnswerKey, paper: Paper, later: Paper, outlook: Outlook) {
  require paper.may_become(later)

  claim worth(key, paper, :floor) <= worth(key, later, outlook) <= worth(key, paper, :best)

  fewer_errors_are_worth_no_less(key, paper, :floor, key, later, outlook)
  fewer_errors_are_worth_no_less(key, later, outlook, key, paper, :best)
}

// If only its open doubts are ruled or passed, it stays between its low score and its best.
pub proof fn open_rulings_stay_in_range(key: AnswerKey, paper: Paper, later: Paper) {
  require paper.may_become(later), paper.keeps_passes(later)

  claim worth(key, paper, :low) <= worth(key, later, :low) <= worth(key, paper, :best)

  fewer_errors_are_worth_no_less(key, paper, :low, key, later, :low)
  fewer_errors_are_worth_no_less(key, later, :low, key, paper, :best)
}

pub proof fn no_open_doubts_no_range(key: AnswerKey, paper: Paper) {
  require every square: Square { paper.marks.get(square) is not some(:doubtful) }

  claim worth(key, paper, :low) == worth(key, paper, :best)

  fewer_errors_are_worth_no_less(key, paper, :low, key, paper, :best)
  fewer_errors_are_worth_no_less(key, paper, :best, key, paper, :low)
}

// Only a passed doubt sets a paper's floor apart from its low score.
pub proof fn floor_is_low_without_passes(key: AnswerKey, paper: Paper) {
  claim if every square: Square { paper.marks.get(square) is not some(:passed) } {
    worth(key, paper, :floor) == worth(key, paper, :low)
  }

  if every square: Square { paper.marks.get(square) is not some(:passed) } {
    fewer_errors_are_worth_no_less(key, paper, :floor, key, paper, :low)
    fewer_errors_are_worth_no_less(key, paper, :low, key, paper, :floor)
  }
}

// Passing doubts never lowers a paper's low score, and leaves its floor and its best.
pub proof fn passing_never_costs(key: AnswerKey, paper: Paper, later: Paper) {
  require later.seconds == paper.seconds
  require every square: Square {
    later.marks.get(square) == paper.marks.get(square)
      or (paper.marks.get(square) is some(:doubtful) and later.marks.get(square) is some(:passed))
  }

  claim worth(key, paper, :low) <= worth(key, later, :low)
  claim worth(key, paper, :floor) == worth(key, later, :floor)
  claim worth(key, paper, :best) == worth(key, later, :best)

  open_rulings_stay_in_range(key, paper, later)
  rulings_stay_in_range(key, later, paper, :floor)
}

// Accepting more alternatives never costs a solver points.
pub proof fn accepting_never_costs(
  before: AnswerKey,
  after: AnswerKey,
  paper: Paper,
  outlook: Outlook,
) {
  require after.puzzle == before.puzzle
  require every alternative in before.alternatives { after.alternatives.has(alternative) }

  claim worth(before, paper, outlook) <= worth(after, paper, outlook)

  fewer_errors_are_worth_no_less(before, paper, outlook, after, paper, outlook)
}
