// Which squares of a paper are wrong, and what the paper is worth.
import ./grid { Square }
import ./paper { Outlook, Paper }
import ./puzzle { Puzzle }

// A paper is judged by the puzzle, and by the other answers that the editor has accepted.
pub data AnswerKey { puzzle: Puzzle, alternatives: List<Alternative> = [] }

pub data Entry { square: Square, letter: Char }

// Another answer for a group of squares. Some of its letters may be the solution's own.
pub data Alternative { entries: List<Entry> }

pub fn Alternative.spans(self, square: Square) -> Bool {
  @entries.any(entry => entry.square == square)
}

// Returns the solution's letter, or none for a block.
pub fn AnswerKey.solution(self, square: Square) -> Char? { try @puzzle.grid.letters.get(square) }

pub fn AnswerKey.has_entry(self, paper: Paper, entry: Entry, outlook: Outlook) -> Bool {
  paper.shows(entry.square, @solution(entry.square), entry.letter, outlook)
}

pub fn AnswerKey.has_whole(self, paper: Paper, alternative: Alternative, outlook: Outlook) -> Bool {
  alternative.entries.all(entry => @has_entry(paper, entry, outlook))
}

// At best, a doubt stands for whichever letter each alternative needs. If two alternatives need
// different letters there, that's more than any ruling could give, which errs on the safe side.
pub fn AnswerKey.is_wrong(self, paper: Paper, square: Square, outlook: Outlook) -> Bool {
  solution = @solution(square)
  if paper.shows(square, solution, solution, outlook) { return false }
  not @alternatives.any(other => other.spans(square) and @has_whole(paper, other, outlook))
}

// Returns whether each square is wrong.
pub fn AnswerKey.wrong_squares(self, paper: Paper, outlook: Outlook) -> List<Bool> {
  List.filled_by(@puzzle.grid.letters.size, square => @is_wrong(paper, square, outlook))
}

pub fn AnswerKey.score(self, paper: Paper, outlook: Outlook) -> Score {
  tally(@puzzle, @wrong_squares(paper, outlook), paper.seconds)
}

pub data Score {
  complete_words: Size,
  letter_errors: Size,
  minutes_left: Size,
  word_points: Int,
  time_points: Int,
  // What the letter errors take back out of `time_points`.
  penalty: Int,
  perfect_points: Int,
}

pub fn Score.total(self) -> Int { @word_points + @time_points - @penalty + @perfect_points }

// Scores a paper from which of its squares are wrong.
pub fn tally(puzzle: Puzzle, wrong: [Bool], seconds: u32) -> Score {
  rates = puzzle.rates
  complete_words = puzzle.grid.words.count(word => word.squares.all(square => not wrong[square]))
  letter_errors = wrong.count(is_wrong => is_wrong)
  minutes_left = max(Int(puzzle.minutes) * 60 - seconds, 0) / 60
  time_points = minutes_left * rates.minute

  Score {
    complete_words,
    letter_errors,
    minutes_left,
    word_points: complete_words * rates.word,
    time_points,
    penalty: min(letter_errors * rates.letter_error, time_points),
    perfect_points: if letter_errors == 0 { rates.perfect_grid } else { 0 },
  }
}
