// One solver's paper, as a judge has typed it in.
import ./grid { Square }

// What a square holds in place of the solution's letter. A doubt is a square that the judge
// couldn't read and that nobody has ruled on. It's either open or passed. desk.json has these
// cases' names.
pub type Mark =
  | written(Char)
  | blank
  // An open doubt.
  | doubtful
  // A doubt that's been given the benefit. Nobody has read it, so it can still be ruled on.
  | passed
  // A doubt that's been ruled to be this letter, which may be the right one.
  | read_as(Char)
  // A doubt that's been ruled to be no letter at all.
  | illegible

pub data Paper {
  solver: Text,
  seconds: u32,
  // A square with no mark holds the solution's letter.
  marks: Map<Square, Mark> = Map(),
  // On a desk, these are spelled exactly as the puzzle spells them.
  divisions: List<Text> = [],
}

// Returns a paper that's nobody's, for drawing these marks on a grid.
pub fn Paper.of_marks(take marks: Map<Square, Mark>) -> Paper {
  Paper { solver: "", seconds: 0, marks }
}

// How to count a paper's doubts, which gives it three scores. The screens and slips show scores and
// places from the low score to the best. The prizes and the queue go by the wider range from the
// floor to the best, so passing a doubt never decides a prize.
pub type Outlook =
  // They all go against the solver, passed or not. No ruling can take a paper below its floor.
  | floor
  // The open ones go against the solver, and the passed ones for them. So a ruling on a passed
  // doubt can still lower a low score.
  | low
  // They all go for the solver.
  | best

// Whether a square counts as holding `wanted`, given the solution's letter there.
pub fn Paper.shows(self, square: Square, solution: Char?, wanted: Char?, outlook: Outlook) -> Bool {
  mark = @marks.get(square) else return solution == wanted
  match mark {
    :written(letter) | :read_as(letter) => wanted == some(letter)
    :blank | :illegible => false
    :doubtful => outlook is :best
    :passed => outlook is not :floor
  }
}

pub fn Paper.has_open_doubt(self, square: Square) -> Bool { @marks.get(square) is some(:doubtful) }

pub fn Paper.has_passed_doubt(self, square: Square) -> Bool { @marks.get(square) is some(:passed) }

pub fn Paper.has_doubt(self, square: Square) -> Bool {
  @has_open_doubt(square) or @has_passed_doubt(square)
}

// Returns the squares that have a doubt, in reading order.
pub fn Paper.doubts(self) -> List<Square> {
  claim every square: Square {
    result.has(square) == (@marks.get(square) is some(:doubtful | :passed))
  }

  @marks.keys().filter(square => @has_doubt(square)).sorted()
}

// Whether `later` is this paper after any rulings at all on some of its doubts. It doesn't call
// `has_doubt`, since a slip there would hide a doubt from both the code and its claims.
pub spec fn Paper.may_become(self, later: Paper) -> Bool {
  later.seconds == @seconds and every square: Square {
    @marks.get(square) is some(:doubtful | :passed) or later.marks.get(square) == @marks.get(square)
  }
}

// Whether each doubt that's passed on this paper is still passed on `later`.
pub spec fn Paper.keeps_passes(self, later: Paper) -> Bool {
  every square: Square {
    if @marks.get(square) is some(:passed) { later.marks.get(square) is some(:passed) }
  }
}

// Whether two papers have the same marks, except perhaps in one square.
pub spec fn Paper.agrees_except(self, other: Paper, square: Square) -> Bool {
  every each: Square { each == square or other.marks.get(each) == @marks.get(each) }
}

// Reads a solving time such as 12:05, or 12 for whole minutes, and returns it in seconds.
pub fn parse_time(text: Str) -> u32? {
  (before, after) = text.trim().cut(':')
  minutes = try u32.of(try before.parse_digits(10))
  digits = after else "00"
  seconds = try digits.parse_digits(10)
  if digits.size != 2 or seconds >= 60 { return none }
  u32.of(Int(minutes) * 60 + Int(seconds))
}

pub fn time_text(seconds: u32) -> Text { "{seconds / 60}:{Int(seconds % 60).zero_pad(2)}" }

expect parse_time(" 12:05 ") == 725 and parse_time("12") == 720
expect parse_time(each("", "12:5", "12:60", "-1", "1:00:00", ":30", "12.5", "99999999")) is none

test "a time reads back" (seconds: u32) { expect parse_time(time_text(seconds)) == seconds }
