import random
import ./desk { Desk }
import ./examples { alternative_of, paper_of, small_puzzle }
import ./grid { Grid }
import ./results { Results }
import ./slip

fn name_of(picture: Str) -> Text {
  // Entries come in the order that they were typed.
  backward = Alternative { entries: alternative_of(picture).entries.reversed() }
  alternative_name(AnswerKey { puzzle: small_puzzle() }, backward)
}

test name_of {
  "BAT. A... B..."      => "BAT at 1-Across and BAB at 1-Down"
  ".O.. ARE. .E.."      => "ORE at 2-Down and ARE at 4-Across"
  "CO.. .... ...D ..SO" => "DO at 6-Down, SO at 7-Across, C at row 1, column 1 and O at row 1, column 2"
}

// The rest of this file reads names back from slips, as a solver would, and holds them to the
// paper.

// In the second grid, some squares are in just one word.
const grids: List<Text> = ["CAT#\nARE#\nBEND\n##SO", "CATER\nU#O#A\nPOPPY"]

// Returns a picture, as in examples.tests, of every word and letter that a name mentions.
fn read_name(grid: Grid, name: Str) -> List<u8> {
  var picture = List.filled(grid.letters.size, u8('.'))
  for part in name.replace(", column", "").replace(" and ", ", ").split_text(", ") {
    (letters, squares) = match part.words().list() {
      [letter, "at", "row", row, column] =>
        (letter, List.filled(1, Size((number(row) - 1) * grid.columns + number(column) - 1)))
      [spelled, "at", clue] => {
        word = grid.words.first_where(word => word.name() == clue) else panic("no {clue}")
        (spelled, word.squares)
      }
      else => panic("can't read {part}")
    }

    expect letters.size == squares.size
    for at, square in squares {
      expect picture[square] == '.' or picture[square] == letters[at]
      picture[square] = letters[at]
    }
  }

  picture
}

fn number(digits: Str) -> Int { digits.to_int() else panic("{digits} isn't a number") }

// It spans some whole words and some other squares, and changes at least one of them.
fn draw_alternative(edit rng: random.Rng, grid: Grid, solution: Str) -> List<u8> {
  var span = List<Size>()
  for _ in 0..=rng.below(4) {
    squares = grid.words[rng.below(grid.words.size)].squares
    if rng.chance(0.5) { span.extend(squares) } else { span.push(squares[rng.below(squares.size)]) }
  }

  var picture = List.filled(solution.size, u8('.'))
  for square in span { picture[square] = solution[square] }
  for _ in 0..=rng.below(3) { picture[span[rng.below(span.size)]] = "XZ"[rng.below(2)] }
  picture
}

// It has some of the alternatives, and then a few slips of the pen.
fn draw_paper(edit rng: random.Rng, solution: Str, alternatives: [List<u8>]) -> List<u8> {
  var picture = copy solution.bytes
  for other in alternatives {
    if rng.chance(0.3) { continue }
    for square, letter in other {
      if letter != '.' { picture[square] = letter }
    }
  }

  for _ in 0..rng.below(4) {
    square = rng.below(solution.size)
    if solution[square] != '#' { picture[square] = "XZ_?~"[rng.below(5)] }
  }

  picture
}

// The slip of a paper with these letters, of which the judge has typed only those that differ. The
// square `ruled` was a doubt at first.
fn slip_of(
  puzzle: Puzzle,
  solution: Str,
  written: [u8],
  alternatives: [List<u8>],
  ruled: Size,
) -> List<Text> {
  typed = List.filled_by(written.size, at => if written[at] == solution[at] {
    u8('.')
  } else {
    written[at]
  })

  key = AnswerKey {
    puzzle,
    alternatives: alternatives.map(other => alternative_of(other.utf8_lossy())),
  }

  var paper = paper_of(typed.utf8_lossy())
  match written[ruled] {
    '#' | '?' | '~' => {}
    '_' => paper.marks[ruled] = :illegible
    else => paper.marks[ruled] = :read_as(Char(written[ruled]))
  }

  desk = Desk.new(key, [Frozen.of(paper)], true)
  slip.lines(desk, Results.of(desk), 0)
}

fn has_all(written: [u8], needed: [u8]) -> Bool {
  List.filled_by(needed.size, at => needed[at] == '.' or needed[at] == written[at]).all(has => has)
}

// A paper and the accepted alternatives, as pictures, with the paper's slip.
data Drawn {
  grid: Grid,
  solution: Text,
  written: List<u8>,
  alternatives: List<List<u8>>,
  slip: List<Text>,
}

// A passed doubt counts as any letter, so long as the paper has one that the alternative changes.
fn Drawn.is_credited(self, written: [u8], needed: [u8]) -> Bool {
  span = List.filled_by(needed.size, at => at).filter(at => needed[at] != '.')
  span.all(at => [needed[at], '~'].has(written[at]))
    and span.any(at => written[at] == needed[at] and needed[at] != @solution[at])
}

fn draw_slip(seed: u64) -> Drawn {
  var rng = random.new(seed)
  puzzle = Puzzle.parse("minutes: 15\n{grids[rng.below(grids.size)]}")
  solution = puzzle.grid.lines().join("")

  var alternatives = List<List<u8>>()
  for _ in 0..=rng.below(3) {
    alternatives.push_unique(draw_alternative(edit rng, puzzle.grid, solution))
  }

  written = draw_paper(edit rng, solution, alternatives)
  printed = slip_of(puzzle, solution, written, alternatives, rng.below(solution.size))
  Drawn { grid: puzzle.grid, solution, written, alternatives, slip: printed }
}

// Returns the alternatives that the slip names in a line with this phrase.
fn Drawn.named_with(self, phrase: Str) -> List<List<u8>> {
  var named = List<List<u8>>()
  for line in @slip {
    sentence = line.strip_prefix("The editor accepted ") else continue
    name = sentence.cut('.').0.trim_suffix(", which you have").trim_suffix(", but only as a whole")
    if line.contains(phrase) { named.push(read_name(@grid, name)) }
  }

  named
}

test "a slip says \"which you have\" of exactly the alternatives that the paper has" (seed: u64) {
  drawn = draw_slip(seed)
  expect drawn.named_with("which you have")
    == drawn.alternatives.filter(other => has_all(drawn.written, other))

  expect drawn.named_with("It counts for you") == drawn.alternatives.filter(
    other => drawn.is_credited(drawn.written, other) and not has_all(drawn.written, other)
  )

  // Whatever the slip says of it, a name asks for no more and no less than the editor typed.
  expect drawn.named_with("The editor").all(named => drawn.alternatives.has(named))
}

test "a slip says \"just part of it\" exactly where it lists a letter of that part as an error" (
  seed: u64,
) {
  drawn = draw_slip(seed)
  squares = List.filled_by(drawn.written.size, square => Size(square))
  errors = squares.filter(square => drawn.slip.any(line => {
    line.starts_with("At {drawn.grid.position_name(square)}:") and line.contains("in place of")
  }))

  undecided = drawn.alternatives.filter(other => {
    ruled = squares.map(at => if drawn.written[at] == '?' { other[at] } else { drawn.written[at] })
    drawn.is_credited(ruled, other) and not drawn.is_credited(drawn.written, other)
  })

  expect drawn.named_with("depends on a ruling") == undecided
  expect drawn.named_with("just part of it") == drawn.alternatives.filter(other => {
    errors.any(square => drawn.written[square] == other[square]) and not undecided.has(other)
  })
}
