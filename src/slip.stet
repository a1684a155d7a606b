// The slip that tells a solver how their score came about.
import printf
import unicode
import ./desk { Desk }
import ./grid { Square }
import ./paper { Mark, Paper }
import ./puzzle { Puzzle }
import ./results { PrizeList, Results }
import ./scoring { Alternative, AnswerKey, Score }
import ./wording

// Returns the slip's lines, which aren't wrapped.
pub fn lines(desk: Desk, results: Results, index: Size) -> List<Text> {
  paper = desk.papers[index].value
  standing = results.standings[index]
  puzzle = desk.key.puzzle

  var slip: List<Text> = [
    paper.solver,
    "{puzzle.title}, handed in at {wording.time_taken(puzzle, paper.seconds)}",
    "",
  ]
  slip.extend(score_table(puzzle, standing.low, standing.best))

  for section in [
    results.lists.flat_map(list => place_lines(desk, list, index)),
    alternative_lines(desk.key, paper),
    square_lines(desk.key, paper),
  ] {
    if not section.is_empty() { slip.append([""] + section) }
  }

  slip
}

const cut_line = "- ".repeat(35) + "-\n"

// Returns every slip in the order of the papers, to be printed and cut apart.
pub fn all(desk: Desk, results: Results) -> Text {
  List
    .filled_by(desk.papers.size, index => lines(desk, results, index).map(printable).join(""))
    .join("\n{cut_line}\n")
}

// A name from a file that was edited by hand may have control characters.
fn printable(line: Text) -> Text { printf.replace_control_chars(line) + "\n" }

data Item { reason: Text, points: Int }

fn items(puzzle: Puzzle, score: Score) -> List<Item> {
  // The items add up to the score that the solver is ranked by.
  claim result.sum(item => item.points) == score.total()

  rates = puzzle.rates
  is_capped = score.penalty < score.letter_errors * rates.letter_error
  errors = score.letter_errors.with_noun("letter error")

  [
    Item {
      reason: "{score.complete_words} of {puzzle.grid.words.size} words × {rates.word}",
      points: score.word_points,
    },
    Item {
      reason: "{score.minutes_left.with_noun("full minute")} left × {rates.minute}",
      points: score.time_points,
    },
    Item {
      reason: if is_capped {
        "{errors}, up to time bonus"
      } else {
        "{errors} × {rates.letter_error}"
      },
      points: -score.penalty,
    },
    Item {
      reason: if score.letter_errors == 0 { "Perfect grid" } else { "No perfect-grid bonus" },
      points: score.perfect_points,
    },
  ]
}

pub fn score_table(puzzle: Puzzle, low: Score, best: Score) -> List<Text> {
  var rows: List<List<Text>> = items(puzzle, low).map(item => [item.reason, "{item.points}"])
  if best.total() == low.total() {
    rows.push(["Total", "{low.total()}"])
  } else {
    rows.push(["Total so far", "{low.total()}"])
    rows.push(["At most, after rulings", "{best.total()}"])
  }

  unicode.format_table(rows, [:left, :right]).lines().map(line => copy line)
}

// There are none for a division that the paper isn't in.
fn place_lines(desk: Desk, list: PrizeList, index: Size) -> List<Text> {
  places = list.places_from_low[index] else return []
  lead: Text = if list.division is some(division) { "{division}: place" } else { "Place" }
  so_far = if desk.has_every_paper { "" } else { " marked so far" }
  var section: List<Text> = ["{lead} {wording.place(places)} of {list.ranking.size}{so_far}."]

  for position, award in list.awards {
    if not award.papers.has(index) { continue }

    prize = wording.prize_name(list, position)
    wins = if award.papers.size > 1 { "shared" } else { "won" }
    section.push(match award.certainty {
      :settled => "{prize}: {wins}, and settled."
      :provisional => "{prize}: provisional until every paper is in."
      :in_doubt => "{prize}: possible, but in doubt."
    })
  }

  section
}

fn alternative_lines(key: AnswerKey, paper: Paper) -> List<Text> {
  var section = List<Text>()
  for alternative in key.alternatives {
    accepted = "The editor accepted {wording.alternative_name(key, alternative)}"
    if key.has_whole(paper, alternative, :floor) {
      section.push("{accepted}, which you have.")
    } else if key.credits(paper, alternative, :low) {
      section.push("{accepted}. It counts for you, with the benefit of the doubt.")
    } else if key.credits(paper, alternative, :best) {
      section.push("{accepted}. Whether you have all of it depends on a ruling.")
    } else if explains_an_error(key, paper, alternative) {
      section.push("{accepted}, but only as a whole. You have just part of it.")
    }
  }

  without = AnswerKey { puzzle: key.puzzle }.score(paper, :low).total()
  total = key.score(paper, :low).total()
  if total > without {
    section.push("Accepted answers raised your score from {without} to {total}.")
  }

  section
}

// Whether the paper has a letter that the alternative changes, in a square that's counted wrong.
// Another alternative may have made that square right.
fn explains_an_error(key: AnswerKey, paper: Paper, alternative: Alternative) -> Bool {
  key.changes_in(alternative).any(entry => {
    key.has_entry(paper, entry, :low) and key.is_wrong(paper, entry.square, :low)
  })
}

fn square_lines(key: AnswerKey, paper: Paper) -> List<Text> {
  paper.marks.keys().sorted().filter_map(square => square_line(key, paper, square))
}

// It's none for a square that's right, unless that took a ruling or the benefit of the doubt.
fn square_line(key: AnswerKey, paper: Paper, square: Square) -> Text? {
  grid = key.puzzle.grid
  mark = paper.marks[square]
  start = "At {grid.position_name(square)}: {describe(mark)}"
  if mark is :passed { return "{start}, and given the benefit of the doubt." }
  if not key.is_wrong(paper, square, :low) {
    return if mark is :read_as(_) { "{start}, which is right." } else { none }
  }

  words = wording.listed(grid.words_through(square).map(word => word.name()))
  if mark is :doubtful {
    return "{start}. Until it's ruled on, it's an error that spoils {words}."
  }

  solution = key.solution(square) else panic("a desk has no marks on blocks")
  "{start} in place of {solution}, which spoils {words}."
}

fn describe(mark: Mark) -> Text {
  match mark {
    :written(letter) => "{letter}"
    :blank => "a blank"
    :doubtful | :passed => "hard to read"
    :read_as(letter) => "ruled to be {letter}"
    :illegible => "a mark ruled illegible"
  }
}
