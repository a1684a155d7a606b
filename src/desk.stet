// Everything that the judges and the editor have entered, and each way to change it. Scores aren't
// kept here, so no ruling can leave one behind.
import unicode
import ./grid { Grid, Square }
import ./name_rules { is_renamed, match_key, old_rule_key }
import ./paper { Paper }
import ./puzzle { Puzzle }
import ./scoring { Alternative, AnswerKey }

pub type Desk {
  pub readonly key: AnswerKey,
  // They're shared, so that keeping an earlier desk for undo is cheap.
  pub readonly papers: List<Frozen<Paper>>,
  // Until the judges say so, a paper that's still in the pile could win any prize.
  pub readonly has_every_paper: Bool,
}
  claim are_valid_papers(@key.puzzle, @papers)
  claim are_valid_alternatives(@key.puzzle.grid, @key.alternatives)

// Papers and alternatives are named by their positions.
pub type Change =
  | add_paper(Paper)
  | correct_paper(Size, Paper)
  | remove_paper(Size)
  // With no letter, the square is ruled illegible.
  | rule(paper: Size, square: Square, letter: Char?)
  // Each doubt is a paper and a square.
  | pass(List<(Size, Square)>)
  | accept(Alternative)
  | withdraw(Size)
  | close_entries
  | reopen_entries

pub table Refusal  | message: Str {
  no_name          | "A paper needs a solver's name or number."
  name_taken       | "That solver already has a paper."
  not_a_square     | "A mark is outside the grid's squares."
  no_such_division | "A paper is in a division that the puzzle doesn't have."
  not_a_doubt      | "That square isn't in doubt."
  square_repeated  | "An alternative has two letters for one square."
  same_as_solution | "An alternative has to differ from the solution."
  already_accepted | "That alternative is already accepted."
}

pub fn Desk.empty(puzzle: Puzzle) -> Desk {
  Desk { key: AnswerKey { puzzle }, papers: [], has_every_paper: false }
}

// Each change and each saved desk comes through here, so they all meet the same checks. Names are
// held only to the old rule, since a desk may have been saved with a solver in it twice.
pub fn Desk.new(
  take key: AnswerKey,
  take papers: List<Frozen<Paper>>,
  has_every_paper: Bool,
) -> Desk {
  claim succeeds
    == (are_valid_papers(key.puzzle, papers)
      and are_valid_alternatives(key.puzzle.grid, key.alternatives))
  claim if succeeds {
    identical(result.key, old key)
      and identical(result.papers, old papers)
      and result.has_every_paper == has_every_paper
  }

  grid = key.puzzle.grid
  var names = Set<Text>()
  for index, paper in papers {
    invariant are_valid_papers(key.puzzle, papers[..index])
    invariant every name: Text {
      names.has(name) == any i in 0..index { unicode.name_key(papers[i].solver) == name }
    }

    name = old_rule_key(paper.solver)
    if name.is_empty() { fail Refusal.no_name }
    if not names.add(name) { fail Refusal.name_taken }
    if paper.marks.any((square, _) => not grid.is_open(square)) { fail Refusal.not_a_square }
    if not paper.divisions.all(division => key.puzzle.has_division(division)) {
      fail Refusal.no_such_division
    }
  }

  for index, alternative in key.alternatives {
    invariant are_valid_alternatives(grid, key.alternatives[..index])

    entries = alternative.entries
    if entries.any(entry => not grid.is_open(entry.square)) { fail Refusal.not_a_square }
    if Set.of(entries.map(entry => entry.square)).size < entries.size {
      fail Refusal.square_repeated
    }

    if key.changes_in(alternative).is_empty() { fail Refusal.same_as_solution }
    if key.alternatives[..index].has(alternative) { fail Refusal.already_accepted }
  }

  Desk { key, papers, has_every_paper }
}

pub fn Desk.after(self, change: Change) -> Desk {
  // Each change does what it says, and leaves the rest of the desk alone.
  claim if succeeds { papers_follow(@papers, change, result.papers) }
  claim if succeeds { key_follows(@key, change, result.key) }
  claim if succeeds {
    result.has_every_paper == match change {
      :close_entries => true
      :add_paper(_) | :reopen_entries => false
      else => @has_every_paper
    }
  }

  // No change gives a solver a second paper. Two papers are one solver's only if they already were.
  claim if succeeds and change is :add_paper(_) | :correct_paper(_, _) {
    every i, a in result.papers {
      every j, b in result.papers {
        if i != j and is_same_solver(a.solver, b.solver) {
          i < @papers.size
            and j < @papers.size
            and keeps_name(@papers[i].value, a.value)
            and keeps_name(@papers[j].value, b.value)
        }
      }
    }
  }

  // No fair change is refused. In particular, a doubt can always be ruled.
  claim match change {
    :rule(index, square, _) =>
      succeeds == (@papers[index].marks.get(square) is some(:doubtful | :passed))
    :pass(doubts) => succeeds == are_open(@papers, doubts)
    :add_paper(paper) => succeeds
      == (is_valid_paper(@key.puzzle, paper)
        and is_free_name(@papers, paper.solver, none)
        and every other in @papers { not clash_by_old_rule(other.value, paper) })
    :correct_paper(index, paper) => succeeds
      == (is_valid_paper(@key.puzzle, paper)
        and (keeps_name(@papers[index].value, paper) or is_free_name(@papers, paper.solver, index))
        and every i, other in @papers { i == index or not clash_by_old_rule(other.value, paper) })
    :accept(alternative) => if is_valid_alternative(@key.puzzle.grid, alternative)
        and every other in @key.alternatives {
          not is_permutation(other.entries, alternative.entries)
        } {
      succeeds
    }
    :remove_paper(_) | :withdraw(_) | :close_entries | :reopen_entries => succeeds
  }

  // Accepting an alternative leaves the papers as they were, and costs none of them points.
  claim if succeeds and change is :accept(_) {
    identical(result.papers, @papers) and every paper in @papers {
      scoring.worth(@key, paper.value, :low) <= scoring.worth(result.key, paper.value, :low)
    }
  }

  // A ruling on a doubt changes nothing but doubts, which is what a settled prize allows for.
  claim if succeeds and change is :rule(_, _, _) {
    identical(result.key, @key)
      and result.papers.size == @papers.size
      and every index, paper in @papers { paper.value.may_become(result.papers[index].value) }
  }

  var key = @key, papers = @papers, has_every_paper = @has_every_paper
  match change {
    :add_paper(paper) => {
      @check_new_name(paper.solver, none)
      papers.push(Frozen.of(paper))

      // If one paper was overlooked, there may be more.
      has_every_paper = false
    }
    :correct_paper(index, paper) => {
      if is_renamed(@papers[index].solver, paper.solver) { @check_new_name(paper.solver, index) }

      papers[index] = Frozen.of(paper)
    }
    :remove_paper(index) => papers.remove(index)
    :rule(index, square, letter) => {
      var paper = papers[index].value
      if not paper.has_doubt(square) { fail Refusal.not_a_doubt }
      paper.marks[square] = if letter is some(read) { :read_as(read) } else { :illegible }
      papers[index] = Frozen.of(paper)
    }
    :pass(doubts) => papers = @papers_after_passing(doubts)
    :accept(alternative) => {
      key.alternatives.push(Alternative {
        entries: alternative.entries.sorted_by(entry => entry.square),
      })

      prove every paper in papers {
        scoring.worth(@key, paper.value, :low) <= scoring.worth(key, paper.value, :low)
      } by {
        scoring.accepting_never_costs(@key, key, paper.value, :low)
      }
    }
    :withdraw(index) => key.alternatives.remove(index)
    :close_entries => has_every_paper = true
    :reopen_entries => has_every_paper = false
  }

  prove papers_follow(@papers, change, papers)
  prove key_follows(@key, change, key)
  Desk.new(key, papers, has_every_paper)
}

fn Desk.papers_after_passing(self, doubts: [(Size, Square)]) -> List<Frozen<Paper>> {
  claim succeeds == are_open(@papers, doubts)
  claim if succeeds {
    are_passed(@papers, doubts, result) and are_valid_papers(@key.puzzle, result)
  }

  if not doubts.all(((index, square)) => @papers[index].value.has_open_doubt(square)) {
    fail Refusal.not_a_doubt
  }

  var papers = @papers
  for at, (index, square) in doubts {
    invariant are_passed(@papers, doubts[..at], papers)

    papers[index].edit_value(paper => { paper.marks[square] = :passed })
  }

  papers
}

// Refuses a name that's empty, or whose solver has a paper other than the one at `own`.
fn Desk.check_new_name(self, name: Str, own: Size?) {
  claim succeeds == is_free_name(@papers, name, own)

  wanted = match_key(name)
  if wanted.is_empty() { fail Refusal.no_name }
  for index, paper in @papers {
    if own != some(index) and match_key(paper.solver) == wanted { fail Refusal.name_taken }
  }
}

// The rest of this file states what a desk may hold, and what each change does.

spec fn are_valid_papers(puzzle: Puzzle, papers: [Frozen<Paper>]) -> Bool {
  every i in 0..papers.size {
    is_valid_paper(puzzle, papers[i].value)
      and every j in 0..i { not clash_by_old_rule(papers[j].value, papers[i].value) }
  }
}

spec fn is_valid_paper(puzzle: Puzzle, paper: Paper) -> Bool {
  not unicode.name_key(paper.solver).is_empty()
    and (every square, _ in paper.marks { puzzle.grid.is_open(square) })
    and every name in paper.divisions {
      any division in puzzle.divisions { division.name == name }
    }
}

spec fn is_same_solver(a: Str, b: Str) -> Bool { match_key(a) == match_key(b) }

// No desk has two papers that clash, but an old one may have two of the same solver.
spec fn clash_by_old_rule(a: Paper, b: Paper) -> Bool {
  unicode.name_key(a.solver) == unicode.name_key(b.solver)
}

spec fn keeps_name(before: Paper, after: Paper) -> Bool {
  unicode.trim(after.solver) == unicode.trim(before.solver)
}

spec fn is_free_name(papers: [Frozen<Paper>], name: Str, own: Size?) -> Bool {
  not match_key(name).is_empty()
    and every i, paper in papers { own == some(i) or not is_same_solver(paper.solver, name) }
}

spec fn are_valid_alternatives(grid: Grid, alternatives: [Alternative]) -> Bool {
  every i in 0..alternatives.size {
    is_valid_alternative(grid, alternatives[i])
      and every j in 0..i { alternatives[j] != alternatives[i] }
  }
}

spec fn is_valid_alternative(grid: Grid, alternative: Alternative) -> Bool {
  entries = alternative.entries
  (every i, entry in entries {
    grid.is_open(entry.square) and every j in 0..i { entries[j].square != entry.square }
  }) and any entry in entries { grid.letters.get(entry.square) != some(some(entry.letter)) }
}

spec fn papers_follow(before: [Frozen<Paper>], change: Change, after: [Frozen<Paper>]) -> Bool {
  match change {
    :add_paper(paper) => after.size == before.size + 1
      and identical(after[..before.size], before)
      and identical(after[before.size].value, paper)
    :correct_paper(index, paper) =>
      differs_only_at(before, index, after) and identical(after[index].value, paper)
    :remove_paper(index) => index < before.size and identical(after, before.without(index))
    :rule(index, square, letter) => differs_only_at(before, index, after)
      and is_ruled(before[index].value, square, letter, after[index].value)
    :pass(doubts) => are_passed(before, doubts, after)
    else => identical(after, before)
  }
}

spec fn differs_only_at(before: [Frozen<Paper>], index: Size, after: [Frozen<Paper>]) -> Bool {
  index < before.size
    and after.size == before.size
    and every other in 0..before.size { other == index or identical(after[other], before[other]) }
}

// Whether this one doubt became what was ruled, and all else stayed, including the other doubts.
spec fn is_ruled(before: Paper, square: Square, letter: Char?, after: Paper) -> Bool {
  before.marks.get(square) is some(:doubtful | :passed)
    and match after.marks.get(square) {
      some(:read_as(read)) => letter == some(read)
      some(:illegible) => letter is none
      else => false
    }
    and after.solver == before.solver
    and after.seconds == before.seconds
    and after.divisions == before.divisions
    and every other: Square {
      other == square or after.marks.get(other) == before.marks.get(other)
    }
}

pub spec fn are_open(papers: [Frozen<Paper>], doubts: [(Size, Square)]) -> Bool {
  every doubt in doubts {
    doubt.0 < papers.size and papers[doubt.0].marks.get(doubt.1) is some(:doubtful)
  }
}

// Whether just these open doubts became passed, and all else stayed.
pub spec fn are_passed(
  before: [Frozen<Paper>],
  doubts: [(Size, Square)],
  after: [Frozen<Paper>],
) -> Bool {
  opaque

  after.size == before.size and every index, paper in before {
    after[index].solver == paper.solver
      and after[index].seconds == paper.seconds
      and after[index].divisions == paper.divisions
      and every square: Square {
        if any doubt in doubts { doubt.0 == index and doubt.1 == square } {
          paper.marks.get(square) is some(:doubtful)
            and after[index].marks.get(square) is some(:passed)
        } else {
          after[index].marks.get(square) == paper.marks.get(square)
        }
      }
  }
}

spec fn key_follows(before: AnswerKey, change: Change, after: AnswerKey) -> Bool {
  count = before.alternatives.size
  after.puzzle == before.puzzle and match change {
    :accept(alternative) => after.alternatives.size == count + 1
      and after.alternatives[..count] == before.alternatives
      and is_permutation(after.alternatives[count].entries, alternative.entries)
    :withdraw(index) => index < count and after.alternatives == before.alternatives.without(index)
    else => after.alternatives == before.alternatives
  }
}
