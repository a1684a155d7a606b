import random
import ./examples { accept, add, add_to, alternative_of, desk_after, paper_of }
import ./scoring { Entry }

test "a solver has one paper, however the name is typed" {
  expect desk_after([add("Zoë", ""), add(" ZOË ", "X")]) fails :name_taken
  expect desk_after([
    add("Ann", ""),
    add("Bo", ""),
    :correct_paper(1, paper_of("")),
  ]) fails :name_taken
  expect desk_after([add(" ", "")]) fails :no_name
}

test "a paper can be corrected or removed" {
  desk =
    desk_after([add("Bo", ""), add("Ann", ""), :correct_paper(1, paper_of("X")), :remove_paper(0)])
  expect desk.papers.map(paper => paper.value) == [paper_of("X")]
}

test "nothing is marked on a block or beyond the grid" {
  picture = each("...X", ".... .... .... .... X")
  expect desk_after([add("Ann", picture)]) fails :not_a_square
  expect desk_after([accept(picture)]) fails :not_a_square
}

test "a paper can only be in the puzzle's divisions, and a ruling leaves it in them" {
  desk = Desk.empty(Puzzle.parse(examples.with_divisions))
  expect desk.after(add_to(["Rookie", "Junior"], "Ann", 5)) fails :no_such_division
  expect desk.after(add_to(["Rookie"], "Ann", 5, "?")).after(:rule(0, 0, 'C')).papers[0].divisions
    == ["Rookie"]
}

test "a ruling settles one doubt, once" {
  desk = desk_after([add("Ann", "???"), add("Bo", "?"), :rule(0, 0, 'C'), :rule(0, 2, none)])
  expect desk.papers[0].marks == Map.of_pairs([(0, :read_as('C')), (1, :doubtful), (2, :illegible)])
  expect desk.papers[1].value.doubts() == [0]
  expect desk.after(:rule(0, each(0, 4), 'G')) fails :not_a_doubt
}

test "passing takes just the doubts that it names, which can still be ruled" {
  desk = desk_after([
    add("Ann", "???"),
    add("Bo", "X?"),
    :close_entries,
    :pass([(0, 0), (0, 2), (1, 1)]),
  ])
  expect desk.papers.map(paper => paper.value) == [paper_of("~?~"), paper_of("X~", 600, "Bo")]
  expect desk.has_every_paper and desk.papers[0].value.doubts() == [0, 1, 2]
  expect desk.after(:rule(1, 1, 'A')).papers[1].marks[1] == :read_as('A')
}

test "only an open doubt can be passed" {
  expect desk_after([add("Ann", "?X~"), :pass([(0, 0), (0, each(1, 2, 4))])]) fails :not_a_doubt
}

test "an alternative has to be new" {
  expect desk_after([accept(each("", "CAT"))]) fails :same_as_solution

  backward = Alternative { entries: alternative_of("COT").entries.reversed() }
  expect desk_after([accept("COT"), :accept(backward)]) fails :already_accepted
  expect desk_after([accept("COT"), :withdraw(0), accept("COT")]).key.alternatives.size == 1
}

test "an alternative has one letter for a square" {
  entries = [Entry { square: 0, letter: 'B' }, Entry { square: 0, letter: 'R' }]
  expect desk_after([:accept(Alternative { entries: copy entries })]) fails :square_repeated
}

test "a late paper reopens the entries, and a correction doesn't" {
  closed = desk_after([add("Ann", ""), :close_entries])
  expect closed.after(:correct_paper(0, paper_of("X"))).has_every_paper
  expect not closed.after(each(add("Bo", ""), :reopen_entries)).has_every_paper
}

// These are different solvers, and the first is no name at all.
const solvers: List<Text> = ["", "Zoë Lee", "ZoëLee", "Zoe Lee", "Z oë Lee", "12"]
const spaces = " \t\n\u{85}\u{a0}\u{2003}\u{2028}\u{202f}\u{3000}"
const invisibles = "\u{ad}\u{34f}\u{200b}\u{200d}\u{202e}\u{2060}\u{3164}\u{fe0f}\u{feff}\u{e0041}"

fn draw_run(edit rng: random.Rng, chars: Str, count: Int) -> Text {
  choices = chars.char_list()
  List.filled_by(count, _ => "{choices[rng.below(choices.size)]}").join("")
}

// Returns one of the ways to type this name.
fn draw_spelling(edit rng: random.Rng, name: Str) -> Text {
  var spelling = draw_run(edit rng, spaces + invisibles, rng.below(3))
  for char in (if rng.chance(0.5) { unicode.nfd(name) } else { copy name }).chars {
    if char == ' ' {
      spelling.add(draw_run(edit rng, spaces, 1))
      spelling.add(draw_run(edit rng, spaces + invisibles, rng.below(3)))
    } else {
      spelling.push_char(if rng.chance(0.3) { unicode.upper_char(char) } else { char })
      spelling.add(draw_run(edit rng, invisibles, Int(rng.chance(0.2))))
    }
  }

  spelling + draw_run(edit rng, spaces + invisibles, rng.below(3))
}

test "however names are typed, one is refused just if it's empty or another paper's" (seed: u64) {
  var rng = random.new(seed)

  // A saved desk may already have a solver twice, or a name that can't be seen.
  var owners = List.filled_by(rng.below(4), _ => rng.below(solvers.size))
  saved = List.filled_by(owners.size, index => {
    Frozen.of(paper_of("", solver: solvers[owners[index]] + "\u{200b}".repeat(index + 1)))
  })

  var desk = Desk.new(AnswerKey { puzzle: examples.small_puzzle() }, saved, false)

  for _ in 0..12 {
    owner = rng.below(solvers.size)
    name = draw_spelling(edit rng, solvers[owner])
    index = rng.below(owners.size + 1)
    is_new = index == owners.size
    if not is_new {
      kept = copy desk.papers[index].solver
      desk = desk.after(:correct_paper(index, paper_of("X", 60, kept)))
      if unicode.trim(name) == unicode.trim(kept) { continue }
    }

    change: Change = if is_new {
      add(name, "")
    } else {
      :correct_paper(index, paper_of("", 0, name))
    }

    if owner == 0 {
      expect desk.after(change) fails :no_name
    } else if owners[..index].has(owner) or (not is_new and owners[index + 1..].has(owner)) {
      expect desk.after(change) fails :name_taken
    } else {
      desk = desk.after(change)
      expect desk.papers[index].solver == name
      if is_new { owners.push(owner) } else { owners[index] = owner }
    }
  }
}
