import ./examples { accept, add, alternative_of, desk_after, paper_of }
import ./scoring { Entry }

test "a solver has one paper, however the name is typed" {
  expect desk_after([add("Zoë", ""), add(" ZOË ", "X")]) fails :name_taken
  expect desk_after([
    add("Ann", ""),
    add("Bo", ""),
    :correct_paper(1, paper_of("")),
  ]) fails :name_taken
  expect desk_after([add(" ", "")]) fails :no_name
}

test "a paper can be corrected or removed" {
  desk =
    desk_after([add("Bo", ""), add("Ann", ""), :correct_paper(1, paper_of("X")), :remove_paper(0)])
  expect desk.papers.map(paper => paper.value) == [paper_of("X")]
}

test "nothing is marked on a block or beyond the grid" {
  picture = each("...X", ".... .... .... .... X")
  expect desk_after([add("Ann", picture)]) fails :not_a_square
  expect desk_after([accept(picture)]) fails :not_a_square
}

test "a ruling settles one doubt, once" {
  desk = desk_after([add("Ann", "???"), add("Bo", "?"), :rule(0, 0, 'C'), :rule(0, 2, none)])
  expect desk.papers[0].marks == Map.of_pairs([(0, :read_as('C')), (1, :doubtful), (2, :illegible)])
  expect desk.papers[1].value.doubts() == [0]
  expect desk.after(:rule(0, each(0, 4), 'G')) fails :not_a_doubt
}

test "an alternative has to be new" {
  expect desk_after([accept(each("", "CAT"))]) fails :same_as_solution

  backward = Alternative { entries: alternative_of("COT").entries.reversed() }
  expect desk_after([accept("COT"), :accept(backward)]) fails :already_accepted
  expect desk_after([accept("COT"), :withdraw(0), accept("COT")]).key.alternatives.size == 1
}

test "an alternative has one letter for a square" {
  entries = [Entry { square: 0, letter: 'B' }, Entry { square: 0, letter: 'R' }]
  expect desk_after([:accept(Alternative { entries: copy entries })]) fails :square_repeated
}

test "a late paper reopens the entries, and a correction doesn't" {
  closed = desk_after([add("Ann", ""), :close_entries])
  expect closed.after(:correct_paper(0, paper_of("X"))).has_every_paper
  expect not closed.after(each(add("Bo", ""), :reopen_entries)).has_every_paper
}
