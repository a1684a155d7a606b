import ./desk { Change }
import ./examples { accept, add, add_to, desk_after }
import ./puzzle { Puzzle }

fn results_after(changes: [Change]) -> Results { Results.of(desk_after(changes)) }

fn Results.totals(self) -> List<Int> { @standings.map(standing => standing.low.total()) }

fn Results.certainties(self) -> List<Certainty> { @overall().awards.map(each => each.certainty) }

fn Results.queued(self) -> List<(Size, Square)> { @queue.map(doubt => (doubt.paper, doubt.square)) }

test "an alternative reaches papers marked before it and after it, until it's withdrawn" {
  desk = desk_after([add("Ann", ".OG"), add("Bo", ".O."), accept("COG"), add("Cy", ".OG")])
  expect Results.of(desk).totals() == [355, 160, 355]
  expect Results.of(desk.after(:withdraw(0))).totals() == [125, 160, 125]
}

test "no prize is settled until every paper is in" {
  desk = desk_after([add("Ann", "X"), add("Bo", "")])
  expect Results.of(desk).certainties() == [:provisional, :provisional, :provisional]

  closed = Results.of(desk.after(:close_entries))
  expect closed.certainties() == [:settled, :settled, :settled]
  expect closed.overall().awards.map(each => each.papers) == [[1], [0], []]
    and closed.overall().ranking == [1, 0]
}

test "a doubt holds up a prize until it's ruled" {
  desk = desk_after([add("Ann", "?", 540), add("Bo", ""), :close_entries])
  expect Results.of(desk).certainties() == [:in_doubt, :in_doubt, :settled]
  expect Results.of(desk).queue == [Doubt { paper: 0, square: 0, stake: 195, lists: [0] }]
  expect Results.of(desk.after(:rule(0, 0, 'C'))).overall().awards[0]
    == Award { certainty: :settled, papers: [0] }
  expect Results.of(desk.after(:rule(0, 0, 'G'))).overall().awards[0]
    == Award { certainty: :settled, papers: [1] }
}

test "accepting an alternative can unsettle a prize" {
  desk = desk_after([add("Ann", ".O?", 540), add("Bo", ""), :close_entries])
  expect Results.of(desk).overall().awards[0].certainty == :settled
    and Results.of(desk).queue.is_empty()

  after = Results.of(desk.after(accept("COG")))
  expect after.overall().awards[0].certainty == :in_doubt and after.queued() == [(0, 2)]
}

test "a doubt far from the prizes isn't queued" {
  results =
    results_after([add("A", ""), add("B", ""), add("C", ""), add("D", "?", 700), add("E", "X")])
  expect results.queue.is_empty() and results.other_doubts.size == 1
}

test "a doubt that's worth nothing isn't queued, even on a contender's paper" {
  // Both of the first square's words are spoiled, and there's no time bonus to lose.
  results =
    results_after([add("Ann", "?X.. X... .... ...?", 900), add("Bo", "XX.. X... .... ....", 901)])
  expect results.queued() == [(0, 15)]
}

test "two doubts that cover for each other are both queued" {
  // Either doubt could rescue the Z, and so 3-Down. Their own words are spoiled whatever they are.
  results = results_after([
    add("Ann", "XX.. .... ??ZX", 900),
    add("Bo", "XX.. .... XXZX", 899),
    accept(".... .... Q.Z."),
    accept(".... .... .QZ."),
  ])

  expect results.overall().awards[0].certainty == :in_doubt and results.queued() == [(0, 8), (0, 9)]
}

test "the queue begins with the highest prize, and then the largest stake" {
  results = results_after([
    add("Ann", "X... .... .... ...?"),
    add("Bo", "X.?. .... .... ...?", 420),
    add("Cy", "?", 420),
  ])
  expect results.queued() == [(2, 0), (1, 15), (1, 2), (0, 15)]
}

test "a division's prize that a doubt can't change doesn't move it up the queue" {
  var desk = Desk.empty(Puzzle.parse(examples.with_divisions))
  for change in [
    add_to(["Rookie"], "Ann", 1),
    add_to([], "Bo", 2),
    // Cy is first in Seaside whatever is ruled, and could be second in Rookie.
    add_to(["Rookie", "Seaside"], "Cy", 5, "?"),
    add_to(["Rookie", "Senior"], "Di", 12),
    add_to(["Senior"], "Ed", 10, "?"),
  ] {
    desk = desk.after(change)
  }

  expect Results.of(desk).queue.map(doubt => (doubt.paper, doubt.lists)) == [(4, [2]), (2, [1])]
}

test "a passed doubt is the solution's letter in scores, places and the standings" {
  results =
    results_after([add("Ann", "X", 300), add("Bo", "~", 480), add("Cy", "~... .... .... ...?")])
  expect results.standings.map(each => (each.low.total(), each.best.total()))
    == [(285, 285), (405, 405), (160, 355)]
  expect results.overall().ranking == [1, 0, 2]
  expect results.overall().places_from_low.map(each => each?.highest) == [2, 1, 2]
  expect results.overall().places_from_low.map(each => each?.lowest) == [3, 1, 3]
}

test "a passed doubt that comes to matter is queued, and holds up the prize until it's ruled" {
  passed = desk_after([add("Ann", "?", 540), :pass([(0, 0)]), :close_entries])
  expect Results.of(passed).overall().awards[0] == Award { certainty: :settled, papers: [0] }

  desk = passed.after(add("Bo", "")).after(:close_entries)
  expect Results.of(desk).totals() == [380, 355] and Results.of(desk).queued() == [(0, 0)]
  expect Results.of(desk).certainties() == [:in_doubt, :in_doubt, :settled]
  expect Results.of(desk.after(:rule(0, 0, 'G'))).overall().awards[0]
    == Award { certainty: :settled, papers: [1] }
}

test "a passed doubt that could hide an alternative's letter holds up a prize too" {
  results = results_after([add("Ann", ".O~", 540), add("Bo", ""), accept("COG"), :close_entries])
  expect results.totals() == [380, 355] and results.queued() == [(0, 2)]
  expect results.overall().awards[0].certainty == :in_doubt
}

test "any terms that are accepted can be scored" {
  largest = [0, 1 << 31, Int(u32.max_value())]
  puzzle = Puzzle.parse("""
    minutes: {each(largest)}
    points per minute: {each(largest)}
    points per word: {each(largest)}
    points per letter error: {each(largest)}
    points for a perfect grid: {each(largest)}
    CAT
    """) catch _ {
    return
  }

  desk = Desk.empty(puzzle).after(add("Ann", "", 0)).after(add("Bo", "?X", 0))
  expect Results.of(desk).overall().ranking == [0, 1]
}
