fn between(bottom: Int, top: Int, seconds: u32 = 600) -> Prospect? {
  Prospect { bottom: Finish { points: bottom, seconds }, top: Finish { points: top, seconds } }
}

fn exactly(points: Int, seconds: u32 = 600) -> Prospect? { between(points, points, seconds) }

// Returns the winners of each of the first three places, or none for one that isn't decided.
fn podium(field: [Prospect?]) -> List<List<Size>?> {
  places = places_in(field)
  papers = List.filled_by(field.size, paper => Size(paper))
  List.filled_by(3, index => {
    if is_decided(places, index + 1) {
      some(papers.filter(paper => places[paper] is some(own) and own.may_take(index + 1)))
    } else {
      none
    }
  })
}

fn matters(field: [Prospect?]) -> List<Bool> {
  field.map(each => each is some(own) and could_change_a_prize(own, places_of(own, field), 3))
}

test "points come first, and then time" {
  expect podium([exactly(90, 500), exactly(100, 620), exactly(100, 610)]) == [[2], [1], [0]]
}

test "papers that tie share the places that they cover" {
  expect podium([exactly(100), exactly(90), exactly(100)]) == [[0, 2], [0, 2], [1]]
}

test "a prize with nobody to win it has no winner" {
  expect podium([exactly(5)]) == [[0], [], []] and podium([]) == [[], [], []]
}

test "a paper that isn't competing takes no place, and keeps nobody out of one" {
  expect podium([none, exactly(90), none, exactly(100)]) == [[3], [1], []]
}

test "a leader who can't be caught wins in spite of a doubt" {
  field = [between(200, 300), exactly(100)]
  expect podium(field) == [[0], [1], []] and matters(field) == [false, false]
}

test "a doubt holds up only the prizes within its reach" {
  field = [exactly(300), exactly(200), exactly(100), between(50, 150), between(10, 60)]
  expect podium(field) == [[0], [1], none]
  expect matters(field) == [false, false, false, true, false]
}

test "a doubt that could only make a tie still holds up the prize" {
  expect podium([exactly(100), between(50, 100)]) == [none, none, []]
  expect podium([exactly(100), between(50, 100, 601)]) == [[0], [1], []]
}

type Few = Int where 0 <= it <= 3

test "the queue is empty exactly when every prize is decided" (ranges: [(Few, Few, Bool)]) {
  field = ranges.map(((bottom, gain, is_late)) => between(bottom, bottom + gain, u32(Int(is_late))))
  expect matters(field).has(true) == podium(field).has(none)
}

test "sorting finds the same places as comparing every two papers" (ranges: [(Few, Few, Bool)?]) {
  field = ranges.map(each => {
    (bottom, gain, is_late) = try each
    between(bottom, bottom + gain, u32(Int(is_late)))
  })

  expect places_in(field) == field.map(each => each.map(own => places_of(own, field)))
}
