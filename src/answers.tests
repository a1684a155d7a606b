import ./examples { accept, add, desk_after }
import ./wording

fn summary(desk: Desk) -> List<(Text, Int)> {
  wrong_answers(desk)
    .map(each => (wording.spelling(desk.key, each.word, each.answer), each.paper_count))
}

test "wrong answers are counted across papers, until they're accepted" {
  desk = desk_after([
    add("Ann", "..B"),
    add("Bo", ".O."),
    add("Cy", ".O?"),
    add("Di", "_O."),
    add("Ed", ".?"),
    :rule(4, 1, 'O'),
  ])
  expect summary(desk) == [("ORE", 4), ("COT", 2), ("CAB", 1), ("BENS", 1)]
  expect summary(desk.after(accept(".O."))) == [("CAB", 1), ("BENS", 1)]
}
