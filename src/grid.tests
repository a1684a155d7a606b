test "words are numbered as in a printed crossword" {
  grid = Grid.parse(["CAT#", "ARE#", "BEND", "##SO"])
  expect grid.words.map(word => (word.name(), word.squares)) == [
    ("1-Across", [0, 1, 2]),
    ("1-Down", [0, 4, 8]),
    ("2-Down", [1, 5, 9]),
    ("3-Down", [2, 6, 10, 14]),
    ("4-Across", [4, 5, 6]),
    ("5-Across", [8, 9, 10, 11]),
    ("6-Down", [11, 15]),
    ("7-Across", [14, 15]),
  ]
  expect grid.number_at(11) == 6 and grid.number_at(10) is none
}

test "a square may be in just one word" {
  grid = Grid.parse(["CAT", "U#O", "POP"])
  expect grid.words_through(1).map(word => word.name()) == ["1-Across"]
  expect grid.words_through(8).map(word => word.name()) == ["2-Down", "3-Across"]
}

expect Grid.parse(["a ñ o", "s . k"]).lines() == ["AÑO", "S#K"]
expect Grid.parse([]) fails BadGrid { message: "there's no grid" }
expect Grid.parse(["##"]) fails BadGrid { message: "the grid has no words" }
expect Grid.parse(["AB", "C"]) fails BadGrid { message: "row 2 has 1 square, but row 1 has 2" }
expect Grid.parse(["A?"]) fails BadGrid { message: "row 1 has ?, which isn't a letter or a block" }

expect Grid.parse(["AB#C"]) fails BadGrid {
  message: "the letter at row 1, column 4 isn't in any word",
}

test "two neighboring letters are always in exactly one word" (open: [[Bool; 4]; 3]) {
  lines = open.map(row => row.map(is_open => if is_open { "A" } else { "#" }).join(""))
  grid = Grid.parse(lines.map(line => line[..])) catch _ { return }

  for a in 0..12 {
    for b in a + 1..12 {
      are_neighbors = b == a + 4 or (b == a + 1 and b % 4 != 0)
      if are_neighbors and open[a / 4][a % 4] and open[b / 4][b % 4] {
        expect grid.words.count(word => word.squares.has(a) and word.squares.has(b)) == 1
      }
    }
  }
}

expect Grid.parse(["CAQ\u{301}"]) fails BadGrid {
  message: "row 1 has U+0301, which isn't a letter or a block",
}
