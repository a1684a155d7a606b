fn sheet_for(grid: Grid) -> Sheet { Sheet.new(grid.words[0], Map()) }

fn ring() -> Grid { Grid.parse(["CAT", "U#O", "POP"]) }

test "typing runs along the word, and stops at its end" {
  grid = ring()
  var sheet = sheet_for(grid)
  sheet.turn(grid)
  for mark in [some(Mark.blank), none, some(:doubtful)] { sheet.put(grid, mark) }
  expect sheet.marks == Map.of_pairs([(0, :blank), (6, :doubtful)]) and sheet.cursor == 6
}

test "typing in a square with one word follows that word through a crossing" {
  grid = Grid.parse(["#A#", "#BC", "#D#"])
  var sheet = Sheet.new(grid.words[1], Map())
  sheet.move(grid, :down, -1)
  for _ in 0..3 { sheet.put(grid, :blank) }
  expect sheet.marks.keys() == [1, 4, 7]
}

test "the arrows jump over blocks, and stop at the edge" {
  grid = ring()
  var sheet = sheet_for(grid)
  sheet.move(grid, :across, 1)
  for _ in 0..2 { sheet.move(grid, :down, 1) }
  expect sheet.cursor == 7
}

test "Backspace takes back what was just typed" {
  grid = ring()
  var sheet = sheet_for(grid)
  for _ in 0..each(2, 3) { sheet.put(grid, :blank) }
  while sheet.marks.size > 1 { sheet.backspace(grid) }
  expect sheet.marks.keys() == [0] and sheet.cursor == 1
}

type Key = put(Mark?) | move(Direction, Bool) | turn | digit(u8) | blank_word | erase | backspace

fn Sheet.press(edit self, grid: Grid, key: Key) {
  match key {
    :put(mark) => @put(grid, mark)
    :move(direction, is_back) => @move(grid, direction, if is_back { -1 } else { 1 })
    :turn => @turn(grid)
    :digit(drawn) => @type_digit(grid, drawn % 10)
    :blank_word => @blank_word(grid)
    :erase => @erase()
    :backspace => @backspace(grid)
  }
}

// The sheet of a paper that was filed with any marks, after any keys.
fn sheet_after(filed: [Mark?; 9], keys: [Key]) -> Sheet {
  grid = ring()
  var marks = Map<Square, Mark>()
  for square, mark in filed {
    if mark is some(kept) and grid.is_open(square) { marks[square] = kept }
  }

  var sheet = Sheet.new(grid.words[0], marks)
  for key in keys { sheet.press(grid, key) }
  sheet
}

test "whatever came before, each Backspace leaves the sheet as it was before one more key" (
  filed: [Mark?; 9],
  earlier: List<Key>,
  typing: List<Key>,
) {
  grid = ring()
  var sheet = sheet_after(filed, earlier), seen = List<Sheet>()
  for key in typing + List.filled(typing.size, Key.backspace) {
    if key is :put(_) | :blank_word {
      seen.push(sheet)
      sheet.press(grid, key)
    } else if key is :backspace and seen.pop() is some(before) {
      sheet.press(grid, key)
      expect sheet.marks == before.marks and sheet.cursor == before.cursor
      expect sheet.word(grid) == before.word(grid)
    }
  }
}

test "Backspace goes no further back than an arrow, Tab, a digit or Delete, and clears no doubt" (
  filed: [Mark?; 9],
  earlier: List<Key>,
  latest: Key,
) {
  if latest is :put(_) | :blank_word | :backspace { return }

  grid = ring()
  var sheet = sheet_after(filed, earlier + [latest])
  for _ in 0..4 {
    word = sheet.word(grid).squares
    at = word.find(sheet.cursor) else panic("the cursor is in its word")
    target = if sheet.marks.has(sheet.cursor) or at == 0 { word[at] } else { word[at - 1] }
    var expected = copy sheet.marks
    expected.retain((square, mark) => square != target or mark is :doubtful | :passed)

    sheet.backspace(grid)
    expect sheet.marks == expected and sheet.cursor == target
  }
}

test "after an arrow, Backspace restores the square that it led to" {
  grid = ring()
  var sheet = sheet_for(grid)
  for _ in 0..3 { sheet.put(grid, :blank) }
  sheet.move(grid, :across, -1)
  sheet.backspace(grid)
  expect sheet.marks.keys().sorted() == [0, 2] and sheet.cursor == 1
}

test "digits go to a clue number" {
  grid = Grid.parse(["ABCDEFGHIJKL", "ABCDEFGHIJKL"])
  var sheet = sheet_for(grid), visited = List<Text>()
  for digit in [1, 3, 1, 2, 0, 7] {
    sheet.type_digit(grid, digit)
    visited.push(sheet.word(grid).name())
  }

  expect visited == ["1-Across", "13-Across", "1-Across", "12-Down", "12-Down", "7-Down"]
}

test "a clue number goes to the same word, wherever the cursor was" {
  grid = ring()
  var sheet = sheet_for(grid)
  for digit in [each(2, 3), 1] { sheet.type_digit(grid, digit) }
  expect sheet.word(grid).name() == "1-Across"
}

test "a whole word can be left blank at once" {
  grid = ring()
  var sheet = sheet_for(grid)
  sheet.move(grid, :across, 1)
  sheet.blank_word(grid)
  expect sheet.marks.keys() == [0, 1, 2]
}
