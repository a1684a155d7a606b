// The solution grid, and the numbered words in it.
import unicode
import ./accents

// A square's position in reading order, from 0 at the top left.
pub type Square = Size

pub table Direction | title: Str | row_step: Int | column_step: Int {
  across            | "Across"   | 0             | 1
  down              | "Down"     | 1             | 0
}

pub data Word { number: Size, direction: Direction, squares: List<Square> }

pub fn Word.name(self) -> Text { "{@number}-{@direction.title}" }

pub type Grid {
  pub readonly rows: Size,
  pub readonly columns: Size,
  // The solution's letter for each square, or none for a block.
  pub readonly letters: List<Char?>,
  // In the order of their numbers, with Across before Down.
  pub readonly words: List<Word>,
}
  claim every word in @words {
    every square in word.squares { square < @letters.size }
  }

pub data BadGrid { message: Text }

// Returns the capital that a typed character stands for, or none if it isn't a letter.
pub fn letter_of(typed: Char) -> Char? {
  if unicode.is_letter(typed) { unicode.upper_char(typed) } else { none }
}

// Reads a line for each row, in which # or . is a block. Spaces between squares are ignored.
pub fn Grid.parse(lines: [Str]) -> Grid {
  rows = lines.map(line => accents.joined(line).filter(char => not char.is_space()))
  top = rows.first() else fail BadGrid { message: "there's no grid" }

  var letters = List<Char?>()
  for index, row in rows {
    // A row with a stray accent may look the right length, so it's refused for the accent.
    if row.size != top.size and not row.any(is_unseen_stray) {
      fail BadGrid {
        message: "row {index + 1} has {row.size.with_noun("square")}, but row 1 has {top.size}",
      }
    }

    for char in row {
      if letter_of(char) is none and char is not '#' | '.' {
        name = if is_unseen_stray(char) { "U+{Int(char).hex(4).upper_ascii()}" } else { "{char}" }
        fail BadGrid { message: "row {index + 1} has {name}, which isn't a letter or a block" }
      }

      letters.push(letter_of(char))
    }
  }

  var grid = Grid { rows: rows.size, columns: top.size, letters, words: [] }
  grid.words = grid.find_words()
  if grid.words.is_empty() { fail BadGrid { message: "the grid has no words" } }

  for square in 0..grid.letters.size {
    if grid.is_open(square) and grid.words_through(square).is_empty() {
      fail BadGrid { message: "the letter at {grid.position_name(square)} isn't in any word" }
    }
  }

  grid
}

// Whether a character isn't a letter, and wouldn't show by itself in a message.
fn is_unseen_stray(char: Char) -> Bool {
  accents.is_accent(char)
    or unicode.category(char) is :control | :format
    or (unicode.is_default_ignorable(char) and not unicode.is_letter(char))
}

fn Grid.find_words(self) -> List<Word> {
  claim every word in result {
    every square in word.squares { square < @letters.size }
  }

  var words = List<Word>()
  for square in 0..@letters.size {
    number = (words.last()?.number else 0) + 1
    for direction in Direction.all {
      if not @is_open(square) or @step(square, direction, -1) is not none { continue }

      var squares: List<Square> = [square], end = square
      while @step(end, direction, 1) is some(next) {
        squares.push(next)
        end = next
      }

      if squares.size > 1 { words.push(Word { number, direction, squares }) }
    }
  }

  words
}

pub fn Grid.is_open(self, square: Square) -> Bool {
  // The desk's checks and its claims both call this, so it needs a claim of its own.
  claim result == (@letters.get(square) is some(some(_)))

  square < @letters.size and @letters[square] is not none
}

// Returns the open square that's this far along, or none at a block or beyond the edge.
pub fn Grid.step(self, from: Square, direction: Direction, distance: Int) -> Square? {
  row = from / @columns + direction.row_step * distance
  column = from % @columns + direction.column_step * distance
  if not (0 <= row < @rows and 0 <= column < @columns) { return none }

  square = row * @columns + column
  if @is_open(square) { square } else { none }
}

pub fn Grid.words_through(self, square: Square) -> List<Word> {
  @words.filter(word => word.squares.has(square))
}

// Returns the clue number that's printed in this square.
pub fn Grid.number_at(self, square: Square) -> Size? {
  @words.first_where(word => word.squares[0] == square)?.number
}

pub fn Grid.position_name(self, square: Square) -> Text {
  "row {square / @columns + 1}, column {square % @columns + 1}"
}

// Returns the rows as `parse` reads them.
pub fn Grid.lines(self) -> List<Text> {
  @letters.chunks(@columns).map(row => row.map(letter => "{letter else '#'}").join(""))
}
