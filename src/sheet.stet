// A grid that's being typed on, with its cursor.
import ./grid { Direction, Grid, Square, Word }
import ./paper { Mark }

pub type Sheet {
  pub readonly marks: Map<Square, Mark>,
  pub readonly cursor: Square,
  // Typing goes this way, wherever there's a word that does.
  direction: Direction,
  latest: LatestKey = :other,
}

// What the latest key did, where the next one may carry on from it.
type LatestKey =
  // The digits typed so far of a clue number.
  | digits(Size)
  // The sheet before each key in a run of keys that marked it. Each event copies this list.
  | marked(List<Frozen<Snapshot>>)
  | other

data Snapshot { marks: Map<Square, Mark>, cursor: Square, direction: Direction }

pub fn Sheet.new(start: Word, take marks: Map<Square, Mark>) -> Sheet {
  Sheet { marks, cursor: start.squares[0], direction: start.direction }
}

// Returns the word that's being typed.
pub fn Sheet.word(self, grid: Grid) -> Word {
  words = grid.words_through(@cursor)
  words.first_where(word => word.direction == @direction) else words[0]
}

// Moves to the nearest open square that way, jumping over blocks. `sign` is 1 or -1.
pub fn Sheet.move(edit self, grid: Grid, direction: Direction, sign: Int) {
  @latest = :other
  for distance in 1..max(grid.rows, grid.columns) {
    if grid.step(@cursor, direction, sign * distance) is some(square) {
      @cursor = square
      return
    }
  }
}

pub fn Sheet.turn(edit self, grid: Grid) {
  @latest = :other
  @direction = if @word(grid).direction is :across { :down } else { :across }
}

// Goes to the clue number that's typed so far, and to its Across word if it has one. A digit that
// can't extend the number starts another.
pub fn Sheet.type_digit(edit self, grid: Grid, digit: Size) {
  extended = if @latest is :digits(so_far) { so_far * 10 + digit } else { digit }
  number = if grid.words.any(word => word.number == extended) { extended } else { digit }
  @latest = :digits(number)

  word = grid.words.first_where(word => word.number == number) else return
  @cursor = word.squares[0]
  @direction = word.direction
}

// Sets or clears the square's mark, and moves on to the next square of the word.
pub fn Sheet.put(edit self, grid: Grid, mark: Mark?) {
  @remember()
  if mark is some(new) { @marks[@cursor] = new } else { _ = @marks.swap_remove(@cursor) }
  @step_in_word(grid, 1)
}

pub fn Sheet.blank_word(edit self, grid: Grid) {
  @remember()
  for square in @word(grid).squares { @marks[square] = :blank }
}

pub fn Sheet.erase(edit self) {
  @latest = :other
  _ = @marks.swap_remove(@cursor)
}

// Takes back the latest key that marked the sheet. With none to take back, it erases the cursor's
// mark, or else the square before it, unless that's a doubt.
pub fn Sheet.backspace(edit self, grid: Grid) {
  if edit @latest is :marked(earlier) and earlier.pop() is some(before) {
    (@marks, @cursor, @direction) = (before.marks, before.cursor, before.direction)
    return
  }

  @latest = :other
  if not @marks.has(@cursor) { @step_in_word(grid, -1) }
  if @marks.get(@cursor) is not some(:doubtful | :passed) { @erase() }
}

fn Sheet.remember(edit self) {
  now = Frozen.of(Snapshot { marks: @marks, cursor: @cursor, direction: @direction })
  if edit @latest is :marked(earlier) { earlier.push(now) } else { @latest = :marked([now]) }
}

// A word that's typed through a crossing keeps its direction.
fn Sheet.step_in_word(edit self, grid: Grid, distance: Int) {
  @direction = @word(grid).direction
  if grid.step(@cursor, @direction, distance) is some(next) { @cursor = next }
}
