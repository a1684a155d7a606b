// Draws a paper on the grid. Each kind of square has its own brackets, for screens with no color.
import unicode
import extra/term_ui as ui
import extra/tui { Color, Event, Frame, Style }
import ./grid { Grid, Square }
import ./paper { Mark, Paper }
import ./scoring { AnswerKey }
import ./sheet { Sheet }
import ./wording

table Look   | left: Char | right: Char | background: Color {
  plain      | ' '        | ' '         | :numbered(231)
  accepted   | '('        | ')'         | :numbered(157)
  wrong      | '['        | ']'         | :numbered(217)
  open_doubt | '['        | ']'         | :numbered(220)
}

const ink: Color = :numbered(16)
const shaded: Color = :numbered(254)
const word_color: Color = :numbered(153)
const cursor_color: Color = :numbered(26)

// The width of the row numbers.
const margin = 3

// `focus` is kept in view, and `word` is the squares to highlight around it.
pub fn show(
  key: AnswerKey,
  paper: Paper,
  focus: Square,
  word: [Square] = [],
  has_cursor: Bool = true,
) {
  grid = key.puzzle.grid
  ui.canvas((edit frame) => {
    // A large square has a line above its letter for the clue number.
    is_large = margin + grid.columns * 4 <= frame.columns and 1 + grid.rows * 2 <= frame.rows
    (width, height) = if is_large { (4, 2) } else { (2 + letter_width(key, paper), 1) }
    (top, bottom) = window(focus / grid.columns, grid.rows, (frame.rows - 1) / height)
    (left, right) = window(focus % grid.columns, grid.columns, (frame.columns - margin) / width)

    for column in left..right {
      frame.put(margin + (column - left) * width, 0, "{column + 1}".pad_start(2), Style {
        dim: true,
      })
    }

    for row in top..bottom {
      y = (row - top + 1) * height
      frame.put(0, y, "{row + 1}".pad_start(2), Style { dim: true })

      for column in left..right {
        square = row * grid.columns + column
        x = margin + (column - left) * width
        if not grid.is_open(square) {
          for line in 0..height {
            frame.put(x, y - line, "█".repeat(width), Style { color: :numbered(236) })
          }

          continue
        }

        look = look_of(key, paper, square)
        is_cursor = has_cursor and square == focus
        style = if is_cursor {
          Style { color: cursor_color, background: :numbered(231), reverse: true, bold: true }
        } else {
          Style {
            color: ink,
            background: background(look, word.has(square), (row + column) % 2 == 1),
          }
        }

        cell = "{look.left}{symbol(key, paper, square)}{look.right}"
        frame.put(x, y, unicode.pad_end(cell, width), style)
        if is_large {
          number = if grid.number_at(square) is some(printed) { "{printed}" } else { "" }
          frame.put(x, y - 1, number.pad_end(width), Style { ..style, dim: not is_cursor })
        }
      }
    }
  })
}

// Returns the columns that the widest letter on the paper takes.
fn letter_width(key: AnswerKey, paper: Paper) -> Int {
  grid = key.puzzle.grid
  for square in 0..grid.letters.size {
    if grid.is_open(square) and unicode.char_width(symbol(key, paper, square)) > 1 { return 2 }
  }

  1
}

// Returns the rows or columns to draw, which have the cursor's in the middle if they don't all fit.
fn window(cursor: Size, count: Size, room: Int) -> (Int, Int) {
  shown = room.clamp(0, count)
  first = (cursor - shown / 2).clamp(0, count - shown)
  (first, first + shown)
}

fn background(look: Look, is_in_word: Bool, is_shaded: Bool) -> Color {
  if look is not :plain { return look.background }
  if is_in_word { word_color } else if is_shaded { shaded } else { look.background }
}

fn look_of(key: AnswerKey, paper: Paper, square: Square) -> Look {
  if not paper.marks.has(square) { return :plain }
  if paper.has_open_doubt(square) { return :open_doubt }
  if key.is_wrong(paper, square, :low) { :wrong } else { :accepted }
}

fn symbol(key: AnswerKey, paper: Paper, square: Square) -> Char {
  mark = paper.marks.get(square) else return key.solution(square) else panic("it's a block")
  match mark {
    :written(letter) | :read_as(letter) => letter
    :blank => '_'
    :doubtful | :passed => '?'
    :illegible => '!'
  }
}

// Says where the cursor is, and what the solution has there.
pub fn show_position(key: AnswerKey, square: Square) {
  ui.label("At {key.puzzle.grid.position_name(square)}", style: Style { bold: true })
  for word in key.puzzle.grid.words_through(square) {
    ui.text("{word.name()}: {wording.spelling(key, word)}")
  }
}

// Lists a screen's own keys, and then those of `steer`.
pub fn show_keys(own: [(Str, Str)]) {
  steering: [(Str, Str)] = [
    ("Del", "back to the solution"),
    ("Arrows", "move"),
    ("Tab", "across or down"),
    ("0–9", "go to a clue"),
  ]
  for (keys, meaning) in own + steering {
    ui.row(() => {
      ui.label(keys, style: Style { bold: true }, width: :fixed(7))
      ui.label(meaning, style: Style { dim: true })
    })
  }
}

// Handles the keys that move and erase, and returns false for any other.
pub fn steer(edit sheet: Sheet, grid: Grid, event: Event) -> Bool {
  match event {
    :key(:left, :plain) => sheet.move(grid, :across, -1)
    :key(:right, :plain) => sheet.move(grid, :across, 1)
    :key(:up, :plain) => sheet.move(grid, :down, -1)
    :key(:down, :plain) => sheet.move(grid, :down, 1)
    :key(:tab, _) => sheet.turn(grid)
    :key(:backspace, :plain) => sheet.backspace(grid)
    :key(:delete, :plain) => sheet.erase()
    :key(:char(typed), :plain) if typed.to_digit(10) is some(digit) => sheet.type_digit(grid, digit)
    else => return false
  }

  true
}

// Returns the capital for a letter's key.
pub fn typed_letter(event: Event) -> Char? {
  if event is :key(:char(typed), :plain) { grid.letter_of(typed) } else { none }
}
