// A small puzzle, and short ways to write papers and alternatives for it.
import system { FakeDisk }
import ./desk { Change, Desk }
import ./paper { Mark, Paper }
import ./puzzle { Puzzle }
import ./scoring { Alternative, Entry }

// It has eight words, so a perfect paper at 10:00 scores 80 + 125 + 150 = 355.
pub const puzzle_text = "title: Warm-up\nminutes: 15\nCAT#\nARE#\nBEND\n##SO\n"

pub const with_divisions = puzzle_text
  + "prizes: First, Second\n"
  + "division Rookie: Gold, Silver\ndivision Senior: Cup\ndivision Seaside: Shell\n"

pub fn small_puzzle() -> Puzzle {
  Puzzle.parse(puzzle_text) catch e { panic("{e.message}") }
}

// In a picture, spaces separate the rows and . is the solution's square.
fn squares_of(picture: Str) -> List<Char> { picture.replace(" ", "").char_list() }

// In this picture, _ is a blank, ? is an open doubt and ~ is a passed one.
pub fn paper_of(picture: Str, seconds: u32 = 600, solver: Str = "Ann") -> Paper {
  var marks = Map<Size, Mark>()
  for square, char in squares_of(picture) {
    match char {
      '.' => {}
      '_' => marks[square] = :blank
      '?' => marks[square] = :doubtful
      '~' => marks[square] = :passed
      else => marks[square] = :written(char)
    }
  }

  Paper { solver, seconds, marks }
}

pub fn alternative_of(picture: Str) -> Alternative {
  var entries = List<Entry>()
  for square, letter in squares_of(picture) {
    if letter != '.' { entries.push(Entry { square, letter }) }
  }

  Alternative { entries }
}

pub fn desk_after(changes: [Change]) -> Desk {
  var desk = Desk.empty(small_puzzle())
  for change in changes { desk = desk.after(change) }
  desk
}

pub fn add(solver: Str, picture: Str, seconds: u32 = 600) -> Change {
  :add_paper(paper_of(picture, seconds, solver))
}

pub fn add_to(divisions: [Text], solver: Str, minutes: u32, picture: Str = "") -> Change {
  :add_paper(Paper { ..paper_of(picture, minutes * 60, solver), divisions })
}

pub fn accept(picture: Str) -> Change { :accept(alternative_of(picture)) }

// The puzzle is in the folder "cup".
pub fn disk_with_puzzle() -> FakeDisk {
  var disk = FakeDisk.new()
  disk.files["cup/puzzle.txt"] = copy puzzle_text.bytes
  disk
}
