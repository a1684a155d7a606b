// The puzzle file, which has the solution and the terms of the contest.
import unicode
import ./grid { BadGrid, Grid }
import ./name_rules { match_key }

// What each thing is worth, in points.
pub data Rates {
  word: u32 = 10,
  // For each full minute that's left.
  minute: u32 = 25,
  // Taken out of the time bonus, for each wrong square.
  letter_error: u32 = 25,
  perfect_grid: u32 = 150,
}

// Some of the papers, which also compete among themselves for these prizes.
pub data Division { name: Text, prizes: List<Text> }

// The name of the list that every paper is in.
pub const overall_name = "Overall"

pub data Puzzle {
  title: Text,
  minutes: u32,
  rates: Rates,
  prizes: List<Text>,
  divisions: List<Division>,
  grid: Grid,
}

pub data BadPuzzle { message: Text }

// A line is a setting, such as "minutes: 15", if it has a colon, and otherwise a row of the grid.
pub fn Puzzle.parse(text: Str) -> Puzzle {
  var title = "Crossword", minutes: u32? = none, rates = Rates {}
  var prizes: List<Text> = ["First", "Second", "Third"]
  var divisions = List<Division>(), rows = List<Str>(), seen = Set<Text>()

  for line in text.trim_prefix("\u{feff}").lines() {
    (before, after) = line.cut(':')
    if after is some(untrimmed) {
      name = before.trim().lower_ascii()
      value = untrimmed.trim()
      if division_name(before) is some(division) {
        check_division_name(division, divisions)
        divisions.push(Division { name: division, prizes: prize_names(before.trim(), value) })
        continue
      }

      if not seen.add(name) { fail BadPuzzle { message: "\"{name}\" is set twice" } }

      match name {
        "title" => title = value
        "minutes" => minutes = whole_number(name, value)
        "prizes" => prizes = prize_names(name, value)
        "points per word" => rates.word = whole_number(name, value)
        "points per minute" => rates.minute = whole_number(name, value)
        "points per letter error" => rates.letter_error = whole_number(name, value)
        "points for a perfect grid" => rates.perfect_grid = whole_number(name, value)
        else => fail BadPuzzle { message: "there's no setting named \"{name}\"" }
      }
    } else if not line.is_blank() {
      rows.push(line)
    }
  }

  puzzle = Puzzle {
    title,
    minutes: minutes
      else fail BadPuzzle { message: "it needs a time limit, as in \"minutes: 15\"" },
    rates,
    prizes,
    divisions,
    grid: Grid.parse(rows) catch BadGrid { message } { fail BadPuzzle { message } },
  }

  if puzzle.top_score() > Int.max_value() {
    fail BadPuzzle { message: "a perfect paper would score too many points to add up" }
  }

  puzzle
}

pub fn Puzzle.has_division(self, name: Str) -> Bool {
  @divisions.any(division => division.name == name)
}

fn Puzzle.top_score(self) -> i128 {
  i128(@grid.words.size) * @rates.word + i128(@minutes) * @rates.minute + @rates.perfect_grid
}

fn whole_number(name: Str, value: Str) -> u32 {
  if value.to_int() is some(number) and u32.of(number) is some(fitting) { return fitting }
  fail BadPuzzle { message: "\"{name}\" needs a whole number from 0 to {u32.max_value()}" }
}

fn prize_names(setting: Str, value: Str) -> List<Text> {
  names: List<Text> = value.split(',').map(name => copy name.trim())
  if names.has("") {
    fail BadPuzzle { message: "\"{setting}\" needs names with commas between them" }
  }

  names
}

// Returns "Rookie" for "division Rookie", and none for any other kind of setting.
fn division_name(setting: Str) -> Str? {
  first = try unicode.words(setting).first()
  if first.lower_ascii() != "division" { return none }
  unicode.trim(unicode.trim(setting).trim_prefix(first))
}

fn check_division_name(name: Str, earlier: [Division]) {
  key = match_key(name)
  if key.is_empty() {
    fail BadPuzzle { message: "a division needs a name, as in \"division Rookie: Gold\"" }
  }

  if key == match_key(overall_name) {
    fail BadPuzzle { message: "a division can't be named \"{name}\", which is every paper's list" }
  }

  // Commas separate the divisions that are typed for a paper.
  if name.has(',') {
    fail BadPuzzle { message: "the division \"{name}\" has a comma in its name" }
  }

  if earlier.any(other => match_key(other.name) == key) {
    fail BadPuzzle { message: "the division \"{name}\" is set twice" }
  }
}
