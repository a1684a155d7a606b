test "words are numbered as in a printed crossword" {
  grid = Grid.parse(["CAT#", "ARE#", "BEND", "##SO"])
  expect grid.words.map(word => (word.name(), word.squares)) == [
    ("1-Across", [0, 1, 2]),
    ("1-Down", [0, 4, 8]),
    ("2-Down", [1, 5, 9]),
    ("3-Down", [2, 6, 10, 14]),
    ("4-Across", [4, 5, 6]),
    ("5-Across", [8, 9, 10, 11]),
    ("6-Down", [11, 15]),
    ("7-Across", [14, 15]),
  ]
  expect grid.number_at(11) == 6 and grid.number_at(10) is none
}

test "a square may be in just one word" {
  grid = Grid.parse(["CAT", "U#O", "POP"])
  expect grid.words_through(1).map(word => word.name()) == ["1-Across"]
  expect grid.words_through(8).map(word => word.name()) == ["2-Down", "3-Across"]
}

expect Grid.parse(["a ñ o", "s . k"]).lines() == ["AÑO", "S#K"]
expect Grid.parse([]) fails BadGrid { message: "there's no grid" }
expect Grid.parse(["##"]) fails BadGrid { message: "the grid has no words" }
expect Grid.parse(["AB", "C"]) fails BadGrid { message: "row 2 has 1 square, but row 1 has 2" }
expect Grid.parse(["A?"]) fails BadGrid { message: "row 1 has ?, which isn't a letter or a block" }

expect Grid.parse(["AB#C"]) fails BadGrid {
  message: "the letter at row 1, column 4 isn't in any word",
}

test "two neighboring letters are always in exactly one word" (open: [[Bool; 4]; 3]) {
  lines = open.map(row => row.map(is_open => if is_open { "A" } else { "#" }).join(""))
  grid = Grid.parse(lines.map(line => line[..])) catch _ { return }

  for a in 0..12 {
    for b in a + 1..12 {
      are_neighbors = b == a + 4 or (b == a + 1 and b % 4 != 0)
      if are_neighbors and open[a / 4][a % 4] and open[b / 4][b % 4] {
        expect grid.words.count(word => word.squares.has(a) and word.squares.has(b)) == 1
      }
    }
  }
}

expect Grid.parse(["CAQ\u{301}"]) fails BadGrid {
  message: "row 1 has U+0301, which isn't a letter or a block",
}

fn chars_where(is_wanted: fn(Char) -> Bool) -> List<Char> {
  var chars = List<Char>()
  for code in 0..=0x10ffff {
    if Char.of(u32(code)) is some(char) and is_wanted(char) { chars.push(char) }
  }

  chars
}

fn is_mark(char: Char) -> Bool { unicode.category(char).label.starts_with("M") }

// Returns what follows the A in a grid of one row.
fn letters_after_a(row: Str) -> Text { Grid.parse(["A{row}"]).lines()[0][1..] }

test "every letter that's stored whole is one square, and stays that letter" {
  for letter in chars_where(unicode.is_letter) {
    expect letters_after_a("{letter}") == "{unicode.upper_char(letter)}"
  }

  // Unicode would join these into a syllable, but they're letters and not accents.
  expect letters_after_a("\u{1112}\u{1161}\u{11ab}") == "\u{1112}\u{1161}\u{11ab}"
}

test "every accented letter is the same square, however its accents are stored" {
  for letter in chars_where(unicode.is_letter) {
    apart = unicode.nfd("{letter}")
    parts = apart.char_list()
    if parts.size == 1 or not parts[1..].all(is_mark) { continue }

    // Unicode has a few letters twice, and prefers one of each pair.
    preferred = unicode.nfc(apart)
    square = letters_after_a(if preferred.char_count() == 1 { preferred } else { "{letter}" })

    for first in 1..parts.size {
      start = "{parts[0]}{parts[first]}"
      others = (parts[1..first] + parts[first + 1..]).map(part => "{part}")
      (rest, backward) = (others.join(""), others.reversed().join(""))
      for stored in [start + rest, start + backward, unicode.nfc(start) + rest] {
        if unicode.nfd(stored) == apart { expect letters_after_a(stored) == square }
      }
    }
  }
}

test "any other accent or invisible character is refused by its code, in any row" {
  spellings = Set.of(chars_where(unicode.is_letter).map(letter => unicode.nfd("{letter}")))
  strays = chars_where(char => {
    is_mark(char) or (unicode.is_default_ignorable(char) and not unicode.is_letter(char))
  })

  for stray in strays + ['\u{1}', '\u{1b}'] {
    code = "U+{Int(stray).hex(4).upper_ascii()}, which isn't a letter or a block"
    for before in ["", "E", "Q", "\u{c9}", "\u{915}", "E ", "#"] {
      if spellings.has(unicode.nfd("{before}{stray}")) { continue }
      expect Grid.parse(["{before}{stray}A"]) fails BadGrid { message: "row 1 has {code}" }
      expect Grid.parse(["AB", "{before}{stray}A"]) fails BadGrid { message: "row 2 has {code}" }
    }
  }
}

expect letters_after_a("l\u{304}\u{323}") == "\u{1e38}"
expect letters_after_a("\u{915}\u{93c}") == "\u{958}"

expect Grid.parse(["AE\u{301}\u{302}"]) fails BadGrid {
  message: "row 1 has U+0302, which isn't a letter or a block",
}
