fn names_of(names: [Text]) -> DivisionNames {
  DivisionNames.new(names.map(name => Division { name, prizes: ["Cup"] }))
}

fn parsed(typed: Str) -> List<Text> {
  names_of(["Rookie", "Senior", "Seaside", "Sea", "Élite over 60"]).parse(typed)
}

expect parsed(each("", " ", ", ,\u{200b},")).is_empty()
expect parsed("SEN, rookie, r,") == ["Rookie", "Senior"]
expect parsed("sea") == ["Sea"] and parsed("seas") == ["Seaside"]
expect parsed(each("é", "E\u{301}LITE\u{a0} o", "éli\u{200b}te over 60 ")) == ["Élite over 60"]
expect parsed("r, se ") fails SeveralDivisions { start: "se", count: 3 }
expect parsed("Rookie, Junior") fails NoSuchDivision { name: "Junior" }
expect parsed(each("e", "side", "Rookies", "Rookie Senior", "Overall")) fails NoSuchDivision { .. }

test "whatever the divisions are named, a paper's are read back as they're shown" (
  drawn: [(Text, Bool); 3],
) {
  // Each name is also the start of a longer one.
  lines = drawn.map(((name, _)) => "division {name}: Cup\ndivision {name}s: Cup\n")
  terms = puzzle.Puzzle.parse("minutes: 1\nAT\n{lines.join("")}") catch _ { return }

  var own = List<Text>()
  for index, division in terms.divisions {
    if drawn[index % 3].1 { own.push(division.name) }
  }

  names = DivisionNames.new(terms.divisions)
  expect names.parse(own.join(", ")) == own and names.respell(own) == own
}
