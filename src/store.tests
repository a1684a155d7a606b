import ./examples { accept, add, add_to, puzzle_text, with_divisions }

with Fs, Disk, FileInfo, FileControl = examples.disk_with_puzzle()

fn busy_store() -> Store {
  var store = Store.open("cup")
  changes = [
    add("Zoë", "Ñ_?. ??"),
    add("Bo", ".OG"),
    :rule(0, 2, 'T'),
    :rule(0, 4, none),
    accept("COG"),
    :close_entries,
  ]
  for index, change in changes { store.apply(change, "change {index}") }
  store
}

fn complaint() -> Text {
  _ = Store.open("cup") catch Unusable { message } { return message }
  "none"
}

test "a desk reopens as it was left" {
  store = busy_store()
  expect Store.open("cup").desk.value == store.desk.value
}

test "passed doubts are kept across runs, and one undo takes them all back" {
  var store = Store.open("cup")
  store.apply(add("Ann", "???"), "")
  store.apply(:pass([(0, 0), (0, 1)]), "")
  expect Store.open("cup").desk.papers[0].value == examples.paper_of("~~?")

  _ = store.undo()
  expect Store.open("cup").desk.papers[0].value == examples.paper_of("???")
}

test "undo goes back a change at a time, and is saved too" {
  var store = busy_store()
  expect store.undo() == "change 5" and store.undo() == "change 4"
  expect store.results.standings[1].worst.total() == 125
  expect Store.open("cup").desk.value == store.desk.value

  for _ in 0..4 { expect store.undo() is not none }
  expect store.undo() is none and store.desk.papers.is_empty()
}

test "a change that can't be saved isn't made" {
  var store = busy_store()
  Fs.free_bytes = 0
  expect store.apply(add("Cy", ""), "") fails io.Error { reason: :full, .. }
  expect store.desk.papers.size == 2 and Store.open("cup").desk.value == store.desk.value
}

test "an undo that can't be saved isn't made, and can be tried again" {
  var store = busy_store()
  Fs.free_bytes = 0
  expect store.undo() fails io.Error { reason: :full, .. }
  expect store.desk.has_every_paper and Store.open("cup").desk.value == store.desk.value

  Fs.free_bytes = 1 << 20
  expect store.undo() == "change 5"
}

test "slips that are out of date can't be printed" {
  var store = busy_store()
  store.write_slips()
  expect io.read_text("cup/slips.txt").contains("settled")
  expect store.apply(add("Bo", ""), "") fails desk.Refusal.name_taken
  expect io.exists("cup/slips.txt")

  store.apply(:withdraw(0), "")
  expect not io.exists("cup/slips.txt")
}

test "the terms can change after papers are marked, but the grid can't" {
  _ = busy_store()
  io.save("cup/puzzle.txt", puzzle_text.replace("15", "16"))
  expect Store.open("cup").results.standings[1].worst.total() == 380

  io.save("cup/puzzle.txt", puzzle_text.replace("CAT", "BAT"))
  expect complaint().contains("marked against another grid")
}

test "an alternative alone fixes the grid, and an empty desk doesn't" {
  var store = Store.open("cup")
  store.apply(accept("COG"), "")
  io.save("cup/puzzle.txt", puzzle_text.replace("CAT", "BAT"))
  expect complaint().contains("marked against another grid")

  store.apply(:withdraw(0), "")
  expect complaint() == "none"
}

test "a damaged file is refused" {
  _ = busy_store()
  saved = io.read_text("cup/desk.json")
  io.save("cup/desk.json", saved.replace("Bo", "zoë"))
  expect complaint() == "desk.json: That solver already has a paper."

  io.save("cup/desk.json", saved.first_bytes(each(0, 40)))
  expect complaint().starts_with("desk.json: ")

  io.save("cup/puzzle.txt", "minutes: 5")
  expect complaint() == "puzzle.txt: there's no grid"
}

// Di is in Rookie and Senior, and nobody is in Seaside.
fn save_desk_with_divisions() {
  io.save("cup/puzzle.txt", with_divisions)
  var store = Store.open("cup")
  store.apply(add_to(["Rookie", "Senior"], "Di", 8), "")
  store.write_slips()
}

test "a paper stays in its divisions when they're respelled, reordered, added to or taken from" {
  save_desk_with_divisions()
  expect Store.open("cup").desk.papers[0].divisions == ["Rookie", "Senior"]

  io.save(
    "cup/puzzle.txt",
    puzzle_text + "division Seniors: Pen\ndivision SENIOR: Cup, Plate\ndivision Rookie: Gold",
  )
  expect Store.open("cup").desk.papers[0].divisions == ["SENIOR", "Rookie"]
}

test "a desk won't open without a division that a paper is in, and nothing is lost" {
  save_desk_with_divisions()
  saved = io.read("cup/desk.json")
  io.save(
    "cup/puzzle.txt",
    with_divisions.replace("division Senior: Cup", each("", "division Seniors: Cup")),
  )
  expect complaint() == `puzzle.txt has no division "Senior", but the paper of Di is in it`
  expect io.read("cup/desk.json") == saved and io.exists("cup/slips.txt")
}

test "a desk that was saved before there were divisions has no paper in any" {
  io.save("cup/puzzle.txt", with_divisions)
  io.save(
    "cup/desk.json",
    `{"solution":["CAT#","ARE#","BEND","##SO"],"alternatives":[],`
      + `"papers":[{"solver":"Ann","seconds":300,"marks":[]}],"has_every_paper":true}`,
  )
  expect Store.open("cup").desk.papers[0].value == Paper { solver: "Ann", seconds: 300 }
}
