import file_details
import ./examples { accept, add, add_to, puzzle_text, with_divisions }

with Fs, Disk, FileInfo, FileControl = examples.disk_with_puzzle()

fn busy_store() -> Store {
  var store = Store.open("cup")
  changes = [
    add("Zoë", "Ñ_?. ??"),
    add("Bo", ".OG"),
    :rule(0, 2, 'T'),
    :rule(0, 4, none),
    accept("COG"),
    :close_entries,
  ]
  for index, change in changes { store.apply(change, "change {index}") }
  store
}

fn complaint() -> Text {
  _ = Store.open("cup") catch Unusable { message } { return message }
  "none"
}

test "a desk reopens as it was left" {
  store = busy_store()
  expect Store.open("cup").desk.value == store.desk.value
}

test "passed doubts are kept across runs, and one undo takes them all back" {
  var store = Store.open("cup")
  store.apply(add("Ann", "???"), "")
  store.apply(:pass([(0, 0), (0, 1)]), "")
  expect Store.open("cup").desk.papers[0].value == examples.paper_of("~~?")

  _ = store.undo()
  expect Store.open("cup").desk.papers[0].value == examples.paper_of("???")
}

test "undo goes back a change at a time, and is saved too" {
  var store = busy_store()
  expect store.undo() == "change 5" and store.undo() == "change 4"
  expect store.results.standings[1].low.total() == 125
  expect Store.open("cup").desk.value == store.desk.value

  for _ in 0..4 { expect store.undo() is not none }
  expect store.undo() is none and store.desk.papers.is_empty()
}

test "a change that can't be saved isn't made" {
  var store = busy_store()
  Fs.free_bytes = 0
  expect store.apply(add("Cy", ""), "") fails io.Error { reason: :full, .. }
  expect store.desk.papers.size == 2 and Store.open("cup").desk.value == store.desk.value
}

test "an undo that can't be saved isn't made, and can be tried again" {
  var store = busy_store()
  Fs.free_bytes = 0
  expect store.undo() fails io.Error { reason: :full, .. }
  expect store.desk.has_every_paper and Store.open("cup").desk.value == store.desk.value

  Fs.free_bytes = 1 << 20
  expect store.undo() == "change 5"
}

test "a new desk.json has the same permissions as any other new file" {
  _ = busy_store()
  io.save("cup/other", "")
  expect file_details.metadata("cup/desk.json", true)?.mode
    == file_details.metadata("cup/other", true)?.mode
}

test "slips that are out of date can't be printed" {
  var store = busy_store()
  store.write_slips()
  expect io.read_text("cup/slips.txt").contains("settled")
  expect store.apply(add("Bo", ""), "") fails desk.Refusal.name_taken
  expect io.exists("cup/slips.txt")

  store.apply(:withdraw(0), "")
  expect not io.exists("cup/slips.txt")
}

test "the terms can change after papers are marked, but the grid can't" {
  _ = busy_store()
  io.save("cup/puzzle.txt", puzzle_text.replace("15", "16"))
  expect Store.open("cup").results.standings[1].low.total() == 380

  io.save("cup/puzzle.txt", puzzle_text.replace("CAT", "BAT"))
  expect complaint().contains("marked against another grid")
}

test "an alternative alone fixes the grid, and an empty desk doesn't" {
  var store = Store.open("cup")
  store.apply(accept("COG"), "")
  io.save("cup/puzzle.txt", puzzle_text.replace("CAT", "BAT"))
  expect complaint().contains("marked against another grid")

  store.apply(:withdraw(0), "")
  expect complaint() == "none"
}

test "a damaged file is refused" {
  _ = busy_store()
  saved = io.read_text("cup/desk.json")
  io.save("cup/desk.json", saved.replace("Bo", "zoë"))
  expect complaint() == "desk.json: That solver already has a paper."

  io.save("cup/desk.json", saved.first_bytes(each(0, 40)))
  expect complaint().starts_with("desk.json: ")

  io.save("cup/puzzle.txt", "minutes: 5")
  expect complaint() == "puzzle.txt: there's no grid"
}

// Di is in Rookie and Senior, and nobody is in Seaside.
fn save_desk_with_divisions() {
  io.save("cup/puzzle.txt", with_divisions)
  var store = Store.open("cup")
  store.apply(add_to(["Rookie", "Senior"], "Di", 8), "")
  store.write_slips()
}

test "a paper stays in its divisions when they're respelled, reordered, added to or taken from" {
  save_desk_with_divisions()
  expect Store.open("cup").desk.papers[0].divisions == ["Rookie", "Senior"]

  io.save(
    "cup/puzzle.txt",
    puzzle_text + "division Seniors: Pen\ndivision SENIOR: Cup, Plate\ndivision Rookie: Gold",
  )
  expect Store.open("cup").desk.papers[0].divisions == ["SENIOR", "Rookie"]
}

test "a desk won't open without a division that a paper is in, and nothing is lost" {
  save_desk_with_divisions()
  saved = io.read("cup/desk.json")
  io.save(
    "cup/puzzle.txt",
    with_divisions.replace("division Senior: Cup", each("", "division Seniors: Cup")),
  )
  expect complaint() == `puzzle.txt has no division "Senior", but the paper of Di is in it`
  expect io.read("cup/desk.json") == saved and io.exists("cup/slips.txt")
}

test "a desk that was saved before there were divisions has no paper in any" {
  io.save("cup/puzzle.txt", with_divisions)
  io.save(
    "cup/desk.json",
    `{"solution":["CAT#","ARE#","BEND","##SO"],"alternatives":[],`
      + `"papers":[{"solver":"Ann","seconds":300,"marks":[]}],"has_every_paper":true}`,
  )
  expect Store.open("cup").desk.papers[0].value == Paper { solver: "Ann", seconds: 300 }
}

type Step =
  // On the open desk.
  | file
  | undo
  | write_slips
  // Behind its back.
  | copy_papers_in(Trophy)
  | point_link_at(Trophy)
  | swap_folder_with(Trophy)
  | move_folder_away
  | delete_papers
  | rewrite_papers_as_they_are
  | edit_puzzle

table Trophy | folder: Path {
  cup        | "cup"
  plate      | "plate"
  vase       | "vase"
}

// The file "marker" goes wherever the folder that was opened does.
test "whatever happens to its folder, a desk writes just while the folder and papers are its own" (
  steps: List<Step>,
  starts_with_a_paper: Bool,
) {
  for trophy in Trophy.all {
    io.make_folders(trophy.folder)
    io.save("{trophy.folder}/puzzle.txt", puzzle_text)
    if trophy is :vase or (trophy is :cup and not starts_with_a_paper) { continue }

    var earlier = Store.open(trophy.folder)
    earlier.apply(add(trophy.name, ""), "")
    earlier.write_slips()
  }

  io.save("cup/marker", "")
  file_details.make_symlink("cup", "link")
  var store = Store.open("link"), own = saved_in("link"), undoable = 0

  for index, step in steps.first_items(20) {
    if step is not :file | :undo | :write_slips {
      _ = meddle(step, index) catch io.Error { reason: :missing, .. } {}
      continue
    }

    if step is :undo and undoable == 0 { continue }
    is_own = io.exists("link/marker") and (saved_in("link") is none or saved_in("link") == own)
    (files, shown) = (copy Fs.files, copy store.desk)
    is_done = {
      match step {
        :file => store.apply(add("{index}", ""), "")
        :undo => { _ = store.undo() }
        else => store.write_slips()
      }

      true
    } catch _ {
      false
    }

    expect is_done == is_own
    if not is_done {
      expect Fs.files == files and store.desk.value == shown.value
    } else if step is not :write_slips {
      expect Store.open("link").desk.papers == store.desk.papers
      (own, undoable) = (saved_in("link"), undoable + if step is :file { 1 } else { -1 })
    }
  }
}

fn saved_in(folder: Path) -> List<u8>? {
  io.read("{folder}/desk.json") catch io.Error { reason: :missing, .. } { none }
}

fn meddle(step: Step, index: Int) {
  match step {
    :copy_papers_in(other) => io.save("link/desk.json", io.read("{other.folder}/desk.json"))
    :point_link_at(other) => {
      io.remove("link")
      file_details.make_symlink(other.folder, "link")
    }
    :swap_folder_with(other) => if other is not :cup {
      io.rename("cup", "aside")
      io.rename(other.folder, "cup")
      io.rename("aside", other.folder)
    }
    :move_folder_away => if io.exists("cup") {
      io.rename("cup", "away")
    } else {
      io.rename("away", "cup")
    }
    :delete_papers => io.remove("link/desk.json")
    :rewrite_papers_as_they_are => io.save("link/desk.json", io.read("link/desk.json"))
    :edit_puzzle => io.save("link/puzzle.txt", puzzle_text.replace("15", "{index}"))
    :file | :undo | :write_slips => panic("that's the desk's own step")
  }
}
