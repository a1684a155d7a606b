// The open desk, with its results and its history for undo. A change is saved before it's shown.
// This says what's saved and when, and folder.stet reads and writes the files.
import io
import json { Json }
import ./desk { Change, Desk }
import ./divisions { DivisionNames }
import ./folder { Folder }
import ./paper { Paper }
import ./puzzle { Puzzle }
import ./results { Results }
import ./scoring { Alternative, AnswerKey }
import ./slip

// The interface copies this for every key, so its large parts are shared.
pub type Store {
  folder: Folder,
  pub readonly desk: Frozen<Desk>,
  pub readonly results: Frozen<Results>,
  earlier: List<Version> = [],
}
  // The results on the screen are never out of date.
  claim identical(@results.value, Results.of(@desk.value))

// A desk as it was before the change that's described.
data Version { desk: Frozen<Desk>, description: Text }

pub data Unusable { message: Text }

// A change failed to save, and the disk then failed again as it was being taken out of desk.json.
pub data MaybeSaved { cause: io.Error }

data Saved {
  // Marks only say how a paper differs from the solution, so they mean nothing without it.
  solution: List<Text>,
  alternatives: List<Alternative>,
  papers: List<Paper>,
  has_every_paper: Bool,
}

Saved is Json { is_saved = true }

pub fn Store.open(path: Path) -> Store {
  var folder = Folder.open(path)
  puzzle = Puzzle.parse(folder.read_puzzle()) catch puzzle.BadPuzzle { message } {
    fail Unusable { message: "puzzle.txt: {message}" }
  }

  desk = if folder.read_desk() is some(bytes) { decode(bytes, puzzle) } else { Desk.empty(puzzle) }
  Store { folder, results: Frozen.of(Results.of(desk)), desk: Frozen.of(desk) }
}

fn decode(bytes: [u8], puzzle: Puzzle) -> Desk {
  saved = json.decode_saved<Saved>(bytes) catch e { fail Unusable { message: "desk.json: {e}" } }
  has_marks = not saved.papers.is_empty() or not saved.alternatives.is_empty()
  if has_marks and saved.solution != puzzle.grid.lines() {
    fail Unusable {
      message: "the papers in desk.json were marked against another grid than puzzle.txt has",
    }
  }

  names = DivisionNames.new(puzzle.divisions)
  papers = saved.papers.map(paper => {
    respelled = names.respell(paper.divisions) catch gone {
      fail Unusable {
        message: "puzzle.txt has no division \"{gone.name}\", but the paper of {paper.solver} is in it",
      }
    }

    Frozen.of(Paper { ..paper, divisions: respelled })
  })

  key = AnswerKey { puzzle, alternatives: saved.alternatives }
  Desk.new(key, papers, saved.has_every_paper) catch refusal {
    fail Unusable { message: "desk.json: {refusal.message}" }
  }
}

fn encode(desk: Desk) -> Text {
  claim is_file_of(result, desk)

  json.encode(Saved {
    solution: desk.key.puzzle.grid.lines(),
    alternatives: desk.key.alternatives,
    papers: desk.papers.map(paper => paper.value),
    has_every_paper: desk.has_every_paper,
  })
}

// Whether a reader of `contents` gets all that was entered on the desk.
spec fn is_file_of(contents: [u8], desk: Desk) -> Bool {
  any saved: Saved { json.spells(contents, saved) and has_all_of(saved, desk) }
}

spec fn has_all_of(saved: Saved, desk: Desk) -> Bool {
  saved.solution == desk.key.puzzle.grid.lines()
    and saved.alternatives == desk.key.alternatives
    and saved.has_every_paper == desk.has_every_paper
    and saved.papers.size == desk.papers.size
    and every index, paper in saved.papers { identical(paper, desk.papers[index].value) }
}

// Whether the disk has failed, or the folder was changed from outside.
spec fn has_folder_failed() -> Bool { Folder.remove_slips failed _ or Folder.save_desk failed _ }

// Whether two stores show the same desk, and can undo the same changes.
pub spec fn Store.is_as(self, other: Store) -> Bool {
  identical(@desk, other.desk) and identical(@earlier, other.earlier)
}

// `description` is what `undo` will return.
pub fn Store.apply(edit self, change: Change, description: Str) {
  claim if fails { @is_as(old self) }

  // The change is made and saved, and the desk from before it is kept for undo.
  claim if succeeds {
    identical(@desk.value, (old self).desk.value.after(change))
      and @earlier.size == old @earlier.size + 1
      and identical(@earlier[..@earlier.size - 1], old @earlier)
      and identical(@earlier[@earlier.size - 1].desk, old @desk)
  }

  claim if succeeds {
    last save(desk: saved) returned _ and identical(saved, @desk.value)
  }

  // Only the desk's rules or the folder can stop it.
  claim if fails {
    (old self).desk.value.after(change) fails _ or has_folder_failed()
  }

  before = @desk
  @replace_desk(Frozen.of(@desk.value.after(change)))
  @earlier.push(Version { desk: before, description })
}

// Takes back the latest change since the desk was opened, and returns its description.
pub fn Store.undo(edit self) -> Text? {
  claim if fails { has_folder_failed() }
  claim if fails or (old @earlier).is_empty() { @is_as(old self) }
  claim if succeeds and (old @earlier).last() is some(version) {
    result == version.description
      and identical(@desk, version.desk)
      and identical(@earlier, (old @earlier)[..old @earlier.size - 1])
      and last save(desk: saved) returned _
      and identical(saved, @desk.value)
  }

  version = copy try @earlier.last()
  @replace_desk(version.desk)
  _ = @earlier.pop()
  version.description
}

pub fn Store.write_slips(self) { @folder.save_slips(slip.all(@desk.value, @results.value)) }

// Slips from an earlier run are out of date if the folder was edited since. Returns whether there
// were any such slips.
pub fn Store.remove_stale_slips(self) -> Bool {
  claim never uses files except [files.read, Folder.remove_slips]

  written = @folder.read_slips() else return false
  if written == slip.all(@desk.value, @results.value).bytes { return false }

  @folder.remove_slips()
  true
}

fn Store.replace_desk(edit self, take desk: Frozen<Desk>) {
  claim if fails { @is_as(old self) and has_folder_failed() }
  claim if succeeds {
    identical(@desk, old desk)
      and identical(@earlier, old @earlier)
      and last save(desk: saved) returned _
      and identical(saved, @desk.value)
  }

  claim before save(_, _, _) { Folder.remove_slips returned _ }

  results = Frozen.of(Results.of(desk.value))

  // Slips from before this change could show an old score, or a prize that's no longer settled.
  @folder.remove_slips()
  save(edit @folder, desk.value, @desk.value)
  @desk = desk
  @results = results
}

// A save can fail once the new file is in place. The screen goes on showing `previous`, so that's
// put back, or the next run would lack a paper whose removal was refused.
fn save(edit folder: Folder, desk: Desk, previous: Desk) {
  claim if fails { has_folder_failed() }
  claim if succeeds {
    last Folder.save_desk(_, contents) returned _ and is_file_of(contents, desk)
  }

  contents = encode(desk)
  folder.save_desk(contents) catch io.Error(cause) {
    if folder.may_hold(contents) {
      folder.save_desk(encode(previous)) catch _ { fail MaybeSaved { cause } }
    }

    fail cause
  }
}
