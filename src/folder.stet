// The folder that a desk was opened in, and the bytes of its files. It writes them only while
// they're the desk's own. store.stet says what goes in them.
import file_changes { Snapshot }
import io

pub type Folder {
  path: Path,
  // The lock that main holds keeps another folder from ever being given this identity.
  opened: io.Stat,
  // What desk.json held when it was last read or saved, and what each failed save may have left.
  known: List<Frozen<List<u8>>> = [],
}

// The path leads to another folder or to none, or something else has changed desk.json.
pub data ChangedOutside {}

// As for any other file, the umask decides who may read a new desk.json.
const new_file_mode = 0o666

pub fn Folder.open(path: Path) -> Folder {
  claim if succeeds {
    result.path == path
      and result.known.is_empty()
      and last io.stat(asked) returned some(found)
      and asked == path
      and found == result.opened
  }

  Folder { path, opened: io.stat(path) else fail io.error(path, :missing) }
}

// The names are written into the paths, since one that's interpolated would count as data, which
// has its own rule for links.
fn Folder.desk_file(self) -> Path { "{@path}/desk.json" }

fn Folder.slips_file(self) -> Path { "{@path}/slips.txt" }

// Returns none if the file is missing.
fn contents_of(file: Path) -> List<u8>? {
  claim if succeeds and result is some(contents) {
    last io.read returned found and found == contents
  }

  io.read(file) catch io.Error { reason: :missing, .. } { none }
}

pub fn Folder.read_puzzle(self) -> Text { io.read_text("{@path}/puzzle.txt") }

// Returns none if nothing has been saved.
pub fn Folder.read_desk(edit self) -> List<u8>? {
  // It knows only what it has read, and handed on.
  claim if succeeds {
    every each in @known {
      (old @known).has(each)
        or (last io.read returned found and found == each.value and result == some(found))
    }
  }

  contents = try contents_of(@desk_file())

  // A run that crashed as it saved may have left a file that a power cut would still undo.
  io.sync_parent(@desk_file())
  @known = [Frozen.of(contents)]
  contents
}

pub fn Folder.save_desk(edit self, contents: [u8]) {
  // It never writes over papers that it hasn't read.
  claim before Snapshot.replace_if_unchanged(seen, _, _, _) {
    Folder.snapshot_if_unchanged returned _ and (old self).knows(seen)
  }

  claim if succeeds {
    last Snapshot.replace_if_unchanged(_, _, saved, _) returned _ and saved == contents
  }

  claim every each in @known { each.value == contents or (old @known).has(each) }

  seen = @snapshot_if_unchanged()

  // A save can fail once the new file is in place.
  saved = Frozen.of(copy contents)
  @known.push(saved)
  seen.replace_if_unchanged(@desk_file(), contents, new_file_mode) catch e {
    if e.reason is :changed { fail ChangedOutside {} }
    fail e
  }

  @known = [saved]
}

// Whether a save that failed may have left `contents` in desk.json. If the file can't be read, it
// may have. A needless yes costs only an attempt to put the earlier desk back, but a wrong no would
// leave a change on the disk that the judge was told wasn't saved.
pub fn Folder.may_hold(self, contents: [u8]) -> Bool {
  found = contents_of(@desk_file()) catch _ { return true }
  found == contents
}

// Returns none if there are no slips.
pub fn Folder.read_slips(self) -> List<u8>? { contents_of(@slips_file()) }

pub fn Folder.save_slips(self, slips: Str) {
  claim before io.save(_, _, _) { Folder.snapshot_if_unchanged returned _ }

  @fail_if_changed()
  io.save(@slips_file(), slips)
}

pub fn Folder.remove_slips(self) {
  claim before io.remove(_, _) { Folder.snapshot_if_unchanged returned _ }

  @fail_if_changed()
  io.remove(@slips_file())
}

// Once the desk was changed from outside, the slips in the folder may be another desk's.
fn Folder.fail_if_changed(self) {
  claim if succeeds { Folder.snapshot_if_unchanged returned _ }

  _ = @snapshot_if_unchanged()
}

// Returns desk.json as it is now, or fails if the desk was changed from outside. A desk.json that's
// missing isn't such a change, since it has no papers to lose.
fn Folder.snapshot_if_unchanged(self) -> Snapshot {
  claim if succeeds { @knows(result) }
  claim if succeeds {
    last io.stat(asked) returned some(now)
      and asked == @path
      and now.device == @opened.device
      and now.inode == @opened.inode
  }

  now = io.stat(@path) else fail ChangedOutside {}
  if not now.is_same_file(@opened) { fail ChangedOutside {} }

  seen = file_changes.snapshot(@desk_file())
  if seen.bytes is some(found) and not @known.any(each => each.value == found) {
    fail ChangedOutside {}
  }

  seen
}

spec fn Folder.knows(self, seen: Snapshot) -> Bool {
  if seen.bytes is some(found) {
    any each in @known { each.value == found }
  }
}
