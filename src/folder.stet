// The folder that a desk was opened in. Its files are written only while they're the desk's own.
import file_changes { Snapshot }
import io

pub type Folder {
  pub readonly path: Path,
  // The lock that main holds keeps another folder from ever being given this identity.
  opened: io.Stat,
  // What desk.json held when it was last read or saved, and what each failed save may have left.
  known: List<Frozen<List<u8>>> = [],
}

// The path leads to another folder or to none, or something else has changed desk.json.
pub data ChangedOutside {}

// As for any other file, the umask decides who may read a new desk.json.
const new_file_mode = 0o666

pub fn Folder.open(path: Path) -> Folder {
  claim if succeeds {
    result.path == path
      and result.known.is_empty()
      and last io.stat(asked) returned some(found)
      and asked == path
      and found == result.opened
  }

  Folder { path, opened: io.stat(path) else fail io.error(path, :missing) }
}

// Returns none if nothing has been saved.
pub fn Folder.read_desk(edit self) -> List<u8>? {
  // It knows only what it has read, and handed on.
  claim if succeeds {
    every each in @known {
      (old @known).has(each)
        or (last io.read returned found and found == each.value and result == some(found))
    }
  }

  contents = io.read("{@path}/desk.json") catch io.Error { reason: :missing, .. } { return none }

  // A run that crashed as it saved may have left a file that a power cut would still undo.
  io.sync_parent("{@path}/desk.json")
  @known = [Frozen.of(contents)]
  contents
}

pub fn Folder.save_desk(edit self, contents: [u8]) {
  // It never writes over papers that it hasn't read.
  claim before Snapshot.replace_if_unchanged(seen, _, _, _) {
    Folder.check returned _ and (old self).knows(seen)
  }

  claim if succeeds {
    last Snapshot.replace_if_unchanged(_, _, saved, _) returned _ and saved == contents
  }

  claim every each in @known { each.value == contents or (old @known).has(each) }

  seen = @check()

  // A save can fail once the new file is in place.
  saved = Frozen.of(copy contents)
  @known.push(saved)
  seen.replace_if_unchanged("{@path}/desk.json", contents, new_file_mode) catch e {
    if e.reason is :changed { fail ChangedOutside {} }
    fail e
  }

  @known = [saved]
}

pub fn Folder.may_hold(self, contents: [u8]) -> Bool {
  found = io.read("{@path}/desk.json") catch e { return e.reason is not :missing }
  found == contents
}

pub fn Folder.save_slips(self, slips: Str) {
  claim before io.save(_, _, _) { Folder.check returned _ }

  _ = @check()
  io.save("{@path}/slips.txt", slips)
}

pub fn Folder.remove_slips(self) {
  claim before io.remove(_, _) { Folder.check returned _ }

  _ = @check()
  io.remove("{@path}/slips.txt")
}

// Returns desk.json as it is now. One that's missing has no papers to lose.
fn Folder.check(self) -> Snapshot {
  claim if succeeds { @knows(result) }
  claim if succeeds {
    last io.stat(asked) returned some(now)
      and asked == @path
      and now.device == @opened.device
      and now.inode == @opened.inode
  }

  now = io.stat(@path) else fail ChangedOutside {}
  if not now.is_same_file(@opened) { fail ChangedOutside {} }

  seen = file_changes.snapshot("{@path}/desk.json")
  if seen.bytes is some(found) and not @known.any(each => each.value == found) {
    fail ChangedOutside {}
  }

  seen
}

spec fn Folder.knows(self, seen: Snapshot) -> Bool {
  if seen.bytes is some(found) {
    any each in @known { each.value == found }
  }
}
