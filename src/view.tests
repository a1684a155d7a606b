// A Session runs the view with no terminal.
import ./desk { Change }
import ./examples { add }
import ./store { Store }

with Fs, Disk, FileInfo, FileControl = examples.disk_with_puzzle()

const down = "\x1b[B"
const escape = "\x1b"

type Judge { app: App, session: ui.Session }

fn judge_at(changes: [Change], size: (Int, Int) = (80, 24)) -> Judge {
  var store = Store.open("cup")
  for change in changes { store.apply(change, "setting up") }

  var judge = Judge { app: App { store }, session: ui.Session.new(size) }
  _ = judge.press("")
  judge
}

// Returns the text on the screen after these keys.
fn Judge.press(edit self, keys: Str) -> Text {
  @session.send_keys(keys, uses_alt: false)
  @session.render((edit provider) => with ui.View = edit provider { show(edit @app) }).text()
}

test "the selected paper's slip is beside the list" {
  var judge = judge_at([add("Ann", ""), add("Bo", "X")])
  expect judge.press("").contains("Perfect grid")
  expect judge.press(down).contains("X in place of C")
}

test "a search finds a paper by part of its name" {
  var judge = judge_at([add("Ann", ""), add("112", ""), add("12", ""), add("Zoë", "")])
  _ = judge.press("/12\r")
  expect judge.app.paper == 2
  _ = judge.press("/OË\r")
  expect judge.app.paper == 3
  _ = judge.press("/nobody\r{escape}")
  expect judge.app.paper == 3 and judge.app.mode is :browsing
}
