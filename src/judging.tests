// A judge who works the desk for the views' tests, and ways to read what it shows.
import io
import extra/term_ui as ui
import ./app { App }
import ./desk { Change }
import ./examples { add, add_to, puzzle_text, with_divisions }
import ./paper { Paper }
import ./slip
import ./store { Store }
import ./view
import ./wording

// A Session runs the view with no terminal.
pub data Judge { app: App, session: ui.Session }

// Opens the desk in "cup", with whatever was saved there, and makes these changes.
pub fn judge_at(changes: [Change], size: (Int, Int) = (80, 24)) -> Judge {
  var store = Store.open("cup")
  for change in changes { store.apply(change, "setting up") }

  var judge = Judge { app: App { store }, session: ui.Session.new(size) }
  _ = judge.press("")
  judge
}

// Returns the text on the screen after these keys.
pub fn Judge.press(edit self, keys: Str) -> Text {
  @session.send_keys(keys, uses_alt: false)
  @session.render((edit provider) => with ui.View = edit provider { view.show(edit @app) }).text()
}

pub fn Judge.papers(self) -> List<Paper> { @app.store.desk.papers.map(paper => paper.value) }

pub fn Judge.solvers(self) -> List<Text> { @papers().map(paper => paper.solver) }

pub fn Judge.divisions(self) -> List<Text> { @papers().map(paper => paper.divisions.join(", ")) }

// Each paper's score as it's shown, such as "480" or "285–480".
pub fn Judge.scores(self) -> List<Text> { @app.store.results.standings.map(wording.points) }

// The papers that are named for the first overall prize.
pub fn Judge.winners(self) -> List<Size> { @app.store.results.overall().awards[0].papers }

pub fn Judge.slip_of(self, solver: Str) -> Text {
  paper = @solvers().find_where(each => each == solver) else panic("{solver} has no paper")
  slip.lines(@app.store.desk.value, @app.store.results.value, paper).join("\n")
}

// The lines of a slip that give its places and prizes.
pub fn placings_on(whole_slip: Str) -> Text { whole_slip.split_text("\n\n").list()[2] }

// Returns what's between the borders on each row of the screen, with single spaces.
pub fn rows_of(screen: Str) -> List<Text> {
  screen.lines().map(line => line.replace("│", " ").words().list().join(" "))
}

// The title of the prize list that's shown, and then its lines as they're drawn.
pub fn prizes_on(screen: Str) -> List<Text> {
  lines = screen.lines()
  end = lines.find_where(line => line.starts_with("╰")) else panic("the list has no end")
  title: Text = lines[1].replace("─", "").replace("╭", "").replace("╮", "").trim()
  [title] + lines[2..end].map(line => copy line.replace("│", "").trim_end())
}

pub fn standings_on(screen: Str) -> List<Text> {
  rows_of(screen).filter(row => row.contains(":00"))
}

// The rest of this file has the desks that the tests of several screens start from.

pub fn judge_with_ann_and_bo() -> Judge {
  var judge = judge_at([])
  _ = judge.press("nAnn\r5\r\rnBo\r6\r\r")
  judge
}

pub fn judge_with_ann_lee() -> Judge {
  judge_at([add("Ann Lee", "", 300), add("Bo", "", 360), add("Cy", "", 420)])
}

// Each of these looks like "Ann Lee", apart from its case or spacing.
pub const ann_lee_again: List<Text> = ["ann  lee", "Ann\u{a0}Lee", "Ann \u{200b} Lee"]

// Ann, Bo, Cy, Di and Ed score 480, 455, 430, 405 and 380, and every paper is in. Ann is selected.
pub fn judge_with_divisions() -> Judge {
  io.save("cup/puzzle.txt", with_divisions)
  var judge = judge_at([])
  _ = judge.press("nAnn\r5:00\rSenior\r\rnBo\r6:00\r\r\rnCy\r7:00\rr\r\r")
  _ = judge.press("nDi\r8:00\rSEN, rookie, r,\r\rnEd\r9:00\rRookie\r\r4c1/Ann\r")
  judge
}

// Names for twenty divisions, which end in 11 to 30.
pub fn twenty(start: Str) -> List<Text> { List.filled_by(20, index => "{start} {index + 11}") }

// Ann has COT with its C in doubt, and leads Bo in every list only if it's ruled her way.
pub fn judge_in_twenty(names: [Text]) -> Judge {
  io.save(
    "cup/puzzle.txt",
    puzzle_text + names.map(name => "division {name}: Gold, Silver, Bronze\n").join(""),
  )
  judge_at([add_to(names, "Ann", 5, "?O"), add_to(names, "Bo", 6, "X")])
}
