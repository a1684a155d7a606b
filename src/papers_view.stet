// The list of papers, with the selected solver's slip.
import extra/term_ui as ui
import extra/tui { Style }
import ./app { App, Details, Search }
import ./desk { Desk }
import ./marking_view
import ./name_rules { match_key }
import ./paper { time_text }
import ./slip
import ./wording

const columns = [
  ui.TableColumn { title: "Solver" },
  ui.TableColumn { title: "Time", width: :fit, align: :right },
  ui.TableColumn { title: "Score", width: :fit, align: :right },
]

pub fn show(edit app: App) {
  if ui.is_pressed(:char('n'), help: "new") { app.mode = :naming(Details {}) }
  if app.store.desk.papers.is_empty() {
    return ui.panel(
      "Papers",
      height: :fill,
      () => ui.text("No papers are marked yet. Press n to begin."),
    )
  }

  ui.row(height: :fill, () => {
    ui.panel("Papers", width: :percent(48), () => paper_list(edit app))
    ui.panel("Slip (Tab to scroll)", width: :fill, () => ui.scroll("slip {app.paper}", () => {
      for line in slip.lines(app.store.desk.value, app.store.results.value, app.paper) {
        ui.text(line)
      }
    }))
  })

  paper = copy app.store.desk.papers[app.paper].value
  if ui.is_pressed(:enter, help: "mark") { marking_view.start(edit app, app.paper, paper) }
  if ui.is_pressed(:char('e'), help: "name/time") {
    app.mode = :naming(Details {
      paper: app.paper,
      solver: paper.solver,
      time: time_text(paper.seconds),
      divisions: paper.divisions.join(", "),
    })
  }

  if ui.is_pressed(:char('x'), help: "remove") { app.mode = :removing }
  if ui.is_pressed(:char('/'), help: "find") { app.mode = :finding(Search {}) }
}

fn paper_list(edit app: App) {
  papers = app.store.desk.papers
  selected = ui.table_list("papers", columns, papers.size, app.paper, (row, column) => {
    standing = app.store.results.standings[row]
    has_range = standing.best.letter_errors < standing.low.letter_errors
    match column {
      0 => ui.label(papers[row].solver)
      1 => ui.label(time_text(papers[row].seconds), align: :right)
      else => ui.label(
        wording.points(standing),
        style: Style { color: if has_range { :yellow } else { :usual } },
        align: :right,
      )
    }
  })

  app.paper = selected
}

pub fn removal_dialog(edit app: App) {
  solver = app.store.desk.papers[app.paper].solver
  ui.dialog("remove", "Remove the paper of {solver}?", () => {
    // If the question waited, a y later in some stray typing would answer it.
    ui.on_event(event => {
      match event {
        :key(:char('y'), :plain) => {
          _ = app.change(:remove_paper(app.paper), "Removed the paper of {solver}.")
        }
        // Ctrl-C is left to the library, which quits here as it does everywhere.
        :key(:char('c'), :ctrl) => return false
        // The mouse isn't a key, so it doesn't answer the question.
        :mouse(_) => return false
        else => {}
      }

      app.mode = :browsing
      true
    })

    ui.label("y remove  any other key keeps it", style: Style { dim: true })
  })
}

pub fn search_dialog(edit app: App) {
  :finding(opened) = app.mode else return
  var search = opened, is_done = false

  ui.dialog("find", "Find a solver", () => {
    is_chosen = ui.text_input("name", edit search.text, placeholder: "any part of the name")
    if ui.has_changed("typed", search.text) { search.row = 0 }

    found = matching(app.store.desk.value, search.text)
    search.row = ui.list(
      "found",
      found.size,
      search.row,
      takes_focus: false,
      height: :fixed(8),
      row => { ui.label(app.store.desk.papers[found[row]].solver) },
    )

    if is_chosen and found.get(search.row) is some(paper) { (app.paper, is_done) = (paper, true) }
    if ui.is_pressed(:escape, help: "cancel") { is_done = true }
    ui.key_help()
  })

  app.mode = if is_done { :browsing } else { :finding(search) }
}

// The solver who's named in full comes first, and then the shortest names, so that a search for 12
// finds solver 12 before solver 112.
fn matching(desk: Desk, text: Str) -> List<Size> {
  wanted = match_key(text)
  keys = desk.papers.map(paper => match_key(paper.solver))
  List
    .filled_by(desk.papers.size, index => Size(index))
    .filter(index => keys[index].contains(wanted))
    .sorted_by(index => (keys[index] != wanted, desk.papers[index].solver.size))
}
