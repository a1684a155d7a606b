// The frame around every screen.
import extra/term_ui as ui
import extra/tui { Style }
import ./app { App }
import ./marking_view
import ./papers_view

// This runs several times for each key, so the state may change only inside a handler.
pub fn show(edit app: App) {
  ui.intercept_keys(_ => {
    app.notice = none
    false
  })

  heading(app)
  if app.mode is :marking(_) { marking_view.show(edit app) } else { browse(edit app) }
  footer(app)

  match app.mode {
    :finding(_) => papers_view.search_dialog(edit app)
    :removing => papers_view.removal_dialog(edit app)
    :naming(_) => marking_view.details_dialog(edit app)
    :browsing | :marking(_) => {}
  }
}

fn browse(edit app: App) {
  papers_view.show(edit app)
  if ui.is_pressed(:char('u'), help: "undo") { app.undo() }
  if ui.is_pressed(:char('q'), help: "quit") { ui.quit() }
}

fn footer(app: App) {
  match app.notice {
    some(:done(text)) => ui.text(text, style: Style { color: :green })
    some(:problem(text)) => ui.text(text, style: Style { color: :red, bold: true })
    none => ui.label("")
  }

  ui.key_help()
}

fn heading(app: App) {
  desk = app.store.desk
  ui.row(gap: 2, padding: (1, 0), style: Style { reverse: true }, () => {
    ui.label(desk.key.puzzle.title, style: Style { reverse: true, bold: true }, width: :fill)
    ui.label(desk.papers.size.with_noun("paper"), style: Style { reverse: true })
  })
}
