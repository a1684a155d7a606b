// The frame around every screen.
import extra/term_ui as ui
import extra/tui { Style }
import ./app { App }
import ./papers_view

// This runs several times for each key, so the state may change only inside a handler.
pub fn show(edit app: App) {
  heading(app)
  papers_view.show(edit app)
  if ui.is_pressed(:char('q'), help: "quit") { ui.quit() }
  ui.key_help()

  if app.mode is :finding(_) { papers_view.search_dialog(edit app) }
}

fn heading(app: App) {
  desk = app.store.desk
  ui.row(gap: 2, padding: (1, 0), style: Style { reverse: true }, () => {
    ui.label(desk.key.puzzle.title, style: Style { reverse: true, bold: true }, width: :fill)
    ui.label(desk.papers.size.with_noun("paper"), style: Style { reverse: true })
  })
}
