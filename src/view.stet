// The frame around every screen.
import extra/term_ui as ui
import extra/tui { Style }
import ./answers_view
import ./app { App, Mode, Tab }
import ./doubts_view
import ./marking_view
import ./papers_view
import ./prizes_view
import ./proposal_view
import ./rescoring_view

// This runs several times for each key, so the state may change only inside a handler.
pub fn show(edit app: App) {
  ui.intercept_keys(event => {
    app.notice = none

    // Ctrl-Z would suspend the program, wherever nothing else takes it.
    event is :key(:char('z'), :ctrl) and not handles_ctrl_z(app.mode)
  })

  heading(app)
  match app.mode {
    :marking(_) => marking_view.show(edit app)
    :proposing(_) => proposal_view.show(edit app)
    else => browse(edit app)
  }

  footer(app)

  match app.mode {
    :finding(_) => papers_view.search_dialog(edit app)
    :removing => papers_view.removal_dialog(edit app)
    :naming(_) => marking_view.details_dialog(edit app)
    :ruling(doubt) => doubts_view.ruling_dialog(edit app, doubt)
    :rescored(report) => rescoring_view.dialog(edit app, report)
    :browsing | :marking(_) | :proposing(_) => {}
  }
}

fn handles_ctrl_z(mode: Mode) -> Bool {
  match mode {
    // It undoes the latest change.
    :browsing => true
    // It closes the question, as any key but y does.
    :removing => true
    :finding(_) | :naming(_) | :marking(_) | :ruling(_) | :proposing(_) | :rescored(_) => false
  }
}

fn browse(edit app: App) {
  match app.tab {
    :papers => papers_view.show(edit app)
    :doubts => doubts_view.show(edit app)
    :answers => answers_view.show(edit app)
    :prizes => prizes_view.show(edit app)
  }

  for tab in Tab.all {
    if ui.is_pressed(:char(tab.key)) { app.tab = tab }
  }

  if ui.is_pressed(:char('w'), help: "slips") { app.write_slips() }

  // There's no redo, so undo can't be a key that's in a name.
  if ui.is_pressed(:char('z'), mods: :ctrl, help: "undo") { app.undo() }
  if ui.is_pressed(:char('u')) { app.notice = :problem("To undo, press Ctrl-Z.") }
  if ui.is_pressed(:char('q'), help: "quit") { ui.quit() }
}

fn footer(app: App) {
  match app.notice {
    some(:done(text)) => ui.text(text, style: Style { color: :green })
    some(:problem(text)) => ui.text(text, style: Style { color: :red, bold: true })
    none => ui.label("")
  }

  ui.key_help()
}

fn heading(app: App) {
  ui.row(gap: 1, () => {
    ui.label(" {app.store.desk.key.puzzle.title}", style: Style { bold: true }, width: :fill)
    if app.mode is :marking(_) | :proposing(_) { return }
    for tab in Tab.all {
      ui.label(" {tab.key} {tab.title} ({tab_count(app, tab)}) ", style: Style {
        reverse: tab == app.tab,
      })
    }
  })
}

fn tab_count(app: App, tab: Tab) -> Text {
  prizes = app.store.results.lists.flat_map(list => list.awards.map(award => award.certainty))
  match tab {
    :papers => "{app.store.desk.papers.size}"
    :doubts => "{app.store.results.queue.size}"
    :answers => "{app.store.desk.key.alternatives.size}"
    :prizes => "{prizes.count(each => each is :settled)}/{prizes.size}"
  }
}
