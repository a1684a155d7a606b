// The queue of squares that couldn't be read, and ruling on them or passing them.
import extra/term_ui as ui
import extra/tui { Style }
import ./app { App }
import ./grid_view
import ./names_view
import ./results { Doubt }
import ./wording

pub fn show(edit app: App) {
  results = copy app.store.results
  doubts = if app.shows_all_doubts { results.queue + results.other_doubts } else { results.queue }

  if doubts.is_empty() {
    ui.panel("Doubts", height: :fill, () => {
      ui.text("No doubt could change a prize.")
      if not results.other_doubts.is_empty() {
        ui.text("Press a to see the {results.other_doubts.size} that can't.")
      }
    })
  } else {
    ui.row(height: :fill, () => {
      ui.panel(
        if app.shows_all_doubts { "All doubts" } else { "Could change a prize" },
        width: :fixed(30),
        () => {
          app.doubt = ui.list(
            "doubts",
            doubts.size,
            app.doubt,
            row => doubt_row(app, doubts[row], row < results.queue.size),
          )
          ui.separator()
          explain(app, doubts[app.doubt], app.doubt < results.queue.size)
        },
      )

      doubt = doubts[app.doubt]
      paper = app.store.desk.papers[doubt.paper].value
      ui.column(width: :fill, () => {
        ui.panel(
          paper.solver,
          height: :fill,
          () => grid_view.show(app.store.desk.key, paper, doubt.square),
        )
        if results.lists.size > 1 and not doubt.lists.is_empty() { lists_at_stake(app, doubt) }
      })
    })

    if ui.is_pressed(:enter, help: "rule") { app.mode = :ruling(doubts[app.doubt]) }
  }

  if ui.is_pressed(
    :char('a'),
    help: if app.shows_all_doubts { "prize doubts" } else { "all doubts" },
  ) {
    app.shows_all_doubts = not app.shows_all_doubts
  }

  if ui.is_pressed(:char('b'), help: "benefit of doubt") { pass_unqueued(edit app) }
}

fn pass_unqueued(edit app: App) {
  doubts = app.store.results.value.doubts_to_pass(app.store.desk.value)
  if doubts.is_empty() {
    app.notice = :problem("No doubts to pass.")
    return
  }

  _ = app.change(:pass(doubts), "Passed {doubts.size.with_noun("doubt")}.")
}

fn doubt_row(app: App, doubt: Doubt, is_queued: Bool) {
  columns = app.store.desk.key.puzzle.grid.columns
  style = Style { dim: not is_queued }
  paper = app.store.desk.papers[doubt.paper].value
  ui.row(gap: 1, () => {
    ui.label(paper.solver, style: style, width: :fill)
    if paper.has_passed_doubt(doubt.square) { ui.label("passed", style: style) }
    ui.label("r{doubt.square / columns + 1} c{doubt.square % columns + 1}", style: style)
  })
}

fn explain(app: App, doubt: Doubt, is_queued: Bool) {
  standing = app.store.results.standings[doubt.paper]
  grid_view.show_position(app.store.desk.key, doubt.square)
  ui.label("Worth up to {doubt.stake.with_noun("point")}")
  ui.label("Score {wording.points(standing)}")
  ui.label("Place {wording.place(app.store.results.overall().places_of(doubt.paper))}")
  if not is_queued {
    ui.label("It can't change a prize.", style: Style { dim: true })
  }
}

fn lists_at_stake(app: App, doubt: Doubt) {
  entries = doubt.lists.map(index => {
    list = app.store.results.lists[index]
    "{list.name()}: {wording.place(list.places_of(doubt.paper))}"
  })

  ui.panel("Queued for, with places (Tab to scroll)", height: :at_most(14), () => {
    ui.scroll("lists {doubt.paper}", height: :fit, () => names_view.show(entries))
  })
}

pub fn ruling_dialog(edit app: App, doubt: Doubt) {
  solver = copy app.store.desk.papers[doubt.paper].solver
  position = app.store.desk.key.puzzle.grid.position_name(doubt.square)

  ui.dialog("rule", "{solver}, {position}", () => {
    ui.text("Look at the paper, and type the letter that's in this square.")
    ui.on_event(event => {
      letter = grid_view.typed_letter(event) else return false
      rule(edit app, doubt, letter, "Ruled {letter} for {solver} at {position}.")
      true
    })

    if ui.is_pressed(:char('!'), help: "it's not a letter") {
      rule(edit app, doubt, none, "Ruled illegible for {solver} at {position}.")
    }

    if ui.is_pressed(:escape, help: "leave it in doubt") { app.mode = :browsing }
    ui.key_help()
  })
}

fn rule(edit app: App, doubt: Doubt, letter: Char?, description: Str) {
  if app.change(:rule(doubt.paper, doubt.square, letter), description) { app.mode = :browsing }
}
