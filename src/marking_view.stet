// Typing in a paper: first whose it is, and then the squares that differ from the solution.
import unicode
import extra/term_ui as ui
import extra/tui { Event, Style }
import ./app { App, Details, Marking }
import ./desk { Change }
import ./divisions { DivisionNames, NoSuchDivision, SeveralDivisions }
import ./grid { Grid }
import ./grid_view
import ./paper { Paper, parse_time }
import ./sheet { Sheet }
import ./wording

pub fn start(edit app: App, index: Size?, paper: Paper) {
  sheet = Sheet.new(app.store.desk.key.puzzle.grid.words[0], paper.marks)
  app.mode = :marking(Marking { index, started_as: paper, sheet })
}

// A longer list of divisions scrolls in its field.
const max_division_rows = 10

pub fn details_dialog(edit app: App) {
  :naming(opened) = app.mode else return
  var details = opened, is_entered = false, is_canceled = false
  has_divisions = not app.store.desk.key.puzzle.divisions.is_empty()
  label_width: ui.Length = :fixed(if has_divisions { 11 } else { 8 })

  ui.dialog("details", if details.paper is none { "New paper" } else { "Name and time" }, () => {
    ui.row(() => {
      ui.label("Solver", width: label_width)
      if ui.text_input("solver", edit details.solver, placeholder: "a name or a number") {
        ui.focus("time")
      }
    })

    ui.row(() => {
      ui.label("Time", width: label_width)
      if ui.text_input("time", edit details.time, placeholder: "time taken, as 12:05 or 12") {
        if has_divisions { ui.focus("divisions") } else { is_entered = true }
      }
    })

    if has_divisions {
      ui.row(() => {
        ui.label("Divisions", width: label_width)
        is_entered = ui.text_input(
          "divisions",
          edit details.divisions,
          placeholder: "any, with commas between them",
          max_rows: max_division_rows,
        )
      })
    }

    ui.label("Enter next  Tab switch  Esc cancel", style: Style { dim: true })
    is_canceled = ui.is_pressed(:escape)
  })

  app.mode = if is_canceled { :browsing } else { :naming(details) }
  if is_entered { enter_details(edit app, details) }
}

fn enter_details(edit app: App, details: Details) {
  seconds = parse_time(details.time) else {
    app.notice = :problem("Give the time taken, as 12:05 or 12.")
    return
  }

  names = DivisionNames.new(app.store.desk.key.puzzle.divisions)
  chosen = names.parse(details.divisions) catch e {
    app.notice = :problem(match e {
      NoSuchDivision { name } => "No division's name starts with \"{name}\"."
      SeveralDivisions { start, count } =>
        "\"{start}\" fits {count} divisions. Type more of the name."
    })

    return
  }

  solver: Text = unicode.trim(details.solver)
  if details.paper is some(index) {
    filed = app.store.desk.papers[index].value
    corrected = Paper { ..filed, solver, seconds, divisions: chosen }
    var description = "Set {solver} at {wording.time_taken(app.store.desk.key.puzzle, seconds)}."
    if chosen != filed.divisions {
      description.add(" Divisions: {if chosen.is_empty() { "none" } else { chosen.join(", ") }}.")
    }

    if app.change(:correct_paper(index, corrected), description) { app.mode = :browsing }

    return
  }

  // A second paper for one solver is refused now, before its squares have been typed.
  paper = Paper { solver, seconds, divisions: chosen }
  _ = app.store.desk.value.after(:add_paper(paper)) catch refusal {
    app.notice = :problem(refusal.message)
    return
  }

  start(edit app, none, paper)
}

pub fn show(edit app: App) {
  :marking(opened) = app.mode else return
  var marking = opened
  key = app.store.desk.key
  grid = key.puzzle.grid
  ui.on_event(
    event => grid_view.steer(edit marking.sheet, grid, event)
      or mark(edit marking.sheet, grid, event)
  )

  sheet = marking.sheet
  paper = Paper { ..marking.started_as, marks: sheet.marks }
  ui.row(height: :fill, () => {
    ui.panel(
      "{paper.solver}, {wording.time_taken(key.puzzle, paper.seconds)}",
      width: :fill,
      () => {
        grid_view.show(key, paper, sheet.cursor, sheet.word(grid).squares)
      },
    )

    ui.panel("Marking", width: :fixed(30), () => {
      grid_view.show_position(key, sheet.cursor)
      ui.separator()
      low = key.score(paper, :low)
      ui.label("{low.complete_words} of {grid.words.size} words")
      ui.label("{low.letter_errors.with_noun("letter error")}")
      ui.label(
        "{wording.range(low.total(), key.score(paper, :best).total())} points",
        style: Style { bold: true },
      )
      ui.separator()
      grid_view.show_keys([
        ("A–Z", "what they wrote"),
        ("Space", "blank"),
        ("-", "whole word blank"),
        ("?", "can't read it"),
        ("!", "not a letter"),
      ])
    })
  })

  var is_done = false
  if ui.is_pressed(:enter, help: "file the paper") {
    is_done = file(edit app, marking.index, paper)
  }

  if ui.is_pressed(:escape, help: "discard") {
    if paper == marking.started_as { is_done = true } else { marking.is_leaving = true }
  }

  if marking.is_leaving {
    ui.dialog("discard", "Discard what you've typed?", () => {
      if ui.is_pressed(:char('y'), help: "discard") { is_done = true }
      if ui.is_pressed(:escape, help: "keep marking") { marking.is_leaving = false }
      ui.key_help()
    })
  }

  app.mode = if is_done { :browsing } else { :marking(marking) }
}

fn mark(edit sheet: Sheet, grid: Grid, event: Event) -> Bool {
  match event {
    :key(:char(' '), :plain) => sheet.put(grid, :blank)
    :key(:char('?'), :plain) => sheet.put(grid, :doubtful)
    :key(:char('!'), :plain) => sheet.put(grid, :illegible)
    :key(:char('-'), :plain) => sheet.blank_word(grid)
    else => {
      letter = grid_view.typed_letter(event) else return false
      sheet.put(grid, if grid.letters[sheet.cursor] == letter { none } else { :written(letter) })
    }
  }

  true
}

fn file(edit app: App, index: Size?, paper: Paper) -> Bool {
  change: Change = if index is some(filed) {
    :correct_paper(filed, paper)
  } else {
    :add_paper(paper)
  }

  if not app.change(change, "Filed the paper of {paper.solver}.") { return false }

  app.paper = index else (app.store.desk.papers.size - 1)
  true
}
