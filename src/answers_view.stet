// The editor's screens: the accepted alternatives, and the wrong answers that might become some.
import extra/term_ui as ui
import extra/tui { Style }
import ./app { App, Rescoring }
import ./desk { Change, Desk }
import ./grid { Square, Word }
import ./grid_view
import ./names_view
import ./paper { Mark, Paper }
import ./scoring { Alternative, AnswerKey, Entry }
import ./sheet { Sheet }
import ./wording

// The list has the accepted alternatives, and then the wrong answers.
pub fn show(edit app: App) {
  desk = copy app.store.desk
  results = copy app.store.results
  accepted = desk.key.alternatives
  count = accepted.size + results.wrong_answers.size

  if ui.is_pressed(:char('n'), help: "new alternative") {
    start(edit app, desk.key.puzzle.grid.words[0], Alternative { entries: [] })
  }

  if count == 0 {
    return ui.panel(
      "Answers",
      height: :fill,
      () => ui.text("There are no wrong answers or alternatives yet."),
    )
  }

  ui.row(height: :fill, () => {
    ui.panel("Answers, and papers", width: :fixed(30), () => {
      app.answer = ui.list("answers", count, app.answer, row => answer_row(app, row))
      ui.separator()
      describe(desk.key, answer_at(app, app.answer))
    })

    ui.panel(
      if app.answer < accepted.size { "Accepted" } else { "Not accepted" },
      width: :fill,
      () => {
        answer = answer_at(app, app.answer)
        grid_view.show(
          desk.key,
          paper_with(marks_of(answer)),
          answer.entries[0].square,
          has_cursor: false,
        )
      },
    )
  })

  if app.answer < accepted.size {
    if ui.is_pressed(:char('x'), help: "withdraw") {
      name = wording.alternative_name(desk.key, accepted[app.answer])
      rescore(edit app, :withdraw(app.answer), "Withdrew {name}.")
    }
  } else if ui.is_pressed(:enter, help: "consider") {
    wrong = results.wrong_answers[app.answer - accepted.size]
    start(edit app, wrong.word, wrong.answer)
  }
}

fn describe(key: AnswerKey, answer: Alternative) {
  ui.text(wording.alternative_name(key, answer))

  crossing = wording.crossing_words(key, answer)
  if not crossing.is_empty() {
    ui.separator()
    ui.text("Crossing it: {wording.listed(crossing)}")
  }
}

fn answer_at(app: App, row: Size) -> Alternative {
  accepted = app.store.desk.key.alternatives
  if row < accepted.size {
    accepted[row]
  } else {
    app.store.results.wrong_answers[row - accepted.size].answer
  }
}

fn answer_row(app: App, row: Size) {
  key = app.store.desk.key
  ui.row(gap: 1, () => {
    if key.alternatives.get(row) is some(accepted) {
      ui.label(
        "✓ {wording.alternative_name(key, accepted)}",
        style: Style { color: :green },
        width: :fill,
      )
      ui.label("{papers_with(app.store.desk.value, accepted)}")
    } else {
      wrong = app.store.results.wrong_answers[row - key.alternatives.size]
      ui.label("  {wording.word_at_clue(key, wrong.word, wrong.answer)}", width: :fill)
      ui.label("{wrong.paper_count}")
    }
  })
}

fn papers_with(desk: Desk, alternative: Alternative) -> Size {
  desk.papers.count(paper => desk.key.credits(paper.value, alternative, :low))
}

fn marks_of(alternative: Alternative) -> Map<Square, Mark> {
  Map.of(alternative.entries, entry => (entry.square, Mark.written(entry.letter)))
}

fn paper_with(take marks: Map<Square, Mark>) -> Paper { Paper { solver: "", seconds: 0, marks } }

fn start(edit app: App, word: Word, answer: Alternative) {
  app.mode = :proposing(Sheet.new(word, marks_of(answer)))
}

// The grid on which the editor types an alternative.
pub fn show_proposal(edit app: App) {
  :proposing(opened) = app.mode else return
  var sheet = opened
  desk = copy app.store.desk
  grid = desk.key.puzzle.grid

  ui.on_event(event => {
    letter = grid_view.typed_letter(event) else return grid_view.steer(edit sheet, grid, event)
    sheet.put(grid, :written(letter))
    true
  })

  proposal = Alternative {
    entries: sheet.marks.filter_map((square, mark) => if mark is :written(letter) {
      Entry { square, letter }
    } else {
      none
    }),
  }

  ui.row(height: :fill, () => {
    ui.panel("New alternative", width: :fill, () => {
      as_accepted = AnswerKey { puzzle: desk.key.puzzle, alternatives: [proposal] }
      grid_view.show(as_accepted, paper_with(sheet.marks), sheet.cursor, sheet.word(grid).squares)
    })

    ui.panel("Editor", width: :fixed(30), () => {
      grid_view.show_position(desk.key, sheet.cursor)
      ui.separator()
      ui.text("It counts only on a paper that has every square in (brackets).")
      if not desk.key.changes_in(proposal).is_empty() {
        ui.label(
          "That's {papers_with(desk.value, proposal).with_noun("paper")} so far.",
          style: Style { bold: true },
        )
      }

      ui.separator()
      grid_view.show_keys([("A–Z", "the other answer")])
    })
  })

  app.mode = :proposing(sheet)
  if ui.is_pressed(:enter, help: "accept") {
    rescore(edit app, :accept(proposal), "Accepted {wording.alternative_name(desk.key, proposal)}.")
  }

  if ui.is_pressed(:escape, help: "cancel") { app.mode = :browsing }
}

// Changes the accepted answers, and reports what that did.
fn rescore(edit app: App, change: Change, description: Str) {
  before = copy app.store.results
  if not app.change(change, description) { return }

  after = copy app.store.results
  var report = Rescoring {}
  for paper in after.overall().ranking {
    (was, now) = (wording.points(before.standings[paper]), wording.points(after.standings[paper]))
    if was != now {
      report.papers.push((app.store.desk.papers[paper].solver, "{was} → {now}"))
    }
  }

  for index, list in after.lists {
    for position, award in list.awards {
      if award != before.lists[index].awards[position] {
        report.prizes.push(wording.prize_name(list, position))
      }
    }
  }

  app.mode = :rescored(report)
}

// With a full list of scores above them, this many fill a screen of 24 rows.
const max_prize_rows = 8

pub fn rescoring_dialog(edit app: App, report: Rescoring) {
  has_divisions = not app.store.desk.key.puzzle.divisions.is_empty()
  hint = if has_divisions and report.prizes.size > max_prize_rows { " (Tab to scroll)" } else { "" }
  ui.dialog("rescored", "Every paper is rescored{hint}", width: :fixed(60), () => {
    ui.label("{report.papers.size.with_noun("score")} changed.", style: Style { bold: true })
    ui.scroll_list(
      "changes",
      report.papers.size,
      height: :fixed(min(report.papers.size, 12)),
      row => {
        (solver, change) = report.papers[row]
        ui.row(gap: 1, () => {
          ui.label(solver, width: :fill)
          ui.label(change)
        })
      },
    )

    affected_prizes(report.prizes, has_divisions)
    if ui.is_pressed(:enter, help: "close") or ui.is_pressed(:escape) { app.mode = :browsing }
    ui.key_help()
  })
}

fn affected_prizes(prizes: [Text], has_divisions: Bool) {
  style = Style { bold: true }
  if prizes.is_empty() { return ui.text("No prize is affected.", style: style) }
  if not has_divisions {
    return ui.text("It affects {wording.listed(prizes)}.", style: style)
  }

  // There can be more than fit on the screen, and each has to stay beside its division's name.
  var parts = copy prizes
  parts[0].insert(0, "It affects ")
  parts[parts.size - 1].add(".")
  ui.scroll("prizes", height: :at_most(max_prize_rows), () => names_view.show(parts, style))
}
