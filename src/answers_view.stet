// The list of accepted alternatives, and of the wrong answers that might become some.
import extra/term_ui as ui
import extra/tui { Style }
import ./answers
import ./app { App }
import ./grid_view
import ./paper { Paper }
import ./proposal_view
import ./rescoring_view
import ./scoring { Alternative, AnswerKey }
import ./wording

// The list has the accepted alternatives, and then the wrong answers.
pub fn show(edit app: App) {
  desk = copy app.store.desk
  results = copy app.store.results
  accepted = desk.key.alternatives
  count = accepted.size + results.wrong_answers.size

  if ui.is_pressed(:char('n'), help: "new alternative") {
    proposal_view.start(edit app, desk.key.puzzle.grid.words[0], Alternative { entries: [] })
  }

  if count == 0 {
    return ui.panel(
      "Answers",
      height: :fill,
      () => ui.text("There are no wrong answers or alternatives yet."),
    )
  }

  ui.row(height: :fill, () => {
    ui.panel("Answers, and papers", width: :fixed(30), () => {
      app.answer = ui.list("answers", count, app.answer, row => answer_row(app, row))
      ui.separator()
      describe(desk.key, answer_at(app, app.answer))
    })

    ui.panel(
      if app.answer < accepted.size { "Accepted" } else { "Not accepted" },
      width: :fill,
      () => {
        answer = answer_at(app, app.answer)
        grid_view.show(
          desk.key,
          Paper.of_marks(answer.marks()),
          answer.entries[0].square,
          has_cursor: false,
        )
      },
    )
  })

  if app.answer < accepted.size {
    if ui.is_pressed(:char('x'), help: "withdraw") {
      name = wording.alternative_name(desk.key, accepted[app.answer])
      rescoring_view.rescore(edit app, :withdraw(app.answer), "Withdrew {name}.")
    }
  } else if ui.is_pressed(:enter, help: "consider") {
    wrong = results.wrong_answers[app.answer - accepted.size]
    proposal_view.start(edit app, wrong.word, wrong.answer)
  }
}

fn describe(key: AnswerKey, answer: Alternative) {
  ui.text(wording.alternative_name(key, answer))

  crossing = wording.crossing_words(key, answer)
  if not crossing.is_empty() {
    ui.separator()
    ui.text("Crossing it: {wording.listed(crossing)}")
  }
}

fn answer_at(app: App, row: Size) -> Alternative {
  accepted = app.store.desk.key.alternatives
  if row < accepted.size {
    accepted[row]
  } else {
    app.store.results.wrong_answers[row - accepted.size].answer
  }
}

fn answer_row(app: App, row: Size) {
  key = app.store.desk.key
  ui.row(gap: 1, () => {
    if key.alternatives.get(row) is some(accepted) {
      ui.label(
        "✓ {wording.alternative_name(key, accepted)}",
        style: Style { color: :green },
        width: :fill,
      )
      ui.label("{answers.credited_count(app.store.desk.value, accepted)}")
    } else {
      wrong = app.store.results.wrong_answers[row - key.alternatives.size]
      ui.label("  {wording.word_at_clue(key, wrong.word, wrong.answer)}", width: :fill)
      ui.label("{wrong.paper_count}")
    }
  })
}
