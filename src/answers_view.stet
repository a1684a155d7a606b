// The list of accepted alternatives, and of the wrong answers that might become some.
import extra/term_ui as ui
import extra/tui { Style }
import ./answers { WrongAnswer }
import ./app { App }
import ./desk { Desk }
import ./grid_view
import ./paper { Paper }
import ./proposal_view
import ./rescoring_view
import ./scoring { Alternative, AnswerKey }
import ./wording

// `index` is the alternative's position on the desk.
type Row = accepted(index: Size, Alternative) | wrong(WrongAnswer)

// The list has the accepted alternatives, and then the wrong answers.
fn row_at(app: App, position: Size) -> Row {
  accepted = app.store.desk.key.alternatives
  if position < accepted.size { return :accepted(position, accepted[position]) }
  :wrong(app.store.results.wrong_answers[position - accepted.size])
}

fn Row.answer(self) -> Alternative {
  match self {
    :accepted(_, alternative) => alternative
    :wrong(wrong) => wrong.answer
  }
}

pub fn show(edit app: App) {
  desk = copy app.store.desk
  count = desk.key.alternatives.size + app.store.results.wrong_answers.size

  if ui.is_pressed(:char('n'), help: "new alternative") {
    proposal_view.start(edit app, desk.key.puzzle.grid.words[0], Alternative { entries: [] })
  }

  if count == 0 {
    return ui.panel(
      "Answers",
      height: :fill,
      () => ui.text("There are no wrong answers or alternatives yet."),
    )
  }

  ui.row(height: :fill, () => {
    ui.panel("Answers, and papers", width: :fixed(30), () => {
      app.answer =
        ui.list("answers", count, app.answer, at => show_row(desk.value, row_at(app, at)))
      ui.separator()
      describe(desk.key, row_at(app, app.answer).answer())
    })

    show_on_grid(desk.key, row_at(app, app.answer))
  })

  match row_at(app, app.answer) {
    :accepted(index, alternative) => if ui.is_pressed(:char('x'), help: "withdraw") {
      name = wording.alternative_name(desk.key, alternative)
      rescoring_view.rescore(edit app, :withdraw(index), "Withdrew {name}.")
    }
    :wrong(wrong) => if ui.is_pressed(:enter, help: "consider") {
      proposal_view.start(edit app, wrong.word, wrong.answer)
    }
  }
}

fn show_row(desk: Desk, row: Row) {
  ui.row(gap: 1, () => match row {
    :accepted(_, alternative) => {
      name = wording.alternative_name(desk.key, alternative)
      ui.label("✓ {name}", style: Style { color: :green }, width: :fill)
      ui.label("{answers.credited_count(desk, alternative)}")
    }
    :wrong(wrong) => {
      ui.label("  {wording.word_at_clue(desk.key, wrong.word, wrong.answer)}", width: :fill)
      ui.label("{wrong.paper_count}")
    }
  })
}

fn describe(key: AnswerKey, answer: Alternative) {
  ui.text(wording.alternative_name(key, answer))

  crossing = wording.crossing_words(key, answer)
  if not crossing.is_empty() {
    ui.separator()
    ui.text("Crossing it: {wording.listed(crossing)}")
  }
}

fn show_on_grid(key: AnswerKey, row: Row) {
  answer = row.answer()
  ui.panel(if row is :accepted(_, _) { "Accepted" } else { "Not accepted" }, width: :fill, () => {
    grid_view.show(key, Paper.of_marks(answer.marks()), answer.entries[0].square, has_cursor: false)
  })
}
