// The grid on which the editor types an alternative.
import extra/term_ui as ui
import extra/tui { Style }
import ./answers
import ./app { App }
import ./grid { Word }
import ./grid_view
import ./paper { Paper }
import ./rescoring_view
import ./scoring { Alternative, AnswerKey, Entry }
import ./sheet { Sheet }
import ./wording

pub fn start(edit app: App, word: Word, answer: Alternative) {
  app.mode = :proposing(Sheet.new(word, answer.marks()))
}

pub fn show(edit app: App) {
  :proposing(opened) = app.mode else return
  var sheet = opened
  desk = copy app.store.desk
  grid = desk.key.puzzle.grid

  ui.on_event(event => {
    letter = grid_view.typed_letter(event) else return grid_view.steer(edit sheet, grid, event)
    sheet.put(grid, :written(letter))
    true
  })

  proposal = Alternative {
    entries: sheet.marks.filter_map((square, mark) => if mark is :written(letter) {
      Entry { square, letter }
    } else {
      none
    }),
  }

  ui.row(height: :fill, () => {
    ui.panel("New alternative", width: :fill, () => {
      as_accepted = AnswerKey { puzzle: desk.key.puzzle, alternatives: [proposal] }
      grid_view.show(
        as_accepted,
        Paper.of_marks(sheet.marks),
        sheet.cursor,
        sheet.word(grid).squares,
      )
    })

    ui.panel("Editor", width: :fixed(30), () => {
      grid_view.show_position(desk.key, sheet.cursor)
      ui.separator()
      ui.text("It counts only on a paper that has every square in (brackets).")
      if not desk.key.changes_in(proposal).is_empty() {
        ui.label(
          "That's {answers.credited_count(desk.value, proposal).with_noun("paper")} so far.",
          style: Style { bold: true },
        )
      }

      ui.separator()
      grid_view.show_keys([("A–Z", "the other answer")])
    })
  })

  app.mode = :proposing(sheet)
  if ui.is_pressed(:enter, help: "accept") {
    rescoring_view.rescore(
      edit app,
      :accept(proposal),
      "Accepted {wording.alternative_name(desk.key, proposal)}.",
    )
  }

  if ui.is_pressed(:escape, help: "cancel") { app.mode = :browsing }
}
