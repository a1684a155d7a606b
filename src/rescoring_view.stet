// Accepting or withdrawing an alternative, and the report on what that did to scores and prizes.
import extra/term_ui as ui
import extra/tui { Style }
import ./app { App, Rescoring }
import ./desk { Change }
import ./names_view
import ./wording

// Changes the accepted answers, and reports what that did.
pub fn rescore(edit app: App, change: Change, description: Str) {
  before = copy app.store.results
  if not app.change(change, description) { return }

  after = copy app.store.results
  var report = Rescoring {}
  for paper in after.overall().ranking {
    (was, now) = (wording.points(before.standings[paper]), wording.points(after.standings[paper]))
    if was != now {
      report.papers.push((app.store.desk.papers[paper].solver, "{was} → {now}"))
    }
  }

  for index, list in after.lists {
    for position, award in list.awards {
      if award != before.lists[index].awards[position] {
        report.prizes.push(wording.prize_name(list, position))
      }
    }
  }

  app.mode = :rescored(report)
}

// With a full list of scores above them, this many fill a screen of 24 rows.
const max_prize_rows = 8

pub fn dialog(edit app: App, report: Rescoring) {
  has_divisions = not app.store.desk.key.puzzle.divisions.is_empty()
  hint = if has_divisions and report.prizes.size > max_prize_rows { " (Tab to scroll)" } else { "" }
  ui.dialog("rescored", "Every paper is rescored{hint}", width: :fixed(60), () => {
    ui.label("{report.papers.size.with_noun("score")} changed.", style: Style { bold: true })
    ui.scroll_list(
      "changes",
      report.papers.size,
      height: :fixed(min(report.papers.size, 12)),
      row => {
        (solver, change) = report.papers[row]
        ui.row(gap: 1, () => {
          ui.label(solver, width: :fill)
          ui.label(change)
        })
      },
    )

    affected_prizes(report.prizes, has_divisions)
    if ui.is_pressed(:enter, help: "close") or ui.is_pressed(:escape) { app.mode = :browsing }
    ui.key_help()
  })
}

fn affected_prizes(prizes: [Text], has_divisions: Bool) {
  style = Style { bold: true }
  if prizes.is_empty() { return ui.text("No prize is affected.", style: style) }
  if not has_divisions {
    return ui.text("It affects {wording.listed(prizes)}.", style: style)
  }

  // There can be more than fit on the screen, and each has to stay beside its division's name.
  ui.scroll("prizes", height: :at_most(max_prize_rows), () => {
    names_view.show(prizes, style, opening: "It affects ", closing: ".")
  })
}
