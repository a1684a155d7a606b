// One list's prizes, and the standings of its papers below them.
import extra/term_ui as ui
import extra/tui { Color, Style }
import ./app { App }
import ./names_view
import ./paper { time_text }
import ./results { Award, Certainty, PrizeList }
import ./wording

const columns = [
  ui.TableColumn { title: "Place", width: :fit, align: :right },
  ui.TableColumn { title: "Solver" },
  ui.TableColumn { title: "Time", width: :fit, align: :right },
  ui.TableColumn { title: "Errors", width: :fit, align: :right },
  ui.TableColumn { title: "Score", width: :fit, align: :right },
]

// A longer list of names ends with a count.
const max_names = 3

// A prize's name that's no wider than this always has its winners beside it.
const short_prize_width = 30
const certainty_width = 11
const gap = 2
const prize_style = Style { bold: true }

// As in "shared by " and two names.
data Winners { lead: Text, names: List<Text> }

table color_of(certainty: Certainty) -> Color {
  :settled     => :green
  :provisional => :cyan
  :in_doubt    => :yellow
}

pub fn show(edit app: App) {
  results = copy app.store.results
  list = results.lists[app.prize_list]
  has_divisions = results.lists.size > 1
  ui.panel(
    if has_divisions { list.name() } else { "Prizes" },
    height: :at_most(10),
    () => ui.scroll("prizes {app.prize_list}", height: :fit, () => prize_list(app, list)),
  )
  ui.panel("Standings", height: :fill, () => standings(edit app, list))
  ui.autofocus("standings")

  if list.ranking.get(app.rank) is some(paper) and ui.is_pressed(:enter, help: "see paper") {
    (app.tab, app.paper) = (:papers, paper)
  }

  if has_divisions and ui.is_pressed(:char('d'), help: "division") {
    (app.prize_list, app.rank) = ((app.prize_list + 1) % results.lists.size, 0)
  }

  if not app.store.desk.has_every_paper {
    if ui.is_pressed(:char('c'), help: "every paper is in") {
      _ = app.change(:close_entries, "Every paper is in.")
    }
  } else if ui.is_pressed(:char('o'), help: "more papers to come") {
    _ = app.change(:reopen_entries, "More papers are to come.")
  }
}

fn prize_list(app: App, list: PrizeList) {
  winners = list.awards.map(award => winners_of(app, list, award))
  winners_width =
    winners.map(each => each.lead.size + names_view.min_width(each.names)).max() else 0

  ui.with_size(height: :fit, (room, _) => {
    // A name that would crowd out the winners goes above its row.
    limit = max(room - certainty_width - winners_width - 2 * gap, short_prize_width)
    widths = list.prizes.map(name => tui.display_width(name))
    name_width = widths.filter(width => width <= limit).max() else 0

    for index, name in list.prizes {
      is_above = widths[index] > limit
      if is_above { ui.text(name, style: prize_style) }
      ui.row(gap: gap, () => {
        ui.label(if is_above { "" } else { name }, style: prize_style, width: :fixed(name_width))
        show_award(list.awards[index].certainty, winners[index])
      })
    }
  })

  if not app.store.desk.has_every_paper {
    ui.text("No prize is settled until you press c to say that every paper is in.", style: Style {
      dim: true,
    })
  }
}

fn show_award(certainty: Certainty, winners: Winners) {
  ui.label(
    certainty.title,
    style: Style { color: color_of(certainty) },
    width: :fixed(certainty_width),
  )
  ui.row(width: :fill, () => {
    ui.label(winners.lead, width: :fixed(winners.lead.size))
    names_view.show(winners.names)
  })
}

fn winners_of(app: App, list: PrizeList, award: Award) -> Winners {
  ranked = list.ranking.filter(paper => award.papers.has(paper))
  var names: List<Text> =
    ranked.first_items(max_names).map(paper => app.store.desk.papers[paper].solver)
  if ranked.size > max_names { names.push((ranked.size - max_names).with_noun("other")) }
  if ranked.is_empty() { names.push("nobody") }

  lead = if award.certainty is :in_doubt {
    "between "
  } else if ranked.size > 1 {
    "shared by "
  } else {
    ""
  }

  Winners { lead, names }
}

fn standings(edit app: App, list: PrizeList) {
  ranking = list.ranking
  app.rank = ui.table_list("standings", columns, ranking.size, app.rank, (row, column) => {
    paper = app.store.desk.papers[ranking[row]].value
    standing = app.store.results.standings[ranking[row]]
    text = match column {
      0 => wording.place(list.places_of(ranking[row]))
      1 => paper.solver
      2 => time_text(paper.seconds)
      3 => wording.range(standing.best.letter_errors, standing.low.letter_errors)
      else => wording.points(standing)
    }

    ui.label(text, align: columns[column].align)
  })
}
