// All that follows from a desk: the standings, the prizes and the queue of doubts.
import ./desk { Desk }
import ./grid { Square }
import ./paper { Paper }
import ./prizes { Finish, Places, Prospect }
import ./scoring { AnswerKey, Score }

// Papers are named by their positions on the desk.
pub data Results {
  // One for each paper.
  standings: List<Standing>,
  // Best first, by the points that each paper is sure of.
  ranking: List<Size>,
  // One for each prize.
  awards: List<Award>,
  // The doubts that could change a prize, with the highest prize and then the largest stake first.
  queue: List<Doubt>,
  other_doubts: List<Doubt>,
}

pub data Standing { worst: Score, best: Score, places: Places }

pub table Certainty | title: Str {
  settled           | "settled"
  // No doubt could change it, but a paper that hasn't been marked could.
  provisional       | "provisional"
  in_doubt          | "in doubt"
}

// `papers` are the winners, or all who could win if it's in doubt.
pub data Award { certainty: Certainty, papers: List<Size> }

// `stake` is the most points that the ruling could be worth.
pub data Doubt { paper: Size, square: Square, stake: Int }

pub fn Results.of(desk: Desk) -> Results {
  scores = desk.papers.map(
    paper => (desk.key.score(paper.value, :worst), desk.key.score(paper.value, :best))
  )
  field = List.filled_by(
    scores.size,
    index => prospect(scores[index].0, scores[index].1, desk.papers[index].seconds),
  )
  places = field.map(own => prizes.places_of(own, field))
  prize_count = desk.key.puzzle.prizes.size

  var queue = List<Doubt>(), other_doubts = List<Doubt>()
  for index, paper in desk.papers {
    is_contending = prizes.could_change_a_prize(field[index], places[index], prize_count)
    for square in paper.value.doubts() {
      doubt = Doubt { paper: index, square, stake: stake(desk.key, paper.value, square) }
      if is_contending and doubt.stake > 0 { queue.push(doubt) } else { other_doubts.push(doubt) }
    }
  }

  queue.sort_by(doubt => (places[doubt.paper].highest, -doubt.stake))

  Results {
    standings: List.filled_by(scores.size, index => Standing {
      worst: scores[index].0,
      best: scores[index].1,
      places: places[index],
    }),
    ranking: positions(field.size)
      .sorted_by(index => (-field[index].worst.points, field[index].worst.seconds)),
    awards: List.filled_by(prize_count, index => award(places, index + 1, desk.has_every_paper)),
    queue,
    other_doubts,
  }
}

fn positions(count: Size) -> List<Size> { List.filled_by(count, index => Size(index)) }

fn prospect(worst: Score, best: Score, seconds: u32) -> Prospect {
  Prospect {
    worst: Finish { points: worst.total(), seconds },
    best: Finish { points: best.total(), seconds },
  }
}

fn award(field: [Places], place: Int, has_every_paper: Bool) -> Award {
  certainty: Certainty = if not prizes.is_decided(field, place) {
    :in_doubt
  } else if has_every_paper {
    :settled
  } else {
    :provisional
  }

  Award { certainty, papers: positions(field.size).filter(paper => field[paper].may_take(place)) }
}

// A wrong square costs most when all else is right, so this supposes that the other doubts go well.
// It also fails each square that leans on an alternative through this one, even if a second
// alternative might rescue it. Otherwise two doubts that cover for each other would both look idle.
fn stake(key: AnswerKey, paper: Paper, doubt: Square) -> Int {
  var wrong = key.wrong_squares(paper, :best)
  at_best = scoring.tally(key.puzzle, wrong, paper.seconds).total()

  wrong[doubt] = true
  for alternative in key.alternatives {
    if not alternative.spans(doubt) or not key.has_whole(paper, alternative, :best) { continue }
    for entry in alternative.entries {
      if not key.has_solution(paper, entry.square, :worst) { wrong[entry.square] = true }
    }
  }

  at_best - scoring.tally(key.puzzle, wrong, paper.seconds).total()
}
