// All that follows from a desk: the standings, the prizes and the queue of doubts.
import ./answers { WrongAnswer }
import ./desk { Desk }
import ./grid { Square }
import ./paper { Paper }
import ./prizes { Finish, Places, Prospect }
import ./scoring { AnswerKey, Score }

// Papers are named by their positions on the desk.
pub data Results {
  // One for each paper.
  standings: List<Standing>,
  // Best first, by the points that each paper is sure of.
  ranking: List<Size>,
  // One for each prize.
  awards: List<Award>,
  // The doubts that could change a prize, with the highest prize and then the largest stake first.
  queue: List<Doubt>,
  other_doubts: List<Doubt>,
  wrong_answers: List<WrongAnswer>,
}

pub data Standing { worst: Score, best: Score, places: Places }

pub table Certainty | title: Str {
  settled           | "settled"
  // No doubt could change it, but a paper that hasn't been marked could.
  provisional       | "provisional"
  in_doubt          | "in doubt"
}

// `papers` are the winners, or all who could win if it's in doubt.
pub data Award { certainty: Certainty, papers: List<Size> }

// `stake` is the most points that the ruling could be worth.
pub data Doubt { paper: Size, square: Square, stake: Int }

pub fn Results.of(desk: Desk) -> Results {
  // Every paper is scored by the answers that are accepted now.
  claim result.standings.size == desk.papers.size
  claim every index, standing in result.standings {
    standing.worst.total() == scoring.worth(desk.key, desk.papers[index].value, :worst)
  }

  // A settled prize has the same winners however the open doubts are ruled.
  claim every index, award in result.awards {
    if award.certainty is :settled { desk.has_every_paper and is_final(desk, award, index + 1) }
  }

  worst = desk.papers.map(paper => desk.key.score(paper.value, :worst))
  best = desk.papers.map(paper => desk.key.score(paper.value, :best))
  field = List.filled_by(
    desk.papers.size,
    index => prospect(worst[index], best[index], desk.papers[index].seconds),
  )
  places = field.map(own => prizes.places_of(own, field))
  awards = List.filled_by(
    desk.key.puzzle.prizes.size,
    index => award_for(places, index + 1, desk.has_every_paper),
  )
  (queue, other_doubts) = sort_doubts(desk, field, places)

  prove every index, award in awards {
    if award.certainty is :settled { is_final(desk, award, index + 1) }
  } by {
    settled_is_final(desk, field, places, award, index + 1)
  }

  Results {
    standings: List.filled_by(desk.papers.size, index => Standing {
      worst: worst[index],
      best: best[index],
      places: places[index],
    }),
    ranking: positions(field.size)
      .sorted_by(index => (-field[index].worst.points, field[index].worst.seconds)),
    awards,
    queue,
    other_doubts,
    wrong_answers: answers.wrong_answers(desk),
  }
}

// Returns the doubts that could change a prize, and the rest.
fn sort_doubts(desk: Desk, field: [Prospect], places: [Places]) -> (List<Doubt>, List<Doubt>) {
  prize_count = desk.key.puzzle.prizes.size
  var queue = List<Doubt>(), others = List<Doubt>()
  for index, paper in desk.papers {
    is_contending = prizes.could_change_a_prize(field[index], places[index], prize_count)
    for square in paper.value.doubts() {
      doubt = Doubt { paper: index, square, stake: stake(desk.key, paper.value, square) }
      if is_contending and doubt.stake > 0 { queue.push(doubt) } else { others.push(doubt) }
    }
  }

  queue.sort_by(doubt => (places[doubt.paper].highest, -doubt.stake))
  (queue, others)
}

fn positions(count: Size) -> List<Size> { List.filled_by(count, index => Size(index)) }

fn prospect(worst: Score, best: Score, seconds: u32) -> Prospect {
  Prospect {
    worst: Finish { points: worst.total(), seconds },
    best: Finish { points: best.total(), seconds },
  }
}

fn award_for(field: [Places], place: Int, has_every_paper: Bool) -> Award {
  certainty: Certainty = if not prizes.is_decided(field, place) {
    :in_doubt
  } else if has_every_paper {
    :settled
  } else {
    :provisional
  }

  Award { certainty, papers: positions(field.size).filter(paper => field[paper].may_take(place)) }
}

// A wrong square costs most when all else is right, so this supposes that the other doubts go well.
// It also fails each square that leans on an alternative through this one, even if a second
// alternative might rescue it. Otherwise two doubts that cover for each other would both look idle.
fn stake(key: AnswerKey, paper: Paper, doubt: Square) -> Int {
  var wrong = key.wrong_squares(paper, :best)
  at_best = scoring.tally(key.puzzle, wrong, paper.seconds).total()

  wrong[doubt] = true
  for alternative in key.alternatives {
    if not alternative.spans(doubt) or not key.has_whole(paper, alternative, :best) { continue }
    for entry in alternative.entries {
      if not key.has_solution(paper, entry.square, :worst) { wrong[entry.square] = true }
    }
  }

  at_best - scoring.tally(key.puzzle, wrong, paper.seconds).total()
}

// Whether `finishes` is how the papers would finish, if rulings turned them into `ruled`.
spec fn is_outcome(desk: Desk, ruled: [Paper], finishes: [Finish]) -> Bool {
  ruled.size == desk.papers.size
    and finishes.size == desk.papers.size
    and every i in 0..ruled.size {
      desk.papers[i].value.may_become(ruled[i])
        and finishes[i].points == scoring.worth(desk.key, ruled[i], :worst)
        and finishes[i].seconds == ruled[i].seconds
    }
}

// Whether the award names exactly the papers that take this place, in every outcome.
spec fn is_final(desk: Desk, award: Award, place: Int) -> Bool {
  every ruled: List<Paper>, finishes: List<Finish>, paper: Size {
    if is_outcome(desk, ruled, finishes) {
      award.papers.has(paper) == prizes.takes_place(finishes, paper, place)
    }
  }
}

spec fn is_field_of(desk: Desk, field: [Prospect]) -> Bool {
  field.size == desk.papers.size and every i in 0..field.size {
    field[i].worst.points == scoring.worth(desk.key, desk.papers[i].value, :worst)
      and field[i].best.points == scoring.worth(desk.key, desk.papers[i].value, :best)
      and field[i].worst.seconds == desk.papers[i].seconds
      and field[i].best.seconds == desk.papers[i].seconds
  }
}

proof fn outcome_is_possible(desk: Desk, field: [Prospect], ruled: [Paper], finishes: [Finish]) {
  require is_field_of(desk, field), is_outcome(desk, ruled, finishes)

  claim prizes.is_possible(finishes, field)

  prove every i in 0..field.size {
    field[i].worst.points <= finishes[i].points <= field[i].best.points
  } by {
    scoring.rulings_stay_in_range(desk.key, desk.papers[i].value, ruled[i], :worst)
  }
}

proof fn settled_is_final(
  desk: Desk,
  field: [Prospect],
  places: [Places],
  award: Award,
  place: Int,
) {
  require is_field_of(desk, field), places.size == field.size
  require every i in 0..field.size { places[i] == prizes.places_of(field[i], field) }
  require prizes.is_decided(places, place)
  require every paper: Size {
    award.papers.has(paper) == (paper < places.size and places[paper].may_take(place))
  }

  claim is_final(desk, award, place)

  prove every ruled: List<Paper>, finishes: List<Finish>, paper: Size {
    if is_outcome(desk, ruled, finishes) {
      award.papers.has(paper) == prizes.takes_place(finishes, paper, place)
    }
  } by {
    outcome_is_possible(desk, field, ruled, finishes)
    if paper < field.size { prizes.places_are_sound(field, finishes, paper, place) }
  }
}
