// Why the results hold however the open doubts are ruled.
part of results

spec fn is_field_of(desk: Desk, field: [Prospect]) -> Bool {
  field.size == desk.papers.size and every i in 0..field.size {
    field[i].worst.points == scoring.worth(desk.key, desk.papers[i].value, :worst)
      and field[i].best.points == scoring.worth(desk.key, desk.papers[i].value, :best)
      and field[i].worst.seconds == desk.papers[i].seconds
      and field[i].best.seconds == desk.papers[i].seconds
  }
}

proof fn outcome_is_possible(desk: Desk, field: [Prospect], ruled: [Paper], finishes: [Finish]) {
  require is_field_of(desk, field), is_outcome(desk, ruled, finishes)

  claim prizes.is_possible(finishes, field)

  prove every i in 0..field.size {
    field[i].worst.points <= finishes[i].points <= field[i].best.points
  } by {
    scoring.rulings_stay_in_range(desk.key, desk.papers[i].value, ruled[i], :worst)
  }
}

spec fn are_places_of(field: [Prospect], places: [Places]) -> Bool {
  places.size == field.size
    and every i in 0..field.size { places[i] == prizes.places_of(field[i], field) }
}

proof fn award_is_sound(desk: Desk, field: [Prospect], places: [Places], award: Award, place: Int) {
  require is_field_of(desk, field), are_places_of(field, places)
  require every paper: Size {
    award.papers.has(paper) == (paper < places.size and places[paper].may_take(place))
  }

  claim names_every_contender(desk, award, place)
  claim if prizes.is_decided(places, place) { is_final(desk, award, place) }

  prove every ruled: List<Paper>, finishes: List<Finish>, paper: Size {
    if is_outcome(desk, ruled, finishes) {
      if prizes.takes_place(finishes, paper, place) {
        award.papers.has(paper)
      } else {
        not (award.papers.has(paper) and prizes.is_decided(places, place))
      }
    }
  } by {
    outcome_is_possible(desk, field, ruled, finishes)
    if paper < field.size { prizes.places_are_sound(field, finishes, paper, place) }
  }
}

proof fn standing_is_sound(key: AnswerKey, paper: Paper, standing: Standing) {
  require scoring.sum_of(standing.worst) == scoring.worth(key, paper, :worst)
  require scoring.sum_of(standing.best) == scoring.worth(key, paper, :best)

  claim is_borne_out(key, paper, standing)

  prove every ruled: Paper {
    if paper.may_become(ruled) {
      scoring.sum_of(standing.worst)
        <= scoring.worth(key, ruled, :worst)
        <= scoring.sum_of(standing.best)
    }
  } by {
    scoring.rulings_stay_in_range(key, paper, ruled, :worst)
  }
}

proof fn places_are_sound(desk: Desk, field: [Prospect], shown: Places, paper: Size) {
  require is_field_of(desk, field), paper < field.size
  require shown == prizes.places_of(field[paper], field)

  claim holds_every_place(desk, shown, paper)

  prove every ruled: List<Paper>, finishes: List<Finish>, place: Int {
    if is_outcome(desk, ruled, finishes) { fits(shown, finishes, paper, place) }
  } by {
    outcome_is_possible(desk, field, ruled, finishes)
    prizes.places_are_sound(field, finishes, paper, place)
  }
}

proof fn no_doubts_leave_exact_places(desk: Desk, field: [Prospect], places: [Places]) {
  require is_field_of(desk, field), are_places_of(field, places), has_no_doubts(desk)

  claim every each in places { is_exact(each) }

  prove every i in 0..field.size { field[i].worst == field[i].best } by {
    scoring.no_doubts_no_range(desk.key, desk.papers[i].value)
  }
}

// Whether the doubt is worth nothing, or is on a paper that's out of contention.
spec fn is_idle(desk: Desk, field: [Prospect], places: [Places], doubt: Doubt) -> Bool {
  doubt.paper < field.size
    and doubt.paper < places.size
    and (doubt.stake <= 0
      or not prizes.could_change_a_prize(
        field[doubt.paper],
        places[doubt.paper],
        desk.key.puzzle.prizes.size,
      ))
}

proof fn unqueued_changes_no_prize(
  desk: Desk,
  field: [Prospect],
  places: [Places],
  queue: [Doubt],
  others: [Doubt],
  paper: Size,
  square: Square,
) {
  require is_field_of(desk, field), are_places_of(field, places), paper < desk.papers.size
  require lists_every_doubt(desk, queue, others), are_doubts(desk, others)
  require every doubt in others { is_idle(desk, field, places, doubt) }
  require not is_listed(queue, paper, square)

  claim changes_no_prize(desk, paper, square)

  if desk.papers[paper].marks.get(square) is not some(:doubtful) {
    stakes.sure_square_is_worth_nothing(desk.key, desk.papers[paper].value, square)
  }

  prove stakes.is_worth_at_most(desk.key, desk.papers[paper].value, square, 0)
    or not prizes.could_change_a_prize(field[paper], places[paper], desk.key.puzzle.prizes.size)

  prove every a: List<Paper>, b: List<Paper>, in_a: List<Finish>, in_b: List<Finish> {
    if is_outcome(desk, a, in_a)
        and is_outcome(desk, b, in_b)
        and differ_only_at(a, b, paper, square) {
      have_same_winners(in_a, in_b, desk.key.puzzle.prizes.size)
    }
  } by {
    prove every i in 0..field.size { i == paper or in_a[i] == in_b[i] }
    if stakes.is_worth_at_most(desk.key, desk.papers[paper].value, square, 0) {
      prove a[paper].agrees_except(b[paper], square) and b[paper].agrees_except(a[paper], square)

      // Neither ruling is worth more than the other, so the paper finishes the same.
      prove in_a[paper] == in_b[paper]
    } else {
      bystander_changes_no_prize(field, in_a, in_b, paper, desk.key.puzzle.prizes.size)
    }
  }
}

proof fn bystander_changes_no_prize(
  field: [Prospect],
  a: [Finish],
  b: [Finish],
  changed: Size,
  prize_count: Size,
) {
  require prizes.is_possible(a, field), prizes.is_possible(b, field), changed < field.size
  require every i in 0..field.size { i == changed or a[i] == b[i] }
  require not prizes.could_change_a_prize(
    field[changed],
    prizes.places_of(field[changed], field),
    prize_count,
  )

  claim have_same_winners(a, b, prize_count)

  prove every place in 1..prize_count + 1, paper: Size {
    prizes.takes_place(a, paper, place) == prizes.takes_place(b, paper, place)
  } by {
    prizes.others_change_no_prize(field, a, b, changed, prize_count, paper, place)
  }
}
