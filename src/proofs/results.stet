// Why the results hold however the open doubts are ruled.
part of results

spec fn is_field_of(desk: Desk, field: [Prospect]) -> Bool {
  field.size == desk.papers.size and every i in 0..field.size {
    field[i].worst.points == scoring.worth(desk.key, desk.papers[i].value, :worst)
      and field[i].best.points == scoring.worth(desk.key, desk.papers[i].value, :best)
      and field[i].worst.seconds == desk.papers[i].seconds
      and field[i].best.seconds == desk.papers[i].seconds
  }
}

proof fn outcome_is_possible(desk: Desk, field: [Prospect], ruled: [Paper], finishes: [Finish]) {
  require is_field_of(desk, field), is_outcome(desk, ruled, finishes)

  claim prizes.is_possible(finishes, field)

  prove every i in 0..field.size {
    field[i].worst.points <= finishes[i].points <= field[i].best.points
  } by {
    scoring.rulings_stay_in_range(desk.key, desk.papers[i].value, ruled[i], :worst)
  }
}

spec fn are_places_of(field: [Prospect], places: [Places]) -> Bool {
  places.size == field.size
    and every i in 0..field.size { places[i] == prizes.places_of(field[i], field) }
}

proof fn award_is_sound(desk: Desk, field: [Prospect], places: [Places], award: Award, place: Int) {
  require is_field_of(desk, field), are_places_of(field, places)
  require every paper: Size {
    award.papers.has(paper) == (paper < places.size and places[paper].may_take(place))
  }

  claim names_every_contender(desk, award, place)
  claim if prizes.is_decided(places, place) { is_final(desk, award, place) }

  prove every ruled: List<Paper>, finishes: List<Finish>, paper: Size {
    if is_outcome(desk, ruled, finishes) {
      if prizes.takes_place(finishes, paper, place) {
        award.papers.has(paper)
      } else {
        not (award.papers.has(paper) and prizes.is_decided(places, place))
      }
    }
  } by {
    outcome_is_possible(desk, field, ruled, finishes)
    if paper < field.size { prizes.places_are_sound(field, finishes, paper, place) }
  }
}

proof fn standing_is_sound(desk: Desk, field: [Prospect], standing: Standing, paper: Size) {
  require is_field_of(desk, field), paper < field.size
  require standing.places == prizes.places_of(field[paper], field)
  require scoring.sum_of(standing.worst) == field[paper].worst.points
  require scoring.sum_of(standing.best) == field[paper].best.points

  claim is_borne_out(desk, standing, paper)

  prove every ruled: List<Paper>, finishes: List<Finish>, place: Int {
    if is_outcome(desk, ruled, finishes) { fits(standing, finishes, paper, place) }
  } by {
    outcome_is_possible(desk, field, ruled, finishes)
    prizes.places_are_sound(field, finishes, paper, place)
  }
}

proof fn no_doubts_leave_exact_places(desk: Desk, field: [Prospect], places: [Places]) {
  require is_field_of(desk, field), are_places_of(field, places), has_no_doubts(desk)

  claim every each in places { is_exact(each) }

  prove every i in 0..field.size { field[i].worst == field[i].best } by {
    scoring.no_doubts_no_range(desk.key, desk.papers[i].value)
  }
}
