// Why the results hold however the doubts are ruled.
part of results

proof fn outcome_is_possible(
  desk: Desk,
  list: PrizeList,
  from: Outlook,
  rivals: [Prospect?],
  ruled: [Paper],
  finishes: [Finish?],
) {
  require is_field_in(desk, list, from, rivals), is_outcome(desk, list, ruled, finishes)
  require from is :floor or (from is :low and keep_passes(desk, ruled))

  claim prizes.is_possible(finishes, rivals)

  prove every i in 0..rivals.size {
    if rivals[i] is some(own) and finishes[i] is some(finish) {
      own.bottom.points <= finish.points <= own.top.points
    }
  } by {
    if from is :floor {
      scoring.rulings_stay_in_range(desk.key, desk.papers[i].value, ruled[i], :low)
    } else {
      scoring.open_rulings_stay_in_range(desk.key, desk.papers[i].value, ruled[i])
    }
  }
}

proof fn award_is_sound(
  desk: Desk,
  list: PrizeList,
  rivals: [Prospect?],
  award: Award,
  place: Int,
) {
  require is_field_in(desk, list, :floor, rivals),
    prizes.are_places_of(rivals, list.places_from_floor)
  require names_who_may_take(list, award, place)

  claim names_every_contender(desk, list, award, place)
  claim if prizes.is_decided(list.places_from_floor, place) { is_final(desk, list, award, place) }

  prove every ruled: List<Paper>, finishes: List<Finish?>, paper: Size {
    if is_outcome(desk, list, ruled, finishes) {
      if prizes.takes_place(finishes, paper, place) {
        award.papers.has(paper)
      } else {
        not (award.papers.has(paper) and prizes.is_decided(list.places_from_floor, place))
      }
    }
  } by {
    outcome_is_possible(desk, list, :floor, rivals, ruled, finishes)
    if paper < rivals.size and rivals[paper] is some(own) {
      prizes.places_are_sound(rivals, finishes, paper, own, place)
    }
  }
}

proof fn awards_go_by_merit(desk: Desk, list: PrizeList, rivals: [Prospect?]) {
  require is_field_in(desk, list, :floor, rivals),
    prizes.are_places_of(rivals, list.places_from_floor)
  require every index, award in list.awards { names_who_may_take(list, award, index + 1) }

  claim passes_nobody_over(desk, list)

  prove every i in 0..rivals.size {
    if rivals[i] is some(own) { not own.bottom.beats(own.top) }
  } by {
    scoring.rulings_stay_in_range(desk.key, desk.papers[i].value, desk.papers[i].value, :low)
  }

  prove every index in 0..list.awards.size, named in 0..rivals.size, other in 0..rivals.size {
    if list.awards[index].papers.has(named)
        and competes(desk, list, other)
        and floor_beats_best(desk, other, named) {
      is_named_before(list, other, index)
    }
  } by {
    if rivals[other] is some(better) and rivals[named] is some(worse) {
      prizes.better_reaches_higher(rivals, other, better, worse)
      highest = prizes.places_of(better, rivals).highest
      prove list.awards[highest - 1].papers.has(other)
    }
  }
}

proof fn places_are_sound(desk: Desk, list: PrizeList, rivals: [Prospect?]) {
  require is_field_in(desk, list, :low, rivals), prizes.are_places_of(rivals, list.places_from_low)

  claim are_places_borne_out(desk, list)
  claim if every paper in desk.papers { has_no_open_doubts(paper.value) } {
    are_exact(list.places_from_low)
  }

  prove every paper, each in rivals {
    if each is some(own) {
      holds_every_place(desk, list, prizes.places_of(own, rivals), paper)
    }
  } by {
    if each is some(own) { paper_is_placed(desk, list, rivals, paper, own) }
  }

  if every paper in desk.papers { has_no_open_doubts(paper.value) } {
    prove every i in 0..rivals.size {
      if rivals[i] is some(own) { own.bottom == own.top }
    } by {
      scoring.no_open_doubts_no_range(desk.key, desk.papers[i].value)
    }
  }
}

proof fn no_doubts_exact_places(desk: Desk, list: PrizeList, rivals: [Prospect?]) {
  require is_field_in(desk, list, :floor, rivals),
    prizes.are_places_of(rivals, list.places_from_floor)

  claim if has_no_doubts(desk) { are_exact(list.places_from_floor) }

  if has_no_doubts(desk) {
    prove every i in 0..rivals.size {
      if rivals[i] is some(own) { own.bottom == own.top }
    } by {
      scoring.no_open_doubts_no_range(desk.key, desk.papers[i].value)
      scoring.floor_is_low_without_passes(desk.key, desk.papers[i].value)
    }
  }
}

proof fn paper_is_placed(
  desk: Desk,
  list: PrizeList,
  rivals: [Prospect?],
  paper: Size,
  own: Prospect,
) {
  require is_field_in(desk, list, :low, rivals), paper < rivals.size, rivals[paper] == some(own)

  claim holds_every_place(desk, list, prizes.places_of(own, rivals), paper)

  prove every ruled: List<Paper>, finishes: List<Finish?>, place: Int {
    if is_outcome(desk, list, ruled, finishes) and keep_passes(desk, ruled) {
      fits(prizes.places_of(own, rivals), finishes, paper, place)
    }
  } by {
    outcome_is_possible(desk, list, :low, rivals, ruled, finishes)
    prizes.places_are_sound(rivals, finishes, paper, own, place)
  }
}

proof fn unqueued_changes_no_prize(
  desk: Desk,
  from_floor: [Prospect],
  lists: [PrizeList],
  queue: [Doubt],
  others: [Doubt],
  index: Size,
  paper: Size,
  square: Square,
) {
  require index < lists.size, paper < desk.papers.size
  require is_field_of(desk, :floor, from_floor), has_own_places_from_floor(desk, lists[index])
  require lists_every_doubt(desk, queue, others), are_doubts(desk, queue), are_doubts(desk, others)
  require every doubt in queue { has_lists_at_stake(from_floor, lists, doubt) }
  require every doubt in others {
    has_lists_at_stake(from_floor, lists, doubt) and doubt.lists.is_empty()
  }

  require not is_queued_for(queue, index, paper, square)

  claim changes_no_prize(desk, lists[index], paper, square)

  list = lists[index]
  if desk.papers[paper].marks.get(square) is not some(:doubtful | :passed) {
    stakes.sure_square_is_worth_nothing(desk.key, desk.papers[paper].value, square)
  }

  prove stakes.is_worth_at_most(desk.key, desk.papers[paper].value, square, 0)
    or not list.has_prize_at_stake(paper, from_floor[paper])

  prove every rivals: List<Prospect?> {
    if is_field_in(desk, list, :floor, rivals)
        and prizes.are_places_of(rivals, list.places_from_floor) {
      changes_no_prize(desk, list, paper, square)
    }
  } by {
    idle_changes_no_prize(desk, list, rivals, paper, square)
  }
}

proof fn idle_changes_no_prize(
  desk: Desk,
  list: PrizeList,
  rivals: [Prospect?],
  paper: Size,
  square: Square,
) {
  require is_field_in(desk, list, :floor, rivals), paper < desk.papers.size
  require stakes.is_worth_at_most(desk.key, desk.papers[paper].value, square, 0)
    or prizes.is_bystander(rivals, paper, list.prizes.size)

  claim changes_no_prize(desk, list, paper, square)

  prove every a: List<Paper>, b: List<Paper>, in_a: List<Finish?>, in_b: List<Finish?> {
    if is_outcome(desk, list, a, in_a)
        and is_outcome(desk, list, b, in_b)
        and differ_only_at(a, b, paper, square) {
      have_same_winners(in_a, in_b, list.prizes.size)
    }
  } by {
    prove every i in 0..rivals.size { i == paper or in_a[i] == in_b[i] }
    if stakes.is_worth_at_most(desk.key, desk.papers[paper].value, square, 0) {
      prove a[paper].agrees_except(b[paper], square) and b[paper].agrees_except(a[paper], square)

      // Neither ruling is worth more than the other, so the paper finishes the same.
      prove in_a[paper] == in_b[paper]
    } else {
      // Both outcomes are within the ranges by which the paper was found to be out of contention.
      outcome_is_possible(desk, list, :floor, rivals, a, in_a)
      outcome_is_possible(desk, list, :floor, rivals, b, in_b)
      bystander_changes_no_prize(rivals, in_a, in_b, paper, list.prizes.size)
    }
  }
}

proof fn bystander_changes_no_prize(
  field: [Prospect?],
  a: [Finish?],
  b: [Finish?],
  changed: Size,
  prize_count: Size,
) {
  require prizes.is_possible(a, field), prizes.is_possible(b, field)
  require every i in 0..field.size { i == changed or a[i] == b[i] }
  require prizes.is_bystander(field, changed, prize_count)

  claim have_same_winners(a, b, prize_count)

  prove every place in 1..prize_count + 1, paper: Size {
    prizes.takes_place(a, paper, place) == prizes.takes_place(b, paper, place)
  } by {
    prizes.others_change_no_prize(field, a, b, changed, prize_count, paper, place)
  }
}
