// The terms that the claims in results.stet use. None of this runs.
part of results

spec fn are_lists_of(puzzle: Puzzle, lists: [PrizeList]) -> Bool {
  lists.size == 1 + puzzle.divisions.size
    and lists[0].division is none
    and lists[0].prizes == puzzle.prizes
    and every i, division in puzzle.divisions {
      lists[i + 1].division == some(division.name) and lists[i + 1].prizes == division.prizes
    }
}

// Every paper competes overall, and in each of its divisions.
spec fn competes(desk: Desk, list: PrizeList, paper: Int) -> Bool {
  0 <= paper < desk.papers.size
    and if list.division is some(name) { desk.papers[paper].divisions.has(name) }
}

// Whether `finishes` is how the list's papers would finish, if rulings turned the desk's papers
// into `ruled`.
spec fn is_outcome(desk: Desk, list: PrizeList, ruled: [Paper], finishes: [Finish?]) -> Bool {
  ruled.size == desk.papers.size
    and finishes.size == desk.papers.size
    and every i in 0..ruled.size {
      desk.papers[i].value.may_become(ruled[i])
        and (finishes[i] is not none) == competes(desk, list, i)
        and if finishes[i] is some(finish) {
          finish.points == scoring.worth(desk.key, ruled[i], :low)
            and finish.seconds == ruled[i].seconds
        }
    }
}

spec fn has_no_doubts(desk: Desk) -> Bool {
  every paper in desk.papers {
    every square: Square { paper.marks.get(square) is not some(:doubtful | :passed) }
  }
}

spec fn has_no_open_doubts(paper: Paper) -> Bool {
  every square: Square { paper.marks.get(square) is not some(:doubtful) }
}

// These terms are about scores and places.

spec fn is_borne_out(key: AnswerKey, paper: Paper, standing: Standing) -> Bool {
  every ruled: Paper {
    if paper.may_become(ruled) and paper.keeps_passes(ruled) {
      scoring.sum_of(standing.low)
        <= scoring.worth(key, ruled, :low)
        <= scoring.sum_of(standing.best)
    }
  }
}

spec fn are_places_borne_out(desk: Desk, list: PrizeList) -> Bool {
  list.places_from_low.size == desk.papers.size and every paper, each in list.places_from_low {
    (each is not none) == competes(desk, list, paper)
      and if each is some(places) { holds_every_place(desk, list, places, paper) }
  }
}

spec fn holds_every_place(desk: Desk, list: PrizeList, places: Places, paper: Int) -> Bool {
  every ruled: List<Paper>, finishes: List<Finish?>, place: Int {
    if is_outcome(desk, list, ruled, finishes) and keep_passes(desk, ruled) {
      fits(places, finishes, paper, place)
    }
  }
}

spec fn keep_passes(desk: Desk, ruled: [Paper]) -> Bool {
  ruled.size == desk.papers.size
    and every i in 0..ruled.size { desk.papers[i].value.keeps_passes(ruled[i]) }
}

spec fn fits(places: Places, finishes: [Finish?], paper: Int, place: Int) -> Bool {
  if prizes.takes_place(finishes, paper, place) {
    places.highest <= place <= places.lowest
  } else {
    place < places.highest_sure or place > places.lowest_sure
  }
}

spec fn is_ranked(desk: Desk, list: PrizeList) -> Bool {
  ranking = list.ranking
  (every paper: Size { ranking.has(paper) == competes(desk, list, paper) })
    and every i in 0..ranking.size, j in 0..i {
      ranking[i] < desk.papers.size
        and ranking[j] < desk.papers.size
        and ranking[j] != ranking[i]
        and is_no_worse(desk.key, desk.papers[ranking[j]].value, desk.papers[ranking[i]].value)
    }
}

spec fn is_no_worse(key: AnswerKey, a: Paper, b: Paper) -> Bool {
  lead = scoring.worth(key, a, :low) - scoring.worth(key, b, :low)
  lead > 0 or (lead == 0 and a.seconds <= b.seconds)
}

// These are about prizes.

spec fn are_awards_borne_out(desk: Desk, list: PrizeList) -> Bool {
  list.awards.size == list.prizes.size and every index, award in list.awards {
    match award.certainty {
      :settled => desk.has_every_paper and is_final(desk, list, award, index + 1)
      :provisional => not desk.has_every_paper and is_final(desk, list, award, index + 1)
      :in_doubt => names_every_contender(desk, list, award, index + 1)
    }
  }
}

// Whether the award names exactly the papers that take this place, in every outcome.
spec fn is_final(desk: Desk, list: PrizeList, award: Award, place: Int) -> Bool {
  every ruled: List<Paper>, finishes: List<Finish?>, paper: Size {
    if is_outcome(desk, list, ruled, finishes) {
      award.papers.has(paper) == prizes.takes_place(finishes, paper, place)
    }
  }
}

spec fn names_every_contender(desk: Desk, list: PrizeList, award: Award, place: Int) -> Bool {
  every ruled: List<Paper>, finishes: List<Finish?>, paper: Size {
    if is_outcome(desk, list, ruled, finishes) and prizes.takes_place(finishes, paper, place) {
      award.papers.has(paper)
    }
  }
}

spec fn names_no_outsider(desk: Desk, list: PrizeList) -> Bool {
  every award in list.awards {
    every paper in award.papers { competes(desk, list, paper) }
  }
}

// Whether each paper that has to beat one that's named for a prize is named for a better prize.
spec fn passes_nobody_over(desk: Desk, list: PrizeList) -> Bool {
  every index, award in list.awards {
    every named in award.papers {
      every other in 0..desk.papers.size {
        if competes(desk, list, other) and floor_beats_best(desk, other, named) {
          is_named_before(list, other, index)
        }
      }
    }
  }
}

spec fn is_named_before(list: PrizeList, paper: Int, prize: Int) -> Bool {
  any index, award in list.awards { index < prize and award.papers.has(paper) }
}

spec fn floor_beats_best(desk: Desk, a: Int, b: Int) -> Bool {
  first = desk.papers.get(a) else return false
  second = desk.papers.get(b) else return false
  lead = scoring.worth(desk.key, first.value, :floor) - scoring.worth(desk.key, second.value, :best)
  lead > 0 or (lead == 0 and first.seconds < second.seconds)
}

spec fn is_certain_in_the_end(desk: Desk, list: PrizeList) -> Bool {
  (if has_no_doubts(desk) {
    every award in list.awards { award.certainty is not :in_doubt }
  })
    and if every paper in desk.papers { has_no_open_doubts(paper.value) } {
      are_exact(list.places_from_low)
    }
}

spec fn are_exact(field: [Places?]) -> Bool {
  every each in field {
    if each is some(places) {
      places.highest == places.highest_sure and places.lowest == places.lowest_sure
    }
  }
}

// Whether the awards are just what the desk's floors and best scores give.
spec fn has_own_awards(desk: Desk, list: PrizeList) -> Bool {
  has_own_places_from_floor(desk, list) and every index, award in list.awards {
    names_who_may_take(list, award, index + 1)
      and (award.certainty is :in_doubt) != prizes.is_decided(list.places_from_floor, index + 1)
  }
}

spec fn has_own_places_from_floor(desk: Desk, list: PrizeList) -> Bool {
  any rivals: List<Prospect?> {
    is_field_in(desk, list, :floor, rivals) and prizes.are_places_of(rivals, list.places_from_floor)
  }
}

spec fn names_who_may_take(list: PrizeList, award: Award, place: Int) -> Bool {
  every paper: Size {
    award.papers.has(paper)
      == (paper < list.places_from_floor.size
        and list.places_from_floor[paper] is some(own)
        and own.may_take(place))
  }
}

// Whether `rivals` is the field without the papers that aren't in the list.
spec fn is_field_in(desk: Desk, list: PrizeList, from: Outlook, rivals: [Prospect?]) -> Bool {
  rivals.size == desk.papers.size and every i in 0..rivals.size {
    (rivals[i] is not none) == competes(desk, list, i)
      and if rivals[i] is some(own) { is_prospect_of(desk.key, desk.papers[i].value, from, own) }
  }
}

spec fn is_field_of(desk: Desk, from: Outlook, field: [Prospect]) -> Bool {
  field.size == desk.papers.size and every i in 0..field.size {
    is_prospect_of(desk.key, desk.papers[i].value, from, field[i])
  }
}

// Whether `own` runs from the paper's score by this outlook to its best.
spec fn is_prospect_of(key: AnswerKey, paper: Paper, from: Outlook, own: Prospect) -> Bool {
  own.bottom.seconds == paper.seconds
    and own.top.seconds == paper.seconds
    and own.top.points == scoring.worth(key, paper, :best)
    and own.bottom.points == scoring.worth(key, paper, from)
}

// These are about the queue, and the other doubts.

spec fn is_queued_for(queue: [Doubt], list: Int, paper: Int, square: Square) -> Bool {
  any doubt in queue {
    doubt.paper == paper and doubt.square == square and any each in doubt.lists { each == list }
  }
}

// Whether two outcomes that differ only in how this square is ruled have the same prize winners.
spec fn changes_no_prize(desk: Desk, list: PrizeList, paper: Int, square: Square) -> Bool {
  every a: List<Paper>, b: List<Paper>, in_a: List<Finish?>, in_b: List<Finish?> {
    if is_outcome(desk, list, a, in_a)
        and is_outcome(desk, list, b, in_b)
        and differ_only_at(a, b, paper, square) {
      have_same_winners(in_a, in_b, list.prizes.size)
    }
  }
}

spec fn differ_only_at(a: [Paper], b: [Paper], paper: Int, square: Square) -> Bool {
  a.size == b.size and every i in 0..a.size {
    if i == paper { a[i].agrees_except(b[i], square) } else { identical(a[i], b[i]) }
  }
}

spec fn have_same_winners(a: [Finish?], b: [Finish?], prize_count: Int) -> Bool {
  every place in 1..prize_count + 1, paper: Size {
    prizes.takes_place(a, paper, place) == prizes.takes_place(b, paper, place)
  }
}

spec fn lists_every_doubt(desk: Desk, queue: [Doubt], others: [Doubt]) -> Bool {
  every paper in 0..desk.papers.size { lists_doubts_of(desk, paper, queue, others) }
}

spec fn lists_doubts_of(desk: Desk, paper: Int, queue: [Doubt], others: [Doubt]) -> Bool {
  0 <= paper < desk.papers.size and every square: Square {
    if desk.papers[paper].marks.get(square) is some(:doubtful | :passed) {
      is_listed(queue, paper, square) or is_listed(others, paper, square)
    }
  }
}

spec fn is_listed(doubts: [Doubt], paper: Int, square: Square) -> Bool {
  any doubt in doubts { doubt.paper == paper and doubt.square == square }
}

spec fn are_doubts(desk: Desk, doubts: [Doubt]) -> Bool {
  every doubt in doubts {
    doubt.paper < desk.papers.size
      and desk.papers[doubt.paper].marks.get(doubt.square) is some(:doubtful | :passed)
      and stakes.is_worth_at_most(
        desk.key,
        desk.papers[doubt.paper].value,
        doubt.square,
        doubt.stake,
      )
  }
}

// Whether the doubt is queued for each list in which its paper has a prize at stake, unless it's
// worth nothing.
spec fn has_lists_at_stake(from_floor: [Prospect], lists: [PrizeList], doubt: Doubt) -> Bool {
  doubt.paper < from_floor.size and every index, list in lists {
    doubt.paper < list.places_from_floor.size
      and (doubt.lists.has(index)
        or doubt.stake <= 0
        or not list.has_prize_at_stake(doubt.paper, from_floor[doubt.paper]))
  }
}
