// What's promised of the results when doubts are passed, and why it holds.
part of results

// Passing doubts changes no prize in any list, and lowers neither end of any range of scores.
pub proof fn passing_is_harmless(
  before: Desk,
  was: Results,
  doubts: List<(Size, Square)>,
  after: Desk,
  now: Results,
) {
  require before.after(:pass(doubts)) succeeds, identical(before.after(:pass(doubts)), after)
  require identical(was, Results.of(before)), identical(now, Results.of(after))

  claim have_same_awards(was.lists, now.lists)
  claim every paper, standing in was.standings {
    scoring.sum_of(standing.low) <= scoring.sum_of(now.standings[paper].low)
      and scoring.sum_of(standing.best) <= scoring.sum_of(now.standings[paper].best)
  }

  passing_keeps_field(before, doubts, after)
  prove every i in 0..was.lists.size { has_same_awards(was.lists[i], now.lists[i]) } by {
    same_field_same_awards(before, was.lists[i], after, now.lists[i])
  }
}

// `b` leaves no doubt open outside the queue, and the desk never refuses it.
pub proof fn passing_takes_the_rest(desk: Desk, results: Results, doubts: List<(Size, Square)>) {
  require identical(results, Results.of(desk)), doubts == results.doubts_to_pass(desk)

  claim are_open(desk.papers, doubts)
  claim every paper: Size, square: Square {
    if paper < desk.papers.size and desk.papers[paper].marks.get(square) is some(:doubtful) {
      is_listed(results.queue, paper, square) or doubts.has((paper, square))
    }
  }
}

// The rest of this file has their own terms and lemmas.

spec fn have_same_awards(a: [PrizeList], b: [PrizeList]) -> Bool {
  a.size == b.size and every i in 0..a.size { has_same_awards(a[i], b[i]) }
}

spec fn has_same_awards(a: PrizeList, b: PrizeList) -> Bool {
  a.awards.size == b.awards.size and every i in 0..a.awards.size {
    a.awards[i].certainty == b.awards[i].certainty and every paper: Size {
      a.awards[i].papers.has(paper) == b.awards[i].papers.has(paper)
    }
  }
}

// Whether the two desks have the same papers, as far as the prizes can tell.
spec fn have_same_field(a: Desk, b: Desk) -> Bool {
  a.papers.size == b.papers.size and every i in 0..a.papers.size {
    a.papers[i].seconds == b.papers[i].seconds
      and a.papers[i].divisions == b.papers[i].divisions
      and scoring.worth(a.key, a.papers[i].value, :floor)
        == scoring.worth(b.key, b.papers[i].value, :floor)
      and scoring.worth(a.key, a.papers[i].value, :best)
        == scoring.worth(b.key, b.papers[i].value, :best)
  }
}

proof fn passing_keeps_field(before: Desk, doubts: [(Size, Square)], after: Desk) {
  require identical(after.key, before.key), are_passed(before.papers, doubts, after.papers)

  claim have_same_field(before, after)
  claim every i in 0..before.papers.size {
    scoring.worth(before.key, before.papers[i].value, :low)
      <= scoring.worth(after.key, after.papers[i].value, :low)
  }

  prove every i in 0..before.papers.size {
    scoring.worth(before.key, before.papers[i].value, :low)
        <= scoring.worth(after.key, after.papers[i].value, :low)
      and scoring.worth(before.key, before.papers[i].value, :floor)
        == scoring.worth(after.key, after.papers[i].value, :floor)
      and scoring.worth(before.key, before.papers[i].value, :best)
        == scoring.worth(after.key, after.papers[i].value, :best)
  } by {
    scoring.passing_never_costs(before.key, before.papers[i].value, after.papers[i].value)
  }
}

proof fn same_field_same_awards(a: Desk, in_a: PrizeList, b: Desk, in_b: PrizeList) {
  require have_same_field(a, b), a.has_every_paper == b.has_every_paper
  require in_a.division == in_b.division, in_a.prizes == in_b.prizes
  require has_own_awards(a, in_a), has_own_awards(b, in_b)
  require are_awards_borne_out(a, in_a), are_awards_borne_out(b, in_b)

  claim has_same_awards(in_a, in_b)

  prove every of_a: List<Prospect?>, of_b: List<Prospect?> {
    if is_field_in(a, in_a, :floor, of_a) and is_field_in(b, in_b, :floor, of_b) { of_a == of_b }
  }

  prove in_a.places_from_floor == in_b.places_from_floor
}
