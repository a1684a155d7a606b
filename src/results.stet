// All that follows from a desk: the standings, the prizes and the queue of doubts.
//
// `Results.of` says what's promised of them, and then works them out with the functions below it.
// Of the other parts, terms.stet defines the words of those claims, lemmas.stet says why they hold,
// and passing.stet has what's promised when doubts are passed.
part results/lemmas, results/passing, results/terms

import ./answers { WrongAnswer }
import ./desk { Desk, are_open, are_passed }
import ./grid { Square }
import ./paper { Outlook, Paper }
import ./prizes { Finish, Places, Prospect }
import ./puzzle { Puzzle, overall_name }
import ./scoring { AnswerKey, Score }
import ./stakes

// Papers are named by their positions on the desk.
pub data Results {
  // One for each paper.
  standings: List<Standing>,
  // Overall, and then each division in the puzzle's order.
  lists: List<PrizeList>,
  // The doubts that could change a prize in any list, passed or not, the most pressing first.
  queue: List<Doubt>,
  other_doubts: List<Doubt>,
  wrong_answers: List<WrongAnswer>,
}

pub fn Results.overall(self) -> read PrizeList { @lists[0] }

// Returns the paper and square of each doubt that's neither in the queue nor passed already.
pub fn Results.doubts_to_pass(self, desk: Desk) -> List<(Size, Square)> {
  @other_doubts
    .filter(doubt => desk.papers[doubt.paper].value.has_open_doubt(doubt.square))
    .map(doubt => (doubt.paper, doubt.square))
}

pub data Standing { low: Score, best: Score }

// Some prizes, and how the papers stand in the contest for them.
pub data PrizeList {
  // It's none for the overall list, which every paper is in.
  division: Text?,
  prizes: List<Text>,
  // One for each prize.
  awards: List<Award>,
  // The places that each paper on the desk could take, if every paper finishes between its low
  // score and its best. They're none for a paper that isn't in this list.
  places_from_low: List<Places?>,
  // The same, if each could fall to its floor. The awards and the queue follow from these.
  places_from_floor: List<Places?>,
  // The list's own papers, best first by low score and then by time.
  ranking: List<Size>,
}

pub fn PrizeList.name(self) -> Str { @division else overall_name }

// Returns the places that the screens and slips show for a paper.
pub fn PrizeList.places_of(self, paper: Size) -> Places {
  @places_from_low[paper] else panic("the paper is in this list")
}

pub table Certainty | title: Str {
  settled           | "settled"
  // No doubt could change it, but a paper that hasn't been marked could.
  provisional       | "provisional"
  in_doubt          | "in doubt"
}

// `papers` are the winners, or all who could win if it's in doubt.
pub data Award { certainty: Certainty, papers: List<Size> }

pub data Doubt {
  paper: Size,
  square: Square,
  // The most points that the ruling could be worth.
  stake: Int,
  // The positions of the lists that it's queued for, in order.
  lists: List<Size>,
}

pub fn Results.of(desk: Desk) -> Results {
  // Every paper is scored by the answers that are accepted now.
  claim result.standings.size == desk.papers.size
  claim every index, standing in result.standings {
    standing.low.total() == scoring.worth(desk.key, desk.papers[index].value, :low)
      and standing.best.total() == scoring.worth(desk.key, desk.papers[index].value, :best)
  }

  // Its words, its letter errors and each part of its score are right too.
  claim every index, standing in result.standings {
    scoring.is_account_of(standing.low, desk.key, desk.papers[index].value, :low)
      and scoring.is_account_of(standing.best, desk.key, desk.papers[index].value, :best)
  }

  // The lists are the puzzle's, each with its own prizes.
  claim are_lists_of(desk.key.puzzle, result.lists)

  // A paper with no open doubts has a single score.
  claim every index, standing in result.standings {
    if has_no_open_doubts(desk.papers[index].value) {
      standing.low.total() == standing.best.total()
    }
  }

  // However the open doubts are ruled, a paper's score and places are within what's shown.
  claim every index, standing in result.standings {
    is_borne_out(desk.key, desk.papers[index].value, standing)
  }

  claim every list in result.lists { are_places_borne_out(desk, list) }

  // A list's standings have each of its papers once, by low score and then by time.
  claim every list in result.lists { is_ranked(desk, list) }

  // A settled or provisional prize has the same winners however the doubts are ruled, passed ones
  // too, and one that's in doubt names all who could win it.
  claim every list in result.lists { are_awards_borne_out(desk, list) }

  // A division's prize never names a paper that isn't in it, even as one that could win.
  claim every list in result.lists { names_no_outsider(desk, list) }

  // No paper is passed over for one whose best score is worse than its floor.
  claim every list in result.lists { passes_nobody_over(desk, list) }

  // Once every doubt is ruled, no prize is held up. Once none is open, each paper's places are
  // known.
  claim every list in result.lists { is_certain_in_the_end(desk, list) }

  // The awards follow from each paper's floor and best alone, which passing leaves as they are.
  claim every list in result.lists { has_own_awards(desk, list) }

  // Every doubt that could change a prize is in the queue, for each list that has such a prize.
  claim every index, list in result.lists {
    every paper in 0..desk.papers.size, square: Square {
      is_queued_for(result.queue, index, paper, square)
        or changes_no_prize(desk, list, paper, square)
    }
  }

  // The queue and the rest have every doubt and nothing else, and no ruling exceeds its stake.
  claim lists_every_doubt(desk, result.queue, result.other_doubts)
  claim are_doubts(desk, result.queue) and are_doubts(desk, result.other_doubts)

  low = desk.papers.map(paper => desk.key.score(paper.value, :low))
  best = desk.papers.map(paper => desk.key.score(paper.value, :best))
  from_low = List.filled_by(
    desk.papers.size,
    index => prospect_from_low(low[index], best[index], desk.papers[index].seconds),
  )
  from_floor = List.filled_by(
    desk.papers.size,
    index => prospect_from_floor(desk.key, desk.papers[index].value, from_low[index]),
  )
  puzzle = desk.key.puzzle
  lists = [prize_list(desk, from_low, from_floor, none, puzzle.prizes)] + puzzle.divisions.map(
    division => prize_list(desk, from_low, from_floor, division.name, division.prizes)
  )
  (queue, other_doubts) = sort_doubts(desk, from_floor, lists)
  standings =
    List.filled_by(desk.papers.size, index => Standing { low: low[index], best: best[index] })

  prove every index in 0..desk.papers.size {
    if has_no_open_doubts(desk.papers[index].value) {
      from_low[index].bottom == from_low[index].top
    }
  } by {
    scoring.no_open_doubts_no_range(desk.key, desk.papers[index].value)
  }

  prove every list in 0..lists.size, paper in 0..desk.papers.size, square: Square {
    if not is_queued_for(queue, list, paper, square) {
      changes_no_prize(desk, lists[list], paper, square)
    }
  } by {
    unqueued_changes_no_prize(desk, from_floor, lists, queue, other_doubts, list, paper, square)
  }

  Results { standings, lists, queue, other_doubts, wrong_answers: answers.wrong_answers(desk) }
}

fn prospect_from_low(low: Score, best: Score, seconds: u32) -> Prospect {
  Prospect {
    bottom: Finish { points: low.total(), seconds },
    top: Finish { points: best.total(), seconds },
  }
}

// Returns how the paper could finish if its passed doubts were ruled on too.
fn prospect_from_floor(key: AnswerKey, paper: Paper, from_low: Prospect) -> Prospect {
  claim if is_prospect_of(key, paper, :low, from_low) {
    is_prospect_of(key, paper, :floor, result)
  } by {
    scoring.floor_is_low_without_passes(key, paper)
  }

  if not paper.marks.any((_, mark) => mark is :passed) { return from_low }
  Prospect {
    ..from_low,
    bottom: Finish { ..from_low.bottom, points: key.score(paper, :floor).total() },
  }
}

fn prize_list(
  desk: Desk,
  from_low: [Prospect],
  from_floor: [Prospect],
  take division: Text?,
  names: [Text],
) -> PrizeList {
  proved require is_field_of(desk, :low, from_low), is_field_of(desk, :floor, from_floor)

  claim result.division == old division and result.prizes == names and has_own_awards(desk, result)
  claim are_places_borne_out(desk, result) and is_ranked(desk, result)
  claim are_awards_borne_out(desk, result) and names_no_outsider(desk, result)
  claim passes_nobody_over(desk, result)
  claim is_certain_in_the_end(desk, result)

  rivals_from_low = in_division(desk, from_low, division)
  rivals_from_floor = in_division(desk, from_floor, division)
  places_from_low = prizes.places_in(rivals_from_low)
  places_from_floor = if rivals_from_floor == rivals_from_low {
    places_from_low
  } else {
    prizes.places_in(rivals_from_floor)
  }

  awards = List.filled_by(
    names.size,
    index => award_for(places_from_floor, index + 1, desk.has_every_paper),
  )
  ranking = positions(from_floor.size)
    .filter(paper => rivals_from_floor[paper] is not none)
    .sorted_by(paper => (-from_low[paper].bottom.points, from_low[paper].bottom.seconds))

  list = PrizeList { division, prizes: names, awards, places_from_low, places_from_floor, ranking }
  prove every index, award in list.awards {
    names_every_contender(desk, list, award, index + 1)
      and (award.certainty is :in_doubt or is_final(desk, list, award, index + 1))
  } by {
    award_is_sound(desk, list, rivals_from_floor, award, index + 1)
  }

  proof places_are_sound(desk, list, rivals_from_low)
  proof no_doubts_exact_places(desk, list, rivals_from_floor)
  proof awards_go_by_merit(desk, list, rivals_from_floor)
  list
}

fn in_division(desk: Desk, field: [Prospect], division: Text?) -> List<Prospect?> {
  List.filled_by(field.size, paper => {
    if division is some(name) and not desk.papers[paper].divisions.has(name) {
      none
    } else {
      some(field[paper])
    }
  })
}

fn award_for(field: [Places?], place: Int, has_every_paper: Bool) -> Award {
  certainty: Certainty = if not prizes.is_decided(field, place) {
    :in_doubt
  } else if has_every_paper {
    :settled
  } else {
    :provisional
  }

  Award {
    certainty,
    papers: positions(field.size)
      .filter(paper => field[paper] is some(own) and own.may_take(place)),
  }
}

// Returns the doubts that could change a prize, and the rest.
fn sort_doubts(
  desk: Desk,
  from_floor: [Prospect],
  lists: [PrizeList],
) -> (List<Doubt>, List<Doubt>) {
  proved require from_floor.size == desk.papers.size

  claim are_doubts(desk, result.0) and are_doubts(desk, result.1)
  claim lists_every_doubt(desk, result.0, result.1)
  claim every doubt in result.0 { has_lists_at_stake(from_floor, lists, doubt) }
  claim every doubt in result.1 {
    has_lists_at_stake(from_floor, lists, doubt) and doubt.lists.is_empty()
  }

  var queue = List<Doubt>(), others = List<Doubt>()
  for index, paper in desk.papers {
    invariant are_doubts(desk, queue) and are_doubts(desk, others)

    at_stake =
      positions(lists.size).filter(list => lists[list].has_prize_at_stake(index, from_floor[index]))
    squares = paper.value.doubts()
    for at, square in squares {
      invariant every i in 0..index { lists_doubts_of(desk, i, queue, others) }
      invariant every i in 0..at {
        is_listed(queue, index, squares[i]) or is_listed(others, index, squares[i])
      }

      stake = stakes.stake(desk.key, paper.value, square)
      doubt = Doubt { paper: index, square, stake, lists: if stake > 0 { at_stake } else { [] } }
      if doubt.lists.is_empty() { others.push(doubt) } else { queue.push(doubt) }
    }
  }

  queue.sort_by(doubt => queue_order(lists, doubt))
  (queue, others)
}

// An overall prize comes before any division's. Then comes the highest prize at stake, and then the
// largest stake.
fn queue_order(lists: [PrizeList], doubt: Doubt) -> (Bool, Int, Int) {
  is_overall = doubt.lists[0] == 0
  deciding = if is_overall { doubt.lists[..1] } else { doubt.lists[..] }
  highest = deciding.filter_map(list => lists[list].places_from_floor[doubt.paper]?.highest).min()
  (not is_overall, highest else panic("it's queued for some list"), -doubt.stake)
}

// Whether a ruling on this paper could change one of the list's prizes.
fn PrizeList.has_prize_at_stake(self, paper: Size, own: Prospect) -> Bool {
  @places_from_floor[paper] is some(places)
    and prizes.could_change_a_prize(own, places, @prizes.size)
}

fn positions(count: Size) -> List<Size> {
  claim result.size == count and every index, position in result { position == index }

  List.filled_by(count, index => Size(index))
}
