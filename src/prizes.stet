// Who wins each prize, when some scores are only known to lie in a range.

pub data Finish { points: Int, seconds: u32 }

// More points win, and then the earlier paper.
pub fn Finish.beats(self, other: Finish) -> Bool {
  claim result == is_ahead(self, other)

  @points > other.points or (@points == other.points and @seconds < other.seconds)
}

// The range in which a paper could finish. Its top is the paper's best score, and its bottom is the
// low score or the floor, as the caller chooses (see Outlook).
pub data Prospect { bottom: Finish, top: Finish }

pub fn Prospect.has_range(self) -> Bool { @top.beats(@bottom) }

// The places that a paper could take. Papers that tie share all the places that they cover.
pub data Places {
  highest: Int,
  lowest: Int,
  // It takes these wherever each paper finishes in its range. There may be no such places.
  highest_sure: Int,
  lowest_sure: Int,
}

pub fn Places.may_take(self, place: Int) -> Bool { @highest <= place <= @lowest }

pub fn Places.must_take(self, place: Int) -> Bool { @highest_sure <= place <= @lowest_sure }

// `field` has each paper on the desk, including this one, or none for a paper that isn't competing.
pub fn places_of(own: Prospect, field: [Prospect?]) -> Places {
  // A paper's top may beat its own bottom, which mustn't count as a rival.
  itself = Int(own.has_range())

  Places {
    highest: 1 + field.count(each => each is some(other) and other.bottom.beats(own.top)),
    lowest: field.count(each => each is some(other) and not own.bottom.beats(other.top)),
    highest_sure: 1
      + field.count(each => each is some(other) and other.top.beats(own.bottom))
      - itself,
    lowest_sure: field.count(each => each is some(other) and not own.top.beats(other.bottom))
      + itself,
  }
}

// Returns each paper's `places_of`, without comparing every paper with every other.
pub fn places_in(field: [Prospect?]) -> List<Places?> {
  claim are_places_of(field, result)

  bottoms = best_first(field.filter_map(each => each?.bottom))
  tops = best_first(field.filter_map(each => each?.top))
  prove are_finishes_of(field, bottoms, tops)
  field.map(each => places_among(try each, bottoms, tops))
}

fn places_among(own: Prospect, bottoms: [Finish], tops: [Finish]) -> Places {
  proved require is_best_first(bottoms), is_best_first(tops)

  claim every field: List<Prospect?> {
    if are_finishes_of(field, bottoms, tops) { result == places_of(own, field) }
  } by {
    counts_agree(field, bottoms, tops, own.bottom)
    counts_agree(field, bottoms, tops, own.top)
  }

  itself = Int(own.has_range())
  Places {
    highest: 1 + count_ahead(bottoms, own.top),
    lowest: count_level_or_ahead(tops, own.bottom),
    highest_sure: 1 + count_ahead(tops, own.bottom) - itself,
    lowest_sure: count_level_or_ahead(bottoms, own.top) + itself,
  }
}

fn best_first(take finishes: List<Finish>) -> List<Finish> {
  claim is_best_first(result) and is_permutation(result, old finishes)

  finishes.sort_with((a, b) => a.beats(b))
  finishes
}

fn count_ahead(sorted: [Finish], own: Finish) -> Int {
  proved require is_best_first(sorted)

  claim result == sorted.count(other => is_ahead(other, own))

  sorted.partition_point(other => other.beats(own))
}

fn count_level_or_ahead(sorted: [Finish], own: Finish) -> Int {
  proved require is_best_first(sorted)

  claim result == sorted.count(other => not is_ahead(own, other))

  sorted.partition_point(other => not own.beats(other))
}

// Whether no ruling could change who takes this place.
pub fn is_decided(field: [Places?], place: Int) -> Bool {
  field.all(
    each => not (each is some(places) and places.may_take(place) and not places.must_take(place))
  )
}

// Whether a ruling on this paper could move it past a rival, into a prize or out of one.
pub fn could_change_a_prize(own: Prospect, places: Places, prize_count: Size) -> Bool {
  own.has_range() and places.highest < places.lowest and places.highest <= prize_count
}

// The rest of this file shows that those answers hold however the doubts are ruled.

// The order of the contest. Claims use this and not `beats`, so that a slip there can't change
// them.
pub spec fn is_ahead(a: Finish, b: Finish) -> Bool {
  if a.points == b.points { b.seconds > a.seconds } else { b.points < a.points }
}

spec fn is_best_first(finishes: [Finish]) -> Bool {
  every i in 0..finishes.size, j in 0..i { not is_ahead(finishes[i], finishes[j]) }
}

spec fn are_finishes_of(field: [Prospect?], bottoms: [Finish], tops: [Finish]) -> Bool {
  is_permutation(bottoms, field.filter_map(each => each?.bottom))
    and is_permutation(tops, field.filter_map(each => each?.top))
}

proof fn counts_agree(field: [Prospect?], bottoms: [Finish], tops: [Finish], own: Finish) {
  require are_finishes_of(field, bottoms, tops)

  claim bottoms.count(other => is_ahead(other, own))
    == field.count(each => each is some(other) and other.bottom.beats(own))
  claim tops.count(other => is_ahead(other, own))
    == field.count(each => each is some(other) and other.top.beats(own))
  claim bottoms.count(other => not is_ahead(own, other))
    == field.count(each => each is some(other) and not own.beats(other.bottom))
  claim tops.count(other => not is_ahead(own, other))
    == field.count(each => each is some(other) and not own.beats(other.top))

  if not field.is_empty() {
    rest = field[..field.size - 1]
    counts_agree(
      rest,
      rest.filter_map(each => each?.bottom),
      rest.filter_map(each => each?.top),
      own,
    )
  }
}

pub spec fn are_places_of(field: [Prospect?], places: [Places?]) -> Bool {
  places.size == field.size and every i in 0..field.size {
    if field[i] is some(own) { places[i] == some(places_of(own, field)) } else { places[i] is none }
  }
}

// Whether a paper wins or shares a place, once every score is known. A paper that isn't competing
// has no finish, so it takes no place and keeps nobody out of one.
pub spec fn takes_place(finishes: [Finish?], paper: Int, place: Int) -> Bool {
  0 <= paper < finishes.size
    and finishes[paper] is some(own)
    and finishes.count(each => each is some(other) and is_ahead(other, own)) < place
    and place <= finishes.count(each => each is some(other) and not is_ahead(own, other))
}

pub spec fn is_possible(finishes: [Finish?], field: [Prospect?]) -> Bool {
  finishes.size == field.size and every i in 0..field.size {
    if field[i] is some(own) {
      finishes[i] is some(finish)
        and not is_ahead(own.bottom, finish)
        and not is_ahead(finish, own.top)
    } else {
      finishes[i] is none
    }
  }
}

// Nobody loses a place to a paper that did worse, and papers that did equally well are treated
// alike.
pub proof fn places_go_by_merit(finishes: [Finish?], a: Size, b: Size, a_place: Int, b_place: Int) {
  require takes_place(finishes, a, a_place), takes_place(finishes, b, b_place)

  claim finishes[a] is some(of_a)
    and finishes[b] is some(of_b)
    and if of_a.points > of_b.points { a_place < b_place }
  claim finishes[a] is some(of_a)
    and finishes[b] is some(of_b)
    and if of_a.points == of_b.points and of_a.seconds < of_b.seconds { a_place < b_place }

  claim if finishes[a] == finishes[b] { takes_place(finishes, b, a_place) }
}

pub proof fn places_are_sound(
  field: [Prospect?],
  finishes: [Finish?],
  paper: Size,
  own: Prospect,
  place: Int,
) {
  require is_possible(finishes, field), paper < field.size, field[paper] == some(own)

  claim if takes_place(finishes, paper, place) { places_of(own, field).may_take(place) }
  claim if places_of(own, field).must_take(place) { takes_place(finishes, paper, place) }
}

// A paper that's sure to beat another can take a place above any that the other can.
pub proof fn better_reaches_higher(
  field: [Prospect?],
  paper: Size,
  better: Prospect,
  worse: Prospect,
) {
  require paper < field.size, field[paper] == some(better), better.bottom.beats(worse.top)
  require every each in field {
    if each is some(own) { not own.bottom.beats(own.top) }
  }

  claim places_of(better, field).highest < places_of(worse, field).highest
  claim places_of(better, field).highest <= places_of(better, field).lowest
}

pub spec fn is_bystander(field: [Prospect?], paper: Int, prize_count: Size) -> Bool {
  0 <= paper < field.size
    and if field[paper] is some(own) {
      not could_change_a_prize(own, places_of(own, field), prize_count)
    }
}

// If a paper is said not to affect the prizes, then two outcomes that differ only in that paper
// give each prize to the same people.
pub proof fn others_change_no_prize(
  field: [Prospect?],
  a: [Finish?],
  b: [Finish?],
  changed: Size,
  prize_count: Size,
  paper: Size,
  place: Int,
) {
  require is_possible(a, field), is_possible(b, field), is_bystander(field, changed, prize_count)
  require every i in 0..field.size { i == changed or a[i] == b[i] }
  require place <= prize_count

  claim takes_place(a, paper, place) == takes_place(b, paper, place)

  if paper >= field.size { return }
  own = field[changed] else return
  in_a = a[paper] else return
  in_b = b[paper] else return

  if not own.has_range() {
    // Its score is already known, so the two outcomes are the same.
    prove a[changed] == b[changed]
  } else if places_of(own, field).highest <= prize_count {
    // Every other paper is sure to be above the changed one, or sure to be below it.
    prove every i in 0..field.size {
      if i != changed and field[i] is some(other) {
        other.bottom.beats(own.top) or own.bottom.beats(other.top)
      }
    }

    same_rivals_same_place(a, b, paper, place)
  } else if in_a.beats(own.top) {
    // This paper is out of the changed one's reach.
    same_rivals_same_place(a, b, paper, place)
  } else {
    // The papers that are sure to beat the changed one take all of the prizes.
    prove a.count(each => each is some(other) and is_ahead(other, in_a)) >= prize_count
    prove b.count(each => each is some(other) and is_ahead(other, in_b)) >= prize_count
  }
}

spec fn is_ahead_of(finishes: [Finish?], a: Int, b: Int) -> Bool {
  finishes.get(a) is some(some(of_a))
    and finishes.get(b) is some(some(of_b))
    and is_ahead(of_a, of_b)
}

proof fn same_rivals_same_place(a: [Finish?], b: [Finish?], paper: Size, place: Int) {
  require a.size == b.size, paper < a.size
  require every i in 0..a.size {
    (a[i] is none) == (b[i] is none)
      and is_ahead_of(a, i, paper) == is_ahead_of(b, i, paper)
      and is_ahead_of(a, paper, i) == is_ahead_of(b, paper, i)
  }

  claim takes_place(a, paper, place) == takes_place(b, paper, place)
}
