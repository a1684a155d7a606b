// Who wins each prize, when some scores are only known to lie in a range.

pub data Finish { points: Int, seconds: u32 }

// More points win, and then the earlier paper.
pub fn Finish.beats(self, other: Finish) -> Bool {
  claim result == is_ahead(self, other)

  @points > other.points or (@points == other.points and @seconds < other.seconds)
}

// How a paper finishes if all of its doubts go against it, and if they all go its way.
pub data Prospect { worst: Finish, best: Finish }

pub fn Prospect.is_open(self) -> Bool { @best.beats(@worst) }

// The places that a paper could take. Papers that tie share all the places that they cover.
pub data Places {
  highest: Int,
  lowest: Int,
  // It takes these whatever is ruled. The range is empty if there are no such places.
  highest_sure: Int,
  lowest_sure: Int,
}

pub fn Places.may_take(self, place: Int) -> Bool { @highest <= place <= @lowest }

pub fn Places.must_take(self, place: Int) -> Bool { @highest_sure <= place <= @lowest_sure }

// `field` has every paper, including this one.
pub fn places_of(own: Prospect, field: [Prospect]) -> Places {
  // An open paper's best beats its own worst, which mustn't count as a rival.
  itself = Int(own.is_open())

  Places {
    highest: 1 + field.count(other => other.worst.beats(own.best)),
    lowest: field.count(other => not own.worst.beats(other.best)),
    highest_sure: 1 + field.count(other => other.best.beats(own.worst)) - itself,
    lowest_sure: field.count(other => not own.best.beats(other.worst)) + itself,
  }
}

// Whether no ruling could change who takes this place.
pub fn is_decided(field: [Places], place: Int) -> Bool {
  field.all(places => places.must_take(place) or not places.may_take(place))
}

// Whether a ruling on this paper could move it past a rival, into a prize or out of one.
pub fn could_change_a_prize(own: Prospect, places: Places, prize_count: Size) -> Bool {
  own.is_open() and places.highest < places.lowest and places.highest <= prize_count
}

// The rest of this file shows that those answers hold however the doubts are ruled.

// The order of the contest. Claims use this and not `beats`, so that a slip there can't change
// them.
pub spec fn is_ahead(a: Finish, b: Finish) -> Bool {
  if a.points == b.points { b.seconds > a.seconds } else { b.points < a.points }
}

// Whether a paper wins or shares a place, once every score is known.
pub spec fn takes_place(finishes: [Finish], paper: Int, place: Int) -> Bool {
  0 <= paper < finishes.size
    and finishes.count(other => is_ahead(other, finishes[paper])) < place
    and place <= finishes.count(other => not is_ahead(finishes[paper], other))
}

pub spec fn is_possible(finishes: [Finish], field: [Prospect]) -> Bool {
  finishes.size == field.size and every i in 0..field.size {
    not is_ahead(field[i].worst, finishes[i]) and not is_ahead(finishes[i], field[i].best)
  }
}

// Nobody loses a place to a paper that did worse, and papers that did equally well are treated
// alike.
pub proof fn places_go_by_merit(finishes: [Finish], a: Size, b: Size, a_place: Int, b_place: Int) {
  require takes_place(finishes, a, a_place), takes_place(finishes, b, b_place)

  claim if finishes[a].points > finishes[b].points { a_place < b_place }
  claim if finishes[a].points == finishes[b].points and finishes[a].seconds < finishes[b].seconds {
    a_place < b_place
  }

  claim if finishes[a] == finishes[b] { takes_place(finishes, b, a_place) }
}

pub proof fn places_are_sound(field: [Prospect], finishes: [Finish], paper: Size, place: Int) {
  require is_possible(finishes, field), paper < field.size

  claim if takes_place(finishes, paper, place) { places_of(field[paper], field).may_take(place) }
  claim if places_of(field[paper], field).must_take(place) { takes_place(finishes, paper, place) }
}

// If a paper is said not to affect the prizes, then two outcomes that differ only in that paper
// give each prize to the same people.
pub proof fn others_change_no_prize(
  field: [Prospect],
  a: [Finish],
  b: [Finish],
  changed: Size,
  prize_count: Size,
  paper: Size,
  place: Int,
) {
  require is_possible(a, field), is_possible(b, field), changed < field.size
  require every i in 0..field.size { i == changed or a[i] == b[i] }
  require place <= prize_count

  claim if not could_change_a_prize(field[changed], places_of(field[changed], field), prize_count) {
    takes_place(a, paper, place) == takes_place(b, paper, place)
  }

  own = field[changed]
  if paper >= field.size or could_change_a_prize(own, places_of(own, field), prize_count) { return }

  if not own.is_open() {
    // Its score is already known, so the two outcomes are the same.
    prove a[changed] == b[changed]
  } else if places_of(own, field).highest <= prize_count {
    // Every other paper is sure to be above the changed one, or sure to be below it.
    prove every i in 0..field.size {
      i == changed or field[i].worst.beats(own.best) or own.worst.beats(field[i].best)
    }

    same_rivals_same_place(a, b, paper, place)
  } else if a[paper].beats(own.best) {
    // This paper is out of the changed one's reach.
    same_rivals_same_place(a, b, paper, place)
  } else {
    // The papers that are sure to beat the changed one take all of the prizes.
    prove a.count(other => other.beats(a[paper])) >= prize_count
    prove b.count(other => other.beats(b[paper])) >= prize_count
  }
}

proof fn same_rivals_same_place(a: [Finish], b: [Finish], paper: Size, place: Int) {
  require a.size == b.size, paper < a.size
  require every i in 0..a.size {
    a[i].beats(a[paper]) == b[i].beats(b[paper]) and a[paper].beats(a[i]) == b[paper].beats(b[i])
  }

  claim takes_place(a, paper, place) == takes_place(b, paper, place)
}
