// Phrases that the slips and the screens share.
import ./grid { Word }
import ./paper { time_text }
import ./prizes { Places }
import ./puzzle { Puzzle }
import ./results { PrizeList, Standing }
import ./scoring { Alternative, AnswerKey }

// As in "a, b and c".
pub fn listed(items: [Text]) -> Text {
  if items.size < 2 { return items.join("") }
  "{items[..items.size - 1].join(", ")} and {items[items.size - 1]}"
}

pub fn range(low: Int, high: Int) -> Text {
  if low == high { "{low}" } else { "{low}–{high}" }
}

// A late paper is pointed out, since its time may be a slip such as 410 for 4:10.
pub fn time_taken(puzzle: Puzzle, seconds: u32) -> Text {
  is_late = seconds > Int(puzzle.minutes) * 60
  time_text(seconds) + if is_late { " (over the limit)" } else { "" }
}

pub fn points(standing: Standing) -> Text { range(standing.low.total(), standing.best.total()) }

// As in "2", "2=" for a tie, or "2–5" if it depends on doubts.
pub fn place(places: Places) -> Text {
  is_sure = places.must_take(places.highest) and places.must_take(places.lowest)
  if is_sure and places.highest < places.lowest { return "{places.highest}=" }
  range(places.highest, places.lowest)
}

// As in "First", or "Gold (Rookie)" for a division's.
pub fn prize_name(list: PrizeList, position: Size) -> Text {
  prize = list.prizes[position]
  if list.division is some(division) { "{prize} ({division})" } else { prize }
}

pub fn spelling(
  key: AnswerKey,
  word: Word,
  alternative: Alternative = Alternative { entries: [] },
) -> Text {
  word.squares
    .map(square => {
      typed = alternative.entries.first_where(entry => entry.square == square)?.letter
      "{typed else key.solution(square) else panic("a word has no blocks")}"
    })
    .join("")
}

// Names exactly what a paper needs in order to have the alternative: the words that it spans in
// full, and then its other squares in reading order.
pub fn alternative_name(key: AnswerKey, alternative: Alternative) -> Text {
  grid = key.puzzle.grid
  words = grid.words.filter(word => alternative.spans_word(word))
  others = alternative.entries
    .filter(entry => not words.any(word => word.squares.has(entry.square)))
    .sorted_by(entry => entry.square)
  listed(
    words.map(word => word_at_clue(key, word, alternative))
      + others.map(entry => "{entry.letter} at {grid.position_name(entry.square)}")
  )
}

// What becomes of each word that the alternative changes but spans only in part. A paper can have
// the alternative without them, so they're never part of its name.
pub fn crossing_words(key: AnswerKey, alternative: Alternative) -> List<Text> {
  changes = key.changes_in(alternative)
  key.puzzle.grid.words
    .filter(
      word => changes.any(entry => word.squares.has(entry.square))
        and not alternative.spans_word(word)
    )
    .map(word => word_at_clue(key, word, alternative))
}

// As in "COT at 1-Across".
pub fn word_at_clue(key: AnswerKey, word: Word, alternative: Alternative) -> Text {
  "{spelling(key, word, alternative)} at {word.name()}"
}

expect listed(["a", "b", "c"]) == "a, b and c" and listed(["a"]) == "a"
