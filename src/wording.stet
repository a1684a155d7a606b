// Phrases that the slips and the screens share.
import ./grid { Word }
import ./paper { time_text }
import ./prizes { Places }
import ./puzzle { Puzzle }
import ./results { Standing }
import ./scoring { Alternative, AnswerKey }

// As in "a, b and c".
pub fn listed(items: [Text]) -> Text {
  if items.size < 2 { return items.join("") }
  "{items[..items.size - 1].join(", ")} and {items[items.size - 1]}"
}

pub fn range(low: Int, high: Int) -> Text {
  if low == high { "{low}" } else { "{low}–{high}" }
}

// A late paper is pointed out, since its time may be a slip such as 410 for 4:10.
pub fn time_taken(puzzle: Puzzle, seconds: u32) -> Text {
  is_late = seconds > Int(puzzle.minutes) * 60
  time_text(seconds) + if is_late { " (over the limit)" } else { "" }
}

pub fn points(standing: Standing) -> Text { range(standing.worst.total(), standing.best.total()) }

// As in "2", "2=" for a tie, or "2–5" if it depends on doubts.
pub fn place(places: Places) -> Text {
  is_sure = places.must_take(places.highest) and places.must_take(places.lowest)
  if is_sure and places.highest < places.lowest { return "{places.highest}=" }
  range(places.highest, places.lowest)
}

pub fn spelling(
  key: AnswerKey,
  word: Word,
  alternative: Alternative = Alternative { entries: [] },
) -> Text {
  word.squares
    .map(square => {
      typed = alternative.entries.first_where(entry => entry.square == square)?.letter
      "{typed else key.solution(square) else panic("a word has no blocks")}"
    })
    .join("")
}

// Names each word that the alternative changes, beginning with those that it spans in full.
pub fn alternative_name(key: AnswerKey, alternative: Alternative) -> Text {
  changes = key.changes_in(alternative)
  var words =
    key.puzzle.grid.words.filter(word => changes.any(entry => word.squares.has(entry.square)))
  words.sort_by(word => not word.squares.all(square => alternative.spans(square)))
  listed(words.map(word => "{spelling(key, word, alternative)} at {word.name()}"))
}

expect listed(["a", "b", "c"]) == "a, b and c" and listed(["a"]) == "a"
