// How many solvers gave each answer. A wrong one that many of them share may be a fair alternative.
import ./desk { Desk }
import ./grid { Word }
import ./paper { Paper }
import ./scoring { Alternative, AnswerKey, Entry }

// `answer` spans the whole word.
pub data WrongAnswer { word: Word, answer: Alternative, paper_count: Int }

// The commonest come first. A word with a blank or a doubt in it isn't an answer.
pub fn wrong_answers(desk: Desk) -> List<WrongAnswer> {
  words = desk.key.puzzle.grid.words
  var counts = Map<(Size, List<Char>), Int>()
  for paper in desk.papers {
    wrong = desk.key.wrong_squares(paper.value, :low)
    for index, word in words {
      if not word.squares.any(square => wrong[square]) { continue }
      letters = word.squares.filter_map(square => letter_in(desk.key, paper.value, square))
      if letters.size == word.squares.size { counts.increment((index, letters)) }
    }
  }

  var found = counts.map(((index, letters), paper_count) => {
    word = words[index]
    entries =
      List.filled_by(letters.size, at => Entry { square: word.squares[at], letter: letters[at] })
    WrongAnswer { word, answer: Alternative { entries }, paper_count }
  })

  found.sort_by(each => (-each.paper_count, each.word.number))
  found
}

// Returns how many papers the alternative counts for, or would if it were accepted.
pub fn credited_count(desk: Desk, alternative: Alternative) -> Size {
  desk.papers.count(paper => desk.key.credits(paper.value, alternative, :low))
}

fn letter_in(key: AnswerKey, paper: Paper, square: Size) -> Char? {
  mark = paper.marks.get(square) else return key.solution(square)
  match mark {
    :written(letter) | :read_as(letter) => letter
    :blank | :doubtful | :passed | :illegible => none
  }
}
