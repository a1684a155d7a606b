// The examples in README.md, key for key.
import io
import ./examples
import ./judging { judge_at, prizes_on, rows_of }

with Fs, Disk, FileInfo, FileControl = examples.disk_with_puzzle()

test "a first contest goes from a new puzzle to settled prizes and written slips" {
  io.save("cup/puzzle.txt", "minutes: 15\nCAT#\nARE#\nBEND\n##SO\n")
  var judge = judge_at([])
  _ = judge.press("nAnn\r5:00\rcot\rnBo\r6:00\r?\rnCy\r7:00\r\r")
  expect judge.scores() == ["285", "260–455", "430"]

  _ = judge.press("2\rc")
  expect judge.scores() == ["285", "455", "430"]
  expect rows_of(judge.press("3\r\r")).any(row => row.contains("Ann 285 → 480"))
  expect prizes_on(judge.press("\r4c"))[1..]
    == ["First   settled      Ann", "Second  settled      Bo", "Third   settled      Cy"]

  _ = judge.press("wq")
  expect judge.session.has_quit() and io.read_text("cup/slips.txt").count("won, and settled.") == 3
}

const sample_puzzle: [u8] = embed "../sample/puzzle.txt"
const sample_desk: [u8] = embed "../sample/desk.json"

test "the sample has an answer to accept and a doubt to rule on" {
  io.save("cup/puzzle.txt", sample_puzzle)
  io.save("cup/desk.json", sample_desk)
  var judge = judge_at([])
  expect judge.papers().size == 11 and judge.press("3\r\r\r").contains("✓ REALIZE at 1-Across")
  expect judge.press("2\ra").contains("Ruled A for Carys Pugh")
  expect prizes_on(judge.press("4"))[1] == "First   provisional  Carys Pugh"
}
