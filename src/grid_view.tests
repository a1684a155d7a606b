// How a grid is drawn, as seen on a paper that's being marked.
import io
import ./examples { add }
import ./judging { judge_at }

with Fs, Disk, FileInfo, FileControl = examples.disk_with_puzzle()

test "a grid that's too large for the screen scrolls to the cursor" {
  var judge = judge_at([], size: (41, 8))
  screen = judge.press("nAnn\r10\r7")
  expect screen.contains(" 4 ███ S ") and not screen.contains(" C ")
}

test "a wide letter keeps both of its brackets on a tall grid" {
  io.save("cup/puzzle.txt", "minutes: 5\n" + "ねこねこ\n".repeat(13))
  var judge = judge_at([])
  expect judge.press("nAnn\r1\rいぬ").contains("[い][ぬ]")
}

test "in either size of square, any mix of wide and narrow letters is drawn whole" (
  are_wide: [(Bool, Bool); 3],
) {
  solution = are_wide.map(((is_wide, _)) => if is_wide { "ね" } else { "A" }).join("")
  written = are_wide.map(((_, is_wide)) => if is_wide { "한" } else { "X" })
  io.save("cup/puzzle.txt", "minutes: 5\n" + "{solution}#\n".repeat(each(2, 13)))

  var judge = judge_at([add("Ann", written.join(""))])
  drawn = written.map(letter => "[{letter}]").join("")
  expect judge.press("\r").replace(" ", "").contains("│1{drawn}█")
}
