// Draws a list of names, on as many lines as it needs.
import extra/term_ui as ui
import extra/tui { Style }

// `opening` stays on the line of the first name, and `closing` on that of the last.
pub fn show(names: [Text], style: Style = Style {}, opening: Str = "", closing: Str = "") {
  ui.with_size(height: :fit, (room, _) => {
    for line in listed_in_lines(names, room, opening, closing) { ui.text(line, style: style) }
  })
}

// Returns the least room in which no name is split.
pub fn min_width(names: [Text]) -> Size {
  listed_in_lines(names, 0).map(line => tui.display_width(line)).max() else 0
}

// As in "a, b and c", with lines that break only between names. A name that's wider than `room` has
// a line of its own, which still has to be wrapped.
fn listed_in_lines(names: [Text], room: Size, opening: Str = "", closing: Str = "") -> List<Text> {
  var lines = List<Text>()
  for index, name in names {
    is_last = index + 1 == names.size
    before = if index == 0 { opening } else if is_last { "and " } else { "" }
    after = if is_last { closing } else if index + 2 < names.size { "," } else { "" }
    part = "{before}{name}{after}"

    if edit lines.last() is some(line) and tui.display_width("{line} {part}") <= room {
      line.add(" {part}")
    } else {
      lines.push(part)
    }
  }

  lines
}

expect listed_in_lines(["a"], 0, "It affects ", ".") == ["It affects a."]
expect listed_in_lines(["a", "b", "c"], 0, "It affects ", ".") == ["It affects a,", "b", "and c."]
