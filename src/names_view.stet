// Draws a list of names, on as many lines as it needs.
import extra/term_ui as ui
import extra/tui { Style }

pub fn show(names: [Text], style: Style = Style {}) {
  ui.with_size(height: :fit, (room, _) => {
    for line in listed_in_lines(names, room) { ui.text(line, style: style) }
  })
}

// Returns the least room in which no name is split.
pub fn min_width(names: [Text]) -> Size {
  listed_in_lines(names, 0).map(line => tui.display_width(line)).max() else 0
}

// As in "a, b and c", with lines that break only between names. A name that's wider than `room` has
// a line of its own, which still has to be wrapped.
fn listed_in_lines(names: [Text], room: Size) -> List<Text> {
  var lines = List<Text>()
  for index, name in names {
    part: Text = if index + 2 < names.size {
      "{name},"
    } else if index + 1 == names.size and index > 0 {
      "and {name}"
    } else {
      name
    }

    if edit lines.last() is some(line) and tui.display_width("{line} {part}") <= room {
      line.add(" {part}")
    } else {
      lines.push(part)
    }
  }

  lines
}
