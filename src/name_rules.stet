// The three ways in which names are compared, from the one that ignores the most.
import unicode

// Two names mean the same solver, or the same division, if their keys are equal. An empty key is no
// name. It ignores case, spacing, invisible characters and how an accent is stored.
pub fn match_key(name: Str) -> Text {
  visible = unicode.split_where(name, unicode.is_default_ignorable).join("")
  unicode.name_key(unicode.words(visible).join(" "))
}

// Earlier versions told solvers apart by this, to which inner spacing and invisible characters
// matter. Their desks have to open, so it's all that can be asked of the names already on a desk.
pub fn old_rule_key(name: Str) -> Text { unicode.name_key(name) }

// Whether a correction gives a paper a new name, which has to be free by `match_key`. The name and
// time are edited together, which trims a name that's left alone.
pub fn is_renamed(before: Str, after: Str) -> Bool { unicode.trim(after) != unicode.trim(before) }
