// Finds the divisions that are meant by the names that were typed or saved for a paper.
import unicode
import ./name_rules { match_key }
import ./puzzle { Division }

// A puzzle's divisions, with the keys that their names are compared by.
pub type DivisionNames { names: List<Text>, keys: List<Text> }

pub data NoSuchDivision { name: Text }

// `start` fits this many divisions, and is the whole name of none.
pub data SeveralDivisions { start: Text, count: Size }

pub fn DivisionNames.new(divisions: [Division]) -> DivisionNames {
  DivisionNames {
    names: divisions.map(division => division.name),
    keys: divisions.map(division => match_key(division.name)),
  }
}

// Returns these divisions as the puzzle now spells and orders them. Only a whole name counts, or a
// paper could be moved to another division when its own is taken out.
pub fn DivisionNames.respell(self, saved: [Text]) -> List<Text> {
  @names_at(saved.map(name => @keys.find(match_key(name)) else fail NoSuchDivision { name }))
}

// Reads names or their starts, with commas between them. Returns the divisions as the puzzle spells
// and orders them.
pub fn DivisionNames.parse(self, typed: Str) -> List<Text> {
  items = typed.split(',').filter(item => not match_key(item).is_empty())
  @names_at(items.map(item => @position_of(unicode.trim(item))))
}

fn DivisionNames.position_of(self, item: Str) -> Int {
  wanted = match_key(item)
  if @keys.find(wanted) is some(position) { return position }

  count = @keys.count(key => key.starts_with(wanted))
  if count > 1 { fail SeveralDivisions { start: item, count } }
  @keys.find_where(key => key.starts_with(wanted)) else fail NoSuchDivision { name: item }
}

fn DivisionNames.names_at(self, take positions: List<Int>) -> List<Text> {
  positions.sort()
  positions.dedup()
  positions.map(position => @names[position])
}
