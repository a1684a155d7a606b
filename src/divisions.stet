// Finds the divisions that are meant by the names that were saved for a paper.
import ./paper { solver_key }
import ./puzzle { Division }

// A puzzle's divisions, with the keys that their names are compared by.
pub type DivisionNames { names: List<Text>, keys: List<Text> }

pub data NoSuchDivision { name: Text }

pub fn DivisionNames.new(divisions: [Division]) -> DivisionNames {
  DivisionNames {
    names: divisions.map(division => division.name),
    keys: divisions.map(division => solver_key(division.name)),
  }
}

// Returns these divisions as the puzzle now spells and orders them. Only a whole name counts, or a
// paper could be moved to another division when its own is taken out.
pub fn DivisionNames.respell(self, saved: [Text]) -> List<Text> {
  @names_at(saved.map(name => @keys.find(solver_key(name)) else fail NoSuchDivision { name }))
}

fn DivisionNames.names_at(self, take positions: List<Int>) -> List<Text> {
  positions.sort()
  positions.dedup()
  positions.map(position => @names[position])
}
