// Finds which of the sitting committees stand in the way, when there's no table.
import ./obstacle { Obstacle }
import ./rounding
import ./terms { Terms }

// Whether there would be a table if just these committees were sitting.
fn can_leave_alone(terms: Terms, committees: [Int]) -> Bool {
  marked = terms.with_sitting(committees)
  closest = rounding.new_table(marked) catch Obstacle(_) { return false }
  rounding.with_majorities(marked, marked.chamber.government.required, closest) is not none
}

// Leaves out each sitting committee in turn, for good if the rest still can't be left alone. The
// old module's faults are in its last committees, and while one is listed a search ends at once.
pub fn conflict(terms: Terms) -> List<Int> {
  sitting = terms.chamber.sitting()
  var listed = copy sitting
  for c in sitting {
    rest = listed.filter(other => other != c)
    if not can_leave_alone(terms, rest) { listed = rest }
  }

  listed
}
