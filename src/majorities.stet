// Decides which of the government's majorities the new table has. Each function starts from
// `closest`, the table that would be chosen if there were no government.
import ./chamber { Table }
import ./rounding { with_majorities }
import ./rules { controls, is_closest_with, is_fair, is_possible_with }
import ./terms { Terms }

// Returns none if the required majorities can't all be had.
pub fn best_table(terms: Terms, closest: Table) -> Table? {
  claim if result is some(table) {
    is_closest_with(terms, terms.chamber.government.required, table)
  } else {
    not is_possible_with(terms, terms.chamber.government.required)
  }

  with_majorities(terms, terms.chamber.government.required, closest)
}

// These are required committees, in the chamber's order. They can't all be had, but they could be
// if any one were left out.
pub spec fn is_conflict(terms: Terms, committees: [Int]) -> Bool {
  (every c in committees { terms.chamber.government.required.has(c) })
    and (every at in 1..committees.size { committees[at - 1] < committees[at] })
    and not is_possible_with(terms, committees)
    and every c in committees { is_possible_without(terms, committees, c) }
}

spec fn is_possible_without(terms: Terms, committees: [Int], left_out: Int) -> Bool {
  any table: Table {
    is_fair(terms, table)
      and every c in committees { c == left_out or controls(terms.chamber, table, c) }
  }
}

// Leaves out each required committee in turn, for good if the rest still can't be had.
pub fn conflict(terms: Terms, closest: Table) -> List<Int> {
  proved require not is_possible_with(terms, terms.chamber.government.required)
  claim is_conflict(terms, result)

  count = terms.chamber.committees.size
  var listed = List.filled_by(count, c => c).filter(c => terms.chamber.government.required.has(c))
  for c in reverse 0..count {
    if not listed.has(c) { continue }
    rest = listed.filter(other => other != c)
    if with_majorities(terms, rest, closest) is none { listed = rest }
  }

  listed
}
