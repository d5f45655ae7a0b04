// Decides which of the government's majorities the new table has. Each function starts from
// `closest`, the table that would be chosen if there were no government.
import ./chamber { Table }
import ./rounding { with_majorities }
import ./rules { controls, distance, is_fair, is_fair_with, is_possible_with }
import ./terms { Terms }

// The table is fair and has every required majority. It has each wanted one that can be had along
// with those and the more important ones that it has. No table with all of these is closer.
pub spec fn is_best(terms: Terms, table: Table) -> Bool {
  government = terms.chamber.government
  is_fair_with(terms, government.required, table)
    and (every rank, c in government.wanted {
      every rival: Table {
        if keeps_up(terms, rival, table, rank) and controls(terms.chamber, rival, c) {
          controls(terms.chamber, table, c)
        }
      }
    })
    and every rival: Table {
      if keeps_up(terms, rival, table, government.wanted.size) {
        distance(terms, table) <= distance(terms, rival)
      }
    }
}

// The rival is fair and has every required majority. Of the first `count` wanted ones, it has each
// that the table has.
spec fn keeps_up(terms: Terms, rival: Table, table: Table, count: Int) -> Bool {
  chamber = terms.chamber
  is_fair_with(terms, chamber.government.required, rival)
    and every rank, c in chamber.government.wanted {
      if rank < count and controls(chamber, table, c) { controls(chamber, rival, c) }
    }
}

// Returns none if the required majorities can't all be had.
pub fn best_table(terms: Terms, closest: Table) -> Table? {
  claim if result is some(table) {
    is_best(terms, table)
  } else {
    not is_possible_with(terms, terms.chamber.government.required)
  }

  government = terms.chamber.government
  var kept = copy government.required
  var table = try with_majorities(terms, kept, closest)
  for c in government.wanted {
    table = with_majorities(terms, copy kept + [c], table) else continue
    kept.push(c)
  }

  table
}

// What the whip could complain of never happens in the best table.
pub proof fn no_majority_is_wasted(terms: Terms, table: Table, rival: Table) {
  require is_best(terms, table), is_fair_with(terms, terms.chamber.government.required, rival)

  spec chamber = terms.chamber
  spec wanted = chamber.government.wanted

  // The other parties together can't win or tie a vote on a required committee.
  claim every c in chamber.government.required {
    held = rules.governing(chamber, table[c], chamber.parties.size)
    table[c].sum() - held < held
  }

  // A table that has a wanted majority that this one lacks has given up a more important one.
  claim every rank, c in wanted {
    if controls(chamber, rival, c) and not controls(chamber, table, c) {
      any higher in 0..rank {
        controls(chamber, table, wanted[higher]) and not controls(chamber, rival, wanted[higher])
      }
    }
  }
}

// Whether a table has a majority on a committee, or why not if one was wanted there.
pub type Verdict = yes | no | outranked | impossible

pub spec fn verdict_of(terms: Terms, table: Table, c: Int) -> Verdict {
  if controls(terms.chamber, table, c) { return :yes }
  if not terms.chamber.government.wanted.has(c) { return :no }
  is_possible = any other: Table { is_fair(terms, other) and controls(terms.chamber, other, c) }
  if is_possible { :outranked } else { :impossible }
}

pub fn verdict(terms: Terms, table: Table, closest: Table, c: Int) -> Verdict {
  claim result == verdict_of(terms, table, c)

  if rules.margin(terms.chamber, table, c) >= 0 { return :yes }
  if not terms.chamber.government.wanted.has(c) { return :no }
  if with_majorities(terms, [c], closest) is none { :impossible } else { :outranked }
}

// These are required committees, in the chamber's order. They can't all be had, but they could be
// if any one were left out.
pub spec fn is_conflict(terms: Terms, committees: [Int]) -> Bool {
  (every c in committees { terms.chamber.government.required.has(c) })
    and (every at in 1..committees.size { committees[at - 1] < committees[at] })
    and not is_possible_with(terms, committees)
    and every c in committees { is_possible_without(terms, committees, c) }
}

spec fn is_possible_without(terms: Terms, committees: [Int], left_out: Int) -> Bool {
  any table: Table {
    is_fair(terms, table)
      and every c in committees { c == left_out or controls(terms.chamber, table, c) }
  }
}

// Leaves out each required committee in turn, for good if the rest still can't be had.
pub fn conflict(terms: Terms, closest: Table) -> List<Int> {
  proved require not is_possible_with(terms, terms.chamber.government.required)
  claim is_conflict(terms, result)

  count = terms.chamber.committees.size
  var listed = List.filled_by(count, c => c).filter(c => terms.chamber.government.required.has(c))
  for c in reverse 0..count {
    if not listed.has(c) { continue }
    rest = listed.filter(other => other != c)
    if with_majorities(terms, rest, closest) is none { listed = rest }
  }

  listed
}
