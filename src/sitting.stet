// What marking committees as sitting changes.
import ./chamber { Table }
import ./majorities { is_best }
import ./rounding
import ./rules { controls, distance, error, is_fair, is_fair_with, is_possible_with }
import ./terms { Terms, adds_up, is_marked_as }

// These committees have the places in their records, or else those in the old table.
pub spec fn leaves_alone(terms: Terms, committees: [Int], table: Table) -> Bool {
  table.size == terms.old_table.size and every c, row in table {
    if committees.has(c) { row == terms.sitting_places(c) }
  }
}

// The table would be fair if no committee were sitting, and nothing had been promised.
pub spec fn is_rounded_table(terms: Terms, table: Table) -> Bool {
  chamber = terms.chamber
  adds_up(chamber, terms.totals, table) and every c, row in table {
    every p, places in row { error(chamber, c, p, places) < chamber.total_strength }
  }
}

// The table would be fair if no committee were sitting.
pub spec fn is_fair_unmarked(terms: Terms, table: Table) -> Bool {
  chamber = terms.chamber
  adds_up(chamber, terms.totals, table) and every c, row in table {
    every p, places in row {
      error(chamber, c, p, places) < chamber.total_strength and places >= chamber.promised[c][p]
    }
  }
}

// There would be a table, with the required majorities, if just these committees were sitting.
pub spec fn is_possible_leaving(terms: Terms, committees: [Int]) -> Bool {
  any table: Table {
    is_fair_unmarked(terms, table)
      and leaves_alone(terms, committees, table)
      and every c in terms.chamber.government.required { controls(terms.chamber, table, c) }
  }
}

// Marks rule out just the tables that change those committees, and alter no distance or majority.
proof fn marks_only_narrow(marked: Terms, terms: Terms, committees: [Int], table: Table) {
  require is_marked_as(marked, terms, committees)
  claim is_fair(marked, table)
    == (is_fair_unmarked(terms, table) and leaves_alone(terms, committees, table))
  claim distance(marked, table) == distance(terms, table)
  claim every c: Int {
    controls(marked.chamber, table, c) == controls(terms.chamber, table, c)
  }
}

pub proof fn no_marks_rule_out_nothing(unmarked: Terms, terms: Terms) {
  require is_marked_as(unmarked, terms, [])
  claim every table: Table { is_fair(unmarked, table) == is_fair_unmarked(terms, table) }
  claim every table: Table {
    rules.is_fair_unpromised(unmarked, table) == is_rounded_table(terms, table)
  }
}

pub proof fn marks_decide(marked: Terms, terms: Terms, committees: [Int]) {
  require is_marked_as(marked, terms, committees)
  claim is_possible_with(marked, marked.chamber.government.required)
    == is_possible_leaving(terms, committees)

  prove every table: Table {
    is_fair_with(marked, marked.chamber.government.required, table)
      == (is_fair_unmarked(terms, table)
        and leaves_alone(terms, committees, table)
        and every c in terms.chamber.government.required { controls(terms.chamber, table, c) })
  } by {
    // The marked terms have the same majorities, and only rule out what touches those committees.
    marks_only_narrow(marked, terms, committees, table)
  }
}

// Marking more committees, which the best table leaves alone anyway, never causes a refusal or
// changes the distance.
pub proof fn idle_marks_cost_nothing(terms: Terms, table: Table, more: [Int], marked: Terms) {
  require is_best(terms, table), leaves_alone(terms, more, table), is_marked_as(marked, terms, more)
  require every c, committee in terms.chamber.committees {
    if committee.sitting { more.has(c) }
  }

  claim is_possible_with(marked, marked.chamber.government.required)
  claim every other: Table {
    if is_best(marked, other) { distance(marked, other) == distance(terms, table) }
  }

  marks_only_narrow(marked, terms, more, table)
  prove every rival: Table {
    (not is_fair(marked, rival) or is_fair(terms, rival))
      and distance(marked, rival) == distance(terms, rival)
      and every c: Int {
        controls(marked.chamber, rival, c) == controls(terms.chamber, rival, c)
      }
  } by {
    marks_only_narrow(marked, terms, more, rival)
  }

  majorities.stays_best(terms, marked, table)
  prove every other: Table {
    if is_best(marked, other) { distance(marked, other) == distance(terms, table) }
  } by {
    majorities.best_tables_tie(marked, table, other)
  }
}

pub fn can_leave_alone(terms: Terms, committees: [Int]) -> Bool {
  claim result == is_possible_leaving(terms, committees)

  marked = terms.with_sitting(committees)
  proof marks_decide(marked, terms, committees)
  rounding.find_setback(marked, marked.chamber.government.required) is none
}
