// Decides what a refusal blames, and gathers the facts. refusal.stet puts them in words.
import ./chamber { Table }
import ./conflict
import ./obstacle { Obstacle }
import ./rounding { Setback, find_setback, is_setback }
import ./rules { is_fair, is_fair_unpromised, is_possible_unpromised, is_possible_with }
import ./sitting { is_fair_unmarked, is_possible_leaving, is_rounded_table }
import ./terms { Terms, is_marked_as, is_unpromised, promises_nothing }

// The order of blame. It falls on the first of these that can't be met along with those before it.
pub type Culprit = totals | promises | majorities | sitting

spec fn culprit_of(terms: Terms) -> Culprit {
  if not any table: Table { is_rounded_table(terms, table) } { return :totals }
  if not any table: Table { is_fair_unmarked(terms, table) } { return :promises }
  if not is_possible_leaving(terms, []) { :majorities } else { :sitting }
}

// The cause is true of the `supposed` terms. They're the file's, but only the committees that are
// to blame are sitting, and `assign` may have dropped the promises.
pub data Blame { culprit: Culprit, supposed: Terms, cause: Cause }

pub type Cause =
  // There's no fair table. Each promise that this rests on is a committee and a party.
  | obstacle(Obstacle, promises: List<(Int, Int)>)
  // These required majorities conflict.
  | majorities(committees: List<Int>, are_possible_unpromised: Bool)

// `setback` is where the search for the file's table stopped.
pub fn assign(terms: Terms, take setback: Setback) -> Blame {
  proved require is_setback(setback, terms, terms.chamber.government.required)
  claim result.culprit == culprit_of(terms)

  // Unless the sitting committees are blamed, their marks are ignored.
  claim if result.culprit is :promises | :majorities { is_marked_as(result.supposed, terms, []) }
  claim if result.culprit is :totals {
    any unmarked: Terms {
      is_marked_as(unmarked, terms, []) and is_unpromised(result.supposed, unmarked)
    }
  }

  // The whip isn't sent to give up a promise if there would be no table without any.
  spec required = terms.chamber.government.required
  claim before Obstacle.promises(_, supposed) {
    not is_possible_leaving(terms, [])
      or is_possible_unpromised(terms, required)
      or promises_nothing(supposed.chamber)
  }

  claim before conflict.find(blamed, demand) {
    demand is :majority(_)
      or if is_possible_unpromised(terms, required) {
        identical(blamed, terms)
      } else {
        is_unpromised(blamed, terms)
      }
  }

  unmarked = terms.with_sitting([])
  proof sitting.marks_decide(unmarked, terms, [])
  proof sitting.no_marks_rule_out_nothing(unmarked, terms)

  // The marks come last, so first search without them. If there are none, that's been done.
  unmarked_setback = if terms.chamber.sitting().is_empty() {
    setback
  } else {
    find_setback(unmarked, terms.chamber.government.required)
  }

  match unmarked_setback {
    some(:no_fair_table(obstacle)) => {
      // Giving up promises would be no use if the totals were impossible by themselves.
      unpromised = unmarked.without_promises()
      proof promises_only_narrow(unpromised, unmarked, [])
      _ = rounding.new_table(unpromised) catch deeper {
        return Blame(:totals, unpromised, :no_fair_table(deeper))
      }

      Blame(:promises, unmarked, :no_fair_table(obstacle))
    }
    some(:no_majorities(closest)) => Blame(:majorities, unmarked, :no_majorities(closest))
    none => {
      // If the sitting committees conflict even with no promises, those are left out of it.
      if are_possible_unpromised(terms, terms.chamber.government.required) {
        return blame_sitting(terms)
      }

      unpromised = terms.without_promises()
      proof promises_only_narrow(unpromised, terms, terms.chamber.government.required)
      blame_sitting(unpromised)
    }
  }
}

// Supposes that just a conflict's committees are sitting, and finds what goes wrong then.
fn blame_sitting(terms: Terms) -> Blame {
  proved require not is_possible_with(terms, terms.chamber.government.required)
  claim result.culprit is :sitting

  listed = conflict.find(terms, :left_alone)
  supposed = terms.with_sitting(listed)
  proof sitting.marks_decide(supposed, terms, listed)

  // There's known to be no table, so if there's a fair one, it's the majorities that fail.
  setback = Setback.no_majorities(rounding.new_table(supposed)) catch obstacle {
    :no_fair_table(obstacle)
  }

  Blame(:sitting, supposed, setback)
}

fn Blame.new(culprit: Culprit, take supposed: Terms, setback: Setback) -> Blame {
  proved require is_setback(setback, supposed, supposed.chamber.government.required)

  cause: Cause = match setback {
    :no_fair_table(obstacle) => :obstacle(obstacle, obstacle.promises(supposed))
    :no_majorities(closest) => {
      listed = conflict.find(supposed, :majority(closest))
      :majorities(listed, are_possible_unpromised(supposed, listed))
    }
  }

  Blame { culprit, supposed, cause }
}

fn are_possible_unpromised(terms: Terms, committees: [Int]) -> Bool {
  claim result == is_possible_unpromised(terms, committees)

  unpromised = terms.without_promises()
  proof promises_only_narrow(unpromised, terms, committees)
  rounding.find_setback(unpromised, committees) is none
}

// Giving up the promises lets in just the tables that broke them, and alters no majority.
proof fn promises_only_narrow(unpromised: Terms, terms: Terms, committees: [Int]) {
  require is_unpromised(unpromised, terms)
  claim every table: Table {
    is_fair(unpromised, table) == is_fair_unpromised(terms, table)
  }

  claim is_possible_with(unpromised, committees) == is_possible_unpromised(terms, committees)
}
