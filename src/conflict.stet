// Finds committees that can't all have what's demanded of them, with none to spare.
import ./chamber { Table }
import ./rounding
import ./rules { is_possible_with }
import ./sitting { is_possible_leaving }
import ./terms { Terms }

pub type Demand =
  // A required majority. `closest` is the table that would be chosen if there were no government.
  | majority(closest: Table)
  // That a sitting committee is left alone.
  | left_alone

// The file makes this demand of these committees, and they're in its order. They can't all have it,
// but they could if any one were left out.
pub spec fn is_conflict(terms: Terms, demand: Demand, committees: [Int]) -> Bool {
  (every c in committees { is_demanded(terms, demand, c) })
    and is_rising(committees)
    and not is_possible(terms, demand, committees)
    and every c in committees { is_possible_without(terms, demand, committees, c) }
}

spec fn is_demanded(terms: Terms, demand: Demand, c: Int) -> Bool {
  match demand {
    :majority(_) => terms.chamber.government.required.has(c)
    :left_alone => terms.chamber.committees.get(c)?.sitting == true
  }
}

spec fn is_rising(numbers: [Int]) -> Bool {
  every at, number in numbers {
    every earlier in 0..at { numbers[earlier] < number }
  }
}

// There would be a table if the demand were made of just these committees.
spec fn is_possible(terms: Terms, demand: Demand, committees: [Int]) -> Bool {
  match demand {
    :majority(_) => is_possible_with(terms, committees)
    :left_alone => is_possible_leaving(terms, committees)
  }
}

spec fn is_possible_without(
  terms: Terms,
  demand: Demand,
  committees: [Int],
  left_out: Int,
) -> Bool {
  is_possible(terms, demand, committees.filter(c => c != left_out))
}

// Leaves out each committee in turn, for good if the rest still conflict.
pub fn find(terms: Terms, demand: Demand) -> List<Int> {
  proved require not is_possible_with(terms, terms.chamber.government.required)
  claim is_conflict(terms, demand, result)

  var listed = demanded_of(terms, demand)
  turns = in_turn(demand, listed)
  for at, c in turns {
    invariant every k in listed { is_demanded(terms, demand, k) }
    invariant is_rising(listed)

    // Those that are left still conflict, and each one that's been tried is needed for that.
    invariant not is_possible(terms, demand, listed)
    invariant every k in listed {
      turns[at..].has(k) or is_possible_without(terms, demand, listed, k)
    }

    rest = listed.filter(other => other != c)
    if not can_meet(terms, demand, rest) {
      prove every k in rest {
        if is_possible_without(terms, demand, listed, k) {
          is_possible_without(terms, demand, rest, k)
        }
      } by {
        fewer_are_possible(
          terms,
          demand,
          rest.filter(other => other != k),
          listed.filter(other => other != k),
        )
      }

      listed = rest
    }
  }

  listed
}

// The order in which committees are left out. Where several lists would do, it decides which one
// the office sees.
fn in_turn(demand: Demand, committees: [Int]) -> List<Int> {
  claim every c in committees { result.has(c) }

  match demand {
    // The last go first, so the refusal names the earliest majorities in the file that conflict.
    :majority(_) => committees.reversed()
    // The old module's faults are in its last committees, and while one of those is still listed,
    // a search ends at once.
    :left_alone => committees
  }
}

fn demanded_of(terms: Terms, demand: Demand) -> List<Int> {
  claim every c in result { is_demanded(terms, demand, c) }
  claim is_rising(result)
  claim is_possible(terms, demand, result)
    == is_possible_with(terms, terms.chamber.government.required)

  match demand {
    :majority(_) => {
      committees = List.filled_by(terms.chamber.committees.size, c => c)
      required = committees.filter(c => terms.chamber.government.required.has(c))
      prove every c in terms.chamber.government.required { committees[c] == c }
      proof fewer_are_possible(terms, demand, terms.chamber.government.required, required)
      required
    }
    :left_alone => {
      marked = terms.chamber.sitting()
      proof sitting.marks_decide(terms, terms, marked)
      marked
    }
  }
}

fn can_meet(terms: Terms, demand: Demand, committees: [Int]) -> Bool {
  claim result == is_possible(terms, demand, committees)

  match demand {
    :majority(closest) => rounding.with_majorities(terms, committees, closest) is not none
    :left_alone => sitting.can_leave_alone(terms, committees)
  }
}

proof fn fewer_are_possible(terms: Terms, demand: Demand, fewer: [Int], more: [Int]) {
  require every c in fewer { more.has(c) }
  claim if is_possible(terms, demand, more) { is_possible(terms, demand, fewer) }
}
