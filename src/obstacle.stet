// The reasons why there can be no fair table, and the proof that each one is enough.
import ./chamber { Table }
import ./rules { is_fair, least }
import ./terms { Terms }

pub type Obstacle =
  // A promise is more than the share rounded up.
  | promise_too_large(committee: Int, party: Int)
  // A committee's promises and its other shares, rounded down, are more than its size.
  | committee_too_small(committee: Int)
  // A group of parties can't help holding more than their totals. There's a flag for each party.
  | group_over_total(is_member: List<Bool>)

// Checks that the obstacle is real.
pub fn Obstacle.blocks(self, terms: Terms) -> Bool {
  claim if result {
    every table: Table { not is_fair(terms, table) }
  }

  prove every table: Table {
    if is_fair(terms, table) and self is :group_over_total(is_member) {
      table.sum(row => group_places(is_member, row, terms.totals.size))
        == group_places(is_member, terms.totals, terms.totals.size)
    }
  } by {
    if self is :group_over_total(is_member) {
      group_adds_up(terms, table, is_member, terms.totals.size)
    }
  }

  committees = terms.chamber.committees
  match self {
    :promise_too_large(c, p) => 0 <= c < committees.size
      and 0 <= p < terms.totals.size
      and terms.chamber.promised[c][p] > terms.rounded_up(c, p)
    :committee_too_small(c) =>
      0 <= c < committees.size and places_owed(terms, c) > committees[c].size
    :group_over_total(is_member) => is_member.size == terms.totals.size
      and fewest_held(terms, is_member) > group_total(terms, is_member)
  }
}

// The fewest places that a committee can give out.
pub fn places_owed(terms: Terms, committee: Int) -> Int {
  require 0 <= committee < terms.chamber.committees.size
  claim every table: Table {
    if is_fair(terms, table) { result <= table[committee].sum() }
  }

  var owed = 0
  for p in 0..terms.totals.size {
    invariant every table: Table {
      if is_fair(terms, table) { owed <= table[committee][..p].sum() }
    }

    owed += least(terms, committee, p)
  }

  owed
}

pub fn group_total(terms: Terms, is_member: [Bool]) -> Int {
  claim result == group_places(is_member, terms.totals, terms.totals.size)

  var sum = 0
  for p, total in terms.totals {
    if is_member[p] { sum += total }
  }

  sum
}

// The fewest places that a group can hold on all the committees together.
pub fn fewest_held(terms: Terms, is_member: [Bool]) -> Int {
  claim every table: Table {
    if is_fair(terms, table) {
      result <= table.sum(row => group_places(is_member, row, terms.totals.size))
    }
  }

  var held = 0
  for c in 0..terms.chamber.committees.size {
    invariant every table: Table {
      if is_fair(terms, table) {
        held <= table[..c].sum(row => group_places(is_member, row, terms.totals.size))
      }
    }

    (owed, left_over) = lower_bounds(terms, is_member, c)
    held += max(owed, left_over)
  }

  held
}

// On a committee, a group holds at least what it's owed, and at least what's left over when every
// other party's share is rounded up.
fn lower_bounds(terms: Terms, is_member: [Bool], committee: Int) -> (Int, Int) {
  require 0 <= committee < terms.chamber.committees.size
  claim every table: Table {
    if is_fair(terms, table) {
      max(result.0, result.1) <= group_places(is_member, table[committee], terms.totals.size)
    }
  }

  var owed = 0, left_over: Int = terms.chamber.committees[committee].size
  for p in 0..terms.totals.size {
    invariant every table: Table {
      if is_fair(terms, table) {
        row = table[committee]
        held = group_places(is_member, row, p)
        owed <= held and left_over <= held + row.sum() - row[..p].sum()
      }
    }

    prove every table: Table {
      if is_fair(terms, table) {
        least(terms, committee, p) <= table[committee][p] <= terms.rounded_up(committee, p)
      }
    }

    if is_member[p] {
      owed += least(terms, committee, p)
    } else {
      left_over -= terms.rounded_up(committee, p)
    }
  }

  (owed, left_over)
}

// The promises that the obstacle rests on, each as a committee and a party.
pub fn Obstacle.promises(self, terms: Terms) -> List<(Int, Int)> {
  var entries = List<(Int, Int)>()
  match self {
    :promise_too_large(c, p) => entries.push((c, p))
    :committee_too_small(c) => for p in 0..terms.totals.size { entries.push((c, p)) }
    :group_over_total(is_member) => for c in 0..terms.chamber.committees.size {
      (owed, left_over) = lower_bounds(terms, is_member, c)
      for p in 0..terms.totals.size {
        if is_member[p] and owed > left_over { entries.push((c, p)) }
      }
    }
  }

  entries.filter(((c, p)) => terms.chamber.promised[c][p] > terms.rounded_down(c, p))
}

// The places in a row that belong to the group's members among the first `count` parties.
spec fn group_places(is_member: [Bool], row: [Int], count: Int) -> Int {
  if count <= 0 { return 0 }
  last = if is_member.get(count - 1) == true { row.get(count - 1) else 0 } else { 0 }
  group_places(is_member, row, count - 1) + last
}

// In a fair table, a group's places on all the committees come to its members' totals.
proof fn group_adds_up(terms: Terms, table: Table, is_member: [Bool], count: Int) {
  require is_fair(terms, table), 0 <= count <= terms.totals.size
  claim table.sum(row => group_places(is_member, row, count))
    == group_places(is_member, terms.totals, count)

  if count > 0 { group_adds_up(terms, table, is_member, count - 1) }
}
