// The reasons why there can be no fair table, or none with some majorities, and the proof that each
// one is enough.
import ./chamber { Table }
import ./rules {
  fills_committees, governing, is_fair, is_fair_with, is_possible_with, is_row_allowed_unpromised,
  is_fair_unpromised, least, most, smallest_majority,
}
import ./terms { Terms }

pub type Obstacle =
  // A promise is more than the share rounded up.
  | promise_too_large(committee: Int, party: Int)
  // A committee's promises and its other shares, rounded down, are more than its size.
  | committee_too_small(committee: Int)
  // A group of parties can't help holding more than their totals. There's a flag for each party.
  | group_over_total(is_member: List<Bool>)
  // An entry that a sitting committee keeps isn't its share, rounded up or down.
  | sitting_not_rounded(committee: Int, party: Int)
  // An entry that a sitting committee keeps is less than was promised.
  | sitting_breaks_promise(committee: Int, party: Int)

// Checks that the obstacle is real.
pub fn Obstacle.blocks(self, terms: Terms) -> Bool {
  claim if result {
    every table: Table { not is_fair(terms, table) }
  }

  prove every table: Table {
    if is_fair(terms, table) and self is :group_over_total(is_member) {
      table.sum(row => group_places(is_member, row, terms.party_count()))
        == group_places(is_member, terms.totals, terms.party_count())
    }
  } by {
    if self is :group_over_total(is_member) {
      group_adds_up(terms, table, is_member, terms.party_count())
    }
  }

  committees = terms.chamber.committees
  match self {
    :promise_too_large(c, p) => 0 <= c < committees.size
      and 0 <= p < terms.party_count()
      and terms.chamber.promised[c][p] > terms.rounded_up(c, p)
    :committee_too_small(c) =>
      0 <= c < committees.size and places_owed(terms, c) > committees[c].size
    :group_over_total(is_member) => is_member.size == terms.party_count()
      and fewest_held(terms, is_member) > group_total(terms, is_member)
    :sitting_not_rounded(c, p) => is_sitting_entry(terms, c, p)
      and not terms.rounded_down(c, p) <= terms.sitting_places(c)[p] <= terms.rounded_up(c, p)
    :sitting_breaks_promise(c, p) =>
      is_sitting_entry(terms, c, p) and terms.sitting_places(c)[p] < terms.chamber.promised[c][p]
  }
}

fn is_sitting_entry(terms: Terms, c: Int, p: Int) -> Bool {
  terms.chamber.committees.get(c) is some(committee)
    and committee.sitting
    and 0 <= p < terms.party_count()
}

// To give the government some majorities, a group of parties would have to hold more than their
// totals. There's a flag for each party. The group is empty if a committee's shares are too small
// for a majority, even rounded up, or if it sits without one.
pub data Shortage { is_member: List<Bool> }

// Checks that the shortage is real.
pub fn Shortage.blocks(self, terms: Terms, majorities: [Int]) -> Bool {
  claim if result { not is_possible_with(terms, majorities) }

  if @is_member.size != terms.party_count() { return false }

  var held = 0
  for c in 0..terms.chamber.committees.size {
    invariant every table: Table {
      if is_fair_with(terms, majorities, table) {
        held <= table[..c].sum(row => group_places(@is_member, row, terms.party_count()))
      }
    }

    (owed, left_over) = lower_bounds(terms, @is_member, c)
    var fewest = max(owed, left_over)
    if majorities.has(c) {
      fewest = max(fewest, held_for_majority(terms, @is_member, c))
    }

    held += fewest
  }

  prove every table: Table {
    if is_fair(terms, table) {
      table.sum(row => group_places(@is_member, row, terms.party_count()))
        == group_places(@is_member, terms.totals, terms.party_count())
    }
  } by {
    group_adds_up(terms, table, @is_member, terms.party_count())
  }

  held > group_total(terms, @is_member)
}

// Where the government has a majority, the group's members in it hold whatever its other parties
// can't, and the group's other members hold at least what they're owed.
fn held_for_majority(terms: Terms, is_member: [Bool], committee: Int) -> Int {
  require 0 <= committee < terms.chamber.committees.size
  claim every table: Table {
    if is_fair(terms, table) and rules.controls(terms.chamber, table, committee) {
      result <= group_places(is_member, table[committee], terms.party_count())
    }
  }

  spec needed = smallest_majority(terms.chamber, committee)
  var held = smallest_majority(terms.chamber, committee)
  for p in 0..terms.party_count() {
    invariant every table: Table {
      if is_fair(terms, table) {
        row = table[committee]
        held <= group_places(is_member, row, p) + needed - governing(terms.chamber, row, p)
      }
    }

    // This is the only fact about fairness that the step needs.
    prove every table: Table {
      if is_fair(terms, table) {
        least(terms, committee, p) <= table[committee][p] <= most(terms, committee, p)
      }
    }

    governs = terms.chamber.government.parties.has(p)
    if governs and not is_member[p] { held -= most(terms, committee, p) }
    if is_member[p] and not governs { held += least(terms, committee, p) }
  }

  held
}

// The bounds below are claimed of more than fair tables. They're only printed when there's no fair
// table, and then any figure would be a bound on those.

// The fewest places that a committee can give out.
pub fn places_owed(terms: Terms, committee: Int) -> Int {
  require 0 <= committee < terms.chamber.committees.size
  claim every row: List<Int> {
    if is_row_allowed_unpromised(terms, committee, row)
        and every p in 0..row.size { keeps(terms, committee, p, row) } {
      result <= row.sum()
    }
  }

  var owed = 0
  for p in 0..terms.party_count() {
    invariant every row: List<Int> {
      if is_row_allowed_unpromised(terms, committee, row)
          and every done in 0..p { keeps(terms, committee, done, row) } {
        owed <= row[..p].sum()
      }
    }

    owed += least(terms, committee, p)
  }

  owed
}

pub fn group_total(terms: Terms, is_member: [Bool]) -> Int {
  claim result == group_places(is_member, terms.totals, terms.party_count())

  var sum = 0
  for p, total in terms.totals {
    if is_member[p] { sum += total }
  }

  sum
}

// The fewest places that a group can hold on all the committees together.
pub fn fewest_held(terms: Terms, is_member: [Bool]) -> Int {
  claim every table: Table {
    if fills_committees(terms, table) and every c, row in table {
      not rests_on_promises(terms, is_member, c) or keeps_for_group(terms, is_member, c, row)
    } {
      result <= table.sum(row => group_places(is_member, row, terms.party_count()))
    }
  }

  var held = 0
  for c in 0..terms.chamber.committees.size {
    invariant every table: Table {
      if fills_committees(terms, table) and every done in 0..c {
        not rests_on_promises(terms, is_member, done)
          or keeps_for_group(terms, is_member, done, table[done])
      } {
        held <= table[..c].sum(row => group_places(is_member, row, terms.party_count()))
      }
    }

    (owed, left_over) = lower_bounds(terms, is_member, c)
    held += max(owed, left_over)
  }

  held
}

// On a committee, a group holds at least what it's owed, and at least what's left over when every
// other party has the most that it can.
fn lower_bounds(terms: Terms, is_member: [Bool], committee: Int) -> (Int, Int) {
  require 0 <= committee < terms.chamber.committees.size
  claim every row: List<Int> {
    if is_row_allowed_unpromised(terms, committee, row)
        and row.sum() == terms.chamber.committees[committee].size {
      held = group_places(is_member, row, terms.party_count())
      result.1 <= held
        and (result.0 <= held or not keeps_for_group(terms, is_member, committee, row))
    }
  }

  spec size = terms.chamber.committees[committee].size
  var owed = 0, left_over: Int = terms.chamber.committees[committee].size
  for p in 0..terms.party_count() {
    invariant every row: List<Int> {
      if is_row_allowed_unpromised(terms, committee, row) {
        held = group_places(is_member, row, p)
        left_over <= held + size - row[..p].sum()
          and (owed <= held or not keeps_for_group(terms, is_member, committee, row))
      }
    }

    prove every row: List<Int> {
      if is_row_allowed_unpromised(terms, committee, row) {
        terms.rounded_down(committee, p) <= row[p] <= terms.rounded_up(committee, p)
      }
    }

    if is_member[p] {
      owed += least(terms, committee, p)
    } else {
      left_over -= most(terms, committee, p)
    }
  }

  (owed, left_over)
}

fn rests_on_promises(terms: Terms, is_member: [Bool], committee: Int) -> Bool {
  (owed, left_over) = lower_bounds(terms, is_member, committee)
  owed > left_over
}

// The promises that the obstacle rests on, each as a committee and a party.
pub fn Obstacle.promises(self, terms: Terms) -> List<(Int, Int)> {
  // They can't all be kept, even if every other promise is given up.
  claim if @blocks(terms) returns true {
    every table: Table {
      not (is_fair_unpromised(terms, table) and keeps_all(terms, result, table))
    }
  }

  match self {
    :sitting_not_rounded(c, p) => {
      // No promise is to blame, since the entry would be ruled out without any.
      prove every table: Table {
        if is_fair_unpromised(terms, table) and is_sitting_entry(terms, c, p) {
          table[c][p] == terms.sitting_places(c)[p]
            and terms.rounded_down(c, p) <= table[c][p] <= terms.rounded_up(c, p)
        }
      }

      []
    }
    :promise_too_large(c, p) | :sitting_breaks_promise(c, p) => {
      entries: List<(Int, Int)> = [(c, p)]
      prove every table: Table {
        if is_fair_unpromised(terms, table) and keeps_all(terms, entries, table) {
          keeps(terms, c, p, table[c])
        }
      } by {
        prove entries[0].0 == c and entries[0].1 == p
      }

      entries
    }
    :committee_too_small(c) => {
      entries = binding_promises(terms, c, List.filled(terms.party_count(), true))
      prove every table: Table {
        if is_fair_unpromised(terms, table) and keeps_all(terms, entries, table) {
          is_row_allowed_unpromised(terms, c, table[c])
            and every p in 0..table[c].size { keeps(terms, c, p, table[c]) }
        }
      }

      entries
    }
    :group_over_total(is_member) => group_promises(terms, is_member)
  }
}

fn group_promises(terms: Terms, is_member: [Bool]) -> List<(Int, Int)> {
  claim if fewest_held(terms, is_member) returns held
      and held > group_places(is_member, terms.totals, terms.party_count()) {
    every table: Table {
      not (is_fair_unpromised(terms, table) and keeps_all(terms, result, table))
    }
  }

  var entries = List<(Int, Int)>()
  for c in 0..terms.chamber.committees.size {
    invariant every table: Table {
      if fills_committees(terms, table) and keeps_all(terms, entries, table) {
        every done in 0..c {
          not rests_on_promises(terms, is_member, done)
            or keeps_for_group(terms, is_member, done, table[done])
        }
      }
    }

    if rests_on_promises(terms, is_member, c) {
      entries.append(binding_promises(terms, c, is_member))
    }
  }

  prove every table: Table {
    if is_fair_unpromised(terms, table) {
      fills_committees(terms, table)
        and table.sum(row => group_places(is_member, row, terms.party_count()))
          == group_places(is_member, terms.totals, terms.party_count())
    }
  } by {
    group_adds_up(terms, table, is_member, terms.party_count())
  }

  entries
}

// A group's promises on a committee, apart from those that rounding down would keep anyway.
fn binding_promises(terms: Terms, c: Int, is_member: [Bool]) -> List<(Int, Int)> {
  require 0 <= c < terms.chamber.committees.size
  claim every table: Table {
    if fills_committees(terms, table) and keeps_all(terms, result, table) {
      keeps_for_group(terms, is_member, c, table[c])
    }
  }

  var entries = List<(Int, Int)>()
  for p in 0..terms.party_count() {
    invariant every table: Table {
      if fills_committees(terms, table) and keeps_all(terms, entries, table) {
        every done in 0..p {
          is_member.get(done) != true or keeps(terms, c, done, table[c])
        }
      }
    }

    if is_member[p] and terms.chamber.promised[c][p] > terms.rounded_down(c, p) {
      entries.push((c, p))
    }
  }

  entries
}

// A committee's row gives the party what it was promised there.
spec fn keeps(terms: Terms, c: Int, p: Int, row: [Int]) -> Bool {
  terms.chamber.promised.get(c) is some(promised)
    and 0 <= p < min(row.size, promised.size)
    and row[p] >= promised[p]
}

spec fn keeps_for_group(terms: Terms, is_member: [Bool], c: Int, row: [Int]) -> Bool {
  every p in 0..row.size { is_member.get(p) != true or keeps(terms, c, p, row) }
}

pub spec fn keeps_all(terms: Terms, entries: [(Int, Int)], table: Table) -> Bool {
  every entry in entries {
    table.get(entry.0) is some(row) and keeps(terms, entry.0, entry.1, row)
  }
}

// The places in a row that belong to the group's members among the first `count` parties.
spec fn group_places(is_member: [Bool], row: [Int], count: Int) -> Int {
  if count <= 0 { return 0 }
  last = if is_member.get(count - 1) == true { row.get(count - 1) else 0 } else { 0 }
  group_places(is_member, row, count - 1) + last
}

// If a table adds up, a group's places on all the committees come to its members' totals.
proof fn group_adds_up(terms: Terms, table: Table, is_member: [Bool], count: Int) {
  require is_fair_unpromised(terms, table), 0 <= count <= terms.party_count()
  claim table.sum(row => group_places(is_member, row, count))
    == group_places(is_member, terms.totals, count)

  if count > 0 { group_adds_up(terms, table, is_member, count - 1) }
}
