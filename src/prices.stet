// Evidence that no fair table is closer to the exact shares than a given one.
//
// Give each party and each committee a price, and pay each entry its party's price less its
// committee's for every place. All fair tables are paid the same, since they have the same totals.
// So if no single entry can lower its distance less its pay, no fair table has a lower distance.
//
// Where the government has to have a majority and has only just got one, each of its places may be
// paid a premium too. Any other table with that majority is paid at least as much.
import ./chamber { Table }
import ./rules {
  distance, error, governing, is_closest_with, is_fair, is_fair_with, least, margin, most,
}
import ./terms { Terms }

pub data Prices { parties: List<Int>, committees: List<Int>, premiums: List<Int> }

pub fn Prices.show_closest(self, terms: Terms, majorities: [Int], table: Table) -> Bool {
  proved require is_fair_with(terms, majorities, table)
  claim if result { is_closest_with(terms, majorities, table) }

  if @parties.size != terms.party_count() or @committees.size != table.size { return false }
  if @premiums.size != table.size { return false }
  for c, premium in @premiums {
    if premium == 0 { continue }
    if premium < 0 or not majorities.has(c) or margin(terms.chamber, table, c) != 0 { return false }
  }

  for c, row in table {
    invariant every done in 0..c {
      every p in 0..@parties.size { is_settled(self, terms, done, p, table[done][p]) }
    }

    for p, places in row {
      invariant every done in 0..p { is_settled(self, terms, c, done, row[done]) }

      premium = if terms.chamber.government.parties.has(p) { @premiums[c] } else { 0 }
      pay = i128(@parties[p]) - @committees[c] + premium
      gap = terms.gap(c, p, places)
      if places < most(terms, c, p) and terms.gap(c, p, places + 1) - pay < gap { return false }

      if places > least(terms, c, p) and terms.gap(c, p, places - 1) + pay < gap { return false }
    }
  }

  prove every other: Table {
    if is_fair_with(terms, majorities, other) { distance(terms, table) <= distance(terms, other) }
  } by {
    none_is_closer(self, terms, table, other)
  }

  true
}

spec fn price(prices: [Int], at: Int) -> Int { prices.get(at) else 0 }

// An entry's distance from its share, less its pay.
spec fn net(prices: Prices, terms: Terms, c: Int, p: Int, places: Int) -> Int {
  premium = if terms.chamber.government.parties.has(p) { price(prices.premiums, c) } else { 0 }
  error(terms.chamber, c, p, places)
    - price(prices.parties, p) * places
    - premium * places
    + price(prices.committees, c) * places
}

// The entry is no worse than either neighbor that a fair table could have in its place.
spec fn is_settled(prices: Prices, terms: Terms, c: Int, p: Int, places: Int) -> Bool {
  here = net(prices, terms, c, p, places)
  (not rules.is_allowed(terms, c, p, places + 1) or here <= net(prices, terms, c, p, places + 1))
    and (not rules.is_allowed(terms, c, p, places - 1)
      or here <= net(prices, terms, c, p, places - 1))
}

// The first `count` numbers, each times its price.
spec fn worth(prices: [Int], numbers: [Int], count: Int) -> Int {
  if count <= 0 { return 0 }
  worth(prices, numbers, count - 1) + price(prices, count - 1) * (numbers.get(count - 1) else 0)
}

// The other table's premiums on this committee come to at least as much.
spec fn earns_as_much(prices: Prices, terms: Terms, c: Int, row: [Int], other: [Int]) -> Bool {
  price(prices.premiums, c) * governing(terms.chamber, row, row.size)
    <= price(prices.premiums, c) * governing(terms.chamber, other, other.size)
}

proof fn none_is_closer(prices: Prices, terms: Terms, table: Table, other: Table) {
  require is_fair(terms, table), is_fair(terms, other)
  require every c in 0..table.size { earns_as_much(prices, terms, c, table[c], other[c]) }
  require every c in 0..table.size {
    every p in 0..terms.party_count() { is_settled(prices, terms, c, p, table[c][p]) }
  }

  claim distance(terms, table) <= distance(terms, other)

  rows_are_no_worse(prices, terms, table, other, table.size)
  worth_is_fixed(prices.parties, terms, table, terms.party_count())
  worth_is_fixed(prices.parties, terms, other, terms.party_count())
}

// The parties' prices come to the same amount in every fair table.
proof fn worth_is_fixed(prices: [Int], terms: Terms, table: Table, count: Int) {
  require is_fair(terms, table), 0 <= count <= terms.party_count()
  claim table.sum(row => worth(prices, row, count)) == worth(prices, terms.totals, count)

  if count > 0 {
    worth_is_fixed(prices, terms, table, count - 1)
    p = count - 1
    sum_scaled(table, price(prices, p), row => row[p], row => price(prices, p) * row[p])
  }
}

proof fn rows_are_no_worse(prices: Prices, terms: Terms, table: Table, other: Table, count: Int) {
  require is_fair(terms, table), is_fair(terms, other), 0 <= count <= table.size
  require every c in 0..table.size { earns_as_much(prices, terms, c, table[c], other[c]) }
  require every c in 0..table.size {
    every p in 0..terms.party_count() { is_settled(prices, terms, c, p, table[c][p]) }
  }

  claim range_list(0, count).sum(c => rules.row_distance(terms.chamber, c, table[c]))
      - table[..count].sum(row => worth(prices.parties, row, terms.party_count()))
    <= range_list(0, count).sum(c => rules.row_distance(terms.chamber, c, other[c]))
      - other[..count].sum(row => worth(prices.parties, row, terms.party_count()))

  if count > 0 {
    c = count - 1
    rows_are_no_worse(prices, terms, table, other, c)
    entries_are_no_worse(prices, terms, c, table[c], other[c], terms.party_count())
  }
}

proof fn entries_are_no_worse(
  prices: Prices,
  terms: Terms,
  c: Int,
  row: [Int],
  other: [Int],
  count: Int,
) {
  require 0 <= count <= row.size, row.size == other.size
  require every p in 0..row.size {
    rules.is_allowed(terms, c, p, row[p])
      and rules.is_allowed(terms, c, p, other[p])
      and is_settled(prices, terms, c, p, row[p])
  }

  claim range_list(0, count).sum(p => error(terms.chamber, c, p, row[p]))
      - worth(prices.parties, row, count)
      - price(prices.premiums, c) * governing(terms.chamber, row, count)
      + price(prices.committees, c) * row[..count].sum()
    <= range_list(0, count).sum(p => error(terms.chamber, c, p, other[p]))
      - worth(prices.parties, other, count)
      - price(prices.premiums, c) * governing(terms.chamber, other, count)
      + price(prices.committees, c) * other[..count].sum()

  if count > 0 {
    p = count - 1
    entries_are_no_worse(prices, terms, c, row, other, p)

    // Two allowed entries are equal or neighbors.
    prove -1 <= row[p] - other[p] <= 1
    prove net(prices, terms, c, p, row[p]) <= net(prices, terms, c, p, other[p])
  }
}
