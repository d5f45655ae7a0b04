// A slow model, written from the spec: it lists every table that keeps the rules.
import random

pub data Case {
  strengths: List<Int>,
  sizes: List<Int>,
  promises: List<(Int, Int, Int)>,  // Each has a committee, a party and a number of places.
  government: List<Int> = [],
  required: List<Int> = [],
  wanted: List<Int> = [],
  sitting: List<Int> = [],
  appointed: Map<Int, List<Int>> = Map(),  // The records of those that have one, if they sit.
  old_table: List<List<Int>> = [],         // It's only needed if a committee is sitting.
}

pub fn Case.new(
  strengths: [Int],
  sizes: [Int],
  promises: [(Int, Int, Int)] = [],
  government: [Int] = [],
  required: [Int] = [],
  wanted: [Int] = [],
  sitting: [Int] = [],
) -> Case {
  Case { strengths, sizes, promises, government, required, wanted, sitting }
}

// The numbers are small, so that ties and whole shares are common. Most promises ask for a share to
// be rounded up, since those are the ones that conflict.
pub fn random_case(seed: Int) -> Case {
  var rng = random.new(u64(seed))
  var strengths = List<Int>(), sizes = List<Int>()
  for _ in 0..2 + rng.below(4) { strengths.push(rng.below(12)) }
  strengths[0] += 1
  for _ in 0..1 + rng.below(4) { sizes.push(rng.below(13)) }
  with_random_promises(strengths, sizes, edit rng)
}

// The strengths and sizes of chambers where the old module's own totals can't be met. Drawn ones
// are hardly ever like that, so these come from trying every chamber of five parties with strengths
// up to 10, and two committees of up to 12.
const unlucky_chambers: List<([Int; 5], [Int; 2])> = [
  ([3, 3, 2, 2, 2], [4, 6]),
  ([4, 4, 4, 3, 3], [6, 9]),
  ([5, 5, 4, 4, 2], [8, 10]),
  ([5, 5, 5, 3, 3], [4, 7]),
  ([6, 5, 5, 2, 2], [4, 10]),
  ([6, 6, 1, 1, 1], [1, 5]),
  ([7, 7, 6, 2, 2], [7, 12]),
  ([8, 3, 3, 2, 2], [6, 9]),
  ([9, 6, 5, 5, 5], [10, 12]),
  ([9, 8, 3, 2, 2], [8, 12]),
  ([10, 4, 4, 3, 3], [8, 12]),
  ([10, 10, 7, 7, 1], [5, 7]),
]

pub fn unlucky_case(seed: Int) -> Case {
  var rng = random.new(u64(seed))
  (listed, sizes) = unlucky_chambers[seed % unlucky_chambers.size]
  var strengths = copy listed[..]
  rng.shuffle(edit strengths)
  with_random_promises(strengths, sizes, edit rng)
}

// Most of these governments have about half of the strength, so that majorities compete.
pub fn governed_case(seed: Int) -> Case {
  var rng = random.new(u64(seed))
  var strengths = List<Int>(), sizes = List<Int>()
  for _ in 0..3 + rng.below(3) { strengths.push(rng.below(12)) }
  for _ in 0..2 + rng.below(4) { sizes.push(rng.below(13)) }

  var parties = List.filled_by(strengths.size, p => p)
  rng.shuffle(edit parties)
  government = parties[..1 + rng.below(parties.size - 1)]
  lead = 2 * government.sum(p => strengths[p]) - strengths.sum()
  if rng.below(8) > 0 {
    strengths[if lead < 0 { parties[0] } else { parties[parties.size - 1] }] += lead.abs()
  }

  strengths[parties[0]] += 1 + rng.below(2)

  var committees = List.filled_by(sizes.size, c => c)
  rng.shuffle(edit committees)
  asked = committees[min(rng.below(2), rng.below(2))..]
  count = if rng.below(2) == 0 { 0 } else { rng.below(asked.size + 1) }
  Case {
    ..with_random_promises(strengths, sizes, edit rng),
    government,
    required: asked[..count],
    wanted: asked[count..],
  }
}

fn with_random_promises(strengths: [Int], sizes: [Int], edit rng: random.Rng) -> Case {
  var promises = List<(Int, Int, Int)>()
  rarity = 3 + rng.below(12)
  for c, size in sizes {
    for p, strength in strengths {
      if rng.below(rarity) > 0 { continue }
      up = (size * strength).ceil_div(strengths.sum())
      promises.push((c, p, if rng.below(8) == 0 { rng.below(up + 2) } else { up }))
    }
  }

  Case { strengths, sizes, promises }
}

// A table that another old module might give. Its shares are rounded down, and the places that are
// left go to anyone, so its totals are often impossible.
pub fn Case.careless_table(self, seed: Int) -> List<List<Int>> {
  var rng = random.new(u64(seed)), table = List<List<Int>>()
  for size in @sizes {
    var row = @strengths.map(strength => size * strength / @strengths.sum())
    for _ in row.sum()..size { row[rng.below(row.size)] += 1 }
    table.push(row)
  }

  table
}

pub fn Case.fair_tables(self, totals: [Int]) -> List<List<List<Int>>> {
  var tables: List<List<List<Int>>> = [[]]
  for c in 0..@sizes.size {
    var longer = List<List<List<Int>>>()
    for row in @fair_rows(c) {
      for table in tables { longer.push(table + [row]) }
    }

    tables = longer
  }

  tables.filter(table => List.filled_by(totals.size, p => table.sum(row => row[p])) == totals)
}

fn Case.fair_rows(self, c: Int) -> List<List<Int>> {
  var rows: List<List<Int>> = [[]]
  for p in 0..@strengths.size {
    var longer = List<List<Int>>()
    for places in 0..=@sizes[c] {
      if @error(c, p, places) >= @strengths.sum() { continue }
      if @promises.any(((on, to, promised)) => on == c and to == p and places < promised) {
        continue
      }

      for row in rows { longer.push(row + [places]) }
    }

    rows = longer
  }

  rows.filter(row => row.sum() == @sizes[c] and (not @sitting.has(c) or row == @sitting_places(c)))
}

// The places that a sitting committee has to keep.
pub fn Case.sitting_places(self, c: Int) -> List<Int> { @appointed.get(c) else @old_table[c] }

// A row that fills the committee. It's usually rounded, but owes nothing to the old table.
pub fn Case.random_row(self, c: Int, edit rng: random.Rng) -> List<Int> {
  if rng.below(8) == 0 { return @careless_table(rng.below(1000))[c] }
  rows = Case { ..self, promises: [], sitting: [] }.fair_rows(c)
  rows[rng.below(rows.size)]
}

// The fewest and the most places that some parties can hold together, on committees that are filled
// fairly one by one. It's none if there's a committee that can't be.
pub fn Case.range_held(self, parties: [Int]) -> (Int, Int)? {
  var fewest = 0, most = 0
  for c in 0..@sizes.size {
    held = @fair_rows(c).map(row => parties.sum(p => row[p]))
    fewest += try held.min()
    most += try held.max()
  }

  (fewest, most)
}

// The fewest and the most places that are the share, rounded up or down.
pub fn Case.roundings(self, c: Int, p: Int) -> (Int, Int) {
  near = List.filled_by(@sizes[c] + 1, n => n).filter(n => @error(c, p, n) < @strengths.sum())
  (near[0], near[near.size - 1])
}

pub fn Case.promised(self, c: Int, p: Int) -> Int {
  @promises.sum(((on, to, places)) => if on == c and to == p { places } else { 0 })
}

pub fn Case.error(self, c: Int, p: Int, places: Int) -> Int {
  (places * @strengths.sum() - @sizes[c] * @strengths[p]).abs()
}

// The table's distance from the shares, and then from the old table. Less is better.
pub fn Case.score(self, table: [List<Int>], old_table: [List<Int>]) -> (Int, Int) {
  var distance = 0, changes = 0
  for c, row in table {
    for p, places in row {
      distance += @error(c, p, places)
      changes += (places - old_table[c][p]).abs()
    }
  }

  (distance, changes)
}

// The table is one of the candidates, and none of them has a better score.
pub fn Case.expect_best(
  self,
  table: List<List<Int>>,
  candidates: [List<List<Int>>],
  old_table: [List<Int>],
) {
  expect candidates.has(table)
  expect @score(table, old_table) == candidates.map(other => @score(other, old_table)).min()
}

pub fn Case.has_majority(self, table: [List<Int>], c: Int) -> Bool {
  2 * @government.sum(p => table[c][p]) > @sizes[c]
}

pub fn Case.needed(self, c: Int) -> Int {
  var places = 0
  while places <= @sizes[c] - places { places += 1 }
  places
}

// Those of the tables that have a majority on each of these committees.
pub fn Case.having(self, tables: [List<List<Int>>], committees: [Int]) -> List<List<List<Int>>> {
  tables.filter(table => committees.all(c => @has_majority(table, c)))
}

// Some fair table has the required majorities.
pub fn Case.has_table(self, totals: [Int]) -> Bool {
  not @having(@fair_tables(totals), @required).is_empty()
}

// The fair tables that closeness has to choose among.
pub fn Case.finalists(self, fair: [List<List<Int>>]) -> List<List<List<Int>>> {
  var tables = @having(fair, @required)
  for c in @wanted {
    narrower = @having(tables, [c])
    if not narrower.is_empty() { tables = narrower }
  }

  tables
}
