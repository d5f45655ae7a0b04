// A slow model, written from the spec: it lists every table that keeps the rules.
import random

pub data Case { strengths: List<Int>, sizes: List<Int>, promises: List<(Int, Int, Int)> }

// The numbers are small, so that ties and whole shares are common. Most promises ask for a share to
// be rounded up, since those are the ones that conflict.
pub fn random_case(seed: Int) -> Case {
  var rng = random.new(u64(seed))
  var strengths = List<Int>(), sizes = List<Int>(), promises = List<(Int, Int, Int)>()
  for _ in 0..2 + rng.below(4) { strengths.push(rng.below(12)) }
  strengths[0] += 1
  for _ in 0..1 + rng.below(4) { sizes.push(rng.below(13)) }

  rarity = 3 + rng.below(12)
  for c, size in sizes {
    for p, strength in strengths {
      if rng.below(rarity) > 0 { continue }
      up = (size * strength).ceil_div(strengths.sum())
      promises.push((c, p, if rng.below(8) == 0 { rng.below(up + 2) } else { up }))
    }
  }

  Case { strengths, sizes, promises }
}

pub fn Case.fair_tables(self, totals: [Int]) -> List<List<List<Int>>> {
  var tables: List<List<List<Int>>> = [[]]
  for c in 0..@sizes.size {
    var longer = List<List<List<Int>>>()
    for row in @fair_rows(c) {
      for table in tables { longer.push(table + [row]) }
    }

    tables = longer
  }

  tables.filter(table => List.filled_by(totals.size, p => table.sum(row => row[p])) == totals)
}

fn Case.fair_rows(self, c: Int) -> List<List<Int>> {
  var rows: List<List<Int>> = [[]]
  for p in 0..@strengths.size {
    var longer = List<List<Int>>()
    for places in 0..=@sizes[c] {
      if @error(c, p, places) >= @strengths.sum() { continue }
      if @promises.any(((on, to, promised)) => on == c and to == p and places < promised) {
        continue
      }

      for row in rows { longer.push(row + [places]) }
    }

    rows = longer
  }

  rows.filter(row => row.sum() == @sizes[c])
}

fn Case.error(self, c: Int, p: Int, places: Int) -> Int {
  (places * @strengths.sum() - @sizes[c] * @strengths[p]).abs()
}

// The table's distance from the shares, and then from the old table. Less is better.
pub fn Case.score(self, table: [List<Int>], old_table: [List<Int>]) -> (Int, Int) {
  var distance = 0, changes = 0
  for c, row in table {
    for p, places in row {
      distance += @error(c, p, places)
      changes += (places - old_table[c][p]).abs()
    }
  }

  (distance, changes)
}
