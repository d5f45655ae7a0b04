import random

fn moves_between(before: Table, after: Table) -> List<List<(Int, Int, Int)>> {
  between(before, after).map(exchange => exchange.moves.map(m => (m.committee, m.from, m.to)))
}

test "equal tables need no exchange" {
  expect moves_between([[1, 2]], [[1, 2]]) == []
  expect moves_between([], []) == []
}

test "two parties swap places, twice" {
  expect moves_between([[2, 0], [0, 2]], [[0, 2], [2, 0]])
    == [[(0, 0, 1), (1, 1, 0)], [(0, 0, 1), (1, 1, 0)]]
}

test "three parties pass places round a ring" {
  expect moves_between([[1, 0, 0], [0, 1, 0], [0, 0, 1]], [[0, 1, 0], [0, 0, 1], [1, 0, 0]])
    == [[(0, 0, 1), (1, 1, 2), (2, 2, 0)]]
}

// The nth member sits on committee n % 5.
fn seated(parties: [Int]) -> Table {
  var table = List.filled(5, List.filled(6, 0))
  for n, party in parties { table[n % 5][party] += 1 }
  table
}

test "the exchanges lead to the new table, and no place moves twice" (seed: u64, size: u8) {
  var rng = random.new(seed), members = List<Int>()
  for _ in 0..size { members.push(rng.below(6)) }
  var table = seated(members)
  rng.shuffle(edit members)
  after = seated(members)

  for exchange in between(table, after) {
    for Move { committee, from, to } in exchange.moves {
      expect table[committee][from] > after[committee][from]
      expect table[committee][to] < after[committee][to]
      table[committee][from] -= 1
      table[committee][to] += 1
    }

    for party in 0..6 {
      expect table.sum(row => row[party]) == members.count(p => p == party)
    }
  }

  expect table == after
}
