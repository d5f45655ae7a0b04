// Breaks the difference between two tables into exchanges.
import graph { Graph }
import ./chamber { Table }

// One place on a committee passes from one party to another.
pub data Move { committee: Int, from: Int, to: Int }

// A ring of moves: each party that gains a place gives one up in the next move.
pub type Exchange { pub readonly moves: List<Move> }
  claim @moves.size > 0, @moves[@moves.size - 1].to == @moves[0].from
  claim every i in 1..@moves.size { @moves[i - 1].to == @moves[i].from }

// The places that a party gains on a committee by these moves, less those that it gives up.
pub spec fn gain(moves: [Move], committee: Int, party: Int) -> Int {
  moves.count(move => move.committee == committee and move.to == party)
    - moves.count(move => move.committee == committee and move.from == party)
}

// Making the exchanges turns each entry of one table into the other's.
pub spec fn lead_to(before: Table, exchanges: [Exchange], after: Table) -> Bool {
  is_same_shape(before, after) and every c, row in before {
    every p, places in row {
      after[c][p] == places + exchanges.sum(exchange => gain(exchange.moves, c, p))
    }
  }
}

// No move is on a committee that's the same in both tables, as one with a bare mark is.
pub spec fn is_needed(before: Table, moves: [Move], after: Table) -> Bool {
  every move in moves { before.get(move.committee) != after.get(move.committee) }
}

// The tables have to have the same totals, by committee and by party.
pub fn between(before: Table, after: Table) -> List<Exchange> {
  require before.size == after.size
  claim lead_to(before, result, after)
  claim result.is_empty() == (before == after)
  claim every exchange in result { is_needed(before, exchange.moves, after) }

  var table = copy before, exchanges = List<Exchange>()
  while table != after {
    invariant lead_to(before, exchanges, table)

    exchange = next_exchange(table, after)
    if exchange.moves.any(move => before[move.committee] == after[move.committee]) {
      panic("every move is toward the goal")
    }

    apply(edit table, exchange.moves)
    exchanges.push(exchange)
  }

  exchanges
}

spec fn is_same_shape(a: Table, b: Table) -> Bool {
  a.size == b.size and every c in 0..a.size { a[c].size == b[c].size }
}

fn apply(edit table: Table, moves: [Move]) {
  claim is_same_shape(table, old table)
  claim every c, row in old table {
    every p, places in row { table[c][p] == places + gain(moves, c, p) }
  }

  for move in moves {
    table[move.committee][move.from] -= 1
    table[move.committee][move.to] += 1
  }
}

// Finds the shortest exchange that takes a place from the first entry that has too many, and only
// makes moves toward the goal.
fn next_exchange(table: Table, goal: Table) -> Exchange {
  // The nodes are the parties and then the committees. A party leads to each committee where it
  // has too many places, and a committee to each party that has too few there.
  party_count = table[0].size
  flows = Graph.filled_by(party_count + table.size, (edges, node) => {
    if node < party_count {
      for c, row in table {
        if row[node] > goal[c][node] { edges.add(party_count + c) }
      }
    } else {
      for p, places in table[node - party_count] {
        if places < goal[node - party_count][p] { edges.add(p) }
      }
    }
  })

  (committee, giver) = first_surplus(table, goal)
  path = flows.shortest_path(party_count + committee, node => node == giver)
    else panic("with equal totals, a place that's given up can always be made good")

  // The path is a committee and the party that gains there, in turn, and it ends at the giver.
  var moves = List<Move>(), from = giver
  for pair in path.chunks(2) {
    moves.push(Move { committee: pair[0] - party_count, from, to: pair[1] })
    from = pair[1]
  }

  if moves.is_empty() or from != giver { panic("a path ends at its goal") }
  Exchange { moves }
}

fn first_surplus(table: Table, goal: Table) -> (Int, Int) {
  for c, row in table {
    for p, places in row {
      if places > goal[c][p] { return (c, p) }
    }
  }

  panic("if tables with equal totals differ, some entry has too many places")
}

// No exchange changes a party's total. No move can change a committee's size.
pub proof fn totals_are_kept(exchange: Exchange, party: Int) {
  claim exchange.moves.count(move => move.to == party)
    == exchange.moves.count(move => move.from == party)

  chain_passes_one_place(exchange, party, exchange.moves.size)
}

proof fn chain_passes_one_place(exchange: Exchange, party: Int, count: Int) {
  require 1 <= count <= exchange.moves.size

  spec chain = exchange.moves[..count]
  claim chain.count(move => move.to == party) + (if chain[0].from == party { 1 } else { 0 })
    == chain.count(move => move.from == party) + (if chain[count - 1].to == party { 1 } else { 0 })

  if count > 1 { chain_passes_one_place(exchange, party, count - 1) }
}
