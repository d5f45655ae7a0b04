// Decides which of the government's majorities the new table has. Each function starts from
// `closest`, the table that would be chosen if there were no government.
import ./chamber { Table }
import ./rounding { with_majorities }
import ./rules { controls, distance, is_closest_with, is_fair, is_fair_with, is_possible_with }
import ./terms { Terms }

// The table is fair and has every required majority. It has each wanted one that can be had along
// with those and the more important ones that it has. No table with all of these is closer.
pub spec fn is_best(terms: Terms, table: Table) -> Bool {
  government = terms.chamber.government
  is_fair_with(terms, government.required, table)
    and (every rank, c in government.wanted {
      every rival: Table {
        if keeps_up(terms, rival, table, rank) and controls(terms.chamber, rival, c) {
          controls(terms.chamber, table, c)
        }
      }
    })
    and every rival: Table {
      if keeps_up(terms, rival, table, government.wanted.size) {
        distance(terms, table) <= distance(terms, rival)
      }
    }
}

// The rival is fair and has every required majority. Of the first `count` wanted ones, it has each
// that the table has.
spec fn keeps_up(terms: Terms, rival: Table, table: Table, count: Int) -> Bool {
  chamber = terms.chamber
  is_fair_with(terms, chamber.government.required, rival)
    and every rank, c in chamber.government.wanted {
      if rank < count and controls(chamber, table, c) { controls(chamber, rival, c) }
    }
}

// No fair table has the wanted majority at this rank, along with the required ones and the more
// important ones that were won.
spec fn is_out_of_reach(terms: Terms, won: [Int], rank: Int) -> Bool {
  chamber = terms.chamber
  chamber.government.wanted.get(rank) is some(c) and every rival: Table {
    not (is_fair_with(terms, chamber.government.required, rival)
      and controls(chamber, rival, c)
      and every higher, k in chamber.government.wanted {
        if higher < rank and won.has(k) { controls(chamber, rival, k) }
      })
  }
}

// Returns none if the required majorities can't all be had.
pub fn best_table(terms: Terms, closest: Table) -> Table? {
  claim if result is some(table) {
    is_best(terms, table)
  } else {
    not is_possible_with(terms, terms.chamber.government.required)
  }

  government = terms.chamber.government
  var won = copy government.required
  var table = try with_majorities(terms, won, closest)
  for rank, c in government.wanted {
    // The table is the closest with what's been won, so the next search can go on from it.
    invariant is_closest_with(terms, won, table)

    // Keeping later majorities never brings back one that was passed over.
    invariant every done in 0..rank {
      won.has(government.wanted[done]) or is_out_of_reach(terms, won, done)
    }

    more = copy won + [c]
    table = with_majorities(terms, more, table) else {
      proof passed_over(terms, won, more, rank)
      continue
    }

    proof still_out_of_reach(terms, won, more, rank)
    won = more
  }

  proof won_is_best(terms, won, table)
  table
}

// Each of the won committees is required, or is among the first `count` wanted ones.
spec fn were_asked(terms: Terms, won: [Int], count: Int) -> Bool {
  government = terms.chamber.government
  every k in won {
    government.required.has(k) or any rank, c in government.wanted { rank < count and c == k }
  }
}

proof fn passed_over(terms: Terms, won: [Int], more: [Int], rank: Int) {
  require 0 <= rank < terms.chamber.government.wanted.size, were_asked(terms, won, rank)
  require more == won + [terms.chamber.government.wanted[rank]], not is_possible_with(terms, more)
  claim is_out_of_reach(terms, won, rank)
}

proof fn still_out_of_reach(terms: Terms, won: [Int], more: [Int], count: Int) {
  require every k in won { more.has(k) }
  claim every rank in 0..count {
    if is_out_of_reach(terms, won, rank) { is_out_of_reach(terms, more, rank) }
  }
}

proof fn won_is_best(terms: Terms, won: [Int], table: Table) {
  require is_closest_with(terms, won, table)
  require every c in terms.chamber.government.required { won.has(c) }
  require were_asked(terms, won, terms.chamber.government.wanted.size)
  require every rank, c in terms.chamber.government.wanted {
    won.has(c) or is_out_of_reach(terms, won, rank)
  }

  claim is_best(terms, table)

  prove every rival: Table {
    if keeps_up(terms, rival, table, terms.chamber.government.wanted.size) {
      is_fair_with(terms, won, rival)
    }
  }
}

// What the whip could complain of never happens in the best table.
pub proof fn no_majority_is_wasted(terms: Terms, table: Table, rival: Table) {
  require is_best(terms, table), is_fair_with(terms, terms.chamber.government.required, rival)

  spec chamber = terms.chamber
  spec wanted = chamber.government.wanted

  // The other parties together can't win or tie a vote on a required committee.
  claim every c in chamber.government.required {
    held = rules.governing(chamber, table[c], chamber.parties.size)
    table[c].sum() - held < held
  }

  // A table that has a wanted majority that this one lacks has given up a more important one.
  claim every rank, c in wanted {
    if controls(chamber, rival, c) and not controls(chamber, table, c) {
      any higher in 0..rank {
        controls(chamber, table, wanted[higher]) and not controls(chamber, rival, wanted[higher])
      }
    }
  }
}

// If several tables are best, they have the same wanted majorities and the same distance.
pub proof fn best_tables_tie(terms: Terms, table: Table, other: Table) {
  require is_best(terms, table), is_best(terms, other)
  claim distance(terms, table) == distance(terms, other)

  keep_up_with_each_other(terms, table, other, terms.chamber.government.wanted.size)
}

proof fn keep_up_with_each_other(terms: Terms, table: Table, other: Table, count: Int) {
  require is_best(terms, table), is_best(terms, other)
  require 0 <= count <= terms.chamber.government.wanted.size
  claim keeps_up(terms, other, table, count) and keeps_up(terms, table, other, count)

  if count > 0 { keep_up_with_each_other(terms, table, other, count - 1) }
}

// The best table stays best if some of its rivals are ruled out.
pub proof fn stays_best(terms: Terms, narrower: Terms, table: Table) {
  require is_best(terms, table), is_fair(narrower, table)
  require narrower.chamber.government == terms.chamber.government
  require every rival: Table {
    if is_fair(narrower, rival) { is_fair(terms, rival) }
  }

  require every rival: Table { distance(narrower, rival) == distance(terms, rival) }
  require every rival: Table {
    every c: Int {
      controls(narrower.chamber, rival, c) == controls(terms.chamber, rival, c)
    }
  }

  claim is_best(narrower, table)

  prove every rival: Table {
    every count: Int {
      if keeps_up(narrower, rival, table, count) { keeps_up(terms, rival, table, count) }
    }
  }
}

// Whether a table has a majority on a committee, or why not if one was wanted there.
pub type Verdict = yes | no | outranked | impossible

pub spec fn verdict_of(terms: Terms, table: Table, c: Int) -> Verdict {
  if controls(terms.chamber, table, c) { return :yes }
  if not terms.chamber.government.wanted.has(c) { return :no }
  is_possible = any other: Table { is_fair(terms, other) and controls(terms.chamber, other, c) }
  if is_possible { :outranked } else { :impossible }
}

pub fn verdict(terms: Terms, table: Table, closest: Table, c: Int) -> Verdict {
  claim result == verdict_of(terms, table, c)

  if rules.margin(terms.chamber, table, c) >= 0 { return :yes }
  if not terms.chamber.government.wanted.has(c) { return :no }
  if with_majorities(terms, [c], closest) is none { :impossible } else { :outranked }
}
