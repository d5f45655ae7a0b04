// Searches for the fair table that's closest to the exact shares. rounding.stet checks the answer.
//
// Each committee is first rounded as well as it can be by itself. Then, while some party has more
// than its total, one place is passed from it to a party that has too few, by the cheapest chain of
// moves across the table. This is a minimum-cost flow by successive shortest paths. The graph
// library has one, but its 32-bit costs can't hold an exact distance with a tie-break.
//
// A majority is won in the same graph, a place at a time, by the cheapest ring of moves that takes
// one from the opposition on that committee, and costs no other majority that's being protected.
import ./chamber { Table }
import ./obstacle { Obstacle, Shortage }
import ./prices { Prices }
import ./rules
import ./terms { Terms }

// Costs are compared by distance from the shares, and then by entries' differences from the old
// table, so that no exchange is made for nothing.
data Cost { distance: Int = 0, changes: Int = 0 }
Cost is Ordered

fn Cost.plus(self, other: Cost) -> Cost {
  Cost { distance: @distance + other.distance, changes: @changes + other.changes }
}

fn Cost.negated(self) -> Cost { Cost { distance: -@distance, changes: -@changes } }

// An entry that may be rounded either way, with the cost of rounding it up and not down.
// Its `source` is the node that the extra place comes from.
data Choice { committee: Int, party: Int, source: Int, cost: Cost, is_up: Bool = false }

// The government's side of a committee where its majority is protected. Its places there all pass
// through this node.
data Bench { committee: Int, node: Int, margin: Int }

// In the graph of a Draft, a node is a party or, after those, a committee or, after those, a bench.
// Each choice is an edge: from its party if the party can give a place back, or else from its
// source. A free edge leads from a committee to its bench, and back if that has a place to spare.
type Draft { table: Table, choices: List<Choice>, party_count: Int, benches: List<Bench> = [] }

// The cheapest way found to a node, with its last edge.
data Route { cost: Cost = Cost {}, last_edge: Edge? = none }

// An edge is known by its position among the choices or the benches.
type Edge = choice(Int) | onto_bench(Int) | off_bench(Int)

// Returns the table with the prices that vouch for it, or fails with an Obstacle.
pub fn closest_table(terms: Terms) -> (Table, Prices) {
  var draft = Draft { table: [], choices: [], party_count: terms.party_count() }
  for c in 0..terms.shares.size { draft.add_committee(terms, c) }

  var excess =
    List.filled_by(draft.party_count, p => draft.table.sum(row => row[p]) - terms.totals[p])
  while excess.any(extra => extra > 0) {
    routes = draft.cheapest_routes(node => node < excess.size and excess[node] > 0)
    is_reached = routes[..excess.size].map(route => route is not none)

    // If no chain leads to a party with too few, those that it does reach are stuck with too many.
    taker = List.filled_by(excess.size, p => p).first_where(p => is_reached[p] and excess[p] < 0)
      else fail Obstacle.group_over_total(is_reached)
    giver = draft.pass_place(routes, taker)
    excess[giver] -= 1
    excess[taker] += 1
  }

  prices = draft.prices()
  (draft.table, prices)
}

// Returns the closest table that has these majorities, with the prices that vouch for it, or fails
// with a Shortage. `start` has to be the closest table that has some of them, or none of them.
pub fn closest_with(terms: Terms, majorities: [Int], start: Table) -> (Table, Prices) {
  var draft = Draft { table: copy start, choices: [], party_count: terms.party_count() }
  for c, row in start {
    var choices = open_choices(terms, c)
    for edit choice in choices {
      choice.is_up = row[choice.party] == terms.rounded_up(c, choice.party)
    }

    if majorities.has(c) {
      node = draft.node_count()
      draft.benches.push(Bench {
        committee: c,
        node,
        margin: rules.margin(terms.chamber, start, c),
      })

      for edit choice in choices {
        if terms.chamber.government.parties.has(choice.party) { choice.source = node }
      }
    }

    draft.choices.append(choices)
  }

  for at in 0..draft.benches.size {
    while draft.benches[at].margin < 0 { draft.win_place(at) }
  }

  prices = draft.prices()
  (draft.table, prices)
}

// Gives a bench one more place, by the cheapest route from it to the rest of its committee.
fn Draft.win_place(edit self, at: Int) {
  bench = @benches[at]
  committee = @party_count + bench.committee
  routes = @cheapest_routes(node => node == bench.node)

  // The parties that it does reach could only pass a place on to each other.
  if routes[committee] is none {
    fail Shortage { is_member: routes[..@party_count].map(route => route is not none) }
  }

  _ = @pass_place(routes, committee)
  @benches[at].margin += 1
}

fn Draft.node_count(self) -> Int { @party_count + @table.size + @benches.size }

// A node's price is the cost of the cheapest route to it from anywhere.
fn Draft.prices(self) -> Prices {
  costs = @cheapest_routes(_ => true)
    .map(route => route?.cost.distance else panic("every node is a start"))
  committees = costs[@party_count..@party_count + @table.size]
  var premiums = List.filled(@table.size, 0)
  for bench in @benches {
    premiums[bench.committee] = committees[bench.committee] - costs[bench.node]
  }

  Prices { parties: costs[..@party_count], committees, premiums }
}

// A committee's entries that may be rounded either way, each rounded down. A sitting committee has
// none, so no route passes through it.
fn open_choices(terms: Terms, c: Int) -> List<Choice> {
  var choices = List<Choice>()
  for p in 0..terms.party_count() {
    least = rules.least(terms, c, p)
    most = rules.most(terms, c, p)
    if least >= most { continue }

    distance = terms.gap(c, p, most) - terms.gap(c, p, least)
    changes = if terms.old_table[c][p] >= most { -1 } else { 1 }
    source = terms.party_count() + c
    choices.push(Choice { committee: c, party: p, source, cost: Cost { distance, changes } })
  }

  choices
}

// Rounds a committee by itself.
fn Draft.add_committee(edit self, terms: Terms, c: Int) {
  if terms.chamber.committees[c].sitting {
    for p, places in terms.sitting_places(c) {
      if not terms.rounded_down(c, p) <= places <= terms.rounded_up(c, p) {
        fail Obstacle.sitting_not_rounded(c, p)
      }

      if places < terms.chamber.promised[c][p] { fail Obstacle.sitting_breaks_promise(c, p) }
    }
  }

  var row = List.filled_by(@party_count, p => rules.least(terms, c, p))
  for p, least in row {
    if least > terms.rounded_up(c, p) { fail Obstacle.promise_too_large(c, p) }
  }

  spare = terms.chamber.committees[c].size - row.sum()
  if spare < 0 { fail Obstacle.committee_too_small(c) }

  var choices = open_choices(terms, c)
  choices.sort_by(choice => choice.cost)
  for edit choice in choices[..spare] {
    choice.is_up = true
    row[choice.party] += 1
  }

  @table.push(row)
  @choices.append(choices)
}

// The nodes that a choice's edge leads from and to.
fn Choice.ends(self) -> (Int, Int) {
  if @is_up { (@party, @source) } else { (@source, @party) }
}

// Finds the cheapest route to each node from any start, by Bellman-Ford. It ends because no cycle
// has a negative cost: the first draft has none, and following a cheapest route never makes one.
fn Draft.cheapest_routes(self, is_start: fn(Int) -> Bool) -> List<Route?> {
  var routes = List<Route?>()
  for node in 0..@node_count() {
    routes.push(if is_start(node) { Route {} } else { none })
  }

  loop {
    var is_settled = true
    for position, choice in @choices {
      (from, to) = choice.ends()
      cost = if choice.is_up { choice.cost.negated() } else { choice.cost }
      if shorten(edit routes, from, to, cost, :choice(position)) { is_settled = false }
    }

    for at, bench in @benches {
      committee = @party_count + bench.committee
      if shorten(edit routes, committee, bench.node, Cost {}, :onto_bench(at)) {
        is_settled = false
      }

      if bench.margin > 0 and shorten(edit routes, bench.node, committee, Cost {}, :off_bench(at)) {
        is_settled = false
      }
    }

    if is_settled { return routes }
  }
}

// Returns true if the edge gave a cheaper route to the node that it leads to.
fn shorten(edit routes: [Route?], from: Int, to: Int, step: Cost, edge: Edge) -> Bool {
  so_far = routes[from] else return false
  cost = so_far.cost.plus(step)
  if routes[to] is some(known) and known.cost <= cost { return false }

  routes[to] = Route { cost, last_edge: edge }
  true
}

// Passes a place along the route to the taker, and returns the node where that route starts.
fn Draft.pass_place(edit self, routes: [Route?], taker: Int) -> Int {
  var node = taker
  while routes[node]?.last_edge is some(edge) {
    match edge {
      :choice(position) => {
        edit choice = @choices[position]
        node = choice.ends().0
        choice.is_up = not choice.is_up
        @table[choice.committee][choice.party] += if choice.is_up { 1 } else { -1 }
      }
      :onto_bench(at) => {
        node = @party_count + @benches[at].committee
        @benches[at].margin += 1
      }
      :off_bench(at) => {
        node = @benches[at].node
        @benches[at].margin -= 1
      }
    }
  }

  node
}
