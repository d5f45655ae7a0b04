// Searches for the fair table that's closest to the exact shares. rounding.stet checks the answer.
//
// Each committee is first rounded as well as it can be by itself. Then, while some party has more
// than its total, one place is passed from it to a party that has too few, by the cheapest chain of
// moves across the table. This is a minimum-cost flow by successive shortest paths. The graph
// library has one, but its 32-bit costs can't hold an exact distance with a tie-break.
import ./chamber { Table }
import ./obstacle { Obstacle }
import ./prices { Prices }
import ./rules
import ./terms { Terms }

// Costs are compared by distance from the shares, and then by entries' differences from the old
// table, so that no exchange is made for nothing.
data Cost { distance: Int = 0, changes: Int = 0 }
Cost is Ordered

fn Cost.plus(self, other: Cost) -> Cost {
  Cost { distance: @distance + other.distance, changes: @changes + other.changes }
}

fn Cost.negated(self) -> Cost { Cost { distance: -@distance, changes: -@changes } }

// An entry that may be rounded either way, with the cost of rounding it up and not down.
data Choice { committee: Int, party: Int, cost: Cost, is_up: Bool = false }

// In the graph of a Draft, a node is a party or, after those, a committee. Each choice is an edge:
// from its party if the party can give a place back, or else from its committee.
type Draft { table: Table, choices: List<Choice>, party_count: Int }

// The cheapest way found to a node, with the position of the choice that's its last edge.
data Route { cost: Cost = Cost {}, last_choice: Int? = none }

// Returns the table with the prices that vouch for it, or fails with an Obstacle.
pub fn closest_table(terms: Terms) -> (Table, Prices) {
  var draft = Draft { table: [], choices: [], party_count: terms.totals.size }
  for c in 0..terms.shares.size { draft.add_committee(terms, c) }

  var excess =
    List.filled_by(draft.party_count, p => draft.table.sum(row => row[p]) - terms.totals[p])
  while excess.any(extra => extra > 0) {
    routes = draft.cheapest_routes(node => node < excess.size and excess[node] > 0)
    is_reached = routes[..excess.size].map(route => route is not none)

    // If no chain leads to a party with too few, those that it does reach are stuck with too many.
    taker = List.filled_by(excess.size, p => p).first_where(p => is_reached[p] and excess[p] < 0)
      else fail Obstacle.group_over_total(is_reached)
    giver = draft.pass_place(routes, taker)
    excess[giver] -= 1
    excess[taker] += 1
  }

  prices = draft.prices()
  (draft.table, prices)
}

// A node's price is the cost of the cheapest route to it from anywhere.
fn Draft.prices(self) -> Prices {
  costs = @cheapest_routes(_ => true)
    .map(route => route?.cost.distance else panic("every node is a start"))
  Prices { parties: costs[..@party_count], committees: costs[@party_count..] }
}

// Rounds a committee by itself.
fn Draft.add_committee(edit self, terms: Terms, c: Int) {
  var row = List.filled_by(@party_count, p => rules.least(terms, c, p)), choices = List<Choice>()
  for p, least in row {
    most = terms.rounded_up(c, p)
    if least > most { fail Obstacle.promise_too_large(c, p) }
    if least == most { continue }

    distance = terms.gap(c, p, most) - terms.gap(c, p, least)
    changes = if terms.old_table[c][p] >= most { -1 } else { 1 }
    choices.push(Choice { committee: c, party: p, cost: Cost { distance, changes } })
  }

  spare = terms.chamber.committees[c].size - row.sum()
  if spare < 0 { fail Obstacle.committee_too_small(c) }

  choices.sort_by(choice => choice.cost)
  for edit choice in choices[..spare] {
    choice.is_up = true
    row[choice.party] += 1
  }

  @table.push(row)
  @choices.append(choices)
}

// The nodes that a choice's edge leads from and to.
fn Draft.ends(self, choice: Choice) -> (Int, Int) {
  committee = @party_count + choice.committee
  if choice.is_up { (choice.party, committee) } else { (committee, choice.party) }
}

// Finds the cheapest route to each node from any start, by Bellman-Ford. It ends because no cycle
// has a negative cost: the first draft has none, and following a cheapest route never makes one.
fn Draft.cheapest_routes(self, is_start: fn(Int) -> Bool) -> List<Route?> {
  var routes = List<Route?>()
  for node in 0..@party_count + @table.size {
    routes.push(if is_start(node) { Route {} } else { none })
  }

  loop {
    var is_settled = true
    for position, choice in @choices {
      (from, to) = @ends(choice)
      so_far = routes[from] else continue
      cost = so_far.cost.plus(if choice.is_up { choice.cost.negated() } else { choice.cost })
      if routes[to] is some(known) and known.cost <= cost { continue }

      routes[to] = Route { cost, last_choice: position }
      is_settled = false
    }

    if is_settled { return routes }
  }
}

// Reverses each choice on the route to the taker, and returns the party that's left with one less.
fn Draft.pass_place(edit self, routes: [Route?], taker: Int) -> Int {
  var node = taker
  while routes[node]?.last_choice is some(position) {
    (from, _) = @ends(@choices[position])
    edit choice = @choices[position]
    choice.is_up = not choice.is_up
    @table[choice.committee][choice.party] += if choice.is_up { 1 } else { -1 }
    node = from
  }

  node
}
