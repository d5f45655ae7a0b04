// Tells the whip's office why there's no new table. blame.stet decides what to tell it.
import ./blame { Blame, Culprit }
import ./chamber { Chamber }
import ./display { as_list_item, printable }
import ./obstacle { Obstacle, fewest_held, group_total, places_owed }
import ./rules { smallest_majority }
import ./terms { Terms }

table headline(culprit: Culprit) -> Str {
  :totals     => "no new table: the agreed totals can't be met, even with no promises"
  :promises   => "no new table: the promised places can't all be kept"
  :majorities => "no new table: the required majorities can't all be kept"
  :sitting    => "no new table: the sitting committees can't all be left alone"
}

pub fn explain(blame: Blame) -> Text {
  claim result.starts_with(headline(blame.culprit))

  chamber = blame.supposed.chamber
  var lines = List<Text>()
  if blame.culprit is :sitting {
    lines.push("Suppose that just these keep their places:")
    for c in chamber.sitting() { lines.push("  {chamber.committees[c].name}") }
    if blame.cause is :majorities(_, _) {
      lines.push("Then the required majorities can't all be kept.")
    }
  }

  match blame.cause {
    :obstacle(obstacle, promises) => {
      lines.push(reason(blame.supposed, obstacle))
      lines.append(promise_lines(chamber, promises))
    }
    :majorities(committees, are_possible_unpromised) => {
      lines.append(majority_lines(chamber, committees))
      if are_possible_unpromised { lines.push("These could be had without the promises.") }
    }
  }

  "{headline(blame.culprit)}\n" + printable(lines).trim_suffix("\n")
}

fn promise_lines(chamber: Chamber, promises: [(Int, Int)]) -> List<Text> {
  if promises.is_empty() { return [] }

  ["It follows from these promises:"] + promises.map(((c, p)) => {
    places = as_count(chamber.promised[c][p])
    "  {places} for {chamber.parties[p].name} on {chamber.committees[c].name}"
  })
}

fn majority_lines(chamber: Chamber, committees: [Int]) -> List<Text> {
  ["These can't be had together:"] + committees.map(c => {
    committee = chamber.committees[c]
    "  {smallest_majority(chamber, c)} of {as_count(committee.size)} on {committee.name}"
  })
}

// Unlike `with_noun`, this writes no commas, so that figures look as they do in the tables.
fn as_count(places: Int) -> Text {
  if places == 1 { "1 place" } else { "{places} places" }
}

fn reason(terms: Terms, obstacle: Obstacle) -> Text {
  match obstacle {
    :promise_too_large(c, p) => {
      party = terms.chamber.parties[p].name
      most = as_count(terms.rounded_up(c, p))
      "{party}'s share of {terms.chamber.committees[c].name}, rounded up, is only {most}."
    }
    :committee_too_small(c) => {
      committee = terms.chamber.committees[c]
      "{committee.name} has {as_count(committee.size)}, but its promises and its other "
        + "shares, rounded down, come to {places_owed(terms, c)}."
    }
    :group_over_total(is_member) => group_reason(terms, is_member)
    :sitting_not_rounded(c, p) =>
      "{sitting_entry(terms, c, p)}, which isn't its exact share rounded up or down."
    :sitting_breaks_promise(c, p) =>
      "{sitting_entry(terms, c, p)}, which is fewer than were promised."
  }
}

fn sitting_entry(terms: Terms, c: Int, p: Int) -> Text {
  places = as_count(terms.sitting_places(c)[p])
  "{terms.chamber.parties[p].name} has {places} on {terms.chamber.committees[c].name}"
}

// If a group must have too many places, the other parties must have too few. This names whichever
// side has fewer parties.
fn group_reason(terms: Terms, is_member: [Bool]) -> Text {
  held = fewest_held(terms, is_member)
  total = group_total(terms, is_member)
  if 2 * is_member.count(is_in => is_in) <= is_member.size {
    group = names(terms, p => is_member[p])
    return "{group} would hold at least {as_count(held)}, against {total} agreed."
  }

  all_places = terms.totals.sum()
  others = names(terms, p => not is_member[p])
  most = as_count(all_places - held)
  "{others} could hold at most {most}, against {all_places - total} agreed."
}

// Gives "A", or "A, B and C together".
fn names(terms: Terms, is_named: fn(Int) -> Bool) -> Text {
  var named = List<Text>()
  for p, party in terms.chamber.parties {
    if is_named(p) { named.push(party.name) }
  }

  last = named.pop() else panic("each side of an obstacle has a party")
  if named.is_empty() { return last }
  "{named.map(name => as_list_item(name)).join(", ")} and {as_list_item(last)} together"
}
