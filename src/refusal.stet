// Tells the whip's office why there's no new table.
import ./chamber { Table }
import ./conflict
import ./display { as_list_item, printable }
import ./obstacle { Obstacle, fewest_held, group_total, places_owed }
import ./rounding
import ./rules {
  is_fair, is_impossible, is_possible_unpromised, is_possible_with, is_fair_unpromised,
  smallest_majority,
}
import ./sitting { is_possible_leaving }
import ./terms { Terms, is_marked_as, is_unpromised, promises_nothing }

const blames_totals = "no new table: the agreed totals can't be met, even with no promises"
const blames_promises = "no new table: the promised places can't all be kept"
const blames_majorities = "no new table: the required majorities can't all be kept"
const blames_sitting = "no new table: the sitting committees can't all be left alone"

// For a chamber with sitting committees. They're only blamed if there would be a table without
// their marks, and otherwise the refusal is the one that the unmarked chamber would get. If they
// conflict even with no promises, it's the one that the chamber would get without those.
pub fn explain_marked(terms: Terms) -> Text {
  proved require not is_possible_with(terms, terms.chamber.government.required)
  claim if is_possible_leaving(terms, []) {
    result.starts_with(blames_sitting)
  } else {
    (any explain(_, _) returned why { result == why })
      or any explain_majorities(_, _) returned why { result == why }
  }

  // The whip isn't sent to give up a promise if there would be no table without any.
  spec required = terms.chamber.government.required
  claim before Obstacle.promises(_, supposed) {
    not is_possible_leaving(terms, [])
      or is_possible_unpromised(terms, required)
      or promises_nothing(supposed.chamber)
  }

  claim before conflict.find(blamed, demand) {
    demand is :majority(_)
      or if is_possible_unpromised(terms, required) {
        identical(blamed, terms)
      } else {
        is_unpromised(blamed, terms)
      }
  }

  unmarked = terms.with_sitting([])
  proof sitting.marks_decide(unmarked, terms, [])
  match rounding.find_setback(unmarked, unmarked.chamber.government.required) {
    some(:no_fair_table(obstacle)) => return explain(unmarked, obstacle)
    some(:no_majorities(closest)) => return explain_majorities(unmarked, closest)
    none => {}
  }

  if are_possible_unpromised(terms, terms.chamber.government.required) {
    return blame_sitting(terms)
  }

  unpromised = terms.without_promises()
  proof promises_only_narrow(unpromised, terms, terms.chamber.government.required)
  blame_sitting(unpromised)
}

fn blame_sitting(terms: Terms) -> Text {
  proved require not is_possible_with(terms, terms.chamber.government.required)
  claim result.starts_with(blames_sitting)

  listed = conflict.find(terms, :left_alone)
  var lines: List<Text> = ["Suppose that just these keep their places:"]
  for c in listed { lines.push("  {terms.chamber.committees[c].name}") }
  marked = terms.with_sitting(listed)
  proof sitting.marks_decide(marked, terms, listed)
  lines.append(consequence(marked))
  "{blames_sitting}\n" + printable(lines).trim_suffix("\n")
}

// What goes wrong if the sitting committees are left alone.
fn consequence(terms: Terms) -> List<Text> {
  proved require not is_possible_with(terms, terms.chamber.government.required)

  closest = rounding.new_table(terms) catch obstacle { return obstacle_lines(terms, obstacle) }

  ["Then the required majorities can't all be kept."] + conflict_lines(terms, closest)
}

pub fn explain(terms: Terms, obstacle: Obstacle) -> Text {
  // Giving up promises would be no use if the totals were impossible by themselves.
  claim if any table: Table { is_fair_unpromised(terms, table) } {
    result.starts_with(blames_promises)
  } else {
    result.starts_with(blames_totals)
  }

  unpromised = terms.without_promises()
  proof promises_only_narrow(unpromised, terms, [])

  _ = rounding.new_table(unpromised) catch deeper {
    return "{blames_totals}\n" + printable([reason(unpromised, deeper)]).trim_suffix("\n")
  }

  "{blames_promises}\n" + printable(obstacle_lines(terms, obstacle)).trim_suffix("\n")
}

fn obstacle_lines(terms: Terms, obstacle: Obstacle) -> List<Text> {
  promises = obstacle.promises(terms)
  var lines: List<Text> = [reason(terms, obstacle)]
  if not promises.is_empty() { lines.push("It follows from these promises:") }
  for (c, p) in promises {
    places = as_count(terms.chamber.promised[c][p])
    lines.push(
      "  {places} for {terms.chamber.parties[p].name} on {terms.chamber.committees[c].name}"
    )
  }

  lines
}

// `closest` is the table that would be chosen if there were no government.
pub fn explain_majorities(terms: Terms, closest: Table) -> Text {
  proved require not is_possible_with(terms, terms.chamber.government.required)
  claim result.starts_with(blames_majorities)

  "{blames_majorities}\n" + printable(conflict_lines(terms, closest)).trim_suffix("\n")
}

fn conflict_lines(terms: Terms, closest: Table) -> List<Text> {
  proved require not is_possible_with(terms, terms.chamber.government.required)

  listed = conflict.find(terms, :majority(closest))
  var lines: List<Text> = ["These can't be had together:"]
  for c in listed {
    committee = terms.chamber.committees[c]
    needed = smallest_majority(terms.chamber, c)
    lines.push("  {needed} of {as_count(committee.size)} on {committee.name}")
  }

  if are_possible_unpromised(terms, listed) {
    lines.push("These could be had without the promises.")
  }

  lines
}

// Unlike `with_noun`, this writes no commas, so that figures look as they do in the tables.
fn as_count(places: Int) -> Text {
  if places == 1 { "1 place" } else { "{places} places" }
}

fn are_possible_unpromised(terms: Terms, committees: [Int]) -> Bool {
  claim result == is_possible_unpromised(terms, committees)

  unpromised = terms.without_promises()
  proof promises_only_narrow(unpromised, terms, committees)
  rounding.find_setback(unpromised, committees) is none
}

// Giving up the promises lets in just the tables that broke them, and alters no majority.
proof fn promises_only_narrow(unpromised: Terms, terms: Terms, committees: [Int]) {
  require is_unpromised(unpromised, terms)
  claim every table: Table {
    is_fair(unpromised, table) == is_fair_unpromised(terms, table)
  }

  claim is_possible_with(unpromised, committees) == is_possible_unpromised(terms, committees)

  prove every table: Table {
    every c in committees {
      rules.controls(unpromised.chamber, table, c) == rules.controls(terms.chamber, table, c)
    }
  }
}

fn reason(terms: Terms, obstacle: Obstacle) -> Text {
  match obstacle {
    :promise_too_large(c, p) => {
      party = terms.chamber.parties[p].name
      most = as_count(terms.rounded_up(c, p))
      "{party}'s share of {terms.chamber.committees[c].name}, rounded up, is only {most}."
    }
    :committee_too_small(c) => {
      committee = terms.chamber.committees[c]
      "{committee.name} has {as_count(committee.size)}, but its promises and its other "
        + "shares, rounded down, come to {places_owed(terms, c)}."
    }
    :group_over_total(is_member) => group_reason(terms, is_member)
    :sitting_not_rounded(c, p) =>
      "{sitting_entry(terms, c, p)}, which isn't its exact share rounded up or down."
    :sitting_breaks_promise(c, p) =>
      "{sitting_entry(terms, c, p)}, which is fewer than were promised."
  }
}

fn sitting_entry(terms: Terms, c: Int, p: Int) -> Text {
  places = as_count(terms.sitting_places(c)[p])
  "{terms.chamber.parties[p].name} has {places} on {terms.chamber.committees[c].name}"
}

// If a group must have too many places, the other parties must have too few. This names whichever
// side has fewer parties.
fn group_reason(terms: Terms, is_member: [Bool]) -> Text {
  held = fewest_held(terms, is_member)
  total = group_total(terms, is_member)
  if 2 * is_member.count(is_in => is_in) <= is_member.size {
    group = names(terms, p => is_member[p])
    return "{group} would hold at least {as_count(held)}, against {total} agreed."
  }

  all_places = terms.totals.sum()
  others = names(terms, p => not is_member[p])
  most = as_count(all_places - held)
  "{others} could hold at most {most}, against {all_places - total} agreed."
}

// Gives "A", or "A, B and C together".
fn names(terms: Terms, is_named: fn(Int) -> Bool) -> Text {
  var named = List<Text>()
  for p, party in terms.chamber.parties {
    if is_named(p) { named.push(party.name) }
  }

  last = named.pop() else panic("each side of an obstacle has a party")
  if named.is_empty() { return last }
  "{named.map(name => as_list_item(name)).join(", ")} and {as_list_item(last)} together"
}
