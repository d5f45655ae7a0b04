import ./model { Case }
import ./rounding
import ./samples {
  Marks, Names, Source, awkward_names, draw, draw_sitting, file_of, party_name, read_names,
  terms_of,
}

// Returns no lines if there's a new table.
fn refusal_lines(terms: Terms) -> List<Text> {
  setback = rounding.find_setback(terms, terms.chamber.government.required) else return []
  explain(blame.assign(terms, setback)).lines().map(line => "{line}")
}

test "a promise is above the share rounded up" {
  expect refusal_lines(terms_of(Case([2, 1], [4], [(0, 1, 3)]))) == [
    "no new table: the promised places can't all be kept",
    "B's share of C1, rounded up, is only 2 places.",
    "It follows from these promises:",
    "  3 places for B on C1",
  ]
}

test "a committee has promised too much, and a harmless promise isn't blamed" {
  expect refusal_lines(terms_of(Case([6, 1, 1], [4], [(0, 0, 3), (0, 1, 1), (0, 2, 1)])))[1..] == [
    "C1 has 4 places, but its promises and its other shares, rounded down, come to 5.",
    "It follows from these promises:",
    "  1 place for B on C1",
    "  1 place for C on C1",
  ]
}

test "a party is promised more than its total" {
  expect refusal_lines(terms_of(Case([9, 1], [4, 4, 4], [(0, 1, 1), (2, 1, 1)])))[1..] == [
    "B would hold at least 2 places, against 1 agreed.",
    "It follows from these promises:",
    "  1 place for B on C1",
    "  1 place for B on C3",
  ]
}

test "promises to others leave a party no room" {
  terms = terms_of(Case([1, 1, 1], [1, 1, 2, 2], [(0, 0, 1), (1, 1, 1), (2, 0, 1), (2, 1, 1)]))
  expect refusal_lines(terms)[1] == "C could hold at most 1 place, against 2 agreed."
}

test "promises aren't blamed for totals that are impossible anyway" {
  promises: List<(Int, Int, Int)> = each([], [(0, 0, 8)])
  expect refusal_lines(terms_of(Case([10, 4, 4, 3, 3], [8, 12], promises))) == [
    "no new table: the agreed totals can't be met, even with no promises",
    "D and E together could hold at most 5 places, against 6 agreed.",
  ]
}

test "a name can't add a line" {
  terms = terms_of(Case([2, 1], [4], [(0, 1, 3)]), Names { parties: ["A", "B\n\u{1b}[2J"] })
  lines = refusal_lines(terms)
  expect lines[3..] == ["  3 places for B\u{fffd}\u{fffd}[2J on C1"]
}

test "the promises that are blamed are impossible without the others" {
  var tried = 0
  for seed in 0..2000 {
    case = model.random_case(seed)
    terms = terms_of(case)
    _ = rounding.new_table(terms) catch obstacle {
      blamed = obstacle.promises(terms)
      promises = case.promises.filter(((c, p, _)) => blamed.has((c, p)))
      expect Case { ..case, promises }.fair_tables(terms.totals).is_empty()

      is_possible = not Case { ..case, promises: [] }.fair_tables(terms.totals).is_empty()
      expect refusal_lines(terms)[0].contains("promised places") == is_possible
      tried += 1
    }
  }

  expect tried > 200
}

fn in_words(places: Int) -> Text {
  if places == 1 { "1 place" } else { "{places} places" }
}

// Every true sentence that could be given as the reason, with figures from the slow model.
fn true_reasons(case: Case, totals: [Int]) -> List<Text> {
  var reasons = List<Text>()
  for c, size in case.sizes {
    var owed = 0
    for p in 0..totals.size {
      (down, up) = case.roundings(c, p)
      owed += max(down, case.promised(c, p))
      if case.sitting.has(c) {
        held = case.sitting_places(c)[p]
        entry = "{party_name(p)} has {in_words(held)} on C{c + 1}, which"
        if not down <= held <= up {
          reasons.push("{entry} isn't its exact share rounded up or down.")
        }

        if held < case.promised(c, p) { reasons.push("{entry} is fewer than were promised.") }
      }

      if case.promised(c, p) > up {
        reasons.push("{party_name(p)}'s share of C{c + 1}, rounded up, is only {in_words(up)}.")
      }
    }

    if owed > size {
      reasons.push(
        "C{c + 1} has {in_words(size)}, but its promises and its other shares, rounded down, "
          + "come to {owed}."
      )
    }
  }

  for bits in 1..1 << totals.size {
    group = List.filled_by(totals.size, p => p).filter(p => (bits >> p) % 2 == 1)
    (fewest, most) = case.range_held(group) else break
    total = group.sum(p => totals[p])
    named = group.map(p => party_name(p))
    who = if named.size == 1 {
      named[0]
    } else {
      "{named[..named.size - 1].join(", ")} and {named[named.size - 1]} together"
    }

    if fewest > total {
      reasons.push("{who} would hold at least {in_words(fewest)}, against {total} agreed.")
    }

    if most < total {
      reasons.push("{who} could hold at most {in_words(most)}, against {total} agreed.")
    }
  }

  reasons
}

// Checks that the lines give a true reason, which follows from just the promises that they go on to
// list. Returns those promises.
fn expect_obstacle(case: Case, totals: [Int], lines: [Text]) -> List<(Int, Int, Int)> {
  promises = case.promises.filter(((c, p, places)) => {
    lines.has("  {in_words(places)} for {party_name(p)} on C{c + 1}")
  })

  expect true_reasons(Case { ..case, promises }, totals).has(lines[0])
  expect lines.size == if promises.is_empty() { 1 } else { 2 + promises.size }
  expect promises.is_empty() or lines[1] == "It follows from these promises:"
  promises
}

test "a refusal's names and figures are exact, and follow from just the promises that it lists" {
  var reasons = List<Text>()
  for source in Source.all {
    for seed in 0..if source is :unlucky { 60 } else { 1000 } {
      (case, terms) = draw(source, seed)
      lines = refusal_lines(terms)
      if lines.is_empty() { continue }

      listed = expect_obstacle(case, terms.totals, lines[1..])
      expect listed.is_empty() == (lines[0] == headline(:totals))
      reasons.push(lines[1])
    }
  }

  for words in ["is only", "come to", "at least", "at most", "together would", "together could"] {
    expect reasons.count(reason => reason.contains(words)) >= 20
  }
}

test "a long list of parties is named with commas" {
  terms = terms_of(Case([1, 1, 1, 1, 1, 1], [3], []))
  expect names(terms, p => p % 2 == 0) == "A, C and E together"
}

test "a party with a comma or a quote is quoted, but only among others" {
  parties: List<Text> = ["Left, Green", "B", `The "Isles"`]
  terms = terms_of(Case([1, 1, 1], [3]), Names { parties })
  expect names(terms, _ => true) == `"Left, Green", B and "The ""Isles""" together`
  expect names(terms, p => p == 0) == "Left, Green"
}

test "the parties that are named together can be read back" (seed: u64) {
  written = awkward_names(seed)
  terms = terms_of(Case(List.filled(written.size, 1), [3]), Names { parties: written })
  list = names(terms, _ => true)
  expect read_names(list.trim_suffix(" together").replace(" and ", ", ")) == written
}

test "the totals are blamed just when giving up every promise wouldn't help" {
  (source, seeds, least_totals, least_promises) =
    each((Source.unlucky, 240, 240, 0), (Source.careless_module, 2000, 400, 150))
  var totals_blamed = 0, promises_blamed = 0
  for seed in 0..seeds {
    (case, terms) = draw(source, seed)
    first = refusal_lines(terms).first()
    if Case { ..case, promises: [] }.fair_tables(terms.totals).is_empty() {
      expect first == headline(:totals)
      totals_blamed += 1
    } else if case.fair_tables(terms.totals).is_empty() {
      expect first == headline(:promises)
      promises_blamed += 1
    } else {
      expect first is none
    }
  }

  expect totals_blamed >= least_totals and promises_blamed >= least_promises
}

test "a single majority is refused in the same form, and its name can't add a line" {
  (size, figures) = each((0, "1 of 0 places"), (1, "1 of 1 place"), (8, "5 of 8 places"))
  case = Case([9, 1], [size], government: [1], required: [0])
  expect refusal_lines(terms_of(case, Names { committees: ["Home\nAffairs"] })) == [
    "no new table: the required majorities can't all be kept",
    "These can't be had together:",
    "  {figures} on Home\u{fffd}Affairs",
  ]
}

// Checks that the lines list required majorities that conflict, with none to spare, and returns
// their committees.
fn expect_majorities(case: Case, totals: [Int], lines: [Text]) -> List<Int> {
  fair = case.fair_tables(totals)
  required = case.required.sorted().filter(c => lines.any(line => line.ends_with(" C{c + 1}")))
  expect case.having(fair, required).is_empty()
  var expected: List<Text> = ["These can't be had together:"]
  for c in required {
    expect not case.having(fair, required.filter(other => other != c)).is_empty()
    expected.push("  {case.needed(c)} of {in_words(case.sizes[c])} on C{c + 1}")
  }

  if Case { ..case, required, promises: [] }.has_table(totals) {
    expected.push("These could be had without the promises.")
  }

  expect lines == expected
  required
}

test "the majorities that are blamed conflict, with none to spare" {
  var several = 0, spared = 0, promises_blamed = 0
  for seed in 0..3000 {
    drawn = model.governed_case(seed)
    case = Case { ..drawn, required: drawn.required + drawn.wanted, wanted: [] }
    terms = terms_of(case)
    fair = case.fair_tables(terms.totals)
    if fair.is_empty() or not case.having(fair, case.required).is_empty() { continue }

    lines = refusal_lines(terms)
    expect lines[0] == headline(:majorities)
    listed = expect_majorities(case, terms.totals, lines[1..])
    if lines.has("These could be had without the promises.") { promises_blamed += 1 }
    if listed.size > 1 { several += 1 }
    if listed.size < case.required.size { spared += 1 }
  }

  expect several > 100 and spared > 100 and promises_blamed > 100
}

test "a sitting committee breaks a promise, and its name can't add a line" {
  case = Case([2, 1], [4, 4], [(0, 1, 2)], sitting: [0])
  expect refusal_lines(terms_of(case, Names { committees: ["Home\nAffairs"] })) == [
    "no new table: the sitting committees can't all be left alone",
    "Suppose that just these keep their places:",
    "  Home\u{fffd}Affairs",
    "B has 1 place on Home\u{fffd}Affairs, which is fewer than were promised.",
    "It follows from these promises:",
    "  2 places for B on Home\u{fffd}Affairs",
  ]
}

test "sitting committees that are each fair leave a party no room for its total" {
  case = Case([9, 1], [4, 4, 4, 4, 4], sitting: [0, 1, 2, 3])
  expect refusal_lines(terms_of(case))[2..]
    == ["  C1", "  C2", "  C3", "  C4", "A would hold at least 19 places, against 18 agreed."]
}

// Checks the lines that say why there's no table with the case's sitting committees.
fn expect_consequence(case: Case, totals: [Int], lines: [Text]) {
  if case.fair_tables(totals).is_empty() {
    _ = expect_obstacle(case, totals, lines)
  } else {
    expect lines[0] == "Then the required majorities can't all be kept."
    _ = expect_majorities(case, totals, lines[1..])
  }
}

test "the sitting committees that are blamed conflict, with none to spare, for a true reason" {
  set_time_limit(240s)
  marks = each(Marks.all)
  var refusals = List<Text>(), several = 0, spared = 0, promises_spared = 0
  for seed in 0..12_000 {
    (drawn, terms) = draw_sitting(marks, seed)
    totals = terms.totals
    if drawn.has_table(totals) or not Case { ..drawn, sitting: [] }.has_table(totals) { continue }

    // If it's no use giving up the promises, the refusal is that of a file without them.
    lines = refusal_lines(terms)
    text = lines.join("\n")
    unpromised = Case { ..drawn, promises: [] }
    case = if unpromised.has_table(totals) { drawn } else { unpromised }
    if case != drawn {
      expect lines == refusal_lines(terms_of(unpromised)) and not text.contains("promise")
      promises_spared += 1
    }

    listed = case.sitting.filter(c => lines.has("  C{c + 1}"))
    expect lines[0] == headline(:sitting)
    expect lines[2..2 + listed.size] == listed.map(c => "  C{c + 1}")
    expect not Case { ..case, sitting: listed }.has_table(totals)
    for c in listed {
      expect Case { ..case, sitting: listed.filter(other => other != c) }.has_table(totals)
    }

    expect_consequence(Case { ..case, sitting: listed }, totals, lines[2 + listed.size..])
    refusals.push(text)
    if listed.size > 1 { several += 1 }
    if listed.size < case.sitting.size { spared += 1 }
  }

  expect several >= 10 and spared >= 50 and promises_spared >= 20
  for words in ["which isn't", "is fewer", "at least", "at most", "Then", "without the promises"] {
    expect refusals.count(text => text.contains(words)) >= 5
  }
}

// The same remainders, with every share a thousand times its party's strength larger.
fn enlarged(case: Case) -> Case {
  more = case.strengths.map(strength => 1000 * strength)
  var larger = Case {
    ..case,
    sizes: case.sizes.map(size => size + more.sum()),
    promises: case.promises.map(((c, p, places)) => (c, p, places + more[p])),
  }

  for _, edit row in larger.appointed {
    for p, edit places in row { places += more[p] }
  }

  larger
}

const punctuation = ascii_set(",.")

test "every figure in a refusal is plain digits, and only 1 is singular, at any size" {
  var large_lines = List<Text>()
  for seed in 0..1500 {
    (small, _) = draw_sitting(:recorded, seed)
    for case in [small, enlarged(small)] {
      for line in refusal_lines(terms_of(case)) {
        words = line.words().map(word => word.trim_chars(punctuation))
        for at, word in words {
          if not word[0].is_digit() { continue }
          expect word.parse_digits(10) is not none
          if words.get(at + 1) is some(noun) and noun.starts_with("place") {
            expect (noun == "place") == (word == "1")
          }

          if word.size > 3 { large_lines.push(line) }
        }
      }
    }
  }

  for words in [
    "is only", "come to", "at least", "at most", "which isn't", "is fewer", "places for", "1 of ",
  ] {
    expect large_lines.any(line => line.contains(words))
  }
}
