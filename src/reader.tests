import random
import unicode
import ./model { Case }
import ./samples { file_of }

const two_parties = `{"name": "Red", "strength": 5}, {"name": "Green", "strength": 2}`
const two_committees = `{"name": "Finance", "size": 3}, {"name": "Home Affairs", "size": 4}`

fn read_lists(
  parties: Str = two_parties,
  committees: Str = two_committees,
  promises: Str = "",
) -> Chamber {
  read_chamber(
    "\{\"parties\": [{parties}], \"committees\": [{committees}], \"promises\": [{promises}]}"
  )
}

test "promises find their entries, whatever the case of the names" {
  chamber = read_lists(promises: `{"party": "RED", "committee": " home affairs", "places": 2}`)
  expect chamber.total_strength == 7
  expect chamber.promised == [[0, 0], [2, 0]]
}

// The claims would let every file be refused, so this also shows that a good one isn't.
test "promises are read in any order, from a chamber of any shape" (seed: u64) {
  var rng = random.new(seed), promises = List<(Int, Int, Int)>()
  strengths = List.filled(1 + rng.below(12), 1)
  sizes = List.filled(rng.below(12), 3)
  var expected = List.filled(sizes.size, List.filled(strengths.size, 0))
  for c, edit row in expected {
    for p, edit places in row {
      if rng.below(3) > 0 { continue }
      places = rng.below(5)
      promises.push((c, p, places))
    }
  }

  rng.shuffle(edit promises)
  expect read_chamber(file_of(Case(strengths, sizes, promises))).promised == expected
}

test "a promise for a name that's both a party and a committee finds each of them" {
  chamber = read_lists(
    committees: `{"name": "Green", "size": 3}, {"name": "Red", "size": 4}`,
    promises: `{"party": "Red", "committee": "Red", "places": 2}`,
  )
  expect chamber.promised == [[0, 0], [2, 0]]
}

test "a second promise is refused, even if it's spelled differently or the first is for 0" {
  first = `{"party": "Red", "committee": "Finance", "places": 0}`
  second = `{"party": "red ", "committee": "FINANCE", "places": 1}`
  expect read_lists(promises: "{first}, {second}") fails :promised_twice("red ", "FINANCE")
}

test "a promise has to name one listed entry" {
  promise = `{"party": "Red", "committee": "Finance", "places": 1}`
  expect read_lists(promises: promise.replace("Red", "Blue")) fails :unknown_in_promise(
    :party,
    "Blue",
  )
  expect read_lists(promises: promise.replace("Finance", "Art")) fails :unknown_in_promise(
    :committee,
    "Art",
  )
  expect read_lists(promises: "{promise}, {promise}") fails :promised_twice("Red", "Finance")
}

test "names can't be repeated or blank" {
  expect read_lists(parties: two_parties.replace("Green", "red")) fails :listed_twice("red")
  expect read_lists(
    committees: two_committees.replace("Home Affairs", "Finance")
  ) fails :listed_twice("Finance")
  expect read_lists(parties: two_parties.replace("Green", " ")) fails :malformed(_)
}

test "a pasted name matches the plain one" {
  chamber = read_lists(
    parties: two_parties.replace("Green", "\u{200e}Green"),
    promises: `{"party": "Green", "committee": "Home\u00a0Affairs", "places": 1}`,
  )
  expect chamber.promised == [[0, 0], [0, 1]]
}

fn invisible_characters() -> List<Char> {
  var found = List<Char>()
  for code in 0..0x110000 {
    if Char.of(u32(code)) is some(c) and unicode.is_default_ignorable(c) { found.push(c) }
  }

  found
}

// The name, with invisible characters anywhere in it and some of its spaces made no-break ones.
fn pasted(name: Str, invisible: [Char], edit rng: random.Rng) -> Text {
  var chars =
    name.char_list().map(c => if c == ' ' and rng.below(2) == 0 { Char('\u{a0}') } else { c })
  for _ in 0..rng.below(4) {
    // Most of them are unassigned, and those that get pasted are among the first.
    choices = if rng.below(2) == 0 { 64 } else { invisible.size }
    chars.insert(rng.below(chars.size + 1), invisible[rng.below(choices)])
  }

  Text.from_chars(chars)
}

// Every use of a name is between angle brackets. The names vary in case, spaces and accents.
const every_use_of_a_name = """
  \{"parties": [\{"name": "<Red>", "strength": 5}, \{"name": "<Verts Unis>", "strength": 2}],
   "committees": [\{"name": "< Sant\u{e9} >", "size": 3},
                  \{"name": "<Home Affairs>", "size": 4, "sitting": true,
                   "appointed": \{"<verts unis>": 1, "< RED>": 3}}],
   "promises": [\{"party": "<Verts Unis >", "committee": "<Sante\u{301}>", "places": 1}],
   "government": \{"parties": ["<red>", "<VERTS UNIS>"], "required": ["<home affairs>"],
                  "wanted": ["<SANT\u{c9}>"]}}
  """

fn read_pasted(file: Str, invisible: [Char], edit rng: random.Rng) -> Chamber {
  var text = ""
  for at, part in file.replace(">", "<").split('<').list() {
    text.add(if at % 2 == 0 { "{part}" } else { pasted(part, invisible, edit rng) })
  }

  read_chamber(text)
}

test "invisible characters never change what a name matches, wherever it's used" {
  invisible = invisible_characters()
  var rng = random.new(1)
  for _ in 0..1000 {
    chamber = read_pasted(every_use_of_a_name, invisible, edit rng)
    expect chamber.promised == [[0, 1], [0, 0]] and chamber.committees[1].appointed == [3, 1]
    expect chamber.government == Government { parties: [0, 1], required: [1], wanted: [0] }

    // A name that's repeated, blank or different stays so.
    changed = every_use_of_a_name.replace("<Red>", "<Verts Unis>")
    expect read_pasted(changed, invisible, edit rng) fails :listed_twice(_)
    blank = every_use_of_a_name.replace("<Red>", "< >")
    expect read_pasted(blank, invisible, edit rng) fails :malformed(_)
    joined = every_use_of_a_name.replace("<verts unis>", "<vertsunis>")
    expect read_pasted(joined, invisible, edit rng) fails :unknown_in_record(_, _)
  }
}

test "a name with nothing visible is blank" {
  name = each("\u{200b}", "\u{200e} \u{ad}", "\u{a0}\u{feff}\u{a0}", "\u{3164}", "\u{202e}")
  expect read_lists(parties: two_parties.replace("Green", name)) fails :malformed(_)
  expect read_lists(committees: two_committees.replace("Finance", name)) fails :malformed(_)
}

test "numbers have to be whole and in range" {
  bad = each("-1", "2.5", "1000000000001", "99999999999999999999", `"5"`)
  expect read_lists(parties: two_parties.replace("5", bad)) fails :malformed(_)
  expect read_lists(committees: two_committees.replace("3", bad)) fails :malformed(_)
  promise = `{"party": "Red", "committee": "Finance", "places": 1}`
  expect read_lists(promises: promise.replace("1", bad)) fails :malformed(_)
}

test "the sums have to be in range" {
  expect read_lists(parties: each("", `{"name": "Red", "strength": 0}`)) fails :no_strength
  expect read_lists(parties: two_parties.replace("5", "999999999998")).parties.size == 2
  expect read_lists(parties: two_parties.replace("5", "999999999999")) fails :too_much_strength
  expect read_lists(committees: two_committees.replace("3", "999996")).committees.size == 2
  expect read_lists(committees: two_committees.replace("3", "999997")) fails :too_many_places
}

test "a misspelled or repeated field can't drop the promises unnoticed" {
  start = `{"parties": [{"name": "Red", "strength": 1}], "committees": [], `
  expect read_chamber(start + `"promises": []}`).promised == []
  expect read_chamber(start + `"promised": []}`) fails :malformed(_)
  expect read_chamber(start + `"promises": [], "promises": []}`) fails :malformed(_)
}

fn read_with_mark(mark: Str) -> Chamber {
  read_lists(committees: two_committees.replace("4}", "4, \"sitting\": {mark}}"))
}

test "a committee is only sitting if it's marked true" {
  expect read_with_mark("true").sitting() == [1]
  expect read_with_mark("false").committees == read_lists().committees
  expect read_lists().sitting() == []
}

// The record is for Home Affairs, which has 4 places.
fn read_with_record(record: Str) -> Chamber { read_with_mark("true, \"appointed\": {record}") }

test "a record's names are matched as in promises, and a party that's left out has no places" {
  (record, row) = each(
    (`{"green ": 1, "RED": 3}`, [3, 1]),
    (`{"Green": 4}`, [0, 4]),
    (`{"Red": 4, "Green": 0}`, [4, 0]),
  )
  expect read_with_record(record).committees[1].appointed == row[..]
  expect read_with_record(record).committees[0].appointed is none
}

test "a committee of no places can have an empty record" {
  chamber = read_lists(committees: `{"name": "Art", "size": 0, "sitting": true, "appointed": {}}`)
  expect chamber.committees[0].appointed == [0, 0]
}

test "a record needs a mark" {
  mark = each("", `"sitting": false, `)
  committee = `{"name": "Art", "size": 1, ` + mark + `"appointed": {"Red": 1}}`
  expect read_lists(committees: committee) fails :appointed_but_not_sitting("Art")
}

test "a record can only name a listed party, once, even for no places" {
  expect read_with_record(`{"Red": 4, "Blue": 0}`) fails :unknown_in_record("Home Affairs", "Blue")
  record = each(`{"Red": 2, "red": 2}`, `{"Red": 0, "red": 4}`, `{"Red": 4, "red": 4}`)
  expect read_with_record(record) fails :twice_in_record("Home Affairs", "red")
}

test "a record has to fill its committee exactly" {
  record = each(
    `{}`,
    `{"Red": 3}`,
    `{"Red": 3, "Green": 2}`,
    `{"Red": 9223372036854775807, "Green": 9223372036854775807}`,
  )
  expect read_with_record(record) fails :record_does_not_add_up("Home Affairs", 4)
}

test "a malformed record isn't taken for a bare mark" {
  record = each(
    `null`,
    `true`,
    `[]`,
    `[3, 1]`,
    `[["Red", 4]]`,
    `{"Red": 4, "Green": null}`,
    `{"Red": "4"}`,
    `{"Red": 2.5, "Green": 1.5}`,
    `{"Red": 5, "Green": -1}`,
    `{"Red": 4, "Red": 4}`,
  )
  expect read_with_record(record) fails :malformed(_)
}

fn read_with_government(government: Str) -> Government {
  read_chamber(
    "\{\"parties\": [{two_parties}], \"committees\": [{two_committees}], "
      + "\"government\": {government}}"
  ).government
}

test "a government's names are matched as in promises, and keep their order" {
  expect read_with_government(
    `{"parties": ["green ", "RED"], "wanted": ["home affairs", "Finance"]}`
  ) == Government { parties: [1, 0], wanted: [1, 0] }
  expect read_with_government(
    `{"parties": ["Red"], "required": ["Home Affairs"], "wanted": ["Finance"]}`
  ) == Government { parties: [0], required: [1], wanted: [0] }
}

test "the government and its lists of committees may be left out" {
  expect read_lists().government == Government {}
  text = each(`{"parties": ["Red"]}`, `{"parties": ["Red"], "required": [], "wanted": []}`)
  expect read_with_government(text) == Government { parties: [0] }
}

test "a government needs parties, and can only name what's listed" {
  expect read_with_government(`{"parties": []}`) fails :empty_government
  expect read_with_government(`{"parties": ["Finance"]}`) fails :unknown_in_government(
    :party,
    "Finance",
  )
  text = `{"parties": ["Red"], "LIST": ["Red"]}`.replace("LIST", each("required", "wanted"))
  expect read_with_government(text) fails :unknown_in_government(:committee, "Red")
}

test "a government can't repeat a name, even across its two lists" {
  expect read_with_government(`{"parties": ["Red", "red"]}`) fails :twice_in_government(
    :party,
    "red",
  )
  text = each(
    `{"parties": ["Red"], "required": ["Finance", "FINANCE"]}`,
    `{"parties": ["Red"], "wanted": ["Finance", "FINANCE"]}`,
    `{"parties": ["Red"], "required": ["Finance"], "wanted": ["FINANCE"]}`,
  )
  expect read_with_government(text) fails :twice_in_government(:committee, "FINANCE")
}

test "a misspelled or null field can't drop a majority unnoticed" {
  text = each(
    `null`,
    `{"required": ["Finance"]}`,
    `{"parties": ["Red"], "require": ["Finance"]}`,
    `{"parties": ["Red"], "wanted": null}`,
  )
  expect read_with_government(text) fails :malformed(_)
}

// Each pair is a piece of a good file, and a mistake to put in its place.
const mistakes_in_order: List<(Text, Text)> = [
  (`"places": 1`, `"places": -1`),
  (`"strength": 5`, `"strength": 1000000000000`),
  (`"size": 3`, `"size": 1000000`),
  (`"name": "Green"`, `"name": "red"`),
  (`"name": "Art"`, `"name": "finance"`),
  (`"party": "Red"`, `"party": "Blue"`),
  (`"committee": "Finance"`, `"committee": "Sport"`),
  (`"parties": ["Red"]`, `"parties": ["Blue"]`),
  (`"wanted": ["Finance"]`, `"wanted": ["Sport"]`),
  (`"sitting": true`, `"sitting": false`),
  (`{"Red": 2`, `{"Blue": 0, "Red": 2`),
  (`"size": 2`, `"size": 1`),
]

fn message_with(mistakes: [(Text, Text)]) -> Text {
  var file = """
    \{"government": \{"wanted": ["Finance"], "parties": ["Red"]},
     "promises": [\{"committee": "Finance", "party": "Red", "places": 1}],
     "committees": [\{"name": "Health", "size": 2, "sitting": true, "appointed": \{"Red": 2}},
                    \{"name": "Finance", "size": 3}, \{"name": "Art", "size": 4}],
     "parties": [\{"name": "Red", "strength": 5}, \{"name": "Green", "strength": 2}]}
    """
  for (good, bad) in mistakes { file = file.replace(good, bad) }
  _ = read_chamber(file) catch e { return "{e}" }
  "none"
}

test "of several mistakes, the same one is reported, wherever it is in the file" {
  at = each(0..mistakes_in_order.size)
  alone = message_with(mistakes_in_order[at..at + 1])
  expect message_with(mistakes_in_order[at..]) == alone
  expect message_with(mistakes_in_order[at + 1..]) != alone
}
