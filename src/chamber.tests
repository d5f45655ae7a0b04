const two_parties = `{"name": "Red", "strength": 5}, {"name": "Green", "strength": 2}`
const two_committees = `{"name": "Finance", "size": 3}, {"name": "Home Affairs", "size": 4}`

fn read_lists(
  parties: Str = two_parties,
  committees: Str = two_committees,
  promises: Str = "",
) -> Chamber {
  Chamber.read(
    "\{\"parties\": [{parties}], \"committees\": [{committees}], \"promises\": [{promises}]}"
  )
}

test "promises find their entries, whatever the case of the names" {
  chamber = read_lists(promises: `{"party": "RED", "committee": " home affairs", "places": 2}`)
  expect chamber.total_strength == 7
  expect chamber.promised == [[0, 0], [2, 0]]
}

test "a promise has to name one listed entry" {
  promise = `{"party": "Red", "committee": "Finance", "places": 1}`
  expect read_lists(promises: promise.replace("Red", "Blue")) fails :unknown_party("Blue")
  expect read_lists(promises: promise.replace("Finance", "Art")) fails :unknown_committee("Art")
  expect read_lists(promises: "{promise}, {promise}") fails :promised_twice("Red", "Finance")
}

test "names can't be repeated or blank" {
  expect read_lists(parties: two_parties.replace("Green", "red")) fails :listed_twice("red")
  expect read_lists(
    committees: two_committees.replace("Home Affairs", "Finance")
  ) fails :listed_twice("Finance")
  expect read_lists(parties: two_parties.replace("Green", " ")) fails :malformed(_)
}

test "numbers have to be whole and in range" {
  bad = each("-1", "2.5", "1000000000001", "99999999999999999999", `"5"`)
  expect read_lists(parties: two_parties.replace("5", bad)) fails :malformed(_)
  expect read_lists(committees: two_committees.replace("3", bad)) fails :malformed(_)
}

test "the sums have to be in range" {
  expect read_lists(parties: each("", `{"name": "Red", "strength": 0}`)) fails :no_strength
  expect read_lists(parties: two_parties.replace("5", "999999999998")).parties.size == 2
  expect read_lists(parties: two_parties.replace("5", "999999999999")) fails :too_much_strength
  expect read_lists(committees: two_committees.replace("3", "999996")).committees.size == 2
  expect read_lists(committees: two_committees.replace("3", "999997")) fails :too_many_places
}

test "a misspelled or repeated field can't drop the promises unnoticed" {
  start = `{"parties": [{"name": "Red", "strength": 1}], "committees": [], `
  expect Chamber.read(start + `"promises": []}`).promised == []
  expect Chamber.read(start + `"promised": []}`) fails :malformed(_)
  expect Chamber.read(start + `"promises": [], "promises": []}`) fails :malformed(_)
}
