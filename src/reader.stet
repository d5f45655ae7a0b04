// Reads a chamber from the JSON file that the whip's office writes.
import json { Json }
import ./chamber { Chamber, Committee, Government, Party, Places, Table, max_places, max_strength }
import ./mistake { Kind, Mistake }
import ./names { Index, Name, is_same_name }

// A record's numbers have no upper limit, since they have to add up to the committee's size.
type Count = Int where it >= 0
type Record = Map<Text, Count>

data ListedCommittee { name: Name, size: Places, sitting: Bool = false, appointed: Record? }
data Promise { party: Text, committee: Text, places: Places }
data ListedGovernment { parties: List<Text>, required: List<Text> = [], wanted: List<Text> = [] }

data Listing {
  parties: List<Party>,
  committees: List<ListedCommittee>,
  promises: List<Promise> = [],
  government: ListedGovernment?,
}

Listing is Json { null_is_none = false }
ListedCommittee is Json { null_is_none = false }

// The chamber has the file's parties and committees, in order, and just the file's records,
// promises and government.
pub spec fn is_read_from(chamber: Chamber, text: [u8]) -> Bool {
  opaque
  any listing: Listing {
    json.means_strictly(json.unmarked(text), listing) and holds_listing(listing, chamber)
  }
}

spec fn holds_listing(listing: Listing, chamber: Chamber) -> Bool {
  chamber.parties == listing.parties
    and holds_committees(listing.parties, listing.committees, chamber.committees)
    and holds_promises(listing, listing.promises, chamber.promised)
    and holds_government(listing, chamber.government)
}

spec fn holds_committees(
  parties: [Party],
  listed: [ListedCommittee],
  committees: [Committee],
) -> Bool {
  committees.size == listed.size and every c, committee in committees {
    committee.name == listed[c].name
      and committee.size == listed[c].size
      and committee.sitting == listed[c].sitting
      and if listed[c].appointed is some(record) {
        committee.sitting
          and committee.appointed is some(row)
          and holds_record(parties, record.entry_list(), row)
      } else {
        committee.appointed is none
      }
  }
}

// Each of a record's numbers is at its own party, and every other party has 0.
spec fn holds_record(parties: [Party], entries: [MapEntry<Text, Count>], row: [Int]) -> Bool {
  row.size == parties.size
    and (every entry in entries {
      any party in parties { is_same_name(entry.key, party.name) }
    })
    and every p, places in row {
      (places == 0 or any entry in entries { is_same_name(entry.key, parties[p].name) })
        and every entry in entries {
          not is_same_name(entry.key, parties[p].name) or places == entry.value
        }
    }
}

spec fn holds_government(listing: Listing, government: Government) -> Bool {
  listed = listing.government else return government == Government {}
  parties = listing.parties.map(party => party.name)
  committees = listing.committees.map(committee => committee.name)
  government.parties.size > 0
    and are_positions_of(listed.parties, parties, government.parties)
    and are_positions_of(listed.required, committees, government.required)
    and are_positions_of(listed.wanted, committees, government.wanted)
}

// There's a position for each name, in order, and it's where that name is listed.
spec fn are_positions_of(names: [Text], listed: [Name], positions: [Int]) -> Bool {
  positions.size == names.size and every at, position in positions {
    0 <= position < listed.size and is_same_name(names[at], listed[position])
  }
}

// Each promise is at its own party and committee, and every other entry is 0.
spec fn holds_promises(listing: Listing, promises: [Promise], promised: Table) -> Bool {
  promised.size == listing.committees.size
    and (every row in promised { row.size == listing.parties.size })
    and (every promise in promises {
      any c in 0..listing.committees.size {
        any p in 0..listing.parties.size { is_for(promise, listing, c, p) }
      }
    })
    and every c, row in promised {
      every p, places in row { is_as_promised(listing, promises, c, p, places) }
    }
}

spec fn is_as_promised(listing: Listing, promises: [Promise], c: Int, p: Int, places: Int) -> Bool {
  (places == 0 or any promise in promises { is_for(promise, listing, c, p) })
    and every promise in promises {
      not is_for(promise, listing, c, p) or places == promise.places
    }
}

spec fn is_for(promise: Promise, listing: Listing, c: Int, p: Int) -> Bool {
  0 <= c < listing.committees.size
    and 0 <= p < listing.parties.size
    and is_same_name(promise.committee, listing.committees[c].name)
    and is_same_name(promise.party, listing.parties[p].name)
}

// The names that the rest of the file may refer to.
data Known { parties: Index, committees: Index }

spec fn are_listed_in(known: Known, listing: Listing) -> Bool {
  known.parties.names == listing.parties.map(party => party.name)
    and known.committees.names == listing.committees.map(committee => committee.name)
}

pub fn read_chamber(text: [u8]) -> Chamber {
  claim if succeeds { is_read_from(result, text) }

  listing = json.decode_strict<Listing>(text) catch e { fail Mistake.malformed(e) }
  read_listing(listing)
}

// If the file has several mistakes, the order of these steps decides which one is reported.
fn read_listing(listing: Listing) -> Chamber {
  claim if succeeds { holds_listing(listing, result) }

  strength = listing.parties.sum(party => i128(party.strength))
  if strength == 0 { fail Mistake.no_strength }
  if strength > max_strength { fail Mistake.too_much_strength }
  if listing.committees.sum(committee => i128(committee.size)) > max_places {
    fail Mistake.too_many_places
  }

  // Making these refuses a name that's listed twice.
  known = Known {
    parties: Index(listing.parties.map(party => party.name)),
    committees: Index(listing.committees.map(committee => committee.name)),
  }

  promised = read_promises(listing, known)
  government = read_government(listing, known)
  committees = read_committees(listing, known)
  Chamber(listing.parties, committees, promised, government)
}

fn read_promises(listing: Listing, known: Known) -> Table {
  proved require are_listed_in(known, listing)
  claim if succeeds { holds_promises(listing, listing.promises, result) }

  var promised = List.filled(listing.committees.size, List.filled(listing.parties.size, 0))
  var seen = Set<(Int, Int)>()
  for at, promise in listing.promises {
    invariant holds_promises(listing, listing.promises[..at], promised)
    invariant every earlier in listing.promises[..at] {
      every c in 0..listing.committees.size {
        every p in 0..listing.parties.size {
          if is_for(earlier, listing, c, p) { seen.has((c, p)) }
        }
      }
    }

    party =
      known.parties.find(promise.party) else fail Mistake.unknown_in_promise(:party, promise.party)
    committee = known.committees.find(promise.committee)
      else fail Mistake.unknown_in_promise(:committee, promise.committee)

    prove every c in 0..listing.committees.size {
      every p in 0..listing.parties.size {
        is_for(promise, listing, c, p) == (c == committee and p == party)
      }
    }

    // Two promises might be the same place or two places, so the office has to say which.
    if not seen.add((committee, party)) {
      fail Mistake.promised_twice(promise.party, promise.committee)
    }

    promised[committee][party] = promise.places
  }

  promised
}

fn read_committees(listing: Listing, known: Known) -> List<Committee> {
  proved require are_listed_in(known, listing)
  claim if succeeds {
    holds_committees(listing.parties, listing.committees, result)
  }

  var committees = List<Committee>()
  for c, listed in listing.committees {
    invariant holds_committees(listing.parties, listing.committees[..c], committees)

    var committee = Committee {
      name: listed.name,
      size: listed.size,
      sitting: listed.sitting,
      appointed: none,
    }

    if listed.appointed is some(record) {
      if not listed.sitting { fail Mistake.appointed_but_not_sitting(listed.name) }
      committee.appointed = read_record(listing, known, listed, record.entry_list())
    }

    committees.push(committee)
  }

  committees
}

fn read_record(
  listing: Listing,
  known: Known,
  committee: ListedCommittee,
  entries: [MapEntry<Text, Count>],
) -> List<Int> {
  proved require are_listed_in(known, listing)
  claim if succeeds { holds_record(listing.parties, entries, result) }

  var row = List.filled(listing.parties.size, 0), seen = Set<Int>()
  for at, entry in entries {
    invariant holds_record(listing.parties, entries[..at], row)
    invariant every earlier in entries[..at] {
      every p, party in listing.parties {
        if is_same_name(earlier.key, party.name) { seen.has(p) }
      }
    }

    party =
      known.parties.find(entry.key) else fail Mistake.unknown_in_record(committee.name, entry.key)
    if not seen.add(party) { fail Mistake.twice_in_record(committee.name, entry.key) }

    row[party] = entry.value
  }

  if row.sum(places => i128(places)) != committee.size {
    fail Mistake.record_does_not_add_up(committee.name, committee.size)
  }

  row
}

fn read_government(listing: Listing, known: Known) -> Government {
  proved require are_listed_in(known, listing)
  claim if succeeds { holds_government(listing, result) }

  listed = listing.government else return Government {}
  if listed.parties.is_empty() { fail Mistake.empty_government }

  parties = positions_of(:party, listed.parties, known.parties)

  // The two lists are read as one, since a committee can't be in both.
  asked = positions_of(:committee, listed.required + listed.wanted, known.committees)
  count = listed.required.size
  Government { parties, required: asked[..count], wanted: asked[count..] }
}

fn positions_of(kind: Kind, names: [Text], known: Index) -> List<Int> {
  claim if succeeds { are_positions_of(names, known.names, result) }

  var positions = List<Int>()
  for name in names {
    position = known.find(name) else fail Mistake.unknown_in_government(kind, name)
    if positions.has(position) { fail Mistake.twice_in_government(kind, name) }
    positions.push(position)
  }

  positions
}
