// The parties, the committees and the promised places, as the whip's office lists them in JSON.
import json { Json }
import unicode

// Shares are exact multiples of 1 / total strength. These limits keep their numerators in an Int.
const max_strength = 1_000_000_000_000
const max_places = 1_000_000

pub type Strength = Int where 0 <= it <= max_strength
pub type Places = Int where 0 <= it <= max_places

type Name = Text where not unicode.trim(it).is_empty(), "can't be blank"

pub data Party { name: Name, strength: Strength }
pub data Committee { name: Name, size: Places }
data Promise { party: Text, committee: Text, places: Places }

data Listing { parties: List<Party>, committees: List<Committee>, promises: List<Promise> = [] }
Listing is Json

// A number for each committee and party, as in `table[committee][party]`.
pub type Table = List<List<Int>>

pub type Chamber {
  pub readonly parties: List<Party>,
  pub readonly committees: List<Committee>,
  pub readonly promised: Table,
  pub readonly total_strength: Strength,
}
  claim @total_strength == @parties.sum(party => party.strength), @total_strength > 0
  claim @promised.size == @committees.size, every row in @promised { row.size == @parties.size }

pub type Mistake =
  | malformed(json.Error)
  | no_strength
  | too_much_strength
  | too_many_places
  | listed_twice(Text)
  | unknown_party(Text)
  | unknown_committee(Text)
  | promised_twice(party: Text, committee: Text)

pub Mistake is Shown {
  fn text(self) -> LogLine {
    match self {
      :malformed(error) => "{error}"
      :no_strength => "no party has any strength"
      :too_much_strength => "the strengths add up to more than {max_strength}"
      :too_many_places => "the committees have more than {max_places} places in all"
      :listed_twice(name) => "{name} is listed twice"
      :unknown_party(name) => "a promise names the party {name}, which isn't listed"
      :unknown_committee(name) => "a promise names the committee {name}, which isn't listed"
      :promised_twice(party, committee) => "{party} has two promises on {committee}"
    }
  }
}

// The chamber has the file's parties and committees, in order, and just the file's promises.
pub spec fn is_read_from(chamber: Chamber, text: [u8]) -> Bool {
  any listing: Listing {
    json.means_strictly(json.unmarked(text), listing)
      and chamber.parties == listing.parties
      and chamber.committees == listing.committees
      and holds_promises(listing, listing.promises, chamber.promised)
  }
}

// Each promise is at its own party and committee, and every other entry is 0.
spec fn holds_promises(listing: Listing, promises: [Promise], promised: Table) -> Bool {
  promised.size == listing.committees.size
    and (every row in promised { row.size == listing.parties.size })
    and (every promise in promises {
      any c in 0..listing.committees.size {
        any p in 0..listing.parties.size { is_for(promise, listing, c, p) }
      }
    })
    and every c, row in promised {
      every p, places in row { is_as_promised(listing, promises, c, p, places) }
    }
}

spec fn is_as_promised(listing: Listing, promises: [Promise], c: Int, p: Int, places: Int) -> Bool {
  (places == 0 or any promise in promises { is_for(promise, listing, c, p) })
    and every promise in promises {
      not is_for(promise, listing, c, p) or places == promise.places
    }
}

spec fn is_for(promise: Promise, listing: Listing, c: Int, p: Int) -> Bool {
  0 <= c < listing.committees.size
    and 0 <= p < listing.parties.size
    and is_same_name(promise.committee, listing.committees[c].name)
    and is_same_name(promise.party, listing.parties[p].name)
}

spec fn is_same_name(a: Text, b: Text) -> Bool { unicode.name_key(a) == unicode.name_key(b) }

pub fn Chamber.read(text: [u8]) -> Chamber {
  claim if succeeds { is_read_from(result, text) }

  listing = json.decode_strict<Listing>(text) catch e { fail Mistake.malformed(e) }

  strength = listing.parties.sum(party => i128(party.strength))
  if strength == 0 { fail Mistake.no_strength }
  if strength > max_strength { fail Mistake.too_much_strength }
  if listing.committees.sum(committee => i128(committee.size)) > max_places {
    fail Mistake.too_many_places
  }

  promised = promised_places(listing)
  Chamber {
    parties: listing.parties,
    committees: listing.committees,
    promised,
    total_strength: Int(strength),
  }
}

pub fn Chamber.without_promises(self) -> Chamber {
  Chamber { ..self, promised: List.filled(@committees.size, List.filled(@parties.size, 0)) }
}

fn promised_places(listing: Listing) -> Table {
  claim if succeeds { holds_promises(listing, listing.promises, result) }

  parties = positions_by_name(listing.parties.map(party => party.name))
  committees = positions_by_name(listing.committees.map(committee => committee.name))

  var promised = List.filled(listing.committees.size, List.filled(listing.parties.size, 0))
  var seen = Set<(Int, Int)>()
  for at, promise in listing.promises {
    invariant holds_promises(listing, listing.promises[..at], promised)
    invariant every earlier in listing.promises[..at] {
      every c in 0..listing.committees.size {
        every p in 0..listing.parties.size {
          if is_for(earlier, listing, c, p) { seen.has((c, p)) }
        }
      }
    }

    party =
      parties.get(unicode.name_key(promise.party)) else fail Mistake.unknown_party(promise.party)
    committee = committees.get(unicode.name_key(promise.committee))
      else fail Mistake.unknown_committee(promise.committee)

    // Two promises might be the same place or two places, so the office has to say which.
    if not seen.add((committee, party)) {
      fail Mistake.promised_twice(promise.party, promise.committee)
    }

    promised[committee][party] = promise.places
  }

  promised
}

fn positions_by_name(names: [Name]) -> Map<Text, Int> {
  claim if succeeds {
    every position, name in names { result.get(unicode.name_key(name)) == position }
  }

  claim if succeeds {
    every key, position in result {
      0 <= position < names.size and unicode.name_key(names[position]) == key
    }
  }

  var positions = Map<Text, Int>()
  for position, name in names {
    key = unicode.name_key(name)
    if positions.has(key) { fail Mistake.listed_twice(name) }
    positions[key] = position
  }

  positions
}
