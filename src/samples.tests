// Builds chambers for tests. The parties are A, B, C and so on, and the committees C1, C2, C3.
import random
import ./chamber { Chamber }
import ./model { Case }
import ./old_module { Figures, OldModule }
import ./terms { Terms }

pub fn party_name(party: Int) -> Text { "{Char(u8(65 + party))}" }

// Each promise is a committee's position, a party's position and a number of places.
pub fn listing(strengths: [Int], sizes: [Int], promises: [(Int, Int, Int)] = []) -> Text {
  var parties = List<Text>(), committees = List<Text>()
  for p, strength in strengths {
    parties.push("\{\"name\": \"{party_name(p)}\", \"strength\": {strength}}")
  }

  for c, size in sizes {
    committees.push("\{\"name\": \"C{c + 1}\", \"size\": {size}}")
  }

  promised = promises.map(((c, p, places)) => {
    "\{\"committee\": \"C{c + 1}\", \"party\": \"{party_name(p)}\", \"places\": {places}}"
  })

  """
    \{"parties": [{parties.join(", ")}],
     "committees": [{committees.join(", ")}],
     "promises": [{promised.join(", ")}]}
    """
}

fn quoted(names: [Text]) -> Text { names.map(name => "\"{name}\"").join(", ") }

pub fn governed_listing(case: Case) -> Text {
  parties = quoted(case.government.map(p => party_name(p)))
  required = quoted(case.required.map(c => "C{c + 1}"))
  wanted = quoted(case.wanted.map(c => "C{c + 1}"))
  listing(case.strengths, case.sizes, case.promises).trim_suffix("}")
    + ", \"government\": \{\"parties\": [{parties}], \"required\": [{required}], \"wanted\": [{wanted}]}}"
}

pub fn governed_terms(case: Case) -> Terms {
  Terms.ask_old_module(Chamber.read(governed_listing(case)))
}

// The figures come from the real Python module.
pub fn terms_of(strengths: [Int], sizes: [Int], promises: [(Int, Int, Int)] = []) -> Terms {
  Terms.ask_old_module(Chamber.read(listing(strengths, sizes, promises)))
}

// Where a drawn chamber comes from, and who agrees its totals.
pub type Source = ordinary | unlucky | careless_module

pub fn draw(source: Source, seed: Int) -> (Case, Terms) {
  case = if source is :unlucky { model.unlucky_case(seed) } else { model.random_case(seed) }
  if source is not :careless_module {
    return (case, terms_of(case.strengths, case.sizes, case.promises))
  }

  table = case.careless_table(seed)
  figures = Figures {
    shares: OldModule.calculate(case.strengths, case.sizes).shares,
    totals: List.filled_by(case.strengths.size, p => table.sum(row => row[p])),
    table,
  }

  (case, Terms.check(Chamber.read(listing(case.strengths, case.sizes, case.promises)), figures))
}

// The file for any case, with or without a government or sitting committees.
pub fn marked_listing(case: Case) -> Text {
  var text = if case.government.is_empty() {
    listing(case.strengths, case.sizes, case.promises)
  } else {
    governed_listing(case)
  }

  for c in case.sitting {
    name = "\"name\": \"C{c + 1}\""
    record = case.appointed.get(c).map(row => ", \"appointed\": {record_of(row)}") else ""
    text = text.replace(name, "{name}, \"sitting\": true{record}")
  }

  text
}

// The parties are in reverse order, and those with no places are left out.
fn record_of(row: [Int]) -> Text {
  parties = List.filled_by(row.size, p => p).filter(p => row[p] > 0).reversed()
  "\{" + parties.map(p => "\"{party_name(p)}\": {row[p]}").join(", ") + "}"
}

pub fn marked_terms(case: Case) -> Terms {
  Terms.ask_old_module(Chamber.read(marked_listing(case)))
}

// Whether the sitting committees all have bare marks, or most have a record of their places.
pub type Marks = bare | recorded

// Any number of the committees are sitting. Most of these chambers have a government. With bare
// marks, half have no promises, since the old table knows nothing of those and so breaks many.
pub fn draw_sitting(marks: Marks, seed: Int) -> (Case, Terms) {
  var rng = random.new(u64(seed) + 1_000_000)
  var case = if rng.below(4) == 0 { model.random_case(seed) } else { model.governed_case(seed) }
  if marks is :bare and rng.below(2) == 0 { case.promises = [] }

  rarity = 2 + rng.below(3)
  case.sitting = List.filled_by(case.sizes.size, c => c).filter(_ => rng.below(rarity) == 0)
  if marks is :recorded and not case.sitting.is_empty() {
    case.appointed = draw_records(case, edit rng)
  }

  terms = marked_terms(case)
  (Case { ..case, old_table: terms.old_table }, terms)
}

// Half of the time, the records are from a table that could have been published before any promise
// was made. Otherwise they're drawn one by one, and often conflict whatever is promised.
fn draw_records(case: Case, edit rng: random.Rng) -> Map<Int, List<Int>> {
  var table = List.filled_by(case.sizes.size, c => case.random_row(c, edit rng))
  if rng.below(2) == 0 {
    fair = Case { ..case, promises: [], sitting: [] }.fair_tables(
      OldModule.calculate(case.strengths, case.sizes).totals
    )
    if rng.choice(case.having(fair, case.required)) is some(published) { table = published }
  }

  Map.of(case.sitting.filter(_ => rng.below(4) > 0), c => (c, table[c]))
}

// Names that are full of commas, quotes and spaces. Each has its own digit, somewhere.
pub fn awkward_names(seed: u64) -> List<Text> {
  var rng = random.new(seed), names = List<Text>()
  pieces: List<Text> = [",", ", ", "\"", " ", "\u{e9}"]
  for at in 0..2 + rng.below(4) {
    var parts = List<Text>()
    for _ in 0..rng.below(4) { parts.push(pieces[rng.below(pieces.size)]) }
    parts.insert(rng.below(parts.size + 1), "{at}")
    names.push(parts.join(""))
  }

  names
}

// Reads a list of names as the office would. A comma and a space end a name, unless they're inside
// quotes, where two quotes stand for one.
pub fn read_names(list: Str) -> List<Text> {
  var names: List<Text> = [""], is_quoted = false, at = 0
  chars = list.char_list()
  while chars.get(at) is some(c) {
    at += 1
    if c == ',' and not is_quoted {
      expect chars.get(at) == Char(' ')
      at += 1
      names.push("")
    } else if c != '"' {
      names[names.size - 1].push_char(c)
    } else if is_quoted and chars.get(at) == c {
      at += 1
      names[names.size - 1].push_char(c)
    } else {
      is_quoted = not is_quoted
    }
  }

  names
}
