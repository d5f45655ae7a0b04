// Builds chambers for tests. The parties are A, B, C and so on, and the committees C1, C2, C3.
import json { Json }
import random
import ./model { Case }
import ./old_module { Figures, OldModule }
import ./reader { read_chamber }
import ./terms { Terms }

pub fn party_name(party: Int) -> Text { "{Char(u8(65 + party))}" }

// Other names for the first few parties and committees.
pub data Names { parties: List<Text> = [], committees: List<Text> = [] }

fn Names.party(self, p: Int) -> Text { @parties.get(p) else party_name(p) }
fn Names.committee(self, c: Int) -> Text { @committees.get(c) else "C{c + 1}" }

// The file's form is written out again here, so that a slip in the reader's types is noticed.
data FileParty { name: Text, strength: Int }
data FileCommittee { name: Text, size: Int, sitting: Bool?, appointed: Map<Text, Int>? }
data FilePromise { committee: Text, party: Text, places: Int }
data FileGovernment { parties: List<Text>, required: List<Text>, wanted: List<Text> }

data File is Json {
  parties: List<FileParty>,
  committees: List<FileCommittee>,
  promises: List<FilePromise>,
  government: FileGovernment?,
}

pub fn file_of(case: Case, names: Names = Names {}) -> Text {
  parties = List.filled_by(case.strengths.size, p => FileParty {
    name: names.party(p),
    strength: case.strengths[p],
  })

  committees = List.filled_by(case.sizes.size, c => file_committee(case, names, c))
  promises = case.promises.map(((c, p, places)) => {
    FilePromise { committee: names.committee(c), party: names.party(p), places }
  })

  json.encode(File { parties, committees, promises, government: file_government(case, names) })
}

// A record has its parties in reverse order, and leaves out those with no places.
fn file_committee(case: Case, names: Names, c: Int) -> FileCommittee {
  name = names.committee(c)
  size = case.sizes[c]
  if not case.sitting.has(c) {
    return FileCommittee { name, size, sitting: none, appointed: none }
  }

  appointed = case.appointed.get(c).map(row => {
    parties = List.filled_by(row.size, p => p).filter(p => row[p] > 0).reversed()
    Map.of(parties, p => (names.party(p), row[p]))
  })

  FileCommittee { name, size, sitting: true, appointed }
}

fn file_government(case: Case, names: Names) -> FileGovernment? {
  if case.government.is_empty() { return none }
  FileGovernment {
    parties: case.government.map(p => names.party(p)),
    required: case.required.map(c => names.committee(c)),
    wanted: case.wanted.map(c => names.committee(c)),
  }
}

// The figures come from the real Python module.
pub fn terms_of(case: Case, names: Names = Names {}) -> Terms {
  Terms.ask_old_module(read_chamber(file_of(case, names)))
}

// Where a drawn chamber comes from, and who agrees its totals.
pub type Source = ordinary | unlucky | careless_module

pub fn draw(source: Source, seed: Int) -> (Case, Terms) {
  case = if source is :unlucky { model.unlucky_case(seed) } else { model.random_case(seed) }
  if source is not :careless_module { return (case, terms_of(case)) }

  table = case.careless_table(seed)
  figures = Figures {
    shares: OldModule.calculate(case.strengths, case.sizes).shares,
    totals: List.filled_by(case.strengths.size, p => table.sum(row => row[p])),
    table,
  }

  (case, Terms.check(read_chamber(file_of(case)), figures))
}

// Whether the sitting committees all have bare marks, or most have a record of their places.
pub type Marks = bare | recorded

// Any number of the committees are sitting. Most of these chambers have a government. With bare
// marks, half have no promises, since the old table knows nothing of those and so breaks many.
pub fn draw_sitting(marks: Marks, seed: Int) -> (Case, Terms) {
  var rng = random.new(u64(seed) + 1_000_000)
  var case = if rng.below(4) == 0 { model.random_case(seed) } else { model.governed_case(seed) }
  if marks is :bare and rng.below(2) == 0 { case.promises = [] }

  rarity = 2 + rng.below(3)
  case.sitting = List.filled_by(case.sizes.size, c => c).filter(_ => rng.below(rarity) == 0)
  if marks is :recorded and not case.sitting.is_empty() {
    case.appointed = draw_records(case, edit rng)
  }

  terms = terms_of(case)
  (Case { ..case, old_table: terms.old_table }, terms)
}

// Half of the time, the records are from a table that could have been published before any promise
// was made. Otherwise they're drawn one by one, and often conflict whatever is promised.
fn draw_records(case: Case, edit rng: random.Rng) -> Map<Int, List<Int>> {
  var table = List.filled_by(case.sizes.size, c => case.random_row(c, edit rng))
  if rng.below(2) == 0 {
    fair = Case { ..case, promises: [], sitting: [] }.fair_tables(
      OldModule.calculate(case.strengths, case.sizes).totals
    )
    if rng.choice(case.having(fair, case.required)) is some(published) { table = published }
  }

  Map.of(case.sitting.filter(_ => rng.below(4) > 0), c => (c, table[c]))
}

// Names that are full of commas, quotes and spaces. Each has its own digit, somewhere.
pub fn awkward_names(seed: u64) -> List<Text> {
  var rng = random.new(seed), names = List<Text>()
  pieces: List<Text> = [",", ", ", "\"", " ", "\u{e9}"]
  for at in 0..2 + rng.below(4) {
    var parts = List<Text>()
    for _ in 0..rng.below(4) { parts.push(pieces[rng.below(pieces.size)]) }
    parts.insert(rng.below(parts.size + 1), "{at}")
    names.push(parts.join(""))
  }

  names
}

// Reads a list of names as the office would. A comma and a space end a name, unless they're inside
// quotes, where two quotes stand for one.
pub fn read_names(list: Str) -> List<Text> {
  var names: List<Text> = [""], is_quoted = false, at = 0
  chars = list.char_list()
  while chars.get(at) is some(c) {
    at += 1
    if c == ',' and not is_quoted {
      expect chars.get(at) == Char(' ')
      at += 1
      names.push("")
    } else if c != '"' {
      names[names.size - 1].push_char(c)
    } else if is_quoted and chars.get(at) == c {
      at += 1
      names[names.size - 1].push_char(c)
    } else {
      is_quoted = not is_quoted
    }
  }

  names
}
