// A chamber: its parties and committees, which of those already sit, the promised places and the
// government. reader.stet makes one from the office's file.
import ./names { Name }

// Shares are exact multiples of 1 / total strength. These limits keep their numerators in an Int.
pub const max_strength = 1_000_000_000_000
pub const max_places = 1_000_000

pub type Strength = Int where 0 <= it <= max_strength
pub type Places = Int where 0 <= it <= max_places

pub data Party { name: Name, strength: Strength }

// `appointed` has each party's places, if the file records them. It only counts while the committee
// is sitting. A file can't have a record without a mark, but a chamber can: to find what a refusal
// should blame, `with_sitting` lifts some of the marks, and leaves their records in place.
pub data Committee { name: Name, size: Places, sitting: Bool, appointed: List<Int>? }

// The positions of the government's parties, and of the committees where it asks for a majority.
// The most important wanted one is first. All three lists are empty if the file has no government.
pub data Government { parties: List<Int> = [], required: List<Int> = [], wanted: List<Int> = [] }

// A number for each committee and party, as in `table[committee][party]`.
pub type Table = List<List<Int>>

pub type Chamber {
  pub readonly parties: List<Party>,
  pub readonly committees: List<Committee>,
  pub readonly promised: Table,
  pub readonly government: Government,
  pub readonly total_strength: Strength,
}
  claim @total_strength == @parties.sum(party => party.strength), @total_strength > 0
  claim @promised.size == @committees.size, every row in @promised { row.size == @parties.size }
  claim every committee in @committees {
    if committee.appointed is some(row) { row.size == @parties.size }
  }
  claim every c in @government.required { 0 <= c < @committees.size }
  claim every c in @government.wanted { 0 <= c < @committees.size }

pub fn Chamber.new(
  take parties: List<Party>,
  take committees: List<Committee>,
  take promised: Table,
  take government: Government,
) -> Chamber {
  proved require 0 < parties.sum(party => party.strength) <= max_strength
  proved require promised.size == committees.size,
    every row in promised { row.size == parties.size }
  proved require every committee in committees {
    if committee.appointed is some(row) { row.size == parties.size }
  }

  proved require every c in government.required { 0 <= c < committees.size }
  proved require every c in government.wanted { 0 <= c < committees.size }

  total_strength = parties.sum(party => Int(party.strength))
  Chamber { parties, committees, promised, government, total_strength }
}

// The positions of the committees that already sit, in the file's order.
pub fn Chamber.sitting(self) -> List<Int> {
  claim every c in result { 0 <= c < @committees.size }
  claim every c, committee in @committees { result.has(c) == committee.sitting }

  List.filled_by(@committees.size, c => c).filter(c => @committees[c].sitting)
}

// The same chamber with just these committees sitting. Every committee keeps its record.
pub fn Chamber.with_sitting(self, sitting: [Int]) -> Chamber {
  positions = Set.of(sitting)
  committees =
    List.filled_by(@committees.size, c => Committee { ..@committees[c], sitting: positions.has(c) })
  Chamber { ..self, committees }
}

pub fn Chamber.without_promises(self) -> Chamber {
  Chamber { ..self, promised: List.filled(@committees.size, List.filled(@parties.size, 0)) }
}
