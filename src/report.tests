import ./model { Case }
import ./samples { Names, awkward_names, file_of, read_names, terms_of }

test "the shares are shown to three decimal places" {
  expect shares_section(terms_of(Case([2, 1], [3, 4]))) == """
    Exact shares      A      B  All
    C1            2.000  1.000    3
    C2            2.667  1.333    4
    Total         4.667  2.333    7
    Agreed total      5      2    7

    """
}

test "a table has its totals and distances, and its faults are flagged" {
  terms = terms_of(Case([9, 1], [4, 4, 4, 4, 4], [(0, 1, 1), (1, 0, 4), (4, 0, 3)]))
  expect table_section(terms, "Old table", terms.old_table) == """
    Old table      A      B    All
    C1             4     !0      4
    C2             4      0      4
    C3             4      0      4
    C4             4      0      4
    C5           *!2     *2      4
    Total         18      2     20
    Distance   3.200  3.200  6.400
    * isn't the exact share rounded up or down
    ! is fewer places than were promised

    """
}

test "the largest distance that the limits allow is exact" {
  terms = terms_of(Case([1_000_000_000_000, 0], [1_000_000]))
  expect distance_line(terms, [[0, 1_000_000]])
    == ["Distance", "1000000.000", "1000000.000", "2000000.000"]
}

test "a table that hasn't changed has no exchanges" {
  terms = terms_of(Case([2, 1], [3, 4]))
  expect comparison(terms, terms.old_table, terms.old_table)
    .ends_with("\n\nNo exchanges: the tables are the same.\n")
}

test "half a thousandth is rounded up, and anything less is rounded down" {
  expect in_places(terms_of(Case([1, 1999], [1])), 1) == "0.001"
  expect in_places(terms_of(Case([1, 2000], [1])), 1) == "0.000"
  expect in_places(terms_of(Case([1, 1999], [1])), 1999) == "1.000"
}

test "wide names keep the columns in line, and a name can't add a line" {
  names = Names { parties: ["自由民主党"], committees: ["Home\nAffairs"] }
  terms = terms_of(Case([2, 1], [4, 4], [(0, 1, 2)]), names)
  table: Table = [[2, 2], [3, 1]]
  expect comparison(terms, table, table).ends_with("""
    New table     自由民主党      B    All
    Home\u{fffd}Affairs           2      2      4
    C2                     3      1      4
    Total                  5      3      8
    Distance           1.000  1.000  2.000

    Exchange  One place on  Goes from   To
    1         Home\u{fffd}Affairs  自由民主党  B
              C2            B           自由民主党

    """)
}

test "a sitting committee's name is spelled as in the tables" {
  (written, shown) = each(
    ("Home\nAffairs", "Home\u{fffd}Affairs"),
    ("Home\u{202e}Affairs", "Home\u{fffd}Affairs"),
    ("Home\u{200f}Affairs", "HomeAffairs"),
    (" hOME, 内務 ", " hOME, 内務 "),
  )
  case = Case([1], [3, 3, 3], sitting: [0, 2])
  terms = terms_of(case, Names { committees: ["C1", "C2", written] })
  lines = comparison(terms, terms.old_table, terms.old_table).lines()
  expect lines.count(line => line.starts_with("{shown}  ")) == 3
  expect lines[lines.size - 4].starts_with("Distance")
  item = if shown.has(',') { "\"{shown}\"" } else { "{shown}" }
  expect lines[lines.size - 3] == "Already sitting: C1, {item}"
}

test "the sitting committees can be read back from their line" (seed: u64) {
  written = awkward_names(seed)
  sitting = List.filled_by(written.size, c => c)
  terms = terms_of(Case([1], sitting, sitting: sitting), Names { committees: written })
  line = sitting_line(terms.chamber)
  expect read_names(line.trim_prefix("Already sitting: ").trim_suffix("\n")) == written
}

test "a chamber with no committees has a report" {
  expect comparison(terms_of(Case([1], [])), [], []).starts_with("""
    Exact shares      A  All
    Total         0.000    0
    Agreed total      0    0

    Old table      A    All
    Total          0      0
    Distance   0.000  0.000

    """)
}

test "a government with no committees has a section" {
  terms = terms_of(Case([1], [], government: [0]))
  expect government_section(terms, [], []) == """

    Government  Needed  Old  New  Asked  Majority
    The majorities add 0.000 to the distance.

    """
}

test "a name can't add a line to the government's section" {
  case = Case([1], [3], government: [0])
  terms = terms_of(case, Names { committees: ["Home\nAffairs"] })
  expect government_section(terms, [[3]], [[3]]).lines()[2]
    == "Home\u{fffd}Affairs       2    3    3  -      yes"
}
