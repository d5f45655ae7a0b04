import ./samples { terms_of }

test "the shares are shown to three decimal places" {
  expect shares_section(terms_of([2, 1], [3, 4])) == """
    Exact shares      A      B  All
    C1            2.000  1.000    3
    C2            2.667  1.333    4
    Total         4.667  2.333    7
    Agreed total      5      2    7

    """
}

test "a table has its totals and distances, and its faults are marked" {
  terms = terms_of([9, 1], [4, 4, 4, 4, 4], [(0, 1, 1), (1, 0, 4), (4, 0, 3)])
  expect table_section(terms, "Old table", terms.old_table) == """
    Old table      A      B    All
    C1             4     !0      4
    C2             4      0      4
    C3             4      0      4
    C4             4      0      4
    C5           *!2     *2      4
    Total         18      2     20
    Distance   3.200  3.200  6.400
    * isn't the exact share rounded up or down
    ! is fewer places than were promised

    """
}

test "the largest distance that the limits allow is exact" {
  terms = terms_of([1_000_000_000_000, 0], [1_000_000])
  expect distance_line(terms, [[0, 1_000_000]])
    == ["Distance", "1000000.000", "1000000.000", "2000000.000"]
}

test "a table that hasn't changed has no exchanges" {
  terms = terms_of([2, 1], [3, 4])
  expect comparison(terms, terms.old_table)
    .ends_with("\n\nNo exchanges: the tables are the same.\n")
}
