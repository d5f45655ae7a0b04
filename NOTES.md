# Notes

## Open questions for the owner
None.

## Rules that must always hold
1. Every committee is filled exactly.
2. Every party receives exactly its agreed total.
3. Each entry is its exact share, rounded up or down. A share that's a whole number isn't changed.
4. No promised place is taken away. A promise is a minimum.
5. If no table can keep rules 1 to 4, 10 and 13, the command says so and publishes none. It never
   says so when there is one.
6. No other table that keeps rules 1 to 4 and 13, with the required majorities and the wanted ones
   that were kept, is closer to the exact shares.
7. The printed exchanges turn the old table into the new one, and none of them changes a party's
   total or a committee's size.
8. The parties, committees, sitting committees, records, promises and government are just those in
   the file, and the printed tables, marks, distances and majorities are those of that chamber.
9. If no table can keep rules 1 to 4, the refusal blames the totals if they can't be met even with
   no promises, and otherwise the promises. Its figures are true, and follow from just the promises
   that it names.
10. A published table has every required majority: the government's parties together hold more than
    half of that committee's places. No majority is bought by breaking rules 1 to 4.
11. Going down the wanted list, a majority is kept if some table that keeps rules 1 to 4 and 13 has
    it, every required one and each wanted one already kept. So it's never given up for closeness,
    or for any number of less important ones.
12. A refusal blames the majorities only if some table keeps rules 1 to 4. The required committees
    that it lists can't all be had, but could be if any one were left out. It says that they could
    be had without the promises just when that's so.
13. In a published table, a committee with a record has exactly those places, whatever else is
    edited in the file. One with a bare mark has its places in the old table. So an exchange touches
    a sitting committee just where its record differs from the old table. It's never left alone by
    breaking rules 1 to 4 or 10, even if it was appointed with a `*`.
14. A refusal blames the sitting committees just when there would be a table if none were sitting.
    Those that it lists can't all be left alone, but could be if any one were left out, and the rest
    of the refusal takes just those as sitting. Any other refusal is the same as if none were.
    When they're blamed, a promise is named only if there would be a table with no promises.
    If there wouldn't, the refusal is exactly the one that the file would get without them, so its
    list has none to spare with no promises made.
15. Marking a committee that the new table would have left alone anyway, or recording the places
    that the new table gives it, never changes the new table's distance.
16. Adding invisible characters (Unicode's default-ignorable ones) to a name never changes what it
    matches.

## Other rules
- The old module's totals stand, on trust. It shares out all the places by largest remainder, and a
  tie goes to the stronger party, and then to the one listed first. Totals that no table can meet
  are refused, and no others are proposed.
- A majority is protected only when it's asked for. The government needn't have one in the chamber.
  A committee of no places needs 1, so it never has a majority.
- A wanted committee without a majority is `impossible` if no table that keeps rules 1 to 4 and 13
  has one there, and otherwise `outranked`.
- What the majorities add to the distance is measured from the closest table that keeps rules 1 to 4
  and 13. It's worked out exactly and then rounded, so it can differ by 0.001 from the difference of
  two printed distances.
- A refusal lists majorities, and sitting committees, in the order of the file's `committees`, and
  not of `required`. If several lists would do, it gives one of them, which may not be the shortest.
- A government of no parties is refused, and so is a name in it that's unknown or repeated, even
  across `required` and `wanted`. `government` and its two lists may be left out, but can't be null.
- The report is plain text, with no mark on a share that only looks whole. It leaves out direction
  marks (U+200E, U+200F and U+061C), and so does a refusal with exit code 1. Both show a control
  character, or a direction override, embedding or isolate, as �.
- Of equally close tables, the one that moves the fewest places from the old table is chosen. Any
  tie that's left depends on the order of the file, so the same file always gives the same table.
- Promises, rounding, majorities and sitting committees come before distance, so the new table can
  be further from the shares than the old one.
- A record may give a party 0, but the party still has to be listed. A malformed record, such as one
  with a negative number or the very same spelling twice, is reported by its position in the file.
- The old module knows nothing of promises or records. Its table is printed as it is, with faults
  marked.
- The exchanges move as few places as possible, but aren't always the fewest exchanges.
- A refusal writes figures without commas, as the tables do, and says "1 place" but "0 places".
- A refusal gives one obstacle, though there may be more. The promises that it names can't all be
  kept, but a shorter list may be impossible too.
- Shares and distances are exact, and are rounded to three decimal places only when they're printed.
- Strengths and sizes are whole numbers, and may be 0, though some party has to have strength. To
  keep the arithmetic exact, the strengths may add up to 10^12 at most, and the places to 10^6.
- A repeated name, a second promise for the same party and committee, and an unknown field are all
  refused. Names that differ in the Turkish İ and i, or in the number or kind of their inner spaces
  (apart from U+00A0), count as different, even if they look alike.
