# Notes

## Rules that must always hold
A table is *fair* if it keeps rules 1 to 3.

1. Every committee is filled exactly, and every party receives exactly its agreed total.
2. Each entry is its exact share, rounded up or down, so a whole share isn't changed. No promised
   place is taken away.
3. A sitting committee has exactly the places in its record, whatever else is edited in the file, or
   with a bare mark, its places in the old table. That lifts no other rule.
4. A published table is fair, and has every required majority. If there's no such table, the command
   says so and publishes none. It never says so when there is one.
5. Going down the wanted list, a majority is won if some fair table has it, every required one and
   each wanted one already won. So it's never given up for closeness, or for any number of less
   important ones. No other fair table with all of those majorities is closer to the exact shares.
6. The printed exchanges turn the old table into the new one, and none of them changes a party's
   total or a committee's size. They touch a sitting committee just where its record differs from
   the old table.
7. The parties, committees, sitting committees, records, promises and government are just those in
   the file, and all that the report prints is true of that chamber.
8. A refusal blames the first of these that can't be met along with those before it: the agreed
   totals, the promises, the required majorities, and the sitting committees. If it blames one of
   the first three, it's the refusal that the file would get with none sitting. If it blames the
   sitting committees, and there would be no table even with no promises, it's the refusal that the
   file would get with no promises.
9. A refusal's figures are true, and follow from just the promises and the sitting committees that
   it lists. A list of majorities, or of sitting committees, can't all be had, but could be if any
   one were left out. It says that majorities could be had without the promises just when that's so.
10. Marking a committee that the new table would have left alone anyway, or recording the places
    that the new table gives it, never changes the new table's distance.
11. Adding invisible characters (Unicode's default-ignorable ones) to a name never changes what it
    matches.

## Other rules
- The old module shares out all the places by largest remainder, and a tie goes to the stronger
  party, and then to the one listed first. If no table can meet its totals, no others are proposed.
- The old module knows nothing of promises or records. Its table is printed as it is.
- Of equally close tables, the one that moves the fewest places from the old table is chosen. Any
  tie that's left depends on the order of the file, so the same file always gives the same table.
  Marking a committee that's left alone anyway can change which is chosen.
- Distance comes last, so the new table can be further from the shares than the old one.
- The exchanges move as few places as possible, but aren't always the fewest exchanges.
- A majority is protected only when it's asked for. The government needn't have one in the chamber.
  A committee of no places needs 1, so it never has a majority.
- What the majorities add to the distance is measured from the closest fair table. It's worked out
  exactly, so it can differ by 0.001 from the difference of two printed distances.
- Shares and distances are exact, and are rounded to three decimal places only when they're printed.
  Nothing flags a share that only looks whole.
- A refusal gives one obstacle, though there may be more. The promises that it names can't all be
  kept, but a shorter list may be impossible too.
- A refusal lists majorities, and sitting committees, in the order of the file's `committees`, and
  not of `required`. If several lists would do, it gives one of them, which may not be the shortest.
- A refusal writes figures without commas, as the tables do, and says "1 place" but "0 places".
- In the "Already sitting" line, and where a refusal names several parties together, a name with a
  comma or a double quote is put in double quotes, and any quote inside it is doubled.
- The report, and a refusal with exit code 1, leave out direction marks (U+200E, U+200F and U+061C).
  Both show a control character, or a direction override, embedding or isolate, as �.
- Strengths and sizes are whole numbers, and may be 0, though some party has to have strength. To
  keep the arithmetic exact, the strengths may add up to 10^12 at most, and the places to 10^6.
- A repeated name, a name with nothing visible, a second promise for the same party and committee,
  and an unknown field are all refused.
- In a name, a no-break space (U+00A0) counts as a space. Otherwise names that differ in the number
  or kind of their inner spaces, or in the Turkish İ and i, are different, even if they look alike.
- A government of no parties is refused, and so is a name in it that's unknown or repeated, even
  across `required` and `wanted`. `government` and its two lists can't be null.
- A record can name each listed party once, and may give it 0. A malformed record, such as one with
  a negative number or the very same spelling twice, is reported by its position in the file.
