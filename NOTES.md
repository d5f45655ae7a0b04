# Notes

## Open questions for the owner
1. **The old Python module wasn't supplied.** legacy/committee_shares.py is written from SPEC.md's
   description of it. If the real one takes its place, only the calls in src/old_module.py should
   need to change.
2. **How are the totals agreed?** SPEC.md doesn't say. The module shares out all the places by
   largest remainder. A tie goes to the stronger party, and then to the one listed first. The
   command takes whatever totals the module gives, if they add up to the number of places. So a
   faulty module that gave a party of 10% none of 20 places would get a new table, with no warning.
   Should a total that isn't the party's overall share, rounded up or down, be refused? That would
   also rule out totals that were negotiated, or worked out by a method such as D'Hondt's.
3. **The agreed totals can be impossible with no promises at all,** which SPEC.md doesn't foresee.
   Strengths of 10, 4, 4, 3 and 3 on committees of 8 and 12 are an example. The command then blames
   the totals, and publishes no new table. Should it propose other totals?
4. **Is a promise a minimum?** It's read as "at least this many places", so a party that was
   promised 1 place and has a share of 1.8 may get 2.
5. **Should a majority be protected?** SPEC.md doesn't ask for that, so it isn't. With strengths of
   51 and 49 on two committees of 9, each party's total is 9, and the weaker one holds 5 places on
   one of them. A party can be one place behind a weaker one on a committee, unless a promise
   prevents it. The new table can also give up a majority that the old one had, to be slightly
   closer. With strengths of 56, 22 and 22 on committees of 11, 11 and 8, the largest party goes
   from 5 of the 8 places to 4, and the distance from 3.84 to 3.80. A promise of 5 keeps it.
6. **Will any names be written from right to left,** as in Hebrew or Arabic? The report is plain
   text with no direction marks. A terminal or an editor that reorders such text then shows names
   over the wrong columns, and can swap an exchange's giver and taker. Invisible marks between the
   columns would prevent that, but would get in the way of a program that reads the report.
7. **Will strengths be counts of votes?** If they add up to 2,000 or more, a share that isn't whole
   can be printed as if it were. With 10,001 and 9,999 on a committee of 2, both shares are printed
   as 1.000, yet the new table may have 2 and 0. Should such a share be marked?

## Rules that must always hold
1. Every committee is filled exactly.
2. Every party receives exactly its agreed total.
3. Each entry is its exact share, rounded up or down. A share that's a whole number isn't changed.
4. No promised place is taken away.
5. If no table can keep rules 1 to 4, the command says so and publishes none. It never says so when
   there is one.
6. No other table that keeps rules 1 to 4 is closer to the exact shares.
7. The printed exchanges turn the old table into the new one, and none of them changes a party's
   total or a committee's size.
8. The parties, committees and promises are just those in the file, and the printed tables, marks
   and distances are those of that chamber.
9. A refusal blames the totals if they can't be met even with no promises, and otherwise the
   promises. Its figures are true, and follow from just the promises that it names.

## Other rules
- Of equally close tables, the one that moves the fewest places from the old table is chosen. Any
  tie that's left depends on the order of the file, so the same file always gives the same table.
- Promises and rounding come before distance, so the new table can be further from the shares than
  the old one.
- The old module knows nothing of promises. Its table is printed as it is, with faults marked.
- The exchanges move as few places as possible, but aren't always the fewest exchanges.
- A refusal gives one obstacle, though there may be more. The promises that it names can't all be
  kept, but a shorter list may be impossible too.
- Shares and distances are exact, and are rounded to three decimal places only when they're printed.
- Strengths and sizes are whole numbers, and may be 0, though some party has to have strength. To
  keep the arithmetic exact, the strengths may add up to 10^12 at most, and the places to 10^6.
- Names are matched without regard to case or outer spaces. A repeated name, a second promise for
  the same party and committee, and an unknown field are all refused. Names that differ in an inner
  space, an invisible character or the Turkish İ and i count as different, even if they look alike.
