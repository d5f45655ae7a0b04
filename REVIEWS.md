# Reviews

## 2027-01-08, at 01ec691 (sitting committees)
**No bug found.**

### What was tried, on the built command
- 13,200 drawn chambers, of up to 60 committees and 14 parties, against a separate model (a network
  simplex in Python). They had ties, zeros, numbers near the limits, promises, majorities and sitting
  marks. Every exit code, new table, tie-break, exchange, majority and refusal agreed, including each
  refusal's figures and "none to spare". Impossible totals are rare, and were tried on just one more.
- Marks on committees that were left alone anyway, on 1,056 chambers. The distance never changed.
- Bad and repeated marks, odd numbers, empty lists, and names with commas, control characters,
  right-to-left text or the report's own words.
- A file that's cut short, doubled, nested, in UTF-16, or reached through a link or a pipe, and the
  report fed back in. A full or closed output. An old module that raises, quits or prints.

### For the owner to decide
The spec and the ticket allow each of these, but they could hurt the office.

1. **Editing the file can change a sitting committee, with no warning.** In examples/assembly.json,
   mark Education as sitting. It has Labour 4, Tory 3, Liberal 1, Green 1 and Island 0. Now change
   *Finance's* size from 11 to 12. The command exits with 0 and says `Already sitting: Education`, but
   Green's place there has gone to Island in both tables, and no exchange shows it. The old table is
   worked out afresh on each run. One member changing party can do the same. The ticket is for the
   time when the other committees aren't settled, so such edits are likely. Should the file record
   the places that were appointed?
2. **Marking every committee is nearly always refused at a real size.** The ticket allows it, but a
   mark lifts no other rule, and the old module's patched rows are seldom rounded shares. Of 300
   drawn chambers with 6 parties and 24 committees, 297 were refused with all marked, and 1 with the
   first 12 marked. In examples/assembly.json, marking just Petitions is refused. An office that has
   really appointed such a row gets no table. This is question 1 in NOTES.md.
3. **Marking a committee that's left alone anyway can move places on the others.** Take parties A to
   E with strengths 2, 1, 2, 3 and 3, and committees X, Y and Z of 3, 2 and 3 places. The government
   is A, B and C, and wants X, Z and Y. With no marks, C gets a place on X and B keeps its place on
   Z. Mark Y, which has its old places either way, and B gets the place on X and C keeps its place
   on Z. The distance and the number of moves are the same, so it's a tie. It happened in 3 of the
   1,056 chambers. It matters if the office has already circulated the first table.
4. **A long refusal is slow on a very large chamber.** With sitting committees and required
   majorities together, the slowest took 0.3 s for 60 committees and 12 parties, 5 s for 99 and 30,
   and 40 s for 200 and 30. Marks alone took 73 s for 400 and 40. Dozens of committees are fine.
5. **Some names are ambiguous.** "Health, Welfare" reads as two committees in the `Already sitting`
   line. A second "Health" that ends in a zero-width space is accepted as another committee.

The agreed totals are still taken on trust, as the owner decided. With the old module altered to give
Island 4 places for a share of 1.733, the command published a table.

## 2027-01-08, at 7a3f4f1 (where the first review didn't look)
**No bug found.** The five cases above are still open.

### What was tried, on the built command
- Impossible totals. A search of 720,000 small chambers found 122, and each got the right refusal
  and figures, whatever its promises, government and marks.
- 10,000 small chambers drawn for whole shares and ties, with the government near half, against a
  new model that's exact and uses no flows. Every exit code, distance, number of moves, majority and
  refusal agreed. On 5,473 of them the marks were also copied out as promises, as the office used to
  do, and the new table was the same each time.
- 126 chambers shaped like parliaments, with 24 to 96 committees and up to 230 independents, with
  majorities and marks. The slowest took 6 s, and 0.6 s among those with under 30 parties.
- Odd arguments and file names, an empty environment, Python's own variables, and a working folder
  with its own committee_shares.py and fractions.py. The program moved, renamed and linked to.
- 64 runs at once, a file rewritten during 400 runs, signals, and Python killed during its call.
  None gave a wrong or partial table, and the signals left no process behind.
- Names in Indic, Thai, Persian and East Asian scripts, emoji, ß, ligatures and split accents.

### For the owner to decide
The ticket and NOTES.md allow each of these, but they could mislead the office.

6. **Marking a committee that was appointed from the *new* table takes its places back.** In
   examples/assembly.json, the new table gives Finance 4 for Labour and 1 for Green. Suppose that the
   office appoints those, and marks Finance before its next run. The command exits with 0 and says
   `Already sitting: Finance`, with the old table's 5 for Labour and 0 for Green. Health changes too.
   The ticket defines the mark by the old table, but once a new one is published, this is an easy
   mistake. Promises are the only way to hold such a row. Recording the appointed places in the
   file, as in case 1, would settle both.
7. **A refusal can name a promise that it's no use giving up.** Take parties A, B and C with strengths
   9, 6 and 3, and committees X, Y and Z of 9, 3 and 2 places. X and Y sit, and A is promised the 5
   places that it already has on X. The refusal lists just Y, and says that it follows from the
   promise on X. Drop the promise, and the file is still refused with the same figures, now for X and
   Y. Each line is true (rule 14), but the whip may renegotiate a promise for nothing. A promise is
   never named when the totals are impossible without it. Should the same go for sitting committees?
8. **A name that was pasted with an invisible direction mark is hard to track down.** List a party as
   `"\u200eשס"`, and promise a place to `"שס"`. The command says that this party isn't listed, though
   the two look the same in the file. The tables leave such a mark out, and a refusal shows it as �.
