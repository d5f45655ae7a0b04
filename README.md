# Fair Shares of Committees

Rounds party shares across all committees at once. The old Python module, in legacy/, still gives
the exact shares, each party's agreed total and the old table. This command makes a new table in
which every committee is filled, every party has its total, every entry is its share rounded up or
down, and every promise is kept. Of all such tables it picks the closest to the exact shares.

## Running it
Building needs Stet, Python 3.11 or later and a C compiler. Keep tmp/main.foreign beside the program.

    stet build
    tmp/main examples/assembly.json

The file is JSON, in this form. A promise is for at least that many places, and `promises` may be
left out.

    {
      "parties": [{"name": "Labour", "strength": 52}, {"name": "Island", "strength": 4}],
      "committees": [{"name": "Finance", "size": 11}, {"name": "Fisheries", "size": 7}],
      "promises": [{"party": "Island", "committee": "Fisheries", "places": 1}]
    }

It prints the exact shares, the old table, the new table and the exchanges between them, as in
[examples/assembly.txt](examples/assembly.txt). A table's *distance* is the sum, in places, of how
far each entry is from its exact share. An *exchange* is a ring of moves that leaves every total as
it was:

    Exchange  One place on  Goes from  To
    1         Finance       Labour     Green
              Health        Green      Island
              Petitions     Island     Labour

If no table is possible, it prints none, and says why on standard error:

    $ tmp/main examples/overpromised.json
    fair-shares: no new table: the promised places can't all be kept
    Island would hold at least 3 places, against 2 agreed.
    It follows from these promises:
      1 place for Island on Finance
      1 place for Island on Health
      1 place for Island on Fisheries

| Exit code | Meaning |
|-|-|
| 0 | The new table was printed. |
| 1 | No table is possible. |
| 2 | The command line or the file is wrong. |
| 3 | The output couldn't be written. |
| 4 | The old module failed, or its figures don't add up. |

Sixty committees and a dozen parties take a twentieth of a second. The time grows with the square
of the table: 2,000 committees and 70 parties take about a minute.

## How far to trust it
**Checked on every run, by checks that are proved to be enough.** If one of them fails, the
command stops and prints no table.
- Python's shares are exact, and its table adds up to the committees' sizes and its own totals.
- The new table fills every committee, gives every party its total, has each share rounded up or
  down, and keeps every promise.
- No other table that does so is closer to the exact shares.
- When the command says that no table is possible, there's none.

**Proved.**
- A report is only printed for a new table that has passed those checks.
- The exchanges that are found turn the old table into the new one, and none changes a party's
  total or a committee's size.

**Only tested.**
- That the search always ends with an answer that passes the checks, and that it breaks ties in
  favor of the old table. It's compared with a list of every possible table, on 3,000 small chambers.
- That the exchanges are always found, and move no place twice.
- Reading the file, the printed text and distances, and which promises a refusal names.
- How Python works out the agreed totals and the old table.
