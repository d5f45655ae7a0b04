# Fair Shares of Committees

This command helps a whip's office turn each party's strength into whole places on a chamber's
committees. The office's old Python module, in legacy/, rounds each committee by itself and then
patches the last few, which keeps shortchanging the same small parties. This command rounds all the
committees at once. It still takes the exact shares and each party's agreed total from that module.

A table is *fair* if it fills every committee, gives every party its agreed total, has each share
rounded up or down, keeps every promised place, and leaves alone the committees that already sit.
The command picks the fair table that's closest to the exact shares, after any majorities that the
government asks for. If there's none, it says why.

## Running it
You need Stet, Python 3.11 or later and a C compiler. Run `stet build` to make the program tmp/main,
and keep tmp/main.foreign beside it. Give it a JSON file that describes the chamber:

    $ cat examples/assembly.json
    {
      "parties": [
        {"name": "Labour", "strength": 52},
        {"name": "Tory", "strength": 41},
        {"name": "Liberal", "strength": 17},
        {"name": "Green", "strength": 6},
        {"name": "Island", "strength": 4}
      ],
      "committees": [
        {"name": "Finance", "size": 11},
        {"name": "Health", "size": 9},
        {"name": "Justice", "size": 9},
        {"name": "Education", "size": 9},
        {"name": "Fisheries", "size": 7},
        {"name": "Petitions", "size": 7}
      ],
      "promises": [
        {"party": "Island", "committee": "Fisheries", "places": 1}
      ]
    }

A promise is for at least that many places, and `promises` may be left out. Names are matched
without regard to case, outer spaces or invisible characters.

    $ tmp/main examples/assembly.json
    Exact shares  Labour    Tory  Liberal  Green  Island  All
    Finance        4.767   3.758    1.558  0.550   0.367   11
    Health         3.900   3.075    1.275  0.450   0.300    9
    Justice        3.900   3.075    1.275  0.450   0.300    9
    Education      3.900   3.075    1.275  0.450   0.300    9
    Fisheries      3.033   2.392    0.992  0.350   0.233    7
    Petitions      3.033   2.392    0.992  0.350   0.233    7
    Total         22.533  17.767    7.367  2.600   1.733   52
    Agreed total      22      18        7      3       2   52

    Old table  Labour   Tory  Liberal  Green  Island     All
    Finance         5      4        2      0       0      11
    Health          4      3        1      1       0       9
    Justice         4      3        1      1       0       9
    Education       4      3        1      1       0       9
    Fisheries       3      3        1      0      !0       7
    Petitions      *2      2        1      0      *2       7
    Total          22     18        7      3       2      52
    Distance    1.600  1.467    1.283  2.900   3.267  10.517
    * isn't the exact share rounded up or down
    ! is fewer places than were promised

    New table  Labour   Tory  Liberal  Green  Island    All
    Finance         4      4        2      1       0     11
    Health          4      3        1      0       1      9
    Justice         4      3        1      1       0      9
    Education       4      3        1      1       0      9
    Fisheries       3      2        1      0       1      7
    Petitions       3      3        1      0       0      7
    Total          22     18        7      3       2     52
    Distance    1.133  1.467    1.283  2.700   2.667  9.250

    Exchange  One place on  Goes from  To
    1         Finance       Labour     Green
              Health        Green      Island
              Petitions     Island     Labour
    2         Fisheries     Tory       Island
              Petitions     Island     Tory

A table's *distance* is the sum, in places, of how far each entry is from its exact share. An
*exchange* is a ring of moves that leaves every total as it was. Making them all turns the old table
into the new one.

### The government's majorities
The file may name a government, and the committees where its parties together should hold more than
half of the places. Either list of committees may be empty or left out. Every required committee has
a majority, or there's no table. The wanted ones are tried in order, most important first. Here is
the same chamber with a government, and the section that this adds to the report:

    $ tail -n 6 examples/government.json
      "government": {
        "parties": ["Labour", "Green"],
        "required": ["Justice"],
        "wanted": ["Fisheries", "Finance", "Health", "Education"]
      }
    }
    $ tmp/main examples/government.json | tail -n 8
    Government  Needed  Old  New  Asked     Majority
    Finance          6    5    6  wanted    yes
    Health           5    5    3  wanted    outranked
    Justice          5    5    5  required  yes
    Education        5    5    4  wanted    outranked
    Fisheries        4    3    4  wanted    yes
    Petitions        4    2    3  -         no
    The majorities add 2.467 to the distance.

Needed is the smallest majority, and Old and New are the government's places in each table. A wanted
majority is `impossible` if no fair table has it, and `outranked` if others took priority.

### Committees that already sit
Once a committee has been appointed, mark it as sitting and record its places. It keeps exactly
those, whatever else is edited, and the others are rounded around it. The record needs the mark, and
has to add up to the committee's size. A party that's left out of it has no places. Here is the
first chamber with Health sitting, so that Green gives up its place on Justice instead:

    $ grep -A 1 sitting examples/sitting.json
        {"name": "Health", "size": 9, "sitting": true,
         "appointed": {"Labour": 4, "Tory": 3, "Liberal": 1, "Green": 1}},
    $ tmp/main examples/sitting.json | grep -A 9 '^New table'
    New table  Labour   Tory  Liberal  Green  Island    All
    Finance         4      4        2      1       0     11
    Health          4      3        1      1       0      9
    Justice         4      3        1      0       1      9
    Education       4      3        1      1       0      9
    Fisheries       3      2        1      0       1      7
    Petitions       3      3        1      0       0      7
    Total          22     18        7      3       2     52
    Distance    1.133  1.467    1.283  2.700   2.667  9.250
    Already sitting: Health

A bare mark, with no record, keeps the committee's places in the old table, and `false` is the same
as no mark. **Prefer the record.** The old table is worked out afresh on each run, so any edit to
the file can move a place on a committee with a bare mark, with no warning. And if the committee was
appointed from the *new* table, a bare mark puts it back to the old one.

### When there's no table
The command then prints no table, and says why on standard error. It blames the agreed totals, the
promises, the required majorities or the sitting committees, and lists those that conflict.
[NOTES.md](NOTES.md) gives the order of blame, and the finer rules. Here Island is promised more
places than its total:

    $ tail -n 6 examples/overpromised.json
      "promises": [
        {"party": "Island", "committee": "Fisheries", "places": 1},
        {"party": "Island", "committee": "Finance", "places": 1},
        {"party": "Island", "committee": "Health", "places": 1}
      ]
    }
    $ tmp/main examples/overpromised.json
    fair-shares: no new table: the promised places can't all be kept
    Island would hold at least 3 places, against 2 agreed.
    It follows from these promises:
      1 place for Island on Finance
      1 place for Island on Health
      1 place for Island on Fisheries

| Exit code | Meaning |
|-|-|
| 0 | The new table was printed. |
| 1 | No fair table has the required majorities, or there's no fair table at all. |
| 2 | The command line or the file is wrong, or Python couldn't start, as when main.foreign is missing. |
| 3 | The output couldn't be written. |
| 4 | The old module raised an exception, or its figures don't add up. |
| 101 | The old module quit or returned the wrong type, such as a float, or the command has a bug. |

### Speed
Sixty committees and a dozen parties take about a tenth of a second at most. The time grows with the
square of the table, so 400 committees and 40 parties take a second or two. The slowest job is to
list a long conflict of majorities or sitting committees, which at that size can take a minute.

## How far to trust it
**Two things are taken on trust.** Nothing checks that the old module's agreed totals are near the
parties' shares, or that its table shows who was appointed to a committee with a bare mark.

**These are checked on every run,** and the checks are proved to be enough. If one fails, the
command stops and prints no table.
- The old module's shares are exact, and its table adds up.
- The new table is fair, and has the required majorities and the wanted ones that were won. No other
  fair table with those is closer to the exact shares.
- When the search finds no fair table, or none with some majorities, there is none.
- No exchange touches a committee that's the same in both tables.

**These are proved,** for every run that finishes and passes those checks.
- The command works from just what's in the file, and the old module's figures for it. Adding an
  invisible character to a name never changes what it matches.
- Once those are accepted, it exits with 1 just when no fair table has every required majority.
  Otherwise it prints one report, on the table that was checked, or exits with 3.
- On each committee, a party has at least its share rounded down, and no place without any strength.
  A committee with a record has exactly those places.
- A wanted majority is only given up if no fair table has it along with the required ones and the
  more important ones that were won.
- Marking committees that the new table leaves alone anyway never causes a refusal or changes the
  distance, if the old module gives the same figures both times.
- Each cell of the report has the right name, figure or word, before the columns are laid out. The
  exchanges turn the old table into the new one, and none changes a total.
- A refusal's first line follows the order of blame. The promises, majorities or sitting committees
  that are picked to explain it do conflict, and the last two have none to spare.

**These are only tested,** mostly against a slow model that lists every fair table of thousands of
small chambers.
- The command finishes without a panic, and its search finds an answer that passes the checks.
- Ties go to the old table, and the exchanges can be made in order and move no place twice.
- Recording a committee's places in the new table doesn't change that table's distance.
- Good files are accepted, bad ones get the right message, and other spellings of a name match.
- The columns line up, control characters in names are replaced, and `*` and `!` are explained.
- A refusal's other lines show what was picked, with exact figures. If it blames sitting committees,
  the rest of it supposes that just those sit, and it's word for word the refusal with no
  promises if giving those up wouldn't help.
- The old module agrees the totals by largest remainder.

Run `stet prove` and `stet test --scripts` to check all of this. The saved cases in src/cases/ show
what the command prints for many more chambers.
