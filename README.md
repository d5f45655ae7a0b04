# Fair Shares of Committees

Rounds party shares across all committees at once. The old Python module, in legacy/, still gives
the exact shares, each party's agreed total and the old table. This command makes a new table in
which every committee is filled, every party has its total, every entry is its share rounded up or
down, and every promise is kept. Of all such tables it picks the closest to the exact shares,
after any majorities that the government asks for. It leaves alone the committees that already sit.

## Running it
Building needs Stet, Python 3.11 or later and a C compiler. Keep tmp/main.foreign beside the program.

    stet build
    tmp/main examples/assembly.json

The file is JSON, in this form. A promise is for at least that many places, and `promises` may be
left out.

    {
      "parties": [{"name": "Labour", "strength": 52}, {"name": "Island", "strength": 4}],
      "committees": [{"name": "Finance", "size": 11}, {"name": "Fisheries", "size": 7}],
      "promises": [{"party": "Island", "committee": "Fisheries", "places": 1}]
    }

Names are matched without regard to case, outer spaces or invisible characters, such as direction
marks and zero-width spaces, and a no-break space counts as a space. A name with nothing visible is
refused as blank.

It prints the exact shares, the old table, the new table and the exchanges between them, as in
[examples/assembly.txt](examples/assembly.txt). A table's *distance* is the sum, in places, of how
far each entry is from its exact share. An *exchange* is a ring of moves that leaves every total as
it was:

    Exchange  One place on  Goes from  To
    1         Finance       Labour     Green
              Health        Green      Island
              Petitions     Island     Labour

If no table is possible, it prints none, and says why on standard error:

    $ tmp/main examples/overpromised.json
    fair-shares: no new table: the promised places can't all be kept
    Island would hold at least 3 places, against 2 agreed.
    It follows from these promises:
      1 place for Island on Finance
      1 place for Island on Health
      1 place for Island on Fisheries

### The government's majorities
The file may also name a government, and the committees where its parties together should hold more
than half of the places. Either list of committees may be empty or left out.

    "government": {"parties": ["Labour", "Green"], "required": ["Justice"], "wanted": ["Finance", "Health"]}

Every required committee has a majority, or there's no table. The wanted ones are tried in order,
most important first, and each is kept if it can be had with those before it that were kept, and the
required ones. Closeness comes last. The report then ends with a section like this:

    Government  Needed  Old  New  Asked     Majority
    Finance          7    7    6  wanted    outranked
    Health           4    4    4  wanted    yes
    Justice          8    7    8  required  yes
    Fisheries        6    5    5  wanted    impossible
    Petitions        4    3    3  -         no
    The majorities add 1.240 to the distance.

Needed is the smallest majority, and Old and New are the government's places in each table. A wanted
majority is `impossible` if it couldn't be had even alone, and `outranked` if others took priority.

If there would be a table but for the required majorities, the refusal lists some that conflict,
with none to spare. It adds a line if those could be had without the promises.

    fair-shares: no new table: the required majorities can't all be kept
    These can't be had together:
      7 of 13 places on Finance
      4 of 7 places on Health
      8 of 14 places on Justice

### Committees that already sit
Once a committee has been appointed, mark it as sitting and record its places:

    {"name": "Education", "size": 9, "sitting": true,
     "appointed": {"Labour": 4, "Tory": 3, "Liberal": 1, "Green": 1}}

It keeps exactly those places, whatever else is edited, and the others are rounded around it. A
party that's left out has none. The record needs the mark, can name each listed party once, and has
to add up to the committee's size. The old table is printed as ever, so the exchanges touch the
committee just where its record differs from that.

A bare mark, with no record, keeps the committee's places in the old table, and `false` is the same
as no mark. **Prefer the record.** The old table is worked out afresh on each run, so changing a
strength, the order of a list or even another committee's size can move a place on a committee with
a bare mark, with no warning. And if it was appointed from the *new* table, a bare mark puts it back
to the old one.

Only the tables that leave the sitting committees alone count when a wanted majority is kept or
called `impossible`, and in what the majorities add to the distance. A line under the new table's
distances names them:

    Already sitting: Finance, "Health, Welfare"

There, and where a refusal names several parties together, a name with a comma or a double quote is
put in double quotes, and any quote inside it is doubled.

A mark or a record lifts no other rule. So there's no table if a sitting committee's places aren't
rounded shares, break a promise, lack a required majority, or leave the others no way to keep the
rules. The refusal lists sitting committees that conflict, with none to spare, and says what would
go wrong. But if there would be no table even with none sitting, it's the refusal that the file
would get with no marks or records. And if the sitting committees conflict even with no promises,
it's the refusal that the file would get with none, so no promise is named for nothing.

    fair-shares: no new table: the sitting committees can't all be left alone
    Suppose that just these keep their places:
      Petitions
    Labour has 2 places on Petitions, which isn't its exact share rounded up or down.

### Exit codes and speed
| Exit code | Meaning |
|-|-|
| 0 | The new table was printed. |
| 1 | No table is possible, or none with the required majorities and the sitting committees left alone. |
| 2 | The command line or the file is wrong, or Python couldn't start, as when main.foreign is missing. |
| 3 | The output couldn't be written. |
| 4 | The old module raised an exception, or its figures don't add up. |
| 101 | The old module quit or returned the wrong type, such as a float, or the command has a bug. |

Sixty committees and a dozen parties take a twentieth of a second. The time grows with the square
of the table: 99 committees and 700 equal parties take 20 seconds, and 2,000 committees and 70
parties about a minute.

With a majority asked for on every committee, sixty committees and a dozen parties take about a
tenth of a second at most. 400 committees and 40 parties take 2 seconds if they're all wanted. The
slowest job is to list a long conflict: if those are all required, and 360 of them conflict, the
refusal takes a minute and a half.

Sitting committees don't slow down a table, but listing those that conflict takes a search for each.
With sixty committees and a dozen parties that's about a tenth of a second. With 400 and 40, it takes
about a minute if 381 are sitting and 132 of them conflict.

## How far to trust it
A table is *fair* if it fills every committee, gives every party its total, has each share rounded
up or down, keeps every promise, and leaves each sitting committee with the places in its record, or
with its places in the old table if it has none.

Two things are taken on trust:
- **The agreed totals.** They come from Python, and nothing checks that a party's total is near its
  share of all the places.
- **That the old table shows who was appointed to a committee with a bare mark.** A committee with
  a record doesn't depend on that.

**Checked on every run.** These checks are proved to be enough. If one fails, the command prints no
table. It exits with 4 for the first, and panics with 101 for the others.
- Python's shares are exact, and its table adds up to the committees' sizes and its own totals.
- The new table is fair, and has the required majorities and the wanted ones that were kept. No
  other fair table with those is closer to the exact shares.
- When the command finds that no fair table is possible, or none with some majorities, there's none.
- No exchange touches a committee that's the same in both tables, as one with a bare mark is.

**Proved,** for every run that finishes and passes those checks.

*The file and the exit code*
- The command works from just the parties, committees, sitting marks, records, promises and
  government in the file, and from the figures that Python returned for them.
- Adding an invisible character anywhere in a name never changes which names it matches.
- Once the file and those figures are accepted, it refuses just when no table is both fair and has
  every required majority. It then exits with 1 and prints no report. Nothing else exits with 1.
- Otherwise it prints one report, on the table that was checked. It exits with 0, or with 3 if the
  report can't be written.

*The new table*
- A committee with a record in the file has exactly those places.
- On each committee, a party has at least its share rounded down, and no place if it has no strength.
  It's at most one place behind a party that's no stronger, though that can add up across committees.
- The other parties can't win or tie a vote on a required committee.
- A wanted majority is only given up if no fair table has it along with the required ones and the
  more important ones that were kept.
- Marking committees that the new table would have left alone anyway never causes a refusal or
  changes that table's distance, if Python gives the same figures both times. It can still change
  which of several equally close tables is chosen.

*The report*
- Its names, shares, entries, `*` and `!` marks, totals and distances are right, to the nearest
  thousandth.
- Its exchanges turn the old table into the new one, and none changes a party's total or a
  committee's size. It says "No exchanges" just when the tables are the same.
- The government's section is there just when the file has a government. Its figures and words are
  right, including `impossible`, `outranked` and the added distance.
- The "Already sitting" line is there just when a committee is marked. It comes after the new table,
  and names just the marked committees, in order, with quotes where they're needed.

These proofs cover the text of each cell. Laying the cells out, which also replaces control
characters in names, is only tested.

*A refusal*
- Its first line blames the sitting committees just when there would be a table without the marks.
  Otherwise the marks are ignored, and it blames the first of these that can't be met: the totals,
  the promises, and the required majorities.
- The sitting committees that are picked to explain it can't all be left alone, but could be if any
  one were left out. They're in the file's order. If there would be no table even with no promises,
  they're picked, and the obstacle is found, as if nothing had been promised.
- The required majorities that are picked can't all be had, but could be if any one were left out.
  They're in the file's order too. Whether they could be had without the promises is worked out
  correctly.
- The promises that are picked can't all be kept, even if the others are given up. The fewest places
  that a committee owes, or that a group must hold, are never overstated.

Of a refusal's text, only the first line is proved. That the other lines show what was picked and
worked out is only tested. When sitting committees are blamed, the promises, majorities and figures
that follow suppose that just the listed committees sit, and that's only tested too. So is that the
words are exactly those for the file with no promises, if that would be refused.

**Only tested.** The model is a slow program that lists every fair table of a small chamber.
- That the command finishes without a panic, that its search finds an answer that passes the checks,
  and that it breaks ties in favor of the old table. The search is compared with the model on 3,000
  chambers, each with Python's totals and with careless ones, on 3,000 with a government, and on
  3,000 with sitting marks drawn at random, both bare and with records. It's run on larger chambers
  too. Sixty committees with a dozen parties have to take under five seconds with every majority
  asked for, and with few or many committees sitting.
- That recording a committee's places in the new table doesn't change that table's distance.
- That the exchanges are always found, can be made in order, and move no place twice.
- That a good file and good figures are accepted, which files are refused and in what words, and
  which other spellings count as the same name or as a blank one.
- The lining up of columns, and the notes that explain `*` and `!`. The command's exit code and every
  word of its report are compared with the model on 500 chambers. So are the new table and the
  government's section on 500 more, and the whole report on 500 with random sitting marks, both
  bare and with records.
- A refusal's sentences, and that its figures are exact. They're compared with the model for every
  kind of refusal, including impossible totals, conflicting majorities and sitting committees.
- That Python agrees the totals by largest remainder, and how it makes the old table.
