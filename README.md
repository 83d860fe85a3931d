# Storm Claims Nowcast

In the days after a storm, an insurer has seen only the earliest claims. This terminal program
follows the growing claim file and estimates how many there will be in the end, going by how
quickly people reported after past storms.

## Try it
    stet build
    cp sample/history.jsonl tmp/
    tmp/main sample/claims.csv --past sample/past.csv --closed sample/closed.csv --history tmp/history.jsonl

The sample is a made-up storm of 1,600 claims, seen on its seventh day. Your graph will end at the
time that you run it.

```
 Storm Claims Nowcast   All regions
 Projected 2,075   Reported 933   To come 1,142
 Range 1,613 to 4,460
 Mon 2026-11-16 is unfinished. A closed day counts 29%, +22% on reopening.
╭ Claims by days taken to report ──────────────────────────────────────────────╮
│Damaged      0    1    2    3    4    5    6          Rest  Reported Projected│
│Tue 10 Nov  41  161   86° 151   18°  14°  41*          508       512     1,020│
│Wed 11 Nov  27   68° 147   26°  19°  57* ~55           394       344       793│
│Thu 12 Nov   7°  36    8°   8°  18* ~23  ~19           143        77       262│
│* so far, on an unfinished day  ~ projected  ° offices closed  ? too early    │
╰──────────────────────────────────────────────────────────────────────────────╯
╭ How the estimate has moved ─────────────╮╭ Past storms ──────────────────────╮
│5,000┤                                  ⠤││               Claims Median Alone │
│     │                                   ││[x] Agnes       1,498     3d 1,763 │
│2,500┤                ⣀⣀⣀⣀⣀⣀⣀⣀⣀⣀⣀⣀⣀⣀⣀⣀⣀⣀⣀││[x] Bram        2,192     4d 1,727 │
│     │    ⣀⣀⣀⣀⡖⠒⠒⠒⠋⠉⠉⠉⠁        ⡀⡀⡀⡀⡀⡀⡀⡀⡂⡒││[x] Cora        1,731    11d 4,346 │
│    0┤⣀⣀⣀⣀⡧⠤⠄⠄⠤⠤⠄⠄⠆⠊⠁⠁⠉⠉⠁⠁⠉⠉⠁⠁⠉          ││                                   │
│     └────────────────────────────≈──────││                                   │
│      Tue 10 Nov 09:00   Thu  7 Jan 16:59││                                   │
│⠒ projected  ⠒ partial  ⠒ ⠒ range        ││                                   │
│⠂⠂ reported  ▲ storms                    ││                                   │
╰─────────────────────────────────────────╯╰───────────────────────────────────╯
 No claims since Mon 2026-11-16, so the figures are as of that day
 ←→ region  ↑↓ storm  Space exclude  [ ] days  e estimates  q quit
```

- **Projected** is the estimate. A `+` after a figure means that it's too early to project some
  damage dates, which count only as far as they're reported, or that a closure is holding claims
  back.
- The **unfinished** day is the latest one in the claim file, which may still get more claims.
- The triangle has a row for each damage date. **Rest** is the part of a row's projection that isn't
  in the cells on the screen.
- **Alone** is what Projected would be if that past storm were the only one included.
- The **range** shows how much the included storms disagree, with a margin for chance.
- The graph shows the earlier estimates. ▲ marks a change in the excluded storms, and ≈ marks a gap
  of more than two days.

Cora was unusually slow, so press ↓ twice and then Space to exclude it. Projected falls to 1,678.

| Key | What it does |
|-|-|
| ← → | Switch region |
| ↑ ↓, Space | Choose a past storm, and exclude it or bring it back |
| `[` `]`, PgUp PgDn, Home | Scroll the triangle's days and dates, and go back to the start |
| e | List the region's earlier estimates and their ranges |
| q | Quit |

## Your own files
The inputs are UTF-8 CSV with a header. Dates are written as 2027-01-05, and a time may follow.

| File | Columns |
|-|-|
| The claim file, checked every second | `claim_id`, `region`, `damage_date`, `report_date` |
| `--past` | `storm`, `region`, `damage_date`, `report_date`, and `claims` if a row stands for several |
| `--closed`, optional | `date`, `region` if it isn't every office, and `no_claims` (`yes`, `no` or blank) |
| `--policies`, optional | `region`, and `policies`, a whole number from 1 to a billion |

Give each closed day a row, including those during past storms. Offices are also closed on Saturdays
and Sundays, unless you give `--weekend fri,sat`, say, or `--weekend none`. The estimates are kept
in the `--history` file, as a line of JSON each, so use a new one for each storm.

**Write each export of the claim file under another name, and then rename it,** so that the program
never sees half of one.

## The method
For each region and damage date, the claims from finished days are divided by the share that past
storms had reached by then. The unfinished day's claims count as reported, but raise the projection
only once there are more than the whole day was expected to bring. Each total is rounded only at
the end, so the regions as they're shown needn't add up to All regions.

Delays are measured in office time. A closed day counts for part of a day and lengthens the day of
reopening, by amounts that are measured from the past storms. A `no_claims` day is one on which no
claims could be taken, so all that it would have counted goes to the next open day.

A region has **stalled** if it has sent nothing on finished days that should have brought at least
10 claims. It gets a warning, and its own latest report date is its unfinished day until it sends
more.

The range runs from the lowest to the highest of Projected and the included storms' Alone figures.
Each end is widened by 2 × √(P × (P − F) ÷ F), rounded up, where P is Projected and F is the number
of claims from finished days. The low end stops at Reported, and the high end has a `+` if any of
those figures has. While F is 0, there's no range.

With `--policies`, a listed region's Projected, Alone figures and high end are **capped** at its
number of policies. Claims that have been reported still count, with a warning if they pass the cap.

## What's proved
These rules hold for every input, in the code between reading the files and drawing the screen.

- No projected total is below the reported count beside it. In every range that's shown or recorded,
  Reported ≤ low end ≤ Projected ≤ high end. A line of the history is checked for this as it's read.
- Each row that's read from the claim file is counted once, or else added to the number of bad or
  repeated rows. Reported is the number of counted claims that aren't dated in the future, which
  means after today or after the day that the file was written.
- The unfinished day is the latest report date that isn't in the future, or a stalled region's own.
  Its claims are kept apart from the finished ones. While it stays the unfinished day, being quiet
  can't lower Projected, and each claim on it adds at most one.
- Projected is the sum of the unrounded figures, after any caps, to the nearest claim.
- Each region's current Projected, Reported and range are its latest recorded estimate, and come
  only from that day's date, the claims read so far and the included storms. A claim that's dated
  in the future changes nothing, except that it replaces an earlier row with its id.
- An excluded storm has no effect on Projected or the range, and no Alone is ever out of date.
- The range's formula gives the ends and the `+` that are described above, for the figures it's
  given.
- Earlier estimates are never changed or removed while the program runs. It only ever adds lines to
  a file, and estimates count as saved only once that has succeeded.
- A region's Projected, Alone figures and high end pass its cap only to count reported claims. If
  every region with claims has a cap, All regions' high end passes the file's total only to reach
  Projected.
- A cap lowers Projected only if it's above the cap, and no further than it must. It changes no
  stall, and no other region's Projected or Reported. The regions that have more claims than
  policies are all found, and no others.

The proofs don't rule out a crash. The program checks as it runs that no count overflows, and that
its shares and counts are consistent with each other, and it would stop if they weren't.

## What's only tested
- **How good the estimate is isn't proved.** The past storms' delays, the allowance for closures,
  finding stalls, Alone, the `+` on Projected and the triangle's rows and cells are compared with a
  slow, plain model (src/plain_model.tests). Projected is also compared with made-up storms.
- Tests show that a stall changes no other region's figures, that a quiet `no_claims` day never
  lowers a projection, and that a share of exactly 2% is enough to project from.
- They show that a cap shrinks the claims to come in proportion, and that it changes no Alone, range
  or cell in other regions or where it isn't reached.
- They cover reading the clock and the files, including splitting them into rows, refusing misnamed
  columns, noticing changes, and that a bad row hides no good claim.
- They cover saving estimates and exclusions, and reading them back after a power cut or a full
  disk.
- They cover all that's drawn, including the warnings, and that the range is worked out from the
  right figures and is the one that's shown.

`stet prove` checks the proofs, and `stet test --scripts` runs the tests.

## Limits
Those that can mislead you most come first. The program hasn't been tried on real claims, and its
rules for stalls, `no_claims` days and recent storms are guesses.

**The range is a guide, and not a confidence interval.** A storm that's quicker or slower than all
the past ones can fall outside it, as the sample's does. This is how often it held the true size of
100 made-up storms of 2,000 claims, each with delays from two thirds to one and a half times the
usual.

| Past storms included | 1 | 2 | 3 | 5 | 10 |
|-|-:|-:|-:|-:|-:|
| After three days | 15% | 50% | 67% | 81% | 89% |
| After seven days | 15% | 57% | 68% | 80% | 96% |

**Early estimates are rough.** On made-up storms of 20,000 claims that are as quick as the past
ones, Projected is within 15% after five days and 8% after seven. Sooner than that, it has been over
50% too high for a storm that began on a Saturday.

**A storm can look finished when it isn't.**
- A storm with no claims on its first day shows none to come on its second, with no `+`.
- One mistyped report date can finish days early. The estimate dips until a late export catches up,
  and if an old export is written again, it can show none to come.
- A weekend at the very start of a past storm isn't measured. A closed day can then count for
  nothing, which can leave none to come.

**Stalls, closures and small regions can skew it.**
- One claim ends a stall, even if the days before it are still missing. A small region's stall isn't
  noticed, and nor is any until a whole silent day has finished.
- Around a closure that took no claims but wasn't marked `no_claims`, Projected has been over 50%
  too low, with a warning, and then 35% too high. A misnamed `no_claims` column can do that
  unnoticed.
- A backlog that takes days to clear makes the estimate too low, even after the `+` goes. A stalled
  region loses its closure's warning before an open day has finished there.
- Claims that are dated on a `no_claims` day are multiplied up.
- With many very small regions, All regions can be too high by up to the unfinished day's claims.

**Some mistakes in the files get no warning.**
- A past storm that's still receiving claims makes the estimate too low. It gets no warning after 56
  days, or if one of its damage dates is mistyped as older, or if it reuses an older storm's name.
- Rows that repeat a `claim_id` in the past storms all count.
- Past storms or policies that are cut short in their last number are accepted. If an optional
  column is there twice, the first is used.
- Two stray quotes can join several lines into one good row. Unless two of those lines look like
  whole rows, it's taken for a row with a long note. That can hide bad rows, or make one good row
  of two. It can hide a good claim if the notes are neither the first column nor the last, and a
  region's cap if a quoted comma comes before `policies`.

**The history can mislead.**
- Part of an export can be recorded for good, even as 0. That happens if it pauses for ten seconds,
  if the program starts in the middle of it, or if a batch is added slowly and out of date order.
- It doesn't mark a cap, so adding one looks like a fall.
- A restart takes the exclusions of whichever screen recorded last. If the only included storms have
  left the file, the excluded ones come back without a word.
- If it's removed during a run, it's begun again with no warning. A file that replaces it is added
  to, whatever that is.

**The rest are smaller.**
- A note with a line that looks like a row can cost its claim, with a warning, or be counted in its
  place. In the other files, it stops the program from starting.
- A file that gets whole days in a nightly batch is projected a day later than it could be.
- A region with a `no_claims` day and no claims yet has no screen, so its `+` is only in All
  regions.
- The graph goes back only to the first run, and estimates from before the program had ranges have
  none.
- The warning about unknown regions gives their number, but later names can be off its edge.
- On 24 rows, six warnings can leave the graph blank, and a dozen leave no room for the past storms.

## Speed
With two million claims and a million past ones, it starts in about 3 seconds and uses 400 MB. With
500,000 claims, 150 regions and 20 past storms, the slowest key, Space, takes about 0.2 seconds, or
0.7 with a year of damage dates.
