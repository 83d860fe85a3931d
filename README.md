# Storm Claims Nowcast

In the days after a storm, an insurer has seen only the earliest claims. This terminal program
follows the growing claim file and estimates how many there will be in the end, going by how
quickly people reported after past storms.

## Try it
    stet build
    cp sample/history.jsonl tmp/
    tmp/main sample/claims.csv --past sample/past.csv --closed sample/closed.csv --history tmp/history.jsonl

The sample is a made-up storm of 1,600 claims, seen on its seventh day. Your graph will end at the
time that you run it.

```
 Storm Claims Nowcast   All regions
 Projected 2,075   Reported 933   To come 1,142
 Range 1,613 to 4,460
 Mon 2026-11-16 is unfinished. A closed day counts 29%, +22% on reopening.
╭ Claims by days taken to report ──────────────────────────────────────────────╮
│Damaged      0    1    2    3    4    5    6          Rest  Reported Projected│
│Tue 10 Nov  41  161   86° 151   18°  14°  41*          508       512     1,020│
│Wed 11 Nov  27   68° 147   26°  19°  57* ~55           394       344       793│
│Thu 12 Nov   7°  36    8°   8°  18* ~23  ~19           143        77       262│
│* so far, on an unfinished day  ~ projected  ° offices closed  ? too early    │
╰──────────────────────────────────────────────────────────────────────────────╯
╭ How the estimate has moved ─────────────╮╭ Past storms ──────────────────────╮
│5,000┤                                  ⠤││               Claims Median Alone │
│     │                                   ││[x] Agnes       1,498     3d 1,763 │
│2,500┤                ⣀⣀⣀⣀⣀⣀⣀⣀⣀⣀⣀⣀⣀⣀⣀⣀⣀⣀⣀││[x] Bram        2,192     4d 1,727 │
│     │    ⣀⣀⣀⣀⡖⠒⠒⠒⠋⠉⠉⠉⠁        ⡀⡀⡀⡀⡀⡀⡀⡀⡂⡒││[x] Cora        1,731    11d 4,346 │
│    0┤⣀⣀⣀⣀⡧⠤⠄⠄⠤⠤⠄⠄⠆⠊⠁⠁⠉⠉⠁⠁⠉⠉⠁⠁⠉          ││                                   │
│     └────────────────────────────≈──────││                                   │
│      Tue 10 Nov 09:00   Thu  7 Jan 16:59││                                   │
│⠒ projected  ⠒ partial  ⠒ ⠒ range        ││                                   │
│⠂⠂ reported  ▲ storms                    ││                                   │
╰─────────────────────────────────────────╯╰───────────────────────────────────╯
 No claims since Mon 2026-11-16, so the figures are as of that day
 ←→ region  ↑↓ storm  Space exclude  [ ] days  e estimates  q quit
```

- **Projected** is the estimate. A `+` after a figure means that it's too early to project some
  damage dates, which count only as far as they're reported, or that a closure is holding claims back.
- The **unfinished** day is the latest one in the claim file, which may still get more claims.
- The triangle has a row for each damage date. **Rest** is the part of a row's projection that isn't
  in the cells on the screen.
- **Alone** is what Projected would be if that past storm were the only one included.
- The **range** shows how much the included storms disagree, with a margin for chance.
- The graph shows the earlier estimates. ▲ marks a change in the excluded storms, and ≈ marks a gap
  of more than two days.

Cora was unusually slow, so press ↓ twice and then Space to exclude it. Projected falls to 1,678.

| Key | What it does |
|-|-|
| ← → | Switch region |
| ↑ ↓, Space | Choose a past storm, and exclude it or bring it back |
| `[` `]`, PgUp PgDn, Home | Scroll the triangle's days and dates, and go back to the start |
| e | List the region's earlier estimates and their ranges |
| q | Quit |

## Your own files
The inputs are UTF-8 CSV with a header. Dates are written as 2027-01-05, and a time may follow.

| File | Columns |
|-|-|
| The claim file, checked every second | `claim_id`, `region`, `damage_date`, `report_date` |
| `--past` | `storm`, `region`, `damage_date`, `report_date`, and `claims` if a row stands for several |
| `--closed`, optional | `date`, `region` if it isn't every office, and `no_claims` (`yes`, `no` or blank) |
| `--policies`, optional | `region`, and `policies`, a whole number from 1 to a billion |

Give each closed day a row, including those during past storms. Offices are also closed on Saturdays
and Sundays, unless you give `--weekend fri,sat`, say, or `--weekend none`. The estimates are kept
in the `--history` file, as a line of JSON each, so use a new one for each storm.

**Write each export of the claim file under another name, and then rename it,** so that the program
never sees half of one.

## The method
For each region and damage date, the claims from finished days are divided by the share that past
storms had reached by then. The unfinished day's claims count as reported, but raise the projection
only once there are more than the whole day was expected to bring. Each total is rounded only at
the end, so the regions as they're shown needn't add up to All regions.

Delays are measured in office time. A closed day counts for part of a day and lengthens the day of
reopening, by amounts that are measured from the past storms. A `no_claims` day is one on which no
claims could be taken, so all that it would have counted goes to the next open day.

A region has **stalled** if it has sent nothing on finished days that should have brought at least
10 claims. It gets a warning, and its own latest report date is its unfinished day until it sends more.

The range runs from the lowest to the highest of Projected and the included storms' Alone figures.
Each end is widened by 2 × √(P × (P − F) ÷ F), rounded up, where P is Projected and F is the number
of claims from finished days. The low end stops at Reported, and the high end has a `+` if any of
those figures has. While F is 0, there's no range.

With `--policies`, a listed region's Projected, Alone figures and high end are **capped** at its
number of policies. Claims that have been reported still count, with a warning if they pass the cap.

## Limits
On made-up storms of 20,000 claims that are as quick as the past ones, Projected is within 15% after
five days and 8% after seven. Sooner than that, it has been over 50% too high for a storm that began
on a Saturday. Around a closure that took no claims but wasn't marked `no_claims`, it has been over
50% too low, with a warning, and then 35% too high. It hasn't been tried on real claims.

The rules for stalls, `no_claims` days and recent storms are guesses.
- A small region's stall isn't noticed, and nor is any stall until a whole silent day has finished.
- A backlog that takes days to clear makes the estimate too low meanwhile, even after the `+` goes.
- A past storm that's still receiving claims after 56 days gets no warning.

**Write each export under another name, and then rename it.** Otherwise part of one can be recorded
as an estimate: after a long pause, if the screen starts in the middle of it, or if a batch is added
slowly and out of date order. The other limits are these:
- A file that gets whole days in a nightly batch is projected a day later than it could be.
- In very small regions, most claims on the unfinished day are more than it was expected to bring.
  With many such regions, All regions can be too high by up to that day's claims, until it finishes.
- In an export that's still being written but is hours behind, one mistyped date can finish a day
  early, and the estimate dips until it catches up.
- A row that's pasted into a note is usually counted in place of the note's own, with a warning.
- A region with a `no_claims` day and no claims yet has no screen, so its `+` is only in All regions.
- A misnamed `no_claims` isn't noticed if the closures have `region`. Those days count as ordinary
  closures, with no `+`.
- If two screens share a history, a restart takes the exclusions of the one that recorded last.
- The graph doesn't go back to before the screen was first run, and estimates from before the
  program had ranges have none.
- The warning about unknown regions in the closures or the policies has one line. It says how many
  there are, but later names can be off its edge.
- Warnings come first on a short screen. At 24 rows, a dozen leave no room for the past storms.

## What's proved
The proofs cover what happens between reading and drawing. Reading the files and the clock, noticing
that the claim file has changed, and drawing the figures, captions and warnings are only tested.

- **Never below what's reported.** No projected total is below the reported count beside it: for a
  damage date, a region, the whole storm or an estimate read from the history.
- **The file's unfinished day** is its latest report date that isn't in the future. Here and below,
  that means after today or after the day that the file was written. A stalled region has its own
  latest report date instead. Deciding which regions have stalled is only tested.
- **An unfinished day isn't treated as a complete one.** Its claims, and no others, are kept apart
  from the finished ones. While it stays the unfinished day, being quiet can't lower Projected, and
  each claim on it adds at most one. That isn't so of each row of the triangle, which rounding or a
  cap can move when another row changes.
- **Each claim is counted once.** Each row that's read from the claim file is counted, or else added
  to the number of bad or repeated rows. Reported, for a region or the whole storm, is the number of
  claims counted there that aren't dated in the future. Splitting the file into rows is only tested.
- **Projected is rounded only once.** However many regions and damage dates there are, it's the sum
  of their unrounded figures, after any caps, to the nearest claim. Reported adds up exactly. The
  triangle's cells, the totals beside its rows, and adding up and rounding Alone are only tested.
- **Earlier estimates stay as they were.** While the program runs, new claims, a new date or an
  exclusion never change or remove one, or its range. The only way it writes a file is by adding
  lines, and estimates count as saved only once that has succeeded. Turning them into lines, and
  reading them back, are only tested.
- **An estimate uses only what was known at the time:** that day's date, the claims read so far and
  the included storms. A claim that's dated in the future changes nothing, except that it still
  replaces an earlier row with its id. Each region's current Projected, Reported and range are
  always its latest recorded estimate. That the screen gets that same range is only tested.
- **An excluded storm has no effect.** Projected and the range are what the other storms would give
  by themselves. Keeping an exclusion across a restart is only tested.
- **Reported ≤ low end ≤ Projected ≤ high end** in every range that's shown or recorded. A range
  that's read from the history is checked as it's read.
- **The range's formula** gives the ends, the margin and the `+` that are described above, and gives
  a range whenever there are claims from finished days. No Alone is ever out of date. That the
  formula is given the right figures, and that its answer is the one shown, are only tested.
- **No claim is projected beyond a region's cap.** Its Projected, each Alone and its high end are at
  most the cap, unless more claims than that have been reported, and then they're Reported. That an
  Alone counts the same reported claims as Projected is only tested. If every region that has claims
  is listed, the high end for All regions is at most the file's total, or Projected if that's higher.
- **A cap lowers Projected only if it's above the cap,** and then to the cap or Reported, whichever
  is higher. That can move the low end too. A cap changes no stall, and no other region's Projected
  or Reported. It's only tested that Alone, the range and the cells stay the same in other regions
  and where no cap is reached, and that the claims to come shrink in proportion.
- **The regions that have more claims than policies** are all found, and no others. Wording and
  showing their warning are only tested.

The proofs don't rule out a crash. The program checks these as it runs, and would stop if one failed:
- The share of claims that past storms had reached is from 0 to 100%, and doesn't fall during the
  unfinished day or a region's silence.
- The claims from finished days are no more than Reported.
- A row's cells come from within its claims to come.
- No count overflows.

**How good the estimate is isn't proved.** The past storms' delays, the allowance for closed offices,
Alone and the `+` on Projected are only tested. So are the rules that a stall changes no other
region's figures and that a quiet `no_claims` day never lowers a projection. They're compared with a
slow, plain model (src/plain_model.tests) on generated storms with several regions, damage dates,
stalls and closures, and with the true size of made-up storms. It's also only tested that a share of
exactly 2% is enough, that a bad row hides no good claim, that misnamed columns are refused, that
recent storms get a warning, and that saved estimates come back after a power cut or a full disk.

## Speed
With two million claims and a million past ones, it starts in about 3 seconds and uses 400 MB. With
500,000 claims, 150 regions and 20 past storms, the slowest key, Space, takes about 0.2 seconds, or
0.7 with a year of damage dates, with or without caps.
