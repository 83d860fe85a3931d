# Reviews

## 2027-01-07, at 78584e9
Four bugs, none in the arithmetic. Unless it says otherwise, each case has the three past storms of
the `--policies` ticket, and claims in north that were damaged on Monday 2026-11-09 and number 200,
800 and 50 by day. The screen is 80 by 24.

### Bugs, worst first
**1. Two stray quotes in the policies can drop a region's cap, with no warning.**

    region,manager,policies,note
    south,"Smith, J",4000,"big
    north,Jones,1500,pipe 12"

- Right: it doesn't start, and names line 2. Both lines have a whole row's cells and a number under
  `policies`, which NOTES.md says is taken for a stray quote. With `Smith` for `"Smith, J"`, it is.
- Seen: it starts with no warning about the policies, and projects 2,000, with a range of 1,160 to
  5,090, for a region that's listed with 1,500.

**2. Past storms whose names begin alike can't be told apart, on a screen of any width.** Call the
three storms `Hurricane Ian`, `Hurricane Ida` and `Hurricane Irma`.
- Right: the list shows which is which, at least where there's room. It's where the user picks the
  storm to exclude, and the only place that says whose Alone is whose.
- Seen: all three rows read `[x] Hurricane…`, at 80, 150 and 250 columns.

**3. A misspelled region in the closures isn't called unknown if another region with no claims comes
before it.** North has 200, 0 and 50 claims by day, and islands is an office that no storm has hit.

    date,region,no_claims
    2026-11-10,islands,yes
    2026-11-10,nroth,yes

- Right: a warning that `nroth` has no claims, as there is without the row for islands, or at least
  that two regions have none. Spelled correctly, north projects 1,333+.
- Seen: north projects 400, and the warning is "The closures name a region that has no claims, past
  or present: islands". `nroth` appears only in "May be too low after a closure", as a real region
  would.

**4. Two stray quotes can hide a good claim, if the first is on a bad row.** This is the whole file:

    claim_id,region,damage_date,report_date,note
    A,north,2026-11-09,2026-11-1,"big
    B,north,2026-11-09,2026-11-09,pipe 12"
    C,north,2026-11-09,2026-11-10,

- Right: B is counted, or the warning counts it too (rule 6 in NOTES.md). README.md says that stray
  quotes hide only rows that are bad anyway.
- Seen: Reported is 1, with "1 bad row not counted, from line 2". Nothing accounts for B.

### For the owner to decide
These follow README.md or NOTES.md, or aren't ruled out there, but could hurt a user. Each was seen.
- **A storm with no claims on its first day looks finished on its second.** With 0 and 800 by day,
  it shows Projected 800, To come 0 and no `+`. The only hint is that it's too early for a range.
- **One claim ends a stall.** North has 200, 800, 600, 50, and south has 200, 800 and then silence.
  One south claim on Thursday takes south from 1,666 to 1,364 and removes the warning, though
  Wednesday's claims are still missing.
- **Rows that repeat a `claim_id` in the past storms all count,** with no warning, though in the
  claim file they replace each other. With Ada alone as a row for each claim, repeating her last 500
  takes Projected from 2,000 to 3,000. An old claim file that's reused as a past storm may do this.
- **An ordinary note can stop the program from starting.** Under `region,policies,note`, the valid
  row `north,1500,"Homes only.⏎Was 1,450, before the merger"` is refused with "a quote isn't
  closed". The ticket says that other columns are ignored. In the claim file, a note whose second
  line is `2026-11-09 rang, 2026-11-10 visited, roof, gutter, fence` costs its claim, with a warning.
- **A misspelled region in the policies can be off the edge of its warning.** After four real
  regions with no claims, `nroth` isn't shown, and north has no cap.
- **A cap that's below Reported gets no warning of its own** (the open question in NOTES.md). With
  300 typed for 3,000, it shows Projected 1,050, To come 0 and a range of 1,050 to 1,050.
- **The history doesn't mark a cap,** so adding one looks like a fall from 2,000 to 1,500.
- **A history that's removed during a run** is begun again with no warning. The earlier estimates
  are gone at the next start, though the screen still had them.
- **A misnamed `no_claims`,** such as `noclaims`, loses the `+` without a word.
- **Starting in the middle of an export** records the part for good: 100+, and then 2,000.
- **With two screens on one history,** Cy was excluded on one, and was back in after a restart.

### What else was tried, and held
- 300 random storms through the built program, each with and without caps, with stalls, both kinds
  of closure and four weekends. Caps were at and around Reported, Projected and the high end. Cells,
  rows and regions added up, each cap, caption and `+` was right, rows and cells shrank in
  proportion, other regions were unchanged, and the history matched the screen.
- Policies with a BOM, CRLF, blank lines, no rows or bad numbers, and from a pipe.
- A claim file that was cut short, doubled, removed, renamed into place, or behind a link that
  moved. Control characters and line breaks in names, and dates in the years 1 and 9999.
- A history that was cut short, behind a link, in a missing folder or one of the input files.
- Keys with the list of estimates open, and on screens from 1 by 1 to 300 by 100.
- 500,000 bad rows or stray quotes, and 1.2 million earlier estimates: each starts within a second.
  With 2,000 capped regions, 20 past storms and 100,000 closures, it takes 10 seconds.

## 2027-01-07, second review, at 0edfaa2
One new bug, in the arithmetic. The code hasn't changed since the review above, so its four are
still open. Cases have the same past storms, claims and screen as there, unless they say otherwise.

### Bug
**5. With many small regions, the claims to come can vanish, and the range closes around the wrong
figure.** Three past storms were each damaged on Monday 2026-08-31, with 100, 400, 400 and 100
claims by day in each of north and south. Each of 150 other regions has claims that were damaged on
Monday 2026-11-09 and number 1, 1 and 2 by day. One of them has one more claim, on Thursday.
- Right: about 667. Finished days have 600 claims, every region uses the pooled delays, and past
  storms had 90% by then. With the same claims all in one region, it shows 667, and 649 to 685.
- Seen: All regions shows Projected 601, To come 0 and a range of 601 to 604, with no `+` and no
  warning that it may be too low. Every Alone is 601.
- It can be too high as well. If the past storms have 100, 200, 300 and 400, and the regions have 0,
  0 and 1, it shows 300 and a range of 265 to 335, where 250 is right.
- It doesn't take contrived numbers. These storms are from test/storms.py. The live one began on
  2020-01-06, there are four past ones of the same size, and each claim has a random region.

| True size | Day | Regions | Reported | To come | Range |
|-:|-:|-:|-:|-:|-|
| 500 | 14 | 1 | 447 | 56 | 485 to 524 |
| 500 | 14 | 150 | 447 | 12 | 447 to 468 |
| 20,000 | 21 | 150 | 19,002 | 1,019 | 19,897 to 20,172 |
| 20,000 | 21 | 2,000 | 19,002 | 65 | 19,011 to 19,112 |

### For the owner to decide
These follow README.md, NOTES.md or a ticket, or aren't ruled out there. Each was seen.
- **One old date takes away a recent storm's warning.** A past storm that began on 2026-11-02 is
  called so recent, and pulls 2,000 down to 1,750. With one claim's damage date mistyped as
  2025-11-02, the warning goes. So it does if the storm reuses an older one's name, which merges them.
- **A weekend at the very start of a past storm isn't measured.** Move the past storms to Saturday
  2026-08-29, so that half of their claims are on closed days. A closed day then counts 0%, and
  the screen shows 1,050 with 0 to come, in place of 2,000. NOTES.md gives 0% only for no closure.
- **Claims dated on a `no_claims` day are multiplied up.** The only past storm has 100, 50, 650 and
  200, and the live one has 100, 50 and 5. Both Tuesdays are `no_claims`. The live storm is repeating
  one of 1,000 claims, but shows 1,500+ and a range of 1,267 to 1,733+.
- **A stalled region loses its closure's warning before an open day has finished there.** Move the
  past storms to Thursday 2026-09-03. South is closed on Tuesday and has 200, 10 and 1, and north has
  claims up to Friday. South shows 420, where its Monday points to 1,333, and warns only of the stall.
- **One mistyped date can end the storm, if an old export is copied or written again.** One more
  claim, reported on 2026-12-10, gives To come 0 and a range of 1,051 to 1,054. README.md's limit
  speaks only of a dip in an export that's hours behind.
- **Excluded storms come back without a word if no other is left.** Exclude Ada and Cy, take Bea out
  of the file, and restart: both are included, and that's recorded.
- **A file that's cut short in its last number is accepted,** unlike the claim file. If the past
  storms are in north alone and end in `50` for `500`, with no line break, it projects 1,700.
  Policies that end in `north,150` are taken too.
- **An optional column can be there twice,** and the first is used with no warning. Past storms with
  another `claims` column in front, all 1s, give a range of 1,910 to 2,090, and not 1,160 to 5,090.
- **An export that pauses for ten seconds after its header records an estimate of 0** for good.
- **A file that replaces the history during a run is added to,** even a CSV. The next start refuses it.
- **Warnings crowd out the graph well before the past storms.** With eight damage dates, four
  warnings leave it one row, and six leave it blank.

### What else was tried, and held
- Made-up storms of 2,000 claims in 1 and 50 regions, and 20,000 in 150, from day 5 to day 21. Each
  Projected was within 5% of the true size.
- 25 random claim files with repeats, two-line notes and stray quotes, each added in 13 pieces that
  were cut at any byte. The figures and warnings were the same as from reading the whole file.
- Claim files with a BOM, CRLF, CR alone, blank lines, Latin-1, UTF-16, inch marks and odd dates, and
  from a pipe. Each row was counted or warned of, or the file was refused.
- New claims while a key is held or the list of estimates is open, 41 Spaces at once and then a
  restart, and scrolling with 30 damage dates and 20 storms.
- A locked history, SIGTERM and SIGHUP with unsaved estimates, half an export after the program had
  been suspended, no terminal, and six forms of `TZ`.
- 500,000 claims with 200 past storms, a year of closed days, a new claim each second or 600,000
  earlier estimates. Each started within two seconds, and the keys that were timed took under one.
