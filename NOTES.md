# Notes

## Rules that must always hold
1. The projected count is never below the number already reported. Wherever there's a range, on the
   screen or in the history, Reported ≤ low end ≤ Projected ≤ high end.
2. An unfinished day isn't treated as a complete one: a quiet morning doesn't pull the estimate
   down, and a busy one isn't multiplied up. That goes for a stalled region's own unfinished day
   too, and its stall changes no other region's figures.
3. Earlier estimates and their ranges stay as they were, using only what was known at the time.
4. A lull while the offices are closed isn't mistaken for a small storm, and a `no_claims` day never
   lowers a projection by being quiet.
5. An excluded storm has no effect on the estimate or its range.
6. Every claim in the file is counted once, or the user is told that it wasn't, and a bad row never
   hides a good claim. The exception is a good row that two stray quotes have made of several
   lines, which is taken for one with a long note (README.md, Limits).
7. The figures add up: on each screen, the cells to their row and the rows to Projected. The regions
   add up to All regions, exactly for Reported, and before rounding for Projected and Alone. However
   many regions and damage dates there are, rounding moves no Projected or Alone by a whole claim.
8. No claim is projected beyond a region's cap, but those that have been reported always count. A
   cap changes no other region's figures, and one that isn't reached changes nothing.

## Other rules
### Projecting
- It's too early to project a damage date until past storms had 2% of their claims by that point.
- A region uses its own past delays if the included storms have 200 claims there. Otherwise it uses
  those of all regions together, and the screen says so. Storms are weighted by their claims.
- A claim's date is taken as written, whatever time or offset follows it. One that's reported after
  today, or after the day that the file was last written, isn't counted yet, and gets a warning.
  Both days are in the machine's time zone, and the second comes from the file's modification time.
- A damage date that's too early to project expects nothing toward a stall. A claim that isn't
  counted yet doesn't end one.
- An included storm gets a warning if it began less than 56 days before the file's unfinished day.
- The last past storm can't be excluded. Exclusions apply to every region, and a restart takes them
  from the history's last estimate.
- A half is rounded up. A screen's rows and cells are rounded as a running total, by damage date and
  then by day, so each can be up to one claim from its unrounded figure, and Rest up to two. One can
  move by a claim when an earlier one changes, or go up by one under a cap.

### Closures
- A closed day's worth is measured in the four weeks after each past damage date, across all
  regions, leaving out any run of closed days that has a `no_claims` day. It's nothing if those
  weeks had no closure, and never more than an open day.
- A listed closure gets a warning that the estimate may be too low, until an open day has finished.
- Claims that are dated on a `no_claims` day still count, and past storms have such days too.
- Once the file reaches a `no_claims` day, the region, its rows and All regions have a `+` until an
  open day has finished in that region, even if it has stalled and the others have gone on.

### Alone and the range
- Alone uses that storm's own delays and its own worth of a closed day, but the estimate's
  unfinished days. Excluded storms show it too. A date that's too early for that storm counts at
  the estimate's uncapped figure, and gives Alone a `+`.
- Each screen's range comes from its own rounded figures, so the ranges don't add up.
- A range is called probably too narrow if fewer than three storms are included, counting any that
  has no claims in the region, or is too early to project it.

### Caps
- Stalls and every `+` are decided without the caps. All regions adds up the capped figures, and a
  range comes from the capped figures before its own high end is capped.
- If a cap lowers Projected, the claims to come shrink in the same proportion in every row and cell.
- If a region has reported more claims than policies, Projected, each Alone and both ends are
  Reported.
- For All regions, the high end's cap is the whole file's total, even with listed regions that have
  no claims, but it never takes the high end below Projected. An unlisted region lifts that cap
  once it has a claim that's counted.
- The screen says `capped by policies` while a cap lowers its Projected, its high end or any Alone,
  even an excluded storm's. That goes by the rounded figures.

### The screen
- Each region's screen gives its own unfinished day, and All regions gives the file's.
- A cell of All regions is marked as closed or projected if any region's is. It's finished only if
  its day is finished in every region, even one that has no claims for that damage date. Otherwise
  it has the claims so far, if any region's cell has.
- The caption for a `+` gives the causes of every `+` in Projected, the range and Alone: too early,
  a closure, or both. If it's too early only for a past storm alone, it says that.
- In the graph, Projected is solid, the ends of the range are dashed and Reported is dotted.
- Every screen has every warning. Stalls come first, in at most five lines. The regions that have
  more claims than policies come next, and share at most three. Each other warning has one line.
- The closures and the policies each have one warning for their regions with no claims, past or
  present, where an excluded storm's claims count too.
- A past storm's name is whole up to 20 characters at 80 columns, and one more for every two columns
  beyond. A longer one loses its middle, and the graph gives up room only when a name needs it. In
  the list of estimates, excluded storms whose names don't all fit share the room.

### Files
- Names of columns, regions and storms match in any case. Claim ids match exactly, and a row in the
  claim file that repeats one replaces the earlier row.
- Other columns are ignored. But since one could be misnamed, the program doesn't start if the past
  storms have one and neither `claims` nor `claim_id`, or if the closures have one and no `region`.
- A bad row in the claim file is left out with a warning, and so is a last line with no line break.
  A bad row or a missing column in any other input stops the program from starting. Those files are
  read only at the start, and the past storms can have at most a trillion claims.
- A closure whose date is followed by anything but a time, such as the end of a range, is a bad row.
  So is a region that's listed twice in the policies.
- A quoted cell can have line breaks. But if two lines of a row, or one of a header, each have a
  whole row's cells and dates, the quote is taken for a stray one, and the row is bad. The policies
  have no dates, so there it goes by a number in the `policies` column. For this, a line is split at
  every comma, even one in quotes.
- A bad row that spans lines costs only its first, and is reported with the whole row's mistake. Its
  other lines are then read as rows, so they usually add to the number of bad ones.
- If the claim file goes missing or loses its header, the last figures stay, with a warning. They
  also stay if it's rewritten and not just added to, until it has been still for ten seconds, or
  has been seen at its old size or more for a minute.
- The exit code is 0 after q, 130 after Ctrl-C, 2 for a wrong command line and 1 for other failures.

### The history
- An estimate is recorded as it's shown, for each region that has claims, whenever its figures, its
  range, its unfinished day or the exclusions change. Alone isn't recorded. Those that can't be
  saved are tried again each second, and printed at exit if need be.
- An estimate that was made without a range is never given one, in the list or in the graph.
- A damaged line is skipped with a warning, and a repeated one is read once. A line whose range
  breaks rule 1 is damaged. A file that isn't a history is refused, as is one with no estimate and
  more than cut-off lines.
- Two screens can share a history, but each sees the other's estimates only when it's restarted.
