# Notes

## Rules that must always hold
1. The projected count is never below the number already reported. Wherever there's a range, on the
   screen or in the history, Reported ≤ low end ≤ Projected ≤ high end.
2. An unfinished day isn't treated as a complete one: a quiet morning doesn't pull the estimate down,
   and a busy one isn't multiplied up. That goes for a stalled region's own unfinished day too, and
   its stall changes no other region's figures.
3. Earlier estimates and their ranges stay as they were, using only what was known at the time.
4. A lull while the offices are closed isn't mistaken for a small storm, and a `no_claims` day never
   lowers a projection by being quiet.
5. An excluded storm has no effect on the estimate or its range.
6. Every claim in the file is counted once, or the user is told that it wasn't, and a bad row never
   hides a good claim. The exception is a good row that two stray quotes have made of several
   lines, which is taken for one with a long note (README.md, Stray quotes).
7. The figures add up: on each screen, the cells to their row and the rows to Projected. The regions
   add up to All regions, exactly for Reported, and before rounding for Projected and Alone. However
   many regions and damage dates there are, rounding moves no Projected or Alone by a whole claim.
8. No claim is projected beyond a region's cap, but those that have been reported always count. A
   cap changes no other region's figures, and one that isn't reached changes nothing.

## Other rules
- It's too early to project a damage date until past storms had 2% of their claims by that point.
- A region uses its own past delays if the included storms have 200 claims there. Otherwise it uses
  those of all regions together, and the screen says so. Storms are weighted by their claims.
- A closed day's worth is measured in the four weeks after each past damage date, across all
  regions. It's nothing if those weeks had no closure, and never more than an open day.
- A listed closure gets a warning that the estimate may be too low, until an open day has finished.
- The `+` for a `no_claims` day is on the triangle's rows too. In a region that has stalled, it
  stays until an open day has finished there, whatever the other regions have sent.
- "All regions" is the sum of the regions before rounding, and has the file's unfinished day. Its
  cell is marked as closed or projected if any of them is. It's finished only if its day is finished
  in every region, even one that has no claims for that damage date. Otherwise it has the claims so
  far, if any region's cell has.
- The caption for a `+` gives the causes of every `+` in Projected, the range and Alone: too early,
  a closure, or both. If it's too early only for a past storm alone, it says that.
- A range is called probably too narrow by the number of included storms, even if one of them has
  no claims in the region, or is too early to project it.
- For All regions, the high end's cap is the whole file's total, even with listed regions that have
  no claims, but it never takes the high end below Projected. An unlisted region lifts that cap only
  once it has a claim that's counted.
- `capped by policies` is about the figures on that screen, including an excluded storm's Alone. A
  cap that lowers none of them once they're rounded gets no caption.
- A half is rounded up. A screen's rows and cells are rounded as a running total, by damage date and
  then by day, so one can move by a claim when an earlier one changes, or go up by one under a cap.
- A date that's too early for a past storm counts in its Alone at the estimate's uncapped figure.
- The closures and the policies each have one warning for their regions with no claims, past or
  present. It says how many there are, and names as many as fit on its line.
- The warning for regions with more claims than policies goes by Reported. It comes after those for
  stalls, and takes at most three lines, however many regions it has to name.
- A damage date that's too early to project expects nothing toward a stall. A claim that isn't
  counted yet doesn't end one.
- Stall warnings take at most five lines. Each region's own screen gives its unfinished day.
- A past storm's name is whole up to half the screen's columns, less 20. In the list of estimates,
  excluded storms whose names don't all fit share the room, and each loses its middle.
- The last past storm can't be excluded. Exclusions apply to every region, and a restart takes them
  from the history's last estimate.
- A claim's date is taken as written, whatever time or offset follows it. One that's reported after
  today, or after the day that the file was last written, isn't counted yet, and gets a warning.
  Both days are in the machine's time zone, and the second comes from the file's modification time.
- Names of columns, regions and storms match in any case. Claim ids match exactly, and a row that
  repeats one replaces the earlier row.
- A bad row in the claim file is left out with a warning, and so is a last line with no line break.
  A bad row in the past storms, the closures or the policies stops the program from starting. Those
  files are read only at the start, and the past storms can have at most a trillion claims.
- A closure whose date is followed by anything but a time, such as the end of a range, is a bad row.
- A quoted cell can have line breaks. But if two lines of a row, or one of a header, each have a
  whole row's cells and dates, the quote is taken for a stray one, and its first line is a bad row.
  The policies have no dates, so there it goes by a number in the `policies` column. For this, a
  line is split at every comma, even one in quotes.
- A bad row that spans lines is reported with the whole row's mistake. The other lines of its note
  are then read as rows, so they usually add to the number of bad ones.
- If the claim file goes missing or loses its header, the last figures stay, with a warning.
- They also stay if it's rewritten and not just added to, until it has been still for ten seconds,
  or has been seen at its old size or more for a minute.
- An estimate is recorded for each region that has claims whenever its figures, its range, its
  unfinished day or the exclusions change. Those that can't be saved are tried again each second,
  and printed at exit if need be. Alone isn't recorded.
- An estimate that was made without a range is never given one, in the list or in the graph.
- A damaged line in the history is skipped with a warning, and a repeated one is read once. A line
  whose range breaks rule 1 is damaged. A file that isn't a history is refused, as is one with no
  estimate and more than cut-off lines.
- Two screens can share a history, but each sees the other's estimates only when it's restarted.
- The exit code is 0 after q, 130 after Ctrl-C, 2 for a wrong command line and 1 for other failures.
