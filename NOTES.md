# Notes

## Open questions
- **When is a day finished?** The spec doesn't say. The clock can't tell, since an export may be hours
  behind it or have stalled. So a day is finished once the claim file has a claim, in any region,
  that was reported on a later day. A file that gets whole days in a nightly batch is therefore
  projected a day later than it could be, and one region's feed stalling alone isn't noticed.
- **Should the graph go back to before the screen was first run?** It doesn't. A claim file doesn't
  say when each row reached it, so an estimate worked out afterward could use what nobody knew then.
- **Are the past storms fully reported?** They're taken to be. One that's still receiving claims
  makes reporting look faster than it is, and should be excluded.

## Rules that must always hold
1. The projected count is never below the number already reported.
2. An unfinished day isn't treated as a complete one: a quiet morning doesn't pull the estimate down,
   and a busy one isn't multiplied up.
3. Earlier estimates stay as they were, using only what was known at the time.
4. A lull while the offices are closed isn't mistaken for a small storm.
5. A storm that I've excluded has no effect on the estimate.
6. Every claim in the file is counted once, or I'm told that it wasn't.
7. The figures add up: the cells to their row, and the rows and regions to the total.
