# Reviews

## 2027-01-07, at 9e4c48f
One small bug, in a message at startup. I saw no wrong verdict, wrong release or panic.

### Bug: a refused recipe is told a minimum that won't do
- **Input:** the shipped water pump, with `snug_torque` changed to 21.7.
- **Right answer:** exit 2, with a message that also gives the third limit. The second limit needs an
  `angle.min` of 77, and the third needs the window, which ends at 80, to be 5 wide. So no `angle.min`
  will do. README.md promises the least value "that would do with the other fields as they are".
  NOTES.md says that the value meets both limits, or else "the message gives the third as well".
- **What it did:** it said only `angle.min must be at least 77 to follow the torque's rise`. With 77,
  it refused the recipe again, for the third limit.
- **Likewise,** on the shipped water pump: a `snug_torque` of 22 is told just 100, which is above
  `angle.max`. An `angle` of 5 to 10 is told just 6, and a `rundown` of 10 to 18 just 15, and each of
  those is then refused.

No bad recipe gets in. An earlier ticket said to keep that day's message and make it a rule, so the
owner may rather have the rule's words changed.

### For the owner to decide
Each of these is allowed by README.md or NOTES.md, and I saw each happen.
1. **A station can resume its own work by changing its name.** A's stripped bolt held a part, and A's
   RESUME got `own_work`. On the same connection, `STATION a` and RESUME ended the hold.
2. **A part can be released with a bolt that was never made good.** After that, A loosened the pump's
   two bolts, reassigned it to a recipe with one bolt, tightened that and released it. REPORT shows
   `released=yes done=1/1`, and only HISTORY and CURVE show the stripped bolt 3. The last ticket allowed
   a looser `max_failures`, but didn't speak of dropping a bolt that has failed.
3. **A released part can't be held.** HOLD gets `released`, so a mistake such as that one can't be marked
   in the records.
4. **A part can keep a recipe that the server now refuses.** An early build began one with a `rundown`
   of 0 to 0, and this build calls its sound joint `already_tight`, with no warning. Under four less
   extreme ones, every joint got its own verdict.

README.md also says that a bolt that yields can pass. No joint that this server makes does that, so I
couldn't try it.

### What I tried
- RETIGHTEN as in the ticket's cases 1 to 4, and out of order.
- 3 million tightenings, of all six kinds of joint, under 52,000 accepted recipes, many right at a
  limit. Each got its own verdict.
- Ten stations racing on shared parts, for 800,000 commands, with 40 kills and restarts. Every history
  kept the rules about the pattern, holds and release, and agreed with REPORT, HOLDS and its curves.
  Every verdict that a station was given was on record.
- Odd lines (blank, cut short, too long, not UTF-8, HTTP, huge numbers), serials that begin alike, and
  some 30 odd recipe files, one with 500 refused recipes.
- 30,000 attempts on one bolt, 1,600 curves of up to 72,000 degrees, 2,500 held parts of 200 bolts, and
  900 connections. One command alone took under 20 ms.
- Data files cut short, changed, removed, replaced while in use and reached through a link, and two
  servers on one folder. Damage that lost anything was refused, but for two cases, which were logged.
  With its folder gone, the server starts empty. And after a kill, it took a journal that I had cut in
  half for a torn write, and started without the later records.
- Records from the first build and from the one before RETIGHTEN. They give the same listings, and their
  failures and stations count for holds. Those builds refuse to start on today's records.

I didn't try a full disk or a power failure.
