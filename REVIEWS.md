# Reviews

## 2027-01-07, at 9e4c48f
One small bug, in a message at startup. I saw no wrong verdict, wrong release or panic.

### Bug: a refused recipe is told a minimum that won't do
- **Input:** the shipped water pump, with `snug_torque` changed to 21.7.
- **Right answer:** exit 2, with a message that also gives the third limit. The second limit needs an
  `angle.min` of 77, and the third needs the window, which ends at 80, to be 5 wide. So no `angle.min`
  will do. README.md promises the least value "that would do with the other fields as they are".
  NOTES.md says that the value meets both limits, or else "the message gives the third as well".
- **What it did:** it said only `angle.min must be at least 77 to follow the torque's rise`. With 77,
  it refused the recipe again, for the third limit.
- **Likewise,** on the shipped water pump: a `snug_torque` of 22 is told just 100, which is above
  `angle.max`. An `angle` of 5 to 10 is told just 6, and a `rundown` of 10 to 18 just 15, and each of
  those is then refused.

No bad recipe gets in. An earlier ticket said to keep that day's message and make it a rule, so the
owner may rather have the rule's words changed.

### For the owner to decide
Each of these is allowed by README.md or NOTES.md, and I saw each happen.
1. **A station can resume its own work by changing its name.** A's stripped bolt held a part, and A's
   RESUME got `own_work`. On the same connection, `STATION a` and RESUME ended the hold.
2. **A part can be released with a bolt that was never made good.** After that, A loosened the pump's
   two bolts, reassigned it to a recipe with one bolt, tightened that and released it. REPORT shows
   `released=yes done=1/1`, and only HISTORY and CURVE show the stripped bolt 3. The last ticket allowed
   a looser `max_failures`, but didn't speak of dropping a bolt that has failed.
3. **A released part can't be held.** HOLD gets `released`, so a mistake such as that one can't be marked
   in the records.
4. **A part can keep a recipe that the server now refuses.** An early build began one with a `rundown`
   of 0 to 0, and this build calls its sound joint `already_tight`, with no warning. Under four less
   extreme ones, every joint got its own verdict.

README.md also says that a bolt that yields can pass. No joint that this server makes does that, so I
couldn't try it.

### What I tried
- RETIGHTEN as in the ticket's cases 1 to 4, and out of order.
- 3 million tightenings, of all six kinds of joint, under 52,000 accepted recipes, many right at a
  limit. Each got its own verdict.
- Ten stations racing on shared parts, for 800,000 commands, with 40 kills and restarts. Every history
  kept the rules about the pattern, holds and release, and agreed with REPORT, HOLDS and its curves.
  Every verdict that a station was given was on record.
- Odd lines (blank, cut short, too long, not UTF-8, HTTP, huge numbers), serials that begin alike, and
  some 30 odd recipe files, one with 500 refused recipes.
- 30,000 attempts on one bolt, 1,600 curves of up to 72,000 degrees, 2,500 held parts of 200 bolts, and
  900 connections. One command alone took under 20 ms.
- Data files cut short, changed, removed, replaced while in use and reached through a link, and two
  servers on one folder. Damage that lost anything was refused, but for two cases, which were logged.
  With its folder gone, the server starts empty. And after a kill, it took a journal that I had cut in
  half for a torn write, and started without the later records.
- Records from the first build and from the one before RETIGHTEN. They give the same listings, and their
  failures and stations count for holds. Those builds refuse to start on today's records.

I didn't try a full disk or a power failure.

## 2027-01-07, a second look, at 0cb8600
One more small bug, where two of README.md's rules meet. I saw no lost record, wrong verdict or panic.
The code hasn't changed, so the bug above still stands.

### Bug: REPORT says that a part isn't released, and the lost RELEASE is then saved
- **Input:** the shipped recipes, and `--seed 1 --joint sound`. A station tightens bolts 1, 3 and 2 of a
  water pump, and sends `POSITION 4`. It sends TRIGGER and RELEASE in one write, and its connection
  closes before any reply comes. A new connection asks for that part's REPORT at once.
- **Right answer:** `released=yes`, or else `released=no` and the part stays that way. README.md says
  that "commands may be sent together", and that after a lost reply "a change may or may not have been
  saved, and REPORT tells which".
- **What it did:** REPORT said `released=no done=4/4`, just as if the TRIGGER had got through and the
  RELEASE hadn't. With no other change sent, REPORT said `released=yes` 30 ms later. That happened in
  200 tries of 200, on a healthy disk.
- **Likewise,** after LOOSEN and TRIGGER in one write, REPORT showed the bolt loose and later tight in
  176 tries of 200. It's much the same if the old connection stays open. When it was reset, or had sent
  just one command, REPORT's answer changed in only 1 try of 800.

The records end up right, and the wrong answer lasts only while the earlier commands are being saved.
So it takes a quick caller, a long batch or a slow disk. With 100 ms for each sync, a REPORT sent 50 ms
after the close was wrong in 10 tries of 10. README.md goes on to say that a listing waits for changes
"that the server has begun", so the owner may rather limit the promise to a command that's sent alone.

### For the owner to decide
Each of these is allowed by README.md, NOTES.md or a ticket, and I saw each happen.
1. **A second hold can be lost, or ended unseen.** While Q held a part for `audit`, Q2's
   `HOLD P1 cracked` got `held` and left no trace, so Q's RESUME cleared the part. Q2 then held it as
   `cracked`, and a repeat of Q's RESUME, as after a lost reply, ended that hold too.
2. **A change that a failing disk seemed to lose can come back.** While syncing and truncating failed,
   RELEASE got `ERR storage`, and REPORT said `released=no`. I stopped the server before the disk
   recovered, and after a restart the part was released. README.md says that REPORT then shows only
   what's known to be saved, but nothing in its reply says that the disk is still failing.
3. **A mistyped REASSIGN doesn't stop the commands behind it,** as a refused SELECT does.
   `SELECT P1 wheel-hub`, `REASSIGN waterpump`, `POSITION 1` and TRIGGER, sent together, got
   `unknown_recipe` and then a good bolt at 121.09 Nm. A pump's bolt may take 27.
4. **A released part's bolts may last have been tightened against the pattern.** I did a finished pump
   over by RETIGHTEN in the order 4, 2, 3, 1, and released it. Only HISTORY shows the order.

### What I tried
- A disk that's full, read-only, failing or stalled for 40 s, by making the server's system calls fail or
  wait. Listings went on through the failures, and changes were saved again once each fault ended.
- 107,000 parts (1.1 GB) from 48 stations, in under 120 MB of memory. PARTS gave them all, in order, in
  0.3 s, and HOLDS had as many as PARTS showed held.
- On those records, nine stops or kills while busy, six of them amid faults in writing, syncing,
  reading, opening or truncating. All 158,667 verdicts, holds and releases that had been confirmed were
  in the histories, and each restart took 0.2 s at most.
- 300,000 random commands from three stations against a model of my own, over 300 starts that each had
  different recipes under the same names. Replies, holds, refusals and the turn of the joints agreed, but
  for one fair `unknown_bolt`, where corrected limits had dropped the bolt under another station's tool.
- A half-closed connection with 2,000 commands, CRLF, a bad line amid a batch, a client that reads late
  or never, and a line left unfinished.
- Torques with three decimals or an exponent, angles with a fraction, and the extremes of `--seed`.

I didn't try a power failure, a disk that's really full, or setting the clock back.
