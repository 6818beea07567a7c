# Notes

## Rules that must always hold
1. Tightening the same bolt twice never counts as two bolts.
2. Reaching the target torque at the wrong angle is a failure.
3. A cross-threaded, stripped or already tight joint is never called good. Under any recipe that the
   server accepts, a sound joint passes and each fault gets its own verdict.
4. Bolts are tightened in the recipe's pattern, and none is skipped.
5. A part is released only when every bolt's latest result is good.
6. Loosening a bolt withdraws its result, and a result goes in no other way. A loosening is a LOOSEN or
   the first half of a RETIGHTEN, and neither command changes another bolt's result.
7. A RETIGHTEN is saved whole or not at all, so it never leaves its bolt without a result.
8. A verdict that a station was given stays on record with its curve, whatever happens afterwards.
9. A part's history tells all that was done to it, and nothing else.
10. Every result that stands on a part was judged by the recipe that the part has now. That recipe
    changes only by a REASSIGN, and the history shows who did it and the limits that it had before.
11. After a refused REASSIGN, a station turns no bolt until it selects a part again.
12. No verdict that calls for a hold is recorded without that hold.
13. While any hold is in force, its part's results and recipe don't change, and the part isn't released.
    A hold ends only by a SCRAP, or by a RESUME from a station that has never tightened a bolt of that
    part. A RESUME ends just one hold, and the history shows who ended each and why.
14. A released or scrapped part never changes.
15. A listing that a failing disk could later contradict says so.

## Other rules
Stations:
- Serial numbers, names, reasons and commands are case-sensitive.
- A line may have 256 bytes, and a connection may be idle for an hour.
- Several stations may work on one part. None of them has it to itself.
- A new connection has no name, part or position. STATION leaves the station with no part. Any SELECT or
  REASSIGN, and a refused POSITION, leave its tool on no bolt.

Bolts:
- Loosening stands for taking the bolt out and mending the joint, so the next attempt meets a new
  one. There's no limit on attempts, so long as each hold is resumed.
- The wrench gives up on a bolt that isn't snug after `rundown.max + angle.max` degrees, or isn't at
  the target after a further `angle.max`.

Recipes:
- A part is judged by its recipe as it stood when the part was begun or last reassigned. It keeps a
  recipe that the server would now refuse, or no longer lists, until it's reassigned.
- Only a recipe's name counts for `wrong_recipe`. So a station can go on if its part takes up corrected
  limits, or gets back the name that the station selected it by.
- `hold_on` and `max_failures` are limits like the others, so only a REASSIGN changes them for a part
  that's been begun. It may loosen or drop them, since the history shows it. A different order in
  `hold_on` makes a different recipe.
- In the message about a refused recipe, the least `angle.min` meets both the second and the third of
  README.md's limits. If `angle.max` leaves no room to meet the third, it's the least that meets the
  second.

Holds:
- Only a bad verdict or a HOLD holds a part. A good verdict, a RESUME or a REASSIGN doesn't, even if a
  bolt is already past `max_failures`.
- A hold is known by its reason alone, so any station that may resume a part may end any of its holds.
  A reason whose hold has ended can be given again, and is then the newest. There's no limit on holds.
- Any named station may hold or scrap a part, even its own work. It may resume a part that it held,
  began, loosened or reassigned, and may tighten a part after resuming it.

The disk:
- A listing is as slow as the disk while a change is being saved, and gets `ERR storage` if that wait
  is cut short.
- A listing says `storage=failing` while the store turns every change away, which lasts until it has
  taken a failed one back off the disk. A disk that's only full needn't cause that.
