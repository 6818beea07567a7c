# Notes

## Open questions
- **Should a refusal warn of a failing disk too?** The ticket asks that of listings, which begin
  `OK lines=N`. So REPORT, HISTORY and CURVE still give a bare `ERR unknown_part` or `ERR no_curve`,
  though a SELECT or a TRIGGER that got `ERR storage` could yet appear. PARTS does warn then.

## Rules that must always hold
1. Tightening the same bolt twice never counts as two bolts.
2. Reaching the target torque at the wrong angle is a failure.
3. A cross-threaded, stripped or already tight joint is never called good.
4. Bolts are tightened in the recipe's pattern, and none is skipped.
5. A part is released only when every bolt's latest result is good.
6. Loosening a bolt withdraws its result.
7. A verdict that a station was given stays on record with its curve, whatever happens afterwards.
8. A part's history tells all that was done to it, and nothing else.
9. A result goes only by a loosening of its bolt, which is a LOOSEN or the first half of a RETIGHTEN.
10. Under any recipe that the server accepts, a sound joint passes and each fault gets its own verdict.
11. Every result that stands on a part was judged by the recipe that the part has now.
12. A part's recipe changes only by a REASSIGN, and its history shows who did it and the limits that
    it had before.
13. While a part is held, its results and recipe don't change, and it isn't released.
14. A scrapped part never changes.
15. No verdict that calls for a hold is recorded without that hold.
16. A hold ends only by a SCRAP, or by a RESUME from a station that has never tightened a bolt of that
    part, and the history shows who and why.
17. A RETIGHTEN is saved whole or not at all, so it never leaves its bolt without a result.
18. A RETIGHTEN changes no other bolt's result.
19. After a refused REASSIGN, a station turns no bolt until it selects a part again.
20. A RESUME ends just one hold, and no part is released while any is in force.
21. A listing that a failing disk could later contradict says so.

## Other rules
- A bolt is loosened before it's tightened again, whether its result is good or bad. RETIGHTEN does
  both, and its result replaces the old one even if it's worse.
- A RETIGHTEN is a tightening under every rule. Its verdict can hold the part, a bad one counts toward
  `max_failures`, and its station can't resume that part.
- RETIGHTEN gets `out_of_order` while an earlier bolt in the pattern is loose or bad, and its bolt keeps
  its result.
- A refused RETIGHTEN changes nothing, and uses up no joint.
- Loosening withdraws only that bolt's result, even if later bolts stay tight.
- A release is final.
- There's no sign-in, so a station's name is taken on trust.
- After the seat, only the curve's ends, its peak and a fall count.
- A part is judged by its recipe as it stood when the part was begun or last reassigned. It keeps a
  recipe that the server would now refuse, until it's reassigned.
- A part can be reassigned only while no bolt has a result. Its events and curves stay, and each bolt's
  attempts go on counting.
- A station can't work on a part while the recipe's name that it selected the part by isn't the
  part's. Only the name counts, so it can go on if the part takes up corrected limits, or gets that
  name back.
- The recipes file is read at startup, and the server doesn't start if it's invalid. It names each
  recipe that breaks one of README.md's three limits, with the least `rundown.min` or `angle.min` that
  it needs.
- In that message, the least `angle.min` meets both the second and the third limit. If `angle.max`
  leaves no room to meet the third, it's the least that meets the second.
- A recipe that doesn't want `hold_on` or `max_failures` leaves it out. A `null` is refused.
- Those two fields are limits like the others, so a part that's been begun takes them up, or drops
  them, only by a REASSIGN. A different order in `hold_on` makes a different recipe.
- A part may be reassigned to a recipe with a looser `max_failures` or none, since the history shows it.
- Only a bad verdict or a HOLD holds a part. A good verdict, a RESUME or a REASSIGN doesn't, even if a
  bolt is already past `max_failures`.
- A hold is known by its reason alone, so any station that may resume a part may end any of its holds.
  A reason whose hold has ended can be given again, and is then the newest. There's no limit on holds.
- Any named station may hold or scrap a part, even its own work. It may resume a part that it held,
  began, loosened or reassigned, and may tighten a part after resuming it.
- Serial numbers, names and commands are case-sensitive.
- Several stations may work on one part. None of them has it to itself.
- STATION, a refused SELECT and a refused REASSIGN leave the station with no part. Any SELECT or
  REASSIGN, and a refused POSITION, leave its tool on no bolt. A new connection has no name, part or
  position.
- A released part can't be selected, but can still be inspected.
- Loosening stands for taking the bolt out and mending the joint, so the next attempt meets a new
  one. There's no limit on attempts, so long as each hold is resumed.
- A listing is as slow as the disk while a change is being saved, and gets `ERR storage` if that wait
  is cut short.
- A listing says `storage=failing` while the store turns every change away, which lasts until it has
  taken a failed one back off the disk. A disk that's only full needn't cause that.
- A refused command isn't in the part's history.
- The wrench gives up on a bolt that isn't snug after `rundown.max + angle.max` degrees, or isn't at
  the target after a further `angle.max`.
- A line may have 256 bytes, and a connection may be idle for an hour.
- Records are never removed.
