# Notes

## Open questions
- **May a bolt be tightened again without being loosened?** The spec doesn't say. Here it may not:
  the trigger is refused, whether the bolt's result is good or bad, and that result stands.
- **Does loosening a bolt spoil the ones after it in the pattern?** The spec withdraws only its own
  result, so the others stay good, and the loosened bolt is done again before any later one. A part
  can thus be released with its last bolt tightened before all the others.
- **May a released part be reworked?** Here a release is final. Otherwise a part could stand released
  with a loose bolt.
- **May a recipe leave a limit open, as with a `rundown.min` or an `angle.min` of 0?** Here it may not,
  since a cross-threaded or too stiff joint could then look sound. The server won't start with a recipe
  that its wrench can't judge by, and README.md has the limits.
- **What should become of a part that an earlier version began with such a recipe?** Here it keeps
  that recipe, with no warning. Under an `angle.min` of 0 a too stiff joint passes, and under some
  recipes no joint can. Refusing its trigger would be safer, but the part could never be finished.
- **May a part that was begun with the wrong recipe be corrected?** Here it may not, even before its
  first bolt. So one mistaken SELECT ties that serial number to the wrong limits for good.
- **Should the shape of the curve after the seat count?** Here only its ends, its peak and a fall do.
  A water pump's bolt that gets to 23 Nm in 5 degrees and then yields for 55 more would be good. This
  server makes no such joint, but a real wrench could meet one.
- **Who may connect?** The spec has no sign-in, so a station's name is taken on trust. Anyone who can
  connect may loosen a bolt or release a part under another station's name.

## Rules that must always hold
1. Tightening the same bolt twice never counts as two bolts.
2. Reaching the target torque at the wrong angle is a failure.
3. A cross-threaded, stripped or already tight joint is never called good.
4. Bolts are tightened in the recipe's pattern, and none is skipped.
5. A part is released only when every bolt's latest result is good.
6. Loosening a bolt withdraws its result.
7. A verdict that a station was given stays on record with its curve, whatever happens afterwards.
8. A part's history tells all that was done to it, and nothing else.
9. A part keeps its recipe, and a result goes only by a loosening of its bolt.
10. Under any recipe that the server accepts, a sound joint passes and each fault gets its own verdict.

## Other rules
- A part is judged by its recipe as it stood when the part was begun, even one that the server would
  now refuse. The recipes file is read at startup, and the server doesn't start if it's invalid.
- Serial numbers, names and commands are case-sensitive.
- Several stations may work on one part. None of them holds it.
- STATION and a refused SELECT leave the station with no part. Any SELECT, and a refused POSITION,
  leave its tool on no bolt. A new connection has no name, part or position.
- A released part can't be selected, but can still be inspected.
- Loosening stands for taking the bolt out and mending the joint, so the next attempt meets a new
  one. There's no limit on attempts.
- A listing is as slow as the disk while a change is being saved, and gets `ERR storage` if that wait
  is cut short.
- A refused command isn't in the part's history.
- The wrench gives up on a bolt that isn't snug after `rundown.max + angle.max` degrees, or isn't at
  the target after a further `angle.max`.
- A line may have 256 bytes, and a connection may be idle for an hour.
- Records are never removed.
