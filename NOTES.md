# Notes

## Open questions
- **May a bolt be tightened again without being loosened?** The spec doesn't say. Here it may not:
  the trigger is refused, whether the bolt's result is good or bad, and that result stands.
- **Does loosening a bolt spoil the ones after it in the pattern?** The spec withdraws only its own
  result, so the others stay good, and the loosened bolt is done again before any later one.
- **May a released part be reworked?** Here a release is final. Otherwise a part could stand released
  with a loose bolt.
- **Who may connect?** The spec has no sign-in, so a station's name is taken on trust.

## Rules that must always hold
1. Tightening the same bolt twice never counts as two bolts.
2. Reaching the target torque at the wrong angle is a failure.
3. A cross-threaded, stripped or already tight joint is never called good.
4. Bolts are tightened in the recipe's pattern, and none is skipped.
5. A part is released only when every bolt's latest result is good.
6. Loosening a bolt withdraws its result.
7. A verdict that a station was given stays on record with its curve, whatever happens afterwards.
