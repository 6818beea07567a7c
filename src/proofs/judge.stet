// The lemmas behind `straight_curve_is_judged_truly`.
part of judge

proof fn finds_straight_seat(
  approach: [Torque],
  snug: Torque,
  max_drag: Torque,
  seat: Int,
  rise: Int,
) {
  require 0 <= seat < approach.size <= 1 << 48, rise > 0, seat * rise >= max_drag.units
  require every degree in 0..approach.size {
    approach[degree].units == approach[0].units + rise * max(degree - seat, 0)
  }

  require snug.units == approach[0].units + rise * (approach.size - seat)
  require approach[0] <= max_drag < snug

  claim find_seat(approach, snug, max_drag) == seat

  prove every degree in 0..approach.size {
    approach[degree] >= approach[0] and (approach[degree] == approach[0]) == (degree <= seat)
  }

  if approach.find_last_where(sample => sample <= max_drag) is some(last) {
    prove (last - seat) * rise <= seat * rise

    // So more than half of the run down is steady, and the usual drag is the true one.
    prove seat <= last <= 2 * seat
    median_of_steady_start(approach[..last + 1], seat + 1)

    spec above_drag = (approach[last] - approach[0]).units
    spec to_snug = (snug - approach[last]).units
    prove to_snug == (approach.size - last) * rise
    prove above_drag * (approach.size - last) == (last - seat) * to_snug
    prove above_drag.mul_div(approach.size - last, to_snug, :half_even) == some(last - seat)
  }
}

// If more than half of the samples are the first, and none is lower, then that's the median.
proof fn median_of_steady_start(samples: [Torque], steady: Int) {
  require 0 < steady <= samples.size <= 1 << 48, samples.size < 2 * steady
  require every index in 0..samples.size {
    samples[index] >= samples[0] and (index >= steady or samples[index] == samples[0])
  }

  claim median(samples) == samples[0]

  spec middle = median(samples)
  if middle > samples[0] { prove samples.count(sample => sample < middle) >= steady }
}
