// Judges a bolt from its curve and its recipe alone. It isn't told what the joint was.
part proofs/judge

import ./recipes { Recipe, windup_degrees }
import ./units { Torque }
import ./verdicts { Verdict }

// The torque at each whole degree, from where the wrench started to where it stopped.
pub type Curve = List<Torque> where not it.is_empty()

pub data Seating {
  at: Int,     // The degrees that the bolt turned before it seated.
  angle: Int,  // The degrees that it turned afterwards.
}

pub data Judgement { verdict: Verdict, torque: Torque, peak: Torque, seating: Seating? }

pub fn judge(recipe: Recipe, curve: Curve) -> Judgement {
  // A good bolt's figures are inside the recipe's windows, so the right torque at the wrong angle
  // is a failure.
  claim if result.verdict is :good { result.meets(recipe) }

  // Those figures are the curve's own.
  claim result.torque == curve[curve.size - 1]
  claim curve.has(result.peak) and every torque in curve { torque <= result.peak }
  claim if result.seating is some(seating) { seating.at + seating.angle == curve.size - 1 }

  // The verdict is the first that fits, so a bolt with no fault passes, and a fault gets its name.
  claim result.verdict == first_verdict(recipe, curve, result.seating)
  claim (result.seating is none) == (is_snug_at_once(recipe, curve) or is_never_snug(recipe, curve))

  // Wherever the seat is found, a bolt isn't good if it was tight at the start, bound on its way
  // down, or was under load for longer than the recipe allows.
  claim if result.verdict is :good { curve[0] < recipe.snug_torque }
  claim if result.verdict is :good {
    every degree in 0..curve.size {
      if degree < recipe.rundown.min or degree < curve.size - 1 - recipe.angle.max {
        curve[degree] <= recipe.max_drag
      }
    }
  }

  // It can't have seated while it still turned freely, so it isn't good if it did that within
  // `angle.min` degrees of its end.
  claim every degree in 0..curve.size {
    if result.seating is some(seating) and turns_freely(recipe, curve, degree) {
      degree <= seating.at
    }
  }

  claim if result.verdict is :good {
    every degree in 0..curve.size {
      if turns_freely(recipe, curve, degree) { degree + recipe.angle.min <= curve.size - 1 }
    }
  }

  // Nor is it good if it ever lost more than a fifth of its torque once it was snug.
  claim if result.verdict is :good {
    every earlier in 0..curve.size {
      every later in earlier..curve.size {
        if curve[earlier] >= recipe.snug_torque { curve[later] * 5 >= curve[earlier] * 4 }
      }
    }
  }

  end = curve.size - 1
  torque = curve[end]
  peak = curve.max() else panic("a curve isn't empty")
  snug_at = curve.find_where(sample => sample >= recipe.snug_torque)
    else return Judgement { verdict: :not_seated, torque, peak, seating: none }
  if snug_at < windup_degrees {
    return Judgement { verdict: :already_tight, torque, peak, seating: none }
  }

  seat = find_seat(curve[..snug_at], curve[snug_at], recipe.max_drag)
  angle = end - seat
  verdict: Verdict = if seat > recipe.rundown.max {
    :not_seated
  } else if seat < recipe.rundown.min or curve[..seat].any(sample => sample > recipe.max_drag) {
    :cross_threaded
  } else if gives_way(curve, snug_at) {
    :stripped
  } else if torque < recipe.torque.min {
    :torque_low
  } else if angle < recipe.angle.min {
    :angle_low
  } else if angle > recipe.angle.max {
    :angle_high
  } else if peak > recipe.torque.max {
    :torque_high
  } else {
    :good
  }

  Judgement { verdict, torque, peak, seating: Seating { at: seat, angle } }
}

// If a bolt runs down with a steady drag and then tightens in a straight line, its seat is found to
// the degree. So it's good exactly when its true figures are in the recipe's windows. `rise` is in
// hundredths of a newton meter for each degree.
pub proof fn straight_curve_is_judged_truly(recipe: Recipe, curve: Curve, seat: Int, rise: Int) {
  require 15 <= seat < curve.size, rise > 0
  require every degree in 0..curve.size {
    curve[degree].units == curve[0].units + rise * max(degree - seat, 0)
  }

  require curve[0] <= recipe.max_drag, curve[curve.size - 1] >= recipe.snug_torque

  // It runs down for at least as long as it would take to rise by `max_drag`.
  require seat * rise >= recipe.max_drag.units

  spec angle = curve.size - 1 - seat

  claim judge(recipe, curve).seating is some(found) and found.at == seat and found.angle == angle
  claim (judge(recipe, curve).verdict is :good)
    == (recipe.rundown.min <= seat <= recipe.rundown.max
      and recipe.angle.min <= angle <= recipe.angle.max
      and recipe.torque.min <= curve[curve.size - 1] <= recipe.torque.max)

  prove every later in 0..curve.size {
    every earlier in 0..later + 1 { curve[earlier] <= curve[later] }
  }

  if curve.find_where(torque => torque >= recipe.snug_torque) is some(snug_at) {
    prove seat < snug_at
    finds_straight_seat(curve[..snug_at], curve[snug_at], recipe.max_drag, seat, rise)
  }
}

// README.md's table of verdicts. It shares no helper or constant with `judge`.
spec fn first_verdict(recipe: Recipe, curve: [Torque], seating: Seating?) -> Verdict {
  if is_snug_at_once(recipe, curve) { return :already_tight }
  Seating { at, angle } = seating else return :not_seated
  if at > recipe.rundown.max { return :not_seated }
  if at < recipe.rundown.min or binds_before(recipe, curve, at) { return :cross_threaded }
  if falls_away(recipe, curve) { return :stripped }
  if curve.last() is some(last) and last < recipe.torque.min { return :torque_low }
  if angle < recipe.angle.min { return :angle_low }
  if angle > recipe.angle.max { return :angle_high }
  if curve.any(torque => torque > recipe.torque.max) { return :torque_high }
  :good
}

spec fn is_snug_at_once(recipe: Recipe, curve: [Torque]) -> Bool {
  any degree in 0..curve.size { degree < 15 and curve[degree] >= recipe.snug_torque }
}

spec fn is_never_snug(recipe: Recipe, curve: [Torque]) -> Bool {
  every torque in curve { torque < recipe.snug_torque }
}

spec fn binds_before(recipe: Recipe, curve: [Torque], seat: Int) -> Bool {
  any degree in 0..curve.size { degree < seat and curve[degree] > recipe.max_drag }
}

spec fn falls_away(recipe: Recipe, curve: [Torque]) -> Bool {
  any earlier in 0..curve.size {
    any later in earlier..curve.size {
      curve[earlier] >= recipe.snug_torque and curve[later] * 5 < curve[earlier] * 4
    }
  }
}

// Whether this degree is in the bolt's run down, with no more than the median torque of that run.
// The run ends with the last reading that's within `max_drag` before the bolt is snug.
spec fn turns_freely(recipe: Recipe, curve: [Torque], degree: Int) -> Bool {
  snug_at = curve.find_where(torque => torque >= recipe.snug_torque) else return false
  last = curve[..snug_at].find_last_where(torque => torque <= recipe.max_drag) else return false
  0 <= degree <= last and curve[..last + 1].count(torque => torque < curve[degree]) * 2 <= last
}

// Whether the figures are inside all of the recipe's windows.
pub fn Judgement.meets(self, recipe: Recipe) -> Bool {
  seating = @seating else return false
  recipe.rundown.min <= seating.at <= recipe.rundown.max
    and recipe.angle.min <= seating.angle <= recipe.angle.max
    and recipe.torque.min <= @torque <= @peak <= recipe.torque.max
}

// Returns the angle at which the bolt's head met the part. `approach` is the curve before the first
// snug sample.
//
// A bolt has already seated by the time its torque stands out from the drag. So this takes the
// slope on which the torque rose to snug, and follows it back down to the usual drag. It goes no
// further than the curve does, since a seat that's too early would let a stiff joint pass.
fn find_seat(approach: [Torque], snug: Torque, max_drag: Torque) -> Size {
  require snug > max_drag
  claim result <= approach.size

  last_free = approach.find_last_where(sample => sample <= max_drag) else return 0
  run_down = approach[..last_free + 1]
  usual_drag = median(run_down)
  above_drag = approach[last_free] - usual_drag
  if above_drag <= 0 { return last_free }

  rise = snug - approach[last_free]
  degrees_back = above_drag.units.mul_div(approach.size - last_free, rise.units, :half_even)
    else panic("a torque times an angle fits in an Int")
  last_unloaded = run_down.find_last_where(sample => sample <= usual_drag)
    else panic("the median is one of the samples")
  max(last_free - degrees_back, last_unloaded)
}

// Of an even number of samples, this is the lower of the middle two.
fn median(samples: [Torque]) -> Torque {
  require not samples.is_empty()
  claim samples.has(result)
  claim every torque in samples {
    (torque <= result) == (samples.count(sample => sample < torque) * 2 < samples.size)
  }

  samples.sorted()[(samples.size - 1) / 2]
}

// Whether a joint that has carried `peak` has let go. Friction alone makes smaller dips.
pub fn has_let_go(torque: Torque, peak: Torque) -> Bool { torque * 5 < peak * 4 }

// Whether the joint lets go anywhere from `start` on.
fn gives_way(curve: [Torque], start: Size) -> Bool {
  claim result == any earlier in start..curve.size {
    any later in earlier..curve.size { curve[later] * 5 < curve[earlier] * 4 }
  }

  var peak: Torque = 0
  for degree in start..curve.size {
    invariant every earlier in start..degree { curve[earlier] <= peak }
    invariant peak == 0 or any earlier in start..degree { curve[earlier] == peak }

    torque = curve[degree]
    peak = max(peak, torque)
    if has_let_go(torque, peak) { return true }
  }

  false
}
