import ./samples { curve_through, even_curve, water_pump }

fn verdict(curve: Curve) -> Verdict { judge(water_pump(), curve).verdict }

test "the seat is found where the torque began to rise, and not where it became snug" {
  (seat, angle) = (each(720, 1000, 1440), each(40, 61, 80))
  expect judge(water_pump(), even_curve(seat, angle))
    == Judgement { verdict: :good, torque: 25, peak: 25, seating: Seating { at: seat, angle } }
}

test "the target torque at the wrong angle is a failure" {
  expect verdict(even_curve(angle: 1)) == :angle_low
  expect verdict(even_curve(angle: 39)) == :angle_low
  expect verdict(even_curve(angle: 81)) == :angle_high
  expect verdict(even_curve(seat: 719)) == :cross_threaded
  expect verdict(even_curve(seat: 1441)) == :not_seated
}

test "a stiff joint isn't credited with degrees in which it still turned freely" {
  // The slope up to snug is so gentle that it leads back to degree 992, which would pass.
  curve = curve_through([(1, 1), (999, 1), (1000, 2), (1030, 6), (1035, 25)])
  expect judge(water_pump(), curve) == Judgement {
    verdict: :angle_low,
    torque: 25,
    peak: 25,
    seating: Seating { at: 999, angle: 36 },
  }
}

test "a bolt that yields passes, since only the ends, the peak and a fall count after the seat" {
  expect verdict(curve_through([(1, 1), (1000, 1), (1005, 23), (1060, 25)])) == :good
}

test "the torque window includes its ends" {
  expect verdict(even_curve(torque: 22.99)) == :torque_low
  expect verdict(even_curve(torque: 23)) == :good
  expect verdict(even_curve(torque: 27)) == :good
  expect verdict(even_curve(torque: 27.01)) == :torque_high
}

test "a torque that went too high fails, even if it ends in the window" {
  expect verdict(curve_through([(1000, 1), (1055, 28), (1060, 25)])) == :torque_high
}

test "a bolt that's snug at once was already tight" {
  expect verdict(curve_through([(6, 25)])) == :already_tight
  expect verdict([25]) == :already_tight
}

test "a bolt that's snug in 14 degrees was already tight, and in 15 it wasn't" {
  expect verdict(curve_through([(14, 6), (60, 25)])) == :already_tight
  expect verdict(curve_through([(15, 6), (60, 25)])) == :cross_threaded
}

test "a bolt that binds is cross-threaded, even if it comes free and then tightens well" {
  expect verdict(curve_through([(200, 1), (600, 25)])) == :cross_threaded
  expect verdict(curve_through([(800, 1), (850, 4), (900, 1), (1000, 1), (1060, 25)]))
    == :cross_threaded
  expect verdict(List.filled(1000, Torque(3)) + [25]) == :cross_threaded
}

test "a bolt whose torque falls away is stripped, even if it then reaches the target" {
  expect verdict(curve_through([(1000, 1), (1040, 17), (1050, 12)])) == :stripped
  expect verdict(curve_through([(1000, 1), (1030, 15), (1035, 11.99), (1060, 25)])) == :stripped
  expect verdict(curve_through([(1000, 1), (1030, 15), (1035, 12), (1060, 25)])) == :good
}

test "a bolt that never takes load hasn't seated" {
  expect judge(water_pump(), curve_through([(1500, 1)]))
    == Judgement { verdict: :not_seated, torque: 1, peak: 1, seating: none }
  expect verdict([0]) == :not_seated
}

test "any curve can be judged" (corners: List<(u8, u8)>) {
  var at = 0, points = List<(Int, Torque)>()
  for (degrees, tenths) in corners {
    at += 1 + Int(degrees)
    points.push((at, units.NewtonMeters.units(10 * Int(tenths))))
  }

  curve = curve_through(points)
  expect judge(water_pump(), curve).peak == curve.max()
}
