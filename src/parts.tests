import ./samples { even_curve, water_pump, wheel_hub }

fn part_with_good(bolts: [Int]) -> Part {
  var part = Part(water_pump())
  for bolt in bolts { expect part.record(bolt, even_curve()).verdict == :good }
  part
}

test "bolts are tightened in the pattern's order" {
  expect part_with_good([]).next_bolt() == 1
  expect part_with_good([1]).next_bolt() == 3
  expect part_with_good([1, 3, 2, 4]).next_bolt() is none

  var part = part_with_good([1])
  expect part.record(each(2, 4), even_curve()) fails :out_of_order
  expect part.record(each(-1, 0, 5), even_curve()) fails :unknown_bolt
}

test "tightening a bolt again doesn't count" {
  var part = part_with_good([1, 3])
  expect part.record(each(1, 3), even_curve()) fails :already_done
  expect (part.good_count(), part.next_bolt()) == (2, some(2))
}

test "a bad bolt holds up the pattern, and another pull can't make it good" {
  var part = part_with_good([1])
  expect part.record(3, even_curve(angle: 20)).verdict == :angle_low
  expect part.record(3, even_curve()) fails :loosen_first
  expect part.record(2, even_curve()) fails :out_of_order
  expect (part.good_count(), part.next_bolt()) == (1, some(3))
}

test "loosening a bolt withdraws its result, and it's next again" {
  var part = part_with_good([1, 3, 2, 4])
  part.loosen(2)
  part.loosen(3)
  expect (part.good_count(), part.next_bolt()) == (2, some(3))
  expect part.loosen(3) fails :not_tightened
  expect part.loosen(each(0, 5)) fails :unknown_bolt
  expect part.release() fails :incomplete
}

test "only a bolt's latest result counts toward a release" {
  var part = part_with_good([1, 3, 2, 4])
  part.loosen(1)
  _ = part.record(1, even_curve(angle: 100))
  expect part.release() fails :incomplete

  part.loosen(1)
  _ = part.record(1, even_curve())
  part.release()
  expect part.is_released
}

test "a released part can't be worked on" {
  var part = part_with_good([1, 3, 2, 4])
  part.release()
  expect part.loosen(1) fails :released
  expect part.record(1, even_curve()) fails :released
  expect part.release() fails :released
  expect part.reassign(wheel_hub()) fails :released
  expect part.hold(:stated("late")) fails :released
  expect part.resume(none) fails :released
  expect part.scrap("late") fails :released
}

test "a part takes another recipe only while no bolt has a result, good or bad" {
  var part = part_with_good([1])
  expect part.record(3, even_curve(angle: 20)).verdict == :angle_low
  for bolt in each([1, 3], [3, 1]) {
    expect part.reassign(wheel_hub()) fails :loosen_first
    part.loosen(bolt)
  }

  part.reassign(wheel_hub())
  expect (part.recipe, part.results.size, part.next_bolt()) == (wheel_hub(), 5, some(1))
}

fn expect_no_work(edit part: Part, refusal: Refusal) {
  before = copy part
  expect part.record(1, even_curve()) fails refusal
  expect part.loosen(1) fails refusal
  expect part.release() fails refusal
  expect part.reassign(wheel_hub()) fails refusal
  expect part.hold(:stated("audit")) fails refusal
  expect part == before
}

test "a held part can't be worked on, and is as it was once it's resumed" {
  good_bolts = [1, 3, 2, 4].first_items(each(0, 2, 4))
  var part = part_with_good(good_bolts)
  part.hold(:stated("audit"))
  expect_no_work(edit part, :held)

  _ = part.resume(none)
  expect part == part_with_good(good_bolts)
}

test "only a held part is resumed or scrapped, and scrapping is for good" {
  var part = part_with_good([1, 3, 2, 4].first_items(each(0, 2, 4)))
  expect part.resume(none) fails :not_held
  expect part.scrap("cracked") fails :not_held

  part.hold(:max_failures)
  part.scrap("cracked")
  expect_no_work(edit part, :scrapped)
  expect part.resume(none) fails :scrapped
  expect part.scrap("again") fails :scrapped
}
