import ./events { Stamp }
import ./joints { Supply }
import ./samples { as_pump }

test "a listing has a thousand lines at most, and says when there are more" {
  var state = State()
  (recipes, stamp) = (samples.all_recipes(), Stamp { station: "s1", at: Moment.epoch() })
  for number in 1000..=2000 {
    _ = state.open_part("P{number}", "water-pump", recipes, stamp)
  }

  first_page = parts(state, none).lines()
  expect (first_page[0], first_page.size) == ("OK lines=1000 more=yes", 1001)
  expect first_page[1000].starts_with("part=P1999 ")
  expect parts(state, "P1000").starts_with("OK lines=1000 more=no\n")
  expect parts(state, "P1999").starts_with("OK lines=1 more=no\npart=P2000 ")
}

test "a long history is read a page at a time, with no event lost or repeated" {
  var state = State()
  (recipes, stamp) = (samples.all_recipes(), Stamp { station: "s1", at: Moment.epoch() })
  for serial in ["P1", "P10"] { _ = state.open_part(serial, "water-pump", recipes, stamp) }
  for _ in 0..500 {
    _ = state.tighten(as_pump("P1"), 1, Supply { seed: 1, script: [:already_tight] }, stamp)
    _ = state.loosen(as_pump("P1"), 1, stamp)
  }

  first_page = history(state, "P1", 0).lines()
  expect (first_page[0], first_page.size) == ("OK lines=1000 more=yes", 1001)
  for number in 1..=1000 { expect first_page[number].starts_with("event={number} ") }
  expect history(state, "P1", 1).starts_with("OK lines=1000 more=no\n")
  expect history(state, "P1", 1000).starts_with("OK lines=1 more=no\nevent=1001 ")
}

test "holds are read a page at a time, and parts that aren't held take no place on one" {
  var state = State()
  (recipes, stamp) = (samples.all_recipes(), Stamp { station: "s1", at: Moment.epoch() })
  for number in reverse 1000..=2000 {
    for serial in ["P{number}", "P{number}x"] {
      _ = state.open_part(serial, "water-pump", recipes, stamp)
      state.hold(serial, "audit", stamp)
    }

    if number % 2 == 0 {
      state.resume("P{number}x", "passed", none, stamp)
    } else {
      state.scrap("P{number}x", "cracked", stamp)
    }
  }

  first_page = holds(state, none).lines()
  expect (first_page[0], first_page.size) == ("OK lines=1000 more=yes", 1001)
  for index in 0..1000 {
    expect first_page[index + 1].starts_with("part=P{1000 + index} ")
  }

  expect holds(state, "P1000").starts_with("OK lines=1000 more=no\n")
  expect holds(state, "P1999a").starts_with("OK lines=1 more=no\npart=P2000 ")
}
