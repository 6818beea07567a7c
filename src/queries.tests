import ./events { Stamp }
import ./samples

test "a listing has a thousand lines at most, and says when there are more" {
  var state = State()
  (recipes, stamp) = (samples.all_recipes(), Stamp { station: "s1", at: Moment.epoch() })
  for number in 1000..=2000 {
    _ = state.open_part("P{number}", "water-pump", recipes, stamp)
  }

  first_page = parts(state, none).lines()
  expect (first_page[0], first_page.size) == ("OK lines=1000 more=yes", 1001)
  expect first_page[1000].starts_with("part=P1999 ")
  expect parts(state, "P1000").starts_with("OK lines=1000 more=no\n")
  expect parts(state, "P1999").starts_with("OK lines=1 more=no\npart=P2000 ")
}
