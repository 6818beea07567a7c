import ./recipes { AngleWindow }
import ./samples { as_pump }

fn stamp() -> Stamp { Stamp { station: "s1", at: Moment.epoch() } }

test "a part keeps a recipe that the server would now refuse, until it's reassigned" {
  pump = samples.water_pump()
  open_ended = Recipe { ..pump, angle: AngleWindow { min: 0, max: 80 } }
  var state = State()
  _ = state.open_part("P1", "water-pump", [open_ended], stamp())
  expect state.open_part("P1", "water-pump", [pump], stamp()).recipe == open_ended

  expect state.reassign(as_pump("P1"), "water-pump", [pump], stamp()).recipe == pump
  expect state.history.get(("P1", 2))?.action == Action.reassigned("water-pump", open_ended)
}
