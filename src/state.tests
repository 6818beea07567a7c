import ./samples

fn stamp() -> Stamp { Stamp { station: "s1", at: Moment.epoch() } }

const sound_joints = Supply { seed: 1, script: [:sound] }

// Returns the rule that an edit breaks, or "". It starts with P1 released, and one good bolt on P2.
fn broken_rule(make_edit: fn(edit State) fails Refusal) -> Text {
  var before = State {}
  for serial in ["P1", "P2"] {
    _ = before.open_part(serial, "water-pump", samples.all_recipes(), stamp())
  }

  for bolt in [1, 3, 2, 4] { _ = before.tighten("P1", bolt, sound_joints, stamp()) }
  before.release("P1", stamp())
  _ = before.tighten("P2", 1, sound_joints, stamp())

  var after = copy before, tx = saved_state.fake_tx("", Moment.epoch())
  make_edit(edit after)
  saved_state.run_rules(before, after, edit tx)
  if tx.broken_rule is some(rule) { "{rule}" } else { "" }
}

test "the rules allow ordinary work" {
  expect broken_rule(state => { _ = state.tighten("P2", 3, sound_joints, stamp()) }) == ""
  expect broken_rule(state => { _ = state.loosen("P2", 1, stamp()) }) == ""
}

test "the history can't be rewritten or bypassed" {
  expect broken_rule(state => state.history.remove(("P2", 2))).contains("never changed")
  expect broken_rule(state => state.parts.put("P2", Part(samples.water_pump())))
    .contains("in its history")
}

test "a released part can't be begun again" {
  expect broken_rule(state => state.save("P1", Part(samples.water_pump()), stamp(), :begun))
    .contains("a released part")
}

test "a curve can't be replaced, and a result can't be saved without one" {
  expect broken_rule(state => state.curves.put(("P2", 1, 1), samples.even_curve()))
    .contains("never changed")
  expect broken_rule(state => {
    var part = state.part("P2")
    _ = part.record(3, samples.even_curve())
    state.curves.insert(("P2", 3, 1), samples.even_curve(angle: 100))
    state.save("P2", part, stamp(), :begun)
  }).contains("its latest curve")
}
