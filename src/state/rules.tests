// The rules allow the server's changes, and refuse those that a bug could make.
import ../samples { as_pump }

fn inspector() -> Stamp { Stamp { station: "q", at: Moment.epoch() } }

const sound_joints = Supply { seed: 1, script: [:sound] }

fn add_pump(edit state: State, serial: Name, good_bolts: [Int]) {
  _ = state.open_part(serial, "water-pump", samples.all_recipes(), stamp())
  for bolt in good_bolts {
    _ = state.tighten(as_pump(serial), bolt, sound_joints, stamp())
  }
}

// Each part's serial number says what state it's in.
fn sample_records() -> State {
  var state = State()
  add_pump(edit state, "BEGUN", [])
  add_pump(edit state, "ONE_GOOD", [1])

  // Bolt 3 comes between the two good ones in the pattern.
  add_pump(edit state, "GAP_AT_3", [1, 3, 2])
  _ = state.loosen(as_pump("GAP_AT_3"), 3, stamp())

  add_pump(edit state, "RELEASED", [1, 3, 2, 4])
  state.release(as_pump("RELEASED"), stamp())

  add_pump(edit state, "HELD", [1, 3, 2, 4])
  state.hold("HELD", "audit", stamp())

  add_pump(edit state, "TWO_HOLDS", [])
  state.hold("TWO_HOLDS", "audit", stamp())
  state.hold("TWO_HOLDS", "cracked", inspector())

  add_pump(edit state, "SCRAPPED", [1, 3, 2, 4])
  state.hold("SCRAPPED", "audit", stamp())
  state.scrap("SCRAPPED", "cracked", stamp())

  // This one is a clamp, so another failure of its bolt 1 calls for a hold.
  clamp = Selection { serial: "FAILED_ONCE", recipe: "clamp" }
  _ = state.open_part(clamp.serial, clamp.recipe, [samples.clamp()], stamp())
  _ = state.tighten(clamp, 1, Supply { seed: 1, script: [:hard] }, stamp())
  _ = state.loosen(clamp, 1, stamp())
  state
}

// Returns the first rule that an edit of the sample records breaks, or "".
fn broken_rule(make_edit: fn(edit State) fails Refusal) -> Text {
  before = sample_records()
  var after = copy before, tx = saved_state.fake_tx("", Moment.epoch())
  make_edit(edit after)
  saved_state.run_rules(before, after, edit tx)
  if tx.broken_rule is some(rule) { "{rule}" } else { "" }
}

// What's recorded of a water pump's bolt that was tightened along this curve.
fn pull(bolt: Int, attempt: Int = 1, curve: Curve = samples.even_curve()) -> Tightening {
  Tightening { bolt, attempt, stage: :final, judgement: judge.judge(samples.water_pump(), curve) }
}

// ONE_GOOD after its next bolt has been tightened along an even curve.
fn with_third_bolt(state: State) -> Part {
  var part = state.part("ONE_GOOD")
  _ = part.record(3, samples.even_curve())
  part
}

test "the rules allow ordinary work" {
  expect broken_rule(state => {
    _ = state.tighten(as_pump("ONE_GOOD"), 3, sound_joints, stamp())
  }) == ""

  expect broken_rule(state => { _ = state.loosen(as_pump("ONE_GOOD"), 1, stamp()) }) == ""
  expect broken_rule(state => {
    _ = state.retighten(as_pump("ONE_GOOD"), 1, sound_joints, stamp())
  }) == ""

  expect broken_rule(state => {
    _ = state.reassign(as_pump("BEGUN"), "wheel-hub", samples.all_recipes(), stamp())
  }) == ""

  expect broken_rule(state => state.hold("ONE_GOOD", "audit", stamp())) == ""
  expect broken_rule(state => state.resume("HELD", "passed", none, inspector())) == ""
  expect broken_rule(state => state.scrap("HELD", "cracked", stamp())) == ""
}

// What's final.

test "the history can't be rewritten or bypassed" {
  expect broken_rule(state => state.history.remove(("ONE_GOOD", 2))).contains("never changed")
  expect broken_rule(state => state.parts.put("ONE_GOOD", Part(samples.water_pump())))
    .contains("in its history")
}

test "a curve can't be replaced, and a result can't be saved without one" {
  expect broken_rule(state => state.curves.put(("ONE_GOOD", 1, 1), samples.even_curve()))
    .contains("never changed")
  expect broken_rule(state => {
    state.curves.insert(("ONE_GOOD", 3, 1), samples.even_curve(angle: 100))
    state.save("ONE_GOOD", with_third_bolt(state), stamp(), :tightened(pull(3)))
  }).contains("its latest curve")

  expect broken_rule(
    state => state.save("ONE_GOOD", with_third_bolt(state), stamp(), :tightened(pull(3)))
  ).contains("its latest curve")
}

test "a released part can't be begun again" {
  expect broken_rule(state => state.save("RELEASED", Part(samples.water_pump()), stamp(), :begun))
    .contains("a released part")
}

test "a scrapped part can't be worked on, even if it's scrapped again in the same change" {
  expect broken_rule(state => {
    var part = Part(samples.water_pump())
    for bolt in [1, 3, 2] { _ = part.record(bolt, state.curve("SCRAPPED", bolt, 1)) }
    part.hold(:stated("audit"))
    part.scrap("cracked")
    state.save("SCRAPPED", part, stamp(), :loosened(4))
  }).contains("a scrapped part")
}

// A part's recipe.

test "a part can't be removed, or be given other limits without a reassignment" {
  expect broken_rule(state => state.parts.remove("ONE_GOOD")).contains("never removed")
  lenient = Recipe { ..samples.water_pump(), max_drag: 3 }
  expect broken_rule(state => state.save("ONE_GOOD", Part(lenient), stamp(), :loosened(1)))
    .contains("keeps its recipe")
}

test "a reassignment can't hide the old limits or the new name, or be made up" {
  (pump, hub) = (samples.water_pump(), samples.wheel_hub())
  lie = each(
    Action.begun,
    :reassigned("oil-pan", pump),
    :reassigned("wheel-hub", hub),
    :reassigned("wheel-hub", Recipe { ..pump, max_drag: 3 }),
  )
  expect broken_rule(state => state.save("BEGUN", Part(hub), stamp(), lie))
    .contains("keeps its recipe")
  expect broken_rule(
    state => state.save("BEGUN", Part(pump), stamp(), :reassigned(pump.name, pump))
  ).contains("tells just what was done")
}

test "a reassignment can neither drop a result nor carry it over" {
  lenient = Recipe { ..samples.water_pump(), max_drag: 3 }
  action = Action.reassigned("water-pump", samples.water_pump())
  expect broken_rule(state => state.save("ONE_GOOD", Part(lenient), stamp(), action))
    .contains("only by a loosening")

  expect broken_rule(state => {
    var part = Part(lenient)
    _ = part.record(1, state.curve("ONE_GOOD", 1, 1))
    expect part.results == state.part("ONE_GOOD").results
    state.save("ONE_GOOD", part, stamp(), action)
  }).contains("no result outlasts")
}

// A part's history.

test "a result can't go without a loosening of its own bolt" {
  expect broken_rule(state => {
    var part = state.part("ONE_GOOD")
    part.loosen(1)
    state.save(
      "ONE_GOOD",
      part,
      stamp(),
      each(Action.begun, :loosened(0), :loosened(2), :loosened(5)),
    )
  }).contains("only by a loosening")

  // Nor can another take its place.
  expect broken_rule(state => {
    var part = Part(samples.water_pump())
    _ = part.record(1, samples.even_curve())
    state.curves.insert(("ONE_GOOD", 1, 2), samples.even_curve())
    state.save("ONE_GOOD", part, stamp(), :tightened(pull(1, attempt: 2)))
  }).contains("only by a loosening")
}

// Saves a second attempt at a bolt with this event. The bolts in `left_loose` lose their results.
fn do_over_as(action: Action, bolt: Int, left_loose: [Int] = []) -> Text {
  broken_rule(state => {
    var part = state.part("GAP_AT_3")
    part.loosen(bolt)
    _ = part.record(bolt, samples.even_curve())
    for loose in left_loose { part.loosen(loose) }
    state.curves.insert(("GAP_AT_3", bolt, 2), samples.even_curve())
    state.save("GAP_AT_3", part, stamp(), action)
  })
}

test "a retightening can't leave its bolt loose, or take another's result" {
  expect do_over_as(:retightened(pull(1, 2)), 1) == ""
  expect do_over_as(:retightened(pull(1, 2)), 1, left_loose: [1])
    .contains("tells just what was done")
  expect do_over_as(:retightened(pull(1, 2)), 1, left_loose: [2]).contains("only by a loosening")
  expect do_over_as(:retightened(pull(2, 2)), 1).contains("only by a loosening")
}

// Returns the rule that's broken if ONE_GOOD's next bolt is tightened, and saved with this event.
fn tighten_as(action: Action, attempt: Int = 1) -> Text {
  broken_rule(state => {
    state.curves.insert(("ONE_GOOD", 3, attempt), samples.even_curve())
    state.save("ONE_GOOD", with_third_bolt(state), stamp(), action)
  })
}

test "a tightening can't be recorded as anything else" {
  expect tighten_as(:tightened(pull(3))) == ""
  other_verdict = Action.tightened(pull(3, curve: samples.even_curve(angle: 100)))
  lie = each(
    Action.begun,
    :released,
    :loosened(3),
    :tightened(pull(2)),
    :retightened(pull(3, 1)),
    other_verdict,
  )
  expect tighten_as(lie).contains("tells just what was done")
  expect tighten_as(:tightened(pull(3, attempt: 2)), attempt: 2).contains("its latest curve")
}

test "an event can't leave out a part of what was done" {
  expect broken_rule(state => {
    var part = with_third_bolt(state)
    _ = part.record(2, samples.even_curve())
    state.curves.insert(("ONE_GOOD", 3, 1), samples.even_curve())
    state.save("ONE_GOOD", part, stamp(), :tightened(pull(3)))
  }).contains("tells just what was done")

  expect broken_rule(
    state => state.save("NEW", state.part(each("RELEASED", "ONE_GOOD")), stamp(), :begun)
  ).contains("tells just what was done")
}

test "an event or a curve can't be made up" {
  expect broken_rule(state => {
    action = each(Action.begun, :released, :loosened(1), :loosened(3), :tightened(pull(3)))
    state.save("ONE_GOOD", state.part("ONE_GOOD"), stamp(), action)
  }).contains("tells just what was done")

  expect broken_rule(state => state.curves.insert(("ONE_GOOD", 1, 2), samples.even_curve()))
    .contains("each curve has its tightening")
}

test "a part's events can't skip a number" {
  expect broken_rule(state => {
    state.parts.put("NEW", Part(samples.water_pump()))
    state.history.insert(("NEW", 2), Event { stamp: stamp(), action: :begun })
  }).contains("its part's next")
}

// A bolt's new result.

test "a bolt can't get a result out of turn" {
  expect broken_rule(state => {
    var part = with_third_bolt(state)
    _ = part.record(2, samples.even_curve())
    part.loosen(3)
    state.curves.insert(("ONE_GOOD", 2, 1), samples.even_curve())
    state.save("ONE_GOOD", part, stamp(), :tightened(pull(2)))
  }).contains("only the next bolt")
}

test "a bolt can't be done over out of turn, even to the very result that it had" {
  expect broken_rule(state => {
    curve = if each(true, false) { state.curve("GAP_AT_3", 2, 1) } else { samples.even_curve() }
    var part = state.part("GAP_AT_3")
    part.loosen(2)
    for bolt in [3, 2] { _ = part.record(bolt, curve) }
    part.loosen(3)
    state.curves.insert(("GAP_AT_3", 2, 2), curve)
    state.save("GAP_AT_3", part, stamp(), :retightened(pull(2, 2, curve)))
  }).contains("only the next bolt")
}

// A hold, from its beginning to its end.

// Returns the rule that's broken if the clamp's second attempt is saved with these holds.
fn tighten_clamp(curve: Curve, in_event: HoldReason?, on_part: HoldReason?) -> Text {
  broken_rule(state => {
    var part = state.part("FAILED_ONCE")
    judgement = part.record(1, curve)
    if on_part is some(reason) { part.hold(reason) }
    state.curves.insert(("FAILED_ONCE", 1, 2), curve)
    done = Tightening { bolt: 1, attempt: 2, stage: :final, judgement, hold: in_event }
    state.save("FAILED_ONCE", part, stamp(), :tightened(done))
  })
}

test "a verdict can be saved only with the hold that it calls for" {
  (curve, due) = each<(Curve, HoldReason?)>(
    (samples.even_curve(seat: 100), some(HoldReason.verdict(:cross_threaded))),
    (samples.even_curve(angle: 20), some(HoldReason.max_failures)),
    (samples.even_curve(), none),
  )
  expect tighten_clamp(curve, due, due) == ""

  holds: [HoldReason?] = [none, some(:max_failures), some(:verdict(:cross_threaded))]
  for wrong in holds.filter(hold => hold != due) {
    expect tighten_clamp(curve, wrong, wrong).contains("the hold that it calls for")
    expect tighten_clamp(curve, due, wrong).contains("tells just what was done")
  }
}

// The held part with its hold ended.
fn resumed_part(state: State) -> Part {
  var part = state.part("HELD")
  _ = part.resume(none)
  part
}

test "a held part can't be worked on, even if it's held again in the same change" {
  expect broken_rule(state => {
    var part = resumed_part(state)
    part.loosen(1)
    part.hold(:stated("audit"))
    state.save("HELD", part, stamp(), :loosened(1))
  }).contains("a held part isn't worked on")
}

test "a hold can't end without its event, or be resumed by a station that did the work" {
  lie = each(Action.released, :held("audit"), :scrapped("cracked"))
  expect broken_rule(state => state.save("HELD", resumed_part(state), inspector(), lie))
    .contains("tells just what was done")
  expect broken_rule(state => state.save("HELD", resumed_part(state), stamp(), :resumed("fine")))
    .contains("its own work")
}

// The part that has two holds, with these in their place.
fn held_for(state: State, reasons: [Str]) -> Part {
  var part = state.part("TWO_HOLDS")
  for reason in ["audit", "cracked"] { _ = part.resume(Name(reason)) }
  for reason in reasons { part.hold(:stated(reason)) }
  part
}

test "a resumption can't end two holds, or another than it names" {
  expect broken_rule(state => state.resume("TWO_HOLDS", "passed", "audit", inspector())) == ""
  action = each(Action.resumed("passed"), :resumed_from("passed", "audit"))
  left = each<[Str]>([], ["audit"], ["audit", "cracked"], ["bent"])
  expect broken_rule(state => state.save("TWO_HOLDS", held_for(state, left), inspector(), action))
    .contains("tells just what was done")
}

test "a new hold can't replace an earlier one, or go before it" {
  expect broken_rule(state => state.hold("TWO_HOLDS", "bent", inspector())) == ""
  left = each<[Str]>(["bent"], ["audit", "bent"], ["bent", "audit", "cracked"])
  expect broken_rule(
    state => state.save("TWO_HOLDS", held_for(state, left), inspector(), :held("bent"))
  ).contains("tells just what was done")
}

test "the list of holds can't miss one, keep one or make one up" {
  expect broken_rule(state => state.holds.remove("HELD")).contains("a hold is listed")
  expect broken_rule(state => state.holds.put("ONE_GOOD", HoldStamps { each: [stamp()] }))
    .contains("a hold is listed")
  expect broken_rule(state => {
    state.hold("ONE_GOOD", "audit", inspector())
    state.holds.put("ONE_GOOD", HoldStamps { each: [stamp()] })
  }).contains("a hold is listed")

  expect broken_rule(state => {
    state.scrap("HELD", "cracked", stamp())
    state.holds.put("HELD", HoldStamps { each: [stamp()] })
  }).contains("a hold is listed")
}

test "a hold can't be put down to the station that began another" {
  expect broken_rule(state => {
    state.resume("TWO_HOLDS", "passed", "audit", inspector())
    state.holds.put("TWO_HOLDS", HoldStamps { each: [stamp()] })
  }).contains("a hold is listed")
}
