import random { Rng }
import ./joints { Kind, Supply }
import ./judge
import ./recipes { AngleWindow, TorqueWindow }
import ./samples { all_recipes, water_pump }
import ./units { NewtonMeters }
import ./verdicts { Verdict }

fn run_on(kind: Kind, recipe: Recipe, seed: Int) -> Run {
  tighten(recipe, Supply { seed, script: [kind] }.joint(0, recipe))
}

// The verdicts that 200 joints of one kind get.
fn verdicts(kind: Kind, recipe: Recipe) -> List<Verdict> {
  var seen = List<Verdict>()
  for seed in 0..200 {
    _ = seen.push_unique(judge.judge(recipe, run_on(kind, recipe, seed).curve).verdict)
  }

  seen
}

test "a sound joint passes, even if one degree adds more torque than the window has room for" {
  recipe = Recipe {
    ..water_pump(),
    max_drag: 4,
    snug_torque: 12,
    target_torque: 50,
    torque: TorqueWindow { min: 48.5, max: 51.5 },
    angle: each(AngleWindow { min: 20, max: 40 }, AngleWindow { min: 15, max: 30 }),
  }

  expect verdicts(:sound, recipe) == [:good]
  expect verdicts(:hard, recipe) == [:angle_low]
}

test "a cross-threaded joint isn't taken for a tight one when the rundown is short" {
  recipe = Recipe { ..water_pump(), rundown: AngleWindow { min: each(15, 20, 60), max: 1440 } }
  expect verdicts(:cross_threaded, recipe) == [:cross_threaded]
}

test "a soft joint gets its own verdict when it's snug late, and the rundown is narrow" {
  recipe = Recipe { ..water_pump(), snug_torque: 20, rundown: AngleWindow { min: 720, max: 740 } }
  expect verdicts(:soft, recipe) == [:angle_high]
}

test "each kind of joint stops the wrench in its own stage, and gets its own verdict" {
  expected: [(Kind, Stage, Verdict)] = [
    (:sound, :final, :good),
    (:cross_threaded, :engage, :cross_threaded),
    (:stripped, :final, :stripped),
    (:already_tight, :engage, :already_tight),
    (:hard, :final, :angle_low),
    (:soft, :final, :angle_high),
  ]
  (kind, stage, verdict) = each(expected)
  for recipe in all_recipes() {
    for seed in 0..200 {
      run = run_on(kind, recipe, seed)
      expect (run.stage, judge.judge(recipe, run.curve).verdict) == (stage, verdict)
    }
  }
}

test "the wrench gives up on a bolt that never gets snug, or never gets to the target" {
  recipe = water_pump()
  long_bolt = Recipe { ..recipe, rundown: AngleWindow { min: 3000, max: 3000 } }
  spun = tighten(recipe, Supply { seed: 1, script: [:sound] }.joint(0, long_bolt))
  expect (spun.stage, spun.curve.size - 1) == (:rundown, 1521)
  expect judge.judge(recipe, spun.curve).verdict == :not_seated

  spongy = Recipe { ..recipe, angle: AngleWindow { min: 1200, max: 1200 } }
  stalled = tighten(recipe, Supply { seed: 1, script: [:sound] }.joint(0, spongy))
  expect (stalled.stage, stalled.curve.size - 1) == (:final, 1601)
  expect judge.judge(recipe, stalled.curve).verdict is not :good
}

test "a random supply is mostly sound, has every fault, and repeats with its seed" {
  recipe = water_pump()
  (supply, other_supply) = (Supply { seed: 7 }, Supply { seed: 8 })
  var counts = Map<Text, Int>()
  for number in 0..400 {
    curve = tighten(recipe, supply.joint(number, recipe)).curve
    expect curve == tighten(recipe, supply.joint(number, recipe)).curve
    if curve.size > 20 {
      expect curve != tighten(recipe, other_supply.joint(number, recipe)).curve
    }

    counts.increment(judge.judge(recipe, curve).verdict.name)
  }

  expect counts.size == Kind.all.size
  expect counts.get("good") is some(good) and 320 <= good <= 360
}

// In hundredths of a newton meter. Five of them add up to no more than the sensor's full scale.
type Gap = Int where 0 <= it <= 199_999

fn recipe_with(gaps: [Gap], rundown: AngleWindow, angle: AngleWindow) -> Recipe {
  max_drag = NewtonMeters.units(1 + gaps[0])
  snug_torque = max_drag + NewtonMeters.units(1 + gaps[1])
  least = snug_torque + NewtonMeters.units(1 + gaps[2])
  target_torque = least + NewtonMeters.units(gaps[3])
  torque = TorqueWindow { min: least, max: target_torque + NewtonMeters.units(gaps[4]) }
  Recipe { name: "any", pattern: [1], rundown, max_drag, snug_torque, target_torque, torque, angle }
}

test "whatever the recipe, a cross-threaded, stripped or tight joint is never good" (
  gaps: [Gap; 5],
  rundown: AngleWindow,
  angle: AngleWindow,
  kind: Kind,
  seed: Int,
) {
  recipe = recipe_with(gaps, rundown, angle)
  verdict = judge.judge(recipe, run_on(kind, recipe, seed).curve).verdict
  if kind is :cross_threaded | :stripped | :already_tight { expect verdict is not :good }
}

// A number from 0 to `most` that's as likely to have few digits as many.
fn any_size(edit rng: Rng, most: Int) -> Int { rng.between(0, most >> rng.between(0, 16)) }

fn any_window(edit rng: Rng) -> AngleWindow {
  start = any_size(edit rng, 18_000)
  AngleWindow { min: start, max: start + any_size(edit rng, 18_000) }
}

// Most recipes that are drawn get refused, so many of the rest are near a limit.
fn any_workable_recipe(edit rng: Rng) -> Recipe {
  loop {
    gaps = List.filled_by(5, _ => Gap(any_size(edit rng, 199_999)))
    recipe = recipe_with(gaps, any_window(edit rng), any_window(edit rng))
    if recipe.flaws().is_empty() { return recipe }
  }
}

table own_verdict(kind: Kind) -> Verdict {
  :sound          => :good
  :cross_threaded => :cross_threaded
  :stripped       => :stripped
  :already_tight  => :already_tight
  :hard           => :angle_low
  :soft           => :angle_high
}

test "a heavy drag's chatter doesn't carry a joint over a limit that's close" {
  heavy = Recipe { ..water_pump(), max_drag: 10, snug_torque: 10.5 }
  recipe = each(
    heavy,
    Recipe { ..heavy, snug_torque: 15, angle: AngleWindow { min: 200, max: 205 } },
    Recipe {
      ..heavy,
      max_drag: 20,
      snug_torque: 22.5,
      target_torque: 23,
      rundown: AngleWindow { min: 720, max: 920 },
      angle: AngleWindow { min: 200, max: 400 },
    },
    Recipe {
      ..heavy,
      snug_torque: 22.8,
      angle: AngleWindow { min: 500, max: 1000 },
      rundown: AngleWindow { min: 900, max: 1440 },
    },
  )
  expect recipe.flaws().is_empty()
  for kind in Kind.all { expect verdicts(kind, recipe) == [own_verdict(kind)] }
}

test "whatever recipe the server accepts, each kind of joint gets its own verdict" (seed: Int) {
  var rng = random.new(seed)
  for _ in 0..5 {
    recipe = any_workable_recipe(edit rng)
    for kind in Kind.all {
      expect judge.judge(recipe, run_on(kind, recipe, seed).curve).verdict == own_verdict(kind)
    }
  }
}
