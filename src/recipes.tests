import random { Rng }
import ./samples

// Returns what's wrong with the example recipes after an edit to their text.
fn complaint(text: Str, replacement: Str) -> Text {
  file = samples.recipes_file.replace(text, replacement)
  check_workable(json.decode_strict<Recipes>(file)) catch e { return "{e}" }
  "nothing"
}

test "a pattern has to name each bolt once" {
  expect complaint("[1, 3, 2, 4]", "[4, 3, 2, 1]") == "nothing"
  expect complaint("[1, 3, 2, 4]", "[]").contains("1 to 200 bolts")
  pattern = each("[1, 3, 3, 4]", "[1, 3, 4]", "[0, 1, 2, 3]", "[-1]")
  expect complaint("[1, 3, 2, 4]", pattern).contains("each number from 1")
}

test "a recipe's limits have to fit together" {
  expect complaint(`"max": 80`, `"max": 39`).contains("min can't be above max")
  expect complaint(`"max_drag": 2`, `"max_drag": 6`).contains("must rise")
  expect complaint(`"snug_torque": 6`, `"snug_torque": 23`).contains("must rise")
  expect complaint(`"target_torque": 25`, `"target_torque": 28`)
    .contains("inside the torque window")
}

test "a recipe is refused if its joints couldn't be told apart" {
  expect complaint(`"min": 720`, each(`"min": 0`, `"min": 14`))
    .contains("In water-pump, rundown.min must be at least 15 ")
  expect complaint(`"min": 1080`, `"min": 38`)
    .contains("In oil-pan, rundown.min must be at least 39 ")
  expect complaint(`"min": 40`, each(`"min": 0`, `"min": 5`))
    .contains("In water-pump, angle.min must be at least 6 ")
  expect complaint(`"snug_torque": 6`, `"snug_torque": 20.51`)
    .contains("In water-pump, angle.min must be at least 41 ")
  expect complaint(`"max": 80`, `"max": 44`)
    .contains("In water-pump, the seat can't be found closely enough")
  expect complaint(`"max": 1440`, `"max": 724`).contains("closely enough")
  expect complaint(`"max_drag": 2`, `"max_drag": 5.99`).contains("closely enough")
}

test "a recipe is accepted right up to those limits" {
  expect complaint(`"min": 720`, `"min": 15`) == "nothing"
  expect complaint(`"min": 1080`, `"min": 39`) == "nothing"
  expect complaint(`"min": 40`, `"min": 6`) == "nothing"
  expect complaint(`"snug_torque": 6`, `"snug_torque": 20.5`) == "nothing"
  expect complaint(`"max": 80`, `"max": 45`) == "nothing"
  expect complaint(`"max": 1440`, `"max": 725`) == "nothing"
  expect complaint(`"max_drag": 2`, `"max_drag": 5.9`) == "nothing"
}

test "two recipes can't share a name" {
  expect complaint("oil-pan", "wheel-hub").contains("the same name")
}

fn pump_with(rundown: (Int, Int), angle: (Int, Int), max_drag: Torque = 2) -> Recipe {
  Recipe {
    ..samples.water_pump(),
    rundown: AngleWindow { min: rundown.0, max: rundown.1 },
    angle: AngleWindow { min: angle.0, max: angle.1 },
    max_drag,
  }
}

test "every flaw of every recipe is named" {
  expect pump_with((0, 0), (0, 0)).flaws() == [:short_rundown(15), :small_angle(6), :vague_seat(5)]

  recipes = [
    pump_with((0, 1440), (0, 80)),
    samples.wheel_hub(),
    Recipe { ..pump_with((720, 724), (40, 80)), name: "tight" },
  ]
  check_workable(recipes) catch e {
    expect "{e}"
      == [
        "recipes: the wrench couldn't tell the joints apart.",
        "In water-pump, rundown.min must be at least 15 to measure the drag.",
        "In water-pump, angle.min must be at least 6 to follow the torque's rise.",
        "In tight, the seat can't be found closely enough unless angle.min and the widths of angle and rundown are each at least 5, and a lower max_drag can lessen that.",
      ].join(" ")
    return
  }

  panic("they were accepted")
}

test "the least angle.min meets the third limit too, where angle.max has room for that" {
  expect pump_with((720, 1440), (each(0, 6, 29), 80), max_drag: 5.9).flaws() == [:small_angle(30)]
  expect pump_with((720, 1440), (30, 80), max_drag: 5.9).flaws() == []
  expect pump_with((720, 1440), (5, 80), max_drag: 5.99).flaws()
    == [:small_angle(6), :vague_seat(255)]
}

// README.md's three limits, and whether the recipe meets each.
fn limits_met(recipe: Recipe) -> (Bool, Bool, Bool) {
  Recipe { rundown, max_drag, snug_torque, target_torque, torque, angle, .. } = recipe
  r = snug_torque.units.ceil_div((snug_torque - max_drag).units)
  n = max((r * angle.max * 100).ceil_div(50 * (target_torque - max_drag).units), 1)
  (
    rundown.min >= 15 and target_torque * rundown.min >= max_drag * 2 * angle.max,
    (torque.min - snug_torque) * angle.min >= target_torque * 4,
    [angle.min, angle.max - angle.min, rundown.max - rundown.min].all(span => span >= 5 * n),
  )
}

// Its figures are small, so that it's often near a limit.
fn any_recipe(edit rng: Rng) -> Recipe {
  max_drag = NewtonMeters.units(rng.between(1, 100))
  snug_torque = max_drag + NewtonMeters.units(rng.between(1, 100))
  target_torque = snug_torque + NewtonMeters.units(rng.between(1, 400))
  (rundown, angle) = (rng.between(0, 60), rng.between(0, 40))
  Recipe {
    name: "any",
    pattern: [1],
    rundown: AngleWindow { min: rundown, max: rundown + rng.between(0, 60) },
    max_drag,
    snug_torque,
    target_torque,
    torque: TorqueWindow { min: target_torque, max: target_torque },
    angle: AngleWindow { min: angle, max: angle + rng.between(0, 60) },
  }
}

test "a recipe is accepted exactly when it meets README.md's limits" (seed: Int) {
  var rng = random.new(seed)
  for _ in 0..100 {
    recipe = any_recipe(edit rng)
    expect recipe.flaws().is_empty() == (limits_met(recipe) == (true, true, true))
    expect limits_met(recipe).2 == (recipe.allowed_error() > 0)
  }
}

test "if raising one minimum would mend a recipe, the least such value is given" (seed: Int) {
  var rng = random.new(seed)
  for _ in 0..100 {
    recipe = any_recipe(edit rng)
    if recipe.flaws().is_empty() { continue }
    for least in recipe.rundown.min..=recipe.rundown.max {
      raised = Recipe { ..recipe, rundown: AngleWindow { min: least, max: recipe.rundown.max } }
      if limits_met(raised) == (true, true, true) {
        expect recipe.flaws() == [:short_rundown(least)]
        break
      }
    }

    for least in recipe.angle.min..=recipe.angle.max {
      raised = Recipe { ..recipe, angle: AngleWindow { min: least, max: recipe.angle.max } }
      if limits_met(raised) == (true, true, true) {
        expect recipe.flaws() == [:small_angle(least)]
        break
      }
    }
  }
}

// Whether the recipe meets README.md's limits once the least values in its flaws are put in.
fn is_mended_by(recipe: Recipe, flaws: [Flaw]) -> Bool {
  var mended = copy recipe
  for flaw in flaws {
    match flaw {
      :short_rundown(least) if least <= recipe.rundown.max => mended.rundown.min = least
      :small_angle(least) if least <= recipe.angle.max => mended.angle.min = least
      :short_rundown(_) | :small_angle(_) => return false
      :vague_seat(_) => {}
    }
  }

  limits_met(mended) == (true, true, true)
}

test "the third limit is given exactly when following the other advice wouldn't do" (seed: Int) {
  var rng = random.new(seed)
  for _ in 0..100 {
    recipe = any_recipe(edit rng)
    flaws = recipe.flaws()
    expect flaws.any(flaw => flaw is :vague_seat(_)) == not is_mended_by(recipe, flaws)
  }
}

fn hold_on_complaint(item: Str) -> Text {
  complaint(`"pattern"`, "\"hold_on\": [{item}], \"pattern\"")
}

test "whatever is wrong in hold_on, each verdict that the message offers is accepted" (word: Text) {
  message =
    hold_on_complaint(each(json.quote(word), `"good"`, `4`, `null`, `[]`, `{"stripped": []}`))
  for offered in Verdict.all.filter(verdict => message.contains(verdict.name)) {
    expect hold_on_complaint(json.quote(offered.name)) == "nothing"
  }
}
