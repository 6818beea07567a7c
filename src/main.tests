// Which recipes the server starts with, and what it says of the others.
import server/scenarios
import ./samples
import ./scenes/helpers { ask, refusal_of, with_files }

with scenarios

test "the server doesn't start with a recipe that it couldn't judge by" {
  expect refusal_of(pump_rundown(0, 1440)).contains("rundown.min must be at least 15")
}

fn bracket(angle_min: Int) -> Text {
  samples.file_with_recipe(
    "bracket",
    """
      "rundown": \{"min": 720, "max": 1440}, "max_drag": 4, "snug_torque": 15, "target_torque": 50,
      "torque": \{"min": 47.5, "max": 52.5}, "angle": \{"min": {angle_min}, "max": 30}
      """,
  )
}

fn lock_nut(rundown_min: Int) -> Text {
  samples.file_with_recipe(
    "lock-nut",
    """
      "rundown": \{"min": {rundown_min}, "max": 720}, "max_drag": 14, "snug_torque": 20,
      "target_torque": 45, "torque": \{"min": 42, "max": 48}, "angle": \{"min": 60, "max": 180}
      """,
  )
}

test "a refused recipe is named, with the least value that the server starts with" {
  (refused, remedy, mended) = each(
    (bracket(each(5, 6)), "In bracket, angle.min must be at least 7 ", bracket(7)),
    (lock_nut(each(0, 111)), "In lock-nut, rundown.min must be at least 112 ", lock_nut(112)),
  )
  message = refusal_of(refused)
  expect message.contains(remedy) and not message.contains("15")
  expect_start(mended, recipe_count: 4)
}

fn expect_start(recipes: [u8], recipe_count: Int) {
  with_files([("recipes.json", recipes)], [], () => {
    expect ask("RECIPES")[0] == "OK lines={recipe_count}"
  })
}

fn edited_pump(text: Str, replacement: Str) -> List<u8> {
  samples.recipes_file.replace(text, replacement)
}

fn pump_angle(min: Int, max: Int) -> List<u8> {
  edited_pump(`"min": 40, "max": 80`, "\"min\": {min}, \"max\": {max}")
}

fn pump_rundown(min: Int, max: Int) -> List<u8> {
  edited_pump(`"min": 720, "max": 1440`, "\"min\": {min}, \"max\": {max}")
}

test "a refused recipe is told the third limit too, if its least value wouldn't be enough" {
  (recipes, remedy) = each(
    (edited_pump(`"snug_torque": 6`, `"snug_torque": 21.7`), "angle.min must be at least 77 "),
    (edited_pump(`"snug_torque": 6`, `"snug_torque": 22`), "angle.min must be at least 100 "),
    (pump_angle(5, 10), "angle.min must be at least 6 "),
    (pump_rundown(10, 18), "rundown.min must be at least 15 "),
  )
  message = refusal_of(recipes)
  expect message.contains(remedy) and message.contains(" are each at least 5,")
}

test "a refused recipe is told only its least value, if that's just enough" {
  (refused, remedy, mended) = each(
    (pump_angle(5, 11), "angle.min must be at least 6 ", pump_angle(6, 11)),
    (pump_rundown(10, 20), "rundown.min must be at least 15 ", pump_rundown(15, 20)),
  )
  message = refusal_of(refused)
  expect message.contains(remedy) and message.count("In water-pump") == 1
  expect_start(mended, recipe_count: 3)
}

test "the server doesn't start with any other hold_on or max_failures" {
  verdicts = [
    `[]`,
    `["good"]`,
    `["bent"]`,
    `["stripped", "stripped"]`,
    `["stripped", "good"]`,
    `["stripped", "angle_low", "stripped"]`,
    `["cross-threaded"]`,
    `["Stripped"]`,
    `"stripped"`,
    `[4]`,
    `[{"stripped": []}]`,
    `[{"stripped": null}]`,
    `[{"stripped": {}}]`,
    `[null]`,
    `null`,
  ]
  limits = [`0`, `100`, `-1`, `1.5`, `"2"`, `true`, `[2]`, `null`]
  holds = each(
    verdicts.map(value => "\"hold_on\": {value}") + limits.map(value => "\"max_failures\": {value}")
  )
  field = if holds.contains("hold_on") { "hold_on" } else { "max_failures" }
  expect refusal_of(samples.file_with_clamp(holds)).contains(field)
}

const bad_verdicts: [Str] = [
  "already_tight", "not_seated", "cross_threaded", "stripped", "torque_low", "angle_low",
  "angle_high", "torque_high",
]

test "a hold_on that isn't a verdict is offered just the eight bad ones" {
  message = refusal_of(samples.file_with_clamp(`"hold_on": ["bent"]`))
  expect message.contains("hold_on") and bad_verdicts.all(verdict => message.contains(verdict))
  expect not message.contains("good")
}

test "the server starts with any bad verdict in hold_on" {
  recipes = samples.file_with_clamp("\"hold_on\": [\"{each(bad_verdicts)}\"]")
  expect_start(recipes, recipe_count: 4)
}
