import ./samples

// Returns what's wrong with the example recipes after an edit to their text.
fn complaint(text: Str, replacement: Str) -> Text {
  file = samples.recipes_file.replace(text, replacement)
  _ = json.decode_strict<Recipes>(file) catch e { return "{e}" }
  "nothing"
}

test "a pattern has to name each bolt once" {
  expect complaint("[1, 3, 2, 4]", "[4, 3, 2, 1]") == "nothing"
  expect complaint("[1, 3, 2, 4]", "[]").contains("1 to 200 bolts")
  pattern = each("[1, 3, 3, 4]", "[1, 3, 4]", "[0, 1, 2, 3]", "[-1]")
  expect complaint("[1, 3, 2, 4]", pattern).contains("each number from 1")
}

test "a recipe's limits have to fit together" {
  expect complaint(`"max": 80`, `"max": 39`).contains("min can't be above max")
  expect complaint(`"max_drag": 2`, `"max_drag": 6`).contains("must rise")
  expect complaint(`"snug_torque": 6`, `"snug_torque": 23`).contains("must rise")
  expect complaint(`"target_torque": 25`, `"target_torque": 28`)
    .contains("inside the torque window")
}

test "a recipe is refused if its joints couldn't be told apart" {
  expect complaint(`"min": 720`, each(`"min": 0`, `"min": 14`)).contains("at least 15")
  expect complaint(`"min": 1080`, `"min": 38`).contains("too short to measure the drag")
  expect complaint(`"min": 40`, each(`"min": 0`, `"min": 5`)).contains("too fast to judge")
  expect complaint(`"snug_torque": 6`, `"snug_torque": 20.51`).contains("too fast to judge")
  expect complaint(`"max": 80`, `"max": 44`).contains("closely enough")
  expect complaint(`"max": 1440`, `"max": 724`).contains("closely enough")
  expect complaint(`"max_drag": 2`, `"max_drag": 5.99`).contains("closely enough")
}

test "a recipe is accepted right up to those limits" {
  expect complaint(`"min": 720`, `"min": 15`) == "nothing"
  expect complaint(`"min": 1080`, `"min": 39`) == "nothing"
  expect complaint(`"min": 40`, `"min": 6`) == "nothing"
  expect complaint(`"snug_torque": 6`, `"snug_torque": 20.5`) == "nothing"
  expect complaint(`"max": 80`, `"max": 45`) == "nothing"
  expect complaint(`"max": 1440`, `"max": 725`) == "nothing"
  expect complaint(`"max_drag": 2`, `"max_drag": 5.9`) == "nothing"
}

test "two recipes can't share a name" {
  expect complaint("oil-pan", "wheel-hub").contains("the same name")
}
