import ./samples

// Returns what's wrong with the example recipes after an edit to their text.
fn complaint(text: Str, replacement: Str) -> Text {
  file = samples.recipes_file.replace(text, replacement)
  _ = json.decode_strict<Recipes>(file) catch e { return "{e}" }
  "nothing"
}

test "a pattern has to name each bolt once" {
  expect complaint("[1, 3, 2, 4]", "[4, 3, 2, 1]") == "nothing"
  expect complaint("[1, 3, 2, 4]", "[]").contains("1 to 200 bolts")
  pattern = each("[1, 3, 3, 4]", "[1, 3, 4]", "[0, 1, 2, 3]", "[-1]")
  expect complaint("[1, 3, 2, 4]", pattern).contains("each number from 1")
}

test "a recipe's limits have to fit together" {
  expect complaint(`"max": 80`, `"max": 39`).contains("min can't be above max")
  expect complaint(`"max_drag": 2`, `"max_drag": 6`).contains("must rise")
  expect complaint(`"snug_torque": 6`, `"snug_torque": 23`).contains("must rise")
  expect complaint(`"target_torque": 25`, `"target_torque": 28`)
    .contains("inside the torque window")
}

test "two recipes can't share a name" {
  expect complaint("oil-pan", "wheel-hub").contains("the same name")
}
