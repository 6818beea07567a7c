// The recipes that come with the program, and curves drawn by hand, for other tests to use.
import json
import ./judge { Curve }
import ./recipes { Recipe, Recipes }
import ./state { Selection }
import ./units { Name, NewtonMeters, Torque }

pub const recipes_file: [u8] = embed "../recipes.json"

pub fn all_recipes() -> Recipes {
  json.decode_strict<Recipes>(recipes_file) catch e { panic("recipes.json is invalid: {e}") }
}

// It has the pattern 1, 3, 2, 4. A good bolt seats after 720 to 1440 degrees with a drag of at most
// 2 Nm, is snug at 6 Nm, and ends at 23 to 27 Nm, 40 to 80 degrees after it seats.
pub fn water_pump() -> Recipe { all_recipes()[0] }

pub fn as_pump(serial: Name) -> Selection { Selection { serial, recipe: "water-pump" } }

// It has the pattern 1, 3, 5, 2, 4.
pub fn wheel_hub() -> Recipe { all_recipes()[1] }

// The shipped recipes and one more, which has this name, the pattern 1, 2, and these other fields.
pub fn file_with_recipe(name: Str, fields: Str) -> Text {
  shipped = recipes_file.utf8_lossy().trim_end().trim_suffix("]")
  "{shipped}, \{\"name\": \"{name}\", \"pattern\": [1, 2], {fields}}]"
}

pub const clamp_holds = `"hold_on": ["stripped", "cross_threaded"], "max_failures": 2`

// The shipped recipes and a clamp. That has the water pump's limits, the pattern 1, 2, and `holds`.
pub fn file_with_clamp(holds: Str = clamp_holds) -> Text {
  var fields: List<Str> = [
    `"rundown": {"min": 720, "max": 1440}`,
    `"max_drag": 2, "snug_torque": 6, "target_torque": 25`,
    `"torque": {"min": 23, "max": 27}, "angle": {"min": 40, "max": 80}`,
  ]
  if not holds.is_empty() { fields.push(holds) }
  file_with_recipe("clamp", fields.join(", "))
}

pub fn clamp() -> Recipe {
  recipes = json.decode_strict<Recipes>(file_with_clamp()) catch e {
    panic("clamp is invalid: {e}")
  }

  recipes[3]
}

// Draws straight lines from (0, 0) through each (degree, torque).
pub fn curve_through(corners: [(Int, Torque)]) -> Curve {
  var curve: List<Torque> = [0]
  for (corner, torque) in corners {
    start = curve.size - 1
    from = curve[start]
    for step in 1..=corner - start {
      curve.push(NewtonMeters.units(from.units + (torque - from).units * step / (corner - start)))
    }
  }

  curve
}

// A water pump's bolt that runs down with 1 Nm of drag, seats, and tightens evenly.
pub fn even_curve(seat: Int = 1000, angle: Int = 60, torque: Torque = 25) -> Curve {
  curve_through([(1, 1), (seat, 1), (seat + angle, torque)])
}
