// The recipes that come with the program, for other tests to use.
import json
import ./recipes { Recipe, Recipes }

pub const recipes_file: [u8] = embed "../recipes.json"

pub fn all_recipes() -> Recipes {
  json.decode_strict<Recipes>(recipes_file) catch e { panic("recipes.json is invalid: {e}") }
}

// It has the pattern 1, 3, 2, 4. A good bolt seats after 720 to 1440 degrees with a drag of at most
// 2 Nm, is snug at 6 Nm, and ends at 23 to 27 Nm, 40 to 80 degrees after it seats.
pub fn water_pump() -> Recipe { all_recipes()[0] }
