// One part on the line, and the rules for working on it.
import server/store
import ./recipes { Recipe }

pub type Part {
  // A part has its own copy, so that a change to the recipes file doesn't rewrite its record.
  pub readonly recipe: Recipe,
}

pub Part is store.Row

pub fn Part.new(recipe: Recipe) -> Part { Part { recipe } }
