// A recipe says in what order a kind of part's bolts are tightened, and what a good one looks like.
import json { Json }
import ./units { Degrees, Name, Torque }

const max_bolts = 200

// A tight bolt only winds up the tool, which takes fewer degrees than this.
pub const windup_degrees = 15

// A window includes both of its ends.
pub data TorqueWindow { min: Torque, max: Torque } where min <= max, "min can't be above max"
pub data AngleWindow { min: Degrees, max: Degrees } where min <= max, "min can't be above max"

pub data Recipe {
  name: Name,
  pattern: List<Int>,     // The bolts' numbers, in the order that they're tightened.
  rundown: AngleWindow,   // How far a bolt turns before it seats.
  max_drag: Torque,       // The most that it may take to turn a bolt before it seats.
  snug_torque: Torque,    // A bolt has surely seated by this torque.
  target_torque: Torque,  // The wrench stops here.
  torque: TorqueWindow,   // Where the torque has to end.
  angle: AngleWindow,     // How far a bolt turns after it seats.
}
  where 1 <= pattern.size <= max_bolts, "the pattern must have 1 to 200 bolts",
    is_pattern(pattern), "the pattern must have each number from 1 to its length",
    0 < max_drag < snug_torque < torque.min, "0, max_drag, snug_torque and torque.min must rise",
    torque.min <= target_torque <= torque.max, "target_torque must be inside the torque window"

pub Recipe is Json

fn is_pattern(bolts: [Int]) -> Bool {
  bolts.all(bolt => 1 <= bolt <= bolts.size)
    and every index in 0..bolts.size { bolts.has(index + 1) }
}

// What the recipes file holds.
pub type Recipes = List<Recipe> where has_unique_names(it), "two recipes have the same name"

fn has_unique_names(recipes: [Recipe]) -> Bool {
  Set.of(recipes.map(recipe => recipe.name)).size == recipes.size
}
