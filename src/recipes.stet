// A recipe says in what order a kind of part's bolts are tightened, and what a good one looks like.
import json { Json }
import ./units { Degrees, Name, NewtonMeters, Torque }

const max_bolts = 200

// A tight bolt only winds up the tool, which takes fewer degrees than this.
pub const windup_degrees = 15

// A window includes both of its ends.
pub data TorqueWindow { min: Torque, max: Torque } where min <= max, "min can't be above max"
pub data AngleWindow { min: Degrees, max: Degrees } where min <= max, "min can't be above max"

pub data Recipe {
  name: Name,
  pattern: List<Int>,     // The bolts' numbers, in the order that they're tightened.
  rundown: AngleWindow,   // How far a bolt turns before it seats.
  max_drag: Torque,       // The most that it may take to turn a bolt before it seats.
  snug_torque: Torque,    // A bolt has surely seated by this torque.
  target_torque: Torque,  // The wrench stops here.
  torque: TorqueWindow,   // Where the torque has to end.
  angle: AngleWindow,     // How far a bolt turns after it seats.
}
  where 1 <= pattern.size <= max_bolts, "the pattern must have 1 to 200 bolts",
    is_pattern(pattern), "the pattern must have each number from 1 to its length",
    0 < max_drag < snug_torque < torque.min, "0, max_drag, snug_torque and torque.min must rise",
    torque.min <= target_torque <= torque.max, "target_torque must be inside the torque window"

pub Recipe is Json

fn is_pattern(bolts: [Int]) -> Bool {
  bolts.all(bolt => 1 <= bolt <= bolts.size)
    and every index in 0..bolts.size { bolts.has(index + 1) }
}

// A recipe under which the wrench's readings can tell each kind of joint from the others. A stored
// part holds a plain Recipe, so it can still be read if it was begun with one that isn't workable.
pub type WorkableRecipe = Recipe
  where it.rundown.min >= windup_degrees,
    "rundown.min must be at least 15, or a sound bolt could look already tight",
    it.target_torque * it.rundown.min >= it.max_drag * 2 * it.angle.max,
    "rundown.min is too short to measure the drag, so raise it or lower max_drag",
    (it.torque.min - it.snug_torque) * it.angle.min >= it.target_torque * 4,
    "the torque could rise too fast to judge, so raise angle.min or lower snug_torque",
    it.allowed_error() > 0,
    "the seat can't be found closely enough, so widen angle and rundown, or lower max_drag"

// If each reading is off by less than this, the seat and the angle are off by no more than a fifth
// of `angle.min` and of each window's width.
pub fn Recipe.allowed_error(self) -> NewtonMeters {
  degrees = min(min(@rundown.max - @rundown.min, @angle.max - @angle.min), @angle.min) / 5
  if degrees == 0 { return 0 }

  // The seat gets half of those degrees, on the gentlest slope that's allowed.
  rise = ((@target_torque - @max_drag) * degrees).div(2 * @angle.max, :down)

  // That slope is measured from max_drag to snug_torque, and its error grows as it's followed back.
  NewtonMeters.units(rise.units * (@snug_torque - @max_drag).units / @snug_torque.units)
}

// What the recipes file holds.
pub type Recipes = List<WorkableRecipe> where has_unique_names(it), "two recipes have the same name"

fn has_unique_names(recipes: [Recipe]) -> Bool {
  Set.of(recipes.map(recipe => recipe.name)).size == recipes.size
}
