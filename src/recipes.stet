// A recipe says in what order a kind of part's bolts are tightened, and what a good one looks like.
import json { Json }
import settings
import ./units { Degrees, Name, NewtonMeters, Torque }
import ./verdicts { BadVerdicts, Verdict }

const max_bolts = 200

// A tight bolt only winds up the tool, which takes fewer degrees than this.
pub const windup_degrees = 15

// A window includes both of its ends.
pub data TorqueWindow { min: Torque, max: Torque } where min <= max, "min can't be above max"
pub data AngleWindow { min: Degrees, max: Degrees } where min <= max, "min can't be above max"

pub type FailureLimit = Int where 1 <= it <= 99

pub data Recipe {
  name: Name,
  pattern: List<Int>,                  // The bolts' numbers, in the order that they're tightened.
  rundown: AngleWindow,                // How far a bolt turns before it seats.
  max_drag: Torque,                    // The most that it may take to turn a bolt before it seats.
  snug_torque: Torque,                 // A bolt has surely seated by this torque.
  target_torque: Torque,               // The wrench stops here.
  torque: TorqueWindow,                // Where the torque has to end.
  angle: AngleWindow,                  // How far a bolt turns after it seats.
  hold_on: BadVerdicts? = none,        // Any of these holds the part.
  max_failures: FailureLimit? = none,  // So does a bolt that has failed this often.
}
  where 1 <= pattern.size <= max_bolts, "the pattern must have 1 to 200 bolts",
    is_pattern(pattern), "the pattern must have each number from 1 to its length",
    0 < max_drag < snug_torque < torque.min, "0, max_drag, snug_torque and torque.min must rise",
    torque.min <= target_torque <= torque.max, "target_torque must be inside the torque window"

pub Recipe is Json { null_is_none = false }

fn is_pattern(bolts: [Int]) -> Bool {
  bolts.all(bolt => 1 <= bolt <= bolts.size)
    and every index in 0..bolts.size { bolts.has(index + 1) }
}

// Why the wrench's readings couldn't tell each kind of joint from the others under a recipe.
pub type Flaw =
  | short_rundown(least: Int)  // `rundown.min` has to be this.
  | small_angle(least: Int)    // `angle.min` has to be this.
  | vague_seat(span: Int)      // `angle.min` and each window's width have to be this.

// A workable recipe has none. That isn't a rule of the type, so that a stored part can still be
// read if it was begun with a recipe that has some.
pub fn Recipe.flaws(self) -> List<Flaw> {
  claim result.is_empty()
    == (@allows_rundown_min(@rundown.min)
      and @allows_angle_min(@angle.min)
      and @allowed_error() > 0)

  var flaws = List<Flaw>()
  least_rundown = @least_rundown_min()
  if @rundown.min < least_rundown { flaws.push(:short_rundown(least_rundown)) }

  // Two limits bear on angle.min. Its value meets both, if angle.max has room for that.
  span = @least_span()
  has_room = 2 * span <= @angle.max
  least_angle = if has_room { max(@least_angle_min(), span) } else { @least_angle_min() }
  if @angle.min < least_angle { flaws.push(:small_angle(least_angle)) }

  // Raising a minimum narrows its window, so these are the widths once those values are put in.
  rundown_width = @rundown.max - max(@rundown.min, least_rundown)
  angle_width = @angle.max - max(@angle.min, least_angle)
  if min(rundown_width, angle_width) < span or not has_room { flaws.push(:vague_seat(span)) }
  flaws
}

// A sound bolt mustn't look already tight, and has to run down long enough to show its drag.
fn Recipe.least_rundown_min(self) -> Int {
  claim every degrees: Degrees { @allows_rundown_min(degrees) == (degrees >= result) }

  max(windup_degrees, (2 * @angle.max * @max_drag.units).ceil_div(@target_torque.units))
}

// The torque mustn't rise from snug into its window faster than the readings can follow.
fn Recipe.least_angle_min(self) -> Int {
  claim every degrees: Degrees { @allows_angle_min(degrees) == (degrees >= result) }

  (4 * @target_torque.units).ceil_div((@torque.min - @snug_torque).units)
}

// The degrees that `angle.min` and each window's width need, for any error to be allowed. This
// works back through the steps of `allowed_error`, from 0.01 Nm.
fn Recipe.least_span(self) -> Int {
  claim (@allowed_error() > 0)
    == (@angle.min >= result
      and @angle.max - @angle.min >= result
      and @rundown.max - @rundown.min >= result)

  rise = @snug_torque.units.ceil_div((@snug_torque - @max_drag).units)
  degrees = (rise * 2 * @angle.max).ceil_div((@target_torque - @max_drag).units)

  spec fifth = min(min(@rundown.max - @rundown.min, @angle.max - @angle.min), @angle.min) / 5
  spec climb = (@target_torque - @max_drag).units
  spec gap = (@snug_torque - @max_drag).units
  prove if fifth > 0 { (@allowed_error() > 0) == (fifth >= degrees) } by {
    spec gained = climb * fifth / (2 * @angle.max)
    prove @allowed_error().units == gained * gap / @snug_torque.units
    undo_scaling(gained, gap, @snug_torque.units, 1)
    prove (@allowed_error() > 0) == (gained >= rise)
    undo_scaling(fifth, climb, 2 * @angle.max, rise)  // The same again, for the step before.
    prove (gained >= rise) == (fifth >= degrees)
  }

  5 * max(degrees, 1)
}

// The least number that reaches `goal` when it's scaled and rounded down.
proof fn undo_scaling(number: Int, times: Int, over: Int, goal: Int) {
  require number >= 0, times > 0, over > 0, goal >= 0
  claim (number * times / over >= goal) == (number >= (goal * over).ceil_div(times))
}

// README.md's first two limits.
spec fn Recipe.allows_rundown_min(self, degrees: Int) -> Bool {
  degrees >= 15 and @target_torque.units * degrees >= 2 * @angle.max * @max_drag.units
}

spec fn Recipe.allows_angle_min(self, degrees: Int) -> Bool {
  (@torque.min.units - @snug_torque.units) * degrees >= 4 * @target_torque.units
}

// If each reading is off by less than this, the seat and the angle are off by no more than a fifth
// of `angle.min` and of each window's width.
pub fn Recipe.allowed_error(self) -> NewtonMeters {
  degrees = min(min(@rundown.max - @rundown.min, @angle.max - @angle.min), @angle.min) / 5
  if degrees == 0 { return 0 }

  // The seat gets half of those degrees, on the gentlest slope that's allowed.
  rise = ((@target_torque - @max_drag) * degrees).div(2 * @angle.max, :down)

  // That slope is measured from max_drag to snug_torque, and its error grows as it's followed back.
  NewtonMeters.units(rise.units * (@snug_torque - @max_drag).units / @snug_torque.units)
}

// What the recipes file holds.
pub type Recipes = List<Recipe> where has_unique_names(it), "two recipes have the same name"

fn has_unique_names(recipes: [Recipe]) -> Bool {
  Set.of(recipes.map(recipe => recipe.name)).size == recipes.size
}

// Fails with a message that names every flaw of every recipe, so that all can be mended at once.
pub fn check_workable(recipes: [Recipe]) {
  claim succeeds == every recipe in recipes { recipe.flaws().is_empty() }

  var message: LogLine = "the wrench couldn't tell the joints apart.", is_refused = false
  for recipe in recipes {
    for flaw in recipe.flaws() {
      message.add(" In {recipe.name}, {flaw.remedy()}.")
      is_refused = true
    }
  }

  if is_refused { fail settings.invalid("recipes", message) }
}

fn Flaw.remedy(self) -> LogLine {
  match self {
    :short_rundown(least) => "rundown.min must be at least {least} to measure the drag"
    :small_angle(least) => "angle.min must be at least {least} to follow the torque's rise"
    :vague_seat(span) => "the seat can't be found closely enough unless angle.min and the widths of angle and rundown are each at least {span}, and a lower max_drag can lessen that"
  }
}
