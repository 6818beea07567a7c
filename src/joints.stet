// Makes up the joints that the wrench meets. They're sized from the recipe, so any workable recipe
// has each kind.
import random { Rng }
import ./recipes { AngleWindow, Recipe, windup_degrees }
import ./units { full_scale, NewtonMeters, Torque }

pub table Kind   | percent: F64 {
  sound          | 85
  cross_threaded | 3
  stripped       | 3
  already_tight  | 3
  hard           | 3  // Too stiff, as when a washer is missing.
  soft           | 3  // Too yielding, as when a gasket is doubled.
}

// Where joints come from. They're of the scripted kinds in turn, or of random kinds if that's
// empty.
pub data Supply { seed: Int, script: List<Kind> = [] }

// A joint turns with a steady drag until it takes load, and then its torque climbs in a line.
pub unique type Joint {
  drag: NewtonMeters,
  loads_at: Int,  // The angle at which the torque begins to climb.
  climb: Int,     // The degrees that it takes to climb to `target`.
  target: NewtonMeters,
  strips_at: NewtonMeters? = none,  // The torque at which its thread gives way.
  chatter: NewtonMeters,            // How far friction can make a reading dip.
  rng: Rng,
} where climb >= 1, 0 <= chatter <= drag < target

// Returns the supply's joint with this number, counting from 0.
pub fn Supply.joint(self, number: Size, recipe: Recipe) -> Joint {
  var rng = random.stream(@seed, number)
  kind = if @script.is_empty() {
    Kind.all[rng.weighted(Kind.all.map(each => each.percent)) else panic("no kind has a share")]
  } else {
    @script[number % @script.size]
  }

  loads_at = match kind {
    :sound | :stripped | :hard | :soft => well_inside(edit rng, recipe.rundown)
    // It turns for longer than a tight bolt would, if the rundown has room for that.
    :cross_threaded =>
      max(share(edit rng, recipe.rundown.min, 10, 40), min(windup_degrees, recipe.rundown.min) - 1)
    :already_tight => 0
  }

  climb = match kind {
    :sound | :stripped => well_inside(edit rng, recipe.angle)
    :hard => share(edit rng, recipe.angle.min, 50, 75)
    // It gets snug before the wrench gives up on that.
    :soft => min(
      share(edit rng, recipe.angle.max, 125, 170),
      recipe.rundown.max + recipe.angle.max + 1 - loads_at,
    )
    :cross_threaded =>
      min(share(edit rng, recipe.rundown.min, 30, 50), recipe.rundown.min - loads_at)
    :already_tight => rng.between(4, 10)
  }

  drag = torque_share(edit rng, recipe.max_drag, 30, 60)
  weak_torque =
    recipe.snug_torque + torque_share(edit rng, recipe.torque.min - recipe.snug_torque, 30, 80)
  Joint {
    drag,
    loads_at,
    climb: max(climb, 1),
    target: recipe.target_torque,
    strips_at: if kind is :stripped { weak_torque } else { none },
    chatter: chatter(kind, drag, recipe),
    rng,
  }
}

// A crossed thread is rough. But no joint's friction is so uneven that it hides what the joint is.
fn chatter(kind: Kind, drag: NewtonMeters, recipe: Recipe) -> NewtonMeters {
  // A joint that gets well past snug has to read as snug.
  above_snug = recipe.torque.min - recipe.snug_torque
  if kind is :cross_threaded { return min(drag, above_snug) }

  // The sensor's rounding takes up 0.01 Nm of the allowed error.
  limit = min(above_snug.div(20, :down), max(recipe.allowed_error() - 0.01, 0))
  min(drag.div(5, :down), limit)
}

// Returns a random part of `whole`, between two percentages.
fn share(edit rng: Rng, whole: Int, low: Int, high: Int) -> Int {
  rng.between(whole * low / 100, whole * high / 100)
}

fn torque_share(edit rng: Rng, whole: NewtonMeters, low: Int, high: Int) -> NewtonMeters {
  NewtonMeters.units(share(edit rng, whole.units, low, high))
}

fn well_inside(edit rng: Rng, window: AngleWindow) -> Int {
  window.min + share(edit rng, window.max - window.min, 20, 80)
}

// What the wrench's sensor reads once the bolt has turned this far.
pub fn Joint.read(edit self, degree: Int) -> Torque {
  dip = NewtonMeters.units(@rng.between(0, @chatter.units))
  min(@resistance(degree) - dip, full_scale)
}

fn Joint.resistance(self, degree: Int) -> NewtonMeters {
  loaded_degrees = max(degree - @loads_at, 0)
  elastic = @drag + ((@target - @drag) * loaded_degrees).div(@climb, :down)
  limit = @strips_at else return elastic
  if elastic <= limit { return elastic }

  // A thread that has sheared loses its load as fast as it gained it, until only the drag is left.
  max(limit - (elastic - limit), @drag)
}
