// Drives a bolt through the stages of a tightening, and records its curve.
import ./joints { Joint }
import ./judge { Curve, has_let_go }
import ./recipes { Recipe }
import ./units { Torque }

pub type Stage =
  // Turn through the shortest rundown. A bolt that gets snug by then is forced no further.
  | engage
  | rundown  // Turn until the bolt is snug.
  | final    // Turn until the target torque, unless the joint lets go.

pub data Run {
  curve: Curve,
  stage: Stage,  // The stage in which the wrench stopped.
}

pub fn tighten(recipe: Recipe, take joint: Joint) -> Run {
  // The wrench never turns a bolt that has reached the target torque.
  claim every degree in 0..result.curve.size - 1 { result.curve[degree] < recipe.target_torque }

  // Nor does it force one that got snug before it could have run down.
  claim every degree in 0..result.curve.size - 1 {
    if degree < recipe.rundown.min { result.curve[degree] < recipe.snug_torque }
  }

  // However stiff the joint, it never takes a bolt above the torque window.
  claim every torque in result.curve { torque <= recipe.torque.max }

  // It stops short of the target only for a bolt that's snug too early, lets go or turns too far.
  spec end = result.curve.size - 1
  claim result.curve[end] >= recipe.target_torque or match result.stage {
    :engage => end < recipe.rundown.min and result.curve[end] >= recipe.snug_torque
    :rundown => end > recipe.rundown.max + recipe.angle.max
    :final => end > recipe.rundown.max + 2 * recipe.angle.max
      or result.curve.any(earlier => result.curve[end] * 5 < earlier * 4)
  }

  // It always gives up in the end.
  claim end <= recipe.rundown.max + 2 * recipe.angle.max + 1

  // A whole degree of a stiff joint can add more torque than the window has room for. So the motor
  // is set to stall halfway from the target to the window's top, partway through that degree.
  stall_torque = recipe.target_torque + (recipe.torque.max - recipe.target_torque).div(2, :down)

  var curve = List<Torque>(), stage = Stage.engage, peak: Torque = 0
  loop {
    invariant peak == 0 or curve.has(peak)
    invariant stage is :engage or curve.size > recipe.rundown.min

    degree = curve.size
    torque = min(joint.read(degree), stall_torque)
    curve.push(torque)
    peak = max(peak, torque)

    if stage is :engage and degree >= recipe.rundown.min { stage = :rundown }
    if stage is :rundown and torque >= recipe.snug_torque { stage = :final }

    must_stop = match stage {
      :engage => torque >= recipe.snug_torque
      :rundown => degree > recipe.rundown.max + recipe.angle.max
      :final => torque >= recipe.target_torque
        or has_let_go(torque, peak)
        or degree > recipe.rundown.max + 2 * recipe.angle.max
    }

    if must_stop { return Run { curve, stage } }
  }
}
