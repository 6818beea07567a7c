// Drives a bolt through the stages of a tightening, and records its curve.
import ./joints { Joint }
import ./judge { Curve, has_let_go }
import ./recipes { Recipe }
import ./units { Torque }

pub type Stage =
  // Turn through the shortest rundown. A bolt that gets snug by then is forced no further.
  | engage
  | rundown  // Turn until the bolt is snug.
  | final    // Turn until the target torque, unless the joint lets go.

pub data Run {
  curve: Curve,
  stage: Stage,  // The stage in which the wrench stopped.
}

pub fn tighten(recipe: Recipe, take joint: Joint) -> Run {
  // The wrench never turns a bolt that has reached the target torque.
  claim every degree in 0..result.curve.size - 1 { result.curve[degree] < recipe.target_torque }

  var curve = List<Torque>(), stage = Stage.engage, peak: Torque = 0
  loop {
    degree = curve.size
    torque = joint.read(degree)
    curve.push(torque)
    peak = max(peak, torque)

    if stage is :engage and degree >= recipe.rundown.min { stage = :rundown }
    if stage is :rundown and torque >= recipe.snug_torque { stage = :final }

    must_stop = match stage {
      :engage => torque >= recipe.snug_torque
      :rundown => degree > recipe.rundown.max + recipe.angle.max
      :final => torque >= recipe.target_torque
        or has_let_go(torque, peak)
        or degree > recipe.rundown.max + 2 * recipe.angle.max
    }

    if must_stop { return Run { curve, stage } }
  }
}
