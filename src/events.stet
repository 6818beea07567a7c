// What a part's history is made of.
import ./judge { Judgement }
import ./units { Name }
import ./wrench { Stage }

// Who did something, and when.
pub data Stamp { station: Name, at: Moment }

pub data Tightening {
  bolt: Int,
  attempt: Int,  // Each bolt's tightenings are numbered from 1.
  stage: Stage,
  judgement: Judgement,
}

pub type Action = begun | tightened(Tightening) | loosened(bolt: Int) | released

pub data Event { stamp: Stamp, action: Action }
