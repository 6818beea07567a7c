// What a part's history is made of.
import ./judge { Judgement }
import ./parts { Part }
import ./units { Name }
import ./wrench { Stage }

// Who did something, and when.
pub data Stamp { station: Name, at: Moment }

pub data Tightening {
  bolt: Int,
  attempt: Int,  // Each bolt's tightenings are numbered from 1.
  stage: Stage,
  judgement: Judgement,
}

pub type Action = begun | tightened(Tightening) | loosened(bolt: Int) | released

pub data Event { stamp: Stamp, action: Action }

// Whether this action, and nothing else, takes a part from `before` to `after`. A part that's none
// has no record.
pub fn Action.explains(self, before: Part?, after: Part?) -> Bool {
  now = after else return false
  was = before
    else return self is :begun and not now.is_released and now.results.all(latest => latest is none)

  match self {
    :begun => false
    :tightened(Tightening { bolt, judgement, .. }) => changes_only(bolt, was, now)
      and was.results[bolt - 1] is none
      and now.results[bolt - 1] == some(judgement)
    :loosened(bolt) => changes_only(bolt, was, now)
      and was.results[bolt - 1] is not none
      and now.results[bolt - 1] is none
    :released => now.is_released and not was.is_released and now.results == was.results
  }
}

// Whether the part has this bolt, and its other bolts and its release are as they were.
fn changes_only(bolt: Int, was: Part, now: Part) -> Bool {
  1 <= bolt <= was.results.size
    and now.results.size == was.results.size
    and now.is_released == was.is_released
    and every index in 0..was.results.size {
      index == bolt - 1 or now.results[index] == was.results[index]
    }
}
