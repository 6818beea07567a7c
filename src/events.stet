// What a part's history is made of.
import ./judge { Judgement }
import ./lists { is_removal_at }
import ./parts { HoldReason, Part }
import ./recipes { Recipe }
import ./units { Name }
import ./wrench { Stage }

// Who did something, and when.
pub data Stamp { station: Name, at: Moment }

pub data Tightening {
  bolt: Int,
  attempt: Int,  // Each bolt's tightenings are numbered from 1.
  stage: Stage,
  judgement: Judgement,
  hold: HoldReason? = none,  // Why it held the part, if it did.
}

pub type Action =
  | begun
  | tightened(Tightening)
  | loosened(bolt: Int)
  | released
  // The old recipe is kept whole, so that the verdicts before this event can still be checked.
  | reassigned(to: Name, from: Recipe)
  | held(reason: Name)
  | resumed(reason: Name)  // This ended the part's only hold, without naming it.
  | scrapped(reason: Name)
  | retightened(Tightening)                 // This stands for the bolt's loosening too.
  | resumed_from(reason: Name, hold: Name)  // This ended the hold that it names.

pub data Event { stamp: Stamp, action: Action }

// What the wrench did, if this action ran it.
pub fn Action.tightening(self) -> read Tightening? {
  claim (result is not none) == (self is :tightened(_) | :retightened(_))
  claim if result is some(done) { self == :tightened(done) or self == :retightened(done) }

  if self is :tightened(done) | :retightened(done) { done } else { none }
}

pub fn Action.resumption(reason: Name, named: Name?) -> Action {
  if named is some(hold) { :resumed_from(reason, hold) } else { :resumed(reason) }
}

// If this action is a resumption, the place among the part's holds of the one that it ends.
pub fn Action.ended_hold(self, part: Part) -> Int? {
  match self {
    :resumed(_) => part.find_hold(none)
    :resumed_from(_, hold) => part.find_hold(hold)
    else => none
  }
}

// Whether this action, and nothing else, takes a part from `before` to `after`. A part that's none
// has no record.
pub fn Action.explains(self, before: Part?, after: Part?) -> Bool {
  now = after else return false
  was = before else return self is :begun and now.is_open() and now.is_loose()

  match self {
    :begun => false
    :tightened(done) => records_only(done, was, now) and was.results[done.bolt - 1] is none
    :retightened(done) => records_only(done, was, now) and was.results[done.bolt - 1] is not none
    :loosened(bolt) => changes_only(bolt, was, now)
      and was.results[bolt - 1] is not none
      and now.results[bolt - 1] is none
      and now.status == was.status
    :released => now.is_released
      and not was.is_released
      and now.recipe == was.recipe
      and now.results == was.results
      and now.status == was.status
    :reassigned(to, from) => from == was.recipe
      and to == now.recipe.name
      and now.recipe != was.recipe
      and was.is_loose()
      and now.is_loose()
      and now.is_released == was.is_released
      and now.status == was.status
    :held(reason) => not was.is_final()
      and was.find_hold(reason) is none
      and now.holds() == was.holds() + [HoldReason.stated(reason)]
      and now.has_same_work(was)
    :resumed(_) | :resumed_from(_, _) => @ended_hold(was) is some(place)
      and is_removal_at(place, was.holds(), now.holds())
      and not now.is_final()
      and now.has_same_work(was)
    :scrapped(reason) =>
      was.status is :held(_) and now.status == :scrapped(reason) and now.has_same_work(was)
  }
}

// Whether the part now has this tightening's result and hold, and is otherwise as it was.
fn records_only(done: Tightening, was: Part, now: Part) -> Bool {
  changes_only(done.bolt, was, now)
    and now.results[done.bolt - 1] == some(done.judgement)
    and now.status == if done.hold is some(reason) { :held([reason]) } else { was.status }
}

// Whether the part has this bolt, and its recipe, its other bolts and its release are as they were.
fn changes_only(bolt: Int, was: Part, now: Part) -> Bool {
  1 <= bolt <= was.results.size
    and now.recipe == was.recipe
    and now.results.size == was.results.size
    and now.is_released == was.is_released
    and every index in 0..was.results.size {
      index == bolt - 1 or now.results[index] == was.results[index]
    }
}
