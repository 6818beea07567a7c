// One part on the line, and the rules for working on it. Other modules can't write its fields.
part parts/upgrade

import server/store
import ./judge { Curve, Judgement }
import ./lists { is_removal_at }
import ./recipes { Recipe }
import ./refusal { Refusal }
import ./units { Name }
import ./verdicts { Verdict }

pub type HoldReason =
  | verdict(Verdict)  // The recipe's `hold_on` has this verdict.
  | max_failures      // A bolt has failed as often as the recipe allows.
  | stated(Name)      // A station asked for the hold.

// Stations know a hold by this word, so two reasons with the same one are the same hold.
pub fn HoldReason.word(self) -> Str {
  match self {
    :verdict(verdict) => verdict.name
    :max_failures => "max_failures"
    :stated(word) => word
  }
}

// The holds that are in force, oldest first.
pub type Holds = List<HoldReason> where not it.is_empty()

pub type Status = clear | held(Holds) | scrapped(reason: Name)

pub type Part {
  // A part has its own copy, so that a change to the recipes file doesn't rewrite its record.
  pub readonly recipe: Recipe,
  // Each bolt's latest result, starting with bolt 1. A loose bolt has none.
  pub readonly results: List<Judgement?>,
  pub readonly is_released: Bool = false,
  pub readonly status: Status = :clear,
}
  // Each bolt has one place for a result, so it can't be counted twice.
  claim @results.size == @recipe.pattern.size
  // A bolt only stands as good with figures that are inside the recipe's windows.
  claim every latest in @results {
    if latest is some(judgement) and judgement.verdict is :good { judgement.meets(@recipe) }
  }
  // A part is released only when every bolt's latest result is good.
  claim if @is_released {
    every latest in @results { is_good(latest) }
  }
  // A held or scrapped part isn't a released one.
  claim if @is_released { @status is :clear }

pub fn Part.new(recipe: Recipe) -> Part {
  claim result.recipe == recipe and result.is_open()
  claim every latest in result.results { latest is none }

  Part { recipe, results: List<Judgement?>.filled(recipe.pattern.size, none) }
}

fn is_good(latest: Judgement?) -> Bool {
  claim result == (latest is some(judgement) and judgement.verdict is :good)

  latest?.verdict == some(:good)
}

pub fn Part.good_count(self) -> Size { @results.count(is_good) }

// Whether no bolt has a result, good or bad.
pub fn Part.is_loose(self) -> Bool {
  claim result == every latest in @results { latest is none }

  @results.all(latest => latest is none)
}

// The first bolt in the pattern that isn't good yet.
pub fn Part.next_bolt(self) -> Int? {
  claim (result is none) == every latest in @results { is_good(latest) }
  claim if result is some(bolt) { @has_turn(bolt) and not is_good(@results[bolt - 1]) }

  // The pattern leaves out no bolt, so none can be bad when the search finds nothing.
  prove every index in 0..@results.size { @recipe.pattern.has(index + 1) }
  place = try @recipe.pattern.find_where(bolt => not is_good(@results[bolt - 1]))
  @recipe.pattern[place]
}

// Whether the pattern has this bolt, and all of the bolts before it are good.
pub fn Part.has_turn(self, bolt: Int) -> Bool {
  @recipe.pattern.find(bolt) is some(place)
    and every earlier in 0..place { is_good(@results[@recipe.pattern[earlier] - 1]) }
}

pub fn Part.check_has_bolt(self, bolt: Int) {
  if not (1 <= bolt <= @results.size) { fail Refusal.unknown_bolt }
}

// Whether stations may work on it.
pub fn Part.is_open(self) -> Bool { not @is_released and @status is :clear }

// Whether it has been released or scrapped.
pub fn Part.is_final(self) -> Bool { @is_released or @status is :scrapped(_) }

fn Part.check_is_not_final(self) {
  if @is_released { fail Refusal.released }
  if @status is :scrapped(_) { fail Refusal.scrapped }
}

pub fn Part.check_is_open(self) {
  @check_is_not_final()
  if @status is :held(_) { fail Refusal.held }
}

fn Part.check_is_held(self) {
  @check_is_not_final()
  if @status is :clear { fail Refusal.not_held }
}

pub fn Part.holds(self) -> [HoldReason] {
  if @status is :held(reasons) { reasons } else { [] }
}

// The place among `holds` of the one with this word. With no word, it's that of the only one.
pub fn Part.find_hold(self, named: Name?) -> Int? {
  claim (result is not none)
    == if named is some(word) {
      @holds().any(each => each.word() == word)
    } else {
      @holds().size == 1
    }

  claim if result is some(place) {
    0 <= place < @holds().size and if named is some(word) { @holds()[place].word() == word }
  }

  if named is some(word) { return @holds().find_where(each => each.word() == word) }
  if @holds().size == 1 { 0 } else { none }
}

// Fails if the tool has to stay locked on this bolt.
pub fn Part.check_can_tighten(self, bolt: Int) {
  @check_is_open()
  @check_has_bolt(bolt)
  if @results[bolt - 1] is some(latest) {
    fail if latest.verdict is :good { Refusal.already_done } else { Refusal.loosen_first }
  }

  if @next_bolt() != some(bolt) { fail Refusal.out_of_order }
}

// Judges a bolt's curve, and makes that its latest result.
pub fn Part.record(edit self, bolt: Int, curve: Curve) -> Judgement {
  // An open part's bolt can be tightened exactly when it's loose and its turn has come.
  claim succeeds
    == ((old self).is_open() and (old self).has_turn(bolt) and (old @results)[bolt - 1] is none)
  claim if fails { identical(self, old self) }

  // Only that bolt changes, and it's counted only if it's good.
  claim if succeeds {
    result == judge.judge(@recipe, curve)
      and @results[bolt - 1] == some(result)
      and @differs_only_at(bolt, old self)
      and @good_count() == (old self).good_count() + if result.verdict is :good { 1 } else { 0 }
  }

  @check_can_tighten(bolt)
  judgement = judge.judge(@recipe, curve)
  @results[bolt - 1] = judgement
  judgement
}

pub fn Part.loosen(edit self, bolt: Int) {
  // Any bolt that has a result can be loosened, in any order, while the part is open.
  spec has_result = 1 <= bolt <= (old @results).size and (old @results)[bolt - 1] is not none

  claim succeeds == (has_result and (old self).is_open())
  claim if fails { identical(self, old self) }

  // That withdraws its result, and no other.
  claim if succeeds {
    @results[bolt - 1] is none and @differs_only_at(bolt, old self)
  }

  @check_is_open()
  @check_has_bolt(bolt)
  if @results[bolt - 1] is none { fail Refusal.not_tightened }
  @results[bolt - 1] = none
}

pub fn Part.release(edit self) {
  claim succeeds == ((old self).is_open() and every latest in old @results { is_good(latest) })
  claim @is_released == (succeeds or old @is_released)
  claim @recipe == old @recipe and @results == old @results and @status == old @status

  @check_is_open()
  if @next_bolt() is not none { fail Refusal.incomplete }
  @is_released = true
}

pub fn Part.reassign(edit self, recipe: Recipe) {
  // No result is lost, and none is left standing under limits that didn't judge it.
  claim succeeds == ((old self).is_open() and every latest in old @results { latest is none })
  claim if fails { identical(self, old self) }
  claim if succeeds { @recipe == recipe and @is_loose() and @is_open() }

  @check_is_open()
  if not @is_loose() { fail Refusal.loosen_first }
  self = Part(recipe)
}

pub fn Part.hold(edit self, reason: HoldReason) {
  claim succeeds
    == (not (old self).is_final() and (old self).holds().all(each => each.word() != reason.word()))
  claim if succeeds { @holds() == (old self).holds() + [reason] } else { @status == old @status }
  claim @has_same_work(old self)

  @check_is_not_final()
  if @holds().any(each => each.word() == reason.word()) { fail Refusal.held }
  @status = :held(@holds() + [reason])
}

// Ends the hold with this word, or the only one. Returns the place that it had among `holds`.
pub fn Part.resume(edit self, named: Name?) -> Int {
  claim succeeds == ((old self).find_hold(named) is not none)
  claim if fails { @status == old @status }
  claim if succeeds {
    (old self).find_hold(named) == some(result)
      and is_removal_at(result, (old self).holds(), @holds())
      and not @is_final()
  }

  claim @has_same_work(old self)

  // No hold ends that the station didn't ask to end, and the part isn't open while one is left.
  claim every reason in (old self).holds() {
    if named is some(word) and reason.word() != word { @holds().has(reason) }
  }

  claim if (old self).holds().size > 1 { not @is_open() }

  @check_is_held()
  place = @find_hold(named)
    else fail if named is none { Refusal.which_hold } else { Refusal.not_held }
  var left = copy @holds()
  _ = left.remove(place)
  @status = if left.is_empty() { :clear } else { :held(left) }
  place
}

pub fn Part.scrap(edit self, reason: Name) {
  claim succeeds == ((old @status) is :held(_))
  claim @status == if succeeds { Status.scrapped(reason) } else { old @status }
  claim @has_same_work(old self)

  @check_is_held()
  @status = :scrapped(reason)
}

// Whether the two are alike in all but their status.
pub fn Part.has_same_work(self, other: Part) -> Bool {
  @recipe == other.recipe and @results == other.results and @is_released == other.is_released
}

spec fn Part.differs_only_at(self, bolt: Int, other: Part) -> Bool {
  @recipe == other.recipe
    and @is_released == other.is_released
    and @status == other.status
    and every index in 0..@results.size {
      index == bolt - 1 or @results[index] == other.results[index]
    }
}
