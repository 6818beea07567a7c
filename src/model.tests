// Compares the stored records with a plain model that's written from the spec's words.
import ./events { Stamp }
import ./joints { Kind, Supply }
import ./judge
import ./refusal { Refusal }
import ./samples
import ./state { Selection, State }
import ./units { Name }

table Product | recipe: Str  | pattern: [Int] {
  pump        | "water-pump" | [1, 3, 2, 4]
  hub         | "wheel-hub"  | [1, 3, 5, 2, 4]
}

type Station = a | b | c
type Reason = audit | cracked

// The model only keeps a log of what was done, and works out the rest from that.
type Deed =
  | tightened(bolt: Int, is_good: Bool, station: Station)
  | retightened(bolt: Int, is_good: Bool, station: Station)
  | loosened(bolt: Int)
  | released
  | reassigned(Product)
  | held(Reason)
  | resumed(Station, Reason?)
  | scrapped

type Standing = loose | good | bad

// Each part is begun as a water pump.
fn product(log: [Deed]) -> Product {
  for _, deed in reverse log {
    if deed is :reassigned(latest) { return latest }
  }

  :pump
}

fn standing(log: [Deed], bolt: Int) -> Standing {
  for _, deed in reverse log {
    if deed is :tightened(which, is_good, _) | :retightened(which, is_good, _) and which == bolt {
      return if is_good { :good } else { :bad }
    }

    if deed == :loosened(bolt) { return :loose }
  }

  :loose
}

fn next_bolt(log: [Deed]) -> Int? {
  product(log).pattern.first_where(bolt => standing(log, bolt) is not :good)
}

fn holds(log: [Deed]) -> List<Reason> {
  var reasons = List<Reason>()
  for deed in log {
    match deed {
      :held(reason) => reasons.push(reason)
      :resumed(_, some(ended)) => reasons.retain(reason => reason != ended)
      :resumed(_, none) | :scrapped => reasons.clear()
      else => {}
    }
  }

  reasons
}

fn is_held(log: [Deed]) -> Bool { not holds(log).is_empty() }

fn is_allowed(log: [Deed], deed: Deed) -> Bool {
  if log.has(:released) or log.has(:scrapped) { return false }
  if deed is not :held(_) and is_held(log) != (deed is :resumed(_, _) | :scrapped) { return false }
  match deed {
    :held(reason) => not holds(log).has(reason)
    :scrapped => true
    :resumed(_, some(reason)) if not holds(log).has(reason) => false
    :resumed(_, none) if holds(log).size > 1 => false
    :resumed(station, _) => not log.any(
      done => done is :tightened(_, _, who) | :retightened(_, _, who) and who == station
    )
    :tightened(bolt, _, _) => next_bolt(log) == some(bolt) and standing(log, bolt) is :loose
    :retightened(bolt, is_good, station) => is_allowed(log, :loosened(bolt))
      and is_allowed(log + [Deed.loosened(bolt)], :tightened(bolt, is_good, station))
    :loosened(bolt) => standing(log, bolt) is not :loose
    :released => product(log).pattern.all(bolt => standing(log, bolt) is :good)
    :reassigned(_) => product(log).pattern.all(bolt => standing(log, bolt) is :loose)
  }
}

type Bolt = Int where 0 <= it <= 6

// `advance` is there so that parts often get finished.
type Step =
  | advance
  | tighten(Bolt, Kind)
  | retighten(Bolt, Kind)
  | loosen(Bolt)
  | release
  | reassign(Product)
  | inspect(Ruling)

type Ruling = hold(Reason) | resume(Reason?) | scrap

fn take_step(
  edit state: State,
  selection: Selection,
  station: Station,
  deed: Deed,
  kind: Kind,
  seed: Int,
) {
  stamp = Stamp { station: station.name, at: Moment.epoch() }
  match deed {
    :tightened(bolt, _, _) =>
      _ = state.tighten(selection, bolt, Supply { seed, script: [kind] }, stamp)
    :retightened(bolt, _, _) =>
      _ = state.retighten(selection, bolt, Supply { seed, script: [kind] }, stamp)
    :loosened(bolt) => _ = state.loosen(selection, bolt, stamp)
    :released => state.release(selection, stamp)
    :reassigned(to) => _ = state.reassign(selection, to.recipe, samples.all_recipes(), stamp)
    :held(reason) => state.hold(selection.serial, reason.name, stamp)
    :resumed(_, none) => state.resume(selection.serial, "passed", none, stamp)
    :resumed(_, some(reason)) => state.resume(selection.serial, "passed", Name(reason.name), stamp)
    :scrapped => state.scrap(selection.serial, "cracked", stamp)
  }
}

fn station_of(stamp: Stamp) -> Station {
  Station.from_name(stamp.station) else panic("no such station")
}

// What an inspector learns from a part's history.
fn recorded_deeds(state: State, serial: Str) -> List<Deed> {
  state.history.all().under(serial).values().filter_map(event => match event.action {
    :begun => none
    :tightened(done) =>
      some(Deed.tightened(done.bolt, done.judgement.verdict is :good, station_of(event.stamp)))
    :retightened(done) =>
      some(Deed.retightened(done.bolt, done.judgement.verdict is :good, station_of(event.stamp)))
    :loosened(bolt) => some(Deed.loosened(bolt))
    :released => some(Deed.released)
    :reassigned(to, _) =>
      Product.all.first_where(each => each.recipe == to).map(each => Deed.reassigned(each))
    :held(word) => Reason.from_name(word).map(reason => Deed.held(reason))
    :resumed(_) => some(Deed.resumed(station_of(event.stamp), none))
    :resumed_from(_, word) =>
      Reason.from_name(word).map(reason => Deed.resumed(station_of(event.stamp), reason))
    :scrapped(_) => some(Deed.scrapped)
  })
}

// An inspector reads back through the history, and judges each curve by the limits of its time.
fn check_verdicts(state: State, serial: Str) {
  var recipe = state.part(serial).recipe
  for event in state.history.all().under(serial).values().reversed() {
    if event.action is :reassigned(_, from) { recipe = from }
    if event.action is :tightened(done) | :retightened(done) {
      expect done.judgement == judge.judge(recipe, state.curve(serial, done.bolt, done.attempt))
    }
  }
}

test "two parts' records agree with the model, whatever is done to them" (
  head_starts: [Bolt; 2],
  steps: List<(Bool, Station, Step)>,
  seed: Int,
) {
  serials = ["P1", "P10"]
  var state = State()
  var logs = [List<Deed>(), List<Deed>()]
  var all_steps = List<(Bool, Station, Step)>()
  for which, serial in serials {
    stamp = Stamp { station: "s1", at: Moment.epoch() }
    _ = state.open_part(serial, "water-pump", samples.all_recipes(), stamp)
    all_steps.grow_by(head_starts[which], (which == 0, :a, :advance))
  }

  for (is_first, station, step) in all_steps + steps {
    which = if is_first { 0 } else { 1 }
    (deed, kind): (Deed, Kind) = match step {
      :advance if is_held(logs[which]) => (:resumed(station, holds(logs[which])[0]), :sound)
      :advance => (:tightened(next_bolt(logs[which]) else 1, true, station), :sound)
      :tighten(bolt, joint) => (:tightened(bolt, joint is :sound, station), joint)
      :retighten(bolt, joint) => (:retightened(bolt, joint is :sound, station), joint)
      :loosen(bolt) => (:loosened(bolt), :sound)
      :release => (:released, :sound)
      :reassign(to) => (:reassigned(to), :sound)
      :inspect(:hold(reason)) => (:held(reason), :sound)
      :inspect(:resume(named)) => (:resumed(station, named), :sound)
      :inspect(:scrap) => (:scrapped, :sound)
    }

    selection = Selection { serial: serials[which], recipe: product(logs[which]).recipe }
    if is_allowed(logs[which], deed) {
      take_step(edit state, selection, station, deed, kind, seed)
      if deed != :reassigned(product(logs[which])) { logs[which].push(deed) }
    } else {
      expect take_step(edit state, selection, station, deed, kind, seed) fails Refusal(_)
    }

    for index, log in logs {
      part = state.part(serials[index])
      expect part.recipe.name == product(log).recipe
      expect part.good_count() == product(log).pattern.count(bolt => standing(log, bolt) is :good)
      expect (part.next_bolt(), part.is_released) == (next_bolt(log), log.has(:released))
      expect (part.status is :held(_), part.status is :scrapped(_))
        == (is_held(log), log.has(:scrapped))
      expect part.holds().map(hold => hold.word()) == holds(log).map(reason => reason.name)
      expect state.history.count_under(serials[index]) == 1 + log.size
      expect recorded_deeds(state, serials[index]) == log
    }
  }

  for serial in serials { check_verdicts(state, serial) }
}
