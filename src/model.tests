// Compares the stored records with a plain model that's written from the spec's words.
import ./events { Stamp }
import ./joints { Kind, Supply }
import ./refusal { Refusal }
import ./samples { as_pump }
import ./state { State }

// A water pump's pattern.
const pattern = [1, 3, 2, 4]

// The model only keeps a log of what was done, and works out the rest from that.
type Deed = tightened(bolt: Int, is_good: Bool) | loosened(bolt: Int) | released
type Standing = loose | good | bad

fn standing(log: [Deed], bolt: Int) -> Standing {
  for _, deed in reverse log {
    if deed == :tightened(bolt, true) { return :good }
    if deed == :tightened(bolt, false) { return :bad }
    if deed == :loosened(bolt) { return :loose }
  }

  :loose
}

fn next_bolt(log: [Deed]) -> Int? {
  pattern.first_where(bolt => standing(log, bolt) is not :good)
}

fn is_allowed(log: [Deed], deed: Deed) -> Bool {
  if log.has(:released) { return false }
  match deed {
    :tightened(bolt, _) => next_bolt(log) == some(bolt) and standing(log, bolt) is :loose
    :loosened(bolt) => standing(log, bolt) is not :loose
    :released => pattern.all(bolt => standing(log, bolt) is :good)
  }
}

type Bolt = Int where 0 <= it <= 5

// `advance` is there so that parts often get finished.
type Step = advance | tighten(Bolt, Kind) | loosen(Bolt) | release

fn take_step(edit state: State, serial: Str, deed: Deed, kind: Kind, seed: Int) {
  stamp = Stamp { station: "s1", at: Moment.epoch() }
  match deed {
    :tightened(bolt, _) =>
      _ = state.tighten(as_pump(serial), bolt, Supply { seed, script: [kind] }, stamp)
    :loosened(bolt) => _ = state.loosen(as_pump(serial), bolt, stamp)
    :released => state.release(as_pump(serial), stamp)
  }
}

// What an inspector learns from a part's history.
fn recorded_deeds(state: State, serial: Str) -> List<Deed> {
  state.history.all().under(serial).values().filter_map(event => match event.action {
    :begun | :reassigned(_, _) => none
    :tightened(done) => some(Deed.tightened(done.bolt, done.judgement.verdict is :good))
    :loosened(bolt) => some(Deed.loosened(bolt))
    :released => some(Deed.released)
  })
}

test "two parts' records agree with the model, whatever is done to them" (
  head_starts: [Bolt; 2],
  steps: List<(Bool, Step)>,
  seed: Int,
) {
  serials = ["P1", "P10"]
  var state = State(), logs = [List<Deed>(), List<Deed>()], all_steps = List<(Bool, Step)>()
  for which, serial in serials {
    stamp = Stamp { station: "s1", at: Moment.epoch() }
    _ = state.open_part(serial, "water-pump", samples.all_recipes(), stamp)
    all_steps.grow_by(head_starts[which], (which == 0, :advance))
  }

  for (is_first, step) in all_steps + steps {
    which = if is_first { 0 } else { 1 }
    (deed, kind): (Deed, Kind) = match step {
      :advance => (:tightened(next_bolt(logs[which]) else 1, true), :sound)
      :tighten(bolt, joint) => (:tightened(bolt, joint is :sound), joint)
      :loosen(bolt) => (:loosened(bolt), :sound)
      :release => (:released, :sound)
    }

    if is_allowed(logs[which], deed) {
      take_step(edit state, serials[which], deed, kind, seed)
      logs[which].push(deed)
    } else {
      expect take_step(edit state, serials[which], deed, kind, seed) fails Refusal(_)
    }

    for index, log in logs {
      part = state.part(serials[index])
      expect part.good_count() == pattern.count(bolt => standing(log, bolt) is :good)
      expect (part.next_bolt(), part.is_released) == (next_bolt(log), log.has(:released))
      expect state.history.count_under(serials[index]) == 1 + log.size
      expect recorded_deeds(state, serials[index]) == log
    }
  }
}
