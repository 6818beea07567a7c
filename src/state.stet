// The stored tables, and how to look things up in them. Only this module's parts can change them.
part state/changes, state/history, state/hold_stamps, state/rules

import server/saved_state
import server/store
import ./events { Action, Event, Stamp, Tightening }
import ./joints { Supply }
import ./judge { Curve }
import ./lists { is_removal_at }
import ./parts { HoldReason, Part }
import ./recipes { Recipe }
import ./refusal { Refusal }
import ./units { Name }
import ./verdicts { Verdict }
import ./wrench

// The records are on disk, since a plant never stops making parts.
pub type State {
  pub readonly parts: store.Table<Name, Part, store.OnDisk> = store.Table(),
  // Each part's events are numbered from 1.
  pub readonly history: store.Table<(Name, Int), Event, store.OnDisk> = store.Table(),
  // The curve of every tightening, by serial number, bolt and attempt.
  curves: store.Table<(Name, Int, Int), Curve, store.OnDisk> = store.Table(),
  // Who began each hold that's in force, and when. It's in memory, where a hold that has ended
  // leaves nothing for a listing to skip over.
  holds: store.Table<Name, HoldStamps> = store.Table(),
  joints_used: Size = 0,
}

pub State is store.Tables

pub const database = saved_state.Database<State>.new()

pub fn State.new() -> State { State {} }

// How many times a bolt has been tightened.
pub fn State.attempts(self, serial: Name, bolt: Int) -> Int { @curves.count_under((serial, bolt)) }

pub fn State.curve(self, serial: Name, bolt: Int, attempt: Int) -> Curve {
  @curves.get((serial, bolt, attempt)) else fail Refusal.no_curve
}

pub fn State.part(self, serial: Name) -> Part { @parts.get(serial) else fail Refusal.unknown_part }

// A part, and the name of the recipe that a station has set its tool up for.
pub data Selection { serial: Name, recipe: Name }

// Another station may have reassigned the part since it was selected, so each command looks again.
pub fn State.selected_part(self, selection: Selection) -> Part {
  claim succeeds
    == (@parts.row(selection.serial) is some(part) and part.recipe.name == selection.recipe)
  claim if succeeds { @parts.row(selection.serial) == some(result) }

  part = @part(selection.serial)
  if part.recipe.name != selection.recipe { fail Refusal.wrong_recipe }
  part
}
