// The stored data, and the changes that can be made to it.
import server/saved_state
import server/store
import ./joints { Supply }
import ./judge { Judgement }
import ./parts { Part }
import ./recipes { Recipe }
import ./refusal { Refusal }
import ./units { Name }
import ./wrench { Stage }

// The tables are on disk, since a plant never stops making parts.
pub type State {
  parts: store.Table<Name, Part, store.OnDisk> = store.Table(),
  joints_used: Size = 0,
}

pub State is store.Tables

pub const database = saved_state.Database<State>.new()

pub State is saved_state.Stored {
  fn rules(_before: State, _after: State, edit _tx: saved_state.Tx) {}
}

pub fn State.part(self, serial: Name) -> Part { @parts.get(serial) else fail Refusal.unknown_part }

// Returns the part with this serial number, and begins its record if it's new.
pub fn State.open_part(edit self, serial: Name, recipe_name: Name, recipes: [Recipe]) -> Part {
  if @parts.get(serial) is some(known) {
    if known.is_released { fail Refusal.released }
    if known.recipe.name != recipe_name { fail Refusal.wrong_recipe }
    return known
  }

  recipe = recipes.first_where(each => each.name == recipe_name) else fail Refusal.unknown_recipe
  part = Part(recipe)
  @parts.insert(serial, part)
  part
}

pub data Tightening { bolt: Int, stage: Stage, judgement: Judgement }

// Runs the wrench on the supply's next joint. Returns what happened, and the part as it now stands.
pub fn State.tighten(edit self, serial: Name, bolt: Int, supply: Supply) -> (Tightening, Part) {
  var part = @part(serial)
  part.check_can_tighten(bolt)
  run = wrench.tighten(part.recipe, supply.joint(@joints_used, part.recipe))
  @joints_used += 1

  judgement = part.record(bolt, run.curve)
  @parts.put(serial, part)
  (Tightening { bolt, stage: run.stage, judgement }, part)
}

// Returns the part as it now stands.
pub fn State.loosen(edit self, serial: Name, bolt: Int) -> Part {
  var part = @part(serial)
  part.loosen(bolt)
  @parts.put(serial, part)
  part
}

pub fn State.release(edit self, serial: Name) {
  var part = @part(serial)
  part.release()
  @parts.put(serial, part)
}
