// The changes that stations make to the records. Each is stored by `save`, with its event.
part of state

// Returns the part with this serial number, and begins its record if it's new.
pub fn State.open_part(
  edit self,
  serial: Name,
  recipe_name: Name,
  recipes: [Recipe],
  stamp: Stamp,
) -> Part {
  // A part that's been begun can be taken up again with its own recipe, while it's open.
  claim if (old @parts).row(serial) is some(known) {
    identical(self, old self) and succeeds == (known.is_open() and known.recipe.name == recipe_name)
  }

  // A new one gets the recipe that was asked for.
  claim if (old @parts).row(serial) is none {
    succeeds == recipes.any(each => each.name == recipe_name)
      and if succeeds {
        recipes.has(result.recipe) and @has_logged(old self, serial, stamp, :begun)
      }
  }

  claim if succeeds {
    @parts.row(serial) == some(result) and result.recipe.name == recipe_name
  }

  if @parts.get(serial) is some(known) {
    known.check_is_open()
    if known.recipe.name != recipe_name { fail Refusal.wrong_recipe }
    return known
  }

  part = Part(find_recipe(recipes, recipe_name))
  @save(serial, part, stamp, :begun)
  part
}

fn find_recipe(recipes: [Recipe], name: Name) -> Recipe {
  recipes.first_where(each => each.name == name) else fail Refusal.unknown_recipe
}

// Gives a part the recipe that now has this name. Returns the part as it now stands.
pub fn State.reassign(
  edit self,
  selection: Selection,
  recipe_name: Name,
  recipes: [Recipe],
  stamp: Stamp,
) -> Part {
  claim succeeds
    == ((old @parts).row(selection.serial) is some(was)
      and was.recipe.name == selection.recipe
      and was.is_open()
      and was.is_loose()
      and recipes.any(each => each.name == recipe_name))
  claim if fails { identical(self, old self) }
  claim if succeeds {
    @parts.row(selection.serial) == some(result)
      and result.recipe.name == recipe_name
      and recipes.has(result.recipe)
  }

  // The history gets who did it and the old limits, unless the part had that very recipe.
  claim if succeeds and (old @parts).row(selection.serial) is some(was) {
    if result.recipe == was.recipe {
      identical(self, old self)
    } else {
      @has_logged(old self, selection.serial, stamp, :reassigned(recipe_name, was.recipe))
    }
  }

  before = @selected_part(selection)
  before.check_is_open()  // These refusals come before unknown_recipe.
  var part = before
  part.reassign(find_recipe(recipes, recipe_name))
  if part.recipe == before.recipe { return before }
  @save(selection.serial, part, stamp, :reassigned(recipe_name, before.recipe))
  part
}

// Runs the wrench on the supply's next joint. Returns what happened, and the part as it now stands.
pub fn State.tighten(
  edit self,
  selection: Selection,
  bolt: Int,
  supply: Supply,
  stamp: Stamp,
) -> (Tightening, Part) {
  // An open part's next bolt is never refused if it's loose, and what's returned is on record.
  claim succeeds
    == ((old @parts).row(selection.serial) is some(was)
      and was.recipe.name == selection.recipe
      and was.is_open()
      and was.next_bolt() == some(bolt)
      and was.results[bolt - 1] is none)
  claim if succeeds {
    result.0.bolt == bolt
      and @parts.row(selection.serial) == some(result.1)
      and @has_logged(old self, selection.serial, stamp, :tightened(result.0))
  }

  var part = @selected_part(selection)
  tightening = @run_wrench(selection.serial, edit part, bolt, supply)
  @save(selection.serial, part, stamp, :tightened(tightening))
  (tightening, part)
}

// Loosens a bolt and tightens it again, as one event. Returns the same as `tighten`.
pub fn State.retighten(
  edit self,
  selection: Selection,
  bolt: Int,
  supply: Supply,
  stamp: Stamp,
) -> (Tightening, Part) {
  // Any result can be done over, good or bad, so long as the bolts before it are good.
  claim succeeds
    == ((old @parts).row(selection.serial) is some(was)
      and was.recipe.name == selection.recipe
      and was.is_open()
      and was.has_turn(bolt)
      and was.results[bolt - 1] is not none)
  claim if succeeds {
    result.0.bolt == bolt
      and @parts.row(selection.serial) == some(result.1)
      and @has_logged(old self, selection.serial, stamp, :retightened(result.0))
      and @joints_used == old @joints_used + 1
  }

  // It never leaves the bolt loose, and never touches another.
  claim if fails { identical(self, old self) }
  claim if succeeds and (old @parts).row(selection.serial) is some(was) {
    result.1.results.size == was.results.size and every index, latest in result.1.results {
      latest == if index == bolt - 1 { some(result.0.judgement) } else { was.results[index] }
    }
  }

  var part = @selected_part(selection)
  part.loosen(bolt)
  tightening = @run_wrench(selection.serial, edit part, bolt, supply)
  @save(selection.serial, part, stamp, :retightened(tightening))
  (tightening, part)
}

// Uses up a joint and stores its curve. The part gets the verdict and any hold, but isn't saved.
fn State.run_wrench(
  edit self,
  serial: Name,
  edit part: Part,
  bolt: Int,
  supply: Supply,
) -> Tightening {
  part.check_can_tighten(bolt)
  run = wrench.tighten(part.recipe, supply.joint(@joints_used, part.recipe))
  @joints_used += 1

  judgement = part.record(bolt, run.curve)
  hold = @due_hold(serial, part.recipe, bolt, judgement.verdict)
  if hold is some(reason) { part.hold(reason) }

  attempt = @attempts(serial, bolt) + 1
  @curves.insert((serial, bolt, attempt), run.curve)
  Tightening { bolt, attempt, stage: run.stage, judgement, hold }
}

// Returns the part as it now stands.
pub fn State.loosen(edit self, selection: Selection, bolt: Int, stamp: Stamp) -> Part {
  claim succeeds
    == ((old @parts).row(selection.serial) is some(was)
      and was.recipe.name == selection.recipe
      and was.is_open()
      and was.results.get(bolt - 1) is some(some(_)))
  claim if succeeds {
    @parts.row(selection.serial) == some(result)
      and @has_logged(old self, selection.serial, stamp, :loosened(bolt))
  }

  var part = @selected_part(selection)
  part.loosen(bolt)
  @save(selection.serial, part, stamp, :loosened(bolt))
  part
}

pub fn State.release(edit self, selection: Selection, stamp: Stamp) {
  claim succeeds
    == ((old @parts).row(selection.serial) is some(was)
      and was.recipe.name == selection.recipe
      and was.is_open()
      and was.next_bolt() is none)
  claim if succeeds { @has_logged(old self, selection.serial, stamp, :released) }

  var part = @selected_part(selection)
  part.release()
  @save(selection.serial, part, stamp, :released)
}

pub fn State.hold(edit self, serial: Name, reason: Name, stamp: Stamp) {
  claim succeeds
    == ((old @parts).row(serial) is some(was)
      and not was.is_final()
      and was.find_hold(reason) is none)
  claim if fails { identical(self, old self) }
  claim if succeeds { @has_logged(old self, serial, stamp, :held(reason)) }

  var part = @part(serial)
  part.hold(:stated(reason))
  @save(serial, part, stamp, :held(reason))
}

// Ends the hold that's named, or else the part's only one.
pub fn State.resume(edit self, serial: Name, reason: Name, named: Name?, stamp: Stamp) {
  claim succeeds
    == ((old @parts).row(serial) is some(was)
      and was.find_hold(named) is not none
      and not (old self).is_own_work(serial, stamp.station))
  claim if fails { identical(self, old self) }
  claim if succeeds {
    @has_logged(old self, serial, stamp, Action.resumption(reason, named))
  }

  var part = @part(serial)
  place = part.resume(named)
  if @has_tightened(serial, stamp.station) { fail Refusal.own_work }
  @save(serial, part, stamp, Action.resumption(reason, named), ended_hold: place)
}

pub fn State.scrap(edit self, serial: Name, reason: Name, stamp: Stamp) {
  claim succeeds == ((old @parts).row(serial)?.status is some(:held(_)))
  claim if fails { identical(self, old self) }
  claim if succeeds { @has_logged(old self, serial, stamp, :scrapped(reason)) }

  var part = @part(serial)
  part.scrap(reason)
  @save(serial, part, stamp, :scrapped(reason))
}

// If the change is a resumption, `ended_hold` is the place that its hold had among the part's.
fn State.save(
  edit self,
  serial: Name,
  part: Part,
  stamp: Stamp,
  action: Action,
  ended_hold: Int? = none,
) {
  @parts.put(serial, part)
  @history.insert((serial, @history.count_under(serial) + 1), Event { stamp, action })
  @update_hold_stamps(serial, part, stamp, ended_hold)
}

// Whether this is the part's next event since `before`, and no other part has changed.
spec fn State.has_logged(self, before: State, serial: Name, stamp: Stamp, action: Action) -> Bool {
  @parts.differs_only_at(before.parts, serial)
    and @history.row((serial, before.history.count_in(:under(serial)) + 1))
      == some(Event { stamp, action })
}
