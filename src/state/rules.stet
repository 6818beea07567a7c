// What must be true of every change to the records. These rules are proved of every command,
// including any that's added later. They also run after every change, and nothing is saved if one
// is broken. The log then names the first that was.
part of state

pub State is saved_state.Stored {
  // The rules of what's final stay here, since without a `proved require` of its own, this function
  // wouldn't pass the others on for each command to prove.
  fn rules(before: State, after: State, edit tx: saved_state.Tx) {
    var kept = tx.keeps_rule(
      "an event or a curve is never changed or removed",
      history_is_fixed(before, after),
    )
    proved require kept

    kept = tx.keeps_rule("a released part never changes", release_is_final(before, after))
    proved require kept

    kept = tx.keeps_rule("a scrapped part never changes", scrap_is_final(before, after))
    proved require kept

    rules_of_recipes(before, after, edit tx)
    rules_of_history(before, after, edit tx)
    rules_of_results(before, after, edit tx)
    rules_of_holds(before, after, edit tx)
  }
}

// What's final.

fn history_is_fixed(before: State, after: State) -> Bool {
  after.history.all_old_rows(before.history, _ => false)
    and after.curves.all_old_rows(before.curves, _ => false)
}

fn release_is_final(before: State, after: State) -> Bool {
  after.parts.all_old_rows(before.parts, part => not part.is_released)
}

fn scrap_is_final(before: State, after: State) -> Bool {
  after.parts.all_old_rows(before.parts, part => part.status is not :scrapped(_))
}

// A part's recipe.

fn rules_of_recipes(before: State, after: State, edit tx: saved_state.Tx) {
  var kept = tx.keeps_rule(
    "a part is never removed, and keeps its recipe until reassigned",
    recipe_lasts(before, after),
  )
  proved require kept

  kept =
    tx.keeps_rule("no result outlasts the recipe that judged it", no_result_is_stale(before, after))
  proved require kept
}

fn recipe_lasts(before: State, after: State) -> Bool {
  after.parts.all_changes(before.parts, (serial, old_part, new_part) => {
    was = old_part else return true
    now = new_part else return false
    now.recipe == was.recipe or after.has_new_event(before, serial, action => {
      action is :reassigned(to, from) and to == now.recipe.name and from == was.recipe
    })
  })
}

// A new result is judged by the part's recipe (see `backs`), so with this every standing one was.
fn no_result_is_stale(before: State, after: State) -> Bool {
  after.parts.all_changes(before.parts, (_, old_part, new_part) => {
    was = old_part else return true
    new_part is some(now) and (now.recipe == was.recipe or now.is_loose())
  })
}

// A part's history.

fn rules_of_history(before: State, after: State, edit tx: saved_state.Tx) {
  var kept =
    tx.keeps_rule("each change to a part is in its history", change_has_event(before, after))
  proved require kept

  kept =
    tx.keeps_rule("a result goes only by a loosening of its bolt", no_result_is_lost(before, after))
  proved require kept

  kept = tx.keeps_rule(
    "a new event is its part's next, and tells just what was done to it",
    event_explains_change(before, after),
  )
  proved require kept

  kept =
    tx.keeps_rule("each curve has its tightening in the history", curve_has_event(before, after))
  proved require kept
}

fn change_has_event(before: State, after: State) -> Bool {
  after.parts.all_changes(before.parts, (serial, _, _) => {
    after.has_new_event(before, serial, _ => true)
  })
}

fn no_result_is_lost(before: State, after: State) -> Bool {
  after.parts.all_changes(before.parts, (serial, old_part, new_part) => {
    was = old_part else return true
    now = new_part else return false
    keeps_results(was, now, none) or after.has_new_event(before, serial, action => {
      action is :loosened(bolt) | :retightened(Tightening { bolt, .. })
        and keeps_results(was, now, bolt)
    })
  })
}

// Whether each result that the part had still stands, but for that of the bolt that was loosened.
fn keeps_results(was: Part, now: Part, loosened: Int?) -> Bool {
  every index, latest in was.results {
    latest is none or loosened == some(index + 1) or now.results.get(index) == some(latest)
  }
}

fn event_explains_change(before: State, after: State) -> Bool {
  after.history.all_changes(before.history, ((serial, number), _, added) => {
    number == before.history.count_under(serial) + 1
      and added is some(event)
      and event.action.explains(before.parts.get(serial), after.parts.get(serial))
  })
}

fn curve_has_event(before: State, after: State) -> Bool {
  after.curves.all_changes(before.curves, ((serial, bolt, attempt), _, _) => {
    after.has_new_event(before, serial, action => {
      action.tightening() is some(done) and done.bolt == bolt and done.attempt == attempt
    })
  })
}

// A bolt's new result.

fn rules_of_results(before: State, after: State, edit tx: saved_state.Tx) {
  var kept =
    tx.keeps_rule("only the next bolt in the pattern gets a result", follows_pattern(before, after))
  proved require kept

  kept = tx.keeps_rule(
    "a bolt's result is the verdict on its latest curve",
    result_matches_curve(before, after),
  )
  proved require kept
}

// A bolt that has its turn is the next one as soon as it's loose.
fn follows_pattern(before: State, after: State) -> Bool {
  after.parts.all_changes(before.parts, (_, old_part, new_part) => {
    new_part is not some(now) or every index, latest in now.results {
      latest is none
        or (old_part is some(was)
          and (was.results.get(index) == some(latest) or was.has_turn(index + 1)))
    }
  })
    // A bolt that's done over may get the very result that it had, which only its event shows.
    and after.history.all_changes(before.history, ((serial, _), _, added) => {
      done = added?.action.tightening() else return true
      before.parts.get(serial) is some(was) and was.has_turn(done.bolt)
    })
}

fn result_matches_curve(before: State, after: State) -> Bool {
  after.history.all_changes(before.history, ((serial, _), _, added) => {
    added?.action.tightening() is not some(done) or after.backs(serial, done, before)
  })
}

// Whether a tightening is its bolt's next attempt since `before`, with the verdict on a new curve.
fn State.backs(self, serial: Name, done: Tightening, before: State) -> Bool {
  key = (serial, done.bolt, done.attempt)
  part = @parts.get(serial) else return false
  curve = @curves.get(key) else return false
  done.attempt == before.curves.count_under((serial, done.bolt)) + 1
    and not before.curves.has(key)
    and done.judgement == judge.judge(part.recipe, curve)
}

// A hold, from its beginning to its end.

fn rules_of_holds(before: State, after: State, edit tx: saved_state.Tx) {
  var kept = tx.keeps_rule(
    "a verdict has just the hold that it calls for",
    verdict_has_due_hold(before, after),
  )
  proved require kept

  kept = tx.keeps_rule("a held part isn't worked on or released", hold_stops_work(before, after))
  proved require kept

  kept = tx.keeps_rule(
    "a hold lasts until it's resumed or its part is scrapped",
    hold_lasts(before, after),
  )
  proved require kept

  kept = tx.keeps_rule("no station resumes its own work", own_work_is_not_resumed(before, after))
  proved require kept

  kept = tx.keeps_rule(
    "a hold is listed, with its event's stamp, just while it lasts",
    stamps_follow_holds(before, after),
  )
  proved require kept
}

fn verdict_has_due_hold(before: State, after: State) -> Bool {
  after.history.all_changes(before.history, ((serial, _), _, added) => {
    done = added?.action.tightening() else return true
    part = after.parts.get(serial) else return false
    done.hold == before.due_hold(serial, part.recipe, done.bolt, done.judgement.verdict)
  })
}

fn hold_stops_work(before: State, after: State) -> Bool {
  after.parts.all_changes(before.parts, (_, old_part, new_part) => {
    was = old_part else return true
    was.status is not :held(_) or (new_part is some(now) and now.has_same_work(was))
  })
}

fn hold_lasts(before: State, after: State) -> Bool {
  after.parts.all_changes(before.parts, (serial, old_part, new_part) => {
    was = old_part else return true
    now = new_part else return false
    now.holds().first_items(was.holds().size) == was.holds()
      or after.has_new_event(before, serial, action => {
        action is :scrapped(_)
          or (action.ended_hold(was) is some(place)
            and is_removal_at(place, was.holds(), now.holds()))
      })
  })
}

fn own_work_is_not_resumed(before: State, after: State) -> Bool {
  after.history.all_changes(before.history, ((serial, _), _, added) => {
    event = added else return true
    event.action is not :resumed(_) | :resumed_from(_, _)
      or not before.has_tightened(serial, event.stamp.station)
  })
}

fn stamps_follow_holds(before: State, after: State) -> Bool {
  after.history.all_changes(before.history, ((serial, _), _, added) => {
    event = added else return false
    if after.parts.get(serial)?.status is not some(:held(_)) { return not after.holds.has(serial) }

    (earlier, later) = (before.hold_stamps(serial), after.hold_stamps(serial))
    if before.parts.get(serial) is some(was) and event.action.ended_hold(was) is some(place) {
      is_removal_at(place, earlier, later)
    } else {
      later == earlier + [event.stamp]
    }
  })
    and after.holds.all_changes(before.holds, (serial, _, _) => {
      after.has_new_event(before, serial, _ => true)
    })
}

// What several rules share.

// Whether the part has gained such an event since `before`. This reads only that change's events.
fn State.has_new_event(self, before: State, serial: Name, fits: fn(Action) -> Bool) -> Bool {
  not @history.all_changes(before.history, ((owner, _), _, added) => {
    not (owner == serial and added is some(event) and fits(event.action))
  })
}
