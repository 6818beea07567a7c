// Carries out one connection's commands. A change gets its reply only once it's on disk.
import server/rules
import server/store
import ./events { Stamp, Tightening }
import ./joints { Supply }
import ./parts { Part }
import ./protocol { Command }
import ./queries
import ./recipes { Recipe }
import ./refusal { Refusal }
import ./replies
import ./state { database, Selection, State }
import ./units { Name }

// What the server was started with.
pub data Setup { recipes: List<Recipe>, supply: Supply }

// A station's name, the part that it has selected, and the bolt that its tool is on.
pub type Session { station: Name? = none, selection: Selection? = none, bolt: Int? = none }

pub fn Session.new() -> Session { Session {} }

// Returns the reply.
pub fn Session.run(edit self, command: Command, setup: Setup) -> Text {
  // A station that asks for a part or a recipe, and doesn't get it, is left with no part.
  claim if fails and command is :select(_, _) | :reassign(_) { @selection is none }

  // It then turns no bolt, and has no part until it selects one.
  claim if (old @selection) is none { State.run_wrench never called and State.loosen never called }

  claim if (old @selection) is none and command is not :select(_, _) { @selection is none }

  match command {
    :station(name) => {
      self = Session { station: name }
      "OK station={name}"
    }
    :select(serial, recipe) => @select(serial, recipe, setup.recipes)
    :reassign(recipe) => @reassign(recipe, setup.recipes)
    :position(bolt) => @position(bolt)
    :trigger => @trigger(setup.supply)
    :loosen => @loosen()
    :retighten => @retighten(setup.supply)
    :release => @release()
    :hold(serial, reason) => {
      @change((state, stamp) => state.hold(serial, reason, stamp))
      "OK held={serial}"
    }
    :resume(serial, reason, hold) => {
      @change((state, stamp) => state.resume(serial, reason, hold, stamp))
      "OK resumed={serial}"
    }
    :scrap(serial, reason) => {
      @change((state, stamp) => state.scrap(serial, reason, stamp))
      "OK scrapped={serial}"
    }
    :query(query) => {
      is_settled = settle_changes()
      listing =
        store.read_state(database.state(), state => queries.run(state, setup.recipes, query))
      if is_settled { listing } else { replies.with_storage_warning(listing) }
    }
  }
}

// Waits until each change that has begun is saved or has failed, so that a listing tells what
// became of one whose reply was lost. An empty change does that, by taking its turn behind them.
// Returns false if the store turns even that away, as it does until it has taken a failed change
// back off the disk. The records can still be inspected, but a restart may find that change saved.
fn settle_changes() -> Bool {
  database.change(rules.no_caller(), (_, _) => {}) catch e {
    if not e.had_no_effect() { fail e }
    return false
  }

  true
}

fn Session.select(edit self, serial: Name, recipe: Name, recipes: [Recipe]) -> Text {
  @put_down()
  part = @change((state, stamp) => state.open_part(serial, recipe, recipes, stamp))
  @take_up(serial, part)
}

fn Session.reassign(edit self, recipe: Name, recipes: [Recipe]) -> Text {
  selection = @selected()
  @put_down()
  part = @change((state, stamp) => state.reassign(selection, recipe, recipes, stamp))
  @take_up(selection.serial, part)
}

// This comes before asking for a part or a recipe. If that's refused, the commands behind it
// mustn't go to the last one.
fn Session.put_down(edit self) {
  @selection = none
  @bolt = none
}

// Selects a part by the recipe that it now has. Returns the reply.
fn Session.take_up(edit self, serial: Name, part: Part) -> Text {
  @selection = Selection { serial, recipe: part.recipe.name }
  "OK part={serial} recipe={part.recipe.name} {replies.progress(part)}"
}

fn Session.position(edit self, bolt: Int) -> Text {
  @bolt = none  // The tool has left the last bolt, even if this is refused.

  selection = @selected()
  part = store.read_state(database.state(), state => state.selected_part(selection))
  part.check_has_bolt(bolt)
  @bolt = bolt
  "OK bolt={bolt} {replies.progress(part)}"
}

fn Session.trigger(self, supply: Supply) -> Text {
  (selection, bolt) = (@selected(), @bolt_under_tool())
  (tightening, part) = @change((state, stamp) => state.tighten(selection, bolt, supply, stamp))
  verdict_reply(tightening, part)
}

fn Session.retighten(self, supply: Supply) -> Text {
  (selection, bolt) = (@selected(), @bolt_under_tool())
  (tightening, part) = @change((state, stamp) => state.retighten(selection, bolt, supply, stamp))
  verdict_reply(tightening, part)
}

fn verdict_reply(tightening: Tightening, part: Part) -> Text {
  status = if tightening.judgement.verdict is :good { "OK" } else { "NOK" }
  hold = replies.hold_suffix(tightening.hold)
  "{status} {replies.tightening(tightening)} {replies.progress(part)}{hold}"
}

fn Session.loosen(self) -> Text {
  (selection, bolt) = (@selected(), @bolt_under_tool())
  part = @change((state, stamp) => state.loosen(selection, bolt, stamp))
  "OK loosened={bolt} {replies.progress(part)}"
}

fn Session.release(self) -> Text {
  selection = @selected()
  @change((state, stamp) => state.release(selection, stamp))
  "OK released={selection.serial}"
}

fn Session.selected(self) -> Selection { @selection else fail Refusal.no_part }
fn Session.bolt_under_tool(self) -> Int { @bolt else fail Refusal.no_position }

type Outcome<T: Copy + Owned> = saved(T) | refused(Refusal)

// Saves all of the edits that `apply` makes, or none if it's refused.
fn Session.change<T: Copy + Owned>(self, apply: fn(edit State, Stamp) -> T fails Refusal) -> T {
  station = @station else fail Refusal.no_station

  // database.change can't pass on a Refusal, so that comes out in its result.
  outcome = database.change(rules.no_caller(), (state, tx) => {
    Outcome<T>.saved(apply(edit state, Stamp { station, at: tx.now })) catch refusal {
      tx.rollback()
      Outcome<T>.refused(refusal)
    }
  })

  match outcome {
    :saved(value) => value
    :refused(refusal) => fail refusal
  }
}
