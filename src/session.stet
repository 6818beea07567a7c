// Carries out one connection's commands. A change gets its reply only once it's on disk.
import server/rules
import ./protocol { Command }
import ./recipes { Recipe }
import ./refusal { Refusal }
import ./state { database, State }

// Returns the reply.
pub fn run(command: Command, recipes: [Recipe]) -> Text {
  match command {
    :select(serial, recipe) => {
      part = change((state, _) => state.open_part(serial, recipe, recipes))
      "OK part={serial} recipe={part.recipe.name}"
    }
  }
}

type Outcome<T: Copy + Owned> = saved(T) | refused(Refusal)

// Saves all of the edits that `apply` makes, or none if it's refused.
fn change<T: Copy + Owned>(apply: fn(edit State, Moment) -> T fails Refusal) -> T {
  // database.change can't pass on a Refusal, so that comes out in its result.
  outcome = database.change(rules.no_caller(), (state, tx) => {
    Outcome<T>.saved(apply(edit state, tx.now)) catch refusal {
      tx.rollback()
      Outcome<T>.refused(refusal)
    }
  })

  match outcome {
    :saved(value) => value
    :refused(refusal) => fail refusal
  }
}
