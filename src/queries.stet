// The commands that only read, for inspectors.
import ./protocol { Query }
import ./recipes { Recipe }
import ./replies
import ./state { State }
import ./units { Name }

const page_size = 1_000

// Returns the reply.
pub fn run(state: State, recipes: [Recipe], query: Query) -> Text {
  match query {
    :recipes => replies.listing("", recipes.map(replies.recipe))
    :parts(after) => parts(state, after)
    :holds(after) => holds(state, after)
    :report(serial) => report(state, serial)
    :history(serial, after) => history(state, serial, after)
    :curve(serial, bolt, attempt) => curve(state, serial, bolt, attempt)
  }
}

fn parts(state: State, after: Name?) -> Text {
  start: Str = if after is some(serial) { serial } else { "" }
  rows = state.parts.all().after(start).limit(page_size + 1).to_list()
  page(rows.map(((serial, part)) => replies.summary(serial, part)))
}

fn holds(state: State, after: Name?) -> Text {
  start: Str = if after is some(serial) { serial } else { "" }
  page(state.oldest_holds(start, page_size + 1).map(((serial, oldest)) => {
    part = state.parts.get(serial) else panic("a held part has a record")
    "{replies.summary(serial, part)} station={oldest.station} at={oldest.at}"
  }))
}

// Has the limits that the part was judged by, and then each bolt's latest result.
fn report(state: State, serial: Name) -> Text {
  part = state.part(serial)
  var lines: List<Text> = [replies.recipe(part.recipe)]
  for index, latest in part.results {
    bolt = index + 1
    outcome: Text = if latest is some(judgement) { replies.figures(judgement) } else { "verdict=-" }
    lines.push("bolt={bolt} attempts={state.attempts(serial, bolt)} {outcome}")
  }

  replies.listing(replies.summary(serial, part), lines)
}

fn history(state: State, serial: Name, after: Int) -> Text {
  _ = state.part(serial)
  events = state.history.all().under(serial).after((serial, after)).limit(page_size + 1).to_list()
  page(events.map((((_, number), event)) => "event={number} {replies.event(event)}"))
}

fn curve(state: State, serial: Name, bolt: Int, wanted: Int?) -> Text {
  (part, attempts) = (state.part(serial), state.attempts(serial, bolt))

  // A bolt that only an earlier recipe had still has its curves.
  if attempts == 0 { part.check_has_bolt(bolt) }
  attempt = wanted else attempts
  samples = state.curve(serial, bolt, attempt)
  lines = List.filled_by(samples.size, degree => "{degree} {samples[degree]}")
  replies.listing("bolt={bolt} attempt={attempt}", lines)
}

// Takes one line more than fits, if there is one, to tell whether another page follows.
fn page(lines: [Text]) -> Text {
  replies.listing("more={replies.yes_or_no(lines.size > page_size)}", lines.first_items(page_size))
}
