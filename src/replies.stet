// Writes the fields of replies, as `name=value` words. A value that's absent is written as a dash.
import ./events { Event, Tightening }
import ./judge { Judgement }
import ./parts { Part }

// A reply of several lines. The first says how many more there are.
pub fn listing(heading: Str, lines: [Text]) -> Text {
  var reply = "OK lines={lines.size} {heading}"
  for line in lines { reply.add("\n{line}") }
  reply
}

pub fn progress(part: Part) -> Text {
  "done={part.good_count()}/{part.results.size} next={or_dash(part.next_bolt())}"
}

pub fn tightening(done: Tightening) -> Text {
  "bolt={done.bolt} attempt={done.attempt} {figures(done.judgement)} stage={done.stage.name}"
}

pub fn event(logged: Event) -> Text {
  action: Text = match logged.action {
    :begun => "begun"
    :tightened(done) => "tightened {tightening(done)}"
    :loosened(bolt) => "loosened bolt={bolt}"
    :released => "released"
  }

  "at={logged.stamp.at} station={logged.stamp.station} action={action}"
}

fn figures(judgement: Judgement) -> Text {
  Judgement { verdict, torque, peak, seating } = judgement
  angles = "seated_at={or_dash(seating?.at)} angle={or_dash(seating?.angle)}"
  "verdict={verdict.name} torque={torque} peak={peak} {angles}"
}

pub fn yes_or_no(answer: Bool) -> Str {
  if answer { "yes" } else { "no" }
}

fn or_dash(number: Int?) -> Text {
  if number is some(known) { "{known}" } else { "-" }
}
