// Writes the fields of replies, as `name=value` words. A value that's absent is written as a dash.
import ./judge { Judgement }
import ./parts { Part }
import ./state { Tightening }

pub fn progress(part: Part) -> Text {
  "done={part.good_count()}/{part.results.size} next={or_dash(part.next_bolt())}"
}

pub fn tightening(done: Tightening) -> Text {
  "bolt={done.bolt} {figures(done.judgement)} stage={done.stage.name}"
}

fn figures(judgement: Judgement) -> Text {
  Judgement { verdict, torque, peak, seating } = judgement
  angles = "seated_at={or_dash(seating?.at)} angle={or_dash(seating?.angle)}"
  "verdict={verdict.name} torque={torque} peak={peak} {angles}"
}

fn or_dash(number: Int?) -> Text {
  if number is some(known) { "{known}" } else { "-" }
}
