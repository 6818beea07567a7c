// Writes the fields of replies, as `name=value` words. A value that's absent is written as a dash.
import ./events { Event, Tightening }
import ./judge { Judgement }
import ./parts { HoldReason, Part }
import ./recipes { Recipe }
import ./units { Name }

// A reply of several lines. The first says how many more there are.
pub fn listing(heading: Str, lines: [Text]) -> Text {
  var reply = "OK lines={lines.size}"
  if not heading.is_empty() { reply.add(" {heading}") }
  for line in lines { reply.add("\n{line}") }
  reply
}

// Ends a listing's first line with the warning that a failing disk could later contradict it.
pub fn with_storage_warning(take reply: Text) -> Text {
  reply.insert(reply.find_or_end('\n'), " storage=failing")
  reply
}

pub fn recipe(limits: Recipe) -> Text { "recipe={limits.name} {limit_fields(limits)}" }

fn limit_fields(limits: Recipe) -> Text {
  var fields: List<Text> = [
    "pattern={limits.pattern.map(bolt => "{bolt}").join(",")}",
    "rundown={limits.rundown.min}..{limits.rundown.max}",
    "max_drag={limits.max_drag}",
    "snug_torque={limits.snug_torque}",
    "target_torque={limits.target_torque}",
    "torque={limits.torque.min}..{limits.torque.max}",
    "angle={limits.angle.min}..{limits.angle.max}",
  ]
  if limits.hold_on is some(verdicts) {
    fields.push("hold_on={verdicts.map(verdict => verdict.name).join(",")}")
  }

  if limits.max_failures is some(limit) { fields.push("max_failures={limit}") }
  fields.join(" ")
}

pub fn summary(serial: Name, part: Part) -> Text {
  status: Text = match part.status {
    :clear => ""
    :held(reasons) => " hold={reasons.map(reason => reason.word()).join(",")}"
    :scrapped(reason) => " scrap={reason}"
  }

  released = yes_or_no(part.is_released)
  "part={serial} recipe={part.recipe.name} released={released} {progress(part)}{status}"
}

// What a line ends with. Unlike other fields, it's left out if there's none.
pub fn hold_suffix(hold: HoldReason?) -> Text {
  if hold is some(reason) { " hold={reason.word()}" } else { "" }
}

pub fn progress(part: Part) -> Text {
  "done={part.good_count()}/{part.results.size} next={or_dash(part.next_bolt())}"
}

pub fn tightening(done: Tightening) -> Text {
  "bolt={done.bolt} attempt={done.attempt} {figures(done.judgement)} stage={done.stage.name}"
}

pub fn event(logged: Event) -> Text {
  action: Text = match logged.action {
    :begun => "begun"
    :tightened(done) => "tightened {tightening(done)}{hold_suffix(done.hold)}"
    :retightened(done) => "retightened {tightening(done)}{hold_suffix(done.hold)}"
    :loosened(bolt) => "loosened bolt={bolt}"
    :released => "released"
    :reassigned(to, from) => "reassigned to={to} from={from.name} {limit_fields(from)}"
    :held(reason) => "held reason={reason}"
    :resumed(reason) => "resumed reason={reason}"
    :resumed_from(reason, hold) => "resumed reason={reason} ended={hold}"
    :scrapped(reason) => "scrapped reason={reason}"
  }

  "at={logged.stamp.at} station={logged.stamp.station} action={action}"
}

pub fn figures(judgement: Judgement) -> Text {
  Judgement { verdict, torque, peak, seating } = judgement
  angles = "seated_at={or_dash(seating?.at)} angle={or_dash(seating?.angle)}"
  "verdict={verdict.name} torque={torque} peak={peak} {angles}"
}

pub fn yes_or_no(answer: Bool) -> Str {
  if answer { "yes" } else { "no" }
}

fn or_dash(number: Int?) -> Text {
  if number is some(known) { "{known}" } else { "-" }
}
