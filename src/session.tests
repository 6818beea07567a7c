// Compares the real server with a plain model of its stations and parts, reply by reply.
import server/scenarios
import ./samples
import ./scenes/helpers {
  ask, name_station, restart, select, send, tighten_well, with_recipes, with_server,
}

type Station = a | b
type Serial = p1 | p10
type Bolt = Int where 0 <= it <= 6

table Product | recipe: Str  | pattern: [Int] {
  pump        | "water-pump" | [1, 3, 2, 4]
  hub         | "wheel-hub"  | [1, 3, 5, 2, 4]
  clamp       | "clamp"      | [1, 2]
}

// A verdict can begin a hold for either of the last two.
type Reason = audit | stripped | max_failures
type Ruling = hold(Reason) | resume(Reason?) | scrap

// `advance`, `finish` and the `_all` steps are there so that parts often get somewhere.
type Step =
  | name
  | select(Serial, Product)
  | select_unknown_recipe
  | reassign(Product)
  | reassign_unknown_recipe
  | position(Bolt)
  | trigger
  | loosen
  | retighten
  | release
  | rule(Ruling, Serial)
  | advance
  | finish
  | loosen_all
  | retighten_all
  | cut_power
  | correct_pump

type Steps = List<(Station, Step)> where it.size <= 24

table Joint | verdict: Str {
  sound     | "good"
  hard      | "angle_low"
  stripped  | "stripped"
}

data ModelStation {
  is_named: Bool = false,
  selection: (Serial, Product)? = none,
  bolt: Int? = none,
}

data ModelPart {
  product: Product,
  limits: Text,
  figures: Map<Int, Text> = Map(),  // What the station was told of each bolt that isn't loose.
  attempts: Map<Int, Int> = Map(),
  is_released: Bool = false,
  holds: List<(Reason, Station)> = [],  // Why it's held, and by whom, oldest first.
  scrap: Text? = none,
  history: List<Text> = [],
}

data Model {
  script: List<Joint>,  // The wrench meets these in turn.
  stations: [ModelStation; 2] = [ModelStation {}; 2],
  parts: Map<Serial, ModelPart> = Map(),
  pulls: Int = 0,
  pump_angle_max: Int = 80,
  restarts: Int = 0,  // A station makes a new connection after each.
}

// The model expects `ERR` and this word, which it spells out for itself.
data Refused { word: Text }

// What the recipes file now says.
fn Model.limits(self, product: Product) -> Text {
  match product {
    :pump => "pattern=1,3,2,4 rundown=720..1440 max_drag=2.00 snug_torque=6.00 target_torque=25.00 torque=23.00..27.00 angle=40..{@pump_angle_max}"
    :hub => "pattern=1,3,5,2,4 rundown=1440..2520 max_drag=8.00 snug_torque=30.00 target_torque=120.00 torque=112.00..128.00 angle=45..90"
    :clamp => "pattern=1,2 rundown=720..1440 max_drag=2.00 snug_torque=6.00 target_torque=25.00 torque=23.00..27.00 angle=40..{@pump_angle_max} hold_on=stripped,cross_threaded max_failures=2"
  }
}

fn ModelPart.is_good(self, bolt: Int) -> Bool {
  @figures.get(bolt) is some(told) and told.starts_with("verdict=good ")
}

fn ModelPart.next(self) -> Int? { @product.pattern.first_where(bolt => not @is_good(bolt)) }

fn ModelPart.progress(self) -> Text {
  next: Text = if @next() is some(bolt) { "{bolt}" } else { "-" }
  "done={@product.pattern.count(bolt => @is_good(bolt))}/{@product.pattern.size} next={next}"
}

fn ModelPart.summary(self, serial: Str) -> Text {
  released = if @is_released { "yes" } else { "no" }
  var line = "part={serial} recipe={@product.recipe} released={released} {@progress()}"
  line.add(@hold_field())
  if @scrap is some(reason) { line.add(" scrap={reason}") }
  line
}

fn ModelPart.hold_field(self) -> Text {
  if @holds.is_empty() { "" } else { " hold={@holds.map(hold => hold.0.name).join(",")}" }
}

fn ModelPart.is_held_for(self, reason: Reason) -> Bool { @holds.any(hold => hold.0 == reason) }

fn ModelPart.check_takes_work(self) {
  if @is_released { fail Refused { word: "released" } }
  if @scrap is not none { fail Refused { word: "scrapped" } }
  if not @holds.is_empty() { fail Refused { word: "held" } }
}

fn ModelPart.withdraw(edit self, bolt: Int) {
  if @figures.swap_remove(bolt) is none { fail Refused { word: "not_tightened" } }
}

// Gives a bolt its verdict, and the part any hold that this calls for. Returns the reply.
fn ModelPart.record(
  edit self,
  station: Station,
  action: Str,
  bolt: Int,
  verdict: Str,
  real_reply: Str,
) -> Text {
  @attempts.increment(bolt)
  figures = "verdict={verdict} {real_reply.words().list().first_items(8).last_items(4).join(" ")}"
  @figures[bolt] = figures
  told = "bolt={bolt} attempt={@attempts[bolt]} {figures} stage=final"
  earlier_failures = @tightenings().count(line => {
    line.contains(" bolt={bolt} ") and not line.contains(" verdict=good ")
  })

  if @product is :clamp and verdict == "stripped" {
    @holds.push((:stripped, station))
  } else if @product is :clamp and verdict != "good" and earlier_failures > 0 {
    @holds.push((:max_failures, station))
  }

  hold = @hold_field()
  @log(station, "{action} {told}{hold}")
  "{if verdict == "good" { "OK" } else { "NOK" }} {told} {@progress()}{hold}"
}

fn ModelPart.rule(edit self, station: Station, ruling: Ruling, serial: Serial) -> Text {
  if @holds.is_empty() { @check_takes_work() }
  if @holds.is_empty() and ruling is not :hold(_) { fail Refused { word: "not_held" } }
  match ruling {
    :hold(reason) => {
      if @is_held_for(reason) { fail Refused { word: "held" } }
      @holds.push((reason, station))
      @log(station, "held reason={reason.name}")
      "OK held={serial.name}"
    }
    :resume(named) => {
      if named is some(reason) and not @is_held_for(reason) { fail Refused { word: "not_held" } }
      if named is none and @holds.size > 1 { fail Refused { word: "which_hold" } }
      if @tightenings().any(line => line.contains(" station={station.name} ")) {
        fail Refused { word: "own_work" }
      }

      @holds.retain(hold => named is some(reason) and hold.0 != reason)
      ended: Text = if named is some(reason) { " ended={reason.name}" } else { "" }
      @log(station, "resumed reason={station.name}-says-fine{ended}")
      "OK resumed={serial.name}"
    }
    :scrap => {
      @holds.clear()
      @scrap = "{station.name}-says-scrap"
      @log(station, "scrapped reason={station.name}-says-scrap")
      "OK scrapped={serial.name}"
    }
  }
}

fn ModelPart.tightenings(self) -> List<Text> {
  @history.filter(
    line => line.words().has("action=tightened") or line.words().has("action=retightened")
  )
}

fn ModelPart.log(edit self, station: Station, action: Str) {
  @history.push("event={@history.size + 1} station={station.name} action={action}")
}

// Takes a step on the server and in the model, and compares their replies.
fn Model.take_step(edit self, station: Station, step: Step) {
  line: Text = match step {
    :name => "STATION {station.name}"
    :select(serial, product) => "SELECT {serial.name} {product.recipe}"
    :select_unknown_recipe => "SELECT p2 teapot"
    :reassign(product) => "REASSIGN {product.recipe}"
    :reassign_unknown_recipe => "REASSIGN teapot"
    :position(bolt) => "POSITION {bolt}"
    :trigger => "TRIGGER"
    :loosen => "LOOSEN"
    :retighten => "RETIGHTEN"
    :release => "RELEASE"
    :rule(:hold(reason), serial) => "HOLD {serial.name} {reason.name}"
    :rule(:resume(named), serial) =>
      "RESUME {serial.name} {station.name}-says-fine {named?.name else ""}".trim_end()
    :rule(:scrap, serial) => "SCRAP {serial.name} {station.name}-says-scrap"
    :advance => return @advance(station)
    :finish => {
      for _ in 0..8 { @advance(station) }
      return
    }
    :loosen_all | :retighten_all => {
      for bolt in 1..=5 {
        @take_step(station, :position(bolt))
        @take_step(station, if step is :loosen_all { :loosen } else { :retighten })
      }

      return
    }
    :correct_pump => {
      @pump_angle_max += 1
      corrected = samples.file_with_clamp().replace(`"max": 80`, "\"max\": {@pump_angle_max}")
      scenarios.write_file("recipes.json", corrected)
      @take_step(station, :cut_power)
      return @take_step(station, :name)
    }
    :cut_power => {
      restart()
      @restarts += 1
      @stations = [ModelStation {}; 2]
      return
    }
  }

  reply = send("{station.name}{@restarts}", line)
  expected = @reply_to(station, step, reply) catch refused { "ERR {refused.word}" }
  expect reply == expected
}

// Tightens the next bolt of the station's part, after loosening it if it's bad. If the part is
// held, the other station tries to resume it.
fn Model.advance(edit self, station: Station) {
  (serial, _) = @stations[Int(station)].selection else return
  bolt = @parts[serial].next() else return
  if @parts[serial].holds.first() is some((reason, _)) {
    named = if @parts[serial].holds.size > 1 { some(reason) } else { none }
    @take_step(if station is :a { :b } else { :a }, :rule(:resume(named), serial))
  }

  @take_step(station, :position(bolt))
  if @parts[serial].figures.has(bolt) { @take_step(station, :loosen) }
  @take_step(station, :trigger)
}

// Only a tightening's figures are taken from the real reply.
fn Model.reply_to(edit self, station: Station, step: Step, real_reply: Str) -> Text {
  match step {
    :name => @name(station)
    :select(serial, product) => @select(station, (serial, product))
    :select_unknown_recipe => @select(station, none)
    :reassign(product) => @reassign(station, product)
    :reassign_unknown_recipe => @reassign(station, none)
    :position(bolt) => @position(station, bolt)
    :trigger => @trigger(station, real_reply)
    :loosen => @loosen(station)
    :retighten => @retighten(station, real_reply)
    :release => @release(station)
    :rule(ruling, serial) => @rule(station, ruling, serial)
    :advance | :finish | :loosen_all | :retighten_all | :cut_power | :correct_pump =>
      panic("that step isn't one command")
  }
}

fn Model.name(edit self, station: Station) -> Text {
  @stations[Int(station)] = ModelStation { is_named: true }
  "OK station={station.name}"
}

// `wanted` is none for a new part with an unknown recipe.
fn Model.select(edit self, station: Station, wanted: (Serial, Product)?) -> Text {
  is_named = @stations[Int(station)].is_named
  @stations[Int(station)] = ModelStation { is_named }
  if not is_named { fail Refused { word: "no_station" } }
  (serial, product) = wanted else fail Refused { word: "unknown_recipe" }

  limits = @limits(product)
  edit part = @parts.get_or_insert(serial, ModelPart { product, limits })
  part.check_takes_work()
  if part.product != product { fail Refused { word: "wrong_recipe" } }
  if part.history.is_empty() { part.log(station, "begun") }
  @stations[Int(station)].selection = wanted
  "OK part={serial.name} recipe={product.recipe} {part.progress()}"
}

// `wanted` is none for an unknown recipe.
fn Model.reassign(edit self, station: Station, wanted: Product?) -> Text {
  selection = replace(edit @stations[Int(station)].selection, none)
  @stations[Int(station)].bolt = none
  serial = @current_serial(selection)
  @parts[serial].check_takes_work()
  product = wanted else fail Refused { word: "unknown_recipe" }

  limits = @limits(product)
  edit part = @parts[serial]
  if not part.figures.is_empty() { fail Refused { word: "loosen_first" } }
  if product != part.product or limits != part.limits {
    part.log(station, "reassigned to={product.recipe} from={part.product.recipe} {part.limits}")
  }

  part.product = product
  part.limits = limits
  @stations[Int(station)].selection = (serial, product)
  "OK part={serial.name} recipe={product.recipe} {part.progress()}"
}

fn Model.position(edit self, station: Station, bolt: Int) -> Text {
  @stations[Int(station)].bolt = none
  part = @parts[@current_serial(@stations[Int(station)].selection)]
  if not part.product.pattern.has(bolt) { fail Refused { word: "unknown_bolt" } }
  @stations[Int(station)].bolt = bolt
  "OK bolt={bolt} {part.progress()}"
}

fn Model.trigger(edit self, station: Station, real_reply: Str) -> Text {
  (serial, bolt) = @bolt_to_turn(station)
  part = @parts[serial]
  if part.is_good(bolt) { fail Refused { word: "already_done" } }
  if part.figures.has(bolt) { fail Refused { word: "loosen_first" } }
  if part.next() != some(bolt) { fail Refused { word: "out_of_order" } }
  verdict = @next_verdict()
  @parts[serial].record(station, "tightened", bolt, verdict, real_reply)
}

fn Model.loosen(edit self, station: Station) -> Text {
  (serial, bolt) = @bolt_to_turn(station)
  edit part = @parts[serial]
  part.withdraw(bolt)
  part.log(station, "loosened bolt={bolt}")
  "OK loosened={bolt} {part.progress()}"
}

fn Model.retighten(edit self, station: Station, real_reply: Str) -> Text {
  (serial, bolt) = @bolt_to_turn(station)
  var loosened = copy @parts[serial]
  loosened.withdraw(bolt)
  if loosened.next() != some(bolt) { fail Refused { word: "out_of_order" } }
  verdict = @next_verdict()
  @parts[serial].record(station, "retightened", bolt, verdict, real_reply)
}

fn Model.release(edit self, station: Station) -> Text {
  serial = @current_serial(@stations[Int(station)].selection)
  edit part = @parts[serial]
  part.check_takes_work()
  if part.next() is not none { fail Refused { word: "incomplete" } }
  part.is_released = true
  part.log(station, "released")
  "OK released={serial.name}"
}

fn Model.rule(edit self, station: Station, ruling: Ruling, serial: Serial) -> Text {
  if not @stations[Int(station)].is_named { fail Refused { word: "no_station" } }
  edit part = @parts.get(serial) else fail Refused { word: "unknown_part" }
  part.rule(station, ruling, serial)
}

// A station's part, so long as it still has the recipe that it was selected by.
fn Model.current_serial(self, selection: (Serial, Product)?) -> Serial {
  (serial, product) = selection else fail Refused { word: "no_part" }
  if product != @parts[serial].product { fail Refused { word: "wrong_recipe" } }
  serial
}

// The part and the bolt that the station's tool is on, so long as it may work there.
fn Model.bolt_to_turn(self, station: Station) -> (Serial, Int) {
  tool = @stations[Int(station)]
  if tool.selection is none { fail Refused { word: "no_part" } }
  bolt = tool.bolt else fail Refused { word: "no_position" }
  serial = @current_serial(tool.selection)
  @parts[serial].check_takes_work()
  (serial, bolt)
}

// Uses up a joint.
fn Model.next_verdict(edit self) -> Text {
  joint = @script[@pulls % @script.size]
  @pulls += 1
  joint.verdict
}

// An inspector has to find just what the stations did and were told.
fn ModelPart.inspect(self, serial: Str) {
  expect ask("HISTORY {serial}")[1..] == @history

  lines = ask("REPORT {serial}")
  expect lines[0].ends_with(" {@summary(serial)}")
  expect lines[1] == "recipe={@product.recipe} {@limits}"
  expect lines.size == 2 + @product.pattern.size
  for bolt in @product.pattern {
    figures: Str = if @figures.get(bolt) is some(told) { told } else { "verdict=-" }
    expect lines[1 + bolt] == "bolt={bolt} attempts={@attempts.get(bolt) else 0} {figures}"
  }

  // Only a wheel hub has a fifth bolt.
  heading = ask("CURVE {serial} 5")[0]
  if @attempts.get(5) is some(attempt) {
    expect heading.ends_with(" bolt=5 attempt={attempt}")
  } else {
    expect heading == if @product is :hub { "ERR no_curve" } else { "ERR unknown_bolt" }
  }
}

fn Model.inspect_holds(self) {
  held = Serial.all.filter_map(serial => {
    part = try @parts.get(serial)
    (_, station) = try part.holds.first()
    some("{part.summary(serial.name)} station={station.name}")
  })

  expect ask("HOLDS") == ["OK lines={held.size} more=no"] + held
}

fn compare(
  script: [Joint],
  first_parts: [Serial; 2],
  first_product: Product,
  steps: [(Station, Step)],
) {
  with_recipes(samples.file_with_clamp(), script.map(joint => joint.name), () => {
    var model = Model { script }
    for station in Station.all {
      model.take_step(station, :name)
      model.take_step(station, :select(first_parts[Int(station)], first_product))
    }

    for (station, step) in steps {
      model.take_step(station, step)
      model.inspect_holds()
    }

    for serial, part in model.parts { part.inspect(serial.name) }
  })
}

test "two stations' replies and two parts' records agree with the model" (
  first_parts: [Serial; 2],
  first_product: Product,
  steps: Steps,
) with scenarios {
  compare([:sound, :sound, :hard, :sound, :sound, :stripped], first_parts, first_product, steps)
}

test "they agree too when a clamp meets enough bad joints to be held" (
  script: [Joint; 5],
  other_part: Serial,
  steps: Steps,
) with scenarios {
  var all_steps: List<(Station, Step)> = [(:a, :finish)]
  all_steps.extend(steps)
  compare(script, [:p1, other_part], :clamp, all_steps)
}

type Rulings = List<(Station, Reason, Bool)> where it.size <= 16

test "they agree too when holds come and go on a clamp, whether or not a verdict began one" (
  first_joint: Joint,
  rulings: Rulings,
) with scenarios {
  var steps: List<(Station, Step)> = [(:a, :advance)]
  for (station, reason, is_hold) in rulings {
    steps.push((station, :rule(if is_hold { :hold(reason) } else { :resume(reason) }, :p1)))
  }

  steps.extend([(:b, :rule(:resume(none), :p1)), (:a, :finish), (:a, :release)])
  compare([first_joint, :sound, :sound], [:p1, :p1], :clamp, steps)
}

// This doesn't use the model, or look at the inspectors' replies.
test "a finished part is released just when each doubt that was raised has since been cleared" (
  rulings: Rulings,
) with scenarios {
  with_server(["sound"], () => {
    for station in Station.all { name_station(station.name) }
    select("line", "P1")
    tighten_well("line", [1, 3, 2, 4])

    var doubts = Set<Reason>()
    for (station, reason, is_raised) in rulings {
      if is_raised { doubts.add(reason) } else { doubts.swap_remove(reason) }
      command = if is_raised { "HOLD P1" } else { "RESUME P1 fine" }
      _ = send(station.name, "{command} {reason.name}")
    }

    expect send("line", "RELEASE") == if doubts.is_empty() { "OK released=P1" } else { "ERR held" }
  })
}
