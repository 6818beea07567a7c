// The steps that scenes share. A scene runs the real main on a simulated network, disk and clock.
import server/scenarios { close, kill, power_loss, start, write_bytes }
import ../main
import ../samples

// Starting and stopping the server.

// It has the shipped recipes, and its wrench meets the kinds of joint in `script`, in turn.
pub fn with_server(script: [Str], scenario: fn()) {
  with_recipes(samples.recipes_file, script, scenario)
}

pub fn with_recipes(recipes: [u8], script: [Str], scenario: fn()) {
  var flags: List<Str> = ["--seed", "1"]
  for kind in script { flags.extend(["--joint", kind]) }
  with_files([("recipes.json", recipes)], flags, scenario)
}

const listen_flags: [Str] = ["--listen", "127.0.0.1:8090"]

pub fn with_files(files: [(Str, [u8])], flags: [Str], scenario: fn()) {
  scenarios.run(main.main, settings: listen_flags + flags, files: files, scenario)
}

// Returns what the server says of these recipes as it exits with 2.
pub fn refusal_of(recipes: [u8]) -> Text {
  var message = ""
  scenarios.run(main.main, autostart: false, files: [("recipes.json", recipes)], () => {
    outcome = scenarios.run_command(listen_flags.join(" "))
    expect outcome.exit_code == 2
    message = outcome.stderr
  })

  message
}

// Either ends the server at once. Only a power loss takes away what wasn't synced.
pub type Crash = power_loss | kill

// The stations' connections are dead afterwards, so close them or use other names.
pub fn crash(how: Crash) {
  match how {
    :power_loss => power_loss()
    :kill => kill()
  }
}

pub fn restart(how: Crash = :power_loss) {
  crash(how)
  start([])
}

pub fn restart_with(recipes: [u8]) {
  scenarios.write_file("recipes.json", recipes)
  restart()
}

// Working at a station.

// Sends a line on the named connection, which stays open. Returns the reply, or "" if there's none.
pub fn send(connection: Str, line: Str) -> Text {
  write_bytes(connection, "{line}\n", 10s).bytes().utf8_lossy().trim_end()
}

// The station takes its connection's name.
pub fn name_station(connection: Str) {
  expect send(connection, "STATION {connection}") == "OK station={connection}"
}

pub fn select(connection: Str, serial: Str, recipe: Str = "water-pump") {
  name_station(connection)
  expect send(connection, "SELECT {serial} {recipe}").starts_with("OK")
}

// Puts the tool on a bolt, and returns the reply to a command there.
pub fn at_bolt(connection: Str, bolt: Int, command: Str) -> Text {
  expect send(connection, "POSITION {bolt}").starts_with("OK")
  send(connection, command)
}

pub fn tighten_well(connection: Str, bolts: [Int]) {
  for bolt in bolts {
    expect at_bolt(connection, bolt, "TRIGGER").starts_with("OK")
  }
}

// Pulls the trigger on a bolt, and checks all of the reply but the figures in its middle.
pub fn expect_pull(connection: Str, bolt: Int, beginning: Str, ending: Str) {
  reply = at_bolt(connection, bolt, "TRIGGER")
  expect reply.starts_with(beginning) and reply.ends_with(ending)
}

// The station has the part selected, with its tool on a bolt.
pub fn expect_no_work(connection: Str, refusal: Str) {
  for command in ["TRIGGER", "LOOSEN", "RETIGHTEN", "RELEASE"] {
    expect send(connection, command) == "ERR {refusal}"
  }
}

// Whatever the refusal, it leaves the station with no part.
pub fn expect_not_reassigned(connection: Str, recipe: Str, refusal: Str) {
  expect send(connection, "REASSIGN {recipe}") == "ERR {refusal}"
  expect send(connection, "TRIGGER") == "ERR no_part"
}

// Inspecting the records.

// Each query has a connection of its own, so this works after a restart too.
pub fn inspect(query: Str) -> Text {
  reply = send("inspector", query)
  close("inspector")
  reply
}

// Returns the lines of a listing, without their times.
pub fn ask(query: Str) -> List<Text> {
  inspect(query).lines().map(line => {
    line.words().filter(word => not word.starts_with("at=")).join(" ")
  })
}

// The time of one of a part's events, as a listing gives it after `at=`.
pub fn time_of(serial: Str, event: Int) -> Text {
  line = inspect("HISTORY {serial}").lines()[event]
  [time] = line.words().filter_map(word => word.strip_prefix("at=")) else panic("not one time")
  time
}

// The replies to these queries are the same after `steps` as before, times and all. The steps may
// restart the server.
pub fn expect_same_listings(queries: [Text], steps: fn()) {
  earlier = queries.map(query => inspect(query))
  steps()
  expect queries.map(query => inspect(query)) == earlier
}

// How RECIPES and REPORT show the shipped water pump.
pub const water_pump_line = "recipe=water-pump pattern=1,3,2,4 rundown=720..1440 max_drag=2.00 snug_torque=6.00 target_torque=25.00 torque=23.00..27.00 angle=40..80"

// How a `reassigned` event shows the shipped wheel hub's limits.
pub const wheel_hub_limits = "pattern=1,3,5,2,4 rundown=1440..2520 max_drag=8.00 snug_torque=30.00 target_torque=120.00 torque=112.00..128.00 angle=45..90"
