// Runs the built server over real sockets, on random joints and at the largest sizes. Each scenario
// has a data folder of its own, so none depends on another.
import exec
import io
import net
import settings
import tasks
import server/listener

fn recipe_json(name: Str, bolts: Int, rundown: (Int, Int), angle: (Int, Int), torque: Int) -> Text {
  pattern = List.filled_by(bolts, index => "{bolts - index}").join(",")
  """
    \{"name": "{name}", "pattern": [{pattern}], "max_drag": {torque / 20},
    "snug_torque": {torque / 4}, "target_torque": {torque * 95 / 100},
    "torque": \{"min": {torque * 9 / 10}, "max": {torque}},
    "rundown": \{"min": {rundown.0}, "max": {rundown.1}},
    "angle": \{"min": {angle.0}, "max": {angle.1}}}
    """
}

fn usual_recipe() -> Text { recipe_json("usual", 8, (720, 1440), (40, 80), 100) }

fn largest_recipe(name: Str) -> Text {
  recipe_json(name, 200, (30_000, 36_000), (30_000, 36_000), 10_000)
}

const long_names: List<Text> = ["a".repeat(64), "b".repeat(64)]

fn ensure(holds: Bool, what: Str) {
  if not holds { panic("wrong: {what}") }
}

// Sends one command, and returns the lines of its reply.
fn ask(edit connection: listener.Connection, command: Str) -> List<Text> {
  connection.send("{command}\n")
  var lines: List<Text> = [connection.read_line(4096).utf8_lossy()]
  for _ in 0..(field(lines[0], "lines")?.to_int() else 0) {
    lines.push(connection.read_line(4096).utf8_lossy())
  }

  lines
}

fn field(line: Str, name: Str) -> Text? {
  for word in line.words() {
    if word.strip_prefix("{name}=") is some(value) { return value }
  }

  none
}

// Works as a station does: it goes where it's told, and reworks each bad bolt unless it's held.
fn build_part(edit connection: listener.Connection, serial: Str, recipe: Str) {
  var reply = ask(edit connection, "SELECT {serial} {recipe}")[0]
  while field(reply, "next") is some(bolt) and bolt != "-" {
    _ = ask(edit connection, "POSITION {bolt}")
    reply = ask(edit connection, "TRIGGER")[0]
    if field(reply, "hold") is not none {
      return ensure(ask(edit connection, "LOOSEN") == ["ERR held"], "a held part was reworked")
    }

    if reply.starts_with("NOK") {
      ensure(ask(edit connection, "RELEASE") == ["ERR incomplete"], "a bad part was released")
      reply = ask(edit connection, "LOOSEN")[0]
    }
  }

  ensure(ask(edit connection, "RELEASE") == ["OK released={serial}"], "{serial} after {reply}")
}

// Does every bolt over once for an inspector, and then again for as long as it's bad.
fn build_part_twice(edit connection: listener.Connection, serial: Str, recipe: Str) {
  var reply = ask(edit connection, "SELECT {serial} {recipe}")[0]
  while field(reply, "next") is some(bolt) and bolt != "-" {
    if reply.starts_with("OK") {
      for command in ["POSITION {bolt}", "TRIGGER"] { _ = ask(edit connection, command) }
    }

    reply = ask(edit connection, "RETIGHTEN")[0]
  }

  ensure(ask(edit connection, "RELEASE") == ["OK released={serial}"], "{serial} after {reply}")
}

fn as_station(
  port: net.Port,
  name: Str,
  work: fn(edit listener.Connection) fails listener.EndReason,
) {
  socket = net.connect("127.0.0.1", port)
  var connection = listener.wrap_outgoing(socket.id(), 60s)
  _ = ask(edit connection, "STATION {name}")
  work(edit connection)
}

fn with_server<E>(port: net.Port, folder: Str, recipes: [Text], scenario: fn() fails E) {
  io.save("recipes.json", "[{recipes.join(",")}]")
  program = Env.get("PROGRAM") else panic("PROGRAM isn't set")
  command =
    exec.any_program(program, ["--listen", "127.0.0.1:{port}", "--data", folder, "--seed", "1"])
  :started(server) = exec.start(command, exec.Start { output: :pipe, error: :inherit })
    else panic("the server didn't start")
  ensure(Exec.stream(server, :output)?.next() is not none, "the server didn't listen")
  scenario()
  ensure(exec.stop(server, :term, 20s) is :exited(0), "the server didn't stop cleanly")
}

// The records have to outlive the process, and the recipes that they were made with. So the only
// recipe is now a corrected "usual", with two bolts and a smaller angle.
fn restart_and_inspect(
  port: net.Port,
  folder: Str,
  work: fn(edit listener.Connection) fails listener.EndReason,
) {
  corrected = recipe_json("usual", 2, (720, 1440), (10, 20), 100)
  with_server(port, folder, [corrected], () => as_station(port, "inspector", work))
}

fn count_released(edit connection: listener.Connection) -> Int {
  ask(edit connection, "PARTS").count(line => line.contains(" released=yes "))
}

fn check_fifty_stations(port: net.Port) {
  with_server(port, "stations", [usual_recipe()], () => {
    _ = tasks.map_index(50, station => as_station(port, "s{station}", connection => {
      for number in 0..4 { build_part(edit connection, "P{station}-{number}", "usual") }
    }))
  })

  restart_and_inspect(port, "stations", connection => {
    ensure(count_released(edit connection) == 50 * 4, "the released parts")
    ensure(ask(edit connection, "REPORT P0-0")[1].ends_with(" angle=40..80"), "the old limits")
  })
}

fn check_largest_parts(port: net.Port) {
  with_server(port, "largest", [largest_recipe("largest")], () => {
    as_station(port, "big", connection => {
      build_part(edit connection, "BIG", "largest")
      ensure(ask(edit connection, "CURVE BIG 200").size > 60_000, "the longest curve")
      build_part_twice(edit connection, "TWICE", "largest")
    })
  })

  restart_and_inspect(port, "largest", connection => {
    ensure(count_released(edit connection) == 2, "the largest parts' releases")
    big = ask(edit connection, "REPORT BIG")
    ensure(big.count(line => line.contains(" verdict=good ")) == 200, "the largest report")
    ensure(ask(edit connection, "HISTORY BIG").size > 202, "the largest part's history")
    twice = ask(edit connection, "HISTORY TWICE").filter_map(line => field(line, "action"))
    ensure(twice.count(action => action == "retightened") > 200, "the bolts that were done over")
    ensure(not twice.has("loosened"), "a RETIGHTEN's one event")
  })
}

fn check_page_of_reassignments(port: net.Port) {
  recipes = [largest_recipe("largest")] + long_names.map(name => largest_recipe(name))
  with_server(port, "reassignments", recipes, () => {
    as_station(port, "unsure", connection => {
      _ = ask(edit connection, "SELECT SWAP largest")
      for turn in 0..1000 { _ = ask(edit connection, "REASSIGN {long_names[turn % 2]}") }
      ensure_page_of_reassignments(edit connection)
    })
  })

  restart_and_inspect(
    port,
    "reassignments",
    connection => ensure_page_of_reassignments(edit connection),
  )
}

fn ensure_page_of_reassignments(edit connection: listener.Connection) {
  page = ask(edit connection, "HISTORY SWAP 1")
  ensure(page.count(line => line.ends_with(" angle=30000..36000")) == 1000, "the largest page")
}

fn check_corrected_recipe(port: net.Port) {
  with_server(port, "corrected", [usual_recipe()], () => {
    as_station(port, "early", connection => { _ = ask(edit connection, "SELECT STUCK usual") })
  })

  restart_and_inspect(port, "corrected", connection => {
    resumed = ask(edit connection, "SELECT STUCK usual")
    ensure(resumed == ["OK part=STUCK recipe=usual done=0/8 next=8"], "the old pattern")
    corrected = ask(edit connection, "REASSIGN usual")
    ensure(corrected == ["OK part=STUCK recipe=usual done=0/2 next=2"], "the new pattern")
    build_part(edit connection, "STUCK", "usual")
  })
}

fn ensure_none_held(edit connection: listener.Connection, what: Str) {
  ensure(ask(edit connection, "HOLDS") == ["OK lines=0 more=no"], what)
}

fn check_page_of_holds(port: net.Port) {
  (name, reason) = (long_names[0], long_names[1])
  with_server(port, "held-parts", [largest_recipe(name)], () => {
    as_station(port, name, connection => {
      for number in 0..=1000 {
        _ = ask(edit connection, "SELECT {number.zero_pad(64)} {name}")
        _ = ask(edit connection, "HOLD {number.zero_pad(64)} {reason}")
      }
    })
  })

  restart_and_inspect(port, "held-parts", connection => {
    ensure(ask(edit connection, "HOLDS")[0] == "OK lines=1000 more=yes", "a full page of holds")
    for number in 0..=1000 {
      _ = ask(edit connection, "RESUME {number.zero_pad(64)} {reason}")
    }

    ensure_none_held(edit connection, "the resumed parts")
  })
}

fn check_many_holds_on_one_part(port: net.Port) {
  with_server(port, "many-holds", [usual_recipe()], () => {
    as_station(port, "doubtful", connection => {
      _ = ask(edit connection, "SELECT MANY usual")
      for number in 0..50 { _ = ask(edit connection, "HOLD MANY {number.zero_pad(64)}") }
    })
  })

  restart_and_inspect(port, "many-holds", connection => {
    for number in 0..50 {
      ensure(ask(edit connection, "SELECT MANY usual") == ["ERR held"], "the holds that are left")
      _ = ask(edit connection, "RESUME MANY fine {number.zero_pad(64)}")
    }

    ensure_none_held(edit connection, "the part whose last hold has ended")
  })
}

// Of 500 hubs, just those with a stripped thread are held. Each of those is then scrapped.
fn check_hubs(port: net.Port) {
  hub = recipe_json("hub", 5, (1440, 2520), (45, 90), 128)
    .replace(`"pattern"`, `"hold_on": ["stripped"], "pattern"`)
  with_server(port, "hubs", [hub], () => {
    as_station(port, "hubs", connection => {
      var stripped = List<Text>()
      for number in 100..600 {
        serial = "HUB{number}"
        build_part(edit connection, serial, "hub")
        history = ask(edit connection, "HISTORY {serial}")
        if history.any(line => line.contains(" verdict=stripped ")) { stripped.push(serial) }
      }

      held = ask(edit connection, "HOLDS").filter_map(line => field(line, "part"))
      ensure(not held.is_empty() and held == stripped, "the held hubs")
      for serial in held { _ = ask(edit connection, "SCRAP {serial} stripped-thread") }
      ensure_none_held(edit connection, "the scrapped hubs")
    })
  })
}

fn main() {
  port = settings.port("PORT") else panic("PORT isn't set")
  check_fifty_stations(port)
  check_largest_parts(port)
  check_page_of_reassignments(port)
  check_corrected_recipe(port)
  check_page_of_holds(port)
  check_many_holds_on_one_part(port)
  check_hubs(port)
}
