// Runs the built server over real sockets: a plant's worth of stations on random joints, the
// largest recipe, the largest pages of reassignments and holds, and a restart with other recipes.
import exec
import io
import net
import settings
import tasks
import server/listener

fn recipe_json(name: Str, bolts: Int, rundown: (Int, Int), angle: (Int, Int), torque: Int) -> Text {
  pattern = List.filled_by(bolts, index => "{bolts - index}").join(",")
  """
    \{"name": "{name}", "pattern": [{pattern}], "max_drag": {torque / 20},
    "snug_torque": {torque / 4}, "target_torque": {torque * 95 / 100},
    "torque": \{"min": {torque * 9 / 10}, "max": {torque}},
    "rundown": \{"min": {rundown.0}, "max": {rundown.1}},
    "angle": \{"min": {angle.0}, "max": {angle.1}}}
    """
}

fn ensure(holds: Bool, what: Str) {
  if not holds { panic("wrong: {what}") }
}

// Sends one command, and returns the lines of its reply.
fn ask(edit connection: listener.Connection, command: Str) -> List<Text> {
  connection.send("{command}\n")
  var lines: List<Text> = [connection.read_line(4096).utf8_lossy()]
  for _ in 0..(field(lines[0], "lines")?.to_int() else 0) {
    lines.push(connection.read_line(4096).utf8_lossy())
  }

  lines
}

fn field(line: Str, name: Str) -> Text? {
  for word in line.words() {
    if word.strip_prefix("{name}=") is some(value) { return value }
  }

  none
}

// Works as a station does: it goes where it's told, and reworks each bad bolt unless it's held.
fn build_part(edit connection: listener.Connection, serial: Str, recipe: Str) {
  var reply = ask(edit connection, "SELECT {serial} {recipe}")[0]
  while field(reply, "next") is some(bolt) and bolt != "-" {
    _ = ask(edit connection, "POSITION {bolt}")
    reply = ask(edit connection, "TRIGGER")[0]
    if field(reply, "hold") is not none {
      return ensure(ask(edit connection, "LOOSEN") == ["ERR held"], "a held part was reworked")
    }

    if reply.starts_with("NOK") {
      ensure(ask(edit connection, "RELEASE") == ["ERR incomplete"], "a bad part was released")
      reply = ask(edit connection, "LOOSEN")[0]
    }
  }

  ensure(ask(edit connection, "RELEASE") == ["OK released={serial}"], "{serial} after {reply}")
}

// Does every bolt over once for an inspector, and then again for as long as it's bad.
fn build_part_twice(edit connection: listener.Connection, serial: Str, recipe: Str) {
  var reply = ask(edit connection, "SELECT {serial} {recipe}")[0]
  while field(reply, "next") is some(bolt) and bolt != "-" {
    if reply.starts_with("OK") {
      for command in ["POSITION {bolt}", "TRIGGER"] { _ = ask(edit connection, command) }
    }

    reply = ask(edit connection, "RETIGHTEN")[0]
  }

  ensure(ask(edit connection, "RELEASE") == ["OK released={serial}"], "{serial} after {reply}")
}

// Of 500 hubs, just those with a stripped thread are held. Each of those is then scrapped.
fn check_hubs(edit connection: listener.Connection) {
  var stripped = List<Text>()
  for number in 100..600 {
    serial = "HUB{number}"
    build_part(edit connection, serial, "hub")
    history = ask(edit connection, "HISTORY {serial}")
    if history.any(line => line.contains(" verdict=stripped ")) { stripped.push(serial) }
  }

  held = ask(edit connection, "HOLDS").filter_map(line => field(line, "part"))
  ensure(not held.is_empty() and held == stripped, "the held hubs")
  for serial in held { _ = ask(edit connection, "SCRAP {serial} stripped-thread") }
  ensure(ask(edit connection, "HOLDS") == ["OK lines=0 more=no"], "the scrapped hubs")
}

fn as_station(
  port: net.Port,
  name: Str,
  work: fn(edit listener.Connection) fails listener.EndReason,
) {
  socket = net.connect("127.0.0.1", port)
  var connection = listener.wrap_outgoing(socket.id(), 60s)
  _ = ask(edit connection, "STATION {name}")
  work(edit connection)
}

fn with_server<E>(port: net.Port, recipes: [Text], scenario: fn() fails E) {
  io.save("recipes.json", "[{recipes.join(",")}]")
  program = Env.get("PROGRAM") else panic("PROGRAM isn't set")
  command = exec.any_program(program, ["--listen", "127.0.0.1:{port}", "--seed", "1"])
  :started(server) = exec.start(command, exec.Start { output: :pipe, error: :inherit })
    else panic("the server didn't start")
  ensure(Exec.stream(server, :output)?.next() is not none, "the server didn't listen")
  scenario()
  ensure(exec.stop(server, :term, 20s) is :exited(0), "the server didn't stop cleanly")
}

fn main() {
  port = settings.port("PORT") else panic("PORT isn't set")
  usual = recipe_json("usual", 8, (720, 1440), (40, 80), 100)
  largest = recipe_json("largest", 200, (30_000, 36_000), (30_000, 36_000), 10_000)
  long_names = ["a".repeat(64), "b".repeat(64)]
  twins = long_names.map(name => recipe_json(name, 200, (30_000, 36_000), (30_000, 36_000), 10_000))
  hub = recipe_json("hub", 5, (1440, 2520), (45, 90), 128)
    .replace(`"pattern"`, `"hold_on": ["stripped"], "pattern"`)
  with_server(port, [usual, largest] + twins, () => {
    _ = tasks.map_index(50, station => as_station(port, "s{station}", connection => {
      for number in 0..4 { build_part(edit connection, "P{station}-{number}", "usual") }
    }))

    as_station(port, "big", connection => {
      build_part(edit connection, "BIG", "largest")
      ensure(ask(edit connection, "CURVE BIG 200").size > 60_000, "the longest curve")
      build_part_twice(edit connection, "TWICE", "largest")
    })

    as_station(port, "unsure", connection => {
      _ = ask(edit connection, "SELECT SWAP largest")
      for turn in 0..1000 { _ = ask(edit connection, "REASSIGN {long_names[turn % 2]}") }
      page = ask(edit connection, "HISTORY SWAP 1")
      ensure(page.count(line => line.ends_with(" angle=30000..36000")) == 1000, "the largest page")
      _ = ask(edit connection, "SELECT STUCK usual")
    })

    as_station(port, long_names[0], connection => {
      for number in 0..=1000 {
        _ = ask(edit connection, "SELECT {number.zero_pad(64)} {long_names[0]}")
        _ = ask(edit connection, "HOLD {number.zero_pad(64)} {long_names[1]}")
      }

      _ = ask(edit connection, "SELECT MANY usual")
      for number in 0..50 { _ = ask(edit connection, "HOLD MANY {number.zero_pad(64)}") }
    })
  })

  // The records outlive the process, and the recipes that they were made with.
  with_server(port, [recipe_json("usual", 2, (720, 1440), (10, 20), 100), hub], () => {
    as_station(port, "inspector", connection => {
      parts = ask(edit connection, "PARTS A")  // The held parts come before these.
      ensure(parts.count(line => line.contains(" released=yes ")) == 202, "the released parts")
      big = ask(edit connection, "REPORT BIG")
      ensure(big.count(line => line.contains(" verdict=good ")) == 200, "the largest report")
      ensure(ask(edit connection, "HISTORY BIG").size > 202, "the largest part's history")
      twice = ask(edit connection, "HISTORY TWICE").filter_map(line => field(line, "action"))
      ensure(twice.count(action => action == "retightened") > 200, "the bolts that were done over")
      ensure(not twice.has("loosened"), "a RETIGHTEN's one event")
      ensure(ask(edit connection, "REPORT P0-0")[1].ends_with(" angle=40..80"), "the old limits")

      resumed = ask(edit connection, "SELECT STUCK usual")
      ensure(resumed == ["OK part=STUCK recipe=usual done=0/8 next=8"], "the old pattern")
      corrected = ask(edit connection, "REASSIGN usual")
      ensure(corrected == ["OK part=STUCK recipe=usual done=0/2 next=2"], "the new pattern")
      build_part(edit connection, "STUCK", "usual")

      ensure(ask(edit connection, "HOLDS")[0] == "OK lines=1000 more=yes", "a full page of holds")
      for number in 0..=1000 {
        _ = ask(edit connection, "RESUME {number.zero_pad(64)} {long_names[1]}")
      }

      for number in 0..50 {
        ensure(ask(edit connection, "SELECT MANY usual") == ["ERR held"], "the holds that are left")
        _ = ask(edit connection, "RESUME MANY fine {number.zero_pad(64)}")
      }

      check_hubs(edit connection)
    })
  })
}
