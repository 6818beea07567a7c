// These tests run the real main on a simulated network, disk and clock.
import server/scenarios { power_loss, start, write_bytes }
import ./samples

with scenarios

fn with_server(scenario: fn()) {
  scenarios.run(
    main,
    settings: ["--listen", "127.0.0.1:8090"],
    files: [("recipes.json", samples.recipes_file)],
    scenario,
  )
}

// Sends a line on the named connection, which stays open. Returns the reply, or "" if there's none.
fn send(connection: Str, line: Str) -> Text {
  write_bytes(connection, "{line}\n", 10s).bytes().utf8_lossy().trim_end()
}

test "a part keeps the recipe that it was begun with" {
  with_server(() => {
    expect send("a", "SELECT P1 teapot") == "ERR unknown_recipe"
    expect send("a", "SELECT P1 water-pump") == "OK part=P1 recipe=water-pump"

    power_loss()
    start([])
    expect send("b", "SELECT P1 wheel-hub") == "ERR wrong_recipe"
    expect send("b", "SELECT P1 water-pump") == "OK part=P1 recipe=water-pump"
  })
}

test "a line that isn't a command closes the connection, and the lines after it aren't run" {
  with_server(() => {
    line = each("HELLO", "", "SELECT P1", "SELECT P/1 oil-pan", "SELECT {"9".repeat(300)} oil-pan")
    reply = write_bytes("a", "{line}\nSELECT P1 oil-pan\n", 1s)
    expect reply.bytes() == "ERR syntax\n"
    expect reply.is_closed()
    expect send("b", "SELECT P1 water-pump").starts_with("OK")
  })
}
