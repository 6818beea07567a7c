// What counts as a command, and when the server hangs up.
import server/scenarios { wait, write_bytes }
import ./helpers { send, with_server }

with scenarios

test "a line that isn't a command closes the connection, and the lines after it aren't run" {
  with_server(["sound"], () => {
    line = each(
      "HELLO",
      "",
      "SELECT P1",
      "SELECT P/1 oil-pan",
      "SELECT {"9".repeat(300)} oil-pan",
      "REASSIGN",
      "REASSIGN oil/pan",
      "REASSIGN P1 oil-pan",
      "RETIGHTEN 1",
      "HOLDS P/1",
      "HOLD P1",
      "HOLD P1 two words",
      "RESUME P1",
      "RESUME P1 ok?",
      "RESUME P1 ok audit,cracked",
      "RESUME P1 ok audit cracked",
      "SCRAP P1",
      "SCRAP P1 {"x".repeat(65)}",
    )
    reply = write_bytes("a", "STATION a\n{line}\nSELECT P1 oil-pan\n", 1s)
    expect reply.bytes() == "OK station=a\nERR syntax\n"
    expect reply.is_closed()
    expect send("b", "HISTORY P1") == "ERR unknown_part"
  })
}

test "a line may have 256 bytes, and a station may be idle for an hour" {
  with_server(["sound"], () => {
    expect send("a", "STATION a".pad_end(256)) == "OK station=a"
    expect send("b", "STATION b".pad_end(257)) == "ERR syntax"

    wait(59m)
    expect send("a", "TRIGGER") == "ERR no_part"
    wait(61m)
    expect write_bytes("a", "", 1s).is_closed()
  })
}
