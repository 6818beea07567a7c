// What counts as a command, and when the server hangs up.
import net
import server/scenarios { wait, write_bytes }
import ./helpers { ask, send, with_server }

with scenarios

test "a command may have any spacing and a carriage return, but not lower case" {
  with_server(["sound"], () => {
    expect write_bytes("A", "  STATION\tA \r\n", 1s).bytes() == "OK station=A\n"
    reply = write_bytes("A", "trigger\n", 1s)
    expect reply.bytes() == "ERR syntax\n" and reply.is_closed()
  })
}

test "a line that isn't a command closes the connection, and the lines after it aren't run" {
  with_server(["sound"], () => {
    line = each(
      "HELLO",
      "",
      "SELECT P1",
      "SELECT P/1 oil-pan",
      "SELECT {"9".repeat(300)} oil-pan",
      "REASSIGN",
      "REASSIGN oil/pan",
      "REASSIGN P1 oil-pan",
      "RETIGHTEN 1",
      "HOLDS P/1",
      "HOLD P1",
      "HOLD P1 two words",
      "RESUME P1",
      "RESUME P1 ok?",
      "RESUME P1 ok audit,cracked",
      "RESUME P1 ok audit cracked",
      "SCRAP P1",
      "SCRAP P1 {"x".repeat(65)}",
    )
    reply = write_bytes("a", "STATION a\n{line}\nSELECT P1 oil-pan\n", 1s)
    expect reply.bytes() == "OK station=a\nERR syntax\n"
    expect reply.is_closed()
    expect send("b", "HISTORY P1") == "ERR unknown_part"
  })
}

test "a command with no line ending isn't run when its station stops sending" {
  with_server(["sound"], () => {
    // A named connection can't close just its own side, so this takes a socket.
    scenarios.main_host().run_function(() => {
      socket = net.connect("127.0.0.1", scenarios.port)
      expect Net.write(socket, "STATION A\nSELECT P1 water-pump") is :sent
      Net.shutdown(socket)
      var received = List<u8>()
      while Net.read(socket, edit received, 1024) is :ok(_) {}
      expect received == "OK station=A\n"
    })

    expect ask("PARTS") == ["OK lines=0 more=no"]
  })
}

test "a line may have 256 bytes, and a station may be idle for an hour" {
  with_server(["sound"], () => {
    expect send("a", "STATION a".pad_end(256)) == "OK station=a"
    expect send("b", "STATION b".pad_end(257)) == "ERR syntax"

    wait(59m)
    expect send("a", "TRIGGER") == "ERR no_part"
    wait(61m)
    expect write_bytes("a", "", 1s).is_closed()
  })
}
