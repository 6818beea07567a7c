// Changes that are made amid simulated crashes, power failures, disk faults and lost replies.
import server/scenarios
import ../samples
import ./helpers {
  ask, at_bolt, inspect, name_station, restart, select, send, tighten_well, water_pump_line,
  wheel_hub_limits, with_recipes, with_server,
}

with scenarios

test "whatever fails, a verdict that was given is kept with its curve, and a retry counts once" {
  with_server(["sound"], () => {
    select("before", "P1")
    reply = simulate(() => {
      _ = send("before", "POSITION 1")
      send("before", "TRIGGER")
    })

    was_saved = ask("REPORT P1")[0].ends_with(" done=1/4 next=3")
    if reply.starts_with("OK") { expect was_saved }
    expect ask("HISTORY P1")[0] == "OK lines={if was_saved { 2 } else { 1 }} more=no"
    expect ask("CURVE P1 1")[0]
      == if was_saved { "OK lines=1231 bolt=1 attempt=1" } else { "ERR no_curve" }

    select("after", "P1")
    expect (at_bolt("after", 1, "TRIGGER") == "ERR already_done") == was_saved
    restart()
    expect send("later", "REPORT P1").contains(" done=1/4 next=3\n")
  })
}

test "whatever fails, a part isn't released after a loosening that was confirmed" {
  with_server(["sound"], () => {
    select("before", "P1")
    tighten_well("before", [1, 3, 2, 4])
    reply = simulate(() => send("before", "LOOSEN"))

    was_saved = inspect("HISTORY P1").contains("action=loosened")
    if reply.starts_with("OK") { expect was_saved }
    select("after", "P1")
    expect send("after", "RELEASE") == if was_saved { "ERR incomplete" } else { "OK released=P1" }
  })
}

test "whatever fails, a RETIGHTEN is saved whole or not at all, and no other bolt changes" {
  with_recipes(samples.file_with_clamp(), ["sound", "sound", "stripped"], () => {
    select("before", "P1", "clamp")
    tighten_well("before", [1, 2])
    earlier = at_bolt("before", 1, "REPORT P1")
    reply = simulate(() => send("before", "RETIGHTEN"))

    report = ask("REPORT P1")
    was_saved = report.join("\n") != earlier
    if reply.starts_with("NOK") { expect was_saved }
    expect ask("HISTORY P1")[0] == "OK lines={if was_saved { 4 } else { 3 }} more=no"
    expect ask("CURVE P1 1")[0].ends_with(" attempt={if was_saved { 2 } else { 1 }}")
    if was_saved {
      expect report[0].ends_with(" done=1/2 next=1 hold=stripped")
      expect report[2].starts_with("bolt=1 attempts=2 verdict=stripped ")
      expect report[3] == earlier.lines()[3]
    }
  })
}

test "whatever fails, a confirmed reassignment is kept with its event, and a retry counts once" {
  with_server(["sound"], () => {
    select("before", "P1", "wheel-hub")
    reply = simulate(() => send("before", "REASSIGN water-pump"))

    was_saved = ask("REPORT P1")[1] == water_pump_line
    if reply.starts_with("OK") { expect was_saved }
    expect ask("HISTORY P1")[0] == "OK lines={if was_saved { 2 } else { 1 }} more=no"

    select("after", "P1", if was_saved { "water-pump" } else { "wheel-hub" })
    expect send("after", "REASSIGN water-pump").starts_with("OK")
    restart()
    history = send("later", "HISTORY P1")
    expect history.starts_with("OK lines=2 ") and history.ends_with(wheel_hub_limits)
  })
}

test "whatever fails, a verdict and its hold are saved together" {
  with_recipes(samples.file_with_clamp(), ["stripped"], () => {
    select("before", "P1", "clamp")
    expect send("before", "POSITION 1").starts_with("OK")
    reply = simulate(() => send("before", "TRIGGER"))

    was_saved = ask("REPORT P1")[2].contains(" verdict=stripped ")
    if reply.starts_with("NOK") { expect was_saved }
    expect ask("HOLDS")[0] == "OK lines={if was_saved { 1 } else { 0 }} more=no"
    name_station("after")
    expect (send("after", "SELECT P1 clamp") == "ERR held") == was_saved
  })
}

test "whatever fails, a hold ends only with its event, and a confirmed end is kept" {
  (command, action) = each(("RESUME", "resumed"), ("SCRAP", "scrapped"))
  with_server(["sound"], () => {
    select("Q", "P1")
    expect send("Q", "HOLD P1 audit") == "OK held=P1"
    reply = simulate(() => send("Q", "{command} P1 checked"))

    was_saved = ask("HISTORY P1").last() == "event=3 station=Q action={action} reason=checked"
    if reply.starts_with("OK") { expect was_saved }
    expect ask("HOLDS")[0] == "OK lines={if was_saved { 0 } else { 1 }} more=no"
    expect ask("PARTS")[1].ends_with(" hold=audit") == not was_saved
  })
}

test "whatever fails, a RESUME that names its hold can be repeated, and ends no other" {
  with_server(["sound"], () => {
    for station in ["Q", "R"] { select(station, "P1") }
    expect send("Q", "HOLD P1 audit") == "OK held=P1"
    expect send("R", "HOLD P1 cracked") == "OK held=P1"
    reply = simulate(() => send("Q", "RESUME P1 passed audit"))

    was_saved = ask("HISTORY P1")[0] == "OK lines=4 more=no"
    if reply.starts_with("OK") { expect was_saved }
    name_station("after")
    expect send("after", "RESUME P1 passed audit")
      == if was_saved { "ERR not_held" } else { "OK resumed=P1" }
    expect ask("HOLDS")[1].ends_with(" hold=cracked station=R")
  })
}
