// Holding a part, by a HOLD or by a verdict, and resuming or scrapping it.
import server/scenarios { close, wait }
import ../samples
import ./helpers {
  ask, at_bolt, expect_no_work, expect_not_reassigned, expect_pull, expect_same_listings,
  name_station, restart, restart_with, select, send, tighten_well, time_of, with_recipes,
  with_server,
}

with scenarios

test "a held part stops its station, which carries on once another resumes it" {
  with_server(["sound"], () => {
    select("A", "P1")
    tighten_well("A", [1])
    select("Q", "P10")
    tighten_well("Q", [1])
    select("B", "P1")

    expect send("Q", "HOLD P1 audit") == "OK held=P1"
    expect_no_work("A", "held")
    expect_not_reassigned("B", "nope", "held")
    expect ask("PARTS")[1] == "part=P1 recipe=water-pump released=no done=1/4 next=3 hold=audit"
    expect ask("REPORT P1")[0].ends_with(" next=3 hold=audit")
    expect send("A", "POSITION 3") == "OK bolt=3 done=1/4 next=3"
    expect send("A", "RESUME P1 fine") == "ERR own_work"

    expect send("Q", "RESUME P1 passed") == "OK resumed=P1"
    expect ask("HISTORY P1 2")[1..] == [
      "event=3 station=Q action=held reason=audit",
      "event=4 station=Q action=resumed reason=passed",
    ]
    expect send("A", "TRIGGER").ends_with(" done=2/4 next=2")
    expect send("Q", "LOOSEN") == "OK loosened=1 done=0/4 next=1"
  })
}

test "a tightening is a station's own work even after it's loosened and the recipe is changed" {
  with_server([each("sound", "hard")], () => {
    select("A", "P1", "wheel-hub")
    expect at_bolt("A", 1, "TRIGGER").contains(" attempt=1 ")
    select("B", "P1", "wheel-hub")
    expect at_bolt("B", 1, "LOOSEN").starts_with("OK")
    expect send("B", "REASSIGN oil-pan").starts_with("OK")
    expect send("A", "HOLD P1 audit") == "OK held=P1"

    expect send("another", "STATION A") == "OK station=A"
    expect send("another", "RESUME P1 fine") == "ERR own_work"
    expect send("B", "RESUME P1 fine") == "OK resumed=P1"
  })
}

test "an inspector's commands are refused in order, and then change nothing" {
  command = each("HOLD", "RESUME", "SCRAP")
  with_server(["sound"], () => {
    expect send("A", "{command} P1 x") == "ERR no_station"
    select("A", "P1")
    expect send("A", "{command} P2 x") == "ERR unknown_part"
    tighten_well("A", [1, 3, 2, 4])
    if command != "HOLD" { expect send("A", "{command} P1 x") == "ERR not_held" }
    expect send("A", "RELEASE") == "OK released=P1"
    expect send("A", "{command} P1 x") == "ERR released"
    expect ask("HISTORY P1")[0] == "OK lines=6 more=no"

    select("A", "P2")
    tighten_well("A", [1])
    expect send("A", "HOLD P2 audit") == "OK held=P2"
    expect send("A", "HOLD P2 audit") == "ERR held"
    expect send("A", "SCRAP P2 cracked") == "OK scrapped=P2"
    expect send("A", "{command} P2 x") == "ERR scrapped"
    expect_no_work("A", "scrapped")
    expect_not_reassigned("A", "nope", "scrapped")
    expect ask("HISTORY P2 3")[1..] == ["event=4 station=A action=scrapped reason=cracked"]
    expect ask("REPORT P2")[0].ends_with(" released=no done=1/4 next=3 scrap=cracked")
  })
}

test "a HOLD needs a reason, then a station's name, and then a known part" {
  with_server(["sound"], () => {
    select("Q", "P1")
    expect send("Q", "HOLD P9 x") == "ERR unknown_part"
    expect send("unnamed", "HOLD P9 x") == "ERR no_station"
    expect send("unnamed", "HOLD P1") == "ERR syntax"
  })
}

test "a second hold is kept, and each RESUME ends only the hold that it names" {
  with_server(["sound"], () => {
    select("A", "P1")
    tighten_well("A", [1, 3, 2, 4])
    for (station, reason) in [("Q", "audit"), ("R", "cracked")] {
      name_station(station)
      wait(1m)
      expect send(station, "HOLD P1 {reason}") == "OK held=P1"
    }

    expect send("R", "HOLD P1 audit") == "ERR held"
    heading = "OK lines=1 more=no\npart=P1 recipe=water-pump released=no done=4/4 next=-"
    expect send("Q", "HOLDS") == "{heading} hold=audit,cracked station=Q at={time_of("P1", 6)}"
    for station in ["Q", "A"] { expect send(station, "RESUME P1 passed") == "ERR which_hold" }
    expect send("A", "RESUME P1 x bent") == "ERR not_held"
    expect send("A", "RESUME P1 x audit") == "ERR own_work"
    expect ask("HISTORY P1")[0] == "OK lines=7 more=no"
    expect ask("REPORT P1")[0].ends_with(" next=- hold=audit,cracked")

    expect_same_listings(["PARTS", "HOLDS", "REPORT P1", "HISTORY P1"], () => restart(:kill))
    for station in ["A", "Q", "R"] {
      close(station)
      name_station(station)
    }

    expect send("Q", "RESUME P1 passed audit") == "OK resumed=P1"
    expect send("Q", "HISTORY P1 7")
      .ends_with(" station=Q action=resumed reason=passed ended=audit")
    expect send("Q", "RESUME P1 passed audit") == "ERR not_held"
    expect send("A", "SELECT P1 water-pump") == "ERR held"
    expect send("Q", "HOLDS") == "{heading} hold=cracked station=R at={time_of("P1", 7)}"
    expect send("R", "RESUME P1 only-a-scratch") == "OK resumed=P1"
    expect send("Q", "HISTORY P1 8").ends_with(" action=resumed reason=only-a-scratch")
    select("A", "P1")
    expect send("A", "RELEASE") == "OK released=P1"
  })
}

test "holds are listed oldest first, and a SCRAP ends them all" {
  with_server(["sound"], () => {
    select("A", "P2")
    name_station("Q")
    for reason in ["b", "a", "c"] { expect send("Q", "HOLD P2 {reason}") == "OK held=P2" }
    expect ask("PARTS")[1].ends_with(" hold=b,a,c")
    expect send("Q", "RESUME P2 fine a") == "OK resumed=P2"
    expect send("Q", "HOLD P2 a") == "OK held=P2"
    expect ask("PARTS")[1].ends_with(" hold=b,c,a")

    expect send("Q", "SCRAP P2 cracked") == "OK scrapped=P2"
    expect ask("PARTS")[1] == "part=P2 recipe=water-pump released=no done=0/4 next=1 scrap=cracked"
    expect ask("HOLDS") == ["OK lines=0 more=no"]
  })
}

test "reasons that differ only in case are different holds" {
  with_server(["sound"], () => {
    select("A", "P1")
    for station in ["Q", "R"] { name_station(station) }
    expect send("Q", "HOLD P1 audit") == "OK held=P1"
    expect send("R", "HOLD P1 Audit") == "OK held=P1"
    expect ask("PARTS")[1].ends_with(" hold=audit,Audit")

    expect send("Q", "RESUME P1 fine AUDIT") == "ERR not_held"
    expect send("Q", "RESUME P1 fine audit") == "OK resumed=P1"
    expect ask("HOLDS")[1].ends_with(" hold=Audit station=R")
  })
}

// A clamp is held by a stripped or cross-threaded bolt, or by a bolt's second failure. Stations A
// and Q have given their names.
fn with_clamps(script: [Str], scenario: fn()) {
  with_recipes(samples.file_with_clamp(), script, () => {
    for station in ["A", "Q"] { name_station(station) }
    scenario()
  })
}

// The clamp's recipe loses its `hold_on` and `max_failures` in a restart, which changes none of the
// part's listings. Station A then connects again.
fn expect_same_after_restart(serial: Str) {
  queries: List<Text> = ["PARTS", "HOLDS", "REPORT {serial}", "HISTORY {serial}"]
  expect_same_listings(queries, () => restart_with(samples.file_with_clamp("")))
  close("A")
  name_station("A")
}

test "a part that's held for a verdict, and then for an audit, is released once both are resumed" {
  with_clamps(["sound", "stripped", "sound"], () => {
    select("A", "P1", "clamp")
    tighten_well("A", [1])
    expect_pull("A", 2, "NOK bolt=2 attempt=1 verdict=stripped ", " done=1/2 next=2 hold=stripped")
    expect_no_work("A", "held")
    expect ask("HISTORY P1") is [_, _, _, last] and last.ends_with(" stage=final hold=stripped")
    at = time_of("P1", 3)
    wait(1m)
    expect send("Q", "HOLDS")
      == "OK lines=1 more=no\npart=P1 recipe=clamp released=no done=1/2 next=2 hold=stripped station=A at={at}"
    expect ask("HOLDS P1") == ["OK lines=0 more=no"]

    expect send("A", "RESUME P1 fine") == "ERR own_work"
    expect send("Q", "HOLD P1 stripped") == "ERR held"
    expect send("Q", "RESUME P1 insert-fitted") == "OK resumed=P1"
    expect send("A", "TRIGGER") == "ERR loosen_first"
    expect send("A", "LOOSEN") == "OK loosened=2 done=1/2 next=2"
    reply = send("A", "TRIGGER")
    expect reply.starts_with("OK ") and reply.ends_with(" done=2/2 next=-")

    expect send("Q", "HOLD P1 audit") == "OK held=P1"
    expect ask("HOLDS")[1].ends_with(" done=2/2 next=- hold=audit station=Q")
    expect send("A", "RELEASE") == "ERR held"
    expect send("Q", "RESUME P1 passed") == "OK resumed=P1"
    expect send("A", "RELEASE") == "OK released=P1"
    expect send("Q", "HOLD P1 late") == "ERR released"
    history = ask("HISTORY P1")
    expect history[0] == "OK lines=9 more=no"
    expect history[4] == "event=4 station=Q action=resumed reason=insert-fitted"
    expect history[7] == "event=7 station=Q action=held reason=audit"
    expect ask("PARTS")[1..] == ["part=P1 recipe=clamp released=yes done=2/2 next=-"]
    expect ask("HOLDS") == ["OK lines=0 more=no"]
    expect_same_after_restart("P1")
  })
}

test "a bolt's failures outlast a REASSIGN and a RESUME, and hold its part until it's scrapped" {
  with_clamps(["hard", "sound", "soft", "soft", "hard"], () => {
    select("A", "P1", "clamp")
    expect_pull("A", 1, "NOK bolt=1 attempt=1 verdict=angle_low ", " done=0/2 next=1")
    curve = ask("CURVE P1 1 1")
    expect send("A", "LOOSEN").starts_with("OK")
    tighten_well("A", [1])
    expect_pull("A", 2, "NOK bolt=2 attempt=1 verdict=angle_high ", " done=1/2 next=2")

    for bolt in [1, 2] { expect at_bolt("A", bolt, "LOOSEN").starts_with("OK") }
    expect send("A", "REASSIGN water-pump").starts_with("OK")
    expect ask("HISTORY P1")[8].ends_with(" max_failures=2")
    expect send("A", "REASSIGN clamp").starts_with("OK")
    expect_pull(
      "A",
      1,
      "NOK bolt=1 attempt=3 verdict=angle_high ",
      " done=0/2 next=1 hold=max_failures",
    )
    expect send("Q", "RESUME P1 retry") == "OK resumed=P1"
    expect send("A", "LOOSEN").starts_with("OK")
    expect_pull("A", 1, "NOK bolt=1 attempt=4 verdict=angle_low ", " hold=max_failures")

    expect send("A", "SCRAP P1 bad-casting") == "OK scrapped=P1"
    for command in ["LOOSEN", "SELECT P1 oil-pan"] { expect send("A", command) == "ERR scrapped" }
    for command in ["RESUME", "HOLD", "SCRAP"] {
      expect send("Q", "{command} P1 x") == "ERR scrapped"
    }

    expect ask("PARTS")[1..]
      == ["part=P1 recipe=clamp released=no done=0/2 next=1 scrap=bad-casting"]
    expect ask("HOLDS") == ["OK lines=0 more=no"]
    expect ask("CURVE P1 1 1") == curve

    expect_same_after_restart("P1")
    expect send("A", "SELECT P1 clamp") == "ERR scrapped"
  })
}

test "a verdict holds a part only by the recipe that it has now, and hold_on gives the reason" {
  with_clamps(["stripped", "cross-threaded"], () => {
    select("A", "P1")
    expect_pull("A", 1, "NOK bolt=1 attempt=1 verdict=stripped ", " done=0/4 next=1")
    expect send("Q", "SCRAP P1 x") == "ERR not_held"
    expect send("A", "RESUME P1 x") == "ERR not_held"

    expect send("A", "LOOSEN").starts_with("OK")
    expect send("A", "REASSIGN clamp") == "OK part=P1 recipe=clamp done=0/2 next=1"
    expect_pull("A", 1, "NOK bolt=1 attempt=2 verdict=cross_threaded ", " hold=cross_threaded")

    expect_same_after_restart("P1")
    expect send("A", "SELECT P1 clamp") == "ERR held"
    expect send("A", "RESUME P1 x") == "ERR own_work"
  })
}

test "a bolt's failures hold its part at just the limit, and another part's don't count" {
  limit = each(1, 3, 99)
  with_recipes(samples.file_with_clamp("\"max_failures\": {limit}"), ["already-tight"], () => {
    for serial in ["P10", "P1"] {
      select("A", serial, "clamp")
      for _ in 1..limit {
        expect_pull("A", 1, "NOK ", " next=1")
        expect send("A", "LOOSEN").starts_with("OK")
      }

      expect_pull("A", 1, "NOK bolt=1 attempt={limit} ", " next=1 hold=max_failures")
    }
  })
}

test "a verdict's hold is in force under its word, and outlasts a later one" {
  (holds, reason) = each((samples.clamp_holds, "stripped"), (`"max_failures": 1`, "max_failures"))
  with_recipes(samples.file_with_clamp(holds), ["stripped"], () => {
    name_station("Q")
    select("A", "P1", "clamp")
    expect_pull("A", 1, "NOK ", " hold={reason}")
    expect send("Q", "HOLD P1 {reason}") == "ERR held"
    expect send("Q", "HOLD P1 audit") == "OK held=P1"
    expect ask("HOLDS")[1].ends_with(" hold={reason},audit station=A")

    expect send("Q", "RESUME P1 passed audit") == "OK resumed=P1"
    expect send("A", "LOOSEN") == "ERR held"
    expect send("Q", "RESUME P1 mended {reason}") == "OK resumed=P1"
    expect send("A", "LOOSEN").starts_with("OK")
  })
}
