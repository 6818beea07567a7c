// Stations that act on one part at the same time. Each test tries many orders, with no faults.
import tasks
import server/scenarios
import ../samples
import ./helpers {
  ask, name_station, select, send, tighten_well, wheel_hub_limits, with_recipes, with_server,
}

with scenarios

test "when several stations pull the trigger on one bolt at once, it counts once" {
  with_server(["sound"], () => {
    stations = ["a", "b", "c"]
    for station in stations {
      select(station, "P1")
      expect send(station, "POSITION 1").starts_with("OK")
    }

    replies = simulate(only: [], () => tasks.map(stations, station => send(station, "TRIGGER")))
    expect replies.count(reply => reply == "ERR already_done") == 2
    expect send("a", "POSITION 3") == "OK bolt=3 done=1/4 next=3"
  })
}

test "when several stations do a bolt over at once, each has an attempt, and none finds it loose" {
  with_server(["sound"], () => {
    work: [(Str, Str)] = [
      ("a", "RETIGHTEN"),
      ("b", "RETIGHTEN"),
      ("c", "TRIGGER"),
      ("d", "REASSIGN oil-pan"),
    ]
    for (station, _) in work {
      select(station, "P1")
      expect send(station, "POSITION 1").starts_with("OK")
    }

    tighten_well("a", [1])
    replies = simulate(only: [], () => {
      tasks.map(work, ((station, command)) => send(station, command))
    })

    for attempt in [2, 3] {
      expect replies.count(reply => reply.starts_with("OK bolt=1 attempt={attempt} ")) == 1
    }

    expect replies[2..] == ["ERR already_done", "ERR loosen_first"]
  })
}

test "when one station loosens a bolt as another releases the part, only one succeeds" {
  with_server(["sound"], () => {
    for station in ["a", "b"] { select(station, "P1") }
    tighten_well("a", [1, 3, 2, 4])

    replies =
      simulate(only: [], () => tasks.all(() => send("a", "LOOSEN"), () => send("b", "RELEASE")))
    expect replies == ("OK loosened=4 done=3/4 next=4", "ERR incomplete")
      or replies == ("ERR released", "OK released=P1")
  })
}

test "when one station strips a good bolt as another releases the part, only one succeeds" {
  with_server(["sound", "sound", "sound", "sound", "stripped"], () => {
    for station in ["a", "b"] { select(station, "P1") }
    tighten_well("a", [1, 3, 2, 4])

    (redone, released) =
      simulate(only: [], () => tasks.all(() => send("a", "RETIGHTEN"), () => send("b", "RELEASE")))
    expect (redone, released) == ("ERR released", "OK released=P1")
      or (redone.starts_with("NOK bolt=4 attempt=2 ") and released == "ERR incomplete")
  })
}

test "when an inspector holds a part as a station releases it, only one succeeds" {
  with_server(["sound"], () => {
    name_station("Q")
    select("A", "P1")
    tighten_well("A", [1, 3, 2, 4])

    replies = simulate(only: [], () => {
      tasks.all(() => send("Q", "HOLD P1 audit"), () => send("A", "RELEASE"))
    })

    expect replies == ("OK held=P1", "ERR held") or replies == ("ERR released", "OK released=P1")
  })
}

test "when one station pulls the trigger as another reassigns the part, only one succeeds" {
  with_server(["sound"], () => {
    for station in ["a", "b"] { select(station, "P1", "wheel-hub") }
    expect send("b", "POSITION 1").starts_with("OK")

    (reassigned, pulled) = simulate(only: [], () => {
      tasks.all(() => send("a", "REASSIGN water-pump"), () => send("b", "TRIGGER"))
    })

    if reassigned.starts_with("OK") {
      expect pulled == "ERR wrong_recipe"
      expect ask("PARTS")[1] == "part=P1 recipe=water-pump released=no done=0/4 next=1"
    } else {
      expect reassigned == "ERR loosen_first" and pulled.starts_with("OK bolt=1 attempt=1 ")
      expect ask("PARTS")[1] == "part=P1 recipe=wheel-hub released=no done=1/5 next=3"
    }
  })
}

test "when several stations reassign one part at once, only one succeeds" {
  with_server(["sound"], () => {
    wishes: [(Str, Str)] = [("a", "water-pump"), ("b", "oil-pan"), ("c", "water-pump")]
    for (station, _) in wishes { select(station, "P1", "wheel-hub") }

    replies = simulate(only: [], () => {
      tasks.map(wishes, ((station, recipe)) => send(station, "REASSIGN {recipe}"))
    })

    expect replies.count(reply => reply == "ERR wrong_recipe") == 2
    winner = replies.find_where(reply => reply.starts_with("OK")) else panic("none succeeded")
    (station, recipe) = wishes[winner]
    expect ask("HISTORY P1")[2..] == [
      "event=2 station={station} action=reassigned to={recipe} from=wheel-hub {wheel_hub_limits}",
    ]
  })
}

test "another station can't loosen a bolt between its verdict and its hold" {
  with_recipes(samples.file_with_clamp(), ["stripped"], () => {
    for station in ["A", "B"] {
      select(station, "P1", "clamp")
      expect send(station, "POSITION 1").starts_with("OK")
    }

    (pulled, loosened) = simulate(only: [], () => {
      tasks.all(() => send("A", "TRIGGER"), () => send("B", "LOOSEN"))
    })

    expect pulled.ends_with(" hold=stripped")
    expect loosened == "ERR not_tightened" or loosened == "ERR held"
  })
}

test "when inspectors hold and resume a part at once, each reason is held once and none is lost" {
  with_server(["sound"], () => {
    work: [(Str, Str)] = [
      ("a", "HOLD P1 cracked"),
      ("b", "HOLD P1 cracked"),
      ("c", "RESUME P1 passed audit"),
      ("d", "RESUME P1 passed audit"),
    ]
    for (station, _) in work { select(station, "P1") }
    expect send("a", "HOLD P1 audit") == "OK held=P1"

    replies = simulate(only: [], () => {
      tasks.map(work, ((station, command)) => send(station, command))
    })

    expect replies.sorted() == ["ERR held", "ERR not_held", "OK held=P1", "OK resumed=P1"]
    holder = if replies[0] == "OK held=P1" { "a" } else { "b" }
    expect ask("HOLDS")[1].ends_with(" hold=cracked station={holder}")
  })
}

test "when inspectors resume and scrap a part at once, only one succeeds" {
  with_server(["sound"], () => {
    for station in ["Q", "R"] { select(station, "P1") }
    expect send("Q", "HOLD P1 audit") == "OK held=P1"

    replies = simulate(only: [], () => {
      tasks.all(() => send("Q", "RESUME P1 fine"), () => send("R", "SCRAP P1 cracked"))
    })

    expect replies == ("OK resumed=P1", "ERR not_held")
      or replies == ("ERR scrapped", "OK scrapped=P1")
    expect ask("HISTORY P1")[0] == "OK lines=3 more=no"
  })
}
