// What an inspector finds in RECIPES, PARTS, REPORT, HISTORY and CURVE.
import time
import server/scenarios { wait }
import ../samples
import ./helpers {
  ask, at_bolt, inspect, select, send, tighten_well, water_pump_line, with_recipes, with_server,
}

with scenarios

test "recipes and parts are listed" {
  with_server(["sound"], () => {
    expect ask("RECIPES")[..2] == ["OK lines=3", water_pump_line]
    for serial in ["P2", "P1"] { select("a", serial) }
    tighten_well("a", [1, 3, 2, 4])
    expect send("a", "RELEASE").starts_with("OK")

    expect ask("PARTS") == [
      "OK lines=2 more=no",
      "part=P1 recipe=water-pump released=yes done=4/4 next=-",
      "part=P2 recipe=water-pump released=no done=0/4 next=1",
    ]
    expect ask("PARTS P2") == ["OK lines=0 more=no"]
  })
}

test "a report has the part's limits, and each bolt's latest result" {
  with_server(["sound", "hard"], () => {
    select("a", "P1")
    tighten_well("a", [1])
    expect at_bolt("a", 3, "TRIGGER").starts_with("NOK")
    expect ask("REPORT P1") == [
      "OK lines=5 part=P1 recipe=water-pump released=no done=1/4 next=3",
      water_pump_line,
      "bolt=1 attempts=1 verdict=good torque=25.23 peak=25.23 seated_at=1168 angle=62",
      "bolt=2 attempts=0 verdict=-",
      "bolt=3 attempts=1 verdict=angle_low torque=25.84 peak=25.84 seated_at=981 angle=29",
      "bolt=4 attempts=0 verdict=-",
    ]

    expect at_bolt("a", 1, "LOOSEN").starts_with("OK")
    expect ask("REPORT P1")[2] == "bolt=1 attempts=1 verdict=-"
    expect ask("REPORT {each("P2", "p1")}") == ["ERR unknown_part"]
  })
}

test "a recipe's limits end with the hold_on and max_failures that it has" {
  (holds, shown) = each(
    (samples.clamp_holds, " hold_on=stripped,cross_threaded max_failures=2"),
    (`"max_failures": 1`, " max_failures=1"),
    (`"max_failures": 99`, " max_failures=99"),
    (`"hold_on": ["cross_threaded", "stripped"]`, " hold_on=cross_threaded,stripped"),
    ("", ""),
  )
  with_recipes(samples.file_with_clamp(holds), ["sound"], () => {
    ending = " angle=40..80{shown}"
    expect ask("RECIPES")[1] == water_pump_line
    expect ask("RECIPES")[4].ends_with(ending)
    select("A", "P1", "clamp")
    expect ask("REPORT P1")[1].ends_with(ending)
    expect send("A", "REASSIGN water-pump").starts_with("OK")
    expect ask("HISTORY P1")[2].ends_with(ending)
  })
}

test "a part's history says who did what, and keeps a result that was withdrawn" {
  with_server(["sound"], () => {
    for serial in ["P10", "P1"] { select("a", serial) }
    tighten_well("a", [1])
    expect send("a", "TRIGGER") == "ERR already_done"
    select("b", "P1")
    expect at_bolt("b", 1, "LOOSEN").starts_with("OK")

    expect ask("HISTORY P1") == [
      "OK lines=3 more=no",
      "event=1 station=a action=begun",
      "event=2 station=a action=tightened bolt=1 attempt=1 verdict=good torque=25.23 peak=25.23 seated_at=1168 angle=62 stage=final",
      "event=3 station=b action=loosened bolt=1",
    ]
    expect ask("HISTORY P1 2") == ["OK lines=1 more=no", "event=3 station=b action=loosened bolt=1"]
    expect ask("HISTORY P1 {Int.max_value()}") == ["OK lines=0 more=no"]
  })
}

test "each event has the time at which it happened" {
  with_server(["sound"], () => {
    select("a", "P1")
    wait(10m)
    began = Clock.now()
    tighten_well("a", [1])
    ended = Clock.now()
    wait(10m)

    times = inspect("HISTORY P1").words().filter_map(word => word.strip_prefix("at="))
    expect times.size == 2
    expect time.parse(times[0]) is some(begun) and begun <= began - 10m
    expect time.parse(times[1]) is some(tightened) and began <= tightened <= ended
  })
}

test "every attempt's curve is kept, and the latest is the default" {
  with_server(["already_tight", "sound"], () => {
    select("a", "P1")
    expect ask("CURVE P1 1") == ["ERR no_curve"]
    expect at_bolt("a", 1, "TRIGGER").contains(" verdict=already_tight ")
    expect send("a", "LOOSEN").starts_with("OK")
    expect send("a", "TRIGGER")
      .contains(" attempt=2 verdict=good torque=25.17 peak=25.17 seated_at=981 angle=69 ")

    expect ask("CURVE P1 1 1") == ["OK lines=3 bolt=1 attempt=1", "0 0.84", "1 3.79", "2 6.91"]
    latest = ask("CURVE P1 1")
    expect (latest[0], latest[latest.size - 1]) == ("OK lines=1051 bolt=1 attempt=2", "1050 25.17")
    expect ask("CURVE P1 1 {each(0, 3)}") == ["ERR no_curve"]
    expect ask("CURVE P1 5") == ["ERR unknown_bolt"]
  })
}
