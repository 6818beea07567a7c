// Selecting a part, tightening and loosening its bolts, and releasing it.
import server/scenarios
import ../units { NewtonMeters }
import ./helpers { ask, at_bolt, name_station, restart, select, send, tighten_well, with_server }

with scenarios

test "a SELECT needs a station and a known recipe, and can't give its part another" {
  with_server(["sound"], () => {
    expect send("a", "SELECT P1 water-pump") == "ERR no_station"
    name_station("a")
    expect send("a", "SELECT P1 teapot") == "ERR unknown_recipe"
    expect send("a", "SELECT P1 water-pump") == "OK part=P1 recipe=water-pump done=0/4 next=1"

    restart()
    name_station("b")
    expect send("b", "SELECT P1 wheel-hub") == "ERR wrong_recipe"
    expect send("b", "SELECT P1 water-pump") == "OK part=P1 recipe=water-pump done=0/4 next=1"
  })
}

test "a pull of the trigger gets a verdict and the next bolt" {
  with_server(["sound", "hard"], () => {
    select("a", "P1")
    expect send("a", "POSITION 1") == "OK bolt=1 done=0/4 next=1"
    expect send("a", "TRIGGER")
      == "OK bolt=1 attempt=1 verdict=good torque=25.23 peak=25.23 seated_at=1168 angle=62 stage=final done=1/4 next=3"
    expect send("a", "TRIGGER") == "ERR already_done"
    expect at_bolt("a", 2, "TRIGGER") == "ERR out_of_order"
    expect at_bolt("a", 3, "TRIGGER")
      == "NOK bolt=3 attempt=1 verdict=angle_low torque=25.84 peak=25.84 seated_at=981 angle=29 stage=final done=1/4 next=3"
    expect send("a", "TRIGGER") == "ERR loosen_first"
  })
}

test "after a refused SELECT or POSITION, the trigger doesn't work on the last bolt" {
  with_server(["sound"], () => {
    expect send("a", "POSITION 1") == "ERR no_part"
    select("a", "P1")
    expect at_bolt("a", 1, "POSITION 5") == "ERR unknown_bolt"
    expect send("a", "TRIGGER") == "ERR no_position"
    expect at_bolt("a", 1, "SELECT P2 water-pump").starts_with("OK")
    expect send("a", "TRIGGER") == "ERR no_position"
    expect at_bolt("a", 1, "SELECT P3 teapot") == "ERR unknown_recipe"
    expect send("a", "TRIGGER") == "ERR no_part"
  })
}

test "each fault is NOK, and its figures are those of the curve that an inspector gets" {
  (kind, verdict) = each(
    ("cross_threaded", "cross_threaded"),
    ("stripped", "stripped"),
    ("already_tight", "already_tight"),
    ("hard", "angle_low"),
    ("soft", "angle_high"),
  )
  with_server(["sound", "sound", kind], () => {
    select("a", "P1")
    tighten_well("a", [1])
    expect send("a", "LOOSEN").starts_with("OK")
    tighten_well("a", [1])
    reply = at_bolt("a", 3, "TRIGGER")

    curve = ask("CURVE P1 3")
    expect curve[0].ends_with(" bolt=3 attempt=1")
    torques = curve[1..].filter_map(line => NewtonMeters.read(try line.words().last()))
    (last, peak) = (torques[torques.size - 1], torques.max() else 0)
    expect reply.starts_with("NOK bolt=3 attempt=1 verdict={verdict} torque={last} peak={peak} ")
    expect reply.ends_with(" done=1/4 next=3")
  })
}

test "a part is reworked and then released for good" {
  with_server(["stripped", "sound", "sound", "sound", "sound", "sound"], () => {
    select("a", "P1")
    expect at_bolt("a", 1, "TRIGGER").starts_with("NOK bolt=1 attempt=1 verdict=stripped ")
    expect send("a", "LOOSEN") == "OK loosened=1 done=0/4 next=1"
    tighten_well("a", [1, 3, 2, 4])
    expect at_bolt("a", 3, "LOOSEN") == "OK loosened=3 done=3/4 next=3"
    expect send("a", "RELEASE") == "ERR incomplete"
    expect send("a", "TRIGGER").ends_with(" done=4/4 next=-")
    expect send("a", "RELEASE") == "OK released=P1"
    expect send("a", "LOOSEN") == "ERR released"
    name_station("b")
    expect send("b", "SELECT P1 water-pump") == "ERR released"
  })
}
