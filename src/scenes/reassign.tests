// Giving a part another recipe, and what that means for the stations that have it.
import server/scenarios { close, write_bytes_until }
import ../samples
import ../units { NewtonMeters }
import ./helpers {
  ask, at_bolt, expect_not_reassigned, expect_same_listings, name_station, restart_with, select,
  send, tighten_well, water_pump_line, wheel_hub_limits, with_recipes, with_server,
}

with scenarios

test "a mistaken SELECT is corrected, and the history has who did it and the old limits" {
  with_server(["sound"], () => {
    name_station("A")
    expect send("A", "REASSIGN water-pump") == "ERR no_part"
    select("A", "P1", "wheel-hub")
    expect at_bolt("A", 1, "REASSIGN nope") == "ERR unknown_recipe"
    select("A", "P1", "wheel-hub")

    // The second time, there's nothing to record.
    for _ in 0..2 {
      expect at_bolt("A", 1, "REASSIGN water-pump")
        == "OK part=P1 recipe=water-pump done=0/4 next=1"
      expect send("A", "TRIGGER") == "ERR no_position"
      expect ask("HISTORY P1") == [
        "OK lines=2 more=no",
        "event=1 station=A action=begun",
        "event=2 station=A action=reassigned to=water-pump from=wheel-hub {wheel_hub_limits}",
      ]
    }

    expect ask("PARTS")[1] == "part=P1 recipe=water-pump released=no done=0/4 next=1"
  })
}

test "after a refused REASSIGN, the wrench doesn't run under the old recipe" {
  with_server(["sound"], () => {
    name_station("A")
    commands = "SELECT P1 wheel-hub\nREASSIGN waterpump\nPOSITION 1\nTRIGGER\n"
    expect write_bytes_until("A", commands, 1s, _ => false).bytes().utf8_lossy().lines() == [
      "OK part=P1 recipe=wheel-hub done=0/5 next=1",
      "ERR unknown_recipe",
      "ERR no_part",
      "ERR no_part",
    ]
    expect ask("HISTORY P1")[0] == "OK lines=1 more=no"
    expect send("A", "REASSIGN water-pump") == "ERR no_part"
    expect send("A", "SELECT P1 wheel-hub").starts_with("OK")
    expect send("A", "REASSIGN water-pump") == "OK part=P1 recipe=water-pump done=0/4 next=1"
    expect at_bolt("A", 1, "TRIGGER")
      == "OK bolt=1 attempt=1 verdict=good torque=25.23 peak=25.23 seated_at=1168 angle=62 stage=final done=1/4 next=3"

    expect send("A", "REASSIGN oil-pan") == "ERR loosen_first"
    for command in ["RETIGHTEN", "LOOSEN", "POSITION 3", "RELEASE"] {
      expect send("A", command) == "ERR no_part"
    }

    expect send("A", "SELECT P1 water-pump") == "OK part=P1 recipe=water-pump done=1/4 next=3"
    tighten_well("A", [3, 2, 4])
    expect ask("HISTORY P1")[0] == "OK lines=6 more=no"
  })
}

// A tightens three of P2's bolts as a wheel hub's, loosens them, and makes it a water pump. That
// leaves B on its bolt 1, with the wheel hub's socket.
fn rework_hub_as_pump() {
  select("A", "P2", "wheel-hub")
  tighten_well("A", [1, 3, 5])
  expect_not_reassigned("A", "water-pump", "loosen_first")
  select("A", "P2", "wheel-hub")
  expect at_bolt("A", 5, "LOOSEN") == "OK loosened=5 done=2/5 next=5"
  expect at_bolt("A", 3, "LOOSEN").starts_with("OK")
  for recipe in ["water-pump", "wheel-hub", "nope"] {
    expect_not_reassigned(
      "A",
      recipe,
      if recipe == "nope" { "unknown_recipe" } else { "loosen_first" },
    )
    select("A", "P2", "wheel-hub")
  }

  select("B", "P2", "wheel-hub")
  expect send("B", "POSITION 1").starts_with("OK")
  expect at_bolt("A", 1, "LOOSEN").starts_with("OK")
  expect send("A", "REASSIGN water-pump") == "OK part=P2 recipe=water-pump done=0/4 next=1"
}

fn expect_wrong_recipe(connection: Str) {
  for command in ["RELEASE", "TRIGGER", "LOOSEN", "RETIGHTEN", "POSITION 9"] {
    expect send(connection, command) == "ERR wrong_recipe"
  }
}

test "a station that has a part by its old recipe can't work on it until it selects it again" {
  with_server(["sound"], () => {
    rework_hub_as_pump()
    expect_wrong_recipe("B")
    expect send("B", "POSITION 1") == "ERR wrong_recipe"
    expect send("B", each("TRIGGER", "LOOSEN")) == "ERR no_position"
    expect_not_reassigned("B", each("oil-pan", "nope"), "wrong_recipe")
    expect ask("HISTORY P2")[0] == "OK lines=8 more=no"

    expect send("B", "SELECT P2 wheel-hub") == "ERR wrong_recipe"
    expect send("B", "SELECT P2 water-pump") == "OK part=P2 recipe=water-pump done=0/4 next=1"
    tighten_well("B", [1])
  })
}

test "a station can go on once its part has the recipe's name back" {
  with_server(["sound"], () => {
    rework_hub_as_pump()
    expect send("B", "TRIGGER") == "ERR wrong_recipe"
    expect send("A", "REASSIGN wheel-hub") == "OK part=P2 recipe=wheel-hub done=0/5 next=1"
    expect send("B", "TRIGGER").starts_with("OK bolt=1 attempt=2 verdict=good ")
  })
}

test "a reassigned part is judged by its new recipe, and its attempts go on counting" {
  with_server(["sound"], () => {
    rework_hub_as_pump()
    for (bolt, attempt) in [(1, 2), (3, 2), (2, 1), (4, 1)] {
      reply = at_bolt("A", bolt, "TRIGGER")
      expect reply.starts_with("OK bolt={bolt} attempt={attempt} verdict=good ")
      torques =
        reply.words().filter_map(word => NewtonMeters.read(try word.strip_prefix("torque=")))
      expect torques is [torque] and 23 <= torque <= 27
    }

    expect send("A", "RELEASE") == "OK released=P2"
    expect_not_reassigned("A", each("oil-pan", "water-pump", "nope"), "released")
    expect_wrong_recipe("B")
    expect_not_reassigned("B", each("oil-pan", "nope"), "wrong_recipe")
    expect ask("REPORT P2")[..2]
      == ["OK lines=5 part=P2 recipe=water-pump released=yes done=4/4 next=-", water_pump_line]
  })
}

test "a part takes up corrected limits only when it's reassigned" {
  with_server(["sound"], () => {
    select("A", "P1", "wheel-hub")
    expect send("A", "REASSIGN water-pump").starts_with("OK")
    rework_hub_as_pump()
    tighten_well("A", [1, 3, 2, 4])
    expect send("A", "RELEASE") == "OK released=P2"
    queries: List<Text> = [
      "PARTS", "REPORT P1", "REPORT P2", "HISTORY P1", "HISTORY P2", "CURVE P2 1 1",
    ]
    corrected = samples.recipes_file.replace(`"max": 80`, `"max": 90`)
    expect_same_listings(queries, () => restart_with(corrected))

    select("A2", "P1")
    expect ask("REPORT P1")[1] == water_pump_line

    expect send("A2", "REASSIGN water-pump") == "OK part=P1 recipe=water-pump done=0/4 next=1"
    expect ask("REPORT P1")[1].ends_with(" angle=40..90")
    old_limits = water_pump_line.trim_prefix("recipe=water-pump ")
    expect ask("HISTORY P1 2")[1..]
      == ["event=3 station=A2 action=reassigned to=water-pump from=water-pump {old_limits}"]
  })
}

test "a part goes on with a recipe that has left the file, but no part can be given it" {
  with_server(["sound"], () => {
    select("A", "P1")
    restart_with(samples.recipes_file.replace("water-pump", "fuel-pump"))
    close("A")

    name_station("A")
    expect send("A", "SELECT P2 water-pump") == "ERR unknown_recipe"
    expect send("A", "SELECT P1 water-pump") == "OK part=P1 recipe=water-pump done=0/4 next=1"
    expect at_bolt("A", 1, "TRIGGER")
      == "OK bolt=1 attempt=1 verdict=good torque=25.23 peak=25.23 seated_at=1168 angle=62 stage=final done=1/4 next=3"
    expect_not_reassigned("A", "water-pump", "unknown_recipe")
  })
}

test "a corrected pattern can drop the bolt that another station's tool is on" {
  with_server(["sound"], () => {
    select("A", "P1")
    restart_with(samples.recipes_file.replace("[1, 3, 2, 4]", "[1, 2]"))
    close("A")

    for station in ["A", "B"] { select(station, "P1") }
    expect send("B", "POSITION 4") == "OK bolt=4 done=0/4 next=1"
    expect send("A", "REASSIGN water-pump") == "OK part=P1 recipe=water-pump done=0/2 next=1"
    for command in ["TRIGGER", "LOOSEN", "RETIGHTEN"] {
      expect send("B", command) == "ERR unknown_bolt"
    }

    expect send("B", "POSITION 1") == "OK bolt=1 done=0/2 next=1"
  })
}

fn pump_holding_on(verdicts: Str) -> List<u8> {
  samples.recipes_file.replace(`"water-pump"`, "\"water-pump\", \"hold_on\": {verdicts}")
}

test "another order in hold_on makes another recipe" {
  with_recipes(pump_holding_on(`["stripped", "angle_low"]`), ["sound"], () => {
    select("A", "P1")
    restart_with(pump_holding_on(`["angle_low", "stripped"]`))
    close("A")

    select("A", "P1")
    for _ in 0..2 { expect send("A", "REASSIGN water-pump").starts_with("OK") }
    expect ask("HISTORY P1") is [_, _, second] and second.ends_with(" hold_on=stripped,angle_low")
    expect ask("REPORT P1")[1].ends_with(" hold_on=angle_low,stripped")
  })
}

test "a part's earlier curves stay, even those of a bolt that its new recipe doesn't have" {
  with_server(["sound"], () => {
    select("A", "P2", "wheel-hub")
    tighten_well("A", [1, 3, 5])
    queries = ["CURVE P2 5", "CURVE P2 5 1", "CURVE P2 1 1"]
    curves = queries.map(query => ask(query))
    expect curves.all(curve => curve.size > 1440)

    for bolt in [5, 3, 1] { expect at_bolt("A", bolt, "LOOSEN").starts_with("OK") }
    expect send("A", "REASSIGN water-pump").starts_with("OK")
    expect send("A", "POSITION 5") == "ERR unknown_bolt"
    tighten_well("A", [1, 3, 2, 4])
    expect send("A", "RELEASE") == "OK released=P2"

    expect queries.map(query => ask(query)) == curves
    expect ask("CURVE P2 5 2") == ["ERR no_curve"]
    expect ask("CURVE P2 6") == ["ERR unknown_bolt"]
  })
}

test "a bolt that only an earlier recipe had is unknown if it was never tightened" {
  with_server(["sound"], () => {
    select("A", "P1", "wheel-hub")
    expect ask("CURVE P1 5") == ["ERR no_curve"]
    expect send("A", "REASSIGN water-pump").starts_with("OK")
    expect ask(each("CURVE P1 5", "CURVE P1 5 1")) == ["ERR unknown_bolt"]
  })
}
