// Doing a bolt over with RETIGHTEN, and how that compares with a LOOSEN and a TRIGGER.
import server/scenarios
import ../samples
import ./helpers {
  ask, at_bolt, expect_no_work, expect_same_listings, name_station, restart, select, send,
  tighten_well, with_recipes, with_server,
}

with scenarios

// How a station does a bolt over.
table Rework   | action: Str   | events: Int {
  one_command  | "retightened" | 1
  two_commands | "tightened"   | 2
}

// A does the bolt under its tool over. Returns the reply that has the verdict.
fn Rework.do_over(self, beginning: Str, ending: Str) -> Text {
  if self is :two_commands { expect send("A", "LOOSEN").starts_with("OK") }
  reply = send("A", if self is :two_commands { "TRIGGER" } else { "RETIGHTEN" })
  expect reply.starts_with(beginning) and reply.ends_with(ending)
  reply
}

const rework_joints: [Str] = [
  "sound", "hard", "soft", "sound", "sound", "sound", "sound", "stripped", "sound",
]

// Takes six attempts at P1's bolt 3, and releases the part. Returns their replies.
fn rework_and_release_p1(rework: Rework) -> List<Text> {
  for station in ["A", "Q"] { name_station(station) }
  expect send("A", "RETIGHTEN") == "ERR no_part"
  select("A", "P1")
  expect send("A", "RETIGHTEN") == "ERR no_position"
  expect at_bolt("A", 1, "RETIGHTEN") == "ERR not_tightened"
  expect ask("HISTORY P1")[0] == "OK lines=1 more=no"
  expect send("A", "TRIGGER")
    == "OK bolt=1 attempt=1 verdict=good torque=25.23 peak=25.23 seated_at=1168 angle=62 stage=final done=1/4 next=3"

  var replies: List<Text> = [at_bolt("A", 3, "TRIGGER")]
  expect replies[0].contains(" verdict=angle_low ")
  expect send("A", "TRIGGER") == "ERR loosen_first"
  replies.push(rework.do_over("NOK bolt=3 attempt=2 verdict=angle_high ", " done=1/4 next=3"))
  replies.push(rework.do_over("OK bolt=3 attempt=3 verdict=good ", " done=2/4 next=2"))
  history = ask("HISTORY P1")
  expect history[0] == "OK lines={3 + 2 * rework.events} more=no"
  expect history.any(line => line.contains("action=loosened")) == (rework is :two_commands)
  second = history[3 + rework.events]
  expect second.contains(" station=A action={rework.action} bolt=3 attempt=2 verdict=angle_high ")
  expect second.ends_with(" stage=final")

  tighten_well("A", [2, 4])
  expect send("A", "POSITION 3").starts_with("OK")
  replies.push(rework.do_over("OK bolt=3 attempt=4 verdict=good ", " done=4/4 next=-"))
  replies.push(rework.do_over("NOK bolt=3 attempt=5 verdict=stripped ", " done=3/4 next=3"))
  expect send("A", "RELEASE") == "ERR incomplete"
  report = ask("REPORT P1")
  expect report[4].starts_with("bolt=3 attempts=5 verdict=stripped ")
  for bolt in [1, 2, 4] {
    expect report[1 + bolt].starts_with("bolt={bolt} attempts=1 verdict=good ")
  }

  expect send("Q", "HOLD P1 audit") == "OK held=P1"
  expect send("A", "RETIGHTEN") == "ERR held"
  expect send("Q", "RESUME P1 insert-fitted") == "OK resumed=P1"
  replies.push(rework.do_over("OK bolt=3 attempt=6 verdict=good ", " done=4/4 next=-"))
  expect send("A", "RELEASE") == "OK released=P1"
  expect send("A", "RETIGHTEN") == "ERR released"
  replies
}

test "a good or bad bolt is done over, and each attempt keeps its curve after a restart" {
  with_server(rework_joints, () => {
    replies = rework_and_release_p1(:one_command)
    expect ask("HISTORY P1")[0] == "OK lines=13 more=no"
    expect ask("CURVE P1 3")[0].ends_with(" bolt=3 attempt=6")

    var queries: List<Text> = ["REPORT P1", "HISTORY P1", "CURVE P1 3"]
    for index, reply in replies {
      query = "CURVE P1 3 {index + 1}"
      expect send("Q", query).words().last() is some(last) and reply.contains(" torque={last} ")
      queries.push(query)
    }

    expect_same_listings(queries, () => restart())
  })
}

test "a RETIGHTEN gets the very reply that a LOOSEN and a TRIGGER would" {
  var replies = List<Text>()
  with_server(rework_joints, () => { replies = rework_and_release_p1(:one_command) })
  with_server(rework_joints, () => {
    expect rework_and_release_p1(:two_commands) == replies
    expect ask("HISTORY P1")[0] == "OK lines=18 more=no"
  })
}

test "a bolt isn't done over while an earlier one is loose or bad, and that uses up no joint" {
  with_server(["sound", "sound", "hard", "soft", "stripped"], () => {
    select("A", "P1")
    tighten_well("A", [1, 3])
    expect at_bolt("A", 1, "RETIGHTEN").starts_with("NOK bolt=1 attempt=2 verdict=angle_low ")
    is_loose = each(true, false)
    if is_loose { expect send("A", "LOOSEN").starts_with("OK") }

    expect_same_listings(["REPORT P1", "HISTORY P1", "CURVE P1 3"], () => {
      expect at_bolt("A", 3, "RETIGHTEN") == "ERR out_of_order"
      expect at_bolt("A", 2, "RETIGHTEN") == "ERR not_tightened"
    })

    expect at_bolt("A", 1, if is_loose { "TRIGGER" } else { "RETIGHTEN" })
      .starts_with("NOK bolt=1 attempt=3 verdict=angle_high ")
  })
}

test "a RETIGHTEN's verdict holds its part and counts as a failure, as a TRIGGER's does" {
  (first, second) = (each(Rework.all), each(Rework.all))
  with_recipes(samples.file_with_clamp(), ["sound", "hard", "soft", "stripped"], () => {
    name_station("Q")
    select("A", "P1", "clamp")
    tighten_well("A", [1])
    _ = first.do_over("NOK bolt=1 attempt=2 verdict=angle_low ", " done=0/2 next=1")
    for reason in ["max_failures", "stripped"] {
      _ = second.do_over("NOK bolt=1 ", " done=0/2 next=1 hold={reason}")
      expect send("Q", "HISTORY P1").ends_with(" stage=final hold={reason}")
      expect ask("HOLDS")[1].ends_with(" hold={reason} station=A")
      expect_no_work("A", "held")
      expect send("Q", "RESUME P1 retry") == "OK resumed=P1"
    }
  })
}

test "a station that has only done a bolt over can't resume its part" {
  with_server(["sound"], () => {
    for station in ["A", "Q"] { select(station, "P1") }
    tighten_well("A", [1])
    expect at_bolt("Q", 1, "RETIGHTEN").starts_with("OK")
    expect send("Q", "HOLD P1 audit") == "OK held=P1"
    expect send(each("A", "Q"), "RESUME P1 fine") == "ERR own_work"
  })
}
