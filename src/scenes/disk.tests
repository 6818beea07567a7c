// What stations and inspectors are told while the disk is slow, and while it's full or failing.
import tasks
import server/scenarios {
  close, send_sigterm, set_disk_fault, start, wait, write_bytes, write_bytes_until,
}
import ./helpers {
  ask, at_bolt, Crash, crash, inspect, name_station, restart, select, send, tighten_well,
  with_server,
}

with scenarios

// Commands that make every kind of change, in an order in which a station may send them.
fn all_kinds_of_work() -> List<Text> {
  var work: List<Text> = ["SELECT P1 wheel-hub", "REASSIGN water-pump"]
  work.extend(["HOLD P1 audit", "HOLD P1 dent", "RESUME P1 passed audit", "RESUME P1 fine"])
  work.extend(["POSITION 1", "TRIGGER", "LOOSEN", "TRIGGER", "RETIGHTEN"])
  for bolt in [3, 2, 4] { work.extend(["POSITION {bolt}", "TRIGGER"]) }
  work.extend(["RELEASE", "SELECT P2 oil-pan", "HOLD P2 audit", "SCRAP P2 cracked"])
  work
}

test "a shutdown waits for a tightening that has begun" {
  with_server(["sound"], () => {
    select("a", "P1")
    expect send("a", "POSITION 1").starts_with("OK")
    set_disk_fault(:slow(1s))
    (reply, _) = tasks.all(
      () => send("a", "TRIGGER"),
      () => {
        wait(100ms)
        send_sigterm()
      },
    )
    expect reply.starts_with("OK bolt=1 attempt=1 verdict=good ")
  })
}

test "a listing isn't given if a shutdown ends its wait for a change" {
  with_server(["sound"], () => {
    select("a", "P1")
    expect send("a", "POSITION 1").starts_with("OK")
    set_disk_fault(:slow(6s))
    _ = write_bytes("a", "TRIGGER\n", 200ms)
    (report, _) = tasks.all(
      () => ask("REPORT P1"),
      () => {
        wait(100ms)
        send_sigterm()
      },
    )
    expect report == ["ERR storage"]
  })
}

test "when commands are sent together, each verdict is given as soon as it's saved" {
  with_server(["sound"], () => {
    select("a", "P1")
    set_disk_fault(:slow(1s))
    commands = [1, 3, 2, 4].map(bolt => "POSITION {bolt}\nTRIGGER\n").join("")
    saved = each(1, 2, 3)
    replies = write_bytes_until("a", commands, 1s * saved + 500ms, _ => false).bytes().utf8_lossy()

    crash(:power_loss)
    set_disk_fault(:ok)
    start([])
    expect ask("REPORT P1")[0].contains(" done={saved}/4 ")
    expect replies.count(" verdict=good ") == saved
  })
}

test "commands that were sent together can be carried out after their connection has closed" {
  with_server(["sound"], () => {
    select("a", "P1")
    tighten_well("a", [1, 3, 2])
    expect send("a", "POSITION 4").starts_with("OK")
    set_disk_fault(:slow(2s))
    expect write_bytes("a", "TRIGGER\nRELEASE\n", 500ms).bytes().is_empty()
    close("a")

    wait(10s)
    expect ask("REPORT P1")[0].ends_with(" released=yes done=4/4 next=-")
  })
}

test "after a lost reply, a report doesn't call a bolt good that's being loosened" {
  with_server(["sound"], () => {
    select("a", "P1")
    tighten_well("a", [1])
    set_disk_fault(:slow(2s))
    expect write_bytes("a", "LOOSEN\n", 500ms).bytes().is_empty()
    close("a")

    report = ask("REPORT P1")
    wait(10s)
    expect ask("HISTORY P1").last() == "event=3 station=a action=loosened bolt=1"
    expect report[2] == "bolt=1 attempts=1 verdict=-"
  })
}

test "whichever reply is lost, each listing shows at once what became of its command" {
  work = all_kinds_of_work()
  lost = each(0..work.size)
  query = each("PARTS", "HOLDS", "REPORT P1", "HISTORY P1", "CURVE P1 1")
  with_server(["sound"], () => {
    name_station("a")
    for command in work[..lost] { expect send("a", command).starts_with("OK") }
    set_disk_fault(:slow(2s), optional: work[lost].starts_with("POSITION"))
    _ = write_bytes("a", "{work[lost]}\n", 500ms)
    close("a")

    at_once = ask(query)
    wait(10s)
    expect at_once == ask(query)
  })
}

test "a verdict that can't be saved isn't given" {
  with_server(["sound"], () => {
    select("a", "P1")
    set_disk_fault(:full)
    expect at_bolt("a", 1, "TRIGGER") == "ERR storage"
    expect ask("REPORT P1")[0].ends_with(" done=0/4 next=1")

    set_disk_fault(:ok)
    select("b", "P1")
    tighten_well("b", [1])
  })
}

// The disk takes so many more writes, syncs and truncations, and then fails the next `failures`. By
// default a change is written, and can then be neither synced nor truncated.
fn break_disk(successes: Int = 1, failures: Int = 1000) {
  scenarios.main_host().edit_disk(disk => {
    disk.failing_changes = [successes] + List.filled(failures - 1, 0)
  })
}

fn mend_disk() {
  scenarios.main_host().edit_disk(disk => { disk.failing_changes = [] })
}

// A finishes P3, and the disk fails as it's released.
fn release_on_broken_disk() {
  select("A", "P3")
  tighten_well("A", [1, 3, 2, 4])
  break_disk()
  expect send("A", "RELEASE") == "ERR storage"
}

test "a report warns of a failing disk, since a restart may then find its part released" {
  with_server(["sound"], () => {
    release_on_broken_disk()
    heading = ask("REPORT P3")[0]

    crash(:kill)
    mend_disk()
    start([])
    finished = "OK lines=5 part=P3 recipe=water-pump released=yes done=4/4 next=-"
    expect send("later", "REPORT P3").lines()[0] == finished
    expect heading == "{finished.replace("=yes", "=no")} storage=failing"
  })
}

test "listings warn for as long as the disk fails, and not once a change has been saved" {
  with_server(["sound"], () => {
    release_on_broken_disk()
    queries = ["REPORT P3", "HISTORY P3", "PARTS", "HOLDS", "RECIPES", "CURVE P3 1"]
    for _ in 0..2 {
      for query in queries { expect ask(query)[0].ends_with(" storage=failing") }
      wait(1m)
    }

    mend_disk()
    select("B", "P4")
    for query in queries { expect not send("Q", query).contains("storage") }
    report = send("Q", "REPORT P3")
    restart(each(Crash.all))
    expect send("later", "REPORT P3") == report
  })
}

test "a refusal doesn't warn of a failing disk, though a listing does" {
  with_server(["sound"], () => {
    select("A", "P1")
    expect send("A", "POSITION 1").starts_with("OK")
    break_disk()
    expect send("A", "TRIGGER") == "ERR storage"

    expect ask("CURVE P1 1") == ["ERR no_curve"]
    expect ask("REPORT P2") == ["ERR unknown_part"]
    expect ask("PARTS")[0] == "OK lines=1 more=no storage=failing"
  })
}

test "however the disk fails under any change, a listing that a restart contradicts had warned" {
  set_time_limit(120s)
  work = all_kinds_of_work()
  failed = each(
    List
      .filled_by(work.size, index => index)
      .filter(index => not work[index].starts_with("POSITION"))
  )
  (successes, failures) = (each(0, 1), each(1, 2, 5, 1000))
  queries: List<Text> = ["PARTS", "HOLDS", "REPORT P1", "HISTORY P1", "CURVE P1 1"]
  with_server(["sound"], () => {
    name_station("a")
    for command in work[..failed] { expect send("a", command).starts_with("OK") }
    break_disk(successes, failures)
    expect send("a", work[failed]) == "ERR storage"
    listings = queries.map(query => inspect(query))

    crash(each(Crash.all))
    mend_disk()
    start([])
    for index, listing in listings {
      later = send("later", queries[index])
      expect not later.contains("storage")
      if listing.starts_with("OK") and listing != later {
        expect listing.lines()[0].ends_with(" storage=failing")
      }
    }
  })
}
