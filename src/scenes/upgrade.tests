// Opening the records of an earlier version.
import server/scenarios
import ../samples
import ./helpers { ask, name_station, restart, send, with_files }

with scenarios

// A data folder from the last version in which a part had room for only one hold.
const one_hold_folder = embed "../../test/one-hold/"

fn with_earlier_records(scenario: fn()) {
  paths = one_hold_folder.map(file => "data/{file.0}")
  var files: List<(Str, [u8])> = [("recipes.json", samples.recipes_file)]
  for index, (_, contents) in one_hold_folder { files.push((paths[index], contents)) }
  with_files(files, [], scenario)
}

test "an earlier version's records open, with their holds" {
  with_earlier_records(() => {
    expect send("Q", "HOLDS").lines() == [
      "OK lines=3 more=no",
      "part=P1 recipe=water-pump released=no done=0/4 next=1 hold=cracked station=Q at=2027-01-07T23:18:00.758Z",
      "part=P2 recipe=clamp released=no done=0/2 next=1 hold=already_tight station=A at=2027-01-07T23:18:00.790Z",
      "part=P3 recipe=strap released=no done=0/2 next=1 hold=max_failures station=A at=2027-01-07T23:18:00.822Z",
    ]
    expect ask("PARTS P3")[1..] == [
      "part=P4 recipe=water-pump released=no done=0/4 next=1 scrap=bent",
      "part=P5 recipe=water-pump released=no done=0/4 next=1",
    ]
    expect ask("HISTORY P1")[3] == "event=3 station=Q action=resumed reason=passed"
    expect ask("HISTORY P2")[2].ends_with(" stage=engage hold=already_tight")
    expect ask("HISTORY P4")[2].ends_with(" hold_on=already_tight,stripped max_failures=2")
    report = ask("REPORT P2")
    expect report[1].ends_with(" hold_on=already_tight,stripped max_failures=2")
    expect report[2].starts_with("bolt=1 attempts=1 verdict=already_tight ")
  })
}

test "a hold from an earlier version can be joined by another, and ended by name" {
  (serial, reason) = each(("P1", "cracked"), ("P2", "already_tight"), ("P3", "max_failures"))
  with_earlier_records(() => {
    name_station("R")
    expect send("R", "HOLD {serial} {reason}") == "ERR held"
    expect send("R", "HOLD {serial} dent") == "OK held={serial}"
    expect ask("REPORT {serial}")[0].ends_with(" hold={reason},dent")
    expect send("R", "RESUME {serial} fine {reason}") == "OK resumed={serial}"

    restart()
    expect send("later", "HOLDS").count(" hold=dent station=R ") == 1
  })
}
