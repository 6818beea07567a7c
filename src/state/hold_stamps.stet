// A hold's reason is stored in its part, and its stamp in `State.holds`, at the same place in each
// list. `update_hold_stamps` keeps the two in step, and nothing else writes that table.
part of state

// Who began each of a part's holds, and when, in the order of `Part.holds`.
pub data HoldStamps { each: List<Stamp> }

pub HoldStamps is store.Row {
  version = 2

  // A part could once have only one hold.
  fn upgrade(take old: Stamp) -> HoldStamps { HoldStamps { each: [old] } }
}

fn State.hold_stamps(self, serial: Name) -> List<Stamp> { @holds.get(serial)?.each else [] }

// Takes a part that has just been changed. A held part can't be worked on, so a change that leaves
// it held has either ended a hold, whose place was `ended`, or begun the newest.
fn State.update_hold_stamps(edit self, serial: Name, part: Part, stamp: Stamp, ended: Int?) {
  if part.status is not :held(_) {
    @holds.remove(serial)
    return
  }

  var stamps = @hold_stamps(serial)
  if ended is some(place) { _ = stamps.remove(place) } else { stamps.push(stamp) }
  @holds.put(serial, HoldStamps { each: stamps })
}

// The first `limit` held parts after that serial number, each with the stamp of its oldest hold.
pub fn State.oldest_holds(self, after: Str, limit: Size) -> List<(Name, Stamp)> {
  rows = @holds.all().after(after).limit(limit).to_list()
  rows.map(((serial, stamps)) => (serial, stamps.each[0]))
}
