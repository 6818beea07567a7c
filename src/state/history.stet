// What a part's history decides: whether a verdict holds the part, and who may resume it.
part of state

// The hold that a new verdict calls for. That verdict isn't in the history yet.
fn State.due_hold(self, serial: Name, recipe: Recipe, bolt: Int, verdict: Verdict) -> HoldReason? {
  spec is_listed = recipe.hold_on is some(listed) and listed.has(verdict)
  spec is_too_often = recipe.max_failures is some(most) and @bad_verdicts(serial, bolt) + 1 >= most

  claim (result is not none) == (verdict is not :good and (is_listed or is_too_often))
  claim if result is some(reason) {
    reason == if is_listed { HoldReason.verdict(verdict) } else { HoldReason.max_failures }
  }

  if verdict is :good { return none }
  if recipe.hold_on is some(verdicts) and verdicts.has(verdict) { return :verdict(verdict) }
  limit = try recipe.max_failures
  if @failures(serial, bolt) + 1 >= limit { :max_failures } else { none }
}

// These are counted from the history, since that has the ones that earlier versions recorded.
fn State.failures(self, serial: Name, bolt: Int) -> Int {
  claim result == @bad_verdicts(serial, bolt)

  spec var uncounted = failures_among(@history.contents(), serial, bolt)
  var count = 0
  for row in @history.all().under(serial) {
    invariant uncounted == failures_among(_rest.rows_left(), serial, bolt)
    invariant count + uncounted.size() == @bad_verdicts(serial, bolt)

    spec uncounted = uncounted.without(row.key())
    if row.value().action.tightening() is some(done)
        and done.bolt == bolt
        and done.judgement.verdict is not :good {
      count += 1
    }
  }

  count
}

spec fn State.bad_verdicts(self, serial: Name, bolt: Int) -> Int {
  failures_among(@history.contents(), serial, bolt).size()
}

spec fn failures_among(
  rows: SpecMap<(Name, Int), Event>,
  serial: Name,
  bolt: Int,
) -> SpecMap<(Name, Int), Event> {
  rows.filter((key, event) => {
    key.0 == serial
      and event.action is :tightened(done) | :retightened(done)
      and done.bolt == bolt
      and done.judgement.verdict is not :good
  })
}

// This reads an event at a time, since a history has no limit.
fn State.has_tightened(self, serial: Name, station: Name) -> Bool {
  claim result == @is_own_work(serial, station)

  for row in @history.all().under(serial) {
    invariant every number: Int {
      if @is_tightening_by(serial, number, station) { _rest.rows_left().has((serial, number)) }
    }

    event = row.value()
    prove @history.row((serial, row.key().1)) == some(event)
    if event.action.tightening() is not none and event.stamp.station == station { return true }
  }

  false
}

// Whether the station's name is on any tightening in the part's history.
spec fn State.is_own_work(self, serial: Name, station: Name) -> Bool {
  any number: Int { @is_tightening_by(serial, number, station) }
}

spec fn State.is_tightening_by(self, serial: Name, number: Int, station: Name) -> Bool {
  @history.row((serial, number)) is some(event)
    and event.action is :tightened(_) | :retightened(_)
    and event.stamp.station == station
}
