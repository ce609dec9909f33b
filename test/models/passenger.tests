// Checks a listed journey against the caller's own timetable.
import /journeys { Call, Journey, Leg, Train }
import ../support/samples { Sample, walk }

// Follows a journey as a passenger would. Once they've left a train, its earlier calls are over,
// whatever the clock says.
pub fn is_followed(railway: Sample, origin: Str, destination: Str, journey: Journey) -> Bool {
  var at = origin, now = Int(journey.departs), left_at = List.filled(railway.trains.size, 0)
  for done, leg in journey.legs {
    if leg.from != at { return false }
    if leg.is_walk() {
      is_given = railway.walks.has(walk(leg.from, leg.to, leg.arrives - leg.departs))
      if not is_given or leg.departs != now { return false }
    } else {
      ready = if done == 0 { now } else { now + railway.transfer_time(at) }
      is_first_train = journey.legs[..done].all(earlier => earlier.is_walk())
      if leg.departs < ready or (is_first_train and leg.departs != ready) { return false }
      index = leg.train_index
      left_at[index] = end_of_ride(railway.trains[index], left_at[index], leg) else return false
    }

    (at, now) = (leg.to, leg.arrives)
  }

  at == destination
    and journey.legs.count(leg => not leg.is_walk()) == journey.changes + 1
    and journey.legs[0].departs == journey.departs
    and now == journey.arrives
}

// Returns the position of the call where a leg ends, if the train still runs it from a given call
// on.
fn end_of_ride(train: Train, reached: Int, leg: Leg) -> Int? {
  if train.name != leg.train { return none }
  ahead = train.calls[reached..]
  on = try ahead.find_where(call => call.station == leg.from and call.departs == leg.departs)
  passed =
    try ahead[on + 1..].find_where(call => call.station == leg.to and call.arrives == leg.arrives)
  reached + on + 1 + passed
}

// Returns whether the passenger stays aboard through a station on two trains in a row, though they
// could have changed there.
pub fn doubles_back(railway: Sample, journey: Journey) -> Bool {
  passed = journey.legs
    .filter(leg => not leg.is_walk())
    .map(leg => { calls_passed(railway.trains[leg.train_index], leg) })

  for at in 1..passed.size {
    for left in passed[at - 1] {
      arrives = left.arrives else continue
      ready = arrives + railway.transfer_time(left.station)
      for boarded in passed[at] {
        departs = boarded.departs else continue
        if boarded.station == left.station and departs >= ready { return true }
      }
    }
  }

  false
}

// Returns the calls after the last where a leg can start, and before the first where it can end.
fn calls_passed(train: Train, leg: Leg) -> List<Call> {
  off = end_of_ride(train, 0, leg) else panic("{leg.train} doesn't run that leg")
  before = train.calls[..off]
  on = before.find_last_where(call => call.station == leg.from and call.departs == leg.departs)
    else panic("{leg.train} doesn't run that leg")
  before[on + 1..].list()
}
