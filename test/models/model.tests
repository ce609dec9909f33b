// SPEC.md's rule in its own words: try every journey, and drop those that another beats. It shares
// no code with the search. The reasons for refusing a timetable follow, written just as
// plainly.
import ../support/samples { Sample }
import /timetable { BadCall, BadWalk, TimetableError, Train, Walk, WalkFault }

const latest_time = 1_000_000_000

pub data Outcome { departs: Int, arrives: Int, changes: Int }

pub fn outcome(departs: Int, arrives: Int, changes: Int) -> Outcome {
  Outcome { departs, arrives, changes }
}

// A passenger who has just got off a train, and may have walked on from it.
data Passenger { station: Text, departed: Int, arrived: Int }

// Returns the worthwhile journeys to each station that has any, by departure and then by arrival.
pub fn worthwhile(railway: Sample, origin: Str) -> Map<Text, List<Outcome>> {
  var all = Map<Text, List<Outcome>>(), seen = Set<Passenger>(), changes = 0
  var passengers = rides(railway, origin, 0)
  for (station, time) in strolls(railway, origin) {
    needed = time + railway.transfer_time(station)
    for ride in rides(railway, station, needed) {
      passengers.push(Passenger { ..ride, departed: ride.departed - needed })
    }
  }

  while not passengers.is_empty() {
    var onward = List<Passenger>()
    for passenger in passengers {
      // Someone who's been in just this position before got there with no more changes.
      if seen.has(passenger) { continue }
      seen.add(passenger)

      so_far = outcome(passenger.departed, passenger.arrived, changes)
      if passenger.station != origin { all.get_or_insert(passenger.station, []).push(so_far) }
      ready = passenger.arrived + railway.transfer_time(passenger.station)
      for ride in rides(railway, passenger.station, ready) {
        onward.push(Passenger { ..ride, departed: passenger.departed })
      }
    }

    passengers = onward
    changes += 1
  }

  Map.of_pairs(all.map((station, outcomes) => {
    on_foot = time_on_foot(railway, origin, station) else Int.max_value()
    (station, unbeaten(outcomes.filter(one => one.arrives - one.departs < on_foot)))
  }))
}

// Returns where every series of one or more walks from a station ends, and how long it takes. None
// comes back to a station that it has passed.
fn strolls(railway: Sample, station: Str, passed: [Text] = []) -> List<(Text, Int)> {
  var found = List<(Text, Int)>()
  for walk in railway.walks {
    if walk.from != station or passed.has(walk.to) { continue }
    found.push((walk.to, walk.time))
    for (end, time) in strolls(railway, walk.to, passed + [walk.from]) {
      found.push((end, walk.time + time))
    }
  }

  found
}

pub fn time_on_foot(railway: Sample, origin: Str, destination: Str) -> Int? {
  strolls(railway, origin)
    .filter(((end, time)) => end == destination and time <= latest_time)
    .map(((_, time)) => time)
    .min()
}

// Returns every way to take one train from a station, at a given time or later, and walk on or not.
fn rides(railway: Sample, station: Str, ready: Int) -> List<Passenger> {
  var found = List<Passenger>()
  for train in railway.trains {
    for at, call in train.calls {
      departed = call.departs else continue
      if call.station != station or departed < ready { continue }
      for later in train.calls[at + 1..] {
        arrived = later.arrives else continue
        found.push(Passenger { station: later.station, departed, arrived })
        for (end, time) in strolls(railway, later.station) {
          if arrived + time > latest_time { continue }
          found.push(Passenger { station: end, departed, arrived: arrived + time })
        }
      }
    }
  }

  found
}

// Someone who's on their way by given trains, and has spent this long on foot.
data Rider { station: Text, time: Int, on_foot: Int }

// Tries every place to get on and off these trains. Returns the least time on foot of the ways that
// have the journey's departure and arrival.
pub fn least_on_foot(
  railway: Sample,
  origin: Str,
  destination: Str,
  journey: Outcome,
  trains: [Int],
) -> Int? {
  var riders = walking_on(railway, Rider { station: origin, time: journey.departs, on_foot: 0 })
  for taken, index in trains {
    calls = railway.trains[index].calls
    var onward = Set<Rider>()
    for rider in riders {
      needs_no_transfer = taken == 0 and rider.on_foot == 0
      ready = rider.time + if needs_no_transfer { 0 } else { railway.transfer_time(rider.station) }
      for at, call in calls {
        departs = call.departs else continue
        if call.station != rider.station or departs < ready { continue }
        if taken == 0 and departs > ready { continue }
        for later in calls[at + 1..] {
          time = later.arrives else continue
          onward.extend(walking_on(railway, Rider { ..rider, station: later.station, time }))
        }
      }
    }

    riders = onward.keys()
  }

  riders
    .filter(rider => rider.station == destination and rider.time == journey.arrives)
    .map(rider => rider.on_foot)
    .min()
}

// The rider may stay where they are, or take any series of walks.
fn walking_on(railway: Sample, rider: Rider) -> List<Rider> {
  [rider] + strolls(railway, rider.station).map(((station, time)) => {
    Rider { station, time: rider.time + time, on_foot: rider.on_foot + time }
  })
}

pub fn unbeaten(outcomes: [Outcome]) -> List<Outcome> {
  outcomes
    .filter(one => not outcomes.any(other => other != one and is_as_good(other, one)))
    .sorted_by(one => (one.departs, one.arrives))
}

fn is_as_good(a: Outcome, b: Outcome) -> Bool {
  a.departs >= b.departs and a.arrives <= b.arrives and a.changes <= b.changes
}

// Returns the first fault of the first bad train, or else of the first bad walk.
pub fn fault(railway: Sample) -> TimetableError? {
  for train_index, train in railway.trains {
    named =
      train.calls.map(call => BadCall { train: train.name, train_index, station: call.station })
    if goes_back_at(train) is some(at) { return :runs_backward(named[at]) }
    for call in named {
      if not railway.stations.any(one => one.name == call.station) { return :unknown_station(call) }
    }

    if takes_no_time_after(railway, train) is some(at) { return :takes_no_time(named[at]) }
  }

  for walk_index, walk in railway.walks {
    fault = walk_fault(railway, walk, railway.walks[..walk_index]) else continue
    return :bad_walk(BadWalk { from: walk.from, to: walk.to, walk_index, fault })
  }

  none
}

fn walk_fault(railway: Sample, walk: Walk, earlier: [Walk]) -> WalkFault? {
  if not railway.stations.any(one => one.name == walk.from) { return :unknown_station(walk.from) }
  if not railway.stations.any(one => one.name == walk.to) { return :unknown_station(walk.to) }
  if walk.from == walk.to { return :goes_nowhere }
  if walk.time == 0 { return :takes_no_time }
  if earlier.any(other => other.from == walk.from and other.to == walk.to) { return :given_twice }
  none
}

fn goes_back_at(train: Train) -> Int? {
  var times = List<Int>()
  for at, call in train.calls {
    if call.arrives is some(time) { times.push(time) }
    if call.departs is some(time) { times.push(time) }
    if not times.is_sorted() { return at }
  }

  none
}

pub fn takes_no_time_after(railway: Sample, train: Train) -> Int? {
  for at, call in train.calls {
    departs = call.departs else continue
    for further in at + 3..train.calls.size {
      if train.calls[further].arrives == departs
          and railway.transfer_time(call.station) == 0
          and railway.transfer_time(train.calls[further].station) == 0 {
        return at
      }
    }
  }

  none
}
