// The package's way of searching, written simply: in one window, and with no regard for speed.
// It's here to say which trains are listed when two journeys tie, and shares no code with the
// package. The railway has to be a valid one.
import journeys { Journey, Leg, Station, Train }

const never_reached = Int.max_value()

data Departure { time: Int, train: Int, call: Int }

// Stations are known by their positions in the list, and each one's departures are in order of
// time.
pub type Reference {
  stations: [Station],
  trains: [Train],
  called_at: List<List<Int>>,
  departures: List<List<Departure>>,
}

pub fn Reference.new(stations: [Station], trains: [Train]) -> Reference {
  var numbers = Map<Str, Int>(), departures = List.filled(stations.size, List<Departure>())
  for number, station in stations { numbers[station.name] = number }
  called_at = trains.map(train => train.calls.map(call => numbers[call.station]))
  for train in 0..trains.size {
    for call in 0..called_at[train].size - 1 {
      time = trains[train].calls[call].departs else continue
      departures[called_at[train][call]].push(Departure { time, train, call })
    }
  }

  for edit leaving in departures { leaving.sort_by(departure => departure.time) }
  Reference { stations, trains, called_at, departures }
}

// Returns the worthwhile journeys to each station, by departure and then by arrival.
pub fn Reference.journeys_from(self, origin: Int) -> List<List<Journey>> {
  var found = List.filled(@stations.size, List<Journey>())
  leaving = @departures[origin].reversed()
  for together in leaving.chunks_by(departure => departure.time) {
    var to_board = together.list(), changes = 0
    while not to_board.is_empty() {
      to_board = @search_round(edit found, origin, together[0].time, changes, to_board)
      changes += 1
    }
  }

  for edit listed in found { listed.reverse() }
  found
}

// Rides these trains, adds the journeys that improve on all so far, and returns the trains that
// those newly catch. A tie goes to the first train that's ridden.
fn Reference.search_round(
  self,
  edit found: [List<Journey>],
  origin: Int,
  departs: Int,
  changes: Int,
  to_board: [Departure],
) -> List<Departure> {
  from self

  with_fewer = found.map(listed => earliest_arrival(listed, changes - 1))
  before = found.map(listed => earliest_arrival(listed, changes))
  var earliest = copy before, boarded = List<Departure?>.filled(found.size, none)
  for boarding in to_board {
    for at in boarding.call + 1..@called_at[boarding.train].size {
      station = @called_at[boarding.train][at]
      call = @trains[boarding.train].calls[at]
      if station != origin and call.arrives is some(time) and time < earliest[station] {
        earliest[station] = time
        boarded[station] = boarding
      }

      // A train is boarded as late as it can be.
      if call.departs is some(time) and @connects(station, with_fewer[station], time) { break }
    }
  }

  var newly_caught = List<Departure>()
  for station, arrives in earliest {
    boarding = boarded[station] else continue
    start = @called_at[boarding.train][boarding.call]
    feeder: read Journey? =
      found[start].last_where(one => one.departs == departs and one.changes == changes - 1)
    var legs = if feeder is some(journey) { copy journey.legs } else { List<Leg>() }
    legs.push(Leg {
      train: @trains[boarding.train].name,
      train_index: boarding.train,
      from: @stations[start].name,
      departs: boarding.time,
      to: @stations[station].name,
      arrives,
    })

    found[station].push(Journey { departs, arrives, changes, legs })
    newly_caught.append(@departures[station].filter(next => {
      @connects(station, arrives, next.time) and not @connects(station, before[station], next.time)
    }))
  }

  newly_caught
}

fn Reference.connects(self, station: Int, arrives: Int, departs: Int) -> Bool {
  departs - @stations[station].transfer_time >= arrives
}

fn earliest_arrival(listed: [Journey], most_changes: Int) -> Int {
  var earliest = never_reached
  for journey in listed {
    if journey.changes <= most_changes { earliest = min(earliest, journey.arrives) }
  }

  earliest
}
