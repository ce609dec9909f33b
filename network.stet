// A timetable, laid out for searching: each train's calls in a row, and each station's departures
// in order of time.
import ./groups { Groups }
import ./timetable { Seconds, Station, TimetableError, Train }

// A position in a Network's list of stops.
pub type StopId = u32

// A position among one station's departures, which are in order of time.
pub type Slot = i32

// These stand for a call's missing times, so that a search needs no test for them: such an arrival
// is never an improvement, and nobody is in time for such a departure.
pub const no_arrival: i32 = i32.max_value()
pub const no_departure: Slot = -1

// This takes the place of the departure at a train's last call, and is after every real one.
pub const end_of_line: Slot = i32.max_value()

// One call of one train. A passenger who gets off here can catch the departure at first_connection
// and all that follow it. That's worked out once, so a search never looks at a transfer time.
pub data Stop { station: u32, arrives: i32, departure: Slot, first_connection: Slot }

pub data Departure { time: i32, stop: StopId }

pub type Network {
  pub readonly station_numbers: Map<Text, u32>,
  pub readonly stops: List<Stop>,
  // Where each train begins in the list of stops.
  first_stops: List<StopId>,
  departures: Groups<Departure>,
}

pub fn Network.new(stations: [Station], trains: [Train]) -> Network fails TimetableError {
  station_numbers = timetable.number_stations(stations)
  var stops = List<Stop>(), first_stops = List<StopId>(), leaving = List<(u32, Departure)>()
  for train in trains {
    called_at = timetable.check_train(train, station_numbers)
    first_stops.push(u32(stops.size))
    for at, call in train.calls {
      is_last = at == train.calls.size - 1
      if not is_last and call.departs is some(time) {
        leaving.push((called_at[at], Departure { time: i32(time), stop: u32(stops.size) }))
      }

      stops.push(Stop {
        station: called_at[at],
        arrives: i32(call.arrives else no_arrival),
        departure: if is_last { end_of_line } else { no_departure },
        first_connection: end_of_line,
      })
    }
  }

  leaving.sort_by_int(((_, departure)) => departure.time)
  departures = Groups.of(stations.size, leaving)
  set_slots(edit stops, stations, departures)
  Network { station_numbers, stops, first_stops, departures }
}

// Fills in each stop's own departure and its first connection.
fn set_slots(edit stops: [Stop], stations: [Station], departures: Groups<Departure>) {
  for station in 0..stations.size {
    for slot, departure in departures.get(station) { stops[departure.stop].departure = i32(slot) }
  }

  for edit stop in stops {
    transfer_time = stations[stop.station].transfer_time
    slot = first_connection(departures.get(stop.station), stop.arrives, transfer_time)
    stop.first_connection = i32(slot)
  }
}

// Returns the position of the first departure that an arrival connects with, or the number of
// departures if it's too late for them all.
fn first_connection(departures: [Departure], arrives: i32, transfer_time: Seconds) -> Size {
  // Every change allows the transfer time, and none that allows it is ruled out.
  claim if departures.is_sorted_by(departure => departure.time) {
    every slot, departure in departures {
      (slot >= result) == (departure.time - arrives >= transfer_time)
    }
  }

  ready = Int(arrives) + transfer_time
  departures.partition_point(departure => departure.time < ready)
}

pub fn Network.station_count(self) -> Size { @station_numbers.size }

// Returns the day's departures from a station, earliest first.
pub inline fn Network.departures_from(self, station: Int) -> [Departure] {
  @departures.get(station)
}

// Returns when a train leaves a stop where it can be boarded.
pub fn Network.departure_time(self, stop: Stop) -> i32 {
  @departures_from(stop.station)[stop.departure].time
}

// Returns the train that makes a stop, as its position in the caller's list.
pub fn Network.train_of(self, stop: StopId) -> Size {
  @first_stops.partition_point(first => first <= stop) - 1
}
