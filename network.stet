// A timetable, laid out for searching: each train's calls in a row, and each station's departures
// in order of time.
import ./groups { Groups }
import ./timetable { Station, TimetableError, Train }

// These stand for a call's missing times, so that a search needs no test for them: such an arrival
// is never an improvement, and nobody is in time for such a departure.
pub const no_arrival: i32 = i32.max_value()
pub const no_departure: i32 = -1

// This takes the place of the departure at a train's last call, and is later than any real time.
pub const end_of_line: i32 = i32.max_value()

// A position in a Network's list of stops.
pub type StopId = u32

// One call of one train.
pub data Stop { station: u32, arrives: i32, departs: i32 }

pub data Departure { time: i32, stop: StopId }

pub type Network {
  pub readonly station_numbers: Map<Text, u32>,
  pub readonly transfer_times: List<i32>,
  pub readonly stops: List<Stop>,
  // Where each train begins in the list of stops.
  first_stops: List<StopId>,
  departures: Groups<Departure>,
}

pub fn Network.new(stations: [Station], trains: [Train]) -> Network fails TimetableError {
  station_numbers = timetable.number_stations(stations)
  var stops = List<Stop>(), first_stops = List<StopId>()
  for train in trains {
    called_at = timetable.check_train(train, station_numbers)
    first_stops.push(u32(stops.size))
    for at, call in train.calls {
      is_last = at == train.calls.size - 1
      stops.push(Stop {
        station: called_at[at],
        arrives: i32(call.arrives else no_arrival),
        departs: if is_last { end_of_line } else { i32(call.departs else no_departure) },
      })
    }
  }

  Network {
    station_numbers,
    transfer_times: stations.map(station => i32(station.transfer_time)),
    departures: departures_by_station(stops, stations.size),
    stops,
    first_stops,
  }
}

fn departures_by_station(stops: [Stop], station_count: Size) -> Groups<Departure> {
  var all = List<(u32, Departure)>()
  for id, stop in stops {
    if no_departure < stop.departs < end_of_line {
      all.push((stop.station, Departure { time: stop.departs, stop: u32(id) }))
    }
  }

  all.sort_by_int(((_, departure)) => departure.time)
  Groups.of(station_count, all)
}

pub fn Network.station_count(self) -> Size { @transfer_times.size }

// Returns the day's departures from a station, earliest first.
pub inline fn Network.departures_from(self, station: Int) -> [Departure] {
  @departures.get(station)
}

// Returns the train that makes a stop, as its position in the caller's list.
pub fn Network.train_of(self, stop: StopId) -> Size {
  @first_stops.partition_point(first => first <= stop) - 1
}
