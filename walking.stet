// Lets the search walk, by giving each train a call wherever its passengers can walk to.
//
// A train that arrives at North at 08:30, ten minutes' walk from South, also sets down at South at
// 08:40. The search treats that like any other call, so a passenger who boards there needs South's
// transfer time. The train's times may no longer be in order, but a search never compares them.
import ./calls { Calls, Times, no_time }
import ./footpaths { Footpaths }
import ./timetable { Time }

// The calls are the trains' own.
pub data Walking { calls: Calls, footpaths: Footpaths }

// A passenger's way from one station to another by one train.
pub data Trip { train: u32, from: u32, departs: Time, to: u32, arrives: Time }

// Returns when someone who gets off at a call can be at a station.
fn Walking.arrival_at(self, call: Int, station: u32) -> Time? {
  arrives = try Time.of(@calls.times[call].arrives)
  Time.of(arrives + try @footpaths.time(@calls.stations[call], station))
}

// A call to search, and the train's own call that it stands for.
data Stop { station: u32, times: Times, call: u32 }

// Returns the trains' calls, with those that walking adds.
pub fn Walking.calls_to_search(self) -> Calls {
  var stops = List<Stop>()
  for call in 0..@calls.times.size {
    @add_stops(edit stops, u32(call))
    if stops.size > timetable.size_limit { panic("a timetable has room for two billion calls") }
  }

  Calls {
    train_starts: @calls.train_starts.map(
      start => stops.partition_point(stop => stop.call < start)
    ),
    stations: stops.map(stop => stop.station),
    times: stops.map(stop => stop.times),
  }
}

// The added calls come before the train's own, so nobody can use one without riding the train.
fn Walking.add_stops(self, edit stops: List<Stop>, call: u32) {
  (station, own) = (@calls.stations[call], @calls.times[call])
  for other in @footpaths.neighbors_of(station) {
    arrives = @arrival_at(call, other) else continue
    times = Times { ..own, arrives: i32(arrives), departs: no_time }
    stops.push(Stop { station: other, times, call })
  }

  stops.push(Stop { station, times: own, call })
}

// Returns the part of a trip that's spent on the train. If there's a choice, it's the longest.
pub fn Walking.part_aboard(self, trip: Trip) -> Trip {
  if @footpaths.neighbors_of(trip.to).is_empty() { return trip }
  var off = @calls.train_starts[trip.train + 1] - 1
  while @arrival_at(off, trip.to) != trip.arrives { off -= 1 }
  Trip { ..trip, to: @calls.stations[off], arrives: @calls.times[off].arrives }
}
