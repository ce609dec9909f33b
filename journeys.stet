// Finds every worthwhile train journey from a station over a whole day.
//
// A journey is dropped only when another leaves no earlier, arrives no later and needs no more
// changes. Build a Timetable once, and ask it for each station's Poster.

pub module

import parallel
import ./network { Network }
import ./search { Label }
import ./stitch
import ./timetable
import ./windows

pub type Time = timetable.Time
pub type Seconds = timetable.Seconds
pub type Station = timetable.Station
pub type Call = timetable.Call
pub type Train = timetable.Train
pub type TimetableError = timetable.TimetableError
pub type BadCall = timetable.BadCall
pub type Division = windows.Division
pub type WindowCount = windows.WindowCount

pub type Timetable { network: Network }

// The worthwhile journeys from one station to all the others.
pub type Poster { timetable: read Timetable, labels: List<List<Label>> }

// What a poster says about a journey.
pub data Summary { departs: Time, arrives: Time, changes: Size }

pub data NoSuchStation { name: Text }

NoSuchStation is Shown {
  fn text(self) -> Text { "there's no station named {@name}" }
}

pub fn Timetable.new(stations: [Station], trains: [Train]) -> Timetable fails TimetableError {
  Timetable { network: Network.new(stations, trains) }
}

// Searches the whole day from one station. The windows are shared among the machine's threads.
pub fn Timetable.poster(self, origin: Str, division: Division = :evenly(8)) -> Poster
    fails NoSuchStation {
  from self

  station = @station_number(origin)
  departures = @network.departures_from(station)

  // Trains that leave together stay in one window, since they compete on equal terms.
  by_time = departures.chunks_by(departure => departure.time)
  bounds = windows.bounds(by_time.map(together => Int(together[0].time)), division)
  found = parallel.filled_by(bounds.size - 1, window => {
    search.search_window(@network, station, by_time[bounds[window]..bounds[window + 1]])
  })

  Poster { timetable: self, labels: stitch.stitch(found, @network.station_count()) }
}

fn Timetable.station_number(self, name: Str) -> u32 fails NoSuchStation {
  @network.station_numbers.get(name) else fail NoSuchStation { name }
}

// Lists the journeys to a station, by departure and then by arrival. It's empty if no train or
// series of trains goes there, or if it's the origin.
pub fn Poster.summaries_to(self, destination: Str) -> List<Summary> fails NoSuchStation {
  @labels[@timetable.station_number(destination)].map(label => {
    Summary { departs: label.departs, arrives: label.arrives, changes: label.changes }
  })
}
