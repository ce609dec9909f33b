// Finds every worthwhile train journey from a station over a whole day.
//
// A journey is dropped only when another leaves no earlier, arrives no later and needs no more
// changes. Build a Timetable once, and ask it for each station's Poster.

pub module

import ./calls { Calls }
import ./day
import ./directory { Directory }
import ./network { Departure, Network }
import ./stitch { Listing }
import ./timetable
import ./tracing
import ./width { Width }
import ./windows

pub type Time = timetable.Time
pub type Seconds = timetable.Seconds
pub type Station = timetable.Station
pub type Call = timetable.Call
pub type Train = timetable.Train
pub type TimetableError = timetable.TimetableError
pub type BadCall = timetable.BadCall
pub type Division = windows.Division
pub type WindowCount = windows.WindowCount

type AnyNetwork = narrow(Network<u16>) | wide(Network<u32>)

pub type Timetable { network: AnyNetwork, directory: Directory, train_names: List<Text> }

// The worthwhile journeys from one station to all the others.
pub type Poster { timetable: read Timetable, origin: u32, listing: AnyListing }

type AnyListing = narrow(Listing<u16>) | wide(Listing<u32>)

// What a poster says about a journey.
pub data Summary { departs: Time, arrives: Time, changes: Size }

// A journey with its trains, of which there's one more than there are changes.
pub data Journey { departs: Time, arrives: Time, changes: Size, legs: List<Leg> }

// A ride on one train. The index is that train's position in the list that the Timetable was built
// from, which tells apart trains that share a name.
pub data Leg { train: Str, train_index: Size, from: Str, departs: Time, to: Str, arrives: Time }

pub data NoSuchStation { name: Text }

NoSuchStation is Shown {
  fn text(self) -> Text { "there's no station named {@name}" }
}

pub fn Timetable.new(stations: [Station], trains: [Train]) -> Timetable fails TimetableError {
  // A timetable is refused exactly when it makes no sense, and the reason is true of it.
  claim succeeds == timetable.makes_sense(stations, trains)
  claim if fails problem { timetable.is_wrong_with(problem, stations, trains) }

  directory = timetable.number_stations(stations)
  prove directory.names == timetable.names_of(stations)
  all = Calls(trains, directory)
  network: AnyNetwork = if width.fits_16_bits(stations.size, all.stations) {
    :narrow(Network<u16>.new(stations, all))
  } else {
    :wide(Network<u32>.new(stations, all))
  }

  Timetable { network, directory, train_names: trains.map(train => train.name) }
}

// Searches the whole day from one station. The windows are shared among the machine's threads. With
// no division, there are four that take about as long as each other.
pub fn Timetable.poster(self, origin: Str, division: Division? = none) -> Poster
    fails NoSuchStation {
  from self

  station = @station_number(origin)
  listing: AnyListing = match @network {
    :narrow(network) => :narrow(day.search_day(network, station, division))
    :wide(network) => :wide(day.search_day(network, station, division))
  }

  Poster { timetable: self, origin: station, listing }
}

fn Timetable.station_number(self, name: Str) -> u32 fails NoSuchStation {
  @directory.number_of(name) else fail NoSuchStation { name }
}

// Lists the journeys to a station, by departure and then by arrival. It's empty if no train or
// series of trains goes there, or if it's the origin.
pub fn Poster.summaries_to(self, destination: Str) -> List<Summary> fails NoSuchStation {
  station = @timetable.station_number(destination)
  match @listing {
    :narrow(listing) => list_summaries(listing, station)
    :wide(listing) => list_summaries(listing, station)
  }
}

fn list_summaries<N: Width>(listing: Listing<N>, station: u32) -> List<Summary> {
  listing.labels(station).map(label => {
    round = listing.rounds[label.round]
    Summary { departs: round.departs, arrives: label.arrives, changes: round.changes }
  })
}

// Lists the same journeys as summaries_to, with the trains to take.
pub fn Poster.journeys_to(self, destination: Str) -> List<Journey> fails NoSuchStation {
  from self

  station = @timetable.station_number(destination)
  match @listing {
    :narrow(listing) => @list_journeys(listing, station)
    :wide(listing) => @list_journeys(listing, station)
  }
}

fn Poster.list_journeys<N: Width>(self, listing: Listing<N>, station: u32) -> List<Journey> {
  from self, listing

  train_names = @timetable.train_names[..]
  station_names = @timetable.directory.names[..]
  rides = tracing.rides_to(listing, station)
  departures = listing.network.departures[..]
  arrival_times = listing.network.arrival_times[..]
  for ride in rides { train_names.prefetch(departures[ride.departure].train) }
  var rest = rides[..]
  listing.labels(station).map(label => {
    round = listing.rounds[label.round]
    var here: Str = station_names[@origin]
    var legs = rest[..=Int(round.changes)].map(ride => {
      departure = departures[ride.departure]
      start = here
      here = station_names[ride.to]
      Leg {
        train: train_names[departure.train],
        train_index: departure.train,
        from: start,
        departs: departure.time,
        to: here,
        arrives: arrival_times[ride.arrival],
      }
    })

    legs[round.changes].arrives = label.arrives
    rest = rest[legs.size..]
    Journey { departs: round.departs, arrives: label.arrives, changes: round.changes, legs }
  })
}
