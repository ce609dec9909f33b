// Finds every worthwhile train journey from a station over a whole day.
//
// A journey is dropped only when another leaves no earlier, arrives no later and needs no more
// changes, or when walking all the way takes no longer. Build a Timetable once, and ask it for each
// station's Poster.
//
// This file has the public calls and their claims. legs.stet does the work of making legs.

pub module

must only panic explicitly
must terminate

part legs, proofs/journeys, proofs/junctions, proofs/legs, proofs/reaching, proofs/rivals

import ./calls { Calls }
import ./day
import ./directory { Directory }
import ./footpaths { Footpaths, too_far }
import ./network { Network }
import ./proofs/detours
import ./proofs/findings
import ./proofs/rides
import ./rules {
  are_all_worthwhile, can_be_made, can_walk, has_station, is_as_good, outcome_of, trains_in,
}
import ./sparing { Ends, trains_of }
import ./stitch { Label, Listing }
import ./timetable { Link }
import ./tracing { Step, TracedTrip }
import ./walking { Aboard, Railway, Ride, Trip }
import ./width { Width }
import ./windows

pub type Time = timetable.Time
pub type Seconds = timetable.Seconds
pub type Station = timetable.Station
pub type Call = timetable.Call
pub type Train = timetable.Train
pub type Walk = timetable.Walk
pub type TimetableError = timetable.TimetableError
pub type BadCall = timetable.BadCall
pub type BadWalk = timetable.BadWalk
pub type WalkFault = timetable.WalkFault
pub type Division = windows.Division
pub type WindowCount = windows.WindowCount
pub type Outcome = rules.Outcome

type AnyNetwork = narrow(Network<u16>) | wide(Network<u32>)

pub type Timetable {
  network: AnyNetwork,
  directory: Directory,
  train_names: List<Text>,
  // This is only needed to make legs with walks, so it's none if there are no walks.
  railway: Railway?,
  source: ProofOnly<Source>,
}
  claim @source.is_valid()
  claim if @railway is some(railway) {
    identical(railway, @source.railway)
  } else {
    @source.walks.is_empty() and @source.searched == @source.railway.calls
  }
  claim @directory.names == timetable.names_of(@source.stations)
  claim @train_names == @source.trains.map(train => train.name)
  claim match @network {
    :narrow(network) => @source.is_laid_out_in(network)
    :wide(network) => @source.is_laid_out_in(network)
  }

// The worthwhile journeys from one station to all the others.
pub type Poster { timetable: read Timetable, listing: AnyListing }
  claim match @listing {
    :narrow(listing) => @timetable.source.has_day(listing)
    :wide(listing) => @timetable.source.has_day(listing)
  }

type AnyListing = narrow(Listing<u16>) | wide(Listing<u32>)

// What a poster says about a journey.
pub data Summary { departs: Time, arrives: Time, changes: Size }

// A journey with its trains and walks, in order. There's one more train than there are changes.
pub data Journey { departs: Time, arrives: Time, changes: Size, legs: List<Leg> }

// A ride on one train, or a walk. The index is that train's position in the list that the Timetable
// was built from, which tells apart trains that share a name. A walk's train is "walk", and its
// index is past the end of any list of trains.
pub data Leg { train: Str, train_index: Size, from: Str, departs: Time, to: Str, arrives: Time }

// Walks have no field of their own, since a new one would break a caller's patterns.
const no_train = 1 << 32

pub fn Leg.is_walk(self) -> Bool { @train_index == no_train }

pub data NoSuchStation { name: Text }

NoSuchStation is Shown {
  fn text(self) -> Text { "there's no station named {@name}" }
}

pub fn Timetable.new(stations: [Station], trains: [Train], walks: [Walk] = []) -> Timetable
    fails TimetableError {
  // A timetable is refused exactly when it makes no sense, and the reason is true of it.
  claim succeeds
    == (timetable.makes_sense(stations, trains)
      and timetable.are_good_walks(walks, timetable.names_of(stations)))
  claim if fails problem { timetable.is_wrong_with(problem, stations, trains, walks) }
  claim if succeeds {
    result.stations() == stations and result.trains() == trains and result.walks() == walks
  }

  if not timetable.is_within_limits(stations, trains) {
    panic("a timetable has room for two billion stations, trains and calls")
  }

  directory = timetable.number_stations(stations)
  train_calls = Calls(trains, stations, directory)
  proof calls.copies_run_forward(train_calls, trains, directory.names)
  railway = Railway {
    calls: train_calls,
    transfer_times: stations.map(station => station.transfer_time),
    footpaths: Footpaths(stations.size, timetable.check_walks(walks, directory)),
  }

  // With no walks, the search takes over the trains' calls, which saves copying them.
  spec whole_railway = railway
  (searched, railway_for_legs): (Calls, Railway?) = if walks.is_empty() {
    proof railway.no_walks_add_nothing()
    (take railway.calls, none)
  } else {
    (railway.calls_to_search(), railway)
  }

  spec source = Source { stations, trains, walks, railway: whole_railway, searched }
  prove source.is_valid()
  network: AnyNetwork = if width.fits_16_bits(stations.size, searched.stations) {
    :narrow(Network<u16>.new(stations, searched))
  } else {
    :wide(Network<u32>.new(stations, searched))
  }

  Timetable {
    network,
    directory,
    train_names: trains.map(train => train.name),
    railway: railway_for_legs,
    source: proof_only(source),
  }
}

// Searches the whole day from one station. The windows are shared among the machine's threads. With
// no division, there are four that take about as long as each other.
pub fn Timetable.poster(self, origin: Str, division: Division? = none) -> Poster
    fails NoSuchStation {
  from self
  claim succeeds == has_station(@stations(), origin)
  claim if succeeds {
    result.stations() == @stations()
      and result.trains() == @trains()
      and result.walks() == @walks()
      and result.origin_name() == origin
  }

  station = @station_number(origin)
  listing: AnyListing = match @network {
    :narrow(network) => :narrow(day.search_day(network, station, division))
    :wide(network) => :wide(day.search_day(network, station, division))
  }

  Poster { timetable: self, listing }
}

fn Timetable.station_number(self, name: Str) -> u32 fails NoSuchStation {
  claim succeeds == has_station(@stations(), name)
  claim if succeeds {
    result < @stations().size and @stations()[result].name == name
  }

  @directory.number_of(name) else fail NoSuchStation { name }
}

// Returns the least time in which a passenger can walk all the way to a station. It's none if no
// walks lead there within 1,000,000,000 seconds, or if it's the origin.
pub fn Poster.time_on_foot(self, destination: Str) -> Seconds? fails NoSuchStation {
  claim succeeds == has_station(@stations(), destination)

  // The walk can be made in that time and any longer one, and in no shorter one.
  claim if succeeds and destination != @origin_name() {
    every time: Seconds {
      can_walk(@walks(), @origin_name(), destination, time)
        == (result is some(least) and least <= time)
    }
  }

  claim if succeeds and destination == @origin_name() { result is none }

  station = @timetable.station_number(destination)
  proof @timetable.source.walks_are_footpaths(@origin(), station)
  @time_on_foot_to(station)
}

fn Poster.time_on_foot_to(self, station: u32) -> Seconds? {
  claim (result else too_far) == @timetable.source.time_to_beat(@origin(), station)

  if station == @origin() { none } else { @timetable.railway?.footpaths.time(@origin(), station) }
}

fn Poster.origin(self) -> u32 {
  match @listing {
    :narrow(listing) => listing.origin
    :wide(listing) => listing.origin
  }
}

// Lists the journeys to a station, by departure and then by arrival. Each has a train, and is
// quicker than walking all the way. It's empty if there's no such journey, or if it's the origin.
pub fn Poster.summaries_to(self, destination: Str) -> List<Summary> fails NoSuchStation {
  claim succeeds == has_station(@stations(), destination)
  claim terminates

  // They're the times and changes of what journeys_to lists, so its claims hold of them too.
  claim if succeeds {
    result.map(summary => summary.outcome()) == @outcomes_to(destination)
  }

  station = @timetable.station_number(destination)
  var summaries = match @listing {
    :narrow(listing) => list_summaries(listing, station)
    :wide(listing) => list_summaries(listing, station)
  }

  proof summaries_are_filtered(summaries, @timetable.source.time_to_beat(@origin(), station))
  if @time_on_foot_to(station) is some(on_foot) {
    summaries.retain(summary => summary.arrives - summary.departs < on_foot)
  }

  summaries
}

fn list_summaries<N: Width>(listing: Listing<N>, station: u32) -> List<Summary> {
  proved require station < listing.network.station_count()
  claim result.map(summary => summary.outcome()) == listing.outcomes_to(station)

  listing.labels(station).map(label => {
    round = listing.rounds[label.round]
    Summary { departs: round.departs, arrives: label.arrives, changes: round.changes }
  })
}

// Lists the same journeys as summaries_to, with the trains and walks to take.
pub fn Poster.journeys_to(self, destination: Str) -> List<Journey> fails NoSuchStation {
  from self
  claim succeeds == has_station(@stations(), destination)
  claim terminates
  claim if succeeds {
    result.map(journey => journey.outcome()) == @outcomes_to(destination)
  }

  // No worthwhile journey is missing: one is only dropped for a listed one, or for walking all the
  // way.
  claim if succeeds and destination != @origin_name() {
    every legs: List<Leg> {
      if @allows(destination, legs) and not @is_outwalked(destination, outcome_of(legs)) {
        any journey in result { is_as_good(journey.outcome(), outcome_of(legs)) }
      }
    }
  }

  // No listed journey is beaten by another, and none is listed twice.
  claim if succeeds { are_all_worthwhile(result.map(journey => journey.outcome())) }

  // Nor is one beaten by walking all the way.
  claim if succeeds {
    every journey in result { not @is_outwalked(destination, journey.outcome()) }
  }

  // Every listed journey can be made, at the times and with the changes that it shows.
  claim if succeeds {
    every journey in result {
      @allows(destination, journey.legs) and journey.outcome() == outcome_of(journey.legs)
    }
  }

  // Its walks start as soon as they can, or before the first train, as late as they can.
  claim if succeeds {
    every journey in result { rules.walks_on_time(@stations(), journey.legs) }
  }

  // It spends no longer on foot than its trains require.
  claim if succeeds {
    every journey in result { @walks_least(destination, journey.legs) }
  }

  // Nobody is carried past a station where they could change, and then back through it.
  claim if succeeds {
    every journey in result {
      rules.never_doubles_back(@stations(), @trains(), journey.legs)
    }
  }

  // Nobody is sent back to a train that they've left, at an earlier call or any other.
  claim if succeeds {
    every journey in result { rules.takes_no_train_twice(journey.legs) }
  }

  claim if succeeds and destination == @origin_name() { result.is_empty() }

  station = @timetable.station_number(destination)
  var journeys = match @listing {
    :narrow(listing) => @timetable.list_journeys(listing, station)
    :wide(listing) => @timetable.list_journeys(listing, station)
  }

  spec all = journeys
  proof journeys_are_filtered(all, @timetable.source.time_to_beat(@origin(), station))
  if @time_on_foot_to(station) is some(on_foot) {
    journeys.retain(journey => journey.arrives - journey.departs < on_foot)
  }

  proof @timetable.source.quicker_are_best(@origin(), station, all, journeys)
  proof @timetable.source.best_take_no_train_twice(@origin(), station, journeys)

  // The prover takes a long search to look inside this by itself.
  prove every journey in journeys { @walks_least(destination, journey.legs) } by {
    unfold @timetable.source.walks_least(@origin(), station, journey.legs)
  }

  prove every journey in journeys {
    rules.never_doubles_back(@stations(), @trains(), journey.legs)
  }

  journeys
}

// However the day is divided, the lists have the same times and changes. That they also have the
// same trains and walks is only tested.
pub proof fn division_changes_no_time(a: Poster, b: Poster, destination: Str) {
  require a.stations() == b.stations(),
    a.trains() == b.trains(),
    a.walks() == b.walks(),
    a.origin_name() == b.origin_name()
  claim if a.journeys_to(destination) returns first and b.journeys_to(destination) returns second {
    first.map(journey => journey.outcome()) == second.map(journey => journey.outcome())
  }

  if a.journeys_to(destination) returns first and b.journeys_to(destination) returns second {
    prove every at, journey in first {
      any other in second { is_as_good(other.outcome(), journey.outcome()) }
    }

    prove every at, journey in second {
      any other in first { is_as_good(other.outcome(), journey.outcome()) }
    }

    one_list_is_worthwhile(
      first.map(journey => journey.outcome()),
      second.map(journey => journey.outcome()),
    )
  }
}

// For claims: what the timetable was built from.
pub spec fn Timetable.stations(self) -> [Station] { @source.stations }

pub spec fn Timetable.trains(self) -> [Train] { @source.trains }

pub spec fn Timetable.walks(self) -> [Walk] { @source.walks }

pub spec fn Poster.stations(self) -> [Station] { @timetable.stations() }

pub spec fn Poster.trains(self) -> [Train] { @timetable.trains() }

pub spec fn Poster.walks(self) -> [Walk] { @timetable.walks() }

pub spec fn Poster.origin_name(self) -> Str { @timetable.source.name(@origin()) }

// A passenger can get from the origin to the destination by these legs.
pub spec fn Poster.allows(self, destination: Str, legs: [Leg]) -> Bool {
  can_be_made(@stations(), @trains(), @walks(), @origin_name(), destination, legs)
}

// No other way to make as good a journey by these legs' trains spends less time on foot.
pub spec fn Poster.walks_least(self, destination: Str, legs: [Leg]) -> Bool {
  rules.walks_least(@stations(), @trains(), @walks(), @origin_name(), destination, legs)
}

// Walking all the way to the destination takes no longer than this journey.
pub spec fn Poster.is_outwalked(self, destination: Str, journey: Outcome) -> Bool {
  rules.is_outwalked(@walks(), @origin_name(), destination, journey)
}

pub spec fn Summary.outcome(self) -> Outcome {
  Outcome { departs: @departs, arrives: @arrives, changes: @changes }
}

pub spec fn Journey.outcome(self) -> Outcome {
  Outcome { departs: @departs, arrives: @arrives, changes: @changes }
}

// The times and changes that the poster has for a station.
pub spec fn Poster.outcomes_to(self, destination: Str) -> [Outcome] {
  station = @stations().find_where(one => one.name == destination) else return []
  by_train = match @listing {
    :narrow(listing) => listing.outcomes_to(station)
    :wide(listing) => listing.outcomes_to(station)
  }

  quicker_than(by_train, @timetable.source.time_to_beat(@origin(), u32.wrap(station)))
}
