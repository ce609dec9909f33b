// Ties what's proved of slots and rounds to the caller's own stations, trains and walks.
part of journeys

// What a Timetable was built from, the same by its stations' numbers, and the calls that are
// searched.
spec data Source {
  stations: List<Station>,
  trains: List<Train>,
  walks: List<Walk>,
  railway: Railway,
  searched: Calls,
}

spec fn Source.name(self, station: Int) -> Str { @stations.get(station)?.name else "" }

spec fn Source.is_valid(self) -> Bool {
  timetable.makes_sense(@stations, @trains)
    and @stations.size <= timetable.size_limit
    and @trains.size <= timetable.size_limit
    and @railway.is_valid()
    and @railway.transfer_times == @stations.map(station => station.transfer_time)
    and @railway.calls.are_copied_from(@trains, timetable.names_of(@stations))
    and timetable.are_links_of(@railway.footpaths.links, @walks, timetable.names_of(@stations))
    and @railway.is_searched_by(@searched)
}

spec fn Source.is_laid_out_in<N: Width>(self, network: Network<N>) -> Bool {
  network.stations == @stations
    and network.times == @searched.times
    and @searched.are_in_trains(@stations.size)
    and (every call, hop in network.by_call { hop.to.wide() == @searched.stations[call] })
    and rides.are_trains(network.by_call, @searched.train_starts)
}

spec fn Source.has_day<N: Width>(self, listing: Listing<N>) -> Bool {
  @is_laid_out_in(listing.network) and day.is_whole_day(listing)
}

proof fn Source.rides_agree<N: Width>(self, network: Network<N>, start: Int, end: Int) {
  require @is_laid_out_in(network), 0 <= start < end < network.times.size
  claim rides.is_ride(network.by_call, start, end)
    == (network.times[start].train == network.times[end].train)

  after = @searched.train_starts[network.times[start].train + 1]
  prove network.by_call[after - 1].onward == N.no_slot
}

spec fn Source.distance(self, from: u32, to: u32) -> Int { @railway.footpaths.distance(from, to) }

// A journey is only listed if it takes less than this.
spec fn Source.time_to_beat(self, origin: u32, destination: u32) -> Int {
  if origin == destination { too_far } else { @distance(origin, destination) }
}

proof fn Source.walks_are_footpaths(self, from: u32, to: u32) {
  require @is_valid(), from < @stations.size, to < @stations.size
  claim every time: Int {
    time >= too_far
      or can_walk(@walks, @name(from), @name(to), time) == (@distance(from, to) <= time)
  } by {
    if time < too_far { @walk_is_footpath(from, to, time) }
  }
}

proof fn Source.walk_is_footpath(self, from: u32, to: u32, time: Int) {
  require @is_valid(), from < @stations.size, to < @stations.size, time < too_far
  decreases max(time, 0)
  claim can_walk(@walks, @name(from), @name(to), time) == (@distance(from, to) <= time)

  paths = @railway.footpaths
  prove every at, walk in @walks {
    if walk.from == @name(from)
        and 0 < walk.time <= time
        and can_walk(@walks, walk.to, @name(to), time - walk.time) {
      @distance(from, to) <= time
    }
  } by {
    link = paths.links[at]
    @walk_is_footpath(link.to, to, time - walk.time)
  }

  if from != to and @distance(from, to) <= time {
    link = paths.first_walk(from, to)
    @walk_is_footpath(link.to, to, time - link.time)
  }
}

// The journey can be made, though it may leave later or arrive sooner than it says.
spec fn Source.is_listed<N: Width>(
  self,
  listing: Listing<N>,
  station: u32,
  label: Label<N>,
  journey: Journey,
) -> Bool {
  journey.outcome() == listing.outcome(label)
    and @are_legs_for(listing, station, label, journey.legs)
}

spec fn Source.are_legs_for<N: Width>(
  self,
  listing: Listing<N>,
  station: u32,
  label: Label<N>,
  legs: [Leg],
) -> Bool {
  @allows(listing.origin, station, legs)
    and @walks_least(listing.origin, station, legs)
    and @never_doubles_back(legs)
    and is_as_good(outcome_of(legs), listing.outcome(label))
    and outcome_of(legs).changes == listing.outcome(label).changes
}

// Each can be made with the least walking and no doubling back, none beats another, and they match
// every journey that walking all the way doesn't.
spec fn Source.has_best(self, origin: u32, destination: u32, listed: [Journey]) -> Bool {
  are_all_worthwhile(listed.map(journey => journey.outcome()))
    and (every journey in listed {
      @allows(origin, destination, journey.legs)
        and journey.outcome() == outcome_of(journey.legs)
        and @walks_least(origin, destination, journey.legs)
        and @never_doubles_back(journey.legs)
    })
    and if destination == origin {
      listed.is_empty()
    } else {
      every legs: List<Leg> {
        if can_be_made(@stations, @trains, @walks, @name(origin), @name(destination), legs)
            and not @is_outwalked(origin, destination, outcome_of(legs)) {
          any journey in listed { is_as_good(journey.outcome(), outcome_of(legs)) }
        }
      }
    }
}

spec fn Source.is_outwalked(self, origin: u32, destination: u32, journey: Outcome) -> Bool {
  rules.is_outwalked(@walks, @name(origin), @name(destination), journey)
}

// A journey that left later or arrived sooner than it says would be beaten by a listed one, so
// there's no such journey.
proof fn Source.listed_are_best<N: Width>(
  self,
  listing: Listing<N>,
  station: u32,
  listed: [Journey],
) {
  spec labels = listing.labels_to(station)

  require @is_valid(), @has_day(listing), station < @stations.size, listed.size == labels.size
  require every at, journey in listed { @is_listed(listing, station, labels[at], journey) }

  claim listed.map(journey => journey.outcome()) == listing.outcomes_to(station)
  claim @has_best(listing.origin, station, listed)

  listing.has_only_worthwhile(station)
  prove every journey in listed { journey.outcome() == outcome_of(journey.legs) } by {
    @legs_are_matched(listing, station, journey.legs)
  }

  @walks_are_footpaths(listing.origin, station)
  prove every legs: List<Leg> {
    if station != listing.origin
        and can_be_made(@stations, @trains, @walks, @name(listing.origin), @name(station), legs)
        and not @is_outwalked(listing.origin, station, outcome_of(legs)) {
      any journey in listed { is_as_good(journey.outcome(), outcome_of(legs)) }
    }
  } by {
    @legs_are_matched(listing, station, legs)
  }
}

spec fn quicker_than(all: [Outcome], time: Int) -> [Outcome] {
  all.filter(one => one.arrives - one.departs < time)
}

proof fn summaries_are_filtered(all: [Summary], time: Int) {
  spec kept = all.filter(one => one.arrives - one.departs < time)
  claim kept.map(one => one.outcome()) == quicker_than(all.map(one => one.outcome()), time)
  claim time < too_far or kept == all

  if all.size > 0 { summaries_are_filtered(all[..all.size - 1], time) }
}

proof fn journeys_are_filtered(all: [Journey], time: Int) {
  spec kept = all.filter(one => one.arrives - one.departs < time)
  claim kept.map(one => one.outcome()) == quicker_than(all.map(one => one.outcome()), time)
  claim time < too_far or kept == all

  if all.size > 0 { journeys_are_filtered(all[..all.size - 1], time) }
}

// Whatever a dropped journey matched takes at least as long, so walking all the way beats that too.
proof fn Source.quicker_are_best(
  self,
  origin: u32,
  destination: u32,
  all: [Journey],
  kept: [Journey],
) {
  spec time = @time_to_beat(origin, destination)

  require @is_valid(), origin < @stations.size, destination < @stations.size
  require @has_best(origin, destination, all),
    kept == all.filter(one => one.arrives - one.departs < time)

  claim @has_best(origin, destination, kept)
  claim every journey in kept { not @is_outwalked(origin, destination, journey.outcome()) }

  @walks_are_footpaths(origin, destination)
  journeys_are_filtered(all, time)
}

// A journey that took a train twice would be beaten by whatever matches its shortcut.
proof fn Source.best_take_no_train_twice(self, origin: u32, destination: u32, listed: [Journey]) {
  require @is_valid(), @has_best(origin, destination, listed)
  require origin < @stations.size, destination < @stations.size
  require every journey in listed { not @is_outwalked(origin, destination, journey.outcome()) }
  claim every journey in listed { rules.takes_no_train_twice(journey.legs) }

  prove every at, journey in listed {
    every j in 0..journey.legs.size {
      every i in 0..j {
        journey.legs[j].is_walk() or journey.legs[i].train_index != journey.legs[j].train_index
      }
    }
  } by {
    if not journey.legs[j].is_walk()
        and journey.legs[i].train_index == journey.legs[j].train_index {
      detours.second_ride_has_shortcut(
        @stations,
        @trains,
        @walks,
        @name(origin),
        @name(destination),
        journey.legs,
        i,
        j,
      )
      @best_has_no_shortcut(
        origin,
        destination,
        listed,
        at,
        detours.shortcut(@trains, journey.legs, i, j),
      )
    }
  }
}

proof fn Source.best_has_no_shortcut(
  self,
  origin: u32,
  destination: u32,
  listed: [Journey],
  at: Int,
  legs: [Leg],
) {
  require @is_valid(), origin < @stations.size, destination < @stations.size
  require @has_best(origin, destination, listed), 0 <= at < listed.size
  require not @is_outwalked(origin, destination, listed[at].outcome())
  require can_be_made(@stations, @trains, @walks, @name(origin), @name(destination), legs),
    legs.size < listed[at].legs.size,
    trains_in(legs) < trains_in(listed[at].legs)
  claim not is_as_good(outcome_of(legs), listed[at].outcome())

  @walks_are_footpaths(origin, destination)
}

// Two lists of worthwhile journeys that match each other are the same.
proof fn one_list_is_worthwhile(a: [Outcome], b: [Outcome]) {
  require are_all_worthwhile(a), are_all_worthwhile(b)
  require every one in a {
    any other in b { is_as_good(other, one) }
  }

  require every one in b {
    any other in a { is_as_good(other, one) }
  }

  claim a == b
}
