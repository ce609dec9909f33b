// Why the search matches any legs that the timetable allows, wherever they walk.
part of journeys

// Someone who sets out at `departs` or later can be at the station by this time, having taken this
// many of the trains that are searched.
spec fn is_reached<N: Width>(
  listing: Listing<N>,
  departs: Int,
  trains: Int,
  station: u32,
  time: Int,
) -> Bool {
  opaque

  any slot in 0..listing.network.slots_at(listing.origin) {
    any end in 0..listing.network.by_call.size {
      listing.network.time_at(listing.origin, slot) >= departs
        and listing.network.by_call[end].to.wide() == station
        and listing.network.times[end].arrives <= time
        and can_get_off(listing, slot, trains, end)
    }
  }
}

// Someone who sets out at the time of the origin's train in this slot can get off at the call.
spec fn can_get_off<N: Width>(listing: Listing<N>, slot: Int, trains: Int, end: Int) -> Bool {
  require 0 <= end < listing.network.by_call.size

  network = listing.network
  departs = network.time_at(listing.origin, slot)
  hop = network.by_call[end]
  departs >= 0
    and network.times[end].arrives >= 0
    and findings.can_reach(network, listing.origin, departs, trains, hop.to, hop.arrival)
}

proof fn Source.first_trip_is_reached<N: Width>(
  self,
  listing: Listing<N>,
  departs: Int,
  trip: Trip,
  time: Int,
) {
  require @has_day(listing), walking.runs(@searched, trip.as_ride())
  require trip.from == listing.origin, departs <= trip.departs, trip.arrives <= time
  claim is_reached(listing, departs, 1, trip.to, time)

  network = listing.network
  (start, end) = walking.calls_of(@searched, trip.as_ride())
  network.knows_call(start)
  hop = network.by_call[start]
  prove findings.can_reach(network, listing.origin, trip.departs, 0, hop.to, hop.onward)
  prove can_get_off(listing, hop.onward.wide(), 1, end)
}

proof fn Source.next_trip_is_reached<N: Width>(
  self,
  listing: Listing<N>,
  departs: Int,
  trains: Int,
  trip: Trip,
  time: Int,
) {
  require @has_day(listing),
    walking.runs(@searched, trip.as_ride()),
    trains > 0,
    trip.arrives <= time
  require trip.from < @stations.size
  require is_reached(
    listing,
    departs,
    trains,
    trip.from,
    trip.departs - @stations[trip.from].transfer_time,
  )
  claim is_reached(listing, departs, trains + 1, trip.to, time)

  network = listing.network
  (start, end) = walking.calls_of(@searched, trip.as_ride())
  @rides_agree(network, start, end)
  prove every slot in 0..network.slots_at(listing.origin) {
    every before in 0..network.by_call.size {
      if network.by_call[before].to.wide() == trip.from
          and network.times[before].arrives <= trip.departs - @stations[trip.from].transfer_time
          and can_get_off(listing, slot, trains, before) {
        can_get_off(listing, slot, trains + 1, end)
      }
    }
  } by {
    network.knows_times(before, start)
    hop = network.by_call[start]
    prove findings.can_reach(
      network,
      listing.origin,
      network.time_at(listing.origin, slot),
      trains,
      hop.to,
      hop.onward,
    )
  }
}

proof fn Source.reached_is_matched<N: Width>(
  self,
  listing: Listing<N>,
  departs: Int,
  trains: Int,
  station: u32,
  time: Int,
) {
  require @has_day(listing), station != listing.origin, 0 < trains <= 1 << 56
  require is_reached(listing, departs, trains, station, time)
  claim listing.matches(station, Outcome { departs, arrives: time, changes: trains - 1 })

  network = listing.network
  prove every slot in 0..network.slots_at(listing.origin) {
    every end in 0..network.by_call.size {
      if network.time_at(listing.origin, slot) >= departs
          and network.by_call[end].to.wide() == station
          and network.times[end].arrives <= time
          and can_get_off(listing, slot, trains, end) {
        listing.matches(station, Outcome { departs, arrives: time, changes: trains - 1 })
      }
    }
  } by {
    hop = network.by_call[end]
    listing.lists_match(network.time_at(listing.origin, slot), trains - 1, hop.to, hop.arrival)
  }
}

spec fn Source.number(self, name: Str) -> u32 {
  u32.wrap(@stations.find_where(station => station.name == name) else 0)
}

spec fn Source.ride_of_leg(self, leg: Leg) -> Ride {
  Ride {
    train: u32.wrap(leg.train_index),
    from: @number(leg.from),
    departs: leg.departs,
    to: @number(leg.to),
    arrives: leg.arrives,
  }
}

proof fn Source.run_is_ride(self, leg: Leg) {
  require @is_valid(), rules.is_run(@trains, leg)

  spec ride = @ride_of_leg(leg)
  claim walking.runs(@railway.calls, ride) and @has_names(ride) and @is_leg_of(ride, leg)

  all = @railway.calls
  own = @trains[leg.train_index].calls
  on = own.find_where(call => call.station == leg.from and call.departs == leg.departs) else 0
  off = own.find_last_where(call => call.station == leg.to and call.arrives == leg.arrives) else 0
  prove 0 <= on < off < own.size
  first = all.train_starts[leg.train_index]
  prove @name(all.stations[first + on]) == leg.from and all.stations[first + on] < @stations.size
  prove @name(all.stations[first + off]) == leg.to and all.stations[first + off] < @stations.size
}

// A ride is searched with any walk to it and from it.
proof fn Source.whole_trip_is_searched(self, aboard: Ride, trip: Trip) {
  require @is_valid(), walking.runs(@railway.calls, aboard), @railway.is_part_of(aboard, trip)
  claim walking.runs(@searched, trip.as_ride())

  (on, off) = walking.calls_of(@railway.calls, aboard)
  prove @railway.serves_between(trip, on, off)
}

// The search's model can follow a passenger who takes this many trains, and is then at the station
// by this time. With none, they've walked there.
spec fn Source.is_followed<N: Width>(
  self,
  listing: Listing<N>,
  departs: Int,
  trains: Int,
  station: u32,
  time: Int,
) -> Bool {
  if trains == 0 {
    departs + @distance(listing.origin, station) <= time
  } else {
    is_reached(listing, departs, trains, station, time)
  }
}

// The passenger was at the train's station in time to board it, and walks on from where it goes.
proof fn Source.train_is_followed<N: Width>(
  self,
  listing: Listing<N>,
  departs: Time,
  trains: Int,
  aboard: Ride,
  station: u32,
  time: Int,
) {
  require @is_valid(), @has_day(listing), walking.runs(@railway.calls, aboard), trains >= 0
  require aboard.from < @stations.size,
    aboard.arrives + @distance(aboard.to, station) <= time < too_far
  require (trains == 0 and aboard.from == listing.origin and departs == aboard.departs)
    or @is_followed(
      listing,
      departs,
      trains,
      aboard.from,
      aboard.departs - @stations[aboard.from].transfer_time,
    )
  claim is_reached(listing, departs, trains + 1, station, time)

  onward = Trip {
    train: aboard.train,
    from: aboard.from,
    departs: aboard.departs,
    to: station,
    arrives: aboard.arrives + @distance(aboard.to, station),
  }

  if trains == 0 {
    trip = Trip {
      ..onward,
      from: listing.origin,
      departs: aboard.departs - @railway.lead(listing.origin, aboard.from),
    }

    @first_trip_is_reached(listing, departs, trip, time)
  } else {
    // The ride, with the walk after it, is one trip to the search.
    @whole_trip_is_searched(aboard, onward)
    @next_trip_is_reached(listing, departs, trains, onward, time)
  }
}

proof fn Source.walk_is_link(self, leg: Leg, station: u32) {
  require @is_valid(), rules.is_given(@walks, leg)
  claim leg.departs + @distance(@number(leg.from), station)
    <= leg.arrives + @distance(@number(leg.to), station)
}

// The passenger takes the legs up to this one, and then walks on to the station.
proof fn Source.legs_are_followed<N: Width>(
  self,
  listing: Listing<N>,
  legs: [Leg],
  at: Int,
  station: u32,
  time: Int,
) {
  require @is_valid(), @has_day(listing), 0 <= at < legs.size, legs[0].from == @name(listing.origin)
  require every leg in legs { rules.is_offered(@trains, @walks, leg) },
    every n in 1..legs.size { rules.can_change(@stations, legs[n - 1], legs[n]) }
  require legs[at].arrives + @distance(@number(legs[at].to), station) <= time < too_far
  decreases at
  claim @is_followed(listing, legs[0].departs, trains_in(legs[..at + 1]), station, time)

  leg = legs[at]
  trains = trains_in(legs[..at])
  prove trains >= 0 and trains_in(legs[..at + 1]) == trains + Int(not leg.is_walk())
  if leg.is_walk() {
    @walk_is_link(leg, station)
    if at > 0 { @legs_are_followed(listing, legs, at - 1, station, time) }
  } else {
    @run_is_ride(leg)
    aboard = @ride_of_leg(leg)
    if at > 0 {
      @legs_are_followed(
        listing,
        legs,
        at - 1,
        aboard.from,
        leg.departs - @stations[aboard.from].transfer_time,
      )
    }

    @train_is_followed(listing, legs[0].departs, trains, aboard, station, time)
  }
}

proof fn Source.legs_are_matched<N: Width>(
  self,
  listing: Listing<N>,
  destination: u32,
  legs: [Leg],
) {
  require @is_valid(),
    @has_day(listing),
    destination < @stations.size,
    destination != listing.origin
  require legs.size <= 1 << 56,
    can_be_made(@stations, @trains, @walks, @name(listing.origin), @name(destination), legs)

  spec journey = outcome_of(legs)
  claim if trains_in(legs) == 0 {
    @distance(listing.origin, destination) <= journey.arrives - journey.departs
  } else {
    listing.matches(destination, journey)
  }

  @legs_are_followed(listing, legs, legs.size - 1, destination, journey.arrives)
  if trains_in(legs) != 0 {
    @reached_is_matched(listing, journey.departs, trains_in(legs), destination, journey.arrives)
  }
}
