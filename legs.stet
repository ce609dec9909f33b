// Turns what a search found into the legs that a caller reads, with their names and their walks.
part of journeys

// Lists the journeys that were found to a station, including any that walking all the way beats.
fn Timetable.list_journeys<N: Width>(self, listing: Listing<N>, station: u32) -> List<Journey> {
  from self, listing
  proved require @source.has_day(listing), station < @source.stations.size
  claim terminates
  claim result.map(journey => journey.outcome()) == listing.outcomes_to(station)
  claim @source.has_best(listing.origin, station, result)

  labels = listing.labels(station)
  traced = tracing.trips_to(listing, station)
  train_names = @train_names[..]
  departures = listing.network.departures[..]
  for one in traced { train_names.prefetch(departures[one.departure].train) }

  var journeys = List<Journey>(), first = 0
  journeys.reserve(labels.size)
  for done, label in labels {
    invariant first == tracing.steps_to(listing, station, labels[..done]).size
      and journeys.size == done
    invariant every at, journey in journeys {
      @source.is_listed(listing, station, labels[at], journey)
    }

    proof tracing.label_has_steps(listing, station, labels, done)
    proof @source.traced_are_trips(listing, station, label)
    proof @source.trips_board_late(listing, station, label)
    round = listing.rounds[label.round]
    legs = @legs_of(listing, traced[first..=first + Int(round.changes)], label.arrives)
    prove @source.are_legs_for(listing, station, label, legs)
    first += Int(round.changes) + 1
    journeys.push(Journey {
      departs: round.departs,
      arrives: label.arrives,
      changes: round.changes,
      legs,
    })
  }

  proof @source.listed_are_best(listing, station, journeys)
  journeys
}

// Makes one journey's legs from its traced trips. The last one arrives at the given time.
inline fn Timetable.legs_of<N: Width>(
  self,
  listing: Listing<N>,
  traced: [TracedTrip],
  arrives: Time,
) -> List<Leg> {
  from self
  proved require every at in 0..traced.size { has_times(listing.network, traced, at) }
  spec trips = trips_for(listing, traced, arrives)
  proved require @source.are_trips(trips), @source.board_late(trips)
  claim @source.are_legs_of(trips, result)

  if @railway is some(railway) {
    found = List.filled_by(traced.size, at => trip_of(listing, traced, at, arrives))
    return @legs_with_walks(railway, found)
  }

  legs =
    List.filled_by(traced.size, at => @train_leg(trip_of(listing, traced, at, arrives).as_ride()))
  proof @source.trips_are_legs(trips, legs)
  legs
}

inline fn trip_of<N: Width>(
  listing: Listing<N>,
  traced: [TracedTrip],
  at: Int,
  arrives: Time,
) -> Trip {
  proved require 0 <= at < traced.size, has_times(listing.network, traced, at)
  claim result == trip_for(listing, traced, at, arrives)

  one = traced[at]
  departure = listing.network.departures[one.departure]
  Trip {
    train: departure.train,
    from: if at == 0 { listing.origin } else { traced[at - 1].to },
    departs: departure.time,
    to: one.to,
    arrives: if at == traced.size - 1 {
      arrives
    } else {
      listing.network.arrival_times[one.arrival]
    },
  }
}

inline fn Timetable.train_leg(self, ride: Ride) -> Leg {
  from self
  proved require @source.has_names(ride)
  claim @source.is_leg_of(ride, result)

  Leg {
    train: @train_names[ride.train],
    train_index: ride.train,
    from: @directory.names[ride.from],
    departs: ride.departs,
    to: @directory.names[ride.to],
    arrives: ride.arrives,
  }
}

// Takes the trips' trains, getting on and off wherever that needs the least walking without
// doubling back.
fn Timetable.legs_with_walks(self, railway: Railway, trips: [Trip]) -> List<Leg> {
  from self
  proved require identical(railway, @source.railway),
    @source.are_trips(trips),
    @source.board_late(trips)
  claim terminates
  claim @source.are_legs_of(trips, result)

  (first, last) = (trips[0], trips[trips.size - 1])
  ends = Ends { from: first.from, departs: first.departs, to: last.to, arrives: last.arrives }
  taken = match @rides_aboard(railway, trips) {
    :direct(found) => sparing.spare_walks(railway, ends, found)
    :may_double_back(found) => sparing.choose_again(railway, ends, found)
  }

  legs = @join_rides(railway, ends, taken)
  proof @source.least_rides_walk_least(ends, taken, legs)
  proof @source.direct_rides_make_direct_legs(taken, legs)
  legs
}

// A journey's rides, before any of its walks are spared.
type FoundRides = direct(List<Ride>) | may_double_back(List<Ride>)

// Returns the part of each trip that's spent on its train.
//
// The search boards each train as late as anyone on the one before can, wherever they get on and
// off that one. So a change only doubles back if the ride after it is longer than the search's. The
// first ride comes after no change, so its length doesn't matter.
inline fn Timetable.rides_aboard(self, railway: Railway, trips: [Trip]) -> FoundRides {
  proved require identical(railway, @source.railway),
    @source.are_trips(trips),
    @source.board_late(trips)
  claim terminates
  claim match result {
    :direct(found) => @source.are_way_of(trips, found) and railway.are_direct(found)
    :may_double_back(found) => @source.are_way_of(trips, found)
  }

  var found = List<Ride>(), may_double_back = false
  found.reserve(trips.size)
  for at, trip in trips {
    // Each ride so far is part of its trip.
    invariant found.size == at and every done, ride in found {
      walking.runs(railway.calls, ride) and railway.is_part_of(ride, trips[done])
    }

    invariant may_double_back
      or every done in 1..at { railway.is_only_part(found[done], trips[done]) }

    Aboard { ride, may_be_longer } = railway.part_aboard(trip)
    found.push(ride)
    is_after_change = at > 0
    if is_after_change and may_be_longer { may_double_back = true }
  }

  proof @source.parts_are_way(trips, found)
  if may_double_back { return :may_double_back(found) }
  proof @source.late_parts_are_direct(trips, found)
  :direct(found)
}

// Takes each ride, and goes on foot by the quickest way wherever that leaves a gap.
inline fn Timetable.join_rides(self, railway: Railway, ends: Ends, taken: [Ride]) -> List<Leg> {
  from self
  proved require identical(railway, @source.railway), sparing.is_way(railway, ends, taken)
  claim terminates
  claim @source.keep_to(ends, result) and trains_in(result) == taken.size
  claim rules.trains_taken(result) == trains_of(taken) and @source.are_rides_of(taken, result)
  claim rules.time_on_foot(result) == sparing.walked(railway, ends.from, taken, ends.to)

  proof @source.run_has_names(taken[0])
  var legs = List<Leg>(), station = ends.from, time = railway.sets_out(ends.from, taken[0])
  spec start = Ends { ..ends, departs: time }
  legs.reserve(taken.size)
  for done, aboard in taken {
    invariant @source.lead_to(legs, start, station, time) and trains_in(legs) == done
    invariant rules.trains_taken(legs) == trains_of(taken[..done])
    invariant @source.are_rides_of(taken[..done], legs)
    invariant rules.time_on_foot(legs) == sparing.walked(railway, ends.from, taken[..done], station)
    invariant if done == 0 {
      legs.is_empty() and station == start.from and time == start.departs
    } else {
      station == taken[done - 1].to and time == taken[done - 1].arrives
    }

    proof @source.run_has_names(aboard)
    @add_walks(edit legs, railway.footpaths, station, aboard.from, time, proof_only(start))
    spec walked = legs
    legs.push(@train_leg(aboard))
    proof @source.train_is_added(
      walked,
      start,
      time + railway.footpaths.distance(station, aboard.from),
      aboard,
      legs[walked.size],
    )
    (station, time) = (aboard.to, aboard.arrives)
  }

  @add_walks(edit legs, railway.footpaths, station, ends.to, time, proof_only(start))
  legs
}

fn Timetable.add_walks(
  self,
  edit legs: List<Leg>,
  paths: Footpaths,
  start: u32,
  end: u32,
  departs: Time,
  ends: ProofOnly<Ends>,
) {
  from self
  spec arrives = departs + paths.distance(start, end)
  proved require identical(paths, @source.railway.footpaths), arrives < too_far
  proved require @source.lead_to(legs, ends, start, departs)
  claim terminates
  claim @source.lead_to(legs, ends, end, arrives) and trains_in(legs) == trains_in(old legs)
  claim rules.by_train(legs) == rules.by_train(old legs)
  claim rules.time_on_foot(legs) == rules.time_on_foot(old legs) + paths.distance(start, end)
  claim if start == end { legs.size == old legs.size } else { legs.size > 0 }

  var station = start, time = departs
  while station != end {
    // The legs so far can be made, and end where the next walk starts.
    invariant @source.lead_to(legs, ends, station, time) and trains_in(legs) == trains_in(old legs)
    invariant time + paths.distance(station, end) == arrives
    invariant rules.time_on_foot(legs) == rules.time_on_foot(old legs) + time - departs
    decreases paths.distance(station, end)

    walk = paths.first_walk(station, end)
    spec before = legs
    legs.push(Leg {
      train: "walk",
      train_index: no_train,
      from: @directory.names[station],
      departs: time,
      to: @directory.names[walk.to],
      arrives: time + walk.time,
    })

    proof @source.walk_is_added(before, ends, time, walk, legs[before.size])
    (station, time) = (walk.to, time + walk.time)
  }
}
