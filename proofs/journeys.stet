// Ties what's proved of slots and rounds to the caller's own stations and trains.
part of journeys

// What a Timetable was built from, and its numbered list of calls.
spec data Source { stations: List<Station>, trains: List<Train>, calls: Calls }

spec fn Source.name(self, station: Int) -> Str { @stations.get(station)?.name else "" }

spec fn Source.is_laid_out_in<N: Width>(self, network: Network<N>) -> Bool {
  network.stations == @stations
    and timetable.have_own_names(@stations)
    and @calls.are_copied_from(@trains, timetable.names_of(@stations))
    and @calls.are_in_trains(@stations.size)
    and network.times == @calls.times
    and (every call, hop in network.by_call { hop.to.wide() == @calls.stations[call] })
    and rides.are_trains(network.by_call, @calls.train_starts)
}

spec fn Source.has_day<N: Width>(self, listing: Listing<N>) -> Bool {
  @is_laid_out_in(listing.network) and day.is_whole_day(listing)
}

// The leg is the ride between these two calls.
spec fn Source.is_leg<N: Width>(self, network: Network<N>, leg: Leg, start: Int, end: Int) -> Bool {
  rides.is_ride(network.by_call, start, end)
    and @trains.get(leg.train_index)?.name == leg.train
    and network.times[start].train == leg.train_index
    and @name(network.by_call[start].to.wide()) == leg.from
    and network.times[start].departs == leg.departs
    and @name(network.by_call[end].to.wide()) == leg.to
    and network.times[end].arrives == leg.arrives
}

proof fn Source.leg_is_run<N: Width>(self, network: Network<N>, leg: Leg, start: Int, end: Int) {
  require @is_laid_out_in(network), @is_leg(network, leg, start, end)
  claim rules.is_run(@trains, leg)

  prove calls.is_in_train(@calls.times, @calls.train_starts, start)

  first = @calls.train_starts[leg.train_index]
  own = @trains[leg.train_index].calls
  prove network.by_call[first + own.size - 1].onward == N.no_slot and end < first + own.size
}

spec fn Source.start_of(self, leg: Leg) -> Int {
  train = @trains.get(leg.train_index) else return 0
  on = train.calls.find_where(call => call.station == leg.from and call.departs == leg.departs)
    else 0
  (@calls.train_starts.get(leg.train_index) else 0) + on
}

spec fn Source.end_of(self, leg: Leg) -> Int {
  train = @trains.get(leg.train_index) else return 0
  off = train.calls.find_last_where(call => call.station == leg.to and call.arrives == leg.arrives)
    else 0
  (@calls.train_starts.get(leg.train_index) else 0) + off
}

proof fn Source.run_is_leg<N: Width>(self, network: Network<N>, leg: Leg) {
  require @is_laid_out_in(network), rules.is_run(@trains, leg)
  claim @is_leg(network, leg, @start_of(leg), @end_of(leg))
}

// The search's model can follow a passenger along any legs that the timetable allows.
proof fn Source.legs_are_reached<N: Width>(
  self,
  network: Network<N>,
  origin: Int,
  legs: [Leg],
  at: Int,
) {
  require @is_laid_out_in(network),
    0 <= origin < @stations.size,
    0 <= at < legs.size,
    legs[0].from == @name(origin)
  require every leg in legs { rules.is_run(@trains, leg) },
    every n in 1..legs.size { rules.can_change(@stations, legs[n - 1], legs[n]) }
  decreases at

  spec end = @end_of(legs[at])
  claim @is_leg(network, legs[at], @start_of(legs[at]), end)
  claim findings.can_reach(
    network,
    origin,
    legs[0].departs,
    at + 1,
    network.by_call[end].to,
    network.by_call[end].arrival,
  )

  @run_is_leg(network, legs[at])
  start = @start_of(legs[at])
  hop = network.by_call[start]
  network.knows_call(start)
  prove findings.can_reach(network, origin, legs[0].departs, at, hop.to, hop.onward) by {
    if at > 0 {
      @legs_are_reached(network, origin, legs, at - 1)
      before = @end_of(legs[at - 1])
      network.knows_times(before, start)
    }
  }
}

proof fn Source.legs_are_matched<N: Width>(
  self,
  listing: Listing<N>,
  destination: Int,
  legs: [Leg],
) {
  require @has_day(listing), 0 <= destination < @stations.size, destination != listing.origin
  require legs.size <= 1 << 56,
    can_be_made(@stations, @trains, @name(listing.origin), @name(destination), legs)
  claim listing.matches(destination, outcome_of(legs))

  network = listing.network
  @legs_are_reached(network, listing.origin, legs, 0)
  @legs_are_reached(network, listing.origin, legs, legs.size - 1)
  (start, end) = (@start_of(legs[0]), @end_of(legs[legs.size - 1]))
  network.knows_call(start)
  network.knows_call(end)
  network.knows_times(end, end)
  prove network.time_at(listing.origin, network.by_call[start].onward.wide()) == legs[0].departs
  listing.lists_match(
    legs[0].departs,
    legs.size - 1,
    network.by_call[end].to,
    network.by_call[end].arrival,
  )
}

// The leg names the train, the stations and the times of one of a journey's rides.
spec fn Source.is_leg_of<N: Width>(
  self,
  listing: Listing<N>,
  own: [Ride],
  at: Int,
  arrives: Int,
  leg: Leg,
) -> Bool {
  own.get(at) is some(ride)
    and listing.network.departures.get(ride.departure) is some(departure)
    and @trains.get(departure.train)?.name == leg.train
    and leg.train_index == departure.train
    and leg.from == @name(if at == 0 { listing.origin } else { own[at - 1].to })
    and leg.departs == departure.time
    and leg.to == @name(ride.to)
    and if at == own.size - 1 {
      leg.arrives == arrives
    } else {
      listing.network.arrival_times.get(ride.arrival) is some(time) and leg.arrives == time
    }
}

spec fn Source.allows(self, origin: Int, destination: Int, legs: [Leg]) -> Bool {
  opaque

  can_be_made(@stations, @trains, @name(origin), @name(destination), legs)
}

// The journey can be made, though its first train may leave later than it says.
spec fn Source.is_listed<N: Width>(
  self,
  listing: Listing<N>,
  station: Int,
  label: Label<N>,
  journey: Journey,
) -> Bool {
  journey.outcome() == listing.outcome(label)
    and @are_legs_for(listing, station, label, journey.legs)
}

spec fn Source.are_legs_for<N: Width>(
  self,
  listing: Listing<N>,
  station: Int,
  label: Label<N>,
  legs: [Leg],
) -> Bool {
  @allows(listing.origin, station, legs)
    and is_as_good(outcome_of(legs), listing.outcome(label))
    and outcome_of(legs).arrives == label.arrives
    and outcome_of(legs).changes == listing.outcome(label).changes
}

spec fn rides_for<N: Width>(listing: Listing<N>, station: Int, label: Label<N>) -> [Ride] {
  tracing.steps_of(listing, tracing.last_step(listing, station, label))
    .map(step => tracing.ride_of(listing, step))
}

// Each ride names a real train, station and time.
spec fn Source.can_name<N: Width>(self, network: Network<N>, own: [Ride]) -> Bool {
  every at, ride in own {
    network.departures.get(ride.departure) is some(departure)
      and departure.time >= 0
      and departure.train < @trains.size
      and ride.to < @stations.size
      and (at == own.size - 1 or ride.arrival < network.arrival_times.size)
  }
}

proof fn Source.rides_have_names<N: Width>(
  self,
  listing: Listing<N>,
  station: Int,
  label: Label<N>,
) {
  require @is_laid_out_in(listing.network), listing.labels_to(station).has(label)

  spec own = rides_for(listing, station, label)
  claim @can_name(listing.network, own)

  last = tracing.last_step(listing, station, label)
  steps = tracing.steps_of(listing, last)
  tracing.last_step_is_real(listing, station, label)
  tracing.steps_lead_up(listing, last)
  prove every at, ride in own {
    listing.network.departures.get(ride.departure) is some(departure)
      and departure.time >= 0
      and departure.train < @trains.size
      and ride.to < @stations.size
      and (at == own.size - 1 or ride.arrival < listing.network.arrival_times.size)
  } by {
    tracing.step_has_times(listing, steps[at])
  }
}

proof fn Source.legs_can_be_made<N: Width>(
  self,
  listing: Listing<N>,
  station: Int,
  label: Label<N>,
  legs: [Leg],
) {
  spec own = rides_for(listing, station, label)

  require @is_laid_out_in(listing.network),
    listing.labels_to(station).has(label),
    legs.size == own.size
  require every at, leg in legs { @is_leg_of(listing, own, at, label.arrives, leg) }

  claim @are_legs_for(listing, station, label, legs)

  network = listing.network
  last = tracing.last_step(listing, station, label)
  steps = tracing.steps_of(listing, last)
  tracing.last_step_is_real(listing, station, label)
  tracing.steps_lead_up(listing, last)
  prove every at, leg in legs {
    rules.is_run(@trains, leg)
      and leg.arrives == network.arrival_time(steps[at].found.station, steps[at].found.arrival)
  } by {
    tracing.step_has_times(listing, steps[at])
    prove own[at] == tracing.ride_of(listing, steps[at])
      and (at == 0 or own[at - 1].to == tracing.boarded_at(listing, steps[at]))
    @leg_is_run(
      network,
      leg,
      network.call_in(own[at].departure),
      tracing.end_of_step(listing, steps[at]),
    )
  }

  prove every at in 1..legs.size { rules.can_change(@stations, legs[at - 1], legs[at]) } by {
    tracing.step_has_times(listing, steps[at])
    prove own[at] == tracing.ride_of(listing, steps[at])
      and own[at - 1].to == tracing.boarded_at(listing, steps[at])
  }

  tracing.step_has_times(listing, steps[0])
  unfold @allows(listing.origin, station, legs)
}

spec fn Source.has_best(self, origin: Int, destination: Int, listed: [Journey]) -> Bool {
  are_all_worthwhile(listed.map(journey => journey.outcome()))
    and (every journey in listed {
      can_be_made(@stations, @trains, @name(origin), @name(destination), journey.legs)
        and journey.outcome() == outcome_of(journey.legs)
    })
    and if destination == origin {
      listed.is_empty()
    } else {
      every legs: List<Leg> {
        if can_be_made(@stations, @trains, @name(origin), @name(destination), legs) {
          any journey in listed { is_as_good(journey.outcome(), outcome_of(legs)) }
        }
      }
    }
}

// A journey whose first train left later than it says would be beaten by a listed one, so there's
// no such journey.
proof fn Source.listed_are_best<N: Width>(
  self,
  listing: Listing<N>,
  station: Int,
  listed: [Journey],
) {
  spec labels = listing.labels_to(station)

  require @has_day(listing), 0 <= station < @stations.size, listed.size == labels.size
  require every at, journey in listed { @is_listed(listing, station, labels[at], journey) }

  claim listed.map(journey => journey.outcome()) == listing.outcomes_to(station)
  claim @has_best(listing.origin, station, listed)

  listing.has_only_worthwhile(station)

  prove every legs: List<Leg> {
    if station != listing.origin
        and can_be_made(@stations, @trains, @name(listing.origin), @name(station), legs) {
      any journey in listed { is_as_good(journey.outcome(), outcome_of(legs)) }
    }
  } by {
    @legs_are_matched(listing, station, legs)
  }
}

// A journey that took a train twice would be beaten by the listed one that matches its shortcut.
proof fn Source.best_take_no_train_twice(self, origin: Int, destination: Int, listed: [Journey]) {
  require timetable.makes_sense(@stations, @trains), @has_best(origin, destination, listed)
  require 0 <= origin < @stations.size, 0 <= destination < @stations.size
  claim every journey in listed { rules.takes_no_train_twice(journey.legs) }

  prove every at, journey in listed {
    every j in 0..journey.legs.size {
      every i in 0..j { journey.legs[i].train_index != journey.legs[j].train_index }
    }
  } by {
    if journey.legs[i].train_index == journey.legs[j].train_index {
      detours.second_ride_has_shortcut(
        @stations,
        @trains,
        @name(origin),
        @name(destination),
        journey.legs,
        i,
        j,
      )
      @best_has_no_shortcut(
        origin,
        destination,
        listed,
        at,
        detours.shortcut(@trains, journey.legs, i, j),
      )
    }
  }
}

proof fn Source.best_has_no_shortcut(
  self,
  origin: Int,
  destination: Int,
  listed: [Journey],
  at: Int,
  legs: [Leg],
) {
  require @has_best(origin, destination, listed), 0 <= at < listed.size
  require can_be_made(@stations, @trains, @name(origin), @name(destination), legs),
    legs.size < listed[at].legs.size
  claim not is_as_good(outcome_of(legs), listed[at].outcome())
}

// Two lists of worthwhile journeys that match each other are the same.
proof fn one_list_is_worthwhile(a: [Outcome], b: [Outcome]) {
  require are_all_worthwhile(a), are_all_worthwhile(b)
  require every one in a {
    any other in b { is_as_good(other, one) }
  }

  require every one in b {
    any other in a { is_as_good(other, one) }
  }

  claim a == b
}
