// Why no other legs on a listed journey's trains spend less time on foot. Their rides are among
// those that sparing.stet chooses from, and their walks are no quicker than the footpaths.
part of journeys

spec fn Source.walks_least(self, origin: u32, destination: u32, legs: [Leg]) -> Bool {
  opaque

  rules.walks_least(@stations, @trains, @walks, @name(origin), @name(destination), legs)
}

spec fn Source.rides_in(self, legs: [Leg]) -> [Ride] {
  claim result.size <= legs.size

  last = legs.last() else return []
  before = @rides_in(legs[..legs.size - 1])
  if last.is_walk() { before } else { before + [@ride_of_leg(last)] }
}

proof fn Source.least_rides_walk_least(self, ends: Ends, taken: [Ride], legs: [Leg]) {
  require @is_valid(), ends.from < @stations.size, ends.to < @stations.size
  require taken.size > 0, sparing.is_least(@railway, ends, taken), @keep_to(ends, legs)
  require rules.trains_taken(legs) == trains_of(taken)
  require rules.time_on_foot(legs) == sparing.walked(@railway, ends.from, taken, ends.to)
  claim @walks_least(ends.from, ends.to, legs)

  prove every other: List<Leg> {
    if can_be_made(@stations, @trains, @walks, @name(ends.from), @name(ends.to), other)
        and rules.trains_taken(other) == rules.trains_taken(legs)
        and is_as_good(outcome_of(other), outcome_of(legs)) {
      rules.time_on_foot(legs) <= rules.time_on_foot(other)
    }
  } by {
    @legs_are_rides(ends, other, ends.to, ends.arrives)
    rival = @rides_in(other)
    prove trains_of(rival) == trains_of(taken)
  }
}

// The passenger takes the legs, and then walks on to the station.
proof fn Source.legs_are_rides(self, ends: Ends, legs: [Leg], station: u32, time: Int) {
  require @is_valid(), ends.from < @stations.size, legs.size > 0
  require legs[0].from == @name(ends.from), legs[0].departs >= ends.departs
  require every leg in legs { rules.is_offered(@trains, @walks, leg) },
    every n in 1..legs.size { rules.can_change(@stations, legs[n - 1], legs[n]) }

  spec last = legs[legs.size - 1]
  spec onward = @distance(@number(last.to), station)
  spec taken = @rides_in(legs)

  require last.arrives + onward <= time
  decreases legs.size

  claim sparing.lead_to(@railway, ends, taken, station, time)
  claim trains_of(taken) == rules.trains_taken(legs)
  claim sparing.walked(@railway, ends.from, taken, station) <= rules.time_on_foot(legs) + onward

  before = legs[..legs.size - 1]
  prove legs == before + [last]
  prove @number(@name(ends.from)) == ends.from
  if last.is_walk() {
    @walk_is_link(last, station)
    if before.size > 0 { @legs_are_rides(ends, before, station, time) }
  } else {
    @run_is_ride(last)
    aboard = @ride_of_leg(last)
    deadline = sparing.deadline_of(@railway, aboard)
    if before.size > 0 { @legs_are_rides(ends, before, aboard.from, deadline) }
    prove sparing.lead_to(@railway, ends, @rides_in(before), aboard.from, deadline)
  }
}

proof fn Source.no_walk_is_least(self, origin: u32, destination: u32, legs: [Leg]) {
  require every leg in legs { not leg.is_walk() }
  claim @walks_least(origin, destination, legs)

  prove rules.time_on_foot(legs) == 0
}
