// The rules for journeys, in the caller's own stations, trains and walks. The claims in
// journeys.stet are written in these words, which use none of the package's code but Leg.is_walk.
import ./journeys { Leg }
import ./timetable { Call, Station, Train, Walk }

// When a journey leaves and arrives, and how many changes it needs.
pub spec data Outcome { departs: Int, arrives: Int, changes: Int }

// The rule in SPEC.md: a leaves no earlier than b, arrives no later and needs no more changes.
pub spec fn is_as_good(a: Outcome, b: Outcome) -> Bool {
  a.departs >= b.departs and a.arrives <= b.arrives and a.changes <= b.changes
}

// They're by departure and then by arrival, and none is as good as another.
pub spec fn are_all_worthwhile(listed: [Outcome]) -> Bool {
  every j in 0..listed.size {
    every i in 0..j {
      (listed[i].departs < listed[j].departs
          or (listed[i].departs == listed[j].departs and listed[i].arrives < listed[j].arrives))
        and not is_as_good(listed[i], listed[j])
        and not is_as_good(listed[j], listed[i])
    }
  }
}

pub spec fn outcome_of(legs: [Leg]) -> Outcome {
  Outcome {
    departs: legs.first()?.departs else 0,
    arrives: legs.last()?.arrives else 0,
    changes: trains_in(legs) - 1,
  }
}

pub spec fn trains_in(legs: [Leg]) -> Int { legs.count(leg => not leg.is_walk()) }

// A passenger can walk all the way in this time or less.
pub spec fn can_walk(walks: [Walk], from: Str, to: Str, time: Int) -> Bool {
  decreases time

  (from == to and time >= 0) or any walk in walks {
    walk.from == from and 0 < walk.time <= time and can_walk(walks, walk.to, to, time - walk.time)
  }
}

// Walking all the way takes no longer than this journey.
pub spec fn is_outwalked(walks: [Walk], origin: Str, destination: Str, journey: Outcome) -> Bool {
  can_walk(walks, origin, destination, journey.arrives - journey.departs)
}

// A passenger can get from the origin to the destination by these legs.
pub spec fn can_be_made(
  stations: [Station],
  trains: [Train],
  walks: [Walk],
  origin: Str,
  destination: Str,
  legs: [Leg],
) -> Bool {
  legs.size > 0
    and legs[0].from == origin
    and legs[legs.size - 1].to == destination
    and (every leg in legs { is_offered(trains, walks, leg) })
    and every at in 1..legs.size { can_change(stations, legs[at - 1], legs[at]) }
}

pub spec fn is_offered(trains: [Train], walks: [Walk], leg: Leg) -> Bool {
  if leg.is_walk() { is_given(walks, leg) } else { is_run(trains, leg) }
}

// The leg is one of the walks, in its direction and taking its full time.
pub spec fn is_given(walks: [Walk], leg: Leg) -> Bool {
  any walk in walks {
    walk.from == leg.from and walk.to == leg.to and walk.time == leg.arrives - leg.departs
  }
}

// The leg's train leaves the one station at the time shown, and later arrives at the other.
pub spec fn is_run(trains: [Train], leg: Leg) -> Bool {
  trains.get(leg.train_index) is some(train)
    and train.name == leg.train
    and any off, last in train.calls {
      last.station == leg.to and last.arrives == leg.arrives and any on in 0..off {
        train.calls[on].station == leg.from and train.calls[on].departs == leg.departs
      }
    }
}

// The legs join up, and if the second is a train, the station's transfer time is between them.
pub spec fn can_change(stations: [Station], first: Leg, second: Leg) -> Bool {
  first.to == second.from
    and if second.is_walk() {
      second.departs >= first.arrives
    } else {
      every station in stations {
        station.name != first.to or second.departs - first.arrives >= station.transfer_time
      }
    }
}

// Each walk starts as the leg before it ends, and walking to the first train leaves no time to
// spare.
pub spec fn walks_on_time(stations: [Station], legs: [Leg]) -> Bool {
  every at in 1..legs.size {
    wait = legs[at].departs - legs[at - 1].arrives
    if legs[at].is_walk() {
      wait == 0
    } else if every earlier in 0..at { legs[earlier].is_walk() } {
      any station in stations {
        station.name == legs[at].from and station.transfer_time == wait
      }
    }
  }
}

// No legs on the same trains, that leave no earlier and arrive no later, spend less time on foot.
pub spec fn walks_least(
  stations: [Station],
  trains: [Train],
  walks: [Walk],
  origin: Str,
  destination: Str,
  legs: [Leg],
) -> Bool {
  every other: List<Leg> {
    if can_be_made(stations, trains, walks, origin, destination, other)
        and trains_taken(other) == trains_taken(legs)
        and is_as_good(outcome_of(other), outcome_of(legs)) {
      time_on_foot(legs) <= time_on_foot(other)
    }
  }
}

pub spec fn by_train(legs: [Leg]) -> [Leg] { legs.filter(leg => not leg.is_walk()) }

pub spec fn trains_taken(legs: [Leg]) -> [Int] { by_train(legs).map(leg => Int(leg.train_index)) }

pub spec fn time_on_foot(legs: [Leg]) -> Int {
  legs.sum(leg => if leg.is_walk() { leg.arrives - leg.departs } else { 0 })
}

// Nobody stays aboard through a station on two trains in a row, if they could have changed there.
pub spec fn never_doubles_back(stations: [Station], trains: [Train], legs: [Leg]) -> Bool {
  rides = by_train(legs)
  every at in 1..rides.size { not doubles_back(stations, trains, rides[at - 1], rides[at]) }
}

pub spec fn doubles_back(stations: [Station], trains: [Train], first: Leg, second: Leg) -> Bool {
  trains.get(first.train_index) is some(outward)
    and trains.get(second.train_index) is some(back)
    and any off, left in outward.calls {
      any on, boarded in back.calls {
        stays_aboard(outward, first, off)
          and stays_aboard(back, second, on)
          and can_connect(stations, left, boarded)
      }
    }
}

// The leg starts before this one of its train's calls, and ends after it. If the train is at one of
// those stations twice at the time shown, that's so whichever of the two the passenger uses.
pub spec fn stays_aboard(train: Train, leg: Leg, call: Int) -> Bool {
  every off, last in train.calls {
    every on in 0..off {
      if train.calls[on].station == leg.from
          and train.calls[on].departs == leg.departs
          and last.station == leg.to
          and last.arrives == leg.arrives {
        on < call < off
      }
    }
  }
}

// A passenger can get off at the first call and board at the second, allowing the transfer time.
pub spec fn can_connect(stations: [Station], first: Call, second: Call) -> Bool {
  first.station == second.station
    and first.arrives is some(arrives)
    and second.departs is some(departs)
    and any station in stations {
      station.name == first.station and departs - arrives >= station.transfer_time
    }
}

// can_be_made goes by the clock, which can't order two calls at the same time. So by itself it
// would let a passenger leave a train, and board it again at a call that it has already made.
pub spec fn takes_no_train_twice(legs: [Leg]) -> Bool {
  every j in 0..legs.size {
    every i in 0..j {
      legs[j].is_walk() or legs[i].train_index != legs[j].train_index
    }
  }
}

pub spec fn has_station(stations: [Station], name: Str) -> Bool {
  any station in stations { station.name == name }
}
