// SPEC.md's rules, in the caller's own stations and trains. The claims in journeys.stet are written
// in these words, and none of them uses the package's code.
import ./journeys { Leg }
import ./timetable { Station, Train }

// When a journey leaves and arrives, and how many changes it needs.
pub spec data Outcome { departs: Int, arrives: Int, changes: Int }

// The rule in SPEC.md: a leaves no earlier than b, arrives no later and needs no more changes.
pub spec fn is_as_good(a: Outcome, b: Outcome) -> Bool {
  a.departs >= b.departs and a.arrives <= b.arrives and a.changes <= b.changes
}

// They're by departure and then by arrival, and none is as good as another.
pub spec fn are_all_worthwhile(listed: [Outcome]) -> Bool {
  every j in 0..listed.size {
    every i in 0..j {
      (listed[i].departs < listed[j].departs
          or (listed[i].departs == listed[j].departs and listed[i].arrives < listed[j].arrives))
        and not is_as_good(listed[i], listed[j])
        and not is_as_good(listed[j], listed[i])
    }
  }
}

pub spec fn outcome_of(legs: [Leg]) -> Outcome {
  Outcome {
    departs: legs.first()?.departs else 0,
    arrives: legs.last()?.arrives else 0,
    changes: legs.size - 1,
  }
}

// A passenger can get from the origin to the destination by these legs.
pub spec fn can_be_made(
  stations: [Station],
  trains: [Train],
  origin: Str,
  destination: Str,
  legs: [Leg],
) -> Bool {
  legs.size > 0
    and legs[0].from == origin
    and legs[legs.size - 1].to == destination
    and (every leg in legs { is_run(trains, leg) })
    and every at in 1..legs.size { can_change(stations, legs[at - 1], legs[at]) }
}

// The leg's train leaves the one station at the time shown, and later arrives at the other.
pub spec fn is_run(trains: [Train], leg: Leg) -> Bool {
  trains.get(leg.train_index) is some(train)
    and train.name == leg.train
    and any off, last in train.calls {
      last.station == leg.to and last.arrives == leg.arrives and any on in 0..off {
        train.calls[on].station == leg.from and train.calls[on].departs == leg.departs
      }
    }
}

// The legs join up, with the station's transfer time between them.
pub spec fn can_change(stations: [Station], first: Leg, second: Leg) -> Bool {
  first.to == second.from and every station in stations {
    station.name != first.to or second.departs - first.arrives >= station.transfer_time
  }
}

// can_be_made goes by the clock, which can't order two calls at the same time. So by itself it
// would let a passenger leave a train, and board it again at a call that it has already made.
pub spec fn takes_no_train_twice(legs: [Leg]) -> Bool {
  every j in 0..legs.size {
    every i in 0..j { legs[i].train_index != legs[j].train_index }
  }
}

pub spec fn has_station(stations: [Station], name: Str) -> Bool {
  any station in stations { station.name == name }
}
