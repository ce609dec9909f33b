// Why no worthwhile journey takes a train twice: there's always a shortcut, which is as good and
// has fewer trains.
//
// If the second ride ends further on than the first began, the passenger can just stay aboard.
// Otherwise they've gone back along the train, which the clock only allows if no time passed. A
// walk takes time and a timetable has no instant runs, so they went back by just two stops, and the
// second ride ends at the very call where the first began. Then that whole loop can be left out.
import ../journeys { Leg }
import ../rules { can_be_made, can_change, is_as_good, is_offered, is_run, outcome_of, trains_in }
import ../timetable { Call, Station, Train, Walk }

pub proof fn second_ride_has_shortcut(
  stations: [Station],
  trains: [Train],
  walks: [Walk],
  origin: Str,
  destination: Str,
  legs: [Leg],
  first: Int,
  second: Int,
) {
  require timetable.makes_sense(stations, trains),
    origin != destination,
    every walk in walks { walk.time > 0 }
  require can_be_made(stations, trains, walks, origin, destination, legs)
  require 0 <= first < second < legs.size, legs[first].train_index == legs[second].train_index
  require not legs[second].is_walk()

  spec shorter = shortcut(trains, legs, first, second)
  claim can_be_made(stations, trains, walks, origin, destination, shorter)
  claim shorter.size < legs.size and trains_in(shorter) < trains_in(legs)
  claim is_as_good(outcome_of(shorter), outcome_of(legs))

  times_never_go_back(stations, trains, walks, legs)
  prove trains_in(legs) >= trains_in(legs[..first]) + 2 + trains_in(legs[second + 1..]) by {
    prove legs
      == legs[..first]
        + [legs[first]]
        + legs[first + 1..second]
        + [legs[second]]
        + legs[second + 1..]
  }

  if not is_run(trains, staying_aboard(legs[first], legs[second])) {
    going_back_is_a_loop(stations, trains, walks, legs, first, second)
  }
}

pub spec fn shortcut(trains: [Train], legs: [Leg], first: Int, second: Int) -> [Leg] {
  require 0 <= first < second < legs.size

  through = staying_aboard(legs[first], legs[second])
  if is_run(trains, through) {
    legs[..first] + [through] + legs[second + 1..]
  } else {
    legs[..first] + legs[second + 1..]
  }
}

spec fn staying_aboard(first: Leg, second: Leg) -> Leg {
  Leg { ..first, to: second.to, arrives: second.arrives }
}

spec fn join_up(stations: [Station], trains: [Train], walks: [Walk], legs: [Leg]) -> Bool {
  (every leg in legs { is_offered(trains, walks, leg) })
    and every at in 1..legs.size { can_change(stations, legs[at - 1], legs[at]) }
}

spec fn are_in_order(legs: [Leg]) -> Bool {
  every j, leg in legs {
    leg.departs <= leg.arrives and every i in 0..j { legs[i].arrives <= leg.departs }
  }
}

proof fn leg_makes_sense(stations: [Station], trains: [Train], leg: Leg) {
  require timetable.makes_sense(stations, trains), is_run(trains, leg)
  claim leg.departs <= leg.arrives
    and rules.has_station(stations, leg.to)
    and rules.has_station(stations, leg.from)
}

proof fn times_never_go_back(stations: [Station], trains: [Train], walks: [Walk], legs: [Leg]) {
  require timetable.makes_sense(stations, trains), join_up(stations, trains, walks, legs)
  claim are_in_order(legs)

  prove every at in 1..legs.size { legs[at - 1].arrives <= legs[at].departs }
}

proof fn going_back_is_a_loop(
  stations: [Station],
  trains: [Train],
  walks: [Walk],
  legs: [Leg],
  first: Int,
  second: Int,
) {
  require timetable.makes_sense(stations, trains),
    join_up(stations, trains, walks, legs),
    are_in_order(legs)
  require not legs[second].is_walk(), every walk in walks { walk.time > 0 }
  require 0 <= first < second < legs.size, legs[first].train_index == legs[second].train_index
  require not is_run(trains, staying_aboard(legs[first], legs[second]))
  claim legs[second].to == legs[first].from

  calls = trains[legs[first].train_index].calls
  has_calls(trains, legs[first])
  (on, off) = (boarded_at(calls, legs[first]), left_at(calls, legs[first]))
  (on_again, off_again) = (boarded_at(calls, legs[second]), left_at(calls, legs[second]))

  // Staying aboard would have done, if the second ride ended any further on.
  prove on_again < off_again <= on < off

  // So no time passed between the rides, and the changes at both ends took none.
  prove timetable.can_run(trains[legs[first].train_index], stations)
  prove legs[second].departs == legs[first].arrives
  leg_makes_sense(stations, trains, legs[first])
  leg_makes_sense(stations, trains, legs[second])

  // The next train after the first ride left at once.
  prove can_change(stations, legs[first], legs[first + 1])
    and legs[first + 1].departs == legs[first].arrives

  // So did the second ride.
  prove can_change(stations, legs[second - 1], legs[second])
    and legs[second - 1].arrives == legs[second].departs

  // Those two calls are then at most two apart, which leaves just one between them.
  prove not timetable.is_instant_run(calls, stations, on_again, off)
}

spec fn boarded_at(calls: [Call], leg: Leg) -> Int {
  calls.find_where(call => call.station == leg.from and call.departs == leg.departs) else 0
}

spec fn left_at(calls: [Call], leg: Leg) -> Int {
  calls.find_last_where(call => call.station == leg.to and call.arrives == leg.arrives) else 0
}

proof fn has_calls(trains: [Train], leg: Leg) {
  require is_run(trains, leg)

  spec calls = trains[leg.train_index].calls
  spec on = boarded_at(calls, leg)
  spec off = left_at(calls, leg)
  claim 0 <= on < off < calls.size
  claim calls[on].station == leg.from and calls[on].departs == leg.departs
  claim calls[off].station == leg.to and calls[off].arrives == leg.arrives
}
