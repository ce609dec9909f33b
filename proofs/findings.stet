// The words in which the proofs talk about a list of rounds.
import ../network { Hop, Network }
import ./pruning { closes }
import ./reach { Reach }
import ./rides { is_ride, runs }
import ../rounds { Found, Round }
import ../width { Width }

// Someone who leaves the origin at this time or later can be at the station in that slot, by taking
// exactly this many of any trains in the timetable.
pub spec fn can_reach<N: Width>(
  network: Network<N>,
  origin: Int,
  departs: Int,
  trains: Int,
  station: N,
  slot: N,
) -> Bool {
  opaque

  decreases trains

  calls = network.by_call
  if trains <= 0 { return leaves(network, origin, departs, station, slot) }
  any start in 0..calls.size {
    any end in 0..calls.size {
      is_ride(calls, start, end)
        and calls[end].to == station
        and calls[end].arrival <= slot
        and can_reach(network, origin, departs, trains - 1, calls[start].to, calls[start].onward)
    }
  }
}

// A train leaves the origin in this slot, at this time or later.
pub spec fn leaves<N: Width>(
  network: Network<N>,
  origin: Int,
  departs: Int,
  station: N,
  slot: N,
) -> Bool {
  station.wide() == origin
    and network.has_train(origin, slot.wide())
    and network.time_at(origin, slot.wide()) >= departs
}

// The origin's trains from this slot on are those that leave at this time or later.
pub spec fn is_first_slot<N: Width>(
  network: Network<N>,
  origin: Int,
  departs: Int,
  first: Int,
) -> Bool {
  0 <= first < network.slots_at(origin) and every slot in 0..network.slots_at(origin) {
    not network.has_train(origin, slot)
      or (slot >= first) == (network.time_at(origin, slot) >= departs)
  }
}

// One more train, of any in the timetable, never improves on what's known.
pub spec fn is_closed<N: Width>(calls: [Hop<N>], reach: Reach<N>) -> Bool {
  opaque

  every trains: Size { closes(calls, reach.row(trains), reach.row(trains + 1)) }
}

// The rounds have a journey that leaves no earlier, needs no more changes and arrives no later.
pub spec fn has_match<N: Width>(
  rounds: [Round<N>],
  departs: Int,
  changes: Int,
  station: N,
  arrival: N,
) -> Bool {
  any round in rounds {
    round.departs >= departs
      and round.changes <= changes
      and has_arrival(round.found, station, arrival)
  }
}

pub spec fn has_arrival<N: Width>(found: [Found<N>], station: N, arrival: N) -> Bool {
  any one in found { one.station == station and one.arrival <= arrival }
}

// The rounds match every journey that leaves at this time or later.
pub spec fn is_complete<N: Width>(
  network: Network<N>,
  origin: Int,
  rounds: [Round<N>],
  departs: Int,
) -> Bool {
  opaque

  every trains: Size {
    every station: N {
      every arrival: N {
        if station.wide() != origin
            and arrival != N.no_slot
            and can_reach(network, origin, departs, trains, station, arrival) {
          has_match(rounds, departs, trains - 1, station, arrival)
        }
      }
    }
  }
}

// The rounds are latest first, and then by fewest changes.
pub spec fn are_in_order<N: Width>(rounds: [Round<N>]) -> Bool {
  every j in 0..rounds.size {
    every i in 0..j {
      rounds[i].departs > rounds[j].departs
        or (rounds[i].departs == rounds[j].departs and rounds[i].changes < rounds[j].changes)
    }
  }
}

// Each round but a departure's first comes just after the one with a change fewer.
pub spec fn are_in_turn<N: Width>(rounds: [Round<N>]) -> Bool {
  every at, round in rounds {
    round.changes == 0
      or (at > 0
        and rounds[at - 1].changes + 1 == round.changes
        and rounds[at - 1].departs == round.departs)
  }
}

// Each journey is a real ride, from the origin or from the end of a journey in the round before.
// Those that stitching has taken the arrival from don't count.
pub spec fn are_linked<N: Width>(network: Network<N>, origin: Int, rounds: [Round<N>]) -> Bool {
  are_in_turn(rounds) and every at, round in rounds {
    every one in round.found {
      one.arrival == N.no_slot
        or if round.changes == 0 {
          is_first_ride(network, origin, round.departs, one)
        } else {
          extends_late(network, origin, round, rounds[at - 1].found, one)
        }
    }
  }
}

pub spec fn is_first_ride<N: Width>(
  network: Network<N>,
  origin: Int,
  departs: Int,
  one: Found<N>,
) -> Bool {
  any station: N {
    leaves(network, origin, departs, station, one.boarding.slot)
      and runs(network.by_call, station, one.boarding.slot, one.station, one.arrival)
  }
}

pub spec fn extends<N: Width>(network: Network<N>, feeders: [Found<N>], one: Found<N>) -> Bool {
  feeders.get(one.boarding.after.wide()) is some(feeder)
    and feeder.arrival <= one.boarding.slot < N.no_slot
    and runs(network.by_call, feeder.station, one.boarding.slot, one.station, one.arrival)
}

pub spec fn extends_late<N: Width>(
  network: Network<N>,
  origin: Int,
  round: Round<N>,
  feeders: [Found<N>],
  one: Found<N>,
) -> Bool {
  extends(network, feeders, one)
    and boards_late(
      network,
      origin,
      round.departs,
      round.changes,
      feeders[one.boarding.after.wide()].station,
      one,
    )
}

// Nobody who leaves the origin at this time or later, and takes this many trains, can catch the
// journey's last one at any call that it passes.
pub spec fn boards_late<N: Width>(
  network: Network<N>,
  origin: Int,
  departs: Int,
  trains: Int,
  from: N,
  one: Found<N>,
) -> Bool {
  opaque

  calls = network.by_call
  any start in 0..calls.size {
    any end in 0..calls.size {
      is_ride_of(calls, from, one, start, end) and every call in start + 1..end {
        is_missed(network, origin, departs, trains, calls[call])
      }
    }
  }
}

pub spec fn is_ride_of<N: Width>(
  calls: [Hop<N>],
  from: N,
  one: Found<N>,
  start: Int,
  end: Int,
) -> Bool {
  is_ride(calls, start, end)
    and calls[start].to == from
    and calls[start].onward == one.boarding.slot
    and calls[end].to == one.station
    and calls[end].arrival == one.arrival
}

pub spec fn is_missed<N: Width>(
  network: Network<N>,
  origin: Int,
  departs: Int,
  trains: Int,
  hop: Hop<N>,
) -> Bool {
  every time: Int {
    time < departs or not can_reach(network, origin, time, trains, hop.to, hop.onward)
  }
}

// A journey arrives sooner than all those before it that need no more changes.
pub spec fn keep_improving<N: Width>(origin: Int, rounds: [Round<N>]) -> Bool {
  every j in 0..rounds.size {
    every i in 0..j {
      rounds[i].changes > rounds[j].changes or improves_on(origin, rounds[j].found, rounds[i].found)
    }
  }
}

pub spec fn improves_on<N: Width>(origin: Int, found: [Found<N>], before: [Found<N>]) -> Bool {
  every one in found {
    every other in before {
      one.station != other.station
        or one.station.wide() == origin
        or one.arrival == N.no_slot
        or one.arrival < other.arrival
    }
  }
}

// Apart from the start at the origin, what's known is just what the rounds have.
pub spec fn is_known<N: Width>(origin: Int, rounds: [Round<N>], reach: Reach<N>) -> Bool {
  (every round in rounds {
    every one in round.found {
      reach.best(round.changes + 1, one.station.wide()) <= one.arrival
    }
  })
    and every trains: Size {
      every station in 0..reach.station_count {
        station == origin or reach.best(trains, station) == N.no_slot or any round in rounds {
          round.changes < trains and any one in round.found {
            one.station.wide() == station and one.arrival <= reach.best(trains, station)
          }
        }
      }
    }
}

// What's closed for this many trains, and starts early enough, matches every journey that takes
// them.
pub proof fn closed_is_complete<N: Width>(
  network: Network<N>,
  origin: Int,
  earliest: Int,
  departs: Int,
  reach: Reach<N>,
  trains: Int,
  station: N,
  slot: N,
) {
  require every fewer in 0..trains {
    closes(network.by_call, reach.row(fewer), reach.row(fewer + 1))
  }

  require reach.station_count == network.station_count(), earliest <= departs
  require is_first_slot(network, origin, earliest, reach.best(0, origin).wide())
  require 0 <= trains <= 1 << 56, can_reach(network, origin, departs, trains, station, slot)
  decreases trains
  claim station.wide() < reach.station_count and reach.best(trains, station.wide()) <= slot

  calls = network.by_call
  if trains == 0 {} else {
    prove closes(calls, reach.row(trains - 1), reach.row(trains))
    prove every start in 0..calls.size {
      every end in 0..calls.size {
        if is_ride(calls, start, end)
            and can_reach(
              network,
              origin,
              departs,
              trains - 1,
              calls[start].to,
              calls[start].onward,
            ) {
          calls[end].to.wide() < reach.station_count
            and reach.best(trains, calls[end].to.wide()) <= calls[end].arrival
        }
      }
    } by {
      closed_is_complete(
        network,
        origin,
        earliest,
        departs,
        reach,
        trains - 1,
        calls[start].to,
        calls[start].onward,
      )
    }
  }
}

// Each journey in linked rounds can be made, by someone who sets out no later than it says.
pub proof fn linked_is_real<N: Width>(
  network: Network<N>,
  origin: Int,
  rounds: [Round<N>],
  at: Int,
  one: Found<N>,
  departs: Int,
  slot: N,
) {
  require are_linked(network, origin, rounds), 0 <= at < rounds.size, rounds[at].found.has(one)
  require one.arrival != N.no_slot, one.arrival <= slot, departs <= rounds[at].departs
  decreases at
  claim can_reach(network, origin, departs, rounds[at].changes + 1, one.station, slot)

  if rounds[at].changes == 0 {} else {
    feeder = rounds[at - 1].found[one.boarding.after.wide()]
    linked_is_real(network, origin, rounds, at - 1, feeder, departs, one.boarding.slot)
  }
}

pub proof fn linked_has_arrival<N: Width>(
  network: Network<N>,
  origin: Int,
  rounds: [Round<N>],
  at: Int,
  one: Found<N>,
) {
  require are_linked(network, origin, rounds),
    0 <= at < rounds.size,
    rounds[at].found.has(one),
    one.arrival != N.no_slot
  claim network.has_arrival(one.station, one.arrival) and network.has_slot(one.station, one.arrival)
}

pub proof fn closed_has_ride<N: Width>(
  network: Network<N>,
  reach: Reach<N>,
  trains: Size,
  from: N,
  slot: N,
  to: N,
  arrival: N,
) {
  require is_closed(network.by_call, reach),
    reach.station_count == network.station_count(),
    runs(network.by_call, from, slot, to, arrival)
  claim reach.best(trains, from.wide()) > slot or reach.best(trains + 1, to.wide()) <= arrival

  calls = network.by_call
  prove closes(calls, reach.row(trains), reach.row(trains + 1))
}
