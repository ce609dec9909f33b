// Why it's enough to compare each window's latest departure with the next later window.
part of stitch

// Each window was searched, and its times are all earlier than those of the one before.
pub spec fn are_searches<N: Width>(network: Network<N>, origin: Int, windows: [Window<N>]) -> Bool {
  every at, window in windows {
    has_times(window)
      and window.is_search_of(network, origin, window.times)
      and (at == 0
        or (has_times(windows[at - 1]) and window.times[0] < earliest_time(windows[at - 1])))
  }
}

pub spec fn has_times<N: Width>(window: Window<N>) -> Bool {
  window.times.size > 0
    and every time in window.times { earliest_time(window) <= time <= window.times[0] }
}

pub spec fn earliest_time<N: Width>(window: Window<N>) -> Int { window.times.last() else 0 }

// A journey of the latest departure has lost its arrival if the reach is as early.
spec fn is_marked<N: Width>(before: [Round<N>], reach: Reach<N>, after: [Round<N>]) -> Bool {
  after.size == before.size
    and (not findings.are_in_turn(before) or every at, round in before {
      is_round_marked(round, round.changes == at, reach, after[at])
    })
}

spec fn is_round_marked<N: Width>(
  before: Round<N>,
  is_latest: Bool,
  reach: Reach<N>,
  after: Round<N>,
) -> Bool {
  after.departs == before.departs
    and after.changes == before.changes
    and after.found.size == before.found.size
    and every at, one in before.found {
      is_beaten = is_latest and reach.best(before.changes + 1, one.station.wide()) <= one.arrival
      after.found[at] == Found { ..one, arrival: if is_beaten { N.no_slot } else { one.arrival } }
    }
}

// The latest departure's rounds are those whose changes equal their position.
proof fn openings_come_first<N: Width>(all: [Round<N>]) {
  claim if findings.are_in_turn(all) {
    every j, round in all {
      round.changes <= j and every i in 0..j { round.changes != j or all[i].changes == i }
    }
  }

  if all.size > 0 { openings_come_first(all[..all.size - 1]) }
}

// The journeys that still have an arrival are real, and none beats another.
pub spec fn is_day<N: Width>(network: Network<N>, origin: Int, day: [Round<N>]) -> Bool {
  opaque

  findings.are_in_order(day)
    and findings.are_linked(network, origin, day)
    and findings.keep_improving(origin, day)
    and every round in day { rounds.is_in_order(round.found) }
}

spec fn is_joined<N: Width>(
  network: Network<N>,
  origin: Int,
  windows: [Window<N>],
  day: [Round<N>],
) -> Bool {
  opaque

  is_day(network, origin, day)
    and search.are_cut(day, windows.flat_map(window => window.cuts), network.station_count())
    and (every round in day {
      windows.last() is some(last) and round.departs >= earliest_time(last)
    })
    and (every window in windows { are_matched(origin, window.rounds, day) })
    and every round in day {
      any window in windows {
        any own in window.rounds { comes_from(round, own) }
      }
    }
}

spec fn are_matched<N: Width>(origin: Int, own: [Round<N>], day: [Round<N>]) -> Bool {
  every round in own {
    every one in round.found {
      one.station.wide() == origin
        or findings.has_match(day, round.departs, round.changes, one.station, one.arrival)
    }
  }
}

spec fn comes_from<N: Width>(round: Round<N>, own: Round<N>) -> Bool {
  round.departs == own.departs
    and round.changes == own.changes
    and round.found.size == own.found.size
    and every at, one in round.found {
      one == own.found[at] or one == Found { ..own.found[at], arrival: N.no_slot }
    }
}

// A kept journey never extends one that was taken away, since the later window would beat it too.
proof fn marking_keeps_links<N: Width>(
  network: Network<N>,
  origin: Int,
  own: [Round<N>],
  reach: Reach<N>,
  marked: [Round<N>],
) {
  require findings.are_linked(network, origin, own), is_marked(own, reach, marked)
  require findings.is_closed(network.by_call, reach), reach.station_count == network.station_count()
  claim findings.are_linked(network, origin, marked)

  prove every at, round in marked {
    every k, one in round.found {
      if one.arrival != N.no_slot {
        if round.changes == 0 {
          findings.is_first_ride(network, origin, round.departs, one)
        } else {
          findings.extends_late(network, origin, round, marked[at - 1].found, one)
        }
      }
    }
  } by {
    prove one == own[at].found[k]
    if round.changes > 0 {
      feeder = own[at - 1].found[one.boarding.after.wide()]
      findings.closed_has_ride(
        network, reach, round.changes, feeder.station, one.boarding.slot, one.station, one.arrival,
      )
    }
  }
}

// Whatever is left of a window beats every real journey that leaves when the later one's earliest
// does, or after it, and needs no more changes.
proof fn marking_is_enough<N: Width>(
  network: Network<N>,
  origin: Int,
  later: Window<N>,
  window: Window<N>,
  marked: [Round<N>],
  changes: u32,
  station: N,
  arrival: N,
) {
  require has_times(later), later.is_search_of(network, origin, later.times)
  require has_times(window), window.is_search_of(network, origin, window.times)
  require is_marked(window.rounds, later.known.reach, marked),
    station.wide() != origin,
    arrival != N.no_slot
  require findings.can_reach(network, origin, earliest_time(later), changes + 1, station, arrival)
  require findings.can_reach(network, origin, window.times[0], changes + 1, station, arrival)
  claim every round in marked {
    every one in round.found {
      round.changes < changes
        or one.station != station
        or one.arrival == N.no_slot
        or one.arrival < arrival
    }
  }

  own = window.rounds
  reach = later.known.reach

  // The later window knows an arrival that's as good, so the latest departure has had to beat that.
  prove reach.best(changes + 1, station.wide()) <= arrival by {
    findings.closed_is_complete(
      network,
      origin,
      earliest_time(later),
      earliest_time(later),
      reach,
      changes + 1,
      station,
      arrival,
    )
  }

  // The latest departure found one that's as good too, so the others have had to beat that.
  prove any at, round in own {
    round.changes == at and at <= changes and findings.has_arrival(round.found, station, arrival)
  } by {
    count = range_list(0, own.size + 1)
        .first_where(n => search.opens(network, origin, own[..n], window.times[0]))
      else 0
    prove findings.has_match(own[..count], window.times[0], changes, station, arrival)
  }

  prove findings.are_in_turn(own) and findings.keep_improving(origin, own)
}

// Rounds that are marked, or left as they are, follow the day so far.
spec fn can_join<N: Width>(
  network: Network<N>,
  origin: Int,
  day: [Round<N>],
  own: [Round<N>],
  marked: [Round<N>],
) -> Bool {
  marked.size == own.size
    and (every at, round in marked { comes_from(round, own[at]) })
    and findings.are_linked(network, origin, marked)
    and (every earlier in marked {
      every round in day {
        round.departs > earlier.departs
          and (round.changes > earlier.changes
            or findings.improves_on(origin, earlier.found, round.found))
      }
    })
    and every at, round in own {
      every k, one in round.found {
        one.station.wide() == origin
          or marked[at].found[k] == one
          or findings.has_match(day, round.departs, round.changes, one.station, one.arrival)
      }
    }
}

proof fn marked_can_join<N: Width>(
  network: Network<N>,
  origin: Int,
  day: [Round<N>],
  later: Window<N>,
  window: Window<N>,
  marked: [Round<N>],
) {
  require has_times(later), later.is_search_of(network, origin, later.times)
  require has_times(window), window.is_search_of(network, origin, window.times)
  require window.times[0] < earliest_time(later),
    is_marked(window.rounds, later.known.reach, marked)
  require findings.are_linked(network, origin, day), are_matched(origin, later.rounds, day)
  require every round in day { round.departs >= earliest_time(later) }
  claim can_join(network, origin, day, window.rounds, marked)

  own = window.rounds
  reach = later.known.reach
  window_has_journeys(network, origin, window)
  marking_keeps_links(network, origin, own, reach, marked)

  prove every at, round in day {
    every other in round.found {
      if other.station.wide() != origin and other.arrival != N.no_slot {
        every earlier in marked {
          every one in earlier.found {
            earlier.changes < round.changes
              or one.station != other.station
              or one.arrival == N.no_slot
              or one.arrival < other.arrival
          }
        }
      }
    }
  } by {
    findings.linked_is_real(network, origin, day, at, other, earliest_time(later), other.arrival)
    findings.linked_is_real(network, origin, day, at, other, window.times[0], other.arrival)
    marking_is_enough(
      network, origin, later, window, marked, round.changes, other.station, other.arrival,
    )
  }

  prove every at, round in own {
    every k, one in round.found {
      if one.station.wide() != origin and marked[at].found[k] != one {
        findings.has_match(day, round.departs, round.changes, one.station, one.arrival)
      }
    }
  } by {
    known_is_matched(
      network, origin, day, later, round.departs, round.changes, one.station, one.arrival,
    )
  }
}

proof fn known_is_matched<N: Width>(
  network: Network<N>,
  origin: Int,
  day: [Round<N>],
  later: Window<N>,
  departs: Int,
  changes: u32,
  station: N,
  arrival: N,
) {
  require later.is_sound(network, origin),
    are_matched(origin, later.rounds, day),
    every round in later.rounds { round.departs >= departs }
  require station.wide() != origin,
    station.wide() < network.station_count(),
    later.known.reach.best(changes + 1, station.wide()) <= arrival < N.no_slot
  claim findings.has_match(day, departs, changes, station, arrival)
}

proof fn window_has_journeys<N: Width>(network: Network<N>, origin: Int, window: Window<N>) {
  require has_times(window), window.is_search_of(network, origin, window.times)
  claim window.is_sound(network, origin) and findings.are_linked(network, origin, window.rounds)
  claim findings.is_closed(network.by_call, window.known.reach)
    and window.known.reach.station_count == network.station_count()
  claim every round in window.rounds { earliest_time(window) <= round.departs <= window.times[0] }
  claim every time in window.times { findings.is_complete(network, origin, window.rounds, time) }
  claim every at, round in window.rounds {
    every one in round.found {
      network.has_arrival(one.station, one.arrival) and network.has_slot(one.station, one.arrival)
    }
  } by {
    findings.linked_has_arrival(network, origin, window.rounds, at, one)
  }
}

proof fn window_joins<N: Width>(
  network: Network<N>,
  origin: Int,
  windows: [Window<N>],
  at: Int,
  day: [Round<N>],
  marked: [Round<N>],
) {
  require are_searches(network, origin, windows),
    0 <= at < windows.size,
    is_joined(network, origin, windows[..at], day)
  require if at == 0 {
    marked == windows[0].rounds
  } else {
    is_marked(windows[at].rounds, windows[at - 1].known.reach, marked)
  }

  claim is_joined(network, origin, windows[..at + 1], day + marked)

  window = windows[at]
  prove can_join(network, origin, day, window.rounds, marked) by {
    if at > 0 {
      marked_can_join(network, origin, day, windows[at - 1], window, marked)
    }
  }

  joining_keeps_day(network, origin, day, window, marked)
  joining_keeps_cuts(network, origin, day, windows[..at].flat_map(one => one.cuts), window, marked)
  joining_keeps_matches(network, origin, windows[..at + 1], day, marked)
}

proof fn joining_keeps_day<N: Width>(
  network: Network<N>,
  origin: Int,
  day: [Round<N>],
  window: Window<N>,
  marked: [Round<N>],
) {
  require is_day(network, origin, day),
    window.is_sound(network, origin),
    can_join(network, origin, day, window.rounds, marked)
  claim is_day(network, origin, day + marked)

  unfold window.is_sound(network, origin)
  prove every j in 0..marked.size {
    every i in 0..j {
      if marked[i].changes <= marked[j].changes {
        findings.improves_on(origin, marked[j].found, marked[i].found)
      }
    }
  }
}

proof fn joining_keeps_cuts<N: Width>(
  network: Network<N>,
  origin: Int,
  day: [Round<N>],
  cuts: [Cuts<N>],
  window: Window<N>,
  marked: [Round<N>],
) {
  require search.are_cut(day, cuts, network.station_count()), window.is_sound(network, origin)
  require marked.size == window.rounds.size,
    every at, round in marked { comes_from(round, window.rounds[at]) }
  claim search.are_cut(day + marked, cuts + window.cuts, network.station_count())
}

proof fn joining_keeps_matches<N: Width>(
  network: Network<N>,
  origin: Int,
  windows: [Window<N>],
  day: [Round<N>],
  marked: [Round<N>],
) {
  require windows.size > 0,
    every window in windows[..windows.size - 1] { are_matched(origin, window.rounds, day) }

  spec own = windows[windows.size - 1].rounds

  require can_join(network, origin, day, own, marked)

  claim every window in windows { are_matched(origin, window.rounds, day + marked) }
}

proof fn joined_is_day<N: Width>(
  network: Network<N>,
  origin: Int,
  windows: [Window<N>],
  day: [Round<N>],
) {
  require are_searches(network, origin, windows), is_joined(network, origin, windows, day)
  claim is_day(network, origin, day)
    and search.are_cut(day, windows.flat_map(window => window.cuts), network.station_count())
  claim are_at_stations(network, day) by {
    prove every window in windows { are_at_stations(network, window.rounds) } by {
      window_has_journeys(network, origin, window)
    }
  }

  claim every window in windows {
    every time in window.times { findings.is_complete(network, origin, day, time) }
  } by {
    matched_is_complete(network, origin, window.rounds, day, time)
  }
}

proof fn matched_is_complete<N: Width>(
  network: Network<N>,
  origin: Int,
  own: [Round<N>],
  day: [Round<N>],
  time: Int,
) {
  require findings.is_complete(network, origin, own, time), are_matched(origin, own, day)
  claim findings.is_complete(network, origin, day, time)
}
