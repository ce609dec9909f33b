// Why a window's search finds real journeys, and matches every journey that there is.
part of search

pub spec fn times_of(window: [Leaving]) -> [Int] { window.map(first => Int(first.time)) }

// Each is the first train that leaves at its time, and they're latest first.
pub spec fn are_departures<N: Width>(network: Network<N>, origin: Int, window: [Leaving]) -> Bool {
  (every first in window {
    first.time >= 0 and findings.is_first_slot(network, origin, first.time, first.slot)
  })
    and every j in 0..window.size {
      every i in 0..j {
        window[i].time > window[j].time and window[i].slot > window[j].slot
      }
    }
}

// Its journeys are real, none beats another, and its cuts and best arrivals agree with them.
pub spec fn Window.is_sound(self, network: Network<N>, origin: Int) -> Bool {
  opaque

  @known.reach.station_count == network.station_count()
    and are_cut(@rounds, @cuts, network.station_count())
    and findings.are_in_order(@rounds)
    and findings.are_linked(network, origin, @rounds)
    and findings.keep_improving(origin, @rounds)
    and findings.is_known(origin, @rounds, @known.reach)
    and every round in @rounds {
      every one in round.found { one.arrival != N.no_slot }
    }
}

pub spec fn are_cut<N: Width>(all: [Round<N>], cuts: [Cuts<N>], station_count: Size) -> Bool {
  cuts.size == all.size and every at, round in all { is_cut(round.found, cuts[at], station_count) }
}

pub spec fn is_cut<N: Width>(found: [Found<N>], cuts: Cuts<N>, station_count: Size) -> Bool {
  opaque

  rounds.is_in_order(found) and rounds.are_cuts_of(cuts, found, station_count)
}

// It's sound, and for each of these times, it matches every journey that leaves then or later. The
// rounds of the latest time do so by themselves.
pub spec fn Window.is_search_of(self, network: Network<N>, origin: Int, times: [Int]) -> Bool {
  opaque

  @is_sound(network, origin)
    and findings.is_closed(network.by_call, @known.reach)
    and (every round in @rounds { times.has(round.departs) })
    and (every time in times { findings.is_complete(network, origin, @rounds, time) })
    and (times.size == 0
      or findings.is_first_slot(
        network,
        origin,
        times[times.size - 1],
        @known.reach.best(0, origin).wide(),
      ))
    and (times.size == 0
      or any count in 0..@rounds.size + 1 { opens(network, origin, @rounds[..count], times[0]) })
}

// These rounds are all of one departure, and match every journey that leaves then or later.
pub spec fn opens<N: Width>(
  network: Network<N>,
  origin: Int,
  all: [Round<N>],
  departs: Int,
) -> Bool {
  (every at, round in all { round.changes == at })
    and findings.is_complete(network, origin, all, departs)
}

spec fn adds_departure<N: Width>(before: [Round<N>], departs: Int, after: [Round<N>]) -> Bool {
  before.size <= after.size
    and after[..before.size] == before
    and every at in before.size..after.size {
      after[at].departs == departs and after[at].changes == at - before.size
    }
}

// A passenger at the origin is like one who has just arrived there.
spec fn start_at<N: Width>(origin: u32, first: u32) -> Found<N> {
  Found {
    station: N.low_bits(origin),
    arrival: N.low_bits(first),
    boarding: Boarding { after: N.no_slot, slot: N.no_slot },
  }
}

spec fn are_waited_for<N: Width>(
  network: Network<N>,
  origin: Int,
  first: Int,
  searched: Int,
  boardings: Boardings<N>,
) -> Bool {
  every slot in first..searched {
    not network.is_worth_waiting(origin, first, slot)
      or boardings.has(network.first_slot(origin) + slot)
  }
}

spec fn are_caught<N: Width>(found: [Found<N>], row: [N]) -> Bool {
  every one in found { rides.slot_in(row, one.station) <= one.arrival }
}

spec fn is_newly_caught<N: Width>(calls: [Hop<N>], row: [N], beaten: [N], call: Int) -> Bool {
  catches(calls, row, call) and not catches(calls, beaten, call)
}

// What's known is closed, but for the trains that the last round newly caught.
spec fn is_closed_but<N: Width>(
  calls: [Hop<N>],
  reach: Reach<N>,
  changes: Int,
  beaten: [N],
) -> Bool {
  opaque

  every trains: Size { closes_but(calls, reach, trains, changes, beaten) }
}

spec fn closes_but<N: Width>(
  calls: [Hop<N>],
  reach: Reach<N>,
  trains: Int,
  changes: Int,
  beaten: [N],
) -> Bool {
  every call in 0..calls.size {
    not catches(calls, reach.row(trains), call)
      or pruning.is_done(calls, reach.row(trains + 1), call)
      or (trains >= changes and is_newly_caught(calls, reach.row(changes), beaten, call))
  }
}

// Each train that's newly caught is about to be ridden, unless it's spare.
spec fn are_boarded<N: Width>(
  network: Network<N>,
  row: [N],
  beaten: [N],
  boardings: Boardings<N>,
) -> Bool {
  opaque

  every call, hop in network.by_call {
    not is_newly_caught(network.by_call, row, beaten, call)
      or boardings.has(network.id_of(hop.to, hop.onward))
      or pruning.is_spare(network.by_call, row, call)
  }
}

// Each journey ends a ride on a train that the row catches.
spec fn are_reached<N: Width>(calls: [Hop<N>], row: [N], found: [Found<N>]) -> Bool {
  every one in found {
    any start in 0..calls.size {
      catches(calls, row, start)
        and riding.arrives(calls, start, one.station.wide(), one.arrival.wide())
    }
  }
}

proof fn nothing_is_found<N: Width>(network: Network<N>, origin: Int, window: Window<N>) {
  require window.rounds.is_empty(), window.cuts.is_empty()
  require window.known.reach == Reach<N> { station_count: network.station_count() }
  claim window.is_search_of(network, origin, [])
}

// How the rows change when one is lowered.
proof fn rows_fall<N: Width>(reach: Reach<N>, level: Int, row: [N], trains: Int) {
  require pruning.is_no_later(row, reach.row(level))

  spec after = reach.lowered(level, row)
  claim trains >= level or after.row(trains) == reach.row(trains)
  claim after.row(level) == row
  claim pruning.is_no_later(after.row(trains), reach.row(trains))
  claim trains < level or pruning.is_no_later(reach.row(trains), reach.row(level))
  claim trains < level or every station, slot in after.row(trains) {
    slot == min(reach.row(trains)[station], row[station])
  }
}

// Lowering a row that closes the one before it leaves only what that newly catches.
proof fn lowering_keeps_closed<N: Width>(
  calls: [Hop<N>],
  reach: Reach<N>,
  changes: Int,
  beaten: [N],
  row: [N],
) {
  require changes >= 0,
    is_closed_but(calls, reach, changes, beaten),
    pruning.is_no_later(row, reach.row(changes + 1))
  require pruning.closes(calls, reach.row(changes), row)

  spec after = reach.lowered(changes + 1, row)
  claim is_closed_but(calls, after, changes + 1, reach.row(changes + 1))

  prove every trains: Size {
    closes_but(calls, after, trains, changes + 1, reach.row(changes + 1))
  }
}

proof fn departure_begins<N: Width>(
  network: Network<N>,
  origin: u32,
  first: u32,
  before: Window<N>,
  window: Window<N>,
  boardings: Boardings<N>,
) {
  spec calls = network.by_call
  spec reach = before.known.reach
  spec after = window.known.reach

  require origin < network.station_count(),
    origin <= N.no_slot.wide(),
    reach.station_count == network.station_count()
  require first < reach.best(0, origin).wide(),
    before.is_sound(network, origin),
    findings.is_closed(calls, reach)
  require window.rounds == before.rounds, window.cuts == before.cuts

  spec row = reach.row(0).with_item_at(origin, N.low_bits(first))

  require after == reach.lowered(0, row)
  require are_waited_for(network, origin, first, reach.best(0, origin).wide(), boardings)

  claim after.best(0, origin).wide() == first
    and are_caught([start_at<N>(origin, first)], after.row(0))
  claim window.is_sound(network, origin)
  claim is_closed_but(calls, after, 0, reach.row(0))
  claim are_boarded(network, after.row(0), reach.row(0), boardings)

  rows_fall(reach, 0, row, 0)
  prove window.is_sound(network, origin) by {
    prove every trains: Size {
      every station in 0..reach.station_count {
        station == origin or after.best(trains, station) == reach.best(trains, station)
      }
    }
  }

  prove every trains: Size { closes_but(calls, after, trains, 0, reach.row(0)) } by {
    unfold findings.is_closed(calls, reach)
    rows_fall(reach, 0, row, trains)
    rows_fall(reach, 0, row, trains + 1)
  }

  prove every call, hop in calls {
    if is_newly_caught(calls, row, reach.row(0), call) {
      boardings.has(network.id_of(hop.to, hop.onward)) or pruning.is_outrun(calls, row, call)
    }
  } by {
    pruning.waiting_is_needless(network, row, N.low_bits(first), call)
  }
}

proof fn boardings_have_calls<N: Width>(
  network: Network<N>,
  feeders: [Found<N>],
  boardings: Boardings<N>,
) {
  require boardings.follow(network, feeders)
  claim every ticket in 0..boardings.count {
    call = network.call_in(boardings.ids[ticket])
    call >= 0
      and network.by_call[call].to == feeders[boardings.after[ticket].wide()].station
      and network.by_call[call].onward == boardings.slots[ticket]
  }
}

proof fn rides_are_real<N: Width>(
  network: Network<N>,
  feeders: [Found<N>],
  boardings: Boardings<N>,
  row: [N],
  earliest: [N],
  found: [Found<N>],
) {
  spec calls = network.by_call

  require boardings.follow(network, feeders), are_caught(feeders, row)
  require riding.are_ridden_to(network, boardings, row, found), rounds.beats(found, earliest)

  claim every one in found { network.has_slot(one.station, one.arrival) }
  claim every one in found { findings.extends(network, feeders, one) }
  claim are_reached(calls, row, found)

  boardings_have_calls(network, feeders, boardings)
}

// What's known with fewer trains is closed, so nobody can catch a train where the round didn't.
proof fn rides_are_late<N: Width>(
  network: Network<N>,
  origin: Int,
  reach: Reach<N>,
  beaten: [N],
  feeders: [Found<N>],
  boardings: Boardings<N>,
  round: Round<N>,
) {
  spec calls = network.by_call
  spec caught = reach.row(round.changes)

  require is_closed_but(calls, reach, round.changes, beaten),
    reach.station_count == network.station_count()
  require findings.is_first_slot(network, origin, round.departs, reach.best(0, origin).wide())
  require boardings.follow(network, feeders),
    riding.are_ridden_to(network, boardings, caught, round.found)
  require every one in round.found { findings.extends(network, feeders, one) }

  claim every one in round.found { findings.extends_late(network, origin, round, feeders, one) }

  prove every hop in calls {
    every time: Int {
      if time >= round.departs
          and findings.can_reach(network, origin, time, round.changes, hop.to, hop.onward) {
        rides.slot_in(caught, hop.to) <= hop.onward
      }
    }
  } by {
    findings.closed_is_complete(
      network, origin, round.departs, time, reach, round.changes, hop.to, hop.onward,
    )
  }

  boardings_have_calls(network, feeders, boardings)
}

// The trains that were newly caught are all dealt with, and the rest had been before.
proof fn round_is_enough<N: Width>(
  network: Network<N>,
  reach: Reach<N>,
  changes: u32,
  beaten: [N],
  boardings: Boardings<N>,
  row: [N],
) {
  spec calls = network.by_call
  spec caught = reach.row(changes)

  require is_closed_but(calls, reach, changes, beaten),
    are_boarded(network, caught, beaten, boardings)
  require pruning.is_no_later(row, reach.row(changes + 1)), boardings.has_room()
  require every ticket in 0..boardings.count {
    pruning.is_ridden(calls, caught, row, network.call_in(boardings.ids[ticket]))
  }

  claim pruning.closes(calls, caught, row)

  prove every call in 0..calls.size {
    if catches(calls, caught, call) {
      pruning.is_ridden(calls, caught, row, call) or pruning.is_outrun(calls, caught, call)
    }
  } by {
    network.knows_call(call)
  }

  pruning.riding_some_is_enough(calls, caught, row)
}

proof fn round_closes<N: Width>(
  network: Network<N>,
  reach: Reach<N>,
  changes: u32,
  beaten: [N],
  boardings: Boardings<N>,
  found: [Found<N>],
  row: [N],
) {
  spec calls = network.by_call
  spec earliest = reach.row(changes + 1)

  require is_closed_but(calls, reach, changes, beaten),
    are_boarded(network, reach.row(changes), beaten, boardings)
  require riding.miss_nothing(network, boardings, reach.row(changes), earliest, found)
  require rounds.beats(found, earliest), rounds.is_updated(earliest, found, row)

  claim pruning.is_no_later(row, earliest) and pruning.closes(calls, reach.row(changes), row)
  claim is_closed_but(calls, reach.lowered(changes + 1, row), changes + 1, earliest)

  round_is_enough(network, reach, changes, beaten, boardings, row)
  lowering_keeps_closed(calls, reach, changes, beaten, row)
}

proof fn round_connects<N: Width>(
  network: Network<N>,
  reach: Reach<N>,
  changes: u32,
  found: [Found<N>],
  row: [N],
  boardings: Boardings<N>,
) {
  spec calls = network.by_call
  spec caught = reach.row(changes)
  spec earliest = reach.row(changes + 1)

  require pruning.is_no_later(row, earliest), pruning.closes(calls, caught, row)
  require rounds.is_updated(earliest, found, row), are_reached(calls, caught, found)
  require every one in found {
    boardings.has_connections(network, one, earliest[one.station.wide()])
  }

  claim are_boarded(network, row, earliest, boardings) and are_caught(found, row)

  prove pruning.is_no_later(row, caught)
  prove every call, hop in calls {
    if is_newly_caught(calls, row, earliest, call) {
      boardings.has(network.id_of(hop.to, hop.onward)) or pruning.is_spare(calls, row, call)
    }
  } by {
    prove any one in found { one.station == hop.to }
    if found.first_where(one => one.station == hop.to) is some(one) {
      start = range_list(0, calls.size).first_where(
        n => catches(calls, caught, n)
          and riding.arrives(calls, n, one.station.wide(), one.arrival.wide())
      ) else 0
      end = range_list(0, calls.size).first_where(
        n => rides.is_ride(calls, start, n)
          and calls[n].to == one.station
          and calls[n].arrival == one.arrival
      ) else 0
      pruning.connections_are_enough(network, caught, row, start, end, call)
      prove boardings.has_connections(network, one, earliest[one.station.wide()])
    }
  }
}

// The new round may follow those before it.
spec fn can_follow<N: Width>(
  network: Network<N>,
  origin: Int,
  before: [Round<N>],
  round: Round<N>,
) -> Bool {
  (every other in before {
    other.departs > round.departs
      or (other.departs == round.departs and other.changes < round.changes)
  })
    and if round.changes == 0 {
      every one in round.found { findings.is_first_ride(network, origin, round.departs, one) }
    } else {
      before.last() is some(last)
        and last.changes + 1 == round.changes
        and last.departs == round.departs
        and every one in round.found {
          findings.extends_late(network, origin, round, last.found, one)
        }
    }
}

proof fn round_links<N: Width>(
  network: Network<N>,
  origin: u32,
  first: u32,
  departs: ShortTime,
  changes: u32,
  later: [Round<N>],
  before: [Round<N>],
  feeders: [Found<N>],
  found: List<Found<N>>,
) {
  require origin <= N.no_slot.wide(),
    first < N.no_slot.wide(),
    findings.is_first_slot(network, origin, departs, first)
  require every round in later { round.departs > departs }
  require adds_departure(later, departs, before), before.size == later.size + changes
  require feeders
    == if changes == 0 { [start_at<N>(origin, first)] } else { before[before.size - 1].found }
  require every one in found {
    findings.extends_late(network, origin, Round { departs, changes, found }, feeders, one)
  }

  claim can_follow(network, origin, before, Round { departs, changes, found })
}

proof fn round_is_sound<N: Width>(
  network: Network<N>,
  origin: Int,
  before: Window<N>,
  window: Window<N>,
  round: Round<N>,
) {
  spec reach = before.known.reach
  spec after = window.known.reach
  spec level = round.changes + 1

  require before.is_sound(network, origin), can_follow(network, origin, before.rounds, round)
  require window.rounds == before.rounds + [round], window.cuts.size == before.cuts.size + 1
  require window.cuts[..before.cuts.size] == before.cuts, rounds.is_in_order(round.found)
  require rounds.are_cuts_of(window.cuts[before.cuts.size], round.found, network.station_count())
  require after == reach.lowered(level, after.row(level))
  require rounds.beats(round.found, reach.row(level)),
    rounds.is_updated(reach.row(level), round.found, after.row(level))

  claim window.is_sound(network, origin)

  unfold before.is_sound(network, origin)
  prove are_cut(window.rounds, window.cuts, network.station_count())

  prove findings.keep_improving(origin, window.rounds)
}

proof fn departure_ends<N: Width>(
  network: Network<N>,
  reach: Reach<N>,
  changes: u32,
  beaten: [N],
  boardings: Boardings<N>,
) {
  spec calls = network.by_call

  require is_closed_but(calls, reach, changes, beaten),
    are_boarded(network, reach.row(changes), beaten, boardings)
  require boardings.has_room(), boardings.count == 0

  claim findings.is_closed(calls, reach)

  round_is_enough(network, reach, changes, beaten, boardings, reach.row(changes + 1))
  prove every trains: Size {
    pruning.closes(calls, reach.row(trains), reach.row(trains + 1))
  }
}

proof fn departure_is_added<N: Width>(
  network: Network<N>,
  origin: Int,
  times: [Int],
  departs: Int,
  before: Window<N>,
  window: Window<N>,
) {
  spec reach = window.known.reach

  require before.is_search_of(network, origin, times), every time in times { time > departs }
  require window.is_sound(network, origin), findings.is_closed(network.by_call, reach)
  require findings.is_first_slot(network, origin, departs, reach.best(0, origin).wide())
  require adds_departure(before.rounds, departs, window.rounds)

  claim window.is_search_of(network, origin, times + [departs])

  prove every round in window.rounds {
    round.departs >= departs and (times + [departs]).has(round.departs)
  }

  known_is_complete(network, origin, departs, window)
  prove every time in times { findings.is_complete(network, origin, window.rounds, time) }

  if times.size == 0 {
    prove opens(network, origin, window.rounds[..window.rounds.size], departs)
  }
}

proof fn known_is_complete<N: Width>(
  network: Network<N>,
  origin: Int,
  departs: Int,
  window: Window<N>,
) {
  spec reach = window.known.reach

  require window.is_sound(network, origin), findings.is_closed(network.by_call, reach)
  require findings.is_first_slot(network, origin, departs, reach.best(0, origin).wide())
  require every round in window.rounds { round.departs >= departs }

  claim findings.is_complete(network, origin, window.rounds, departs)

  prove every trains: Size {
    every station: N {
      every arrival: N {
        if station.wide() != origin
            and arrival != N.no_slot
            and findings.can_reach(network, origin, departs, trains, station, arrival) {
          findings.has_match(window.rounds, departs, trains - 1, station, arrival)
        }
      }
    }
  } by {
    findings.closed_is_complete(network, origin, departs, departs, reach, trains, station, arrival)
  }
}

spec fn total_of<N: Width>(row: [N]) -> Int {
  claim result >= 0

  row.sum(slot => Int(slot.wide()))
}

proof fn round_gains<N: Width>(reach: Reach<N>, changes: u32, found: [Found<N>], row: [N]) {
  spec earliest = reach.row(changes + 1)

  require rounds.beats(found, earliest),
    rounds.is_updated(earliest, found, row),
    pruning.is_no_later(row, earliest)

  claim found.size == 0 or total_of(row) < total_of(reach.row(changes))

  if found.size > 0 {
    total_falls(row, reach.row(changes), found[0].station.wide())
  }
}

proof fn total_falls<N: Width>(a: [N], b: [N], station: Int) {
  require pruning.is_no_later(a, b), station >= 0
  claim total_of(a) + Int(station < a.size and a[station] < b[station]) <= total_of(b)

  if a.size > 0 { total_falls(a[..a.size - 1], b[..b.size - 1], station) }
}
