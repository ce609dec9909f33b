// Searches one window of departure times, from the latest to the earliest.
//
// Each departure time is searched in rounds, and each round adds one more train. An arrival only
// counts if it's earlier than all those found with no more trains, whether for this departure or a
// later one. The next round then boards just the trains that it catches and the arrival it beat
// didn't, since the others have been ridden already. So an earlier departure only costs as much as
// it gains.
//
// The window's latest departure may also wait at the origin for any later train. Stitching removes
// the journeys that do, but meanwhile they spare the earlier departures from finding what the rest
// of the day beats.
//
// Ties go to the first train that's ridden, and trains are ridden in order of the station where
// they're boarded, and then of time. That order mustn't depend on what later departures found, or
// the trains that are listed would depend on where the window ends.
part proofs/search

import ./boarding { Boardings }
import ./calls { no_time }
import ./known { Arrival, Known }
import ./network { Hop, Leaving, Network }
import ./proofs/findings
import ./proofs/pruning
import ./proofs/reach { Reach }
import ./proofs/rides { catches }
import ./riding { Riders }
import ./rounds { Boarding, Cuts, Found, Round, ShortTime, cuts_of }
import ./width { Width, narrow }

// What a window found: its rounds, latest first and then by fewest changes, and its best arrivals.
// Each round's cuts are made at once, while its journeys are in the cache.
pub data Window<N: Width> {
  rounds: List<Round<N>>,
  cuts: List<Cuts<N>>,
  known: Known<N>,
  // For proofs: the departure times that it searched, latest first.
  times: ProofOnly<List<Int>>,
}

// Returns the first of the trains that leave at each time, latest first. Trains that leave together
// are searched together, since they compete on equal terms.
pub fn departures_from<N: Width>(network: Network<N>, origin: u32) -> List<Leaving> {
  require origin < network.station_count()
  claim are_departures(network, origin, result)
  claim every slot in 0..network.slots_at(origin) {
    network.time_at(origin, slot) == no_time
      or any first in result { first.time == network.time_at(origin, slot) }
  }

  leaving = network.leaving(origin)
  proof network.orders_departures(origin)
  var firsts = List<Leaving>()
  for at, one in leaving {
    invariant every first in firsts {
      at == leaving.size or (first.time > leaving[at].time and first.slot > leaving[at].slot)
    }

    invariant every done in leaving[..at] {
      leaving.get(at)?.time == done.time or any first in firsts { first.time == done.time }
    }

    if leaving.get(at + 1)?.time != one.time { firsts.push(one) }
  }

  firsts
}

// Finds the journeys that no other in this window beats. It's a part of departures_from.
pub fn search_window<N: Width>(network: Network<N>, origin: u32, window: [Leaving]) -> Window<N> {
  proved require origin < network.station_count(),
    window.size > 0,
    are_departures(network, origin, window)
  claim terminates
  claim result.times == times_of(window) and result.is_search_of(network, origin, result.times)

  spec times = times_of(window)
  var found = Window {
    rounds: [],
    cuts: [],
    known: Known<N>(network.station_count()),
    times: proof_only(times),
  }

  var riders = Riders<N>(network.station_count()), boardings = Boardings<N> {}
  proof nothing_is_found(network, origin, found)

  // The origin's slots from here on have been searched.
  var searched = network.first_slots[origin + 1] - network.first_slots[origin]
  for at, leaving in window {
    invariant searched == if at == 0 { network.slots_at(origin) } else { window[at - 1].slot }
    invariant found.known.reach.best(0, origin).wide()
      == if at == 0 { N.no_slot.wide() } else { searched }

    // Every journey that leaves at one of the times so far is matched.
    invariant found.times == times and found.is_search_of(network, origin, times[..at])

    Leaving { slot: first, time: departs } = leaving
    spec before = found
    board_at_origin(network, origin, first, searched, edit boardings)
    search_departure(network, origin, first, departs, edit found, edit riders, edit boardings)
    proof departure_is_added(network, origin, times[..at], departs, before, found)
    searched = first
  }

  found
}

// Boards the trains in first..searched that are worth waiting for.
fn board_at_origin<N: Width>(
  network: Network<N>,
  origin: u32,
  first: u32,
  searched: u32,
  edit boardings: Boardings<N>,
) {
  proved require origin < network.station_count(), first < searched <= network.slots_at(origin)
  proved require boardings.has_room(), boardings.count == 0
  claim boardings.follow(network, [start_at<N>(origin, first)])
  claim are_waited_for(network, origin, first, searched, boardings)

  for slot in reverse Int(first)..Int(searched) {
    invariant every later in slot..searched {
      not network.is_worth_waiting(origin, first, later)
        or boardings.has(network.first_slot(origin) + later)
    }

    id = network.first_slots[origin] + u32(slot)
    if network.waiting_from[id].wide() <= first {
      boardings.add(id, Boarding { after: narrow<N>(0), slot: narrow<N>(slot) })
    }
  }
}

// Adds the rounds of one departure time, whose trains have been boarded, and begin at `first`.
fn search_departure<N: Width>(
  network: Network<N>,
  origin: u32,
  first: u32,
  departs: ShortTime,
  edit window: Window<N>,
  edit riders: Riders<N>,
  edit boardings: Boardings<N>,
) {
  spec searched = (old window).known.reach.best(0, origin).wide()
  proved require origin < network.station_count(),
    findings.is_first_slot(network, origin, departs, first),
    first < searched
  proved require riders.capacity() >= network.station_count(),
    boardings.follow(network, [start_at<N>(origin, first)])
  proved require are_waited_for(network, origin, first, searched, boardings)
  proved require window.is_sound(network, origin),
    findings.is_closed(network.by_call, window.known.reach)
  proved require every round in window.rounds { round.departs > departs }
  claim terminates
  claim riders.capacity() == (old riders).capacity()
    and boardings.has_room()
    and boardings.count == 0
  claim window.is_sound(network, origin) and findings.is_closed(network.by_call, window.known.reach)
  claim window.known.reach.best(0, origin).wide() == first
  claim adds_departure((old window).rounds, departs, window.rounds)

  spec var feeders: [Found<N>] = [start_at<N>(origin, first)]
  spec var beaten = window.known.reach.row(0)
  window.known.start(Arrival { station: narrow<N>(origin), slot: narrow<N>(first) })
  proof departure_begins(network, origin, first, old window, window, boardings)

  var changes: u32 = 0
  while boardings.count > 0 {
    // Each train that's been boarded can be caught from one of the last round's arrivals.
    invariant boardings.follow(network, feeders)
      and are_caught(feeders, window.known.reach.row(changes))

    // One more train can only improve on what's known if the last round newly caught it.
    invariant is_closed_but(network.by_call, window.known.reach, changes, beaten)

    // Each of those has been boarded, unless it's never needed.
    invariant are_boarded(network, window.known.reach.row(changes), beaten, boardings)

    // There's only another round if this one reaches some station sooner.
    decreases if boardings.count > 0 { total_of(window.known.reach.row(changes)) + 1 } else { 0 }

    spec before = window
    spec boarded = boardings
    spec reach = window.known.reach
    proof boardings_have_calls(network, feeders, boardings)
    window.known.begin_round(changes)
    found = riders.ride(network, window.known, edit boardings)
    proof rides_are_real(
      network,
      feeders,
      boarded,
      reach.row(changes),
      reach.row(changes + 1),
      found,
    )
    proof rounds.one_for_each_station(found)
    boardings.add_connections(network, found, window.known.earliest())
    window.known.improve(found)
    window.cuts.push(cuts_of(found, network.station_count()))
    spec round = Round { departs, changes, found }
    window.rounds.push(Round { departs, changes, found })
    proof {
      round_closes(
        network,
        reach,
        changes,
        beaten,
        boarded,
        round.found,
        window.known.reach.row(changes + 1),
      )
      round_connects(
        network,
        reach,
        changes,
        round.found,
        window.known.reach.row(changes + 1),
        boardings,
      )
      rides_are_late(network, origin, reach, beaten, feeders, boarded, round)
      round_links(
        network,
        origin,
        first,
        departs,
        changes,
        (old window).rounds,
        before.rounds,
        feeders,
        round.found,
      )
      round_is_sound(network, origin, before, window, round)
      round_gains(reach, changes, round.found, window.known.reach.row(changes + 1))
    }

    spec feeders = round.found
    spec beaten = reach.row(changes + 1)
    changes = changes.checked_add(1) else panic("a poster has room for four billion rounds")
  }

  proof departure_ends(network, window.known.reach, changes, beaten, boardings)
}
