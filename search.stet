// Searches one window of departure times, from the latest to the earliest.
//
// Each departure time is searched in rounds, and each round adds one more train. An arrival only
// counts if it's earlier than all those found with no more trains, whether for this departure or a
// later one. The next round then boards just the trains that it catches and the arrival it beat
// didn't, since the others have been ridden already. So an earlier departure only costs as much as
// it gains.
//
// The window's latest departure may also wait at the origin for any later train. Stitching removes
// the journeys that do, but meanwhile they spare the earlier departures from finding what the rest
// of the day beats.
//
// Ties go to the first train that's ridden, and trains are ridden in order of the station where
// they're boarded, and then of time. That order mustn't depend on what later departures found, or
// the trains that are listed would depend on where the window ends.
import ./boarding { Boardings }
import ./known { Arrival, Known }
import ./network { Leaving, Network }
import ./riding { Riders }
import ./rounds { Boarding, Cuts, Round, cuts_of }
import ./width { Width }

// What a window found: its rounds, latest first and then by fewest changes, and its best arrivals.
// Each round's cuts are made at once, while its journeys are in the cache.
pub data Window<N: Width> { rounds: List<Round<N>>, cuts: List<Cuts<N>>, known: Known<N> }

// Finds the journeys that no other in this window beats. Each item of the window is all the
// departures from the origin at one time, and the latest has to be first.
pub fn search_window<N: Width>(network: Network<N>, origin: u32, window: [[Leaving]]) -> Window<N> {
  claim result.cuts.size == result.rounds.size

  var known = Known<N>(network.station_count())
  var rounds = List<Round<N>>(), cuts = List<Cuts<N>>()
  var riders = Riders<N>(network.station_count()), boardings = Boardings<N> {}

  // The origin's slots from here on have been searched.
  var searched = network.first_slots[origin + 1] - network.first_slots[origin]
  for together in window {
    Leaving { slot: first, time: departs } = together[together.size - 1]
    for slot in reverse Int(first)..Int(searched) {
      id = network.first_slots[origin] + u32(slot)
      if network.waiting_from[id].wide() <= first {
        boardings.add(id, Boarding { after: N.narrow(0), slot: N.narrow(slot) })
      }
    }

    searched = first
    known.start(Arrival { station: N.narrow(origin), slot: N.narrow(first) })
    var changes: u32 = 0
    while boardings.count > 0 {
      known.begin_round(changes)
      found = riders.ride(network, known, edit boardings)
      boardings.add_connections(network, found, known.earliest())
      known.improve(found)
      cuts.push(cuts_of(found, network.station_count()))
      rounds.push(Round { departs, changes, found })
      changes += 1
    }
  }

  Window { rounds, cuts, known }
}
