// Works out, for each arrival at a station, the few departures that are worth changing to.
part proofs/connections

import masks
import ./network { Hop }
import ./slots { Visit }
import ./width { Width }

// Bit n is set if the train n slots after an arrival is worth changing to. The last bit stands for
// all the slots from there on.
pub type Connections = u16

pub const connection_bits = 16
pub const far_connections: Connections = 1 << (connection_bits - 1)

// Fills in the connections of one station's slots. It's given the first slot from which each is
// worth waiting for, and the hop that leads to each call of every train.
pub simd fn connect<N: Width>(
  edit hops: [Hop<N>],
  waiting_from: [N],
  visits: [Visit<N>],
  by_call: [Hop<N>],
) {
  require waiting_from.size == hops.size
  proved require every visit in visits {
    visit.arrival == N.no_slot
      or (visit.arrival.wide() < hops.size and 0 < visit.call < by_call.size)
  }

  claim terminates
  claim every slot, hop in hops { runs_alike(hop, (old hops)[slot]) }

  // Each connection is a train that's worth waiting for, and only a needless one is left out.
  claim every slot, hop in hops {
    (old hops)[slot].connections != 0 or has_only_trains(hop.connections, slot, waiting_from)
  }

  claim every visit in visits { is_connected(hops, waiting_from, visit, by_call) }

  var padded = waiting_from.list()
  padded.grow_by(connection_bits, N.no_slot)

  // The first slot from which any train is worth waiting for, of those from each slot on.
  var least = copy padded
  for slot in reverse 0..hops.size {
    invariant every first in slot..hops.size {
      every later in first..hops.size { least[first] <= padded[later] }
    }

    least[slot] = min(least[slot], least[slot + 1])
  }

  for at, visit in visits {
    invariant every slot, hop in hops { runs_alike(hop, (old hops)[slot]) }

    invariant every done in visits[..at] { is_connected(hops, waiting_from, done, by_call) }

    if visit.arrival == N.no_slot { continue }
    arrival = Int(visit.arrival.wide())
    near = padded[arrival..arrival + connection_bits]
    var left = masks.bitmask_x16(n => near[n] <= visit.arrival) & ~far_connections
    var found = if least[arrival + connection_bits - 1] <= visit.arrival {
      far_connections
    } else {
      0
    }

    (came_from, was_there) = previous_call(by_call, visit.call)
    own_slot = Int(visit.departure.wide())
    while left != 0 {
      invariant has_only_trains(left, arrival, waiting_from)
        and has_only_trains(found, arrival, waiting_from)
      invariant every later in arrival..hops.size {
        if waiting_from[later] <= visit.arrival {
          offers(found, later - arrival)
            or (later - arrival < connection_bits - 1 and has_bit(left, later - arrival))
            or is_needless(
              by_call,
              visit.call,
              visit.departure,
              later,
              waiting_from[later],
              hops[later],
            )
        }
      }

      decreases left

      offset = left.trailing_zeros()
      slot = arrival + offset

      // This is the passenger's own train, or one that it outruns.
      stays_aboard = (slot == own_slot) | (padded[slot].wide() == own_slot + 1)
      hop = hops[slot]

      // The passenger was at that station no later, and could have caught the same train there.
      turns_back = (hop.to == came_from) & (min(hop.arrival, hop.onward) >= was_there)
      found |= u16(Int(not (stays_aboard | turns_back))) << offset
      left &= left - 1
    }

    // Trains that arrive together share a slot.
    hops[arrival].connections |= found
  }
}

// Returns the station before a call, and a slot by which everyone aboard had reached it. They may
// have boarded there, or, unless the train starts there, passed through.
fn previous_call<N: Width>(by_call: [Hop<N>], call: Size) -> (N, N) {
  require 0 < call <= by_call.size
  claim result.0 == by_call[call - 1].to and result.1 == reached_by(by_call, call - 1)

  previous = by_call[call - 1]
  starts_there = call == 1 or by_call[call - 2].onward == N.no_slot
  (previous.to, if starts_there { previous.onward } else { max(previous.arrival, previous.onward) })
}
