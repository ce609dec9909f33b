// Works out, for each arrival at a station, the few departures that are worth changing to.
import masks
import ./network { Hop }
import ./slots { Visit }
import ./width { Width }

// Bit n is set if the train n slots after an arrival is worth changing to. The last bit stands for
// all the slots from there on.
pub type Connections = u16

pub const connection_bits = 16
pub const far_connections: Connections = 1 << (connection_bits - 1)

// Fills in the connections of one station's slots. It's given the first slot from which each is
// worth waiting for, and the hop that leads to each call of every train.
pub simd fn connect<N: Width>(
  edit hops: [Hop<N>],
  waiting_from: [N],
  visits: [Visit<N>],
  by_call: [Hop<N>],
) {
  var padded = waiting_from.list()
  padded.grow_by(connection_bits, N.no_slot)

  // The first slot from which any train is worth waiting for, of those from each slot on.
  var least = copy padded
  for slot in reverse 0..hops.size { least[slot] = min(least[slot], least[slot + 1]) }

  for visit in visits {
    if visit.arrival == N.no_slot { continue }
    arrival = Int(visit.arrival.wide())
    near = padded[arrival..arrival + connection_bits]
    var left = masks.bitmask_x16(n => near[n] <= visit.arrival) & ~far_connections
    var found = if least[arrival + connection_bits - 1] <= visit.arrival {
      far_connections
    } else {
      0
    }

    (came_from, was_there) = previous_call(by_call, visit.call)
    own_slot = Int(visit.departure.wide())
    while left != 0 {
      offset = left.trailing_zeros()
      slot = arrival + offset

      // This is the passenger's own train, or one that it outruns.
      stays_aboard = (slot == own_slot) | (padded[slot].wide() == own_slot + 1)
      hop = hops[slot]

      // The passenger was at that station no later, and could have caught the same train there.
      turns_back = (hop.to == came_from) & (min(hop.arrival, hop.onward) >= was_there)
      found |= u16(Int(not (stays_aboard | turns_back))) << offset
      left &= left - 1
    }

    // Trains that arrive together share a slot.
    hops[arrival].connections |= found
  }
}

// Returns the station before a call, and a slot by which everyone aboard had reached it. They may
// have boarded there, or, unless the train starts there, passed through.
fn previous_call<N: Width>(by_call: [Hop<N>], call: Size) -> (N, N) {
  previous = by_call[call - 1]
  starts_there = call == 1 or by_call[call - 2].onward == N.no_slot
  (previous.to, if starts_there { previous.onward } else { max(previous.arrival, previous.onward) })
}
