// What it means for an arrival's connections to be right.
part of connections

// Everyone who leaves on a call's train could catch what leaves that station in this slot.
pub spec fn reached_by<N: Width>(by_call: [Hop<N>], call: Int) -> N {
  require 0 <= call < by_call.size

  hop = by_call[call]
  if call == 0 or by_call[call - 1].onward == N.no_slot {
    hop.onward
  } else {
    max(hop.arrival, hop.onward)
  }
}

pub spec fn runs_alike<N: Width>(a: Hop<N>, b: Hop<N>) -> Bool {
  a.to == b.to and a.arrival == b.arrival and a.onward == b.onward
}

pub spec fn offers(connections: Connections, offset: Int) -> Bool {
  offset >= 0 and has_bit(connections, min(offset, connection_bits - 1))
}

pub spec fn has_only_trains<N: Width>(
  connections: Connections,
  arrival: Int,
  waiting_from: [N],
) -> Bool {
  every offset in 0..connection_bits - 1 {
    if has_bit(connections, offset) {
      waiting_from.get(arrival + offset) is some(start) and start != N.no_slot
    }
  }
}

// Someone who arrives at this call needn't change to the train that makes this hop from this slot.
pub spec fn is_needless<N: Width>(
  by_call: [Hop<N>],
  call: Int,
  own_slot: N,
  slot: Int,
  waiting_from: N,
  hop: Hop<N>,
) -> Bool {
  slot == own_slot.wide()
    or waiting_from.wide() == own_slot.wide() + 1
    or (0 < call <= by_call.size
      and hop.to == by_call[call - 1].to
      and min(hop.arrival, hop.onward) >= reached_by(by_call, call - 1))
}

pub spec fn is_connected<N: Width>(
  hops: [Hop<N>],
  waiting_from: [N],
  visit: Visit<N>,
  by_call: [Hop<N>],
) -> Bool {
  require waiting_from.size == hops.size

  arrival = visit.arrival.wide()
  visit.arrival == N.no_slot or every slot in arrival..hops.size {
    if waiting_from[slot] <= visit.arrival {
      offers(hops[arrival].connections, slot - arrival)
        or is_needless(by_call, visit.call, visit.departure, slot, waiting_from[slot], hops[slot])
    }
  }
}
