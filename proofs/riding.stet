// Why riding in batches finds each station's best arrival. A rider's start is the call where they
// boarded, and all riders have passed the same number of calls.
part of riding

// Each journey ends a ride on one of the boarded trains, which isn't caught again on the way.
pub spec fn are_ridden_to<N: Width>(
  network: Network<N>,
  boardings: Boardings<N>,
  caught: [N],
  found: [Found<N>],
) -> Bool {
  boardings.has_room() and every one in found {
    any ticket in 0..boardings.count {
      one.boarding == boardings.get(ticket)
        and stays_until(
          network.by_call,
          caught,
          network.call_in(boardings.ids[ticket]),
          one.station.wide(),
          one.arrival.wide(),
        )
    }
  }
}

pub spec fn arrives<N: Width>(calls: [Hop<N>], start: Int, station: Int, arrival: Int) -> Bool {
  any end in 0..calls.size {
    rides.is_ride(calls, start, end)
      and calls[end].to.wide() == station
      and calls[end].arrival.wide() == arrival
  }
}

spec fn stays_until<N: Width>(
  calls: [Hop<N>],
  caught: [N],
  start: Int,
  station: Int,
  arrival: Int,
) -> Bool {
  any end in 0..calls.size {
    stays_aboard(calls, caught, start, end)
      and calls[end].to.wide() == station
      and calls[end].arrival.wide() == arrival
  }
}

// Each arrival of a boarded train is matched, as far as the next call at which that's caught.
pub spec fn miss_nothing<N: Width>(
  network: Network<N>,
  boardings: Boardings<N>,
  caught: [N],
  earliest: [N],
  found: [Found<N>],
) -> Bool {
  boardings.has_room() and every ticket in 0..boardings.count {
    every end, hop in network.by_call {
      if stays_aboard(network.by_call, caught, network.call_in(boardings.ids[ticket]), end) {
        slot_in(earliest, hop.to) <= hop.arrival
          or any one in found { one.station == hop.to and one.arrival <= hop.arrival }
      }
    }
  }
}

spec fn starts_of<N: Width>(network: Network<N>, boardings: Boardings<N>) -> [Int] {
  opaque

  require boardings.has_room()
  claim result.size == boardings.count
  claim every ticket in 0..boardings.count {
    result[ticket] == network.call_in(boardings.ids[ticket])
  }

  boardings.ids[..boardings.count].map(id => network.call_in(id))
}

spec fn arrival_of(offer: u64) -> Int { offer / (1 << 32) }

spec fn ticket_of(offer: u64) -> Int { offer % (1 << 32) }

spec fn are_clear(best: [u64], improved: [u8]) -> Bool {
  (every offer in best { offer == no_offer }) and every flag in improved { flag == 0 }
}

spec fn are_flagged(best: [u64], improved: [u8]) -> Bool {
  best.size == improved.size and every station, offer in best {
    improved[station] == if offer == no_offer { 0 } else { 255 }
  }
}

spec fn stays<N: Width>(hops: [Hop<N>], caught: [N], id: Int) -> Bool {
  hops.get(id) is some(hop) and hop.onward < slot_in(caught, hop.to)
}

spec fn next_id<N: Width>(hops: [Hop<N>], first_slots: [SlotId], id: Int) -> SlotId {
  hop = hops.get(id) else return 0
  (first_slots.get(hop.to.wide()) else 0) +% hop.onward.wide()
}

spec fn are_moved<N: Width>(
  hops: [Hop<N>],
  first_slots: [SlotId],
  caught: [N],
  ids: [SlotId],
  tickets: [u32],
  new_ids: [SlotId],
  new_tickets: [u32],
) -> Bool {
  ids.size == tickets.size
    and new_ids.size == new_tickets.size
    and (every k in 0..new_ids.size {
      any at in 0..ids.size {
        new_tickets[k] == tickets[at]
          and stays(hops, caught, ids[at])
          and new_ids[k] == next_id(hops, first_slots, ids[at])
      }
    })
    and every at in 0..ids.size {
      not stays(hops, caught, ids[at]) or new_tickets.has(tickets[at])
    }
}

spec fn offer_from<N: Width>(hops: [Hop<N>], earliest: [N], id: Int, ticket: u32) -> Offer<N>? {
  hop = try hops.get(id)
  if hop.arrival < slot_in(earliest, hop.to) {
    Offer { ticket, station: hop.to, arrival: hop.arrival }
  } else {
    none
  }
}

spec fn are_offered<N: Width>(
  hops: [Hop<N>],
  earliest: [N],
  ids: [SlotId],
  tickets: [u32],
  offers: [Offer<N>],
) -> Bool {
  ids.size == tickets.size
    and (every offer in offers {
      any at in 0..ids.size { offer_from(hops, earliest, ids[at], tickets[at]) == offer }
    })
    and every at in 0..ids.size {
      if offer_from(hops, earliest, ids[at], tickets[at]) is some(offer) { offers.has(offer) }
    }
}

spec fn are_kept<N: Width>(before: [u64], offers: [Offer<N>], best: [u64]) -> Bool {
  best.size == before.size
    and (every offer in offers {
      offer.station.wide() < best.size and best[offer.station.wide()] <= pack(offer)
    })
    and (every station, kept in best { kept <= before[station] })
    and every station, kept in best {
      kept == before[station]
        or any offer in offers { offer.station.wide() == station and kept == pack(offer) }
    }
}

// The riders are those who haven't yet come to a call where their train is caught.
spec fn are_aboard<N: Width>(
  network: Network<N>,
  starts: [Int],
  caught: [N],
  passed: Int,
  ids: [SlotId],
  tickets: [u32],
) -> Bool {
  opaque

  ids.size == tickets.size
    and (every at, ticket in tickets {
      ticket < starts.size and is_aboard(network, starts[ticket], caught, passed, ids[at])
    })
    and every ticket, start in starts {
      not stays_aboard(network.by_call, caught, start, start + passed + 1)
        or any own in tickets { own == ticket }
    }
}

spec fn is_aboard<N: Width>(
  network: Network<N>,
  start: Int,
  caught: [N],
  passed: Int,
  id: Int,
) -> Bool {
  passed >= 0
    and stays_aboard(network.by_call, caught, start, start + passed + 1)
    and network.is_left_in(network.by_call[start + passed], id)
}

// Each station's offer is a real arrival, and is the best of all so far.
spec fn are_best<N: Width>(
  calls: [Hop<N>],
  starts: [Int],
  caught: [N],
  earliest: [N],
  passed: Int,
  best: [u64],
) -> Bool {
  (every station, offer in best {
    offer == no_offer or is_real(calls, starts, caught, earliest, station, offer)
  })
    and every start in starts {
      every end, hop in calls {
        if end <= start + passed
            and stays_aboard(calls, caught, start, end)
            and hop.arrival < slot_in(earliest, hop.to) {
          hop.to.wide() < best.size and arrival_of(best[hop.to.wide()]) <= hop.arrival.wide()
        }
      }
    }
}

spec fn is_real<N: Width>(
  calls: [Hop<N>],
  starts: [Int],
  caught: [N],
  earliest: [N],
  station: Int,
  offer: u64,
) -> Bool {
  0 <= station < earliest.size
    and arrival_of(offer) < earliest[station].wide()
    and ticket_of(offer) < starts.size
    and stays_until(calls, caught, starts[ticket_of(offer)], station, arrival_of(offer))
}

spec fn are_collected<N: Width>(best: [u64], boardings: Boardings<N>, found: [Found<N>]) -> Bool {
  are_collected_up_to(best, boardings, found, best.size)
}

spec fn are_collected_up_to<N: Width>(
  best: [u64],
  boardings: Boardings<N>,
  found: [Found<N>],
  end: Int,
) -> Bool {
  rounds.is_in_order(found)
    and (every one in found {
      one.station.wide() < end
        and best.get(one.station.wide()) is some(offer)
        and offer != no_offer
        and one.arrival.wide() == arrival_of(offer)
        and boardings.after.get(ticket_of(offer)) == one.boarding.after
        and boardings.slots.get(ticket_of(offer)) == one.boarding.slot
    })
    and every station, offer in best {
      station >= end or offer == no_offer or any one in found { one.station.wide() == station }
    }
}

// A rider's slot has the hop to their train's next call.
proof fn riders_have_hops<N: Width>(
  network: Network<N>,
  starts: [Int],
  caught: [N],
  passed: Int,
  ids: [SlotId],
  tickets: [u32],
) {
  require are_aboard(network, starts, caught, passed, ids, tickets)
  claim ids.size == tickets.size and (ids.size == 0 or 0 <= passed < network.by_call.size)
  claim every at, id in ids {
    tickets[at] < starts.size
      and is_aboard(network, starts[tickets[at]], caught, passed, id)
      and id < network.hops.size
      and network.hops[id].to.wide() < network.station_count()
      and connections.runs_alike(
        network.hops[id],
        network.by_call[starts[tickets[at]] + passed + 1],
      )
  }
}

proof fn riders_move_on<N: Width>(
  network: Network<N>,
  starts: [Int],
  caught: [N],
  passed: Int,
  ids: [SlotId],
  tickets: [u32],
  new_ids: [SlotId],
  new_tickets: [u32],
) {
  require passed >= 0, are_aboard(network, starts, caught, passed, ids, tickets)
  require are_moved(network.hops, network.first_slots, caught, ids, tickets, new_ids, new_tickets)
  claim are_aboard(network, starts, caught, passed + 1, new_ids, new_tickets)

  riders_have_hops(network, starts, caught, passed, ids, tickets)
}

proof fn offers_are_kept<N: Width>(
  network: Network<N>,
  starts: [Int],
  caught: [N],
  earliest: [N],
  passed: Int,
  ids: [SlotId],
  tickets: [u32],
  offers: [Offer<N>],
  before: [u64],
  best: [u64],
) {
  spec calls = network.by_call

  require earliest.size == network.station_count(),
    passed >= 0,
    are_aboard(network, starts, caught, passed, ids, tickets)
  require are_offered(network.hops, earliest, ids, tickets, offers), are_kept(before, offers, best)
  require are_best(calls, starts, caught, earliest, passed, before)

  claim are_best(calls, starts, caught, earliest, passed + 1, best)

  riders_have_hops(network, starts, caught, passed, ids, tickets)

  prove every ticket, start in starts {
    end = start + passed + 1
    if stays_aboard(calls, caught, start, end)
        and calls[end].arrival < slot_in(earliest, calls[end].to) {
      calls[end].to.wide() < best.size
        and arrival_of(best[calls[end].to.wide()]) <= calls[end].arrival.wide()
    }
  } by {
    if tickets.find_where(own => own == ticket) is some(at)
        and offer_from(network.hops, earliest, ids[at], tickets[at]) is some(offer) {
      prove offers.has(offer)
    }
  }
}
