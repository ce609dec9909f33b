// Rides a round's trains, and keeps the best arrival at each station.
//
// Rides are short and their lengths can't be predicted. So all of the trains move on together, a
// hop at a time, in loops that don't branch and whose cache misses overlap.
part proofs/riding

import masks
import ./boarding { Boardings, lookahead }
import ./connections
import ./known { Known }
import ./network { Hop, Network, SlotId }
import ./proofs/rides { slot_in, stays_aboard }
import ./rounds { Found }
import ./width { Width, narrow }

// An arrival that beats those of all the earlier rounds. A ticket is a position among the
// Boardings.
data Offer<N: Width> { ticket: u32, station: N, arrival: N }

const no_offer = u64.max_value()

// Working space, which a window reuses for each of its rounds.
pub type Riders<N: Width> {
  tickets: List<u32> = [],
  offers: List<Offer<N>> = [],
  // For each station, its best offer: the arrival in the high half, and the ticket in the low half.
  best: List<u64>,
  // For each station, 255 if it has an offer. A byte is quicker to set than a bit.
  improved: List<u8>,
  found: List<Found<N>> = [],
}
  claim @best.size == @improved.size and @best.size % 64 == 0 and are_clear(@best, @improved)

pub spec fn Riders.capacity(self) -> Int { @best.size }

pub fn Riders.new(station_count: Size) -> Riders<N> {
  claim result.capacity() >= station_count

  size = station_count.round_up(64)
  Riders { best: List.filled(size, no_offer), improved: List.filled(size, u8(0)) }
}

// Rides each train as far as the next stop where it could be boarded. From there it either has been
// ridden, is about to be, or isn't worth riding. So a train is boarded as late as it can be, and
// nobody is sent past a junction only to come back through it.
//
// Returns the arrivals that beat the known ones, in order of their stations, and leaves no
// boardings.
pub fn Riders.ride(
  edit self,
  network: Network<N>,
  known: Known<N>,
  edit boardings: Boardings<N>,
) -> List<Found<N>> {
  proved require known.is_in_round(), known.reach.station_count == network.station_count()
  proved require @capacity() >= network.station_count(), boardings.has_room()
  proved require every ticket in 0..boardings.count { network.call_in(boardings.ids[ticket]) >= 0 }
  spec caught = known.reach.row(known.changes)
  spec earliest = known.reach.row(known.changes + 1)
  claim terminates
  claim boardings.count == 0 and boardings.has_room() and @capacity() == (old self).capacity()
  claim rounds.is_in_order(result) and rounds.beats(result, earliest)
  claim are_ridden_to(network, old boardings, caught, result)
  claim miss_nothing(network, old boardings, caught, earliest, result)

  spec boarded = boardings
  spec starts = starts_of(network, boardings)
  spec var passed = 0
  var aboard = boardings.count
  if aboard > u32.max_value() { panic("a round has room for four billion trains") }
  @tickets.grow_to(aboard, 0)
  @offers.grow_to(aboard, Offer { ticket: 0, station: narrow<N>(0), arrival: narrow<N>(0) })
  number_in_order(edit @tickets[..aboard])
  while aboard > 0 {
    invariant boardings.ids.size == boarded.ids.size and 0 <= passed

    // The riders are those who haven't yet come to a call where their train could be boarded.
    invariant are_aboard(
      network,
      starts,
      caught,
      passed,
      boardings.ids[..aboard],
      @tickets[..aboard],
    )
    invariant @best.size == old @best.size and are_flagged(@best, @improved)
    invariant are_best(network.by_call, starts, caught, earliest, passed, @best)
    decreases if aboard > 0 { network.by_call.size - passed } else { 0 }

    spec ids = boardings.ids[..aboard]
    spec tickets = @tickets[..aboard]
    spec best = @best
    proof riders_have_hops(network, starts, caught, passed, ids, tickets)
    (staying, offered) = advance(
      network.hops,
      network.first_slots,
      known.earliest(),
      known.first_caught(),
      edit boardings.ids,
      edit @tickets[..aboard],
      edit @offers,
    )

    keep_best(@offers[..offered], edit @best, edit @improved)
    proof {
      riders_move_on(
        network,
        starts,
        caught,
        passed,
        ids,
        tickets,
        boardings.ids[..staying],
        @tickets[..staying],
      )
      offers_are_kept(
        network,
        starts,
        caught,
        earliest,
        passed,
        ids,
        tickets,
        @offers[..offered],
        best,
        @best,
      )
    }

    aboard = staying
    spec passed += 1
  }

  @found.clear()
  collect(network, boardings, edit @best, edit @improved, edit @found)
  boardings.count = 0
  @found
}

simd fn number_in_order(edit tickets: [u32]) {
  require tickets.size <= u32.max_value()
  claim every at, ticket in tickets { ticket == at }

  for at in 0..tickets.size { tickets[at] = u32(at) }
}

// Takes each rider one hop from their slot. Those who stay aboard move to the front of the lists.
// Returns how many do, and how many offers were made.
fn advance<N: Width>(
  hops: [Hop<N>],
  first_slots: [SlotId],
  earliest: [N],
  first_caught: [N],
  edit ids: [SlotId],
  edit tickets: [u32],
  edit offers: [Offer<N>],
) -> (Size, Size) {
  require earliest.size == first_caught.size, earliest.size < first_slots.size
  require tickets.size + lookahead <= ids.size, tickets.size <= offers.size
  proved require every id in ids[..tickets.size] {
    id < hops.size and hops[id].to.wide() < earliest.size
  }

  spec boarded = (old ids)[..tickets.size]
  claim result.0 <= tickets.size and result.1 <= tickets.size
  claim are_moved(
    hops,
    first_slots,
    first_caught,
    boarded,
    old tickets,
    ids[..result.0],
    tickets[..result.0],
  )
  claim are_offered(hops, earliest, boarded, old tickets, offers[..result.1])

  // Each hop is fetched well before it's needed. Past the last rider the ids are left over, but any
  // id is safe to prefetch.
  for at in 0..min(lookahead, tickets.size) { hops.prefetch(ids[at]) }

  var staying = 0, offered = 0
  for at in 0..tickets.size {
    hops.prefetch(ids[at + lookahead])
    hop = hops[ids[at]]
    ticket = tickets[at]
    offers[offered] = Offer { ticket, station: hop.to, arrival: hop.arrival }
    offered += Int(hop.arrival < earliest[hop.to.wide()])

    // This can only wrap at the end of the line, where it isn't kept.
    ids[staying] = first_slots[hop.to.wide()] +% hop.onward.wide()
    tickets[staying] = ticket
    staying += Int(hop.onward < first_caught[hop.to.wide()])
  }

  (staying, offered)
}

fn keep_best<N: Width>(offers: [Offer<N>], edit best: [u64], edit improved: [u8]) {
  require best.size == improved.size
  proved require are_flagged(best, improved),
    every offer in offers {
      offer.arrival != N.no_slot and offer.station.wide() < best.size
    }

  claim are_flagged(best, improved) and are_kept(old best, offers, best)

  for offer in offers {
    station = offer.station.wide()
    best[station] = min(best[station], pack(offer))
    improved[station] = 255
  }
}

inline fn pack<N: Width>(offer: Offer<N>) -> u64 {
  claim arrival_of(result) == offer.arrival.wide() and ticket_of(result) == offer.ticket

  (u64(offer.arrival.wide()) << 32) | u64(offer.ticket)
}

// Makes a journey of each station's best offer, and clears the offers.
simd fn collect<N: Width>(
  network: Network<N>,
  boardings: Boardings<N>,
  edit best: [u64],
  edit improved: [u8],
  edit found: List<Found<N>>,
) {
  require best.size == improved.size
  proved require best.size % 64 == 0, are_flagged(best, improved), found.is_empty()
  proved require boardings.after.size == boardings.slots.size,
    every station, offer in best {
      offer == no_offer
        or (station < network.station_count()
          and arrival_of(offer) < N.no_slot.wide()
          and ticket_of(offer) < boardings.after.size)
    }

  claim are_clear(best, improved) and are_collected(old best, boardings, found)

  for first in 0..improved.size by 64 {
    invariant every station in 0..best.size {
      if station < first {
        best[station] == no_offer and improved[station] == 0
      } else {
        best[station] == (old best)[station] and improved[station] == (old improved)[station]
      }
    }

    edit flags = improved[first..first + 64]
    var left = masks.bitmask_x64(k => flags[k] >= 128)

    if left == 0 { continue }
    flags.fill(0)
    spec var next = first
    while left != 0 {
      invariant first <= next <= first + 64
        and are_collected_up_to(old best, boardings, found, next)
      invariant every k in 0..64 {
        has_bit(left, k) == (first + k >= next and (old best)[first + k] != no_offer)
      }

      invariant every other in 0..best.size {
        best[other] == if other < next { no_offer } else { (old best)[other] }
      }

      decreases left

      station = first + masks.first_set_bit(left)

      offer = replace(edit best[station], no_offer)
      network.hops.prefetch(network.first_slots[station] + Int(offer >> 32))
      found.push(Found {
        station: narrow<N>(station),
        arrival: narrow<N>(Int(offer >> 32)),
        boarding: boardings.get(u32.wrap(offer)),
      })

      left = masks.clear_first_set_bit(left)
      spec next = station + 1
    }
  }
}
