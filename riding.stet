// Rides a round's trains, and keeps the best arrival at each station.
//
// Rides are short and their lengths can't be predicted. So all of the trains move on together, a
// hop at a time, in loops that don't branch and whose cache misses overlap.
import masks
import ./boarding { Boardings, spare }
import ./known { Known }
import ./network { Hop, Network, SlotId }
import ./rounds { Found }
import ./width { Width }

// An arrival that beats those of all the earlier rounds. A ticket is a position among the
// Boardings.
data Offer<N: Width> { ticket: u32, station: N, arrival: N }

const no_offer = u64.max_value()

// Working space, which a window reuses for each of its rounds.
pub type Riders<N: Width> {
  tickets: List<u32> = [],
  offers: List<Offer<N>> = [],
  // For each station, its best offer: the arrival in the high half, and the ticket in the low half.
  best: List<u64>,
  // For each station, 255 if it has an offer. A byte is quicker to set than a bit.
  improved: List<u8>,
  found: List<Found<N>> = [],
}

pub fn Riders.new(station_count: Size) -> Riders<N> {
  size = station_count.round_up(64)
  Riders { best: List.filled(size, no_offer), improved: List.filled(size, u8(0)) }
}

// Rides each train as far as the next stop where it could be boarded. From there it either has been
// ridden, is about to be, or isn't worth riding. So a train is boarded as late as it can be, and
// nobody is sent past a junction only to come back through it.
//
// Returns the arrivals that beat the known ones, in order of their stations, and leaves no
// boardings.
pub fn Riders.ride(
  edit self,
  network: Network<N>,
  known: Known<N>,
  edit boardings: Boardings<N>,
) -> List<Found<N>> {
  var aboard = boardings.count
  @tickets.grow_to(aboard, 0)
  @offers.grow_to(aboard, Offer { ticket: 0, station: N.narrow(0), arrival: N.narrow(0) })
  number_in_order(edit @tickets[..aboard])
  while aboard > 0 {
    (staying, offered) = advance(
      network.hops,
      network.first_slots,
      known.earliest(),
      known.first_caught(),
      edit boardings.ids,
      edit @tickets[..aboard],
      edit @offers,
    )

    keep_best(@offers[..offered], edit @best, edit @improved)
    aboard = staying
  }

  @found.clear()
  collect(network, boardings, edit @best, edit @improved, edit @found)
  boardings.count = 0
  @found
}

simd fn number_in_order(edit tickets: [u32]) {
  require tickets.size <= u32.max_value()

  for at in 0..tickets.size { tickets[at] = u32(at) }
}

// Takes each rider one hop from their slot. Those who stay aboard move to the front of the lists.
// Returns how many do, and how many offers were made.
fn advance<N: Width>(
  hops: [Hop<N>],
  first_slots: [SlotId],
  earliest: [N],
  first_caught: [N],
  edit ids: [SlotId],
  edit tickets: [u32],
  edit offers: [Offer<N>],
) -> (Size, Size) {
  require earliest.size == first_caught.size, earliest.size < first_slots.size
  require tickets.size + spare <= ids.size, tickets.size <= offers.size

  for at in 0..min(spare, tickets.size) { hops.prefetch(ids[at]) }

  var staying = 0, offered = 0
  for at in 0..tickets.size {
    hops.prefetch(ids[at + spare])
    hop = hops[ids[at]]
    ticket = tickets[at]
    offers[offered] = Offer { ticket, station: hop.to, arrival: hop.arrival }
    offered += Int(hop.arrival < earliest[hop.to.wide()])

    // This can only wrap at the end of the line, where it isn't kept.
    ids[staying] = first_slots[hop.to.wide()] +% hop.onward.wide()
    tickets[staying] = ticket
    staying += Int(hop.onward < first_caught[hop.to.wide()])
  }

  (staying, offered)
}

fn keep_best<N: Width>(offers: [Offer<N>], edit best: [u64], edit improved: [u8]) {
  require best.size == improved.size

  for offer in offers {
    station = offer.station.wide()
    best[station] = min(best[station], (u64(offer.arrival.wide()) << 32) | u64(offer.ticket))
    improved[station] = 255
  }
}

// Makes a journey of each station's best offer, and clears the offers.
simd fn collect<N: Width>(
  network: Network<N>,
  boardings: Boardings<N>,
  edit best: [u64],
  edit improved: [u8],
  edit found: List<Found<N>>,
) {
  require best.size == improved.size

  for first in 0..improved.size by 64 {
    edit flags = improved[first..first + 64]
    var left = masks.bitmask_x64(k => flags[k] >= 128)
    if left == 0 { continue }
    flags.fill(0)
    while left != 0 {
      station = first + masks.first_set_bit(left)
      offer = replace(edit best[station], no_offer)
      network.hops.prefetch(network.first_slots[station] + Int(offer >> 32))
      found.push(Found {
        station: N.narrow(station),
        arrival: N.narrow(Int(offer >> 32)),
        boarding: boardings.get(u32.wrap(offer)),
      })

      left = masks.clear_first_set_bit(left)
    }
  }
}
