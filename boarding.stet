// Lists the trains that a round's arrivals newly catch, for the next round to ride.
import ./connections { connection_bits, far_connections }
import ./network { Hop, Network, SlotId }
import ./rounds { Boarding, Found }
import ./width { Width }

// The first `count` items of each list describe the trains, in the order that breaks ties. The rest
// are spare, so that a whole vector can be written at the end.
pub data Boardings<N: Width> {
  count: Size = 0,
  ids: List<SlotId> = [],
  after: List<N> = [],
  slots: List<N> = [],
}

// There are always this many spare items after a train has been added.
pub const spare = 64

pub inline fn Boardings.get(self, ticket: Size) -> Boarding<N> {
  Boarding { after: @after[ticket], slot: @slots[ticket] }
}

pub inline fn Boardings.add(edit self, id: SlotId, boarding: Boarding<N>) {
  @make_room()
  (@ids[@count], @after[@count], @slots[@count]) = (id, boarding.after, boarding.slot)
  @count += 1
}

fn Boardings.make_room(edit self) {
  needed = @count + connection_bits + spare
  if needed <= @ids.size { return }
  @ids.grow_to(2 * needed, 0)
  @after.grow_to(2 * needed, N.narrow(0))
  @slots.grow_to(2 * needed, N.narrow(0))
}

// Adds the worthwhile trains that each arrival catches, and the earliest before it didn't.
pub fn Boardings.add_connections(edit self, network: Network<N>, found: [Found<N>], earliest: [N]) {
  var done = 0
  while done < found.size {
    @make_room()
    (done, @count) = add_near(
      network.hops,
      network.first_slots,
      earliest,
      found,
      done,
      edit @ids,
      edit @after,
      edit @slots,
      @count,
    )
    if done == found.size { break }
    @add_any(network, found[done], done, earliest[found[done].station.wide()])
    done += 1
  }
}

// Does the same for any one arrival, by looking through all the slots that it newly catches.
simd fn Boardings.add_any(edit self, network: Network<N>, found: Found<N>, after: Size, beaten: N) {
  first = network.first_slots[found.station.wide()]
  end = network.first_slots[found.station.wide() + 1]
  waiting_from = network.waiting_from[first..end].first_items(beaten.wide())
  var slot = Int(found.arrival.wide())
  while waiting_from[slot..].find_where(start => start <= found.arrival) is some(skipped) {
    slot += skipped
    @add(first + u32(slot), Boarding { after: N.narrow(after), slot: N.narrow(slot) })
    slot += 1
  }
}

// The positions of the bits that are set in each low byte of a u16, and then in each high byte.
const set_bits: List<[u8; 8]> = List.filled_by(512, byte => {
  var positions = [u8(0); 8], count = 0
  for bit in 0..8 {
    positions[count] = u8(byte / 256 * 8 + bit)
    count += (byte >> bit) % 2
  }

  positions
})

// Does the usual case, with no branch that's hard to predict. It stops at an arrival with far
// connections, or if it's out of room. Returns where it stopped, and the new count.
simd fn add_near<N: Width>(
  hops: [Hop<N>],
  first_slots: [SlotId],
  earliest: [N],
  found: [Found<N>],
  start: Size,
  edit ids: [SlotId],
  edit after: [N],
  edit slots: [N],
  listed: Size,
) -> (Size, Size) {
  require earliest.size < first_slots.size, after.size == ids.size, slots.size == ids.size

  var count: Size = listed
  positions = set_bits[..512]
  for at in start..found.size {
    (station, arrival) = (found[at].station.wide(), found[at].arrival.wide())
    newly_caught = min(earliest[station].wide() - arrival, connection_bits)
    id = first_slots[station] + arrival
    caught = u32(hops[id].connections) & ((u32(1) << newly_caught) - 1)
    if caught >= far_connections or count + connection_bits + spare > ids.size {
      return (at, count)
    }

    // Only the lanes past the count can wrap, and they're never used.
    low = positions[caught % 256]
    high = positions[256 + caught / 256]
    middle = count + u8.wrap(caught).count_ones()
    for k in 0..8 { ids[count + k] = id +% u32(low[k]) }
    for k in 0..8 { ids[middle + k] = id +% u32(high[k]) }
    for k in 0..8 { slots[count + k] = N.low_bits(arrival +% u32(low[k])) }
    for k in 0..8 { slots[middle + k] = N.low_bits(arrival +% u32(high[k])) }
    feeder = N.narrow(at)
    for k in 0..connection_bits { after[count + k] = feeder }
    count += caught.count_ones()
  }

  (found.size, count)
}
