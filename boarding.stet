// Lists the trains that a round's arrivals newly catch, for the next round to ride.
import ./connections { connection_bits, far_connections }
import ./network { Hop, Network, SlotId }
import ./rounds { Boarding, Found }
import ./slots { Slot }

// The first `count` items of each list describe the trains, in the order that breaks ties. The rest
// are spare, so that a whole vector can be written at the end.
pub data Boardings {
  count: Size = 0,
  ids: List<SlotId> = [],
  after: List<u32> = [],
  slots: List<Slot> = [],
}

// There are always this many spare items after a train has been added.
pub const spare = 32

pub inline fn Boardings.get(self, ticket: Size) -> Boarding {
  Boarding { after: @after[ticket], slot: @slots[ticket] }
}

pub fn Boardings.add(edit self, id: SlotId, boarding: Boarding) {
  @make_room()
  (@ids[@count], @after[@count], @slots[@count]) = (id, boarding.after, boarding.slot)
  @count += 1
}

fn Boardings.make_room(edit self) {
  needed = @count + connection_bits + spare
  if needed <= @ids.size { return }
  @ids.grow_to(2 * needed, 0)
  @after.grow_to(2 * needed, 0)
  @slots.grow_to(2 * needed, 0)
}

// Adds the worthwhile trains that each arrival catches, and the earliest before it didn't.
pub fn Boardings.add_connections(edit self, network: Network, found: [Found], earliest: [Slot]) {
  var done = 0
  while done < found.size {
    @make_room()
    (done, @count) = add_near(
      network.hops,
      network.first_slots,
      earliest,
      found,
      done,
      edit @ids,
      edit @after,
      edit @slots,
      @count,
    )
    Found { station, arrival, .. } = found.get(done) else break
    first = network.first_slots[station]
    waiting =
      network.waiting_from[first..network.first_slots[station + 1]].first_items(earliest[station])
    for slot in Int(arrival)..waiting.size {
      if waiting[slot] <= arrival {
        @add(first + u32(slot), Boarding { after: u32(done), slot: u32(slot) })
      }
    }

    done += 1
  }
}

// For each byte, the positions of the bits that are set in it.
const set_bits: List<[u8; 8]> = List.filled_by(256, byte => {
  var positions = [u8(0); 8], count = 0
  for bit in 0..8 {
    positions[count] = u8(bit)
    count += (byte >> bit) % 2
  }

  positions
})

// Does the usual case, with no branch that's hard to predict. It stops at an arrival with far
// connections, or if it's out of room. Returns where it stopped, and the new count.
simd fn add_near(
  hops: [Hop],
  first_slots: [SlotId],
  earliest: [Slot],
  found: [Found],
  start: Size,
  edit ids: [SlotId],
  edit after: [u32],
  edit slots: [Slot],
  listed: Size,
) -> (Size, Size) {
  require earliest.size < first_slots.size, after.size == ids.size, slots.size == ids.size

  var count: Size = listed
  positions = set_bits[..256]
  for at in start..found.size {
    Found { station, arrival, .. } = found[at]
    newly_caught = min(earliest[station] - arrival, connection_bits)
    id = first_slots[station] + arrival
    caught = u32(hops[id].connections) & ((u32(1) << newly_caught) - 1)
    if caught >= far_connections or count + connection_bits + spare > ids.size {
      return (at, count)
    }

    // Only the lanes past the count can wrap, and they're never used.
    low = positions[caught % 256]
    high = positions[caught / 256]
    middle = count + u8.wrap(caught).count_ones()
    for k in 0..8 { ids[count + k] = id +% u32(low[k]) }
    for k in 0..8 { ids[middle + k] = id +% 8 +% u32(high[k]) }
    for k in 0..8 { slots[count + k] = arrival +% u32(low[k]) }
    for k in 0..8 { slots[middle + k] = arrival +% 8 +% u32(high[k]) }
    feeder = u32(at)
    for k in 0..connection_bits { after[count + k] = feeder }
    count += caught.count_ones()
  }

  (found.size, count)
}
