// Lists the trains that a round's arrivals newly catch, for the next round to ride.
part proofs/boarding

import ./connections { Connections, connection_bits, far_connections }
import ./network { Network, SlotId }
import ./rounds { Boarding, Found }
import ./width { Width, narrow }

// The first `count` items of each list describe the trains, in the order that breaks ties. The rest
// are room to write a whole vector of connections at the end, and to read `lookahead` past it.
pub data Boardings<N: Width> {
  count: Size = 0,
  ids: List<SlotId> = [],
  after: List<N> = [],
  slots: List<N> = [],
}

pub spec fn Boardings.has_room(self) -> Bool {
  @after.size == @ids.size
    and @slots.size == @ids.size
    and (@count == 0 or @count + lookahead <= @ids.size)
}

// Each train can be caught from the end of the journey that it's after.
pub spec fn Boardings.follow(self, network: Network<N>, found: [Found<N>]) -> Bool {
  @has_room() and follow(network, found, @ids, @after, @slots, @count)
}

pub spec fn Boardings.has(self, id: Int) -> Bool { has(@ids, @count, id) }

// It has each train that connects with this arrival, up to the slot that the arrival beat.
pub spec fn Boardings.has_connections(
  self,
  network: Network<N>,
  found: Found<N>,
  beaten: N,
) -> Bool {
  has_connections(network, found, beaten, @ids, @count)
}

// How many trains ahead riding.advance prefetches. Once a train has been added, the lists always
// have this many items after the last, so it can read that far without testing for the end.
pub const lookahead = 64

pub inline fn Boardings.get(self, ticket: Size) -> Boarding<N> {
  require ticket < @after.size, ticket < @slots.size

  Boarding { after: @after[ticket], slot: @slots[ticket] }
}

pub inline fn Boardings.add(edit self, id: SlotId, boarding: Boarding<N>) {
  proved require @has_room()
  claim @has_room() and @count == old @count + 1 and @starts_with(old self)
  claim @ids[old @count] == id and @get(old @count) == boarding

  @make_room()
  (@ids[@count], @after[@count], @slots[@count]) = (id, boarding.after, boarding.slot)
  @count += 1
}

fn Boardings.make_room(edit self) {
  proved require @has_room()
  claim @has_room() and @count == old @count and @starts_with(old self)
  claim @count + connection_bits + lookahead <= @ids.size

  needed = @count + connection_bits + lookahead
  if needed <= @ids.size { return }
  @ids.grow_to(2 * needed, 0)
  @after.grow_to(2 * needed, narrow<N>(0))
  @slots.grow_to(2 * needed, narrow<N>(0))
}

// Adds the worthwhile trains that each arrival catches, and the earliest before it didn't.
pub fn Boardings.add_connections(edit self, network: Network<N>, found: [Found<N>], earliest: [N]) {
  proved require @has_room(), @count == 0, are_new(network, found, earliest)
  claim terminates
  claim @follow(network, found) and (@count == 0 or found.size > 0)
  claim every one in found { @has_connections(network, one, earliest[one.station.wide()]) }

  var done = 0
  while done < found.size {
    invariant @follow(network, found)
    invariant every one in found[..done] {
      @has_connections(network, one, earliest[one.station.wide()])
    }

    decreases found.size - done

    @make_room()
    (done, @count) =
      add_near(network, earliest, found, done, edit @ids, edit @after, edit @slots, @count)
    if done == found.size { break }
    @add_any(network, found, done, earliest[found[done].station.wide()])
    done += 1
  }
}

// Does the same for any one arrival, by looking through all the slots that it newly catches.
simd fn Boardings.add_any(edit self, network: Network<N>, all: [Found<N>], after: Size, beaten: N) {
  require after < all.size, after < N.no_slot.wide()
  proved require @follow(network, all),
    network.has_slot(all[after].station, all[after].arrival),
    all[after].arrival < beaten
  claim @follow(network, all) and @starts_with(old self)
  claim @has_connections(network, all[after], beaten)

  found = all[after]
  first = network.first_slots[found.station.wide()]
  end = network.first_slots[found.station.wide() + 1]
  waiting_from = network.waiting_from[first..end].first_items(beaten.wide())
  var slot = Int(found.arrival.wide())
  while waiting_from[slot..].find_where(start => start <= found.arrival) is some(skipped) {
    invariant found.arrival.wide() <= slot <= waiting_from.size
    invariant every passed in found.arrival.wide()..slot {
      waiting_from[passed] > found.arrival or @has(first + passed)
    }

    decreases waiting_from.size - slot

    slot += skipped
    @add(first + u32(slot), Boarding { after: narrow<N>(after), slot: narrow<N>(slot) })
    slot += 1
  }
}

// The positions of the bits that are set in each low byte of a u16, and then in each high byte.
// The build checks every row.
type BitTable { rows: List<[u8; 8]> } where is_bit_table(rows)

const set_bits = BitTable { rows: List.filled_by(512, byte => bit_positions(byte)) }

fn bit_positions(byte: Size) -> [u8; 8] {
  require byte < 512

  var positions = [u8(0); 8], count = 0
  for bit in 0..8 {
    positions[count] = u8(byte / 256 * 8 + bit)
    count += (byte >> bit) % 2
  }

  positions
}

// Does the usual case, with no branch that's hard to predict. It stops at an arrival with far
// connections, or if it's out of room. Returns where it stopped, and the new count.
simd fn add_near<N: Width>(
  network: Network<N>,
  earliest: [N],
  found: [Found<N>],
  start: Size,
  edit ids: [SlotId],
  edit after: [N],
  edit slots: [N],
  listed: Size,
) -> (Size, Size) {
  require earliest.size < network.first_slots.size, after.size == ids.size, slots.size == ids.size
  require start <= found.size
  proved require listed + lookahead <= ids.size, are_new(network, found, earliest)
  proved require follow(network, found, ids, after, slots, listed)
  claim start <= result.0 <= found.size
  claim listed <= result.1 <= ids.size - lookahead
  claim follow(network, found, ids, after, slots, result.1)
  claim every ticket in 0..listed { ids[ticket] == (old ids)[ticket] }
  claim every at in start..result.0 {
    has_connections(network, found[at], earliest[found[at].station.wide()], ids, result.1)
  }

  (hops, first_slots) = (network.hops[..], network.first_slots[..])
  var count: Size = listed
  for at in start..found.size {
    (station, arrival) = (found[at].station.wide(), found[at].arrival.wide())
    newly_caught = min(earliest[station].wide() - arrival, connection_bits)
    id = first_slots[station] + arrival
    caught = first_bits(hops[id].connections, newly_caught)
    if caught >= far_connections or count + connection_bits + lookahead > ids.size {
      return (at, count)
    }

    prove every offset in 0..connection_bits {
      not has_bit(caught, offset) or arrival + offset < network.slots_at(station)
    } by {
      network.trains_have_slots(station, arrival + offset)
    }

    count = add_each(caught, id, arrival, narrow<N>(at), edit ids, edit after, edit slots, count)
  }

  (found.size, count)
}

inline fn first_bits(connections: Connections, count: u32) -> u32 {
  require count <= connection_bits
  claim result <= u16.max_value()
    and (result >= far_connections) == has_bit(result, connection_bits - 1)
  claim every bit in 0..16 {
    has_bit(result, bit) == (bit < count and has_bit(connections, bit))
  }

  u32(connections) & ((u32(1) << count) - 1)
}

// Adds a train for each bit that's set, and returns the new count.
inline fn add_each<N: Width>(
  caught: u32,
  id: SlotId,
  arrival: u32,
  feeder: N,
  edit ids: [SlotId],
  edit after: [N],
  edit slots: [N],
  count: Size,
) -> Size {
  require caught <= u16.max_value(), count + connection_bits <= ids.size
  require after.size == ids.size, slots.size == ids.size
  claim count <= result <= count + connection_bits
  claim every ticket in 0..count {
    ids[ticket] == (old ids)[ticket]
      and after[ticket] == (old after)[ticket]
      and slots[ticket] == (old slots)[ticket]
  }

  claim every ticket in count..result {
    after[ticket] == feeder and any offset in 0..connection_bits {
      has_bit(caught, offset)
        and ids[ticket] == id +% u32(offset)
        and slots[ticket] == N.low_bits(arrival +% u32(offset))
    }
  }

  claim every offset in 0..connection_bits {
    not has_bit(caught, offset) or has(ids, result, id +% u32(offset))
  }

  // Only the lanes past the count can wrap, and they're never used.
  positions = set_bits.rows[..512]
  low = positions[caught % 256]
  high = positions[256 + caught / 256]
  middle = count + u8.wrap(caught).count_ones()
  for k in 0..8 { ids[count + k] = id +% u32(low[k]) }
  for k in 0..8 { ids[middle + k] = id +% u32(high[k]) }
  for k in 0..8 { slots[count + k] = N.low_bits(arrival +% u32(low[k])) }
  for k in 0..8 { slots[middle + k] = N.low_bits(arrival +% u32(high[k])) }
  for k in 0..connection_bits { after[count + k] = feeder }
  proof halves_list_bits(positions, caught)
  prove every k in 0..caught.count_ones() {
    ids[count + k] == id +% u32(nth_bit(positions, caught, k))
      and slots[count + k] == N.low_bits(arrival +% u32(nth_bit(positions, caught, k)))
  }

  count + caught.count_ones()
}
