// What a search finds: the journeys of each round, each of which extends one from the round before.
part proofs/rounds

import ./width { Width, narrow }

// A Time in 32 bits.
pub type ShortTime = i32 where 0 <= it <= 1_000_000_000

// A journey's last train. It leaves in this slot, from the end of the journey at position `after`
// in the previous round. In a first round it leaves from the origin, and `after` means nothing.
pub data Boarding<N: Width> { after: N, slot: N }

pub data Found<N: Width> { station: N, arrival: N, boarding: Boarding<N> }

// The journeys with one departure time and one number of changes, in order of their stations.
pub data Round<N: Width> { departs: ShortTime, changes: u32, found: List<Found<N>> }

// Stitching gives each thread a block of stations at a time, whose journeys then fit in its cache.
const most_blocks = 32

pub fn block_size(station_count: Size) -> Size { max(256, station_count.ceil_div(most_blocks)) }

// Where each block begins among a round's journeys, and then where the last one ends.
pub type Cuts<N: Width> = [N; most_blocks + 1]

pub fn cuts_of<N: Width>(found: [Found<N>], station_count: Size) -> Cuts<N> {
  proved require is_in_order(found), found.size <= N.no_slot.wide()
  claim are_cuts_of(result, found, station_count)

  size = block_size(station_count)
  var cuts = [narrow<N>(0); most_blocks + 1]
  for block in 1..=station_count.ceil_div(size) {
    invariant every done in 0..block { is_cut(found, cuts[done].wide(), done * size) }

    cuts[block] = narrow<N>(found.partition_point(one => one.station.wide() < block * size))
  }

  cuts
}
