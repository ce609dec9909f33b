// What a search finds: the journeys of each round, each of which extends one from the round before.
import ./width { Width, narrow }

// A Time in 32 bits.
pub type ShortTime = i32 where 0 <= it <= 1_000_000_000

// A journey's last train. It leaves in this slot, from the end of the journey at position `after`
// in the previous round. In a first round it leaves from the origin, and `after` means nothing.
pub data Boarding<N: Width> { after: N, slot: N }

pub data Found<N: Width> { station: N, arrival: N, boarding: Boarding<N> }

// The journeys with one departure time and one number of changes, in order of their stations.
pub data Round<N: Width> { departs: ShortTime, changes: u32, found: List<Found<N>> }

pub spec fn is_in_order<N: Width>(found: [Found<N>]) -> Bool {
  every j in 0..found.size {
    every i in 0..j { found[i].station < found[j].station }
  }
}

pub proof fn one_for_each_station<N: Width>(found: [Found<N>]) {
  require is_in_order(found)
  claim found.size == 0 or found.size <= found[found.size - 1].station.wide() + 1

  if found.size > 1 { one_for_each_station(found[..found.size - 1]) }
}

// Each journey arrives before the slot that the row has for its station.
pub spec fn beats<N: Width>(found: [Found<N>], row: [N]) -> Bool {
  every one in found {
    one.station.wide() < row.size and one.arrival < row[one.station.wide()]
  }
}

// The new row has these journeys' arrivals, and is otherwise the old one.
pub spec fn is_updated<N: Width>(before: [N], found: [Found<N>], after: [N]) -> Bool {
  after.size == before.size
    and (every one in found {
      one.station.wide() < after.size and after[one.station.wide()] == one.arrival
    })
    and every station, slot in after {
      slot == before[station] or any one in found { one.station.wide() == station }
    }
}

// Stitching gives each thread a block of stations at a time, whose journeys then fit in its cache.
const most_blocks = 32

pub fn block_size(station_count: Size) -> Size { max(256, station_count.ceil_div(most_blocks)) }

// Where each block begins among a round's journeys, and then where the last one ends.
pub type Cuts<N: Width> = [N; most_blocks + 1]

pub fn cuts_of<N: Width>(found: [Found<N>], station_count: Size) -> Cuts<N> {
  proved require is_in_order(found), found.size <= N.no_slot.wide()
  claim are_cuts_of(result, found, station_count)

  size = block_size(station_count)
  proof blocks_fit(station_count)
  var cuts = [narrow<N>(0); most_blocks + 1]
  for block in 1..=station_count.ceil_div(size) {
    invariant every done in 0..block { is_cut(found, cuts[done].wide(), done * size) }

    cuts[block] = narrow<N>(found.partition_point(one => one.station.wide() < block * size))
  }

  cuts
}

pub spec fn are_cuts_of<N: Width>(cuts: Cuts<N>, found: [Found<N>], station_count: Size) -> Bool {
  size = block_size(station_count)
  every block in 0..station_count.ceil_div(size) + 1 {
    block <= most_blocks and is_cut(found, cuts[block].wide(), block * size)
  }
}

// The journeys before the cut are those to the stations before this one.
pub spec fn is_cut<N: Width>(found: [Found<N>], cut: Int, station: Int) -> Bool {
  cut <= found.size and every at, one in found { (at < cut) == (one.station.wide() < station) }
}

proof fn blocks_fit(station_count: Size) {
  claim station_count.ceil_div(block_size(station_count)) <= most_blocks
}
