// What the proofs say of one round's journeys and its cuts.
part of rounds

pub spec fn is_in_order<N: Width>(found: [Found<N>]) -> Bool {
  every j in 0..found.size {
    every i in 0..j { found[i].station < found[j].station }
  }
}

pub proof fn one_for_each_station<N: Width>(found: [Found<N>]) {
  require is_in_order(found)
  claim found.size == 0 or found.size <= found[found.size - 1].station.wide() + 1

  if found.size > 1 { one_for_each_station(found[..found.size - 1]) }
}

// Each journey arrives before the slot that the row has for its station.
pub spec fn beats<N: Width>(found: [Found<N>], row: [N]) -> Bool {
  every one in found {
    one.station.wide() < row.size and one.arrival < row[one.station.wide()]
  }
}

// The new row has these journeys' arrivals, and is otherwise the old one.
pub spec fn is_updated<N: Width>(before: [N], found: [Found<N>], after: [N]) -> Bool {
  after.size == before.size
    and (every one in found {
      one.station.wide() < after.size and after[one.station.wide()] == one.arrival
    })
    and every station, slot in after {
      slot == before[station] or any one in found { one.station.wide() == station }
    }
}

pub spec fn are_cuts_of<N: Width>(cuts: Cuts<N>, found: [Found<N>], station_count: Size) -> Bool {
  size = block_size(station_count)
  every block in 0..station_count.ceil_div(size) + 1 {
    block <= most_blocks and is_cut(found, cuts[block].wide(), block * size)
  }
}

// The journeys before the cut are those to the stations before this one.
pub spec fn is_cut<N: Width>(found: [Found<N>], cut: Int, station: Int) -> Bool {
  cut <= found.size and every at, one in found { (at < cut) == (one.station.wide() < station) }
}
