// Joins the windows' journeys into one list for each destination.
import parallel
import ./known { Known }
import ./network { Network }
import ./rounds { Boarding, Found, Round, ShortTime }
import ./search { Window }
import ./width { Width }

// A listed journey. Its round has its departure and its number of changes.
pub data Label<N: Width> { arrives: ShortTime, round: u32, boarding: Boarding<N> }

// A thread lists this many destinations at a time, whose journeys then fit in its cache.
const block_size = 256

// The journeys to the block's nth station are labels[starts[n]..starts[n + 1]].
type Block<N: Width> { starts: List<Size>, labels: List<Label<N>> }

pub type Listing<N: Width> {
  pub readonly network: read Network<N>,
  pub readonly rounds: List<Round<N>>,
  blocks: List<Block<N>>,
}

// Returns a station's journeys, by departure and then by arrival.
pub fn Listing.labels(self, station: Size) -> [Label<N>] {
  block = @blocks[station / block_size]
  block.labels[block.starts[station % block_size]..block.starts[station % block_size + 1]]
}

// Takes what each window found, latest window first, and lists what no later window beats.
pub fn stitch<N: Width>(network: Network<N>, take windows: List<Window<N>>) -> Listing<N> {
  from network

  var by_window = List<List<Round<N>>>(), known = List<Known<N>>()
  for window in take windows {
    by_window.push(take window.rounds)
    known.push(take window.known)
  }

  edit earlier = by_window.last_items(max(by_window.size - 1, 0))
  parallel.each_index(earlier.size, at => mark_beaten(edit earlier[at], edit known[at]))

  var rounds = List<Round<N>>()
  for own in take by_window { rounds.append(own) }
  blocks = parallel.filled_by(network.station_count().ceil_div(block_size), block => {
    list_block(network, rounds, block * block_size)
  })

  Listing { network, rounds, blocks }
}

// Takes away the arrival of each journey in a window that the next later one beats.
//
// A window's latest departure may wait for any later train. So the later window's arrivals stand
// for the whole rest of the day, and in this window, earlier departures have already had to beat
// them.
fn mark_beaten<N: Width>(edit rounds: [Round<N>], edit later: Known<N>) {
  for changes, edit round in rounds {
    if round.changes != changes { break }
    later.begin_round(changes)
    to_beat = later.earliest()
    for edit found in round.found {
      found.arrival = if found.arrival < to_beat[found.station.wide()] {
        found.arrival
      } else {
        N.no_slot
      }
    }
  }
}

// Lists the journeys to the block of stations that begins with this one.
fn list_block<N: Width>(network: Network<N>, rounds: [Round<N>], first: Size) -> Block<N> {
  count = min(block_size, network.station_count() - first)
  pieces = rounds.map(round => within(round.found, first, first + count))
  var starts = List<Size>.filled(count + 1, 0)
  for piece in pieces {
    for found in piece {
      starts[found.station.wide() - first] += Int(found.arrival != N.no_slot)
    }
  }

  for at in 0..count { starts[at + 1] += starts[at] }

  // Each number is now where a list ends. The rounds are latest first, so they fill it from the
  // back.
  blank = Label {
    arrives: 0,
    round: 0,
    boarding: Boarding { after: N.narrow(0), slot: N.narrow(0) },
  }

  var labels = List.filled(starts[count], blank)
  for round, piece in pieces {
    for Found { station, arrival, boarding } in piece {
      if arrival == N.no_slot { continue }
      arrives = network.arrival_times[network.first_slots[station.wide()] + arrival.wide()]
      starts[station.wide() - first] -= 1
      labels[starts[station.wide() - first]] = Label { arrives, round: u32(round), boarding }
    }
  }

  Block { starts, labels }
}

fn within<N: Width>(found: [Found<N>], first: Size, end: Size) -> [Found<N>] {
  rest = found[found.partition_point(one => one.station.wide() < first)..]
  rest[..rest.first_items(block_size).partition_point(one => one.station.wide() < end)]
}
