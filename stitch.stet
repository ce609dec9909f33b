// Joins the windows' journeys into one list for each destination.
import parallel
import ./known { Known }
import ./network { Network }
import ./rounds { Boarding, Cuts, Found, Round, ShortTime, block_size }
import ./search { Window }
import ./width { Width }

// A listed journey. Its round has its departure and its number of changes.
pub data Label<N: Width> { arrives: ShortTime, round: u32, boarding: Boarding<N> }

// The journeys to the block's nth station are labels[starts[n]..starts[n + 1]].
type Block<N: Width> { starts: List<Int>, labels: List<Label<N>> }

pub type Listing<N: Width> {
  pub readonly network: read Network<N>,
  pub readonly rounds: List<Round<N>>,
  blocks: List<Block<N>>,
  block_size: Size,
}

// Returns a station's journeys, by departure and then by arrival.
pub fn Listing.labels(self, station: Size) -> [Label<N>] {
  block = @blocks[station / @block_size]
  block.labels[block.starts[station % @block_size]..block.starts[station % @block_size + 1]]
}

// Takes what each window found, latest window first, and lists what no later window beats.
pub fn stitch<N: Width>(network: Network<N>, take windows: List<Window<N>>) -> Listing<N> {
  from network
  claim result.block_size > 0

  cuts = windows.flat_map(window => window.cuts)
  rounds = join_rounds(windows)
  size = block_size(network.station_count())
  blocks = parallel.filled_by(network.station_count().ceil_div(size), block => {
    pieces = List.filled_by(rounds.size, at => {
      rounds[at].found[cuts[at][block].wide()..cuts[at][block + 1].wide()]
    })

    list_block(network, pieces, block * size, min(size, network.station_count() - block * size))
  })

  Listing { network, rounds, blocks, block_size: size }
}

// Returns the whole day's rounds, with the beaten journeys marked.
fn join_rounds<N: Width>(take windows: List<Window<N>>) -> List<Round<N>> {
  var by_window = List<List<Round<N>>>(), known = List<Known<N>>()
  for window in take windows {
    by_window.push(take window.rounds)
    known.push(take window.known)
  }

  edit earlier = by_window.last_items(max(by_window.size - 1, 0))
  parallel.each_index(earlier.size, at => mark_beaten(edit earlier[at], edit known[at]))

  var rounds = List<Round<N>>()
  for own in take by_window { rounds.append(own) }
  rounds
}

// Takes away the arrival of each journey in a window that the next later one beats.
//
// A window's latest departure may wait for any later train. So the later window's arrivals stand
// for the whole rest of the day, and in this window, earlier departures have already had to beat
// them.
fn mark_beaten<N: Width>(edit rounds: [Round<N>], edit later: Known<N>) {
  for changes, edit round in rounds {
    if round.changes != changes { break }
    later.begin_round(changes)
    to_beat = later.earliest()
    for edit found in round.found {
      found.arrival = if found.arrival < to_beat[found.station.wide()] {
        found.arrival
      } else {
        N.no_slot
      }
    }
  }
}

// Lists the journeys to `count` stations from `first` on, given each round's journeys to them.
fn list_block<N: Width>(
  network: Network<N>,
  pieces: [[Found<N>]],
  first: Size,
  count: Size,
) -> Block<N> {
  first_slots = network.first_slots[first..=first + count]
  times = network.arrival_times[..]

  // The steps of these prefetches are a cache line of times, and one of journeys.
  for id in Int(first_slots[0])..Int(first_slots[count]) by 16 { times.prefetch(id) }

  var starts = List.filled(count + 1, 0)
  for round, piece in pieces {
    if pieces.get(round + 8) is some(later) {
      for at in 0..later.size + 7 by 8 { later.prefetch(at) }
    }

    for found in piece {
      starts[found.station.wide() - first] += Int(found.arrival != N.no_slot)
    }
  }

  for at in 0..count { starts[at + 1] += starts[at] }

  // Each number is now where a list ends. The rounds are latest first, so they fill it from the
  // back.
  nowhere = Boarding { after: N.narrow(0), slot: N.narrow(0) }
  var labels = List.filled(starts[count], Label { arrives: 0, round: 0, boarding: nowhere })
  for number, piece in pieces {
    round = u32(number)
    for found in piece {
      if found.arrival == N.no_slot { continue }
      station = found.station.wide() - first
      arrives = times[Int(first_slots[station]) + found.arrival.wide()]
      starts[station] -= 1
      labels[starts[station]] = Label { arrives, round, boarding: found.boarding }
    }
  }

  Block { starts, labels }
}
