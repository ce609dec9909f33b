// Joins the windows' journeys into one list for each destination.
part proofs/joining, proofs/listing

import parallel
import ./groups
import ./known { Known }
import ./network { Network }
import ./proofs/findings
import ./proofs/reach { Reach }
import ./proofs/rides
import ./rounds { Boarding, Cuts, Found, Round, ShortTime, block_size }
import ./rules { Outcome, are_all_worthwhile, is_as_good }
import ./search { Window }
import ./width { Width, narrow }

// A listed journey. Its round has its departure and its number of changes.
pub data Label<N: Width> { arrives: ShortTime, round: u32, boarding: Boarding<N> }

// The journeys to the block's nth station are labels[starts[n]..starts[n + 1]].
type Block<N: Width> { starts: List<Int>, labels: List<Label<N>> }

pub type Listing<N: Width> {
  pub readonly network: read Network<N>,
  pub readonly origin: u32,
  pub readonly rounds: List<Round<N>>,
  blocks: List<Block<N>>,
  block_size: Size,
}
  claim @rounds.size <= u32.max_value() and @block_size > 0 and @origin < @network.station_count()
  claim is_day(@network, @origin, @rounds)
  claim are_blocks_of(@network, @rounds, @blocks, @block_size)

// Returns a station's journeys, by departure and then by arrival. The origin has none.
pub fn Listing.labels(self, station: Size) -> [Label<N>] {
  proved require station < @network.station_count()
  claim result == @labels_to(station)

  if station == @origin { return [] }
  block = @blocks[station / @block_size]
  block.labels[block.starts[station % @block_size]..block.starts[station % @block_size + 1]]
}

// Takes what each window found, latest window first, and lists what no later window beats.
pub fn stitch<N: Width>(
  network: Network<N>,
  origin: u32,
  take windows: List<Window<N>>,
) -> Listing<N> {
  from network
  proved require origin < network.station_count(), are_searches(network, origin, windows)
  claim identical(result.network, network) and result.origin == origin

  // A journey is only dropped for one that's kept.
  claim every window in windows {
    every round in window.rounds {
      every one in round.found {
        one.station.wide() == origin
          or result.matches(one.station.wide(), outcome_of(network, round, one))
      }
    }
  }

  // Nothing is made up.
  claim every station in 0..network.station_count() {
    every kept in result.outcomes_to(station) { was_found(network, windows, station, kept) }
  }

  // No journey that's kept is as good as another, so none is there twice either. Every Listing
  // has this by its type's claims, which have to be proved here.
  claim every station in 0..network.station_count() {
    are_all_worthwhile(result.outcomes_to(station))
  }

  // So the whole day matches every journey that any window was to match.
  claim every window in windows {
    every time in window.times { findings.is_complete(network, origin, result.rounds, time) }
  }

  spec searched = windows
  cuts = windows.flat_map(window => window.cuts)
  rounds = join_rounds(windows, proof_only(network), proof_only(origin))
  if rounds.size > u32.max_value() { panic("a poster has room for four billion rounds") }
  proof joined_is_day(network, origin, searched, rounds)
  blocks = list_all_blocks(network, rounds, cuts)
  listing = Listing {
    network,
    origin,
    rounds,
    blocks,
    block_size: block_size(network.station_count()),
  }

  proof listing.keeps_the_best(searched)
  listing
}

// Returns the whole day's rounds, with the beaten journeys marked.
fn join_rounds<N: Width>(
  take windows: List<Window<N>>,
  network: ProofOnly<Network<N>>,
  origin: ProofOnly<u32>,
) -> List<Round<N>> {
  proved require are_searches(network, origin, windows)
  claim is_joined(network, origin, windows, result)

  spec searched = windows
  var by_window = List<List<Round<N>>>(), known = List<Known<N>>()
  for done, window in take windows {
    invariant by_window.size == done and known.size == done

    by_window.push(take window.rounds)
    known.push(take window.known)
  }

  prove every window in searched {
    window.known.reach.station_count == network.station_count()
      and are_at_stations(network, window.rounds)
  } by {
    window_has_journeys(network, origin, window)
  }

  edit earlier = by_window.last_items(max(by_window.size - 1, 0))
  parallel.each_index(earlier.size, at => {
    invariant every later in at..earlier.size {
      earlier[later] == searched[later + 1].rounds
        and known[later].reach == searched[later].known.reach
    }

    invariant every done in 0..at {
      is_marked(searched[done + 1].rounds, searched[done].known.reach, earlier[done])
    }

    mark_beaten(edit earlier[at], edit known[at])
  })

  var rounds = List<Round<N>>()
  for at, own in take by_window {
    // The rounds so far are the best of the windows so far.
    invariant is_joined(network, origin, searched[..at], rounds)

    proof window_joins(network, origin, searched, at, rounds, own)
    rounds.append(own)
  }

  rounds
}

// Takes away the arrival of each journey in a window that the next later one beats.
//
// A window's latest departure may wait for any later train. So the later window's arrivals stand
// for the whole rest of the day, and in this window, earlier departures have already had to beat
// them. The lemma marking_is_enough proves that.
fn mark_beaten<N: Width>(edit rounds: [Round<N>], edit later: Known<N>) {
  proved require every round in rounds {
    every one in round.found { one.station.wide() < later.reach.station_count }
  }

  claim terminates
  claim is_marked(old rounds, old later.reach, rounds)

  spec reach = later.reach
  for changes in 0..rounds.size {
    invariant every at in changes..rounds.size { rounds[at] == (old rounds)[at] }
    invariant every at in 0..changes {
      (old rounds)[at].changes == at and is_round_marked((old rounds)[at], true, reach, rounds[at])
    }

    edit round = rounds[changes]
    if round.changes != changes {
      proof openings_come_first(old rounds)
      break
    }

    later.begin_round(changes)
    to_beat = later.earliest()
    for edit found in round.found {
      found.arrival = if found.arrival < to_beat[found.station.wide()] {
        found.arrival
      } else {
        N.no_slot
      }
    }
  }
}

// A cache line of 64 bytes holds this many arrival times, or this many of a round's journeys at 16
// bits. At 32 bits it holds half as many journeys, and only every other line is prefetched.
const times_per_line = 16
const journeys_per_line = 8

// A piece is prefetched this many rounds before it's read, which gives it time to arrive.
const pieces_ahead = 8

// Lists the journeys to every station, sharing the blocks of stations among threads.
fn list_all_blocks<N: Width>(
  network: Network<N>,
  rounds: [Round<N>],
  cuts: [Cuts<N>],
) -> List<Block<N>> {
  proved require search.are_cut(rounds, cuts, network.station_count()),
    are_at_stations(network, rounds),
    rounds.size <= u32.max_value()
  claim are_blocks_of(network, rounds, result, block_size(network.station_count()))

  size = block_size(network.station_count())
  blocks = parallel.filled_by(
    network.station_count().ceil_div(size),
    block => cut_and_list_block(network, rounds, cuts, block),
  )
  blocks
}

// Cuts one block's piece out of each round, and lists the journeys in those pieces.
fn cut_and_list_block<N: Width>(
  network: Network<N>,
  rounds: [Round<N>],
  cuts: [Cuts<N>],
  block: Size,
) -> Block<N> {
  spec count = network.station_count()
  proved require search.are_cut(rounds, cuts, count),
    are_at_stations(network, rounds),
    block < count.ceil_div(block_size(count)),
    rounds.size <= u32.max_value()
  claim is_block_of(network, rounds, result, block * block_size(count), block_size(count))

  size = block_size(network.station_count())
  proof pieces_are_cut(rounds, cuts, network.station_count(), block)
  pieces = List.filled_by(rounds.size, at => {
    rounds[at].found[cuts[at][block].wide()..cuts[at][block + 1].wide()]
  })

  first = block * size
  stations = min(size, network.station_count() - first)
  prove every station in first..first + stations {
    labels_in(network, pieces, station) == labels_of(network, rounds, station)
  } by {
    pieces_have_labels(network, rounds, pieces, station)
  }

  list_pieces(network, pieces, first, stations)
}

// Sorts journeys into a list for each of `count` stations from `first` on. A piece is one round's
// journeys to those stations.
fn list_pieces<N: Width>(
  network: Network<N>,
  pieces: [[Found<N>]],
  first: Size,
  count: Size,
) -> Block<N> {
  proved require first + count <= network.station_count(),
    are_within(pieces, first, count),
    can_count(network, pieces, first, count)
  proved require every piece in pieces {
    every one in piece {
      one.arrival == N.no_slot or network.has_slot(one.station, one.arrival)
    }
  }

  claim result.starts.size == count + 1 and groups.are_bounds(result.starts, result.labels.size)
  claim every at in 0..count {
    result.labels[result.starts[at]..result.starts[at + 1]]
      == labels_in(network, pieces, first + at)
  }

  first_slots = network.first_slots[first..=first + count]
  times = network.arrival_times[..]

  // These stations' times are about to be read in no order, so fetch them all first.
  for id in Int(first_slots[0])..Int(first_slots[count]) by times_per_line { times.prefetch(id) }

  // Each number is where a list ends. The rounds are latest first, so they fill it from the back.
  var starts = ends_of_lists(pieces, first, count, proof_only(network))
  spec ends = starts
  nowhere = Boarding { after: narrow<N>(0), slot: narrow<N>(0) }
  var labels = List.filled(starts[count], Label { arrives: 0, round: 0, boarding: nowhere })
  for number, piece in pieces {
    invariant starts.size == count + 1
      and starts[count] == labels.size
      and labels.size == ends[count]
    invariant every at in 0..count {
      ends_with(labels, starts[at], ends[at], labels_in(network, pieces[..number], first + at))
    }

    round = u32(number)
    for done, found in piece {
      invariant every at in 0..count {
        ends_with(
          labels,
          starts[at],
          ends[at],
          labels_so_far(network, pieces, number, done, first + at),
        )
      }

      proof one_more_label(network, pieces, number, done, first, count)
      if found.arrival == N.no_slot { continue }
      station = found.station.wide() - first
      arrives = times[Int(first_slots[station]) + found.arrival.wide()]
      prove Label { arrives, round, boarding: found.boarding } == label_of(network, number, found)
      prove every at in 0..count {
        starts[at] >= if at == 0 { 0 } else { ends[at - 1] }
      } by {
        so_far_fits(network, pieces, number, done, first + at)
      }

      starts[station] -= 1

      labels[starts[station]] = Label { arrives, round, boarding: found.boarding }
    }
  }

  prove every at in 0..count + 1 {
    starts[at] == if at == 0 { 0 } else { ends[at - 1] }
  }

  Block { starts, labels }
}

// Returns where each station's journeys will end, and then their total.
inline fn ends_of_lists<N: Width>(
  pieces: [[Found<N>]],
  first: Size,
  count: Size,
  network: ProofOnly<Network<N>>,
) -> List<Int> {
  proved require are_within(pieces, first, count), can_count(network, pieces, first, count)
  claim result.size == count + 1 and result[count] == if count == 0 { 0 } else { result[count - 1] }
  claim every at in 0..count {
    result[at]
      == (if at == 0 { 0 } else { result[at - 1] }) + labels_in(network, pieces, first + at).size
  }

  claim every j in 0..count + 1 {
    result[j] >= 0 and every i in 0..j { result[i] <= result[j] }
  }

  var ends = List.filled(count + 1, 0)
  for round, piece in pieces {
    invariant ends[count] == 0 and every at in 0..count {
      ends[at] == labels_in(network, pieces[..round], first + at).size
    }

    // The pieces are short and far apart, so the processor can't guess where the next ones are. One
    // may start partway through a cache line, so it takes an extra step to be sure of its last.
    if pieces.get(round + pieces_ahead) is some(later) {
      for at in 0..later.size + journeys_per_line - 1 by journeys_per_line { later.prefetch(at) }
    }

    for done, found in piece {
      invariant ends[count] == 0 and every at in 0..count {
        ends[at] == labels_so_far(network, pieces, round, done, first + at).size
      }

      proof one_more_label(network, pieces, round, done, first, count)
      ends[found.station.wide() - first] += Int(found.arrival != N.no_slot)
    }
  }

  spec sizes = ends
  for at in 0..count {
    invariant ends[at] <= (at + 1) * u32.max_value()
    invariant ends[0] == sizes[0]
      and every later in at + 1..count + 1 { ends[later] == sizes[later] }
    invariant every done in 1..at + 1 { ends[done] == ends[done - 1] + sizes[done] }
    invariant every j in 0..at + 1 {
      ends[j] >= 0 and every i in 0..j { ends[i] <= ends[j] }
    }

    ends[at + 1] += ends[at]
  }

  ends
}

pub spec fn Listing.labels_to(self, station: Int) -> [Label<N>] {
  if station == @origin { [] } else { labels_of(@network, @rounds, station) }
}

pub spec fn Listing.outcome(self, label: Label<N>) -> Outcome {
  round = @rounds.get(label.round) else return Outcome { departs: 0, arrives: 0, changes: 0 }
  Outcome { departs: round.departs, arrives: label.arrives, changes: round.changes }
}

pub spec fn Listing.outcomes_to(self, station: Int) -> [Outcome] {
  @labels_to(station).map(label => @outcome(label))
}

pub spec fn Listing.matches(self, station: Int, outcome: Outcome) -> Bool {
  any kept in @outcomes_to(station) { is_as_good(kept, outcome) }
}

pub spec fn outcome_of<N: Width>(network: Network<N>, round: Round<N>, one: Found<N>) -> Outcome {
  Outcome {
    departs: round.departs,
    arrives: network.arrival_time(one.station, one.arrival),
    changes: round.changes,
  }
}

spec fn was_found<N: Width>(
  network: Network<N>,
  windows: [Window<N>],
  station: Int,
  outcome: Outcome,
) -> Bool {
  any window in windows {
    any round in window.rounds {
      any one in round.found {
        one.station.wide() == station and outcome_of(network, round, one) == outcome
      }
    }
  }
}
