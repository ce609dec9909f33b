// Why the blocks list exactly the journeys that are kept.
part of stitch

spec fn label_of<N: Width>(network: Network<N>, round: Int, one: Found<N>) -> Label<N> {
  Label {
    arrives: network.arrival_time(one.station, one.arrival),
    round: u32.wrap(round),
    boarding: one.boarding,
  }
}

spec fn is_kept_at<N: Width>(one: Found<N>, station: Int) -> Bool {
  one.station.wide() == station and one.arrival != N.no_slot
}

// The labels of a round's journeys to a station, last first.
spec fn round_labels<N: Width>(
  network: Network<N>,
  round: Int,
  found: [Found<N>],
  station: Int,
) -> [Label<N>] {
  last = found.last() else return []
  before = round_labels(network, round, found[..found.size - 1], station)
  if is_kept_at(last, station) { [label_of(network, round, last)] + before } else { before }
}

spec fn labels_in<N: Width>(network: Network<N>, pieces: [[Found<N>]], station: Int) -> [Label<N>] {
  last = pieces.last() else return []
  round_labels(network, pieces.size - 1, last, station)
    + labels_in(network, pieces[..pieces.size - 1], station)
}

spec fn labels_so_far<N: Width>(
  network: Network<N>,
  pieces: [[Found<N>]],
  round: Int,
  done: Int,
  station: Int,
) -> [Label<N>] {
  require 0 <= round < pieces.size, 0 <= done <= pieces[round].size

  round_labels(network, round, pieces[round][..done], station)
    + labels_in(network, pieces[..round], station)
}

// Each round's journey to a station, if it has one that's kept, with the last round's first.
spec fn labels_of<N: Width>(network: Network<N>, day: [Round<N>], station: Int) -> [Label<N>] {
  claim result.size <= day.size

  last = day.last() else return []
  before = labels_of(network, day[..day.size - 1], station)
  if last.found.first_where(one => is_kept_at(one, station)) is some(one) {
    [label_of(network, day.size - 1, one)] + before
  } else {
    before
  }
}

spec fn are_at_stations<N: Width>(network: Network<N>, day: [Round<N>]) -> Bool {
  every round in day {
    every one in round.found {
      one.station.wide() < network.station_count()
        and (one.arrival == N.no_slot or network.has_slot(one.station, one.arrival))
    }
  }
}

spec fn are_within<N: Width>(pieces: [[Found<N>]], first: Int, count: Int) -> Bool {
  every piece in pieces {
    every one in piece { first <= one.station.wide() < first + count }
  }
}

// The counts of a block's journeys can't overflow.
spec fn can_count<N: Width>(
  network: Network<N>,
  pieces: [[Found<N>]],
  first: Int,
  count: Int,
) -> Bool {
  pieces.size <= u32.max_value()
    and count <= 1 << 27
    and every at in 0..count { labels_in(network, pieces, first + at).size <= pieces.size }
}

spec fn ends_with<N: Width>(labels: [Label<N>], start: Int, end: Int, own: [Label<N>]) -> Bool {
  0 <= start
    and end <= labels.size
    and start + own.size == end
    and every at, label in own { labels[start + at] == label }
}

spec fn is_block_of<N: Width>(
  network: Network<N>,
  day: [Round<N>],
  block: Block<N>,
  first: Int,
  size: Int,
) -> Bool {
  count = min(size, network.station_count() - first)
  block.starts.size == count + 1
    and groups.are_bounds(block.starts, block.labels.size)
    and every at in 0..count {
      block.labels[block.starts[at]..block.starts[at + 1]] == labels_of(network, day, first + at)
    }
}

spec fn are_blocks_of<N: Width>(
  network: Network<N>,
  day: [Round<N>],
  blocks: [Block<N>],
  size: Size,
) -> Bool {
  opaque

  size > 0
    and blocks.size == network.station_count().ceil_div(size)
    and every at, block in blocks { is_block_of(network, day, block, at * size, size) }
}

proof fn fewer_journeys<N: Width>(
  network: Network<N>,
  round: Int,
  found: [Found<N>],
  done: Int,
  station: Int,
) {
  require 0 <= done <= found.size
  claim round_labels(network, round, found[..done], station).size
    <= round_labels(network, round, found, station).size

  if done < found.size {
    fewer_journeys(network, round, found[..found.size - 1], done, station)
  }
}

proof fn so_far_fits<N: Width>(
  network: Network<N>,
  pieces: [[Found<N>]],
  round: Int,
  done: Int,
  station: Int,
) {
  require 0 <= round < pieces.size, 0 <= done <= pieces[round].size
  claim labels_so_far(network, pieces, round, done, station).size
    <= labels_in(network, pieces, station).size

  fewer_journeys(network, round, pieces[round], done, station)
}

proof fn one_more_label<N: Width>(
  network: Network<N>,
  pieces: [[Found<N>]],
  round: Int,
  done: Int,
  first: Int,
  count: Int,
) {
  require 0 <= round < pieces.size, 0 <= done < pieces[round].size

  spec one = pieces[round][done]
  claim every at in 0..count {
    before = labels_so_far(network, pieces, round, done, first + at)
    labels_so_far(network, pieces, round, done + 1, first + at)
      == if is_kept_at(one, first + at) { [label_of(network, round, one)] + before } else { before }
  }

  claim labels_so_far(network, pieces, round, done + 1, one.station.wide()).size
    <= labels_in(network, pieces, one.station.wide()).size

  so_far_fits(network, pieces, round, done + 1, one.station.wide())
}

proof fn pieces_are_cut<N: Width>(
  day: [Round<N>],
  cuts: [Cuts<N>],
  station_count: Size,
  block: Size,
) {
  spec size = block_size(station_count)

  require search.are_cut(day, cuts, station_count), block < station_count.ceil_div(size)

  claim block * size < station_count
  claim every at, round in day {
    block + 1 < cuts[at].size
      and cuts[at][block] <= cuts[at][block + 1]
      and rounds.is_in_order(round.found)
      and rounds.is_cut(round.found, cuts[at][block].wide(), block * size)
      and rounds.is_cut(round.found, cuts[at][block + 1].wide(), block * size + size)
  }
}

proof fn round_has_one_label<N: Width>(
  network: Network<N>,
  round: Int,
  found: [Found<N>],
  station: Int,
) {
  require rounds.is_in_order(found)
  claim every one in found {
    not is_kept_at(one, station)
      or round_labels(network, round, found, station) == [label_of(network, round, one)]
  }

  claim (any one in found { is_kept_at(one, station) })
    or round_labels(network, round, found, station).is_empty()

  if found.size > 0 {
    round_has_one_label(network, round, found[..found.size - 1], station)
  }
}

proof fn pieces_have_labels<N: Width>(
  network: Network<N>,
  day: [Round<N>],
  pieces: [[Found<N>]],
  station: Int,
) {
  require pieces.size == day.size
  require every at, piece in pieces { is_piece_of(piece, day[at].found, station) }
  claim labels_in(network, pieces, station) == labels_of(network, day, station)

  if day.size > 0 {
    last = day.size - 1
    pieces_have_labels(network, day[..last], pieces[..last], station)
    round_has_one_label(network, last, pieces[last], station)
  }
}

spec fn is_piece_of<N: Width>(piece: [Found<N>], found: [Found<N>], station: Int) -> Bool {
  rounds.is_in_order(piece)
    and (every one in piece { found.has(one) })
    and every one in found { one.station.wide() != station or piece.has(one) }
}

// The journey that a label stands for.
pub spec fn found_for<N: Width>(day: [Round<N>], label: Label<N>, station: Int) -> Found<N>? {
  (try day.get(label.round)).found.first_where(one => is_kept_at(one, station))
}

proof fn labels_are_kept<N: Width>(network: Network<N>, day: [Round<N>], station: Int) {
  require day.size <= 1 << 32

  spec labels = labels_of(network, day, station)
  claim every label in labels {
    found_for(day, label, station) is some(one) and label == label_of(network, label.round, one)
  }

  claim every j in 0..labels.size {
    every i in 0..j { labels[i].round > labels[j].round }
  }

  claim every at, round in day {
    every one in round.found {
      not is_kept_at(one, station) or any label in labels { label.round == at }
    }
  }

  if day.size > 0 { labels_are_kept(network, day[..day.size - 1], station) }
}

// Each label stands for a real journey, which has its time.
pub proof fn Listing.knows_labels(self, station: Int) {
  claim findings.are_linked(@network, @origin, @rounds)
  claim every label in @labels_to(station) {
    found_for(@rounds, label, station) is some(one)
      and @rounds[label.round].found.has(one)
      and one.station.wide() == station
      and one.boarding == label.boarding
      and @network.has_arrival(one.station, one.arrival)
      and label.arrives == @network.arrival_time(one.station, one.arrival)
  } by {
    labels_are_kept(@network, @rounds, station)
    if found_for(@rounds, label, station) is some(one) {
      findings.linked_has_arrival(@network, @origin, @rounds, label.round, one)
    }
  }
}

// What the rounds match in slots, the labels match in times.
pub proof fn Listing.lists_match(self, departs: Int, changes: Int, station: N, arrival: N) {
  require findings.has_match(@rounds, departs, changes, station, arrival),
    @network.has_arrival(station, arrival)
  require station.wide() != @origin
  claim @matches(station.wide(), Outcome {
    departs,
    arrives: @network.arrival_time(station, arrival),
    changes,
  })

  at = @rounds.find_where(
    round => round.departs >= departs
      and round.changes <= changes
      and findings.has_arrival(round.found, station, arrival)
  ) else 0
  labels_are_kept(@network, @rounds, station.wide())
  @knows_labels(station.wide())
  prove rounds.is_in_order(@rounds[at].found)
  prove any label in @labels_to(station.wide()) { label.round == at }
  k = @labels_to(station.wide()).find_where(label => label.round == at) else 0
  if found_for(@rounds, @labels_to(station.wide())[k], station.wide()) is some(one) {
    prove one.arrival <= arrival
    @network.orders_arrivals(station, one.arrival, arrival)
    prove @outcomes_to(station.wide())[k] == outcome_of(@network, @rounds[at], one)
  }
}

pub proof fn Listing.has_only_worthwhile(self, station: Int) {
  claim are_all_worthwhile(@outcomes_to(station))

  labels = @labels_to(station)
  listed = @outcomes_to(station)
  labels_are_kept(@network, @rounds, station)
  @knows_labels(station)
  prove findings.are_in_order(@rounds) and findings.keep_improving(@origin, @rounds) by {
    unfold is_day(@network, @origin, @rounds)
  }

  prove every j in 0..labels.size {
    every i in 0..j {
      if listed[j].changes <= listed[i].changes { listed[i].arrives < listed[j].arrives }
    }
  } by {
    if found_for(@rounds, labels[i], station) is some(one)
        and found_for(@rounds, labels[j], station) is some(other) {
      prove findings.improves_on(
        @origin,
        @rounds[labels[i].round].found,
        @rounds[labels[j].round].found,
      )
      @network.orders_arrivals(one.station, other.arrival, one.arrival)
    }
  }
}

proof fn Listing.keeps_the_best(self, windows: [Window<N>]) {
  require are_searches(@network, @origin, windows), is_joined(@network, @origin, windows, @rounds)
  claim every window in windows {
    every round in window.rounds {
      every one in round.found {
        if one.station.wide() != @origin {
          @matches(one.station.wide(), outcome_of(@network, round, one))
        }
      }
    }
  } by {
    window_has_journeys(@network, @origin, window)
    @lists_match(round.departs, round.changes, one.station, one.arrival)
  }

  claim every station in 0..@network.station_count() {
    every k, kept in @outcomes_to(station) { was_found(@network, windows, station, kept) }
  } by {
    @knows_labels(station)
    label = @labels_to(station)[k]
    if found_for(@rounds, label, station) is some(one) {
      prove any window in windows {
        any own in window.rounds { comes_from(@rounds[label.round], own) and own.found.has(one) }
      }
    }
  }

  claim every station in 0..@network.station_count() {
    are_all_worthwhile(@outcomes_to(station))
  } by {
    @has_only_worthwhile(station)
  }
}
