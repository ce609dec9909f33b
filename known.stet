// The earliest arrivals that a window has found at each station, for each number of changes.
part proofs/known

import ./proofs/reach { Reach }
import ./rounds { Found }
import ./width { Width }

// This many rounds get a row with every station. The rest keep lists of arrivals, since rows would
// be quadratic on a network that needs many changes.
const tabled_rounds = 20

pub data Arrival<N: Width> { station: N, slot: N }

// Up to tabled_rounds, row n has the arrivals with at most n trains. The later rounds share the
// next two rows.
pub type Known<N: Width> {
  rows: List<List<N>>,
  // For each of the later rounds, its arrivals, newest first.
  listed: List<List<Arrival<N>>> = [],
  pub readonly changes: Size = 0,
  pub readonly reach: ProofOnly<Reach<N>>,
}
  claim @rows.size > 0 and every row in @rows { row.size == @reach.station_count }
  claim @reach.is_row(0, @rows[0])
  claim every trains: Size { trains == 0 or is_stored(@rows, @listed, @reach, trains) }

pub fn Known.new(station_count: Size) -> Known<N> {
  claim result.reach == Reach<N> { station_count }

  Known {
    rows: [List.filled(station_count, N.no_slot)],
    reach: proof_only(Reach { station_count }),
  }
}

// The passenger starts at the origin, so no train improves on that by coming back. Each start has
// to be earlier than the last.
pub fn Known.start(edit self, start: Arrival<N>) {
  proved require start.station.wide() < @reach.station_count,
    start.slot <= @reach.best(0, start.station.wide())
  claim @reach
    == (old @reach).lowered(0, (old @reach).row(0).with_item_at(start.station.wide(), start.slot))

  @rows[0][start.station.wide()] = start.slot
  @reach = proof_only(@reach.lowered(0, @rows[0]))
}

// Moves to the first round, or on to the next.
pub fn Known.begin_round(edit self, changes: Size) {
  require changes == 0 or changes == @changes + 1
  proved require changes == 0 or @is_in_round()
  claim @is_in_round() and @changes == changes and @reach == old @reach

  @changes = changes
  row = @row()
  while @rows.size <= row {
    invariant old @rows.size <= @rows.size
      and every at, own in @rows { own == (old @rows)[min(at, old @rows.size - 1)] }

    @rows.push(@rows[@rows.size - 1])
  }

  prove every trains: Size { trains == 0 or is_stored(@rows, @listed, @reach, trains) } by {
    reach.more_trains_are_no_later(@reach, min(trains, old @rows.size - 1), trains)
  }

  if changes < tabled_rounds {
    lower(edit @rows[row], @rows[row - 1])
    return
  }

  round = changes - tabled_rounds
  if round == @listed.size { @listed.push([]) }
  if round == 0 {
    @rows[row - 1] = @rows[tabled_rounds]
    @rows[row] = @rows[tabled_rounds]
  } else {
    recall(edit @listed[round - 1], edit @rows[row - 1])
  }

  recall(edit @listed[round], edit @rows[row])
}

fn Known.row(self) -> Size {
  if @changes < tabled_rounds { @changes + 1 } else { tabled_rounds + 2 }
}

// Returns, for each station, the arrival that this round has to beat.
pub fn Known.earliest(self) -> [N] {
  proved require @is_in_round()
  claim result == @reach.row(@changes + 1)

  @rows[@row()]
}

// Returns, for each station, the first slot that a passenger from an earlier round can catch.
pub fn Known.first_caught(self) -> [N] {
  proved require @is_in_round()
  claim result == @reach.row(@changes)

  @rows[@row() - 1]
}

// Adds this round's arrivals, each of which has to beat the earliest at its station.
pub fn Known.improve(edit self, found: [Found<N>]) {
  proved require @is_in_round(),
    rounds.is_in_order(found),
    rounds.beats(found, @reach.row(@changes + 1))
  claim @is_in_round() and @changes == old @changes
  claim @reach == (old @reach).lowered(@changes + 1, @reach.row(@changes + 1))
  claim rounds.is_updated((old @reach).row(@changes + 1), found, @reach.row(@changes + 1))

  row = @row()
  update(edit @rows[row], found)
  @reach = proof_only(@reach.lowered(@changes + 1, @rows[row]))
  prove @rows[row] == @reach.row(@changes + 1)
  if @changes >= tabled_rounds {
    arrivals = found.map(one => Arrival { station: one.station, slot: one.arrival })
    @listed[@changes - tabled_rounds].replace_range(0, 0, arrivals)
  }
}

fn update<N: Width>(edit row: [N], found: [Found<N>]) {
  proved require rounds.is_in_order(found), rounds.beats(found, row)
  claim rounds.is_updated(old row, found, row)

  for one in found { row[one.station.wide()] = one.arrival }
}

simd fn lower<N: Width>(edit row: [N], fewer_trains: [N]) {
  require row.size == fewer_trains.size
  claim every station, slot in row { slot == min((old row)[station], fewer_trains[station]) }

  for station in 0..row.size { row[station] = min(row[station], fewer_trains[station]) }
}

// Lowers a row to the listed arrivals, and forgets any that have since been beaten.
fn recall<N: Width>(edit listed: List<Arrival<N>>, edit row: [N]) {
  proved require every one in listed { one.station.wide() < row.size }
  claim every one in listed { (old listed).has(one) }
  claim every one in old listed { row[one.station.wide()] <= one.slot }
  claim every station, slot in row { slot <= (old row)[station] }
  claim every station, slot in row {
    slot == (old row)[station]
      or any one in listed { one.station.wide() == station and one.slot == slot }
  }

  var kept = 0
  for at in 0..listed.size {
    invariant 0 <= kept <= at and listed.size == old listed.size
    invariant every later in at..listed.size { listed[later] == (old listed)[later] }

    arrival = listed[at]
    if arrival.slot < row[arrival.station.wide()] {
      row[arrival.station.wide()] = arrival.slot
      listed[kept] = arrival
      kept += 1
    }
  }

  listed.truncate(kept)
}
