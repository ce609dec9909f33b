// The earliest arrivals that a window has found at each station, for each number of changes.
import ./width { Width }

// This many rounds get a row with every station. The rest keep lists of arrivals, since rows would
// be quadratic on a network that needs many changes.
const tabled_rounds = 20

pub data Arrival<N: Width> { station: N, slot: N }

// Up to tabled_rounds, row n has the arrivals with at most n trains. The later rounds share the
// next two rows.
pub type Known<N: Width> {
  rows: List<List<N>>,
  // For each of the later rounds, its arrivals, newest first.
  listed: List<List<Arrival<N>>> = [],
  changes: Size = 0,
}

// The passenger starts at the origin, so no train improves on that by coming back.
pub fn Known.new(station_count: Size, start: Arrival<N>) -> Known<N> {
  var row = List.filled(station_count, N.no_slot)
  row[start.station.wide()] = start.slot
  Known { rows: [row] }
}

// Moves to the first round, or on to the next.
pub fn Known.begin_round(edit self, changes: Size) {
  require changes == 0 or changes == @changes + 1

  @changes = changes
  row = @row()
  while @rows.size <= row { @rows.push(@rows[@rows.size - 1]) }
  if changes < tabled_rounds {
    lower(edit @rows[row], @rows[row - 1])
    return
  }

  round = changes - tabled_rounds
  if round == @listed.size { @listed.push([]) }
  if round == 0 {
    @rows[row - 1] = @rows[tabled_rounds]
    @rows[row] = @rows[tabled_rounds]
  } else {
    recall(edit @listed[round - 1], edit @rows[row - 1])
  }

  recall(edit @listed[round], edit @rows[row])
}

fn Known.row(self) -> Size {
  if @changes < tabled_rounds { @changes + 1 } else { tabled_rounds + 2 }
}

// Returns, for each station, the arrival that this round has to beat.
pub fn Known.earliest(self) -> [N] { @rows[@row()] }

// Returns, for each station, the first slot that a passenger from an earlier round can catch.
pub fn Known.first_caught(self) -> [N] { @rows[@row() - 1] }

// Adds this round's arrivals, each of which has to beat the earliest at its station.
pub inline fn Known.improve<N: Width, T: Plain>(
  edit self,
  found: [T],
  arrival_of: fn(T) -> Arrival<N>,
) {
  edit earliest = @rows[@row()][..]
  for one in found {
    arrival = arrival_of(one)
    earliest[arrival.station.wide()] = arrival.slot
  }

  if @changes >= tabled_rounds {
    @listed[@changes - tabled_rounds].replace_range(0, 0, found.map(arrival_of))
  }
}

simd fn lower<N: Width>(edit row: [N], fewer_trains: [N]) {
  require row.size == fewer_trains.size

  for station in 0..row.size { row[station] = min(row[station], fewer_trains[station]) }
}

// Lowers a row to the listed arrivals, and forgets any that have since been beaten.
fn recall<N: Width>(edit listed: List<Arrival<N>>, edit row: [N]) {
  listed.retain(arrival => {
    to_beat = row[arrival.station.wide()]
    row[arrival.station.wide()] = min(to_beat, arrival.slot)
    arrival.slot < to_beat
  })
}
