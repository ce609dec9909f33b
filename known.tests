import random
import ./rounds { Boarding }

const station_count = 5

fn earliest_of(found: [(Int, Arrival<u16>)], most_changes: Int) -> List<u16> {
  var row = List.filled(station_count, u16.max_value())
  for (changes, arrival) in found {
    if changes <= most_changes {
      row[arrival.station] = min(row[arrival.station], arrival.slot)
    }
  }

  row
}

test "each round sees the earliest arrivals with no more changes, and with fewer" (seed: u64) {
  start = Arrival<u16> { station: 0, slot: 0 }
  var rng = random.new(seed), known = Known<u16>(station_count)
  known.start(start)
  var found: List<(Int, Arrival<u16>)> = [(-1, start)]
  for _ in 0..5 {
    for changes in 0..rng.below(2 * tabled_rounds) {
      known.begin_round(changes)
      expect known.earliest() == earliest_of(found, changes)
      expect known.first_caught() == earliest_of(found, changes - 1)

      station = u16(rng.between(1, station_count - 1))
      slot = min(known.earliest()[station], 9999) - u16(rng.between(1, 30))
      known.improve([Found { station, arrival: slot, boarding: Boarding { after: 0, slot: 0 } }])
      found.push((changes, Arrival { station, slot }))
    }
  }
}
