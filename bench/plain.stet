// A plain search to compare with, for railways that are too large to try every journey. It starts
// afresh for each departure time, rides every train in every round, and shares no code with the
// package.
import journeys { Summary }
import ./country { Country }

const never_reached = Int.max_value()

data Halt { station: Int, arrives: Int?, departs: Int? }

// Returns the worthwhile journeys to each station, in the order of the country's list.
pub fn summaries_from(railway: Country, origin_name: Str) -> List<List<Summary>> {
  var numbers = Map<Str, Int>()
  for number, station in railway.stations { numbers[station.name] = number }
  origin = numbers[origin_name]
  trains = railway.trains.map(train => train.calls.map(call => {
    Halt { station: numbers[call.station], arrives: call.arrives, departs: call.departs }
  }))

  var found = List.filled(railway.stations.size, List<Summary>())
  times = trains.flatten().filter(halt => halt.station == origin).filter_map(halt => halt.departs)
  for departs in Set.of(times) {
    var earliest = List.filled(found.size, never_reached), changes = 0
    loop {
      next = ride_all(trains, earliest, (station, time) => {
        if changes == 0 { return station == origin and time == departs }
        earliest[station] <= time - railway.stations[station].transfer_time
      })

      if next == earliest { break }
      for station, arrives in next {
        if arrives < earliest[station] and station != origin {
          found[station].push(Summary { departs, arrives, changes })
        }
      }

      earliest = next
      changes += 1
    }
  }

  found.map(all => unbeaten(all))
}

// Returns the earliest arrival at each station, given one more train.
fn ride_all(trains: [List<Halt>], before: [Int], can_board: fn(Int, Int) -> Bool) -> List<Int> {
  var earliest = before.list()
  for train in trains {
    var is_aboard = false
    for halt in train {
      if is_aboard and halt.arrives is some(time) {
        earliest[halt.station] = min(earliest[halt.station], time)
      }

      if halt.departs is some(time) and can_board(halt.station, time) { is_aboard = true }
    }
  }

  earliest
}

fn unbeaten(all: [Summary]) -> List<Summary> {
  all
    .filter(one => not all.any(other => other != one and is_as_good(other, one)))
    .sorted_by(summary => (summary.departs, summary.arrives))
}

fn is_as_good(a: Summary, b: Summary) -> Bool {
  a.departs >= b.departs and a.arrives <= b.arrives and a.changes <= b.changes
}
