// A plain search to compare with, for railways that are too large to try every journey. It starts
// afresh for each departure time, rides every train in every round, and shares no code with the
// package.
import journeys { Summary, Walk }
import /bench/country { Country }

const never_reached = Int.max_value()

data Halt { station: Int, arrives: Int?, departs: Int? }

data Path { from: Int, to: Int, time: Int }

// Returns the worthwhile journeys to each station, in the order of the country's list.
pub fn summaries_from(
  railway: Country,
  origin_name: Str,
  walks: [Walk] = [],
) -> List<List<Summary>> {
  var numbers = Map<Str, Int>()
  for number, station in railway.stations { numbers[station.name] = number }
  origin = numbers[origin_name]
  trains = railway.trains.map(train => train.calls.map(call => {
    Halt { station: numbers[call.station], arrives: call.arrives, departs: call.departs }
  }))

  paths =
    walks.map(walk => Path { from: numbers[walk.from], to: numbers[walk.to], time: walk.time })
  start = List.filled_by(railway.stations.size, n => if n == origin { 0 } else { never_reached })
  on_foot = walk_on(paths, start)

  // How long it takes from setting out to boarding a first train at each station.
  lead = List<Int?>.filled_by(on_foot.size, station => {
    if station == origin { return 0 }
    if on_foot[station] == never_reached { return none }
    on_foot[station] + railway.stations[station].transfer_time
  })

  var found = List.filled(railway.stations.size, List<Summary>())
  times = trains.flatten().filter_map(halt => (try halt.departs) - (try lead[halt.station]))
  for departs in Set.of(times.filter(time => time >= 0)) {
    var earliest = List.filled(found.size, never_reached), changes = 0
    loop {
      ridden = ride_all(trains, earliest, (station, time) => {
        if changes == 0 { return lead[station] == time - departs }
        earliest[station] <= time - railway.stations[station].transfer_time
      })

      next = walk_on(paths, ridden)
      if next == earliest { break }
      for station, arrives in next {
        if arrives < earliest[station]
            and station != origin
            and arrives - departs < on_foot[station] {
          found[station].push(Summary { departs, arrives, changes })
        }
      }

      earliest = next
      changes += 1
    }
  }

  found.map(all => unbeaten(all))
}

// Returns the earliest arrival at each station, given one more train.
fn ride_all(trains: [List<Halt>], before: [Int], can_board: fn(Int, Int) -> Bool) -> List<Int> {
  var earliest = before.list()
  for train in trains {
    var is_aboard = false
    for halt in train {
      if is_aboard and halt.arrives is some(time) {
        earliest[halt.station] = min(earliest[halt.station], time)
      }

      if halt.departs is some(time) and can_board(halt.station, time) { is_aboard = true }
    }
  }

  earliest
}

// Returns the earliest arrival at each station, given any number of walks.
fn walk_on(paths: [Path], before: [Int]) -> List<Int> {
  var earliest = before.list()
  while paths.first_where(path => earliest[path.from] < earliest[path.to] - path.time)
      is some(path) {
    earliest[path.to] = earliest[path.from] + path.time
  }

  earliest
}

fn unbeaten(all: [Summary]) -> List<Summary> {
  all
    .filter(one => not all.any(other => other != one and is_as_good(other, one)))
    .sorted_by(summary => (summary.departs, summary.arrives))
}

fn is_as_good(a: Summary, b: Summary) -> Bool {
  a.departs >= b.departs and a.arrives <= b.arrives and a.changes <= b.changes
}
