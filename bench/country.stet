// Makes up a national railway, on a square grid of stations.
//
// Local trains call everywhere, regional ones at every third station, and intercity ones at every
// ninth. Each kind runs in both directions along the rows and the columns, from 05:00 to midnight.
import journeys { Call, Station, Train, Walk }
import random { Rng }

pub data Country { stations: List<Station>, trains: List<Train> }

// Times are in minutes. A line is the stretch that one train covers, and has about this many calls.
table Service | spacing: Int | line_calls: Int | hop_time: Int | interval: Int {
  local       | 1            | 15              | 5             | 60
  regional    | 3            | 12              | 9             | 60
  intercity   | 9            | 10              | 18            | 30
}

pub fn station_name(row: Int, column: Int) -> Text { "{row}/{column}" }

pub fn Country.new(side: Size, seed: Int) -> Country {
  var rng = random.new(seed), trains = List<Train>()
  stations = List.filled_by(side * side, n => {
    Station { name: station_name(n / side, n % side), transfer_time: 60 * rng.between(2, 8) }
  })

  for service in Service.all {
    places = List.filled_by(side.ceil_div(service.spacing), n => n * service.spacing)
    for fixed in places {
      add_lines(edit trains, edit rng, service, places.map(column => station_name(fixed, column)))
      add_lines(edit trains, edit rng, service, places.map(row => station_name(row, fixed)))
    }
  }

  Country { stations, trains }
}

// Makes 1,000 walks that join neighbors in groups of two to four, and then a city of this many
// stations around the middle of the grid. In each group, there's a walk from every station to every
// other. The small groups are on regional and intercity lines, so they're busier than most.
pub fn walks_for(side: Size, city_size: Size, seed: Int) -> List<Walk> {
  var rng = random.new(seed), walks = List<Walk>()
  middle = side / 2
  city = List
    .filled_by(side * side, n => (n / side, n % side))
    .sorted_by(((row, column)) => (row - middle).pow(2) + (column - middle).pow(2))
    .first_items(city_size)
    .list()

  var corners = List.filled_by((side / 3).pow(2), n => (n / (side / 3) * 3, n % (side / 3) * 3))
  rng.shuffle(edit corners)
  for (row, column) in corners {
    square = [(row, column), (row, column + 1), (row + 1, column), (row + 1, column + 1)]
    group = square[..rng.between(2, 4)]
    if walks.size + group.size * (group.size - 1) <= 1000 and not group.any(one => city.has(one)) {
      add_walks(edit walks, edit rng, group)
    }
  }

  add_walks(edit walks, edit rng, city)
  walks
}

// Divides the grid into blocks of stations, and makes a group of each of this many, taken at
// random.
pub fn block_walks(side: Size, height: Size, width: Size, count: Size, seed: Int) -> List<Walk> {
  var rng = random.new(seed), walks = List<Walk>()
  across = side / width
  var corners =
    List.filled_by(side / height * across, n => (n / across * height, n % across * width))
  rng.shuffle(edit corners)
  for (row, column) in corners[..count] {
    block = List.filled_by(height * width, n => (row + n / width, column + n % width))
    add_walks(edit walks, edit rng, block)
  }

  walks
}

// The times aren't whole minutes, so few journeys that begin on foot depart together.
fn add_walks(edit walks: List<Walk>, edit rng: Rng, group: [(Int, Int)]) {
  names = group.map(((row, column)) => station_name(row, column))
  for from in names {
    for to in names {
      if from != to {
        walks.push(Walk { from, to, time: rng.between(2 * 60, 15 * 60) })
      }
    }
  }
}

// Covers a row or a column with lines, each of which starts where the last one ends.
fn add_lines(edit trains: List<Train>, edit rng: Rng, service: Service, track: [Text]) {
  var first = 0
  while first < track.size - 1 {
    last =
      min(first + rng.between(service.line_calls / 2, service.line_calls * 3 / 2), track.size - 1)
    line = track[first..=last]
    add_trains(edit trains, edit rng, service, line)
    add_trains(edit trains, edit rng, service, line.reversed())
    first = last
  }
}

// Real timetables are irregular, so some trains skip stations and so overtake others, and no two
// take quite the same time.
fn add_trains(edit trains: List<Train>, edit rng: Rng, service: Service, line: [Text]) {
  var start = 5 * 60 + rng.below(service.interval)
  while start < 24 * 60 {
    is_fast = rng.chance(0.2)
    var minute = start, calls: List<Call> = [Call(line[0], none, 60 * start)]
    for station in line[1..line.size - 1] {
      minute += service.hop_time - 2
      if is_fast and rng.chance(0.4) { continue }
      minute += rng.between(1, 2)
      calls.push(Call(station, 60 * minute, 60 * (minute + 1)))
      minute += 1
    }

    calls.push(Call(line[line.size - 1], 60 * (minute + service.hop_time), none))
    trains.push(Train { name: "{service.name} {trains.size}", calls })
    start += rng.between(service.interval - 10, service.interval + 10)
  }
}
