// Checks that journeys with walks are no slower to read when their trains run all day.
import journeys { Call, Poster, Station, Timetable, Train, Walk }
import /bench/country { Country, station_name }

const minute = 60
const hour = 60 * minute

fn check(is_true: Bool, rule: Str) {
  if not is_true { panic("this isn't so: {rule}") }
}

// What was read from a poster, and how long that took.
data Reading { journeys: Int = 0, legs: Int = 0, time: Duration = 0s }

// The best of a few tries counts, so that a busy machine doesn't fail a check.
fn Reading.add(edit self, poster: Poster, destination: Str) {
  times = List.filled_by(5, _ => {
    start = Clock.monotonic()
    listed = poster.journeys_to(destination)
    @journeys += listed.size
    @legs += listed.sum(journey => journey.legs.size)
    Clock.monotonic() - start
  })

  @time += times.min() else panic("there were no tries")
}

// Joins a ring line to the railway by a walk. Twelve trains go round it 19 times, and are given as
// lists of this many laps.
fn with_ring(railway: Country, laps: Size) -> Timetable {
  ring = List.filled_by(30, n => Station { name: "ring {n}", transfer_time: 3 * minute })
  var trains = copy railway.trains
  for train in 0..12 {
    for lap in 0..19 by laps {
      calls = List.filled_by(30 * laps + 1, n => {
        time = (5 + lap) * hour + (5 * train + 2 * n) * minute
        Call(ring[n % 30].name, time, time)
      })

      trains.push(Train { name: "ring", calls })
    }
  }

  (first, hub) = (ring[0].name, station_name(45, 45))
  walks = [(first, hub), (hub, first)].map(((from, to)) => Walk { from, to, time: 5 * minute })
  Timetable(railway.stations + ring, trains, walks)
}

fn check_ring() {
  railway = Country(91, 1)
  (all_day, by_lap) = (with_ring(railway, 19), with_ring(railway, 1))
  (poster, expected) = (all_day.poster("ring 15"), by_lap.poster("ring 15"))
  var long = Reading {}, short = Reading {}
  for station in railway.stations {
    long.add(poster, station.name)
    short.add(expected, station.name)
  }

  Console.print("the ring: {long.time} for whole days, and {short.time} for laps")
  check(long.journeys > 0 and long.journeys == short.journeys, "there are as many journeys")
  check(long.legs == short.legs, "they have as many legs")
  check(long.time < short.time * 3 / 2, "a whole day's train is about as quick to read as a lap")
}

fn main() { check_ring() }
