// Checks that journeys with walks are no slower to read when their trains run all day.
import journeys { Call, Poster, Station, Timetable, Train, Walk }
import /bench/country { Country, station_name }
import ./support/scripts { check }

const minute = 60
const hour = 60 * minute

// What was read from a poster, and how long that took.
data Reading { journeys: Int = 0, legs: Int = 0, time: Duration = 0s }

// The best of a few tries counts, so that a busy machine doesn't fail a check.
fn Reading.add(edit self, poster: Poster, destinations: [Text]) {
  times = List.filled_by(5, _ => {
    start = Clock.monotonic()
    for destination in destinations {
      listed = poster.journeys_to(destination)
      @journeys += listed.size
      @legs += listed.sum(journey => journey.legs.size)
    }

    Clock.monotonic() - start
  })

  @time += times.min() else panic("there were no tries")
}

// Joins a ring line to the railway by a walk. Twelve trains go round it 19 times, and are given as
// lists of this many laps.
fn with_ring(railway: Country, laps: Size) -> Timetable {
  ring = List.filled_by(30, n => Station { name: "ring {n}", transfer_time: 3 * minute })
  var trains = copy railway.trains
  for train in 0..12 {
    for lap in 0..19 by laps {
      calls = List.filled_by(30 * laps + 1, n => {
        time = (5 + lap) * hour + (5 * train + 2 * n) * minute
        Call(ring[n % 30].name, time, time)
      })

      trains.push(Train { name: "ring", calls })
    }
  }

  (first, hub) = (ring[0].name, station_name(45, 45))
  walks = [(first, hub), (hub, first)].map(((from, to)) => Walk { from, to, time: 5 * minute })
  Timetable(railway.stations + ring, trains, walks)
}

fn check_ring() {
  railway = Country(91, 1)
  (all_day, by_lap) = (with_ring(railway, 19), with_ring(railway, 1))
  (poster, expected) = (all_day.poster("ring 15"), by_lap.poster("ring 15"))
  var long = Reading {}, short = Reading {}
  names = railway.stations.map(station => station.name)
  for few in names.chunks(20) {
    long.add(poster, few)
    short.add(expected, few)
  }

  Console.print("the ring: {long.time} for whole days, and {short.time} for laps")
  check(
    long.journeys > 0 and long.journeys == short.journeys,
    "the ring has as many journeys by whole days as by laps",
  )
  check(long.legs == short.legs, "the ring has as many legs by whole days as by laps")
  check(long.time < short.time * 3 / 2, "a whole day's train is about as quick to read as a lap")
}

// Which times a train has at its calls before and after a journey.
type Stopping = everywhere | to_set_down | to_pick_up | at_every_third

fn idle_call(stopping: Stopping, time: Int) -> Call {
  station = "siding {time % 2}"
  match stopping {
    :to_set_down => Call(station, time, none)
    :to_pick_up => Call(station, none, time)
    :at_every_third if time % 3 > 0 => Call(station, none, none)
    else => Call(station, time, time)
  }
}

const noon = 200_000

// Makes a journey by three trains, which walks to each and from the last. Staying aboard makes each
// walk between them shorter. One of the trains also makes this many calls before it, and after.
fn with_idle_calls(long_train: Int, stopping: Stopping, count: Size) -> Timetable {
  trains = List.filled_by(3, n => {
    own = List.filled_by(
      3,
      at => Call("{n}/{at}", noon + 100 * n + 10 * at, noon + 100 * n + 10 * at),
    )
    idle = if n == long_train { count } else { 0 }
    before = List.filled_by(idle, at => idle_call(stopping, at))
    after = List.filled_by(idle, at => idle_call(stopping, noon + 1000 + at))
    Train { name: "{n}", calls: before + own + after }
  })

  var walks: List<Walk> = [
    Walk { from: "home", to: "0/0", time: 5 },
    Walk { from: "2/2", to: "work", time: 5 },
  ]

  for n in 0..2 {
    walks.push(Walk { from: "{n}/1", to: "{n + 1}/0", time: 9 })
    walks.push(Walk { from: "{n}/2", to: "{n + 1}/0", time: 5 })
  }

  names = List.filled_by(9, n => "{n / 3}/{n % 3}") + ["home", "work", "siding 0", "siding 1"]
  Timetable(names.map(name => Station { name, transfer_time: 1 }), trains, walks)
}

// Finding a journey's place among the idle calls may take a few times as long as the rest. Looking
// through them would take hundreds of times as long.
fn check_idle_calls(long_train: Int, stopping: Stopping) {
  padded = with_idle_calls(long_train, stopping, 100_000)
  plain = with_idle_calls(long_train, stopping, 0)
  (poster, expected) = (padded.poster("home"), plain.poster("home"))
  listed = poster.journeys_to("work")
  check(listed.size == 1 and listed == expected.journeys_to("work"), "idle calls change nothing")

  var long = Reading {}, short = Reading {}
  again_and_again = List<Text>.filled(200, "work")
  long.add(poster, again_and_again)
  short.add(expected, again_and_again)

  Console.print("train {long_train}, stopping {stopping}: {long.time}, against {short.time}")
  check(long.time < short.time * 10, "what a train does outside a journey hardly slows reading it")
}

fn main() {
  for long_train in 0..3 {
    for stopping in Stopping.all { check_idle_calls(long_train, stopping) }
  }

  check_ring()
}
