// Times the package on a made-up national railway.
import journeys { Timetable }
import parallel
import ./country { Country, station_name }

const side = 91

fn time_poster(railway: Country, timetable: Timetable, kind: Str, origin: Str) {
  var times = List<Text>()
  for count in [1, 2, 4, 8, 16, 32] {
    start = Clock.monotonic()
    _ = timetable.poster(origin, :evenly(count))
    times.push("{count}: {(Clock.monotonic() - start).ms()} ms")
  }

  poster = timetable.poster(origin)
  start = Clock.monotonic()
  journeys = railway.stations.sum(station => poster.journeys_to(station.name).size)
  elapsed = Clock.monotonic() - start
  Console.print("{kind}, by number of windows: {times.join(", ")}")
  Console.print("  listing its {journeys} journeys with their trains: {elapsed.ms()} ms")
}

fn main() {
  railway = Country(side, 1)
  calls = railway.trains.sum(train => train.calls.size)
  Console.print("{railway.stations.size} stations, {railway.trains.size} trains, {calls} calls")

  start = Clock.monotonic()
  timetable = Timetable(railway.stations, railway.trains)
  Console.print("building the timetable: {(Clock.monotonic() - start).ms()} ms")

  time_poster(railway, timetable, "a hub", station_name(45, 45))
  time_poster(railway, timetable, "a village", station_name(20, 70))

  time_all_posters(railway, timetable)
}

// With so many posters to make, threads are better spent on whole stations than on windows.
fn time_all_posters(railway: Country, timetable: Timetable) {
  start = Clock.monotonic()
  counts = parallel.map(railway.stations, origin => {
    poster = timetable.poster(origin.name, :evenly(1))
    railway.stations.sum(station => poster.summaries_to(station.name).size)
  })

  elapsed = Clock.monotonic() - start
  Console.print("every station's poster, with {counts.sum()} journeys: {elapsed.seconds()} s")
}
