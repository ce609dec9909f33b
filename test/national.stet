// Checks posters for a national railway. Unlike the other tests, this one runs on real threads.
import journeys { Division, Poster, Timetable }
import parallel
import /bench/country { Country, station_name, walks_for }
import ./models/plain
import ./models/reference { Reference }
import ./support/scripts { check }

// A poster takes a small fraction of this, so only a real slowdown fails, and not a busy machine.
const time_limit = 5s

const divisions: List<Division> = [
  :evenly(1),
  :evenly(3),
  :evenly(1000),
  :at([17 * 3600, 8 * 3600, 12 * 3600 + 30]),
]

fn are_identical(railway: Country, a: Poster, b: Poster) -> Bool {
  railway.stations.all(station => a.journeys_to(station.name) == b.journeys_to(station.name))
}

fn main() {
  railway = Country(91, 1)
  hub = station_name(45, 45)

  start = Clock.monotonic()
  timetable = Timetable(railway.stations, railway.trains)
  poster = timetable.poster(hub)
  check(Clock.monotonic() - start < time_limit, "a poster takes seconds at most")

  listed = railway.stations.map(station => poster.summaries_to(station.name))
  check(listed.count(summaries => summaries.is_empty()) == 1, "every other station is reached")
  check(listed == plain.summaries_from(railway, hub), "the plain search finds the same journeys")

  // These run at the same time, and share the timetable.
  agreed = parallel.map(divisions, division => {
    are_identical(railway, poster, timetable.poster(hub, division))
  })

  check(not agreed.has(false), "the lists are identical however the day is divided")

  // A hub, a village and a corner of the country.
  slow = Reference(railway.stations, railway.trains)
  unchanged = parallel.map([45 * 91 + 45, 20 * 91 + 70, 90], origin => {
    fast = timetable.poster(railway.stations[origin].name)
    railway.stations.map(station => fast.journeys_to(station.name)) == slow.journeys_from(origin)
  })

  check(not unchanged.has(false), "the reference search lists the same trains")
  check_walking(railway)
}

// The hub is in a group of twenty stations, and the town is in one of the small groups.
fn check_walking(railway: Country) {
  walks = walks_for(91, 20, 1)
  check(walks.size == 1000 + 20 * 19, "there are 1,000 walks, and a group of twenty")
  (hub, town) = (station_name(45, 45), walks[0].to)

  start = Clock.monotonic()
  timetable = Timetable(railway.stations, railway.trains, walks)
  poster = timetable.poster(hub)
  check(Clock.monotonic() - start < time_limit, "a poster with walks takes seconds at most")

  agreed = parallel.map(divisions, division => {
    are_identical(railway, poster, timetable.poster(hub, division))
  })

  check(not agreed.has(false), "the walks are identical however the day is divided")

  from_town = timetable.poster(town)
  listed = railway.stations.map(station => from_town.summaries_to(station.name))
  check(listed == plain.summaries_from(railway, town, walks), "the plain search walks the same")
}
