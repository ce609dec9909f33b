// Walking between stations, as a caller sees it.
import /journeys { NoSuchStation, Seconds }
import /model
import /samples { Railway, stations, tangle, termini, walk }

const minute = 60

// The most that a time can be.
const limit = 1_000_000_000

fn Railway.time_on_foot(self, origin: Str, destination: Str) -> Seconds? {
  timetable = @timetable()
  timetable.poster(origin).time_on_foot(destination)
}

// Going through Market is quicker than the direct walk.
fn with_market() -> Railway {
  var railway = termini()
  railway.walks.extend([walk("North", "Market", 4 * minute), walk("Market", "South", 4 * minute)])
  railway
}

test "the time on foot is that of the quickest series of walks" {
  expect termini().time_on_foot("North", "South") == 10 * minute
  expect with_market().time_on_foot("North", "South") == 8 * minute
}

test "there's no time on foot against a walk's direction, past its end, or to the origin" {
  (origin, destination) = each(("South", "North"), ("North", "Seaton"), ("North", "North"))
  expect termini().time_on_foot(origin, destination) is none
  expect Railway { ..termini(), walks: [] }.time_on_foot(origin, destination) is none
  expect termini().time_on_foot(origin, "Z") fails NoSuchStation { name: "Z" }
}

test "there's none beyond the longest time" {
  walks = [walk("A", "B", limit - 1), walk("B", "C", 1), walk("C", "D", 1), walk("B", "A", limit)]
  railway = Railway { stations: stations("ABCD"), trains: [], walks }
  expect railway.time_on_foot("A", "C") == limit
  expect railway.time_on_foot("A", "D") is none
}

test "the times on foot are those from trying every series of walks" (seed: u64) {
  railway = tangle(seed, 7, 0).with_walks(seed, 20)
  timetable = railway.timetable()
  for origin in railway.stations {
    poster = timetable.poster(origin.name)
    for station in railway.stations {
      expect poster.time_on_foot(station.name)
        == model.time_on_foot(railway, origin.name, station.name)
    }
  }
}
