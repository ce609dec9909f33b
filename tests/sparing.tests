// Where journeys get on and off their trains, so that they spend the least time on foot.
import /journeys { Journey }
import /samples { Railway, disrupted, ladder, tangle }

fn trains_of(journey: Journey) -> List<Int> {
  journey.legs.filter(leg => not leg.is_walk()).map(leg => Int(leg.train_index))
}

// The checksum was taken before any walk was spared.
test "the lists keep their journeys, with the same times, changes and trains" {
  var checksum = 0
  for n in 0..40 {
    seed = u64(n)
    for railway in [tangle(seed, 15, 40), disrupted(seed), ladder(seed, 30)] {
      timetable = railway.with_walks(seed, 20).timetable()
      poster = timetable.poster("s0")
      for station in railway.stations {
        for journey in poster.journeys_to(station.name) {
          times: List<Int> = [journey.departs, journey.arrives, journey.changes]
          for number in times + trains_of(journey) { checksum = checksum *% 31 +% number }
        }
      }
    }
  }

  expect checksum == 8248533162442487535
}
