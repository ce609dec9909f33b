// The tests that have to see inside a Timetable or a Poster: that the day is divided as asked, and
// which trains are listed on a tie, at both widths. The other rules have a file each in test/.
import /bench/country { Country }
import /test/models/reference { Reference }
import /test/support/samples { Sample, disrupted, ladder, stations, tangle, train, walk }

// No list shows how the day was divided, so the tests that compare divisions rely on this one.
test "a poster is searched in the windows that were asked for" {
  trains = [train("early", [("A", 0), ("B", 5)]), train("late", [("A", 10), ("C", 15)])]
  railway = Timetable(stations("ABC"), trains)

  // Given a window of its own, the early departure also finds the late train, by waiting for it.
  expect railway.poster("A", each(Division.evenly(1), :at([11]))).found_before_stitching() == 2
  expect railway.poster("A", each(Division.evenly(2), :at([10]))).found_before_stitching() == 3
}

test "a journey that begins on foot is in the window where the walking starts" {
  trains = [train("early", [("W", 5), ("B", 9)]), train("late", [("W", 15), ("C", 19)])]
  railway = Timetable(stations("AWBC"), trains, [walk("A", "W", 5)])
  expect railway.poster("A", :at([11])).found_before_stitching() == 2
  expect railway.poster("A", :at([1])).found_before_stitching() == 3
}

fn Poster.found_before_stitching(self) -> Int {
  :narrow(listing) = @listing else panic("a small railway fits in 16 bits")
  listing.rounds.sum(round => round.found.size)
}

fn lists_what_reference_does(sample: Sample, origin: Int, division: Division?) -> Bool {
  narrow = Timetable(sample.stations, sample.trains)
  all = Calls(sample.trains, sample.stations, narrow.directory)
  wide = Timetable { ..narrow, network: :wide(Network<u32>.new(sample.stations, all)) }
  expected = Reference(sample.stations, sample.trains).journeys_from(origin)
  [narrow, wide].all(railway => {
    poster = railway.poster(sample.stations[origin].name, division)
    sample.stations.map(station => poster.journeys_to(station.name)) == expected
  })
}

test "ties go to the same trains as in the reference search" (seed: u64, division: Division?) {
  expect lists_what_reference_does(tangle(seed, 15, 40), 0, division)
}

test "ties match the reference search where a few stations have many trains" (
  seed: u64,
  division: Division?,
) {
  expect lists_what_reference_does(tangle(seed, 6, 80), 0, division)
}

test "ties match the reference search on lines with regular trains" (
  seed: u8,
  origin: u8,
  division: Division?,
) {
  Country { stations: places, trains } = Country(4, seed)
  expect lists_what_reference_does(Sample { stations: places, trains }, origin % 16, division)
}

test "ties match the reference search with trains cut short and calls closed" (
  seed: u64,
  division: Division?,
) {
  expect lists_what_reference_does(disrupted(seed), 0, division)
}

test "ties match the reference search for journeys with dozens of changes" (
  seed: u64,
  division: Division?,
) {
  expect lists_what_reference_does(ladder(seed, 50), 0, division)
}
