import /bench/country { Country }
import /test/models/reference { Reference }
import /test/models/model
import /test/support/samples {
  Railway, clock, disrupted, ladder, mistyped, rounded, stations, tangle, termini, train, walk,
}

test "an express in a later window beats a slow train in an earlier one" {
  railway = Timetable(stations("ABC"), [
    train("slow", [("A", 0), ("B", 30), ("C", 60)]),
    train("express", [("A", 20), ("C", 50)]),
  ])

  poster = railway.poster("A", :at([10]))
  expect poster.summaries_to("B") == [Summary { departs: 0, arrives: 30, changes: 0 }]
  expect poster.summaries_to("C") == [Summary { departs: 20, arrives: 50, changes: 0 }]
}

// No list shows how the day was divided, so the tests that compare divisions rely on this one.
test "a poster is searched in the windows that were asked for" {
  trains = [train("early", [("A", 0), ("B", 5)]), train("late", [("A", 10), ("C", 15)])]
  railway = Timetable(stations("ABC"), trains)

  // Given a window of its own, the early departure also finds the late train, by waiting for it.
  expect railway.poster("A", each(Division.evenly(1), :at([11]))).found_before_stitching() == 2
  expect railway.poster("A", each(Division.evenly(2), :at([10]))).found_before_stitching() == 3
}

test "a journey that begins on foot is in the window where the walking starts" {
  trains = [train("early", [("W", 5), ("B", 9)]), train("late", [("W", 15), ("C", 19)])]
  railway = Timetable(stations("AWBC"), trains, [walk("A", "W", 5)])
  expect railway.poster("A", :at([11])).found_before_stitching() == 2
  expect railway.poster("A", :at([1])).found_before_stitching() == 3
}

fn Poster.found_before_stitching(self) -> Int {
  :narrow(listing) = @listing else panic("a small railway fits in 16 bits")
  listing.rounds.sum(round => round.found.size)
}

test "a train that passes the origin twice is listed at its second departure" {
  railway = Timetable(stations("ABC"), [train("loop", [("A", 0), ("B", 5), ("A", 10), ("C", 15)])])
  poster = railway.poster("A", :evenly(each(1, 2)))
  expect poster.summaries_to("C") == [Summary { departs: 10, arrives: 15, changes: 0 }]
  expect poster.summaries_to("A").is_empty()
}

test "nobody gets off at a call with no arrival, or boards at one with no departure" {
  calls: List<Call> = [
    Call("A", none, 0),
    Call("B", none, 10),
    Call("C", 20, none),
    Call("D", 30, none),
  ]

  railway = Timetable(stations("ABCD"), [Train { name: "sleeper", calls }])
  expect railway.poster("A").summaries_to("B").is_empty()
  expect railway.poster("B").summaries_to("C") == [Summary { departs: 10, arrives: 20, changes: 0 }]
  expect railway.poster("C").summaries_to("D").is_empty()
}

test "a station with no trains has an empty poster" {
  railway = Timetable(stations("AB"), [])
  expect railway.poster("A").summaries_to("B").is_empty()
}

test "a misspelled station is an error, and not an empty list" {
  railway = Timetable(stations("AB"), [])
  expect railway.poster("a") fails NoSuchStation { name: "a" }
  expect railway.poster("A").summaries_to("b") fails NoSuchStation { name: "b" }
  expect "{NoSuchStation { name: "b" }}" == "there's no station named b"
}

test "a bad timetable is refused" {
  expect Timetable(stations("AA"), []) fails :repeated_station("A")
  expect Timetable(stations("A"), [train("x", [("B", 0)])]) fails :unknown_station(_)
  expect Timetable(stations("AB"), [train("x", [("A", 1), ("B", 0)])]) fails :runs_backward(_)
}

test "of several bad trains, the first is the one that's named" {
  trains = List.filled_by(100, n => train("{n}", [("A", 1), (if n < 40 { "B" } else { "C" }, 2)]))
  expect Timetable(stations("AB"), trains) fails :unknown_station(BadCall {
    train: "40",
    train_index: 40,
    station: "C",
  })
}

// Returns the words in which a timetable is refused, or none if it's accepted.
fn refusal(places: [Station], trains: [Train], walks: [Walk] = []) -> Text? {
  _ = Timetable(places, trains, walks) catch problem { return "{problem}" }
  none
}

test "a refusal tells apart trains that share a name" {
  var trains: List<Train> = [
    train("shuttle", [("A", clock(8, 0)), ("B", clock(8, 10))]),
    train("shuttle", [("A", clock(9, 0)), ("Z", clock(9, 10))]),
    train("shuttle", [("A", clock(10, 0)), ("B", clock(9, 50))]),
  ]

  expect refusal(stations("ABB"), trains) == "there are two stations named B"
  expect refusal(stations("AB"), trains)
    == "train shuttle (index 1) calls at Z, which isn't a station"
  trains[1].calls[1].station = "B"
  expect refusal(stations("AB"), trains) == "train shuttle (index 2) goes back in time at B"
}

test "a bad walk is refused for its first fault, and only after the trains" {
  (second, words) = each(
    (walk("North", "Z", 0), "walk from North to Z (index 1) uses Z, which isn't a station"),
    (walk("Y", "Z", 0), "walk from Y to Z (index 1) uses Y, which isn't a station"),
    (walk("North", "North", 0), "walk from North to North (index 1) goes nowhere"),
    (walk("North", "South", 0), "walk from North to South (index 1) takes no time"),
    (walk("North", "South", 5 * 60), "walk from North to South (index 1) is given twice"),
  )

  var sample = termini()
  sample.walks.push(second)
  expect refusal(sample.stations, sample.trains, sample.walks) == words
  sample.trains[0] = train("up", [("Ashby", clock(8, 0)), ("North", clock(7, 50))])
  expect refusal(sample.stations, sample.trains, sample.walks)
    == "train up (index 0) goes back in time at North"
}

test "the way back is a walk of its own" {
  sample = termini()
  walks = sample.walks + [walk("South", "North", 5 * 60)]
  expect refusal(sample.stations, sample.trains, walks) is none
}

test "a railway may have no stations at all" {
  railway = Timetable([], [train("ghost", [])])
  expect railway.poster("") fails NoSuchStation { name: "" }
}

fn lists_what_reference_does(sample: Railway, origin: Int, division: Division?) -> Bool {
  narrow = Timetable(sample.stations, sample.trains)
  all = Calls(sample.trains, sample.stations, narrow.directory)
  wide = Timetable { ..narrow, network: :wide(Network<u32>.new(sample.stations, all)) }
  untuned = Reference(sample.stations, sample.trains)
  expected = untuned.journeys_from(origin)
  [narrow, wide].all(railway => {
    poster = railway.poster(sample.stations[origin].name, division)
    sample.stations.map(station => poster.journeys_to(station.name)) == expected
  })
}

test "it lists the same trains as the untuned search" (seed: u64, division: Division?) {
  expect lists_what_reference_does(tangle(seed, 15, 40), 0, division)
}

test "it does so where a few stations have many trains" (seed: u64, division: Division?) {
  expect lists_what_reference_does(tangle(seed, 6, 80), 0, division)
}

test "it does so on lines with regular trains" (seed: u8, origin: u8, division: Division?) {
  Country { stations: places, trains } = Country(4, seed)
  expect lists_what_reference_does(Railway { stations: places, trains }, origin % 16, division)
}

test "it does so with trains cut short and calls closed" (seed: u64, division: Division?) {
  expect lists_what_reference_does(disrupted(seed), 0, division)
}

test "it does so for journeys with dozens of changes" (seed: u64, division: Division?) {
  expect lists_what_reference_does(ladder(seed, 50), 0, division)
}

test "a journey names its trains and where to change" {
  railway = Timetable(stations("ABCD", 5), [
    train("branch", [("C", 25), ("D", 40)]),
    train("main", [("A", 0), ("B", 10), ("C", 20)]),
  ])

  legs: List<Leg> = [
    Leg { train: "main", train_index: 1, from: "A", departs: 0, to: "C", arrives: 20 },
    Leg { train: "branch", train_index: 0, from: "C", departs: 25, to: "D", arrives: 40 },
  ]

  poster = railway.poster("A")
  expect poster.journeys_to("D") == [Journey { departs: 0, arrives: 40, changes: 1, legs }]
  expect poster.journeys_to("E") fails NoSuchStation { name: "E" }
}

test "nobody is sent past a junction to come back through it" {
  railway = Timetable(stations("AJXB", 5), [
    train("out", [("A", 0), ("J", 10), ("X", 20)]),
    train("back", [("X", 30), ("J", 40), ("B", 50)]),
  ])

  poster = railway.poster("A")
  expect poster.journeys_to("B")[0].legs.map(leg => leg.to) == ["J", "B"]
}

// B and C have a transfer time of five minutes.
fn ring_stations(transfer_time_at_a: Seconds) -> List<Station> {
  stations("A", transfer_time_at_a) + stations("BC", 5 * 60)
}

// Makes a train that calls at each letter's station at 10:00.
fn all_at_ten(name: Str, letters: Str) -> Train {
  Train { name, calls: letters.char_list().map(at => Call("{at}", clock(10, 0), clock(10, 0))) }
}

fn ring() -> Train { all_at_ten("ring", "ABCA") }

fn feeder() -> Train { train("feeder", [("C", clock(9, 50)), ("A", clock(9, 55))]) }

const ring_refusal = "train ring (index 0) takes no time over three stops after A"

test "nobody is told to ride a ring to its end, and board it again at its start" {
  expect refusal(ring_stations(0), [ring(), feeder()]) == ring_refusal
  second = BadCall { train: "ring", train_index: 1, station: "A" }
  expect Timetable(ring_stations(0), [feeder(), ring()]) fails :takes_no_time(second)
}

test "calls with no times count toward the three stops" {
  var nonstop = ring()
  for edit call in nonstop.calls[1..3] { call = Call(call.station, none, none) }
  expect refusal(ring_stations(0), [nonstop, feeder()]) == ring_refusal
}

test "given a second to change or to go round, a ring is accepted and boarded just once" {
  (to_change, to_go_round) = each((1, 0), (0, 1))
  var circular = ring()
  circular.calls[3] = Call("A", clock(10, 0) + to_go_round, clock(10, 0) + to_go_round)
  railway = Timetable(ring_stations(to_change), [circular, feeder()])
  poster = railway.poster("C")
  expect poster.summaries_to("B")
    == [Summary { departs: clock(9, 50), arrives: clock(10, 0), changes: 1 }]
  expect poster.journeys_to("B")[0].legs.map(leg => leg.train) == ["feeder", "ring"]
}

test "three stops in no time are refused between two stations, unless either has a transfer time" {
  trains = [all_at_ten("back", "DA"), all_at_ten("out", "ABCD")]
  var places = stations("ABCD")
  expect refusal(places, trains) == "train out (index 1) takes no time over three stops after A"
  places[each(0, 3)].transfer_time = 1
  expect refusal(places, trains) is none
}

test "a second's transfer time closes the way back by another train" {
  trains = [all_at_ten("back", "DA"), all_at_ten("out", "ABCD")]
  railway = Timetable(stations("ABC") + stations("D", 1), trains)
  poster = railway.poster("C")
  expect poster.summaries_to("D")
    == [Summary { departs: clock(10, 0), arrives: clock(10, 0), changes: 0 }]
  expect poster.journeys_to("D")[0].legs.map(leg => leg.train) == ["out"]
  expect poster.journeys_to(each("A", "B")).is_empty()
}

test "two trains may cover three stops in no time between them" {
  railway = Timetable(stations("ABCD"), [all_at_ten("first", "ABC"), all_at_ten("second", "CD")])
  poster = railway.poster("A")
  expect poster.summaries_to("D")
    == [Summary { departs: clock(10, 0), arrives: clock(10, 0), changes: 1 }]
  expect poster.journeys_to("D")[0].legs.map(leg => leg.to) == ["C", "D"]
}

test "taking no time is reported after a train's other faults, and before a later train's" {
  var longer = ring()
  longer.calls.push(Call("Z", clock(10, 5), clock(10, 5)))
  expect refusal(ring_stations(0), [longer, feeder()])
    == "train ring (index 0) calls at Z, which isn't a station"
  longer.calls[4] = Call("Z", clock(9, 0), clock(9, 0))
  expect refusal(ring_stations(0), [longer, feeder()])
    == "train ring (index 0) goes back in time at Z"

  backward = train("feeder", [("C", clock(9, 50)), ("A", clock(9, 40))])
  expect refusal(ring_stations(0), [ring(), backward]) == ring_refusal
}

test "it refuses just what the model does, and for the same reason" (seed: u64) {
  for n in 0..20 {
    sample = mistyped(seed +% u64(n))
    if model.fault(sample) is some(fault) {
      expect Timetable(sample.stations, sample.trains, sample.walks) fails fault
    } else {
      expect refusal(sample.stations, sample.trains, sample.walks) is none
    }
  }
}

test "a journey can have hundreds of changes" {
  count = 300
  railway = Timetable(
    List.filled_by(count + 1, n => Station { name: "{n}", transfer_time: 1 }),
    List.filled_by(count, n => train("hop", [("{n}", 2 * n), ("{n + 1}", 2 * n + 1)])),
  )

  poster = railway.poster("0")
  expect poster.summaries_to("300") == [Summary { departs: 0, arrives: 599, changes: 299 }]
  expect poster.journeys_to("300")[0].legs.map(leg => leg.train_index)
    == List.filled_by(count, n => n)
}
