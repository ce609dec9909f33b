// Bad stations and trains are refused, and so are unknown names. Bad walks are in walks.tests.
import /journeys { BadCall, Call, NoSuchStation, Seconds, Station, Summary, Timetable, Train }
import ./models/model
import ./support/samples { clock, mistyped, refusal, stations, train }

test "a misspelled station is an error, and not an empty list" {
  railway = Timetable(stations("AB"), [])
  expect railway.poster("a") fails NoSuchStation { name: "a" }
  expect railway.poster("A").summaries_to("b") fails NoSuchStation { name: "b" }
  expect "{NoSuchStation { name: "b" }}" == "there's no station named b"
}

test "a railway may have no stations at all" {
  railway = Timetable([], [train("ghost", [])])
  expect railway.poster("") fails NoSuchStation { name: "" }
}

test "a bad timetable is refused" {
  expect Timetable(stations("AA"), []) fails :repeated_station("A")
  expect Timetable(stations("A"), [train("x", [("B", 0)])]) fails :unknown_station(_)
  expect Timetable(stations("AB"), [train("x", [("A", 1), ("B", 0)])]) fails :runs_backward(_)
}

test "of several bad trains, the first is the one that's named" {
  trains = List.filled_by(100, n => train("{n}", [("A", 1), (if n < 40 { "B" } else { "C" }, 2)]))
  expect Timetable(stations("AB"), trains) fails :unknown_station(BadCall {
    train: "40",
    train_index: 40,
    station: "C",
  })
}

test "a refusal tells apart trains that share a name" {
  var trains: List<Train> = [
    train("shuttle", [("A", clock(8, 0)), ("B", clock(8, 10))]),
    train("shuttle", [("A", clock(9, 0)), ("Z", clock(9, 10))]),
    train("shuttle", [("A", clock(10, 0)), ("B", clock(9, 50))]),
  ]

  expect refusal(stations("ABB"), trains) == "there are two stations named B"
  expect refusal(stations("AB"), trains)
    == "train shuttle (index 1) calls at Z, which isn't a station"
  trains[1].calls[1].station = "B"
  expect refusal(stations("AB"), trains) == "train shuttle (index 2) goes back in time at B"
}

// B and C have a transfer time of five minutes.
fn ring_stations(transfer_time_at_a: Seconds) -> List<Station> {
  stations("A", transfer_time_at_a) + stations("BC", 5 * 60)
}

// Makes a train that calls at each letter's station at 10:00.
fn all_at_ten(name: Str, letters: Str) -> Train {
  Train { name, calls: letters.char_list().map(at => Call("{at}", clock(10, 0), clock(10, 0))) }
}

fn ring() -> Train { all_at_ten("ring", "ABCA") }

fn feeder() -> Train { train("feeder", [("C", clock(9, 50)), ("A", clock(9, 55))]) }

const ring_refusal = "train ring (index 0) takes no time over three stops after A"

test "nobody is told to ride a ring to its end, and board it again at its start" {
  expect refusal(ring_stations(0), [ring(), feeder()]) == ring_refusal
  second = BadCall { train: "ring", train_index: 1, station: "A" }
  expect Timetable(ring_stations(0), [feeder(), ring()]) fails :takes_no_time(second)
}

test "calls with no times count toward the three stops" {
  var nonstop = ring()
  for edit call in nonstop.calls[1..3] { call = Call(call.station, none, none) }
  expect refusal(ring_stations(0), [nonstop, feeder()]) == ring_refusal
}

test "given a second to change or to go round, a ring is accepted and boarded just once" {
  (to_change, to_go_round) = each((1, 0), (0, 1))
  var circular = ring()
  circular.calls[3] = Call("A", clock(10, 0) + to_go_round, clock(10, 0) + to_go_round)
  railway = Timetable(ring_stations(to_change), [circular, feeder()])
  poster = railway.poster("C")
  expect poster.summaries_to("B")
    == [Summary { departs: clock(9, 50), arrives: clock(10, 0), changes: 1 }]
  expect poster.journeys_to("B")[0].legs.map(leg => leg.train) == ["feeder", "ring"]
}

test "three stops in no time are refused between two stations, unless either has a transfer time" {
  trains = [all_at_ten("back", "DA"), all_at_ten("out", "ABCD")]
  var places = stations("ABCD")
  expect refusal(places, trains) == "train out (index 1) takes no time over three stops after A"
  places[each(0, 3)].transfer_time = 1
  expect refusal(places, trains) is none
}

test "a second's transfer time closes the way back by another train" {
  trains = [all_at_ten("back", "DA"), all_at_ten("out", "ABCD")]
  railway = Timetable(stations("ABC") + stations("D", 1), trains)
  poster = railway.poster("C")
  expect poster.summaries_to("D")
    == [Summary { departs: clock(10, 0), arrives: clock(10, 0), changes: 0 }]
  expect poster.journeys_to("D")[0].legs.map(leg => leg.train) == ["out"]
  expect poster.journeys_to(each("A", "B")).is_empty()
}

test "two trains may cover three stops in no time between them" {
  railway = Timetable(stations("ABCD"), [all_at_ten("first", "ABC"), all_at_ten("second", "CD")])
  poster = railway.poster("A")
  expect poster.summaries_to("D")
    == [Summary { departs: clock(10, 0), arrives: clock(10, 0), changes: 1 }]
  expect poster.journeys_to("D")[0].legs.map(leg => leg.to) == ["C", "D"]
}

test "taking no time is reported after a train's other faults, and before a later train's" {
  var longer = ring()
  longer.calls.push(Call("Z", clock(10, 5), clock(10, 5)))
  expect refusal(ring_stations(0), [longer, feeder()])
    == "train ring (index 0) calls at Z, which isn't a station"
  longer.calls[4] = Call("Z", clock(9, 0), clock(9, 0))
  expect refusal(ring_stations(0), [longer, feeder()])
    == "train ring (index 0) goes back in time at Z"

  backward = train("feeder", [("C", clock(9, 50)), ("A", clock(9, 40))])
  expect refusal(ring_stations(0), [ring(), backward]) == ring_refusal
}

test "a timetable is refused just when the model refuses it, and for the same reason" (seed: u64) {
  for n in 0..20 {
    sample = mistyped(seed +% u64(n))
    if model.fault(sample) is some(fault) {
      expect Timetable(sample.stations, sample.trains, sample.walks) fails fault
    } else {
      expect refusal(sample.stations, sample.trains, sample.walks) is none
    }
  }
}
