// Checks railways on each side of the size where stations and slots stop fitting in 16 bits, and
// some with very long trains.
import journeys { Call, Station, Summary, Timetable, Train, Walk }
import ./support/scripts { check }

fn numbered_stations(count: Size) -> List<Station> {
  List.filled_by(count, n => Station { name: "{n}", transfer_time: 1 })
}

fn shuttle(start: Int, departs: Int, arrives: Int) -> Train {
  Train {
    name: "shuttle",
    calls: [Call("{start}", none, departs), Call("{start + 1}", arrives, none)],
  }
}

// Every station needs one more change than the last.
fn check_long_line(count: Size) {
  last = count - 1
  trains = List.filled_by(last, n => shuttle(n, 2 * n, 2 * n + 1))
  timetable = Timetable(numbered_stations(count), trains)
  poster = timetable.poster("0")
  expected = [Summary { departs: 0, arrives: 2 * last - 1, changes: last - 1 }]
  check(poster.summaries_to("{last}") == expected, "the end of a long line is reached")
  taken = poster.journeys_to("{last}")[0].legs.map(leg => Int(leg.train_index))
  check(taken == List.filled_by(last, n => n), "the journey takes every train in turn")
}

// Every call at the junction takes two slots, as all the trains arrive before any leaves.
fn check_busy_junction(count: Size) {
  trains = List.filled_by(count, n => Train {
    name: "through",
    calls: [
      Call("0", none, n),
      Call("1", count + n, 2 * count + n),
      Call("2", 3 * count + n, none),
    ],
  })

  timetable = Timetable(numbered_stations(3), trains)
  poster = timetable.poster("0")
  inward = List.filled_by(count, n => Summary { departs: n, arrives: count + n, changes: 0 })
  check(poster.summaries_to("1") == inward, "every train to a busy junction is listed")

  var through =
    List.filled_by(count, n => Summary { departs: n, arrives: 3 * count + n, changes: 0 })
  through.insert(count - 1, Summary { departs: count - 1, arrives: 3 * count, changes: 1 })
  check(poster.summaries_to("2") == through, "a change from the last train to the first is listed")
}

// The train leaves every call at time 0, so each could be the start of three stops in no time. Only
// its last call has an arrival. Trying every pair of calls would take far too long.
fn check_long_train(count: Size, arrives: Int) {
  stations = List.filled_by(count, n => Station { name: "{n}", transfer_time: 0 })
  last = "{count - 1}"
  calls = List.filled_by(count - 1, n => Call("{n}", none, 0)) + [Call(last, arrives, none)]
  timetable = Timetable(stations, [Train { name: "long", calls }]) catch :takes_no_time(call) {
    check(arrives == 0 and call.station == "0", "a long train is refused only if it takes no time")
    return
  }

  check(arrives > 0, "a long train that takes no time is refused")
  expected = [Summary { departs: 0, arrives, changes: 0 }]
  check(timetable.poster("0").summaries_to(last) == expected, "a long train is ridden to its end")
}

// No train calls at the square, but walking gives it two calls for each of the junction's.
fn check_busy_square(count: Size) {
  trains = List.filled_by(count, n => Train {
    name: "through",
    calls: [Call("0", none, n), Call("1", n + 10, n + 10), Call("2", n + 20, none)],
  })

  walks = [Walk { from: "1", to: "3", time: 2 }, Walk { from: "3", to: "1", time: 2 }]
  timetable = Timetable(numbered_stations(4), trains, walks)
  inward = List.filled_by(count, n => Summary { departs: n, arrives: n + 12, changes: 0 })
  check(timetable.poster("0").summaries_to("3") == inward, "every train leads to a busy square")

  poster = timetable.poster("3")
  outward = List.filled_by(count, n => (n + 7, n + 10, n))
  taken = poster.journeys_to("2").map(one => {
    (Int(one.departs), Int(one.legs[1].departs), Int(one.legs[1].train_index))
  })

  check(taken == outward, "every train can be caught from a busy square")
}

// Each train shuttles between two stations before it goes on to a third. Any of the first's calls
// is within a walk of half of the second's, so trying every pair would take far too long.
fn check_long_change(count: Size) {
  trains = [0, 1].map(n => {
    start = 2 * count * n
    shuttling = List.filled_by(count, at => Call("{4 * n + 1 + at % 2}", start + at, start + at))
    calls = [Call("{4 * n}", none, start)] + shuttling + [Call("{4 * n + 3}", start + count, none)]
    Train { name: "long", calls }
  })

  walks = [("1", "5", 9), ("2", "6", 8), ("3", "5", 2)].map(((from, to, time)) => {
    Walk { from, to, time }
  })

  timetable = Timetable(numbered_stations(8), trains, walks)
  poster = timetable.poster("0")
  walked = poster.journeys_to("7")[0].legs.filter(leg => leg.is_walk())
  check(walked.map(leg => leg.from) == ["3"], "the shortest walk between long trains is found")
}

// One train runs out along a line, and the other comes all the way back and goes on to a branch,
// which spares a walk. They could change at any station, so trying every pair would take too long.
fn check_long_way_back(count: Size) {
  (branch, pier, quay) = (count, count + 1, count + 2)
  out = List.filled_by(count, n => Call("{n}", n, n))
  back = List.filled_by(count + 1, n => {
    Call("{if n < count - 1 { count - 1 - n } else { n + 1 }}", count + n, count + n)
  })

  boat = shuttle(pier, 3 * count, 3 * count + 1)
  trains = [Train { name: "out", calls: out }, Train { name: "back", calls: back }, boat]
  walks = [Walk { from: "{branch}", to: "{pier}", time: 5 }]
  timetable = Timetable(numbered_stations(quay + 1), trains, walks)
  poster = timetable.poster("0")
  ends = poster.journeys_to("{quay}")[0].legs.map(leg => leg.to)
  check(ends == ["1", "{pier}", "{quay}"], "nobody rides a long line out and back")
}

// Each train starts where the last one ended, and then calls at a station that's a walk from there.
fn check_many_changes(count: Size) {
  trains = List.filled_by(count, n => Train {
    name: "short",
    calls: [0, 1, 2].map(at => Call("{2 * n + at}", 10 * n + at, 10 * n + at)),
  })

  walks = List.filled_by(count, n => Walk { from: "{2 * n}", to: "{2 * n + 1}", time: 5 })
  timetable = Timetable(numbered_stations(2 * count + 1), trains, walks)
  poster = timetable.poster("0")
  taken = poster.journeys_to("{2 * count}")[0].legs.map(leg => Int(leg.train_index))
  check(taken == List.filled_by(count, n => n), "a long journey is spared every walk")
}

fn main() {
  for count in [65_535, 65_536, 65_537] { check_long_line(count) }
  for count in [32_767, 32_768, 32_769, 70_000] { check_busy_junction(count) }
  for count in [16_383, 16_384, 40_000] { check_busy_square(count) }
  for arrives in [0, 1] { check_long_train(1_000_000, arrives) }
  check_long_change(1_000_000)
  check_long_way_back(1_000_000)
  check_many_changes(20_000)
}
