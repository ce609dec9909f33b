// Where a passenger changes: nobody passes a station on two trains in a row, if they could have
// changed between them there.
import /journeys { Call, Station, Timetable }
import ./models/passenger { doubles_back }
import ./support/samples {
  Sample, branches, clock, crossings, loops, minute, rounded, stations, tangle, train, walk,
}

test "nobody is sent past a junction to come back through it" {
  railway = Timetable(stations("AJXB", 5), [
    train("out", [("A", 0), ("J", 10), ("X", 20)]),
    train("back", [("X", 30), ("J", 40), ("B", 50)]),
  ])

  poster = railway.poster("A")
  expect poster.journeys_to("B")[0].legs.map(leg => leg.to) == ["J", "B"]
}

// One train runs out through Junction to Far, and the next comes back through it.
fn junction() -> Sample {
  names = ["Ashby", "Junction", "Far", "Seaton", "Pier", "Quay", "Halt", "Slip"]
  Sample {
    stations: names.map(name => Station { name, transfer_time: 3 * minute }),
    trains: [
      train("up", [("Ashby", clock(8, 0)), ("Junction", clock(8, 30)), ("Far", clock(8, 50))]),
      train("down", [
        ("Far", clock(8, 53)),
        ("Junction", clock(9, 13)),
        ("Seaton", clock(10, 0)),
        ("Pier", clock(10, 15)),
      ]),
      train("boat", [("Pier", clock(10, 30)), ("Quay", clock(11, 0))]),
    ],
    walks: [walk("Seaton", "Pier", 5 * minute)],
  }
}

const changing_at_junction: List<Text> = [
  "up Ashby 08:00 to Junction 08:30",
  "down Junction 09:13 to Pier 10:15",
  "boat Pier 10:30 to Quay 11:00",
]

const changing_at_far: List<Text> = [
  "up Ashby 08:00 to Far 08:50",
  "down Far 08:53 to Pier 10:15",
  "boat Pier 10:30 to Quay 11:00",
]

test "a passenger who's spared a walk isn't carried past their junction and back" {
  expect junction().only_journey("Ashby", "Quay") == changing_at_junction
}

test "a passenger changes at the junction only if that allows its transfer time" {
  var railway = junction()
  railway.stations[1].transfer_time = 43 * minute
  expect railway.only_journey("Ashby", "Quay") == changing_at_junction
  railway.stations[1].transfer_time += each(1, minute)
  expect railway.only_journey("Ashby", "Quay") == changing_at_far
}

test "a passenger is carried past a junction where nobody can get off, or nobody can board" {
  var railway = junction()
  if each(true, false) {
    railway.trains[0].calls[1].arrives = none
  } else {
    railway.trains[1].calls[1].departs = none
  }

  expect railway.only_journey("Ashby", "Quay") == changing_at_far
}

test "a passenger changes at the junction, and not at a halt beyond it" {
  var railway = junction()
  railway.trains[0].calls.insert(2, Call("Halt", clock(8, 40), clock(8, 40)))
  railway.trains[1].calls.insert(1, Call("Halt", clock(9, 3), clock(9, 3)))
  expect railway.only_journey("Ashby", "Quay") == changing_at_junction
}

test "a passenger changes at the junction, though they still have to walk later" {
  var railway = junction()
  railway.walks.push(walk("Slip", "Pier", 2 * minute))
  railway.trains[1].calls[3].station = "Slip"
  expect railway.only_journey("Ashby", "Quay") == [
    "up Ashby 08:00 to Junction 08:30",
    "down Junction 09:13 to Slip 10:15",
    "walk Slip 10:15 to Pier 10:17",
    "boat Pier 10:30 to Quay 11:00",
  ]
}

// Leaving Far at 08:53 catches the second train both there and, on foot, at Seaton.
test "nobody with no walk to spare doubles back, where a walk would only just catch their train" {
  railway = Sample { ..junction(), walks: [walk("Far", "Seaton", 64 * minute)] }
  expect railway.only_journey("Ashby", "Quay") == changing_at_junction
}

// Getting off the second train at Slip and walking reaches Pier just as the train does.
test "nobody with no walk to spare doubles back, where a walk would be as quick as their train" {
  var railway = Sample { ..junction(), walks: [walk("Slip", "Pier", 75 * minute)] }
  railway.trains[1].calls.insert(1, Call("Slip", clock(9, 0), none))
  railway.stations.swap(1, each(1, 2))
  expect railway.only_journey("Ashby", "Quay") == changing_at_junction
}

// The first train runs out through J, and the last comes back through it 35 minutes later.
fn triangle(transfer_time_at_j: Int) -> Sample {
  Sample {
    stations: stations("AXYZ", 3 * minute) + stations("J", transfer_time_at_j),
    trains: [
      train("out", [("A", clock(8, 0)), ("J", clock(8, 10)), ("X", clock(8, 20))]),
      train("across", [("X", clock(8, 25)), ("Y", clock(8, 30))]),
      train("back", [("Y", clock(8, 35)), ("J", clock(8, 45)), ("Z", clock(9, 0))]),
    ],
  }
}

fn Sample.with_walk_across(take self) -> Sample {
  _ = @trains.remove(1)
  @walks.push(walk("X", "Y", 10 * minute))
  self
}

const changing_at_j: List<Text> = ["out A 08:00 to J 08:10", "back J 08:45 to Z 09:00"]

test "a journey passes a station twice by three trains, only if it can't change there" {
  expect triangle(35 * minute).only_journey("A", "Z") == changing_at_j
  expect triangle(36 * minute).only_journey("A", "Z")
    == ["out A 08:00 to X 08:20", "across X 08:25 to Y 08:30", "back Y 08:35 to Z 09:00"]
}

test "a journey passes a station twice with a walk between, only if it can't change there" {
  expect triangle(35 * minute).with_walk_across().only_journey("A", "Z") == changing_at_j
  expect triangle(36 * minute).with_walk_across().only_journey("A", "Z")
    == ["out A 08:00 to X 08:20", "walk X 08:20 to Y 08:30", "back Y 08:35 to Z 09:00"]
}

test "a junction isn't passed if the next train is back from it in the very same second" {
  instant = clock(8, 40)
  var railway = Sample {
    stations: stations("AJFZ", 3 * minute),
    trains: [
      train("up", [("A", clock(8, 0)), ("J", clock(8, 20)), ("F", clock(8, 30))]),
      train("down", [("F", instant), ("J", instant), ("F", instant), ("Z", clock(9, 0))]),
    ],
  }

  expect railway.only_journey("A", "Z") == ["up A 08:00 to F 08:30", "down F 08:40 to Z 09:00"]
  _ = railway.trains[1].calls.remove(2)
  expect railway.only_journey("A", "Z") == ["up A 08:00 to J 08:20", "down J 08:40 to Z 09:00"]
}

test "a change needn't be where there's most time in hand" {
  railway = Sample {
    stations: stations("AJLZ", 3 * minute),
    trains: [
      train("up", [("A", clock(8, 0)), ("J", clock(8, 30)), ("L", clock(8, 50))]),
      train("on", [("J", clock(8, 45)), ("L", clock(8, 53)), ("Z", clock(9, 30))]),
    ],
  }

  expect railway.only_journey("A", "Z") == ["up A 08:00 to L 08:50", "on L 08:53 to Z 09:30"]
}

test "nobody passes a station on two trains in a row, if they could have changed there" (
  seed: u64,
) {
  // Few journeys come near to doing so, so each run tries several railways.
  for n in 0..5 {
    own_seed = seed +% u64(n)
    for plain in [
      branches(own_seed),
      crossings(own_seed),
      tangle(own_seed, 9, 9),
      rounded(own_seed),
      loops(own_seed),
    ] {
      for railway in [plain, plain.with_walks(own_seed, 8)] {
        railway.each_journey(railway.stations, (_, _, journey) => {
          expect not doubles_back(railway, journey)
        })
      }
    }
  }
}
