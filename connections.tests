import /test/support/samples { network_of, stations, train }
import ./timetable { Call, Train }

// Returns the trains that are worth changing to at C, from one that arrives there from A and B.
fn worth_changing_to(others: [Train]) -> List<Text> {
  trains = [train("feeder", [("A", 0), ("B", 10), ("C", 20), ("D", 30)])] + others
  network = network_of(stations("ABCDEF", 2), trains)
  arrival =
    network.first_slots[2] + (network.arrival_times[network.first_slots[2]..].find(20) else 0)
  List
    .filled_by(connection_bits, n => n)
    .filter(n => (network.hops[arrival].connections >> n) % 2 == 1)
    .map(n => trains[network.departures[arrival + n].train].name)
}

test "a train that's outrun isn't worth changing to, but one that ties or overtakes is" {
  first = train("first", [("C", 25), ("E", 35), ("F", 45)])
  expect worth_changing_to([first, train("next", [("C", 26), ("E", 36), ("F", 46)])]) == ["first"]
  expect worth_changing_to([first, train("next", [("C", 26), ("F", 46)])]) == ["first"]
  expect worth_changing_to([first, train("next", [("C", 26), ("E", each(34, 35)), ("F", 46)])])
    == ["first", "next"]
}

test "a train isn't outrun by one that skips a station, or can't be caught" {
  slow = train("slow", [("C", 26), ("E", 36), ("F", 46)])
  expect worth_changing_to([train("fast", [("C", 25), ("F", 40)]), slow]) == ["fast", "slow"]
  missed = Train {
    name: "missed",
    calls: [Call("C", 21, each(some(21), none)), Call("E", 30, 30), Call("F", 40, none)],
  }

  expect worth_changing_to([missed, slow]) == ["slow"]
}

test "nobody changes to follow their own train, or to go back the way they came" {
  expect worth_changing_to([train("behind", [("C", 25), ("D", 35)])]).is_empty()
  expect worth_changing_to([train("back", [("C", 25), ("B", 35), ("E", 45)])]).is_empty()
}

test "going back is worthwhile on a train that can't be boarded at the previous station" {
  back = Train {
    name: "back",
    calls: [Call("C", none, 25), Call("B", 35, none), Call("E", 45, none)],
  }

  expect worth_changing_to([back]) == ["back"]
}
