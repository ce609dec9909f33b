import /test/support/samples { stations }

fn checked(train: Train) -> List<u32> {
  check_train(train, 7, stations("AB"), number_stations(stations("AB")))
}

fn slow_train(calls: [Call]) -> Train { Train { name: "slow", calls } }

fn slow_at(station: Str) -> BadCall { BadCall { train: "slow", train_index: 7, station } }

test "stations are numbered in order, and no two may share a name" {
  a = Station { name: "A", transfer_time: 0 }
  b = Station { name: "B", transfer_time: 60 }
  numbered = number_stations([a, b])
  expect numbered.number_of("A") == 0 and numbered.number_of("B") == 1
  expect numbered.names.size == 2
  expect number_stations([a, b, a]) fails :repeated_station("A")
  expect number_stations([a, b, b, a]) fails :repeated_station("B")
}

// The claims and the models all start from a Call, so none of them would see a slip in making one.
test "a call holds just what it was given" (station: Text, arrives: Time?, departs: Time?) {
  expect Call(station, arrives, departs) == Call { station, arrives, departs }
}

test "a train may call twice at a station, take no time, or have no calls" {
  circular = slow_train([Call("B", none, 5), Call("A", 5, 5), Call("B", 9, none)])
  expect checked(circular) == [1, 0, 1]
  expect checked(slow_train([])).is_empty()
}

test "a call at an unknown station is refused" {
  train = slow_train([Call("A", none, 5), Call("C", 6, none)])
  expect checked(train) fails :unknown_station(slow_at("C"))
}

test "a train that goes back in time is refused" {
  last = each(Call("B", 4, none), Call("B", none, 4), Call("B", 7, 6))
  train = slow_train([each(Call("A", none, 5), Call("A", 5, none)), Call("A", none, none), last])
  expect checked(train) fails :runs_backward(slow_at("B"))
}

test "a train that goes back in time twice is refused at the first of those calls" {
  train = slow_train([Call("A", none, 5), Call("B", 4, 9), Call("A", 8, none)])
  expect checked(train) fails :runs_backward(slow_at("B"))
}

test "a refusal names the train, its position and the station" {
  call = BadCall { train: "1A05", train_index: 12, station: "York" }
  expect "{TimetableError.repeated_station("York")}" == "there are two stations named York"
  expect "{TimetableError.runs_backward(call)}" == "train 1A05 (index 12) goes back in time at York"
  expect "{TimetableError.takes_no_time(call)}"
    == "train 1A05 (index 12) takes no time over three stops after York"
  expect "{TimetableError.unknown_station(call)}"
    == "train 1A05 (index 12) calls at York, which isn't a station"
}
