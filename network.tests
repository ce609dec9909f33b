import /test/support/samples { Sample, network_of, stations, tangle, train }

test "a station's departures are latest first, and leave out trains that end there" {
  network = network_of(stations("AB"), [
    train("late", [("A", 30), ("B", 50)]),
    train("canceled", []),
    train("cut short", [("A", 0)]),
    train("early", [("A", 0), ("B", 20)]),
    train("returning", [("B", 0), ("A", 20)]),
  ])

  expect network.leaving(0).map(each => network.departures[each.slot].train) == [0, 3]
  expect network.leaving(1) == [Leaving { slot: 0, time: 0 }]
}

test "every call has its own arrival, departure and connections" (seed: u64) {
  railway = tangle(seed, 4, 6)
  network = network_of(railway.stations, railway.trains)
  for station in 0..4 {
    var boardings = List<(Int, Int, Int)>()
    for number, train in railway.trains {
      for at, call in train.calls[..train.calls.size - 1] {
        if call.station == "s{station}" and call.departs is some(time) {
          boardings.push((time, number, at))
        }
      }
    }

    leaving = network.leaving(station).reversed()
    expect leaving.size == boardings.size
    for position, (time, number, at) in boardings.sorted() {
      expect leaving[position].time == time
      follow(network, railway, network.first_slots[station] + leaving[position].slot, number, at)
    }
  }
}

// Compares the hops from a slot with the rest of a train's calls.
fn follow(network: Network<u16>, railway: Sample, first: SlotId, number: Int, boarded: Int) {
  called = railway.trains[number].calls
  var id = first
  for at in boarded + 1..called.size {
    departs = i32(called[at - 1].departs else no_time)
    expect network.departures[id] == Departure { time: departs, train: u32(number) }
    hop = network.hops[id]
    expect "s{hop.to}" == called[at].station
    if called[at].arrives is some(time) {
      expect network.arrival_times[network.first_slots[hop.to] + hop.arrival] == time
      ready = time + railway.transfer_time(called[at].station)
      expect network.leaving(hop.to).all(next => (next.slot >= hop.arrival) == (next.time >= ready))
    } else {
      expect hop.arrival == u16.max_value()
    }

    expect (hop.onward == u16.max_value()) == (at == called.size - 1)
    if hop.onward != u16.max_value() { id = network.first_slots[hop.to] + hop.onward }
  }
}
