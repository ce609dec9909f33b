import /test/models/model { outcome }
import /test/support/samples { Sample, network_of, stations, tangle, train }

// Searches from the first station, with a window for each departure time.
fn windows_of(network: Network<u16>) -> List<Window<u16>> {
  search.departures_from(network, 0).map(first => search.search_window(network, 0, [first]))
}

fn listed_at(listing: Listing<u16>, station: Size) -> List<model.Outcome> {
  listing.labels(station).map(label => {
    round = listing.rounds[label.round]
    outcome(round.departs, label.arrives, round.changes)
  })
}

// Makes a railway with just these journeys from A to Z, each on its own line, and stitches them.
fn stitched(journeys: [model.Outcome]) -> List<model.Outcome> {
  var railway = Sample { stations: stations("AZ"), trains: [] }
  for journey in journeys {
    var at = Text("A")
    for _ in 0..journey.changes {
      next = "{Char(u8(95 + railway.stations.size))}"
      railway.stations.append(stations(next))
      railway.trains.push(train("on", [(at, journey.departs), (next, journey.departs)]))
      at = next
    }

    railway.trains.push(train("last", [(at, journey.departs), ("Z", journey.arrives)]))
  }

  network = network_of(railway.stations, railway.trains)
  listed_at(stitch(network, 0, windows_of(network)), 1)
}

test "a journey is dropped if a later window does as well" {
  beaten = each(outcome(5, 50, 1), outcome(5, 51, 1), outcome(5, 50, 2))
  expect stitched([outcome(10, 50, 1), beaten]) == [outcome(10, 50, 1)]
}

test "a journey is kept if it arrives sooner or has fewer changes" {
  better = each(outcome(5, 49, 9), outcome(5, 99, 0))
  expect stitched([outcome(10, 50, 1), better]) == [better, outcome(10, 50, 1)]
}

test "a journey can be beaten from several windows away" {
  expect stitched([outcome(30, 90, 0), outcome(20, 40, 2), outcome(15, 99, 3), outcome(10, 95, 1)])
    == [outcome(20, 40, 2), outcome(30, 90, 0)]
}

test "stitching keeps exactly the windows' journeys that no other beats, once each" (seed: u64) {
  railway = tangle(seed, 7, 20)
  network = network_of(railway.stations, railway.trains)
  windows = windows_of(network)
  var all = List.filled(7, List<model.Outcome>())
  for round in windows.flat_map(window => window.rounds) {
    for found in round.found {
      arrives = network.arrival_times[network.first_slots[found.station] + found.arrival]
      all[found.station].push_unique(outcome(round.departs, arrives, round.changes))
    }
  }

  listing = stitch(network, 0, windows)
  for station, outcomes in all {
    expect listed_at(listing, station) == model.unbeaten(outcomes)
  }
}
