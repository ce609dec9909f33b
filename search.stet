// Searches one window of departure times, from the latest to the earliest.
//
// Each departure time is searched in rounds, and each round adds one more train. An arrival only
// counts if it's earlier than all those found with no more trains, whether for this departure or a
// later one. The next round then boards just the trains that it catches and the arrival it beat
// didn't, since the others have been ridden already. So an earlier departure only costs as much as
// it gains.
//
// Ties go to the first train that's ridden, and trains are ridden in order of the station where
// they're boarded, and then of time. That order mustn't depend on what later departures found, or
// the trains that are listed would depend on where the window ends.
import bitset { BitSet }
import ./connections { far_connections }
import ./groups { Groups }
import ./known { Arrival, Known }
import ./network { Leaving, Network, SlotId }
import ./slots { Slot, no_slot }

// A journey to some station. Only its last train is stored, since the rest of it is the journey
// with the same departure and one change fewer to the station where that train is boarded.
pub data Label { departs: i32, arrives: i32, changes: u32, boarded_at: u32, boarding: SlotId }

data Boarding { station: u32, slot: SlotId }

const prefetch_distance = 8

type Search {
  origin: u32,
  // For each station, the arrival that this round has to beat.
  earliest: List<Slot>,
  // The stations where it has, and the ride that did it for each.
  improved: BitSet = BitSet.new(),
  rides: List<Boarding>,
  // The trains that this round rides.
  to_board: List<Boarding> = [],
  known: Known,
  found: List<(u32, Label)> = [],
}

// Returns, for each station, the journeys to it that no other in this window beats. They're listed
// latest first, and then by fewest changes. Each item of the window is all the departures from the
// origin at one time, and the latest has to be first.
pub fn search_window(network: Network, origin: u32, window: [[Leaving]]) -> Groups<Label> {
  stations = network.station_count()
  start = window.last()?.last()?.slot else 0
  var search = Search {
    origin,
    earliest: List.filled(stations, no_slot),
    rides: List.filled(stations, Boarding { station: 0, slot: 0 }),
    known: Known(stations, Arrival { station: origin, slot: start }),
  }

  for departures in window { search.leave_by(network, departures) }
  Groups.of(stations, search.found.map(pair => pair.0), at => search.found[at].1)
}

// Finds the journeys that begin with one of these departures, which are all at the same time.
fn Search.leave_by(edit self, network: Network, departures: [Leaving]) {
  @to_board = departures.map(departure => Boarding {
    station: @origin,
    slot: network.first_slots[@origin] + departure.slot,
  })

  var changes = 0
  while not @to_board.is_empty() {
    @known.begin_round(changes)
    @earliest.copy_from(@known.earliest())
    @ride(network)
    @alight(network, departures[0].time, changes)
    changes += 1
  }
}

// Rides each of the round's trains, as far as the next stop where it could be boarded. From there
// it either has been ridden or is about to be. So a train is boarded as late as it can be, and
// nobody is sent past a junction only to come back through it.
fn Search.ride(edit self, network: Network) {
  first_caught = @known.first_caught()
  for at, boarding in @to_board {
    if @to_board.get(at + prefetch_distance) is some(later) { network.hops.prefetch(later.slot) }
    var hop = network.hops[boarding.slot]
    loop {
      if hop.arrival < @earliest[hop.to] {
        @earliest[hop.to] = hop.arrival
        @rides[hop.to] = boarding
        @improved.add(hop.to)
      }

      if first_caught[hop.to] <= hop.onward { break }
      hop = network.hops[network.first_slots[hop.to] + hop.onward]
    }
  }

  @to_board.clear()
}

// Makes journeys of the round's improvements, and finds the trains that they newly catch.
fn Search.alight(edit self, network: Network, departs: i32, changes: Int) {
  var fresh = List<Arrival>()
  for station in @improved.iter() {
    slot = @earliest[station]
    first = Int(network.first_slots[station])
    arrives = network.arrival_times[first + slot]
    Boarding { station: boarded_at, slot: boarding } = @rides[station]
    @found.push(
      (u32(station), Label { departs, arrives, changes: u32(changes), boarded_at, boarding })
    )
    fresh.push(Arrival { station: u32(station), slot })

    already_caught = @known.earliest()[station]
    worthwhile = network.hops[first + slot].connections
    end = min(first + already_caught, network.first_slots[station + 1])
    if worthwhile >= far_connections {
      for id in first + slot..end {
        if network.waiting_from[id] <= slot {
          @to_board.push(Boarding { station: u32(station), slot: u32(id) })
        }
      }
    } else {
      var left = worthwhile
      while left != 0 {
        id = first + slot + left.trailing_zeros()
        if id < end {
          @to_board.push(Boarding { station: u32(station), slot: u32(id) })
        }

        left &= left - 1
      }
    }
  }

  @improved.clear()
  @known.improve(fresh, arrival => arrival)
}
