// Searches one window of departure times, from the latest to the earliest.
//
// Each departure time is searched in rounds, and each round adds one more train. An arrival only
// counts if it's earlier than all those found with no more trains, whether for this departure or a
// later one. The next round then boards just the trains that it catches and the arrival it beat
// didn't, since the others have been ridden already. So an earlier departure only costs as much as
// it gains.
//
// The window's latest departure may also wait at the origin for any later train. Stitching removes
// the journeys that do, but meanwhile they spare the earlier departures from finding what the rest
// of the day beats.
//
// Ties go to the first train that's ridden, and trains are ridden in order of the station where
// they're boarded, and then of time. That order mustn't depend on what later departures found, or
// the trains that are listed would depend on where the window ends.
import bitset { BitSet }
import ./connections { far_connections }
import ./known { Arrival, Known }
import ./network { Leaving, Network, SlotId }
import ./rounds { Boarding, Found, Round }
import ./slots { Slot, no_slot }

// What a window found: its rounds, latest first and then by fewest changes, and its best arrivals.
pub data Window { rounds: List<Round>, known: Known }

const prefetch_distance = 8

type Search {
  origin: u32,
  // For each station, the arrival that this round has to beat.
  earliest: List<Slot>,
  // The stations where it has, and the ride that did it for each.
  improved: BitSet = BitSet.new(),
  rides: List<Boarding>,
  // The trains that this round rides.
  to_board: List<(SlotId, Boarding)> = [],
  known: Known,
  rounds: List<Round> = [],
}

// Finds the journeys that no other in this window beats. Each item of the window is all the
// departures from the origin at one time, and the latest has to be first.
pub fn search_window(network: Network, origin: u32, window: [[Leaving]]) -> Window {
  stations = network.station_count()
  start = window.last()?.last()?.slot else 0
  var search = Search {
    origin,
    earliest: List.filled(stations, no_slot),
    rides: List.filled(stations, Boarding { after: 0, slot: 0 }),
    known: Known(stations, Arrival { station: origin, slot: start }),
  }

  var end = network.first_slots[origin + 1] - network.first_slots[origin]
  for together in window {
    first = together[together.size - 1]
    search.leave_by(network, first, end)
    end = first.slot
  }

  Window { rounds: take search.rounds, known: take search.known }
}

// Finds the journeys that begin with this departure, or a later one whose slot is before the end.
fn Search.leave_by(edit self, network: Network, first: Leaving, end: Slot) {
  for slot in reverse Int(first.slot)..Int(end) {
    id = network.first_slots[@origin] + u32(slot)
    if network.waiting_from[id] <= first.slot {
      @to_board.push((id, Boarding { after: 0, slot: u32(slot) }))
    }
  }

  var changes = 0
  while not @to_board.is_empty() {
    @known.begin_round(changes)
    @earliest.copy_from(@known.earliest())
    @ride(network)
    @alight(network, first.time, changes)
    changes += 1
  }
}

// Rides each of the round's trains, as far as the next stop where it could be boarded. From there
// it either has been ridden or is about to be. So a train is boarded as late as it can be, and
// nobody is sent past a junction only to come back through it.
fn Search.ride(edit self, network: Network) {
  first_caught = @known.first_caught()
  for at, (id, boarding) in @to_board {
    if @to_board.get(at + prefetch_distance) is some(later) { network.hops.prefetch(later.0) }
    var hop = network.hops[id]
    loop {
      if hop.arrival < @earliest[hop.to] {
        @earliest[hop.to] = hop.arrival
        @rides[hop.to] = boarding
        @improved.add(hop.to)
      }

      if first_caught[hop.to] <= hop.onward { break }
      hop = network.hops[network.first_slots[hop.to] + hop.onward]
    }
  }

  @to_board.clear()
}

// Makes journeys of the round's improvements, and finds the trains that they newly catch.
fn Search.alight(edit self, network: Network, departs: i32, changes: Int) {
  var found = List<Found>()
  for station in @improved.iter() {
    slot = @earliest[station]
    first = Int(network.first_slots[station])
    after = u32(found.size)
    found.push(Found { station: u32(station), arrival: slot, boarding: @rides[station] })

    already_caught = @known.earliest()[station]
    worthwhile = network.hops[first + slot].connections
    end = min(first + already_caught, network.first_slots[station + 1])
    if worthwhile >= far_connections {
      for id in first + slot..end {
        if network.waiting_from[id] <= slot {
          @to_board.push((u32(id), Boarding { after, slot: u32(id - first) }))
        }
      }
    } else {
      var left = worthwhile
      while left != 0 {
        id = first + slot + left.trailing_zeros()
        if id < end {
          @to_board.push((u32(id), Boarding { after, slot: u32(id - first) }))
        }

        left &= left - 1
      }
    }
  }

  @improved.clear()
  @known.improve(found, one => Arrival { station: one.station, slot: one.arrival })
  @rounds.push(Round { departs, changes: u32(changes), found })
}
