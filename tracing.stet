// Follows listed journeys back from their destination, to find their trains.
//
// Most reads here miss the cache. So a destination's journeys go back side by side, a leg at a
// time, and their misses overlap.
import ./network { SlotId }
import ./rounds { Boarding }
import ./stitch { Listing }
import ./width { Width }

// A journey's last ride has no arrival slot, as its Label has the time.
pub data Ride { departure: SlotId, arrival: SlotId, to: u32 }

// A journey that's been followed back to the ride at this position, which isn't its first.
data Cursor<N: Width> { position: Int, round: u32, boarding: Boarding<N> }

// Returns every ride, in order, of one journey to the destination after another.
pub fn rides_to<N: Width>(listing: Listing<N>, origin: u32, destination: u32) -> List<Ride> {
  labels = listing.labels(destination)
  rounds = listing.rounds[..]
  first_slots = listing.network.first_slots[..]
  departures = listing.network.departures[..]
  arrival_times = listing.network.arrival_times[..]
  start = first_slots[origin]

  var ride_count = 0
  var cursors = labels.map(label => {
    rounds[max(label.round, 1) - 1].found.prefetch(label.boarding.after.wide())
    ride_count += Int(rounds[label.round].changes) + 1
    Cursor { position: ride_count - 1, round: label.round, boarding: label.boarding }
  })

  // Each ride is taken to leave from the origin, until one is found before it.
  var rides = List.filled(ride_count, Ride { departure: 0, arrival: 0, to: 0 }), left = 0
  for at in 0..cursors.size {
    cursor = cursors[at]
    rides[cursor.position] = Ride {
      departure: start + cursor.boarding.slot.wide(),
      arrival: 0,
      to: destination,
    }

    cursors[left] = cursor
    left += Int(rounds[cursor.round].changes > 0)
  }

  while left > 0 {
    edit active = cursors[..left]
    left = 0
    for at in 0..active.size {
      Cursor { position, round: later, boarding } = active[at]
      round = later - 1
      before = rounds[round].found[boarding.after.wide()]
      to = before.station.wide()
      arrival = first_slots[to] + before.arrival.wide()
      departure = first_slots[to] + boarding.slot.wide()
      goes_on = Int(rounds[round].changes > 0)
      rounds[round - goes_on].found.prefetch(before.boarding.after.wide())
      arrival_times.prefetch(arrival)
      departures.prefetch(departure)

      rides[position].departure = departure
      rides[position - 1] = Ride { departure: start + before.boarding.slot.wide(), arrival, to }
      active[left] = Cursor { position: position - 1, round, boarding: before.boarding }
      left += goes_on
    }
  }

  rides
}
