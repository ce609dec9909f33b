// Follows listed journeys back from their destination, to find their trains.
import ./network { Network, SlotId }
import ./rounds { Boarding, Round }
import ./stitch { Label }
import ./width { Width }

// The start of a leg: the station, the slot in which the passenger got there unless it's the
// origin, and the slot in which they leave.
pub data Change { station: u32, arrival: SlotId, departure: SlotId }

// A journey that has been followed back to a round, whose Change goes at this position.
data Cursor<N: Width> { position: Size, round: u32, boarding: Boarding<N> }

// Returns the start of every leg, in order, for one journey after another.
//
// Most steps miss the cache. So the journeys go back side by side, a leg at a time, and their
// misses overlap.
pub fn trace_back<N: Width>(
  network: Network<N>,
  rounds: [Round<N>],
  origin: u32,
  labels: [Label<N>],
) -> List<Change> {
  var leg_count = 0
  var cursors = labels.map(label => {
    leg_count += Int(rounds[label.round].changes) + 1
    Cursor { position: leg_count - 1, round: label.round, boarding: label.boarding }
  })

  var changes = List.filled(leg_count, Change { station: 0, arrival: 0, departure: 0 })
  while not cursors.is_empty() {
    var left = 0
    for at in 0..cursors.size {
      Cursor { position, round, boarding } = cursors[at]
      if rounds[round].changes == 0 {
        departure = network.first_slots[origin] + boarding.slot.wide()
        changes[position] = Change { station: origin, arrival: departure, departure }
        continue
      }

      before = rounds[round - 1].found[boarding.after.wide()]
      first = network.first_slots[before.station.wide()]
      change = Change {
        station: before.station.wide(),
        arrival: first + before.arrival.wide(),
        departure: first + boarding.slot.wide(),
      }

      network.arrival_times.prefetch(change.arrival)
      network.departures.prefetch(change.departure)
      changes[position] = change
      cursors[left] = Cursor { position: position - 1, round: round - 1, boarding: before.boarding }
      left += 1
    }

    cursors.truncate(left)
  }

  changes
}
