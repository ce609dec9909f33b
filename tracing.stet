// Follows listed journeys back from their destination, to find their trains.
//
// Most reads here miss the cache. So a destination's journeys go back side by side, a leg at a
// time, and their misses overlap.
part proofs/tracing

import ./network { SlotId }
import ./proofs/findings
import ./proofs/rides
import ./riding
import ./rounds { Boarding, Found }
import ./stitch { Label, Listing }
import ./width { Width }

// A Trip as the search has it, in slots. It starts where the one before it ends. A journey's last
// has no arrival slot, as its Label has the time.
pub data TracedTrip { departure: SlotId, arrival: SlotId, to: u32 }

// A journey that's been followed back to the trip at this position, which isn't its first.
data Cursor<N: Width> { position: Int, round: u32, boarding: Boarding<N> }

// Returns every trip, in order, of one journey to the destination after another.
pub fn trips_to<N: Width>(listing: Listing<N>, destination: u32) -> List<TracedTrip> {
  require destination < listing.network.station_count()
  spec steps = steps_to(listing, destination, listing.labels_to(destination))
  claim terminates
  claim result.size == steps.size
    and every at, step in steps { result[at] == traced_of(listing, step) }

  claim every trip in result { trip.departure < listing.network.departures.size }

  labels = listing.labels(destination)
  rounds = listing.rounds[..]
  start = listing.network.first_slots[listing.origin]
  proof steps_are_chained(listing, destination, labels.size)

  var cursors = List<Cursor<N>>(), trip_count = 0
  cursors.reserve(labels.size)
  for done, label in labels {
    invariant trip_count == steps_to(listing, destination, labels[..done]).size

    rounds[max(label.round, 1) - 1].found.prefetch(label.boarding.after.wide())
    trip_count = trip_count.checked_add(Int(rounds[label.round].changes) + 1)
      else panic("no list has room for so many trips")
    cursor = Cursor { position: trip_count - 1, round: label.round, boarding: label.boarding }
    proof one_more_end(listing, destination, done, cursors, cursor)
    cursors.push(cursor)
  }

  // Each trip is taken to leave from the origin, until one is found before it. Only a guess that's
  // wrong can wrap.
  spec ends = cursors
  prove are_ends(steps, ends)
  var trips = List.filled(trip_count, TracedTrip { departure: 0, arrival: 0, to: 0 }), left = 0
  for at in 0..cursors.size {
    invariant 0 <= left <= at and cursors.size == ends.size and trips.size == steps.size
    invariant every later in at..ends.size { cursors[later] == ends[later] }
    invariant every done in ends[..at] {
      trips[done.position] == guess_of(listing, steps[done.position])
    }

    invariant are_cursors(steps, 0, position_of(ends, at, steps.size), cursors[..left])

    cursor = cursors[at]

    trips[cursor.position] = TracedTrip {
      departure: start +% cursor.boarding.slot.wide(),
      arrival: 0,
      to: destination,
    }

    cursors[left] = cursor
    left += Int(rounds[cursor.round].changes > 0)
  }

  spec var depth = 0
  while left > 0 {
    invariant are_cursors(steps, depth, steps.size, cursors[..left])
      and are_traced(listing, steps, depth, 0, trips)
    decreases if left > 0 { steps.size - depth } else { 0 }

    prove depth < steps.size by {
      step_has_later(listing, destination, steps, cursors[0].position, 0)
    }

    left = go_back(
      listing,
      edit cursors[..left],
      edit trips,
      proof_only(Progress { destination, steps, depth }),
    )
    spec depth += 1
  }

  prove every at, step in steps { step.depth <= depth } by {
    if step.depth > depth { step_has_later(listing, destination, steps, at, depth) }
  }

  prove every at, trip in trips { trip.departure < listing.network.departures.size } by {
    step_has_times(listing, steps[at])
  }

  trips
}

// Takes each cursor back by one trip. Those with further to go move to the front, and it returns
// how many do.
inline fn go_back<N: Width>(
  listing: Listing<N>,
  edit active: [Cursor<N>],
  edit trips: [TracedTrip],
  progress: ProofOnly<Progress<N>>,
) -> Int {
  spec steps = progress.steps
  spec depth = progress.depth
  proved require depth >= 0, are_chained(listing, progress.destination, steps)
  proved require are_cursors(steps, depth, steps.size, active),
    are_traced(listing, steps, depth, 0, trips)
  claim 0 <= result <= active.size and are_cursors(steps, depth + 1, steps.size, active[..result])
  claim are_traced(listing, steps, depth + 1, 0, trips)

  rounds = listing.rounds[..]
  first_slots = listing.network.first_slots[..]
  departures = listing.network.departures[..]
  arrival_times = listing.network.arrival_times[..]
  start = first_slots[listing.origin]
  var left = 0
  for at in 0..active.size {
    spec next = position_of(old active, at, steps.size)

    invariant 0 <= left <= at
      and every later in at..active.size { active[later] == (old active)[later] }
    invariant are_cursors(steps, depth + 1, next - 1, active[..left])
      and are_traced(listing, steps, depth, next, trips)

    Cursor { position, round: later, boarding } = active[at]
    proof {
      prove is_chained(listing, progress.destination, steps, position)
      prove is_chained(listing, progress.destination, steps, position - 1)
      step_has_times(listing, steps[position])
      step_has_times(listing, steps[position - 1])
    }

    round = later - 1
    before = rounds[round].found[boarding.after.wide()]
    to = before.station.wide()
    arrival = first_slots[to] + before.arrival.wide()
    departure = first_slots[to] + boarding.slot.wide()
    goes_on = Int(rounds[round].changes > 0)
    rounds[round - goes_on].found.prefetch(before.boarding.after.wide())
    arrival_times.prefetch(arrival)
    departures.prefetch(departure)

    spec traced = trips
    spec moved = active[..left]
    trips[position].departure = departure
    trips[position - 1] = TracedTrip {
      departure: start +% before.boarding.slot.wide(),
      arrival,
      to,
    }

    active[left] = Cursor { position: position - 1, round, boarding: before.boarding }
    proof cursor_goes_back(listing, progress, old active, at, traced, trips, moved, active[left])
    left += goes_on
  }

  left
}
