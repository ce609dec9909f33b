// Why following the journeys back side by side gives each its own trips.
part of tracing

// A journey that a listed one extends by `depth` more trips.
pub spec data Step<N: Width> { round: Int, changes: Int, depth: Int, found: Found<N> }

spec data Progress<N: Width> { destination: Int, steps: List<Step<N>>, depth: Int }

pub spec fn step_before<N: Width>(listing: Listing<N>, step: Step<N>) -> Step<N> {
  round = listing.rounds.get(step.round - 1) else return Step { ..step, changes: step.changes - 1 }
  found = round.found.get(step.found.boarding.after.wide()) else step.found
  Step { round: step.round - 1, changes: step.changes - 1, depth: step.depth + 1, found }
}

pub spec fn last_step<N: Width>(listing: Listing<N>, destination: Int, label: Label<N>) -> Step<N> {
  found = stitch.found_for(listing.rounds, label, destination)
    else Found { station: N.no_slot, arrival: N.no_slot, boarding: label.boarding }
  Step { round: label.round, changes: listing.outcome(label).changes, depth: 0, found }
}

// The steps that lead to this one, and then the step itself.
pub spec fn steps_of<N: Width>(listing: Listing<N>, step: Step<N>) -> [Step<N>] {
  decreases step.changes
  claim result.size == max(step.changes, 0) + 1 and result[result.size - 1] == step

  if step.changes <= 0 { [step] } else { steps_of(listing, step_before(listing, step)) + [step] }
}

pub spec fn steps_to<N: Width>(
  listing: Listing<N>,
  destination: Int,
  labels: [Label<N>],
) -> [Step<N>] {
  last = labels.last() else return []
  steps_to(listing, destination, labels[..labels.size - 1])
    + steps_of(listing, last_step(listing, destination, last))
}

pub spec fn boarded_at<N: Width>(listing: Listing<N>, step: Step<N>) -> Int {
  if step.changes > 0 { step_before(listing, step).found.station.wide() } else { listing.origin }
}

pub spec fn traced_of<N: Width>(listing: Listing<N>, step: Step<N>) -> TracedTrip {
  traced_from(listing, boarded_at(listing, step), step)
}

spec fn guess_of<N: Width>(listing: Listing<N>, step: Step<N>) -> TracedTrip {
  traced_from(listing, listing.origin, step)
}

spec fn traced_from<N: Width>(listing: Listing<N>, station: Int, step: Step<N>) -> TracedTrip {
  Found { station: to, arrival, boarding } = step.found
  TracedTrip {
    departure: u32.wrap(listing.network.first_slot(station) + boarding.slot.wide()),
    arrival: if step.depth == 0 { 0 } else { u32.wrap(listing.network.id_of(to, arrival)) },
    to: to.wide(),
  }
}

// The step is a journey of its round, and stitching kept it.
pub spec fn is_real<N: Width>(listing: Listing<N>, step: Step<N>) -> Bool {
  listing.rounds.get(step.round) is some(round)
    and round.changes == step.changes
    and round.found.has(step.found)
    and step.found.arrival != N.no_slot
    and step.depth >= 0
}

// Each step but a journey's first comes just after the one that it extends.
pub spec fn is_chained<N: Width>(
  listing: Listing<N>,
  destination: Int,
  steps: [Step<N>],
  at: Int,
) -> Bool {
  require 0 <= at < steps.size

  step = steps[at]
  is_real(listing, step)
    and (step.changes == 0 or (at > 0 and steps[at - 1] == step_before(listing, step)))
    and if step.depth == 0 {
      step.found.station.wide() == destination
    } else {
      at + 1 < steps.size and steps[at + 1].changes > 0 and steps[at + 1].depth + 1 == step.depth
    }
}

spec fn are_chained<N: Width>(listing: Listing<N>, destination: Int, steps: [Step<N>]) -> Bool {
  every at in 0..steps.size { is_chained(listing, destination, steps, at) }
}

pub proof fn real_step_before<N: Width>(listing: Listing<N>, step: Step<N>) {
  require is_real(listing, step)

  spec before = step_before(listing, step)
  claim if step.changes == 0 {
    findings.is_first_ride(
      listing.network,
      listing.origin,
      listing.rounds[step.round].departs,
      step.found,
    )
  } else {
    is_real(listing, before)
      and before.depth == step.depth + 1
      and listing.rounds[before.round].departs == listing.rounds[step.round].departs
      and findings.extends_late(
        listing.network,
        listing.origin,
        listing.rounds[step.round],
        listing.rounds[step.round - 1].found,
        step.found,
      )
  }
}

pub proof fn steps_lead_up<N: Width>(listing: Listing<N>, last: Step<N>) {
  require is_real(listing, last)
  decreases last.changes

  spec steps = steps_of(listing, last)
  claim every at, step in steps {
    is_real(listing, step)
      and step.changes == at
      and step.depth == last.depth + last.changes - at
      and listing.rounds[step.round].departs == listing.rounds[last.round].departs
  }

  claim every at in 1..steps.size { steps[at - 1] == step_before(listing, steps[at]) }

  if last.changes > 0 { steps_lead_up(listing, step_before(listing, last)) }
}

pub proof fn last_step_is_real<N: Width>(listing: Listing<N>, destination: Int, label: Label<N>) {
  require listing.labels_to(destination).has(label)

  spec step = last_step(listing, destination, label)
  claim is_real(listing, step)
    and step.found.station.wide() == destination
    and step.found.boarding == label.boarding
  claim label.arrives == listing.network.arrival_time(step.found.station, step.found.arrival)

  listing.knows_labels(destination)
}

proof fn steps_are_chained<N: Width>(listing: Listing<N>, destination: Int, count: Int) {
  spec labels = listing.labels_to(destination)

  require 0 <= count <= labels.size
  decreases count

  claim are_chained(listing, destination, steps_to(listing, destination, labels[..count]))

  if count > 0 {
    steps_are_chained(listing, destination, count - 1)
    last_step_is_real(listing, destination, labels[count - 1])
    last = last_step(listing, destination, labels[count - 1])
    steps_lead_up(listing, last)
  }
}

// A step is followed by one at each lesser depth.
proof fn step_has_later<N: Width>(
  listing: Listing<N>,
  destination: Int,
  steps: [Step<N>],
  at: Int,
  depth: Int,
) {
  require are_chained(listing, destination, steps),
    0 <= at < steps.size,
    0 <= depth <= steps[at].depth
  decreases steps.size - at

  spec later = at + steps[at].depth - depth
  claim later < steps.size
    and steps[later].depth == depth
    and (later == at or steps[later].changes > 0)

  if depth < steps[at].depth { step_has_later(listing, destination, steps, at + 1, depth) }
}

spec fn is_cursor<N: Width>(steps: [Step<N>], depth: Int, cursor: Cursor<N>) -> Bool {
  steps.get(cursor.position) is some(step)
    and step.depth == depth
    and step.round == cursor.round
    and step.found.boarding == cursor.boarding
}

spec fn ascend<N: Width>(cursors: [Cursor<N>]) -> Bool {
  every j in 0..cursors.size {
    every i in 0..j { cursors[i].position < cursors[j].position }
  }
}

// There's a cursor at the last step of each journey.
spec fn are_ends<N: Width>(steps: [Step<N>], cursors: [Cursor<N>]) -> Bool {
  ascend(cursors)
    and (every cursor in cursors { is_cursor(steps, 0, cursor) })
    and every at, step in steps {
      step.depth != 0 or any cursor in cursors { cursor.position == at }
    }
}

// Before the end, there's a cursor at each step of this depth that isn't its journey's first.
spec fn are_cursors<N: Width>(
  steps: [Step<N>],
  depth: Int,
  end: Int,
  cursors: [Cursor<N>],
) -> Bool {
  ascend(cursors)
    and (every cursor in cursors {
      is_cursor(steps, depth, cursor)
        and cursor.position < end
        and steps[cursor.position].changes > 0
    })
    and every at, step in steps {
      at >= end
        or step.depth != depth
        or step.changes <= 0
        or any cursor in cursors { cursor.position == at }
    }
}

spec fn position_of<N: Width>(cursors: [Cursor<N>], at: Int, end: Int) -> Int {
  cursors.get(at)?.position else end + 1
}

// The trips are right down to this depth, where they're guesses. Before `next`, that's one deeper.
spec fn are_traced<N: Width>(
  listing: Listing<N>,
  steps: [Step<N>],
  depth: Int,
  next: Int,
  trips: [TracedTrip],
) -> Bool {
  trips.size == steps.size and every at, step in steps {
    if step.depth < depth or (step.depth == depth and at < next) {
      trips[at] == traced_of(listing, step)
    } else if step.depth == depth or (step.depth == depth + 1 and at + 1 < next) {
      trips[at] == guess_of(listing, step)
    }
  }
}

proof fn one_more_end<N: Width>(
  listing: Listing<N>,
  destination: Int,
  done: Int,
  cursors: [Cursor<N>],
  cursor: Cursor<N>,
) {
  spec labels = listing.labels_to(destination)

  require 0 <= done < labels.size, labels[done].round < listing.rounds.size

  spec before = steps_to(listing, destination, labels[..done])
  spec after = steps_to(listing, destination, labels[..done + 1])

  require are_ends(before, cursors),
    cursor.round == labels[done].round,
    cursor.boarding == labels[done].boarding
  require cursor.position == before.size + listing.rounds[cursor.round].changes

  claim after.size == cursor.position + 1 and are_ends(after, cursors + [cursor])

  last_step_is_real(listing, destination, labels[done])
  last = last_step(listing, destination, labels[done])
  steps_lead_up(listing, last)
}

proof fn cursor_goes_back<N: Width>(
  listing: Listing<N>,
  progress: Progress<N>,
  active: [Cursor<N>],
  at: Int,
  before: [TracedTrip],
  trips: [TracedTrip],
  moved: [Cursor<N>],
  cursor: Cursor<N>,
) {
  spec steps = progress.steps
  spec depth = progress.depth

  require depth >= 0,
    are_chained(listing, progress.destination, steps),
    are_cursors(steps, depth, steps.size, active),
    0 <= at < active.size

  spec position = active[at].position
  spec next = position_of(active, at + 1, steps.size)

  require position > 0,
    are_traced(listing, steps, depth, position, before),
    are_cursors(steps, depth + 1, position - 1, moved)
  require trips == before
    .with_item_at(position, traced_of(listing, steps[position]))
    .with_item_at(position - 1, guess_of(listing, steps[position - 1]))
  require cursor.position == position - 1, is_cursor(steps, depth + 1, cursor)

  claim are_traced(listing, steps, depth, next, trips)
  claim are_cursors(
    steps,
    depth + 1,
    next - 1,
    if steps[position - 1].changes > 0 { moved + [cursor] } else { moved },
  )

  prove every between in position + 1..min(next, steps.size) {
    steps[between].depth != depth or steps[between].changes == 0
  }
}

// Each label's steps come just after those of the labels before it.
pub proof fn label_has_steps<N: Width>(
  listing: Listing<N>,
  destination: Int,
  labels: [Label<N>],
  at: Int,
) {
  require 0 <= at < labels.size
  decreases labels.size

  spec all = steps_to(listing, destination, labels)
  spec first = steps_to(listing, destination, labels[..at]).size
  spec own = steps_of(listing, last_step(listing, destination, labels[at]))
  claim steps_to(listing, destination, labels[..at + 1]).size == first + own.size
  claim first + own.size <= all.size and every k, step in own { all[first + k] == step }

  if at < labels.size - 1 {
    label_has_steps(listing, destination, labels[..labels.size - 1], at)
  }
}

// A real step is a ride between two calls.
proof fn step_is_ride<N: Width>(listing: Listing<N>, step: Step<N>) {
  require is_real(listing, step)

  spec network = listing.network
  spec start =
    network.call_in(network.first_slot(boarded_at(listing, step)) + step.found.boarding.slot.wide())
  spec end = end_of_step(listing, step)
  claim rides.is_ride(network.by_call, start, end)
  claim network.by_call[start].to.wide() == boarded_at(listing, step)
    and network.by_call[start].onward == step.found.boarding.slot
  claim network.by_call[end].to == step.found.station
    and network.by_call[end].arrival == step.found.arrival

  calls = network.by_call
  one = step.found

  prove any first in 0..calls.size {
    calls[first].to.wide() == boarded_at(listing, step)
      and calls[first].onward == one.boarding.slot
      and riding.arrives(calls, first, one.station.wide(), one.arrival.wide())
  }

  first = range_list(0, calls.size).first_where(
    n => calls[n].to.wide() == boarded_at(listing, step)
      and calls[n].onward == one.boarding.slot
      and riding.arrives(calls, n, one.station.wide(), one.arrival.wide())
  ) else 0
  network.knows_call(first)
}

pub spec fn end_of_step<N: Width>(listing: Listing<N>, step: Step<N>) -> Int {
  opaque

  calls = listing.network.by_call
  start = listing.network.call_in(
    listing.network.first_slot(boarded_at(listing, step)) + step.found.boarding.slot.wide()
  )
  range_list(0, calls.size).first_where(
    end => rides.is_ride(calls, start, end)
      and calls[end].to == step.found.station
      and calls[end].arrival == step.found.arrival
  ) else 0
}

// Its trip has real slots and times. It leaves no earlier than its round says, or else after the
// transfer time.
pub proof fn step_has_times<N: Width>(listing: Listing<N>, step: Step<N>) {
  require is_real(listing, step)

  spec network = listing.network
  spec trip = traced_of(listing, step)
  spec start = network.call_in(trip.departure)
  spec end = end_of_step(listing, step)
  spec station = boarded_at(listing, step)
  claim rides.is_ride(network.by_call, start, end)
    and network.by_call[start].to.wide() == station
    and network.by_call[end].to.wide() == trip.to
  claim trip.departure < network.departures.size
    and trip.to < network.station_count()
    and station < network.station_count()
  claim network.departures[trip.departure].time == network.times[start].departs
    and network.departures[trip.departure].train == network.times[start].train
  claim network.times[end].arrives == network.arrival_time(step.found.station, step.found.arrival)
  claim network.first_slot(station) + step.found.boarding.slot.wide() == trip.departure
  claim network.id_of(step.found.station, step.found.arrival) < network.arrival_times.size
  claim network.times[start].departs >= 0
  claim step.depth == 0
    or (trip.arrival < network.arrival_times.size
      and network.arrival_times[trip.arrival] == network.times[end].arrives)
  claim if step.changes == 0 {
    network.times[start].departs >= listing.rounds[step.round].departs
  } else {
    before = step_before(listing, step).found
    network.times[start].departs - network.arrival_time(before.station, before.arrival)
      >= network.stations[station].transfer_time
  }

  step_is_ride(listing, step)
  first = network.call_in(network.first_slot(station) + step.found.boarding.slot.wide())
  network.knows_call(first)
  network.knows_call(end)
  real_step_before(listing, step)
  if step.changes > 0 {
    before = step_before(listing, step)
    step_is_ride(listing, before)
    network.knows_call(end_of_step(listing, before))
    network.knows_times(end_of_step(listing, before), start)
    network.knows_times(start, start)
  }
}
