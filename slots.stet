// Divides a station's day into slots, so that a search compares small numbers and never looks at a
// time. A slot has an arrival time, a departure, or both, and an arrival connects with the
// departure in its own slot and all that follow. Trains that nobody can board come before every
// arrival.
part proofs/slots

import sorted/numbers
import ./calls { Times, end_of_line }
import ./timetable { Seconds }
import ./width { Width, narrow }

// One call at a station, by its number among the Calls.
pub data Visit<N: Width> { call: u32, arrival: N, departure: N }

// Sets the slots of a station's visits, given the times of each, and returns how many slots it has.
pub fn number_slots<N: Width>(
  edit visits: [Visit<N>],
  times: [Times],
  transfer_time: Seconds,
) -> Size {
  require visits.size == times.size, 2 * times.size <= N.no_slot.wide()

  // Every change allows the transfer time, and none that allows it is ruled out.
  claim every i, first in times {
    every j, second in times {
      if second.departs != end_of_line {
        (visits[i].arrival <= visits[j].departure)
          == (first.arrives >= 0 and second.departs - first.arrives >= transfer_time)
      }
    }
  }

  // Arrivals compare as their times do.
  claim every i, first in times {
    every j, second in times {
      if first.arrives >= 0 and second.arrives >= 0 {
        (visits[i].arrival < visits[j].arrival) == (first.arrives < second.arrives)
      }
    }
  }

  // Each departure has a slot of its own, in order of time.
  claim every i, first in times {
    every j, second in times {
      if i != j and first.departs != end_of_line and second.departs != end_of_line {
        visits[i].departure != visits[j].departure
          and if first.departs < second.departs { visits[i].departure < visits[j].departure }
      }
    }
  }

  // Only what's missing gets no_slot, and every real slot is below it.
  claim result <= 2 * times.size
  claim every i, call in times {
    visits[i].call == (old visits)[i].call
      and is_slot(visits[i].arrival, call.arrives >= 0, result)
      and is_slot(visits[i].departure, call.departs != end_of_line, result)
  }

  for edit visit in visits { (visit.arrival, visit.departure) = (N.no_slot, N.no_slot) }

  var count = 0, previous: u64 = 0
  events = sorted_events(times, transfer_time)
  for done, event in events {
    invariant count == slots_taken(events, done)
    invariant previous == if done == 0 { 0 } else { tick_of(events[done - 1]) }
    invariant every i, call in times {
      visits[i].call == (old visits)[i].call
        and (call.arrives >= 0 or visits[i].arrival == N.no_slot)
        and (call.departs != end_of_line or visits[i].departure == N.no_slot)
    }

    invariant every at in 0..done {
      slot_given(visits, events[at]) == slots_taken(events, at + 1) - 1
    }

    tick = event >> 32
    shares_slot = is_arrival(previous) & ((tick == previous) | (not is_arrival(tick)))
    count += Int(not shares_slot)
    edit visit = visits[u32.wrap(event)]
    slot = narrow<N>(count - 1)
    visit.arrival = if is_arrival(tick) { slot } else { visit.arrival }
    visit.departure = if is_arrival(tick) { visit.departure } else { slot }
    previous = tick
  }

  proof slots_follow_events(events)
  count
}

pub spec fn is_slot<N: Width>(slot: N, is_real: Bool, count: Int) -> Bool {
  if is_real { slot.wide() < count } else { slot == N.no_slot }
}

// An event has a tick in its high half and a position among the times in its low half. There are
// two ticks to a second: first passengers are ready to change, and then trains leave.
fn sorted_events(times: [Times], transfer_time: Seconds) -> List<u64> {
  require times.size <= u32.max_value()
  claim result.size <= 2 * times.size
  claim every j in 0..result.size {
    every i in 0..j { result[i] < result[j] }
  }

  claim every event in result { is_event(times, transfer_time, event) }
  claim every at, call in times {
    (call.arrives < 0
        or any event in result { position_of(event) == at and tick_of(event) % 2 == 1 })
      and (call.departs == end_of_line
        or any event in result { position_of(event) == at and tick_of(event) % 2 == 0 })
  }

  var events = List<u64>()
  events.reserve(2 * times.size)
  for at, call in times {
    invariant every event in events {
      is_event(times, transfer_time, event) and position_of(event) < at
    }

    invariant every j in 0..events.size {
      every i in 0..j { events[i] != events[j] }
    }

    invariant every i in 0..at {
      (times[i].arrives < 0
          or any event in events { position_of(event) == i and tick_of(event) % 2 == 1 })
        and (times[i].departs == end_of_line
          or any event in events { position_of(event) == i and tick_of(event) % 2 == 0 })
    }

    if call.arrives >= 0 {
      events.push(event_at(2 * (call.arrives + transfer_time) + 1, at))
    }

    if call.departs != end_of_line { events.push(event_at(2 * call.departs + 2, at)) }
  }

  numbers.sort_u64s(edit events)
  events
}

fn event_at(tick: Size, position: Size) -> u64 {
  require tick <= u32.max_value(), position <= u32.max_value()
  claim tick_of(result) == tick and position_of(result) == position

  (u64(tick) << 32) | u64(position)
}

fn is_arrival(tick: u64) -> Bool { tick % 2 == 1 }
