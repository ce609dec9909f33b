// Divides a station's day into slots, so that a search compares small numbers and never looks at a
// time. A slot has an arrival time, a departure, or both, and an arrival connects with the
// departure in its own slot and all that follow. Trains that nobody can board come before every
// arrival.
import sorted/numbers
import ./calls { Times, end_of_line }
import ./timetable { Seconds }
import ./width { Width }

// One call at a station, by its number among the Calls.
pub data Visit<N: Width> { call: u32, arrival: N, departure: N }

// Sets the slots of a station's visits, given the times of each, and returns how many slots it has.
pub fn number_slots<N: Width>(
  edit visits: [Visit<N>],
  times: [Times],
  transfer_time: Seconds,
) -> Size {
  require visits.size == times.size

  // Every change allows the transfer time, and none that allows it is ruled out.
  tested claim every i, first in times {
    every j, second in times {
      if second.departs != end_of_line {
        (visits[i].arrival <= visits[j].departure)
          == (first.arrives >= 0 and second.departs - first.arrives >= transfer_time)
      }
    }
  }

  // Arrivals compare as their times do.
  tested claim every i, first in times {
    every j, second in times {
      if first.arrives >= 0 and second.arrives >= 0 {
        (visits[i].arrival < visits[j].arrival) == (first.arrives < second.arrives)
      }
    }
  }

  for edit visit in visits { (visit.arrival, visit.departure) = (N.no_slot, N.no_slot) }

  var count = 0, previous: u64 = 0
  for event in sorted_events(times, transfer_time) {
    tick = event >> 32
    shares_slot = is_arrival(previous) & ((tick == previous) | (not is_arrival(tick)))
    count += Int(not shares_slot)
    edit visit = visits[u32.wrap(event)]
    slot = N.narrow(count - 1)
    visit.arrival = if is_arrival(tick) { slot } else { visit.arrival }
    visit.departure = if is_arrival(tick) { visit.departure } else { slot }
    previous = tick
  }

  count
}

// An event has a tick in its high half and a position among the times in its low half. There are
// two ticks to a second: first passengers are ready to change, and then trains leave.
fn sorted_events(times: [Times], transfer_time: Seconds) -> List<u64> {
  var events = List<u64>()
  events.reserve(2 * times.size)
  for at, call in times {
    if call.arrives >= 0 {
      events.push(event_at(2 * (call.arrives + transfer_time) + 1, at))
    }

    if call.departs != end_of_line { events.push(event_at(2 * call.departs + 2, at)) }
  }

  numbers.sort_u64s(edit events)
  events
}

fn event_at(tick: Size, position: Size) -> u64 { (u64(tick) << 32) | u64(u32(position)) }

fn is_arrival(tick: u64) -> Bool { tick % 2 == 1 }
