// Why a station's slots are in the order of its events.
part of slots

spec fn tick_of(event: u64) -> Int { event / (1 << 32) }

spec fn position_of(event: u64) -> Int { event % (1 << 32) }

spec fn is_event(times: [Times], transfer_time: Int, event: u64) -> Bool {
  times.get(position_of(event)) is some(call)
    and if tick_of(event) % 2 == 1 {
      call.arrives >= 0 and tick_of(event) == 2 * (call.arrives + transfer_time) + 1
    } else {
      call.departs != end_of_line and tick_of(event) == 2 * call.departs + 2
    }
}

spec fn slot_given<N: Width>(visits: [Visit<N>], event: u64) -> Int {
  visit = visits.get(position_of(event)) else return 0
  if tick_of(event) % 2 == 1 { visit.arrival.wide() } else { visit.departure.wide() }
}

spec fn can_share(first: u64, second: u64) -> Bool {
  tick_of(first) % 2 == 1 and (tick_of(second) == tick_of(first) or tick_of(second) % 2 == 0)
}

// How many slots the first `count` events take.
spec fn slots_taken(events: [u64], count: Int) -> Int {
  require 0 <= count <= events.size
  claim min(count, 1) <= result <= count

  if count <= 1 { return count }
  slots_taken(events, count - 1) + Int(not can_share(events[count - 2], events[count - 1]))
}

proof fn slots_follow_events(events: [u64]) {
  require every j in 0..events.size {
    every i in 0..j { events[i] < events[j] }
  }

  claim every j in 0..events.size {
    every i in 0..j { are_in_order(events, i, j) }
  }
}

spec fn are_in_order(events: [u64], i: Int, j: Int) -> Bool {
  require 0 <= i < j < events.size

  slots_taken(events, i + 1) <= slots_taken(events, j + 1)
    and (can_share(events[i], events[j]) or slots_taken(events, i + 1) < slots_taken(events, j + 1))
    and if tick_of(events[i]) == tick_of(events[j]) and tick_of(events[i]) % 2 == 1 {
      slots_taken(events, i + 1) == slots_taken(events, j + 1)
    }
}
