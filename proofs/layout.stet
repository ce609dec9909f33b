// What a Layout holds, and why each call's slots follow its times.
part of layout

pub spec fn is_in_bounds<N: Width>(hop: Hop<N>, bounds: [Int]) -> Bool {
  station = hop.to.wide()
  station + 1 < bounds.size
    and (hop.arrival == N.no_slot or bounds[station] + hop.arrival.wide() < bounds[station + 1])
    and (hop.onward == N.no_slot or bounds[station] + hop.onward.wide() < bounds[station + 1])
}

pub spec fn is_hop_to<N: Width>(by_call: [Hop<N>], visit: Visit<N>, station: Int) -> Bool {
  by_call.get(visit.call) is some(hop)
    and hop.to.wide() == station
    and hop.arrival == visit.arrival
    and hop.onward == visit.departure
    and hop.connections == 0
}

// No two trains leave in one slot.
pub spec fn leave_apart<N: Width>(by_call: [Hop<N>]) -> Bool {
  every i, first in by_call {
    every j, second in by_call {
      i == j or first.to != second.to or first.onward != second.onward or first.onward == N.no_slot
    }
  }
}

// A call has a slot for each time that it has, and a station's slots compare as their times do.
pub spec fn follow_times<N: Width>(by_call: [Hop<N>], times: [Times], stations: [Station]) -> Bool {
  by_call.size == times.size
    and (every call, hop in by_call {
      hop.to.wide() < stations.size
        and (hop.arrival != N.no_slot) == (times[call].arrives >= 0)
        and (hop.onward != N.no_slot) == (times[call].departs != end_of_line)
    })
    and every i, first in by_call {
      every j, second in by_call {
        if first.to == second.to {
          compare_alike(first, second, times[i], times[j], stations[first.to.wide()].transfer_time)
        }
      }
    }
}

pub spec fn compare_alike<N: Width>(
  a: Hop<N>,
  b: Hop<N>,
  first: Times,
  second: Times,
  transfer_time: Int,
) -> Bool {
  (if second.departs != end_of_line {
    (a.arrival <= b.onward)
      == (first.arrives >= 0 and second.departs - first.arrives >= transfer_time)
  })
    and (if first.arrives >= 0 and second.arrives >= 0 {
      (a.arrival < b.arrival) == (first.arrives < second.arrives)
    })
    and if first.departs != end_of_line and first.departs < second.departs { a.onward < b.onward }
}

spec fn are_calls_at<N: Width>(visits: [Visit<N>], called_at: [u32], station: Int) -> Bool {
  visits.size == groups.members(called_at, station).size
    and every at, visit in visits { visit.call == groups.members(called_at, station)[at] }
}

spec fn are_below<N: Width>(visits: [Visit<N>], count: Int) -> Bool {
  every visit in visits {
    (visit.arrival == N.no_slot or visit.arrival.wide() < count)
      and (visit.departure == N.no_slot or visit.departure.wide() < count)
  }
}

spec fn are_numbered<N: Width>(visits: [Visit<N>], times: [Times], transfer_time: Int) -> Bool {
  (every visit in visits {
    visit.call < times.size
      and (visit.arrival != N.no_slot) == (times[visit.call].arrives >= 0)
      and (visit.departure != N.no_slot) == (times[visit.call].departs != end_of_line)
  })
    and every first in visits {
      every second in visits {
        compare_alike(
          hop_of(first),
          hop_of(second),
          times[first.call],
          times[second.call],
          transfer_time,
        )
          and (first.call == second.call
            or first.departure != second.departure
            or first.departure == N.no_slot)
      }
    }
}

spec fn hop_of<N: Width>(visit: Visit<N>) -> Hop<N> {
  Hop { to: N.no_slot, arrival: visit.arrival, onward: visit.departure }
}

pub spec fn Layout.departure_id(self, call: Int) -> Int {
  require 0 <= call < @by_call.size

  @bounds[@by_call[call].to.wide()] + @by_call[call].onward.wide()
}

pub spec fn has_departure<N: Width>(by_call: [Hop<N>], station: Int, slot: Int) -> Bool {
  any hop in by_call {
    hop.to.wide() == station and hop.onward != N.no_slot and hop.onward.wide() == slot
  }
}

// Trains only share an arrival slot if they arrive together.
pub spec fn arrive_alike<N: Width>(by_call: [Hop<N>], times: [Times]) -> Bool {
  require times.size == by_call.size

  every i, first in by_call {
    every j, second in by_call {
      first.arrival == N.no_slot
        or first.to != second.to
        or first.arrival != second.arrival
        or (times[i].arrives >= 0 and times[i].arrives == times[j].arrives)
    }
  }
}

proof fn slots_fit(counts: [Int], starts: [Int], done: Int) {
  require starts.size == counts.size + 1, starts[0] == 0, 0 <= done <= counts.size
  require every station, count in counts { count <= 2 * (starts[station + 1] - starts[station]) }
  claim counts[..done].sum() <= 2 * starts[done]

  if done > 0 { slots_fit(counts, starts, done - 1) }
}

spec fn are_visits_of<N: Width>(visits: Groups<Visit<N>>, by_call: [Hop<N>]) -> Bool {
  require groups.are_bounds(visits.starts, visits.items.size)

  every call, hop in by_call {
    hop.to.wide() < visits.count() and any visit in visits.get(hop.to.wide()) {
      visit.call == call and is_hop_to(by_call, visit, hop.to.wide())
    }
  }
}

proof fn calls_have_visits<N: Width>(
  visits: Groups<Visit<N>>,
  by_call: [Hop<N>],
  called_at: [u32],
) {
  require groups.are_bounds(visits.starts, visits.items.size), by_call.size == called_at.size
  require every station in called_at { station < visits.count() }
  require every station in 0..visits.count() {
    are_calls_at(visits.get(station), called_at, station)
  }

  require every station in 0..visits.count() {
    every visit in visits.get(station) { is_hop_to(by_call, visit, station) }
  }

  claim every call, hop in by_call { hop.to.wide() == called_at[call] }
  claim are_visits_of(visits, by_call)

  prove every call, station in called_at {
    any visit in visits.get(station) { visit.call == call and is_hop_to(by_call, visit, station) }
  } by {
    at = groups.members(called_at, station).find(call) else 0
    prove visits.get(station)[at].call == call
  }
}

proof fn visits_follow_times<N: Width>(
  visits: Groups<Visit<N>>,
  by_call: [Hop<N>],
  times: [Times],
  stations: [Station],
) {
  require groups.are_bounds(visits.starts, visits.items.size), by_call.size == times.size
  require visits.count() == stations.size, are_visits_of(visits, by_call)
  require every number, station in stations {
    are_numbered(visits.get(number), times, station.transfer_time)
  }

  claim follow_times(by_call, times, stations)
  claim leave_apart(by_call)
}
