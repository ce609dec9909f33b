// Gives every call its slots, and makes lists that have an item for each slot.
import parallel
import ./calls { Times, end_of_line }
import ./groups { Groups }
import ./network { Hop }
import ./rounds { ShortTime }
import ./slots { Visit }
import ./timetable { Seconds, Station }
import ./width { Width, narrow }

// Station n has the slots in bounds[n]..bounds[n + 1].
pub type Layout<N: Width> {
  pub readonly visits: Groups<Visit<N>>,
  // The hop that leads to each call.
  pub readonly by_call: List<Hop<N>>,
  pub readonly bounds: List<Int>,
} where bounds.size > 0 and 0 <= bounds[bounds.size - 1] <= u32.max_value()
  claim @bounds.size == @visits.starts.size
    and groups.are_bounds(@visits.starts, @visits.items.size)
  claim groups.are_bounds(@bounds, @bounds[@bounds.size - 1])
  claim every station in 0..@bounds.size - 1 {
    @bounds[station + 1] - @bounds[station] <= N.no_slot.wide()
  }
  claim every hop in @by_call { is_in_bounds(hop, @bounds) and hop.connections == 0 }
  claim every station in 0..@bounds.size - 1 {
    every visit in @visits.get(station) { is_hop_to(@by_call, visit, station) }
  }
  claim every call, hop in @by_call {
    any visit in @visits.get(hop.to.wide()) { visit.call == call }
  }
  claim leave_apart(@by_call)

pub spec fn is_in_bounds<N: Width>(hop: Hop<N>, bounds: [Int]) -> Bool {
  station = hop.to.wide()
  station + 1 < bounds.size
    and (hop.arrival == N.no_slot or bounds[station] + hop.arrival.wide() < bounds[station + 1])
    and (hop.onward == N.no_slot or bounds[station] + hop.onward.wide() < bounds[station + 1])
}

pub spec fn is_hop_to<N: Width>(by_call: [Hop<N>], visit: Visit<N>, station: Int) -> Bool {
  by_call.get(visit.call) is some(hop)
    and hop.to.wide() == station
    and hop.arrival == visit.arrival
    and hop.onward == visit.departure
    and hop.connections == 0
}

// No two trains leave in one slot.
pub spec fn leave_apart<N: Width>(by_call: [Hop<N>]) -> Bool {
  every i, first in by_call {
    every j, second in by_call {
      i == j or first.to != second.to or first.onward != second.onward or first.onward == N.no_slot
    }
  }
}

// A call has a slot for each time that it has, and a station's slots compare as their times do.
pub spec fn follow_times<N: Width>(by_call: [Hop<N>], times: [Times], stations: [Station]) -> Bool {
  by_call.size == times.size
    and (every call, hop in by_call {
      hop.to.wide() < stations.size
        and (hop.arrival != N.no_slot) == (times[call].arrives >= 0)
        and (hop.onward != N.no_slot) == (times[call].departs != end_of_line)
    })
    and every i, first in by_call {
      every j, second in by_call {
        if first.to == second.to {
          compare_alike(first, second, times[i], times[j], stations[first.to.wide()].transfer_time)
        }
      }
    }
}

pub spec fn compare_alike<N: Width>(
  a: Hop<N>,
  b: Hop<N>,
  first: Times,
  second: Times,
  transfer_time: Int,
) -> Bool {
  (if second.departs != end_of_line {
    (a.arrival <= b.onward)
      == (first.arrives >= 0 and second.departs - first.arrives >= transfer_time)
  })
    and (if first.arrives >= 0 and second.arrives >= 0 {
      (a.arrival < b.arrival) == (first.arrives < second.arrives)
    })
    and if first.departs != end_of_line and first.departs < second.departs { a.onward < b.onward }
}

pub fn Layout.new(stations: [Station], take called_at: List<u32>, times: [Times]) -> Layout<N> {
  proved require called_at.size == times.size,
    every station in called_at { station < stations.size }
  proved require width.fits<N>(stations.size, called_at), 2 * called_at.size <= u32.max_value()
  claim result.bounds.size == stations.size + 1
  claim follow_times(result.by_call, times, stations)
  claim every call, hop in result.by_call { hop.to.wide() == called_at[call] }

  // No call's number wraps, as the step below shows.
  var visits = Groups.of(stations.size, called_at, call => {
    Visit { call: u32.wrap(call), arrival: narrow<N>(0), departure: narrow<N>(0) }
  })

  spec starts = visits.starts
  prove every station in 0..stations.size { are_calls_at(visits.get(station), called_at, station) }
  counts = parallel.map_parts(edit visits.items, visits.starts, (station, edit own) => {
    invariant visits.items.size == times.size
    invariant every other in 0..stations.size {
      are_calls_at(visits.items[starts[other]..starts[other + 1]], called_at, other)
    }

    invariant every done in 0..station {
      are_numbered(
        visits.items[starts[done]..starts[done + 1]],
        times,
        stations[done].transfer_time,
      )
    }

    number_visits(edit own, times, stations[station].transfer_time)
  })

  prove every station, count in counts {
    count <= N.no_slot.wide() and are_below(visits.get(station), count)
  }

  proof slots_fit(counts, starts, counts.size)

  by_call = hops_by_call(visits, proof_only(called_at))
  proof calls_have_visits(visits, by_call, called_at)
  proof visits_follow_times(visits, by_call, times, stations)
  Layout { visits, by_call, bounds: groups.starts_of(counts) }
}

spec fn are_calls_at<N: Width>(visits: [Visit<N>], called_at: [u32], station: Int) -> Bool {
  visits.size == groups.members(called_at, station).size
    and every at, visit in visits { visit.call == groups.members(called_at, station)[at] }
}

spec fn are_below<N: Width>(visits: [Visit<N>], count: Int) -> Bool {
  every visit in visits {
    (visit.arrival == N.no_slot or visit.arrival.wide() < count)
      and (visit.departure == N.no_slot or visit.departure.wide() < count)
  }
}

spec fn are_numbered<N: Width>(visits: [Visit<N>], times: [Times], transfer_time: Int) -> Bool {
  (every visit in visits {
    visit.call < times.size
      and (visit.arrival != N.no_slot) == (times[visit.call].arrives >= 0)
      and (visit.departure != N.no_slot) == (times[visit.call].departs != end_of_line)
  })
    and every first in visits {
      every second in visits {
        compare_alike(
          hop_of(first),
          hop_of(second),
          times[first.call],
          times[second.call],
          transfer_time,
        )
          and (first.call == second.call
            or first.departure != second.departure
            or first.departure == N.no_slot)
      }
    }
}

spec fn hop_of<N: Width>(visit: Visit<N>) -> Hop<N> {
  Hop { to: N.no_slot, arrival: visit.arrival, onward: visit.departure }
}

fn number_visits<N: Width>(edit visits: [Visit<N>], times: [Times], transfer_time: Seconds) -> Int {
  proved require 2 * visits.size <= N.no_slot.wide(),
    every visit in visits { visit.call < times.size }
  claim every at, visit in visits { visit.call == (old visits)[at].call }
  claim are_numbered(visits, times, transfer_time)
  claim 0 <= result <= min(2 * visits.size, N.no_slot.wide()) and are_below(visits, result)

  slots.number_slots(edit visits, visits.map(visit => times[visit.call]), transfer_time)
}

fn hops_by_call<N: Width>(
  visits: Groups<Visit<N>>,
  called_at: ProofOnly<List<u32>>,
) -> List<Hop<N>> {
  proved require groups.are_bounds(visits.starts, visits.items.size),
    called_at.size == visits.items.size
  proved require every station in 0..visits.count() {
    are_calls_at(visits.get(station), called_at, station)
  }

  proved require visits.count() <= N.no_slot.wide()
  claim result.size == called_at.size
  claim every station in 0..visits.count() {
    every visit in visits.get(station) { is_hop_to(result, visit, station) }
  }

  var hops = List.filled(visits.items.size, Hop<N>.blank())
  for station in 0..visits.count() {
    invariant every done in 0..station {
      every visit in visits.get(done) { is_hop_to(hops, visit, done) }
    }

    for at, visit in visits.get(station) {
      invariant every done in 0..station {
        every other in visits.get(done) { is_hop_to(hops, other, done) }
      }

      invariant every other in visits.get(station)[..at] { is_hop_to(hops, other, station) }

      hops[visit.call] = Hop {
        to: narrow<N>(station),
        arrival: visit.arrival,
        onward: visit.departure,
      }
    }
  }

  hops
}

pub fn Layout.slot_count(self) -> Size { @bounds[@bounds.size - 1] }

pub spec fn Layout.departure_id(self, call: Int) -> Int {
  require 0 <= call < @by_call.size

  @bounds[@by_call[call].to.wide()] + @by_call[call].onward.wide()
}

// Makes the item in each train's slot from what `by_call` has for the call that it leaves, and sets
// the others to `blank`.
pub inline fn Layout.fill_by_departure<N: Width, S: Plain, T: Plain + Equal>(
  self,
  edit items: [T],
  blank: T,
  by_call: [S],
  item: pure fn(S) -> T,
) {
  require items.size == @slot_count()
  proved require every call, hop in @by_call { hop.onward == N.no_slot or call < by_call.size }
  claim every call, hop in @by_call {
    hop.onward == N.no_slot or items[@departure_id(call)] == item(by_call[call])
  }

  claim every station in 0..@bounds.size - 1 {
    every id in @bounds[station]..@bounds[station + 1] {
      items[id] == blank or has_departure(@by_call, station, id - @bounds[station])
    }
  }

  parallel.parts(edit items, @bounds, (station, edit own) => {
    invariant every call, hop in @by_call {
      hop.onward == N.no_slot
        or hop.to.wide() >= station
        or items[@departure_id(call)] == item(by_call[call])
    }

    invariant every done in 0..station {
      every id in @bounds[done]..@bounds[done + 1] {
        items[id] == blank or has_departure(@by_call, done, id - @bounds[done])
      }
    }

    @fill_station(edit own, station, blank, by_call, item)
  })
}

inline fn Layout.fill_station<N: Width, S: Plain, T: Plain + Equal>(
  self,
  edit own: [T],
  station: Int,
  blank: T,
  by_call: [S],
  item: pure fn(S) -> T,
) {
  proved require 0 <= station < @bounds.size - 1,
    own.size == @bounds[station + 1] - @bounds[station]
  proved require every call, hop in @by_call { hop.onward == N.no_slot or call < by_call.size }
  claim every call, hop in @by_call {
    hop.onward == N.no_slot
      or hop.to.wide() != station
      or own[hop.onward.wide()] == item(by_call[call])
  }

  claim every slot in 0..own.size { own[slot] == blank or has_departure(@by_call, station, slot) }

  own.fill(blank)
  for at, visit in @visits.get(station) {
    invariant every done in @visits.get(station)[..at] {
      done.departure == N.no_slot or own[done.departure.wide()] == item(by_call[done.call])
    }

    invariant every slot in 0..own.size {
      own[slot] == blank or has_departure(@by_call, station, slot)
    }

    if visit.departure != N.no_slot { own[visit.departure.wide()] = item(by_call[visit.call]) }
  }
}

pub spec fn has_departure<N: Width>(by_call: [Hop<N>], station: Int, slot: Int) -> Bool {
  any hop in by_call {
    hop.to.wide() == station and hop.onward != N.no_slot and hop.onward.wide() == slot
  }
}

pub fn Layout.arrival_times(self, times: [Times]) -> List<ShortTime> {
  proved require times.size == @by_call.size, arrive_alike(@by_call, times)
  claim result.size == @slot_count()
  claim every call, hop in @by_call {
    hop.arrival == N.no_slot
      or result[@bounds[hop.to.wide()] + hop.arrival.wide()] == times[call].arrives
  }

  var arrival_times = List<ShortTime>.filled(@slot_count(), 0)
  parallel.parts(edit arrival_times, @bounds, (station, edit own) => {
    invariant every call, hop in @by_call {
      hop.arrival == N.no_slot
        or hop.to.wide() >= station
        or arrival_times[@bounds[hop.to.wide()] + hop.arrival.wide()] == times[call].arrives
    }

    for at, visit in @visits.get(station) {
      invariant every done in @visits.get(station)[..at] {
        done.arrival == N.no_slot or own[done.arrival.wide()] == times[done.call].arrives
      }

      if visit.arrival != N.no_slot { own[visit.arrival.wide()] = times[visit.call].arrives }
    }
  })

  arrival_times
}

// Trains only share an arrival slot if they arrive together.
pub spec fn arrive_alike<N: Width>(by_call: [Hop<N>], times: [Times]) -> Bool {
  require times.size == by_call.size

  every i, first in by_call {
    every j, second in by_call {
      first.arrival == N.no_slot
        or first.to != second.to
        or first.arrival != second.arrival
        or (times[i].arrives >= 0 and times[i].arrives == times[j].arrives)
    }
  }
}

proof fn slots_fit(counts: [Int], starts: [Int], done: Int) {
  require starts.size == counts.size + 1, starts[0] == 0, 0 <= done <= counts.size
  require every station, count in counts { count <= 2 * (starts[station + 1] - starts[station]) }
  claim counts[..done].sum() <= 2 * starts[done]

  if done > 0 { slots_fit(counts, starts, done - 1) }
}

spec fn are_visits_of<N: Width>(visits: Groups<Visit<N>>, by_call: [Hop<N>]) -> Bool {
  require groups.are_bounds(visits.starts, visits.items.size)

  every call, hop in by_call {
    hop.to.wide() < visits.count() and any visit in visits.get(hop.to.wide()) {
      visit.call == call and is_hop_to(by_call, visit, hop.to.wide())
    }
  }
}

proof fn calls_have_visits<N: Width>(
  visits: Groups<Visit<N>>,
  by_call: [Hop<N>],
  called_at: [u32],
) {
  require groups.are_bounds(visits.starts, visits.items.size), by_call.size == called_at.size
  require every station in called_at { station < visits.count() }
  require every station in 0..visits.count() {
    are_calls_at(visits.get(station), called_at, station)
  }

  require every station in 0..visits.count() {
    every visit in visits.get(station) { is_hop_to(by_call, visit, station) }
  }

  claim every call, hop in by_call { hop.to.wide() == called_at[call] }
  claim are_visits_of(visits, by_call)

  prove every call, station in called_at {
    any visit in visits.get(station) { visit.call == call and is_hop_to(by_call, visit, station) }
  } by {
    at = groups.members(called_at, station).find(call) else 0
    prove visits.get(station)[at].call == call
  }
}

proof fn visits_follow_times<N: Width>(
  visits: Groups<Visit<N>>,
  by_call: [Hop<N>],
  times: [Times],
  stations: [Station],
) {
  require groups.are_bounds(visits.starts, visits.items.size), by_call.size == times.size
  require visits.count() == stations.size, are_visits_of(visits, by_call)
  require every number, station in stations {
    are_numbered(visits.get(number), times, station.transfer_time)
  }

  claim follow_times(by_call, times, stations)
  claim leave_apart(by_call)
}
