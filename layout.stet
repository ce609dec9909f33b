// Gives every call its slots, and makes lists that have an item for each slot.
part proofs/layout

import parallel
import ./calls { Times, end_of_line }
import ./groups { Groups }
import ./network { Hop }
import ./rounds { ShortTime }
import ./slots { Visit }
import ./timetable { Seconds, Station }
import ./width { Width, narrow }

// Station n has the slots in bounds[n]..bounds[n + 1].
pub type Layout<N: Width> {
  pub readonly visits: Groups<Visit<N>>,
  // The hop that leads to each call.
  pub readonly by_call: List<Hop<N>>,
  pub readonly bounds: List<Int>,
} where bounds.size > 0 and 0 <= bounds[bounds.size - 1] <= u32.max_value()
  claim @bounds.size == @visits.starts.size
    and groups.are_bounds(@visits.starts, @visits.items.size)
  claim groups.are_bounds(@bounds, @bounds[@bounds.size - 1])
  claim every station in 0..@bounds.size - 1 {
    @bounds[station + 1] - @bounds[station] <= N.no_slot.wide()
  }
  claim every hop in @by_call { is_in_bounds(hop, @bounds) and hop.connections == 0 }
  claim every station in 0..@bounds.size - 1 {
    every visit in @visits.get(station) { is_hop_to(@by_call, visit, station) }
  }
  claim every call, hop in @by_call {
    any visit in @visits.get(hop.to.wide()) { visit.call == call }
  }
  claim leave_apart(@by_call)

pub fn Layout.new(stations: [Station], take called_at: List<u32>, times: [Times]) -> Layout<N> {
  proved require called_at.size == times.size,
    every station in called_at { station < stations.size }
  proved require width.fits<N>(stations.size, called_at), 2 * called_at.size <= u32.max_value()
  claim result.bounds.size == stations.size + 1
  claim follow_times(result.by_call, times, stations)
  claim every call, hop in result.by_call { hop.to.wide() == called_at[call] }

  // No call's number wraps, or the claims wouldn't hold.
  var visits = Groups.of(stations.size, called_at, call => {
    Visit { call: u32.wrap(call), arrival: narrow<N>(0), departure: narrow<N>(0) }
  })

  spec starts = visits.starts
  counts = parallel.map_parts(edit visits.items, visits.starts, (station, edit own) => {
    invariant visits.items.size == times.size

    invariant every done in 0..station {
      are_numbered(
        visits.items[starts[done]..starts[done + 1]],
        times,
        stations[done].transfer_time,
      )
    }

    number_visits(edit own, times, stations[station].transfer_time)
  })

  prove every station, count in counts {
    count <= N.no_slot.wide() and are_below(visits.get(station), count)
  }

  proof slots_fit(counts, starts, counts.size)

  by_call = hops_by_call(visits, proof_only(called_at))
  proof calls_have_visits(visits, by_call, called_at)
  proof visits_follow_times(visits, by_call, times, stations)
  Layout { visits, by_call, bounds: groups.starts_of(counts) }
}

fn number_visits<N: Width>(edit visits: [Visit<N>], times: [Times], transfer_time: Seconds) -> Int {
  proved require 2 * visits.size <= N.no_slot.wide(),
    every visit in visits { visit.call < times.size }
  claim every at, visit in visits { visit.call == (old visits)[at].call }
  claim are_numbered(visits, times, transfer_time)
  claim 0 <= result <= min(2 * visits.size, N.no_slot.wide()) and are_below(visits, result)

  slots.number_slots(edit visits, visits.map(visit => times[visit.call]), transfer_time)
}

fn hops_by_call<N: Width>(
  visits: Groups<Visit<N>>,
  called_at: ProofOnly<List<u32>>,
) -> List<Hop<N>> {
  proved require groups.are_bounds(visits.starts, visits.items.size),
    called_at.size == visits.items.size
  proved require every station in 0..visits.count() {
    are_calls_at(visits.get(station), called_at, station)
  }

  proved require visits.count() <= N.no_slot.wide()
  claim result.size == called_at.size
  claim every station in 0..visits.count() {
    every visit in visits.get(station) { is_hop_to(result, visit, station) }
  }

  var hops = List.filled(visits.items.size, Hop<N>.blank())
  for station in 0..visits.count() {
    for at, visit in visits.get(station) {
      invariant every done in 0..station {
        every other in visits.get(done) { is_hop_to(hops, other, done) }
      }

      invariant every other in visits.get(station)[..at] { is_hop_to(hops, other, station) }

      hops[visit.call] = Hop {
        to: narrow<N>(station),
        arrival: visit.arrival,
        onward: visit.departure,
      }
    }
  }

  hops
}

pub fn Layout.slot_count(self) -> Size { @bounds[@bounds.size - 1] }

// Makes the item in each train's slot from what `by_call` has for the call that it leaves, and sets
// the others to `blank`.
pub inline fn Layout.fill_by_departure<N: Width, S: Plain, T: Plain + Equal>(
  self,
  edit items: [T],
  blank: T,
  by_call: [S],
  item: pure fn(S) -> T,
) {
  require items.size == @slot_count()
  proved require every call, hop in @by_call { hop.onward == N.no_slot or call < by_call.size }
  claim every call, hop in @by_call {
    hop.onward == N.no_slot or items[@departure_id(call)] == item(by_call[call])
  }

  claim every station in 0..@bounds.size - 1 {
    every id in @bounds[station]..@bounds[station + 1] {
      items[id] == blank or has_departure(@by_call, station, id - @bounds[station])
    }
  }

  parallel.parts(edit items, @bounds, (station, edit own) => {
    invariant every call, hop in @by_call {
      hop.onward == N.no_slot
        or hop.to.wide() >= station
        or items[@departure_id(call)] == item(by_call[call])
    }

    invariant every done in 0..station {
      every id in @bounds[done]..@bounds[done + 1] {
        items[id] == blank or has_departure(@by_call, done, id - @bounds[done])
      }
    }

    @fill_station(edit own, station, blank, by_call, item)
  })
}

inline fn Layout.fill_station<N: Width, S: Plain, T: Plain + Equal>(
  self,
  edit own: [T],
  station: Int,
  blank: T,
  by_call: [S],
  item: pure fn(S) -> T,
) {
  proved require 0 <= station < @bounds.size - 1,
    own.size == @bounds[station + 1] - @bounds[station]
  proved require every call, hop in @by_call { hop.onward == N.no_slot or call < by_call.size }
  claim every call, hop in @by_call {
    hop.onward == N.no_slot
      or hop.to.wide() != station
      or own[hop.onward.wide()] == item(by_call[call])
  }

  claim every slot in 0..own.size { own[slot] == blank or has_departure(@by_call, station, slot) }

  own.fill(blank)
  for at, visit in @visits.get(station) {
    invariant every done in @visits.get(station)[..at] {
      done.departure == N.no_slot or own[done.departure.wide()] == item(by_call[done.call])
    }

    if visit.departure != N.no_slot { own[visit.departure.wide()] = item(by_call[visit.call]) }
  }
}

pub fn Layout.arrival_times(self, times: [Times]) -> List<ShortTime> {
  proved require times.size == @by_call.size, arrive_alike(@by_call, times)
  claim result.size == @slot_count()
  claim every call, hop in @by_call {
    hop.arrival == N.no_slot
      or result[@bounds[hop.to.wide()] + hop.arrival.wide()] == times[call].arrives
  }

  var arrival_times = List<ShortTime>.filled(@slot_count(), 0)
  parallel.parts(edit arrival_times, @bounds, (station, edit own) => {
    for at, visit in @visits.get(station) {
      invariant every done in @visits.get(station)[..at] {
        done.arrival == N.no_slot or own[done.arrival.wide()] == times[done.call].arrives
      }

      if visit.arrival != N.no_slot { own[visit.arrival.wide()] = times[visit.call].arrives }
    }
  })

  arrival_times
}
