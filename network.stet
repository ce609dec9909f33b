// A timetable, laid out for searching: each station's slots in a row, and in each slot, where its
// train goes next.
part proofs/network

import parallel
import ./calls { CallTime, Calls, Times, no_time }
import ./connections { Connections }
import ./groups
import ./layout { Layout }
import ./outrun
import ./proofs/rides
import ./rounds { ShortTime }
import ./timetable { Station }
import ./width { Width, narrow }

// A position among the slots of all the stations.
pub type SlotId = u32

// A train's run to its next call: the station, and the slots in which it arrives and leaves again.
// The connections are those of an arrival in the slot that the train leaves from. They're here to
// share a cache line with the hops that they point to.
pub data Hop<N: Width> { to: N, arrival: N, onward: N, connections: Connections = 0 }

pub fn Hop.blank() -> Hop<N> {
  Hop { to: narrow<N>(0), arrival: narrow<N>(0), onward: narrow<N>(0) }
}

// The time is no_time if the slot has no train that can be boarded.
pub data Departure { time: CallTime, train: u32 }

// The four lists after the first have an item for each slot. They're apart because a search mostly
// reads hops.
pub type Network<N: Width> {
  // Where each station's slots begin, and then where the last one's end.
  pub readonly first_slots: List<SlotId>,
  pub readonly hops: List<Hop<N>>,
  // The first slot from which each train is worth waiting for, or no_slot if there's no train.
  pub readonly waiting_from: List<N>,
  pub readonly arrival_times: List<ShortTime>,
  pub readonly departures: List<Departure>,
  // For proofs: the hop that leads to each call of every train, that call's times, and the
  // stations.
  pub readonly by_call: ProofOnly<List<Hop<N>>>,
  pub readonly times: ProofOnly<List<Times>>,
  pub readonly stations: ProofOnly<List<Station>>,
}
  claim @first_slots.size == @stations.size + 1 and @times.size == @by_call.size
  claim @stations.size <= N.no_slot.wide()
  claim @waiting_from.size == @hops.size and @departures.size == @hops.size
  claim @arrival_times.size == @hops.size and @hops.size <= u32.max_value()
  claim every first in @first_slots { first <= @hops.size }
  claim every station in 0..@first_slots.size - 1 { 0 <= @slots_at(station) <= N.no_slot.wide() }
  claim @is_laid_out()

pub fn Network.new(stations: [Station], take all: Calls) -> Network<N> {
  proved require all.are_in_trains(stations.size), width.fits<N>(stations.size, all.stations)
  proved require 2 * all.times.size <= u32.max_value()
  claim result.station_count() == stations.size and result.times == all.times
  claim every call, hop in result.by_call { hop.to.wide() == all.stations[call] }
  claim result.stations == stations
  claim rides.are_trains(result.by_call, all.train_starts)

  spec times = all.times
  laid_out = Layout<N>.new(stations, all.stations.take(), all.times)
  proof calls_are_in_trains(laid_out.by_call, times, all.train_starts, stations)
  arrival_times = laid_out.arrival_times(all.times)
  departures = departures_by_slot(laid_out, all.times.take())
  waiting_from = waiting_by_slot(
    laid_out,
    outrun.worth_waiting_from(laid_out.by_call, all.train_starts, stations.size),
  )
  hops = hops_by_slot(laid_out, waiting_from)
  first_slots = laid_out.bounds.map(bound => u32(bound))
  network = Network {
    first_slots,
    hops,
    waiting_from,
    arrival_times,
    departures,
    by_call: proof_only(laid_out.by_call),
    times: proof_only(times),
    stations: proof_only(stations),
  }

  prove every call in 0..times.size { network.has_call(call) }
  prove every call in 0..times.size { network.has_connections(call) }
  prove every station in 0..stations.size { network.has_only_calls(station) }
  network
}

fn departures_by_slot<N: Width>(laid_out: Layout<N>, times: [Times]) -> List<Departure> {
  require times.size == laid_out.by_call.size
  claim result.size == laid_out.slot_count()
  claim every call, hop in laid_out.by_call {
    hop.onward == N.no_slot
      or result[laid_out.departure_id(call)]
        == Departure { time: times[call].departs, train: times[call].train }
  }

  claim every station in 0..laid_out.bounds.size - 1 {
    every id in laid_out.bounds[station]..laid_out.bounds[station + 1] {
      result[id].time == no_time
        or layout.has_departure(laid_out.by_call, station, id - laid_out.bounds[station])
    }
  }

  var departures = List.filled(laid_out.slot_count(), Departure { time: 0, train: 0 })
  laid_out.fill_by_departure(edit departures, Departure { time: no_time, train: 0 }, times, own => {
    Departure { time: own.departs, train: own.train }
  })

  departures
}

fn waiting_by_slot<N: Width>(laid_out: Layout<N>, by_call: [N]) -> List<N> {
  require by_call.size == laid_out.by_call.size
  claim result.size == laid_out.slot_count()
  claim every call, hop in laid_out.by_call {
    hop.onward == N.no_slot or result[laid_out.departure_id(call)] == by_call[call]
  }

  claim every station in 0..laid_out.bounds.size - 1 {
    every id in laid_out.bounds[station]..laid_out.bounds[station + 1] {
      result[id] == N.no_slot
        or layout.has_departure(laid_out.by_call, station, id - laid_out.bounds[station])
    }
  }

  var waiting_from = List.filled(laid_out.slot_count(), narrow<N>(0))
  laid_out.fill_by_departure(edit waiting_from, N.no_slot, by_call, slot => slot)
  waiting_from
}

fn hops_by_slot<N: Width>(laid_out: Layout<N>, waiting_from: [N]) -> List<Hop<N>> {
  require waiting_from.size == laid_out.slot_count()
  proved require every call, hop in laid_out.by_call {
    hop.onward == N.no_slot or call + 1 < laid_out.by_call.size
  }

  proved require laid_out.by_call.is_empty() or laid_out.by_call[0].arrival == N.no_slot
  claim result.size == laid_out.slot_count()
  claim every call, hop in laid_out.by_call {
    hop.onward == N.no_slot
      or connections.runs_alike(result[laid_out.departure_id(call)], laid_out.by_call[call + 1])
  }

  claim every station in 0..laid_out.bounds.size - 1 {
    is_connected(laid_out, result, waiting_from, station)
  }

  by_call = laid_out.by_call[..]
  bounds = laid_out.bounds[..]
  var hops = List.filled(laid_out.slot_count(), Hop<N>.blank())
  onward = by_call.last_items(max(by_call.size - 1, 0))
  laid_out.fill_by_departure(edit hops, Hop<N>.blank(), onward, hop => hop)
  prove every id, hop in hops { hop.connections == 0 } by {
    groups.bounds_cover(bounds, hops.size, id)
  }

  parallel.parts(edit hops, bounds, (station, edit own) => {
    waiting = waiting_from[bounds[station]..bounds[station + 1]]
    connections.connect(edit own, waiting, laid_out.visits.get(station), by_call)
  })

  hops
}

pub fn Network.station_count(self) -> Size { @first_slots.size - 1 }

// A train that can be boarded.
pub data Leaving { slot: u32, time: CallTime }

// Returns the day's departures from a station, latest first.
pub fn Network.leaving(self, station: Int) -> List<Leaving> {
  require 0 <= station < @station_count()
  claim every j in 0..result.size {
    every i in 0..j { result[i].slot > result[j].slot }
  }

  claim every one in result {
    one.slot < @slots_at(station)
      and one.time != no_time
      and one.time == @time_at(station, one.slot)
  }

  claim every slot in 0..@slots_at(station) {
    @time_at(station, slot) == no_time or any one in result { one.slot == slot }
  }

  var found = List<Leaving>()
  for slot, departure in reverse @departures[@first_slots[station]..@first_slots[station + 1]] {
    invariant every one in found {
      slot <= one.slot < @slots_at(station)
        and one.time != no_time
        and one.time == @time_at(station, one.slot)
    }

    if departure.time != no_time {
      found.push(Leaving { slot: u32(slot), time: departure.time })
    }
  }

  found
}
