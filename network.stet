// A timetable, laid out for searching: each station's slots in a row, and in each slot, where its
// train goes next.
import parallel
import ./calls { CallTime, Calls, Times, no_time }
import ./connections { Connections }
import ./layout { Layout }
import ./outrun
import ./rounds { ShortTime }
import ./timetable { Station }
import ./width { Width }

// A position among the slots of all the stations.
pub type SlotId = u32

// A train's run to its next call: the station, and the slots in which it arrives and leaves again.
// The connections are those of an arrival in the slot that the train leaves from. They're here to
// share a cache line with the hops that they point to.
pub data Hop<N: Width> { to: N, arrival: N, onward: N, connections: Connections = 0 }

pub fn Hop.blank() -> Hop<N> {
  Hop { to: N.narrow(0), arrival: N.narrow(0), onward: N.narrow(0) }
}

// The time is no_time if the slot has no train that can be boarded.
pub data Departure { time: CallTime, train: u32 }

// The four lists after the first have an item for each slot. They're apart because a search mostly
// reads hops.
pub type Network<N: Width> {
  // Where each station's slots begin, and then where the last one's end.
  pub readonly first_slots: List<SlotId>,
  pub readonly hops: List<Hop<N>>,
  // The first slot from which each train is worth waiting for, or no_slot if there's no train.
  pub readonly waiting_from: List<N>,
  pub readonly arrival_times: List<ShortTime>,
  pub readonly departures: List<Departure>,
}

pub fn Network.new(stations: [Station], take all: Calls) -> Network<N> {
  proved require all.are_in_trains(stations.size)
  claim result.first_slots.size == stations.size + 1

  laid_out = Layout<N>.new(stations, all.stations.take(), all.times)
  arrival_times = laid_out.arrival_times(all.times)
  departures = departures_by_slot(laid_out, all.times.take())
  waiting_from = waiting_by_slot(
    laid_out,
    outrun.worth_waiting_from(laid_out.by_call, all.train_starts, stations.size),
  )
  hops = hops_by_slot(laid_out, waiting_from)
  first_slots = laid_out.bounds.map(bound => u32(bound))
  Network { first_slots, hops, waiting_from, arrival_times, departures }
}

fn departures_by_slot<N: Width>(laid_out: Layout<N>, times: [Times]) -> List<Departure> {
  var departures = List.filled(laid_out.slot_count(), Departure { time: 0, train: 0 })
  laid_out.fill_by_departure(edit departures, Departure { time: no_time, train: 0 }, call => {
    Departure { time: times[call].departs, train: times[call].train }
  })

  departures
}

fn waiting_by_slot<N: Width>(laid_out: Layout<N>, by_call: [N]) -> List<N> {
  var waiting_from = List.filled(laid_out.slot_count(), N.narrow(0))
  laid_out.fill_by_departure(edit waiting_from, N.no_slot, call => by_call[call])
  waiting_from
}

fn hops_by_slot<N: Width>(laid_out: Layout<N>, waiting_from: [N]) -> List<Hop<N>> {
  by_call = laid_out.by_call[..]
  bounds = laid_out.bounds[..]
  var hops = List.filled(laid_out.slot_count(), Hop<N>.blank())
  laid_out.fill_by_departure(edit hops, Hop<N>.blank(), call => by_call[call + 1])
  parallel.parts(edit hops, bounds, (station, edit own) => {
    waiting = waiting_from[bounds[station]..bounds[station + 1]]
    connections.connect(edit own, waiting, laid_out.visits.get(station), by_call)
  })

  hops
}

pub fn Network.station_count(self) -> Size { @first_slots.size - 1 }

// A train that can be boarded.
pub data Leaving { slot: u32, time: CallTime }

// Returns the day's departures from a station, latest first.
pub fn Network.leaving(self, station: Int) -> List<Leaving> {
  var found = List<Leaving>()
  for slot, departure in reverse @departures[@first_slots[station]..@first_slots[station + 1]] {
    if departure.time != no_time {
      found.push(Leaving { slot: u32(slot), time: departure.time })
    }
  }

  found
}
