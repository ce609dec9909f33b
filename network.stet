// A timetable, laid out for searching: each station's slots in a row, and in each slot, where its
// train goes next.
import parallel
import ./calls { CallTime, Calls, Times, no_time }
import ./connections { Connections }
import ./groups { Groups }
import ./outrun
import ./rounds { ShortTime }
import ./slots { Visit }
import ./timetable { Station }
import ./width { Width }

// A position among the slots of all the stations.
pub type SlotId = u32

// A train's run to its next call: the station, and the slots in which it arrives and leaves again.
// The connections are those of an arrival in the slot that the train leaves from. They're here to
// share a cache line with the hops that they point to.
pub data Hop<N: Width> { to: N, arrival: N, onward: N, connections: Connections = 0 }

fn Hop.blank() -> Hop<N> {
  Hop { to: N.narrow(0), arrival: N.narrow(0), onward: N.narrow(0) }
}

// The time is no_time if the slot has no train that can be boarded.
pub data Departure { time: CallTime, train: u32 }

// The last four lists have an item for each slot. They're apart because a search mostly reads hops.
pub type Network<N: Width> {
  // Where each station's slots begin, and then where the last one's end.
  pub readonly first_slots: List<SlotId>,
  pub readonly hops: List<Hop<N>>,
  // The first slot from which each train is worth waiting for, or no_slot if there's no train.
  pub readonly waiting_from: List<N>,
  pub readonly arrival_times: List<ShortTime>,
  pub readonly departures: List<Departure>,
}

pub fn Network.new(stations: [Station], take all: Calls) -> Network<N> {
  claim result.first_slots.size == stations.size + 1

  var visits = Groups.of(stations.size, all.stations.take(), call => {
    Visit { call: u32(call), arrival: N.narrow(0), departure: N.narrow(0) }
  })

  bounds = groups.starts_of(
    parallel.map_parts(edit visits.items, visits.starts, (station, edit own) => {
      slots.number_slots(
        edit own,
        own.map(visit => all.times[visit.call]),
        stations[station].transfer_time,
      )
    })
  )

  (arrival_times, departures) = times_by_slot(visits, all.times.take(), bounds)
  by_call = hops_by_call(visits)
  waiting_from = waiting_by_slot(
    visits,
    outrun.worth_waiting_from(by_call, all.train_starts, stations.size),
    bounds,
  )
  hops = hops_by_slot(visits, by_call, waiting_from, bounds)
  first_slots = bounds.map(bound => u32(bound))
  Network { first_slots, hops, waiting_from, arrival_times, departures }
}

fn times_by_slot<N: Width>(
  visits: Groups<Visit<N>>,
  times: [Times],
  bounds: [Int],
) -> (List<ShortTime>, List<Departure>) {
  var arrival_times = List<ShortTime>.filled(bounds[visits.count()], 0)
  parallel.parts(edit arrival_times, bounds, (station, edit own) => {
    for visit in visits.get(station) {
      if visit.arrival != N.no_slot { own[visit.arrival.wide()] = times[visit.call].arrives }
    }
  })

  var departures = List.filled(arrival_times.size, Departure { time: 0, train: 0 })
  parallel.parts(edit departures, bounds, (station, edit own) => {
    own.fill(Departure { time: no_time, train: 0 })
    for visit in visits.get(station) {
      Times { departs, train, .. } = times[visit.call]
      if visit.departure != N.no_slot {
        own[visit.departure.wide()] = Departure { time: departs, train }
      }
    }
  })

  (arrival_times, departures)
}

// Returns the hop that leads to each call.
fn hops_by_call<N: Width>(visits: Groups<Visit<N>>) -> List<Hop<N>> {
  var hops = List.filled(visits.items.size, Hop<N>.blank())
  for station in 0..visits.count() {
    for visit in visits.get(station) {
      hops[visit.call] = Hop {
        to: N.narrow(station),
        arrival: visit.arrival,
        onward: visit.departure,
      }
    }
  }

  hops
}

fn waiting_by_slot<N: Width>(visits: Groups<Visit<N>>, by_call: [N], bounds: [Int]) -> List<N> {
  var waiting_from = List.filled(bounds[visits.count()], N.narrow(0))
  parallel.parts(edit waiting_from, bounds, (station, edit own) => {
    own.fill(N.no_slot)
    for visit in visits.get(station) {
      if visit.departure != N.no_slot { own[visit.departure.wide()] = by_call[visit.call] }
    }
  })

  waiting_from
}

fn hops_by_slot<N: Width>(
  visits: Groups<Visit<N>>,
  by_call: [Hop<N>],
  waiting_from: [N],
  bounds: [Int],
) -> List<Hop<N>> {
  var hops = List.filled(bounds[visits.count()], Hop<N>.blank())
  parallel.parts(edit hops, bounds, (station, edit own) => {
    for visit in visits.get(station) {
      if visit.departure != N.no_slot { own[visit.departure.wide()] = by_call[visit.call + 1] }
    }

    waiting = waiting_from[bounds[station]..bounds[station + 1]]
    connections.connect(edit own, waiting, visits.get(station), by_call)
  })

  hops
}

pub fn Network.station_count(self) -> Size { @first_slots.size - 1 }

// A train that can be boarded.
pub data Leaving { slot: u32, time: CallTime }

// Returns the day's departures from a station, latest first.
pub fn Network.leaving(self, station: Int) -> List<Leaving> {
  var found = List<Leaving>()
  for slot, departure in reverse @departures[@first_slots[station]..@first_slots[station + 1]] {
    if departure.time != no_time {
      found.push(Leaving { slot: u32(slot), time: departure.time })
    }
  }

  found
}
