// What a Network's lists hold, in terms of the trains' calls.
part of network

pub spec fn Network.first_slot(self, station: Int) -> Int { @first_slots.get(station) else 0 }

pub spec fn Network.slots_at(self, station: Int) -> Int {
  @first_slot(station + 1) - @first_slot(station)
}

pub spec fn Network.id_of(self, station: N, slot: N) -> Int {
  @first_slot(station.wide()) + slot.wide()
}

pub spec fn Network.time_at(self, station: Int, slot: Int) -> Int {
  @departures.get(@first_slot(station) + slot)?.time else no_time
}

pub spec fn Network.has_slot(self, station: N, slot: N) -> Bool {
  station.wide() + 1 < @first_slots.size and slot.wide() < @slots_at(station.wide())
}

spec fn Network.is_laid_out(self) -> Bool {
  opaque

  layout.leave_apart(@by_call)
    and layout.follow_times(@by_call, @times, @stations)
    and (every j in 0..@first_slots.size {
      every i in 0..j { @first_slots[i] <= @first_slots[j] }
    })
    and (every call in 0..@by_call.size { @has_call(call) and @has_connections(call) })
    and every station in 0..@first_slots.size - 1 { @has_only_calls(station) }
}

// The call's slots have its times, and the hop to its train's next call.
pub spec fn Network.has_call(self, call: Int) -> Bool {
  hop = @by_call.get(call) else return false
  times = @times.get(call) else return false
  id = @id_of(hop.to, hop.onward)
  hop.to.wide() + 1 < @first_slots.size
    and (hop.arrival == N.no_slot
      or (@has_slot(hop.to, hop.arrival)
        and @arrival_times.get(@id_of(hop.to, hop.arrival)) is some(time)
        and time == times.arrives))
    and (hop.onward == N.no_slot
      or (@has_slot(hop.to, hop.onward)
        and @departures.get(id) == Departure { time: times.departs, train: times.train }
        and @hops.get(id) is some(next)
        and call + 1 < @by_call.size
        and connections.runs_alike(next, @by_call[call + 1])
        and @waiting_from.get(id) is some(start)
        and rides.may_wait_from(@by_call, call, start)))
}

// Whether the search tries the train in this slot, for someone who arrives in that one.
pub spec fn Network.connects(self, station: N, arrival: N, slot: Int) -> Bool {
  @is_worth_waiting(station.wide(), arrival.wide(), slot)
    and @hops.get(@id_of(station, arrival)) is some(hop)
    and connections.offers(hop.connections, slot - arrival.wide())
}

pub spec fn Network.is_worth_waiting(self, station: Int, arrival: Int, slot: Int) -> Bool {
  arrival <= slot < @slots_at(station)
    and @waiting_from.get(@first_slot(station) + slot) is some(start)
    and start.wide() <= arrival
}

// An arrival at this call connects with each train that's worth waiting for, unless it's needless.
pub spec fn Network.has_connections(self, call: Int) -> Bool {
  hop = @by_call.get(call) else return false
  first = @first_slot(hop.to.wide())
  hop.arrival == N.no_slot or every slot in 0..@slots_at(hop.to.wide()) {
    if @is_worth_waiting(hop.to.wide(), hop.arrival.wide(), slot) {
      @connects(hop.to, hop.arrival, slot)
        or (@hops.get(first + slot) is some(other)
          and @waiting_from.get(first + slot) is some(start)
          and connections.is_needless(@by_call, call, hop.onward, slot, start, other))
    }
  }
}

pub spec fn Network.has_train(self, station: Int, slot: Int) -> Bool {
  layout.has_departure(@by_call, station, slot)
}

// Every slot of the station that seems to have a train does.
pub spec fn Network.has_only_calls(self, station: Int) -> Bool {
  first = @first_slot(station)
  every slot in 0..@slots_at(station) {
    (@has_train(station, slot)
        or (@time_at(station, slot) == no_time and @waiting_from.get(first + slot) == N.no_slot))
      and @hops.get(first + slot) is some(hop)
      and every offset in 0..connections.connection_bits - 1 {
        not has_bit(hop.connections, offset) or @has_train(station, slot + offset)
      }
  }
}

spec fn is_connected<N: Width>(
  laid_out: Layout<N>,
  hops: [Hop<N>],
  waiting_from: [N],
  station: Int,
) -> Bool {
  require 0 <= station < laid_out.bounds.size - 1
  require hops.size == laid_out.slot_count(), waiting_from.size == hops.size

  own = hops[laid_out.bounds[station]..laid_out.bounds[station + 1]]
  waiting = waiting_from[laid_out.bounds[station]..laid_out.bounds[station + 1]]
  (every slot, hop in own { connections.has_only_trains(hop.connections, slot, waiting) })
    and every visit in laid_out.visits.get(station) {
      connections.is_connected(own, waiting, visit, laid_out.by_call)
    }
}

proof fn calls_are_in_trains<N: Width>(
  by_call: [Hop<N>],
  times: [Times],
  starts: [Int],
  stations: [Station],
) {
  require layout.follow_times(by_call, times, stations), groups.are_bounds(starts, times.size)
  require every call in 0..times.size { calls.is_in_train(times, starts, call) }
  claim rides.are_trains(by_call, starts)
  claim layout.arrive_alike(by_call, times)
  claim by_call.is_empty() or by_call[0].arrival == N.no_slot
  claim every call, hop in by_call { hop.onward == N.no_slot or call + 1 < by_call.size }
}

// The call whose train leaves in this slot, or -1 if there's none.
pub spec fn Network.call_in(self, id: Int) -> Int {
  opaque

  claim result == -1 or (0 <= result < @by_call.size and @is_left_in(@by_call[result], id))

  @by_call.find_where(hop => @is_left_in(hop, id)) else -1
}

pub spec fn Network.is_left_in(self, hop: Hop<N>, id: Int) -> Bool {
  hop.onward != N.no_slot and @id_of(hop.to, hop.onward) == id
}

pub proof fn Network.knows_call(self, call: Int) {
  require 0 <= call < @by_call.size

  spec hop = @by_call[call]
  claim @has_call(call) and @has_connections(call)
  claim hop.onward == N.no_slot or @call_in(@id_of(hop.to, hop.onward)) == call
}

pub proof fn Network.leave_apart(self, a: Int, b: Int) {
  require 0 <= a < @by_call.size, 0 <= b < @by_call.size
  claim a == b
    or @by_call[a].to != @by_call[b].to
    or @by_call[a].onward != @by_call[b].onward
    or @by_call[a].onward == N.no_slot
}

pub proof fn Network.trains_have_slots(self, station: Int, slot: Int) {
  claim if @has_train(station, slot) {
    id = @first_slot(station) + slot
    call = @call_in(id)
    0 <= slot < @slots_at(station)
      and id < @hops.size
      and call >= 0
      and @by_call[call].to.wide() == station
      and @by_call[call].onward.wide() == slot
  }
}

pub proof fn Network.knows_times(self, a: Int, b: Int) {
  require 0 <= a < @by_call.size, 0 <= b < @by_call.size

  spec first = @by_call[a]
  claim first.to.wide() < @stations.size
  claim (first.arrival != N.no_slot) == (@times[a].arrives >= 0)
  claim (first.onward != N.no_slot) == (@times[a].departs != calls.end_of_line)
  claim first.to != @by_call[b].to
    or layout.compare_alike(
      first,
      @by_call[b],
      @times[a],
      @times[b],
      @stations[first.to.wide()].transfer_time,
    )
}

pub spec fn Network.arrival_time(self, station: N, slot: N) -> ShortTime {
  @arrival_times.get(@id_of(station, slot)) else 0
}

pub spec fn Network.has_arrival(self, station: N, slot: N) -> Bool {
  slot != N.no_slot and any hop in @by_call { hop.to == station and hop.arrival == slot }
}

pub proof fn Network.orders_arrivals(self, station: N, a: N, b: N) {
  require @has_arrival(station, a), @has_arrival(station, b)
  claim @has_slot(station, a)
    and (a <= b) == (@arrival_time(station, a) <= @arrival_time(station, b))

  first = @by_call.find_where(hop => hop.to == station and hop.arrival == a) else 0
  second = @by_call.find_where(hop => hop.to == station and hop.arrival == b) else 0
  @knows_times(second, first)
}

// A slot with a time has a train, and a station's trains are in order of time.
pub proof fn Network.orders_departures(self, station: Int) {
  require 0 <= station < @station_count()
  claim every slot in 0..@slots_at(station) {
    @time_at(station, slot) == no_time
      or (@time_at(station, slot) >= 0 and @has_train(station, slot))
  }

  claim every b in 0..@slots_at(station) {
    every a in 0..b {
      if @has_train(station, a) and @has_train(station, b) {
        @time_at(station, a) <= @time_at(station, b)
      }
    }
  }
}
