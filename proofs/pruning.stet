// Proves that the trains which the search leaves out are never needed.
import ../connections
import ../network { Hop, Network }
import ./rides { catches, is_ride, is_sooner, outruns, slot_in, stays_aboard }
import ../width { Width }

// No train that `before` catches gets anywhere sooner than `after` says. This is about every train
// in the timetable.
pub spec fn closes<N: Width>(calls: [Hop<N>], before: [N], after: [N]) -> Bool {
  every call in 0..calls.size {
    not catches(calls, before, call) or is_done(calls, after, call)
  }
}

pub spec fn is_done<N: Width>(calls: [Hop<N>], after: [N], start: Int) -> Bool {
  every end in 0..calls.size {
    not is_ride(calls, start, end) or slot_in(after, calls[end].to) <= calls[end].arrival
  }
}

// The same of one train, but only as far as the next call at which it's caught.
pub spec fn is_ridden<N: Width>(calls: [Hop<N>], before: [N], after: [N], start: Int) -> Bool {
  every end in 0..calls.size {
    not stays_aboard(calls, before, start, end)
      or slot_in(after, calls[end].to) <= calls[end].arrival
  }
}

pub spec fn is_outrun<N: Width>(calls: [Hop<N>], row: [N], call: Int) -> Bool {
  any rival in 0..calls.size { catches(calls, row, rival) and outruns(calls, rival, call) }
}

// A train that the search may leave out: it's outrun, or riding it would improve on nothing.
pub spec fn is_spare<N: Width>(calls: [Hop<N>], row: [N], call: Int) -> Bool {
  is_outrun(calls, row, call) or is_ridden(calls, row, row, call)
}

pub spec fn is_no_later<N: Width>(a: [N], b: [N]) -> Bool {
  a.size == b.size and every station, slot in a { slot <= b[station] }
}

pub spec fn are_handled<N: Width>(calls: [Hop<N>], before: [N], after: [N]) -> Bool {
  every call in 0..calls.size {
    not catches(calls, before, call)
      or is_ridden(calls, before, after, call)
      or is_outrun(calls, before, call)
  }
}

// Riding just the trains that aren't outrun, each only until it could be boarded again, finds all
// that riding every train to its end would.
pub proof fn riding_some_is_enough<N: Width>(calls: [Hop<N>], before: [N], after: [N]) {
  require are_handled(calls, before, after)
  claim closes(calls, before, after)

  prove every start in 0..calls.size {
    every end in 0..calls.size {
      if catches(calls, before, start) and is_ride(calls, start, end) {
        slot_in(after, calls[end].to) <= calls[end].arrival
      }
    }
  } by {
    ride_is_matched(calls, before, after, start, end)
  }
}

proof fn ride_is_matched<N: Width>(calls: [Hop<N>], before: [N], after: [N], start: Int, end: Int) {
  require are_handled(calls, before, after),
    catches(calls, before, start),
    is_ride(calls, start, end)
  decreases (calls[end].arrival.wide(), end - start)
  claim slot_in(after, calls[end].to) <= calls[end].arrival

  is_matched = slot_in(after, calls[end].to) <= calls[end].arrival

  // If the train is caught again on the way, the shorter ride from there is matched.
  prove every again in start + 1..end {
    if catches(calls, before, again) { is_matched }
  } by {
    ride_is_matched(calls, before, after, again, end)
  }

  // If it's outrun, the rival's ride is matched, and that arrives sooner.
  if not is_matched {
    if is_outrun(calls, before, start) {
      rival = range_list(0, calls.size)
          .first_where(call => catches(calls, before, call) and outruns(calls, call, start))
        else 0
      sooner = range_list(0, calls.size)
          .first_where(call => is_ride(calls, rival, call) and is_sooner(calls[call], calls[end]))
        else 0
      ride_is_matched(calls, before, after, rival, sooner)
    }
  }
}

// A train that isn't worth waiting for is outrun by one that the passenger catches.
pub proof fn waiting_is_needless<N: Width>(network: Network<N>, row: [N], arrival: N, call: Int) {
  spec calls = network.by_call

  require catches(calls, row, call), slot_in(row, calls[call].to) <= arrival <= calls[call].onward

  claim network.is_worth_waiting(calls[call].to.wide(), arrival.wide(), calls[call].onward.wide())
    or is_outrun(calls, row, call)
}

// Someone who boarded at `start` and gets off at `end` is offered each train that they can catch
// there, unless it's spare. `before` is how early they could be anywhere without that ride.
pub proof fn connections_are_enough<N: Width>(
  network: Network<N>,
  before: [N],
  row: [N],
  start: Int,
  end: Int,
  call: Int,
) {
  spec calls = network.by_call

  require closes(calls, before, row), is_no_later(row, before)
  require catches(calls, before, start), is_ride(calls, start, end), 0 <= call < calls.size
  require calls[call].to == calls[end].to, calls[end].arrival <= calls[call].onward < N.no_slot

  claim network.connects(calls[end].to, calls[end].arrival, calls[call].onward.wide())
    or is_spare(calls, row, call)

  hop = calls[call]
  prove is_done(calls, row, start) and catches(calls, row, call)
  network.knows_call(call)
  network.knows_call(end)
  waiting_from = network.waiting_from[network.id_of(hop.to, hop.onward)]
  if hop.onward == calls[end].onward {
    // It's the passenger's own train.
    network.leave_apart(call, end)
  } else if waiting_from.wide() == calls[end].onward.wide() + 1 {
    // Their own train outruns it.
    prove every later in 0..calls.size {
      not is_ride(calls, end, later) or is_ride(calls, start, later)
    }

    prove every later in 0..calls.size {
      not stays_aboard(calls, row, call, later) or is_ride(calls, call, later)
    }

    prove is_ridden(calls, row, row, call)
  } else if calls[call + 1].to == calls[end - 1].to
      and min(calls[call + 1].arrival, calls[call + 1].onward)
        >= connections.reached_by(calls, end - 1) {
    // It goes back to where they've just been.
    prove start == end - 1 or is_ride(calls, start, end - 1)
  }
}
