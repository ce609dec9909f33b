// The words in which the proofs talk about trains. A call is a position in `calls`, which has the
// hop that leads to each call of every train.
import ../groups
import ../network { Hop }
import ../width { Width }

// One train makes both of these calls, in this order.
pub spec fn is_ride<N: Width>(calls: [Hop<N>], start: Int, end: Int) -> Bool {
  0 <= start < end < calls.size and every call in start..end { calls[call].onward != N.no_slot }
}

// Train n makes the calls in starts[n]..starts[n + 1], and goes on from all but the last.
pub spec fn are_trains<N: Width>(calls: [Hop<N>], starts: [Int]) -> Bool {
  groups.are_bounds(starts, calls.size) and every train in 0..starts.size - 1 {
    every call in starts[train]..starts[train + 1] {
      (calls[call].onward == N.no_slot) == (call + 1 == starts[train + 1])
    }
  }
}

// The rival leaves the same station, and gets to everywhere that the other does strictly sooner.
pub spec fn outruns<N: Width>(calls: [Hop<N>], rival: Int, call: Int) -> Bool {
  opaque

  0 <= rival < calls.size
    and 0 <= call < calls.size
    and calls[rival].to == calls[call].to
    and every end in 0..calls.size {
      if is_ride(calls, call, end) {
        any other in 0..calls.size {
          is_ride(calls, rival, other) and is_sooner(calls[other], calls[end])
        }
      }
    }
}

pub spec fn is_sooner<N: Width>(a: Hop<N>, b: Hop<N>) -> Bool {
  a.to == b.to and a.arrival < b.arrival
}

// If there are slots before this one, the last of them has a train that outruns the call's.
pub spec fn may_wait_from<N: Width>(calls: [Hop<N>], call: Int, slot: N) -> Bool {
  require 0 <= call < calls.size

  slot.wide() == 0
    or (slot <= calls[call].onward and any rival in 0..calls.size {
      calls[rival].onward.wide() + 1 == slot.wide() and outruns(calls, rival, call)
    })
}

// A row has, for each station, the first slot in which a passenger can be there.
pub spec fn slot_in<N: Width>(row: [N], station: N) -> N { row.get(station.wide()) else N.no_slot }

pub spec fn catches<N: Width>(calls: [Hop<N>], row: [N], call: Int) -> Bool {
  calls.get(call) is some(hop) and hop.onward != N.no_slot and slot_in(row, hop.to) <= hop.onward
}

// The train makes both calls, and the row doesn't catch it at any between them.
pub spec fn stays_aboard<N: Width>(calls: [Hop<N>], row: [N], start: Int, end: Int) -> Bool {
  0 <= start < end < calls.size
    and calls[start].onward != N.no_slot
    and every call in start + 1..end { calls[call].onward < slot_in(row, calls[call].to) }
}

// A train leaves the first station in that slot, and arrives at the second in that one.
pub spec fn runs<N: Width>(calls: [Hop<N>], from: N, slot: N, to: N, arrival: N) -> Bool {
  opaque

  any start in 0..calls.size {
    any end in 0..calls.size {
      is_ride(calls, start, end)
        and calls[start].to == from
        and calls[start].onward == slot
        and calls[end].to == to
        and calls[end].arrival == arrival
    }
  }
}
