// Finds the trains that aren't worth waiting for.
//
// One train outruns another from a station if it leaves there first, and gets to everywhere that
// the other does strictly sooner. A tie doesn't count, so leaving out a train that's outrun never
// changes which trains are listed. Missing one only costs time.
part proofs/outrun

import parallel
import ./groups { Groups }
import ./network { Hop }
import ./proofs/rides { are_trains, is_ride, is_sooner, may_wait_from, outruns }
import ./width { Width, narrow }

// A train is compared with at most this many of those that reach its terminus just before it.
const rival_count = 32

// It's compared with at most this many of a rival's calls for each of its own, so the work is
// linear.
const rival_calls = 8

// Takes the hop that leads to each call. Returns, for each call, the first slot from which it's
// worth waiting for, which is just after a train that outruns it.
pub fn worth_waiting_from<N: Width>(
  hops: [Hop<N>],
  train_starts: [Int],
  station_count: Size,
) -> List<N> {
  proved require are_trains(hops, train_starts), every hop in hops { hop.to.wide() < station_count }

  // A train is only left out for one that outruns it.
  claim result.size == hops.size
  claim every call, slot in result { may_wait_from(hops, call, slot) }

  var running = List.filled_by(train_starts.size - 1, train => train)
  running.retain(train => train_starts[train] < train_starts[train + 1])
  ends = running.map(train => hops[train_starts[train + 1] - 1])
  var ending =
    Groups.of(station_count, ends.map(end => end.to.wide()), at => (ends[at].arrival, running[at]))
  parallel.parts(edit ending.items, ending.starts, (_, edit trains) => {
    invariant every (_, train) in ending.items { 0 <= train < train_starts.size - 1 }

    trains.sort()
  })

  var waiting_from = List.filled(hops.size, narrow<N>(0))
  parallel.parts(edit waiting_from, train_starts, (train, edit slots) => {
    invariant every call, slot in waiting_from { may_wait_from(hops, call, slot) }

    own = hops[train_starts[train]..train_starts[train + 1]]
    end = own.last() else return
    others = ending.get(end.to.wide())
    sooner = others[..others.partition_point(((arrival, _)) => arrival < end.arrival)]
    for (_, rival) in reverse sooner.last_items(rival_count) {
      invariant every at, slot in slots { may_wait_from(hops, train_starts[train] + at, slot) }

      spec before = slots
      is_outrun = note_outrun(own, hops[train_starts[rival]..train_starts[rival + 1]], edit slots)
      prove every at, slot in slots { may_wait_from(hops, train_starts[train] + at, slot) } by {
        if slot != before[at] { rival_outruns(hops, train_starts, train, rival, at, slot) }
      }

      if is_outrun { break }
    }
  })

  waiting_from
}

// Goes back along both trains from their terminus, for as long as the rival outruns the other.
// Returns whether it does so all the way. If the rival can't be boarded at a station, its slot
// there is before every arrival, and so it rules nothing out.
fn note_outrun<N: Width>(own: [Hop<N>], rival: [Hop<N>], edit waiting_from: [N]) -> Bool {
  require own.size > 0, waiting_from.size == own.size
  claim every at, slot in waiting_from {
    slot == (old waiting_from)[at] or is_after_rival(own, rival, at, slot)
  }

  var at = own.size - 1
  for place in reverse max(rival.size - rival_calls * own.size, 0)..rival.size {
    invariant every later in at + 1..own.size {
      any other in place..rival.size { is_sooner(rival[other], own[later]) }
    }

    hop = rival[place]
    if hop.to != own[at].to { continue }
    if at < own.size - 1 and hop.onward < own[at].onward {
      waiting_from[at] = max(waiting_from[at], narrow<N>(hop.onward.wide() + 1))
    }

    if at == 0 { return true }
    if hop.arrival >= own[at].arrival { return false }
    at -= 1
  }

  false
}
