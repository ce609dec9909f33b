// Finds the trains that aren't worth waiting for.
//
// One train outruns another from a station if it leaves there first, and gets to everywhere that
// the other does strictly sooner. A tie doesn't count, so leaving out a train that's outrun never
// changes which trains are listed. Missing one only costs time.
import parallel
import ./groups { Groups }
import ./network { Hop }
import ./width { Width }

// A train is compared with at most this many of those that reach its terminus just before it.
const rival_count = 32

// It's compared with at most this many of a rival's calls for each of its own, so the work is
// linear.
const rival_calls = 8

// Takes the hop that leads to each call. Returns, for each call, the first slot from which it's
// worth waiting for, which is just after a train that outruns it.
pub fn worth_waiting_from<N: Width>(
  hops: [Hop<N>],
  train_starts: [Int],
  station_count: Size,
) -> List<N> {
  var running = List.filled_by(train_starts.size - 1, train => train)
  running.retain(train => train_starts[train] < train_starts[train + 1])
  ends = running.map(train => hops[train_starts[train + 1] - 1])
  var ending =
    Groups.of(station_count, ends.map(end => end.to.wide()), at => (ends[at].arrival, running[at]))
  parallel.parts(edit ending.items, ending.starts, (_, edit trains) => trains.sort())

  var waiting_from = List.filled(hops.size, N.narrow(0))
  parallel.parts(edit waiting_from, train_starts, (train, edit slots) => {
    own = hops[train_starts[train]..train_starts[train + 1]]
    end = own.last() else return
    others = ending.get(end.to.wide())
    sooner = others[..others.partition_point(((arrival, _)) => arrival < end.arrival)]
    for (_, rival) in reverse sooner.last_items(rival_count) {
      if note_outrun(own, hops[train_starts[rival]..train_starts[rival + 1]], edit slots) { break }
    }
  })

  waiting_from
}

// Goes back along both trains from their terminus, for as long as the rival outruns the other.
// Returns whether it does so all the way. If the rival can't be boarded at a station, its slot
// there is before every arrival, and so it rules nothing out.
fn note_outrun<N: Width>(own: [Hop<N>], rival: [Hop<N>], edit waiting_from: [N]) -> Bool {
  require own.size > 0, waiting_from.size == own.size

  var at = own.size - 1
  for hop in reverse rival.last_items(rival_calls * own.size) {
    if hop.to != own[at].to { continue }
    if at < own.size - 1 and hop.onward < own[at].onward {
      waiting_from[at] = max(waiting_from[at], N.narrow(hop.onward.wide() + 1))
    }

    if at == 0 { return true }
    if hop.arrival >= own[at].arrival { return false }
    at -= 1
  }

  false
}
