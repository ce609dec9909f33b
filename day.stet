// Searches a whole day from one station: its windows on threads, and then stitching.
import parallel
import ./calls { no_time }
import ./findings
import ./groups
import ./network { Leaving, Network }
import ./search { Window }
import ./stitch { Listing }
import ./width { Width }
import ./windows { Division }

pub fn search_day<N: Width>(network: Network<N>, origin: u32, division: Division?) -> Listing<N> {
  from network
  require origin < network.station_count()

  // However the day is divided, every journey from the origin is matched.
  claim identical(result.network, network) and result.origin == origin
  claim is_whole_day(result)

  departures = search.departures_from(network, origin)
  bounds = windows.bounds(departures.map(departure => Int(departure.time)), division)
  proof bounds_ascend(bounds)
  found = parallel.filled_by(bounds.size - 1, window => {
    search.search_window(network, origin, departures[bounds[window]..bounds[window + 1]])
  })

  proof windows_are_whole_day(network, origin, departures, bounds, found)
  stitch.stitch(network, origin, found)
}

pub spec fn is_whole_day<N: Width>(listing: Listing<N>) -> Bool {
  every slot in 0..listing.network.slots_at(listing.origin) {
    time = listing.network.time_at(listing.origin, slot)
    time == no_time or findings.is_complete(listing.network, listing.origin, listing.rounds, time)
  }
}

proof fn bounds_ascend(bounds: [Int]) {
  require bounds.size > 0, bounds[0] == 0, every i in 1..bounds.size { bounds[i - 1] < bounds[i] }
  claim groups.are_bounds(bounds, bounds[bounds.size - 1])

  if bounds.size > 1 { bounds_ascend(bounds[..bounds.size - 1]) }
}

proof fn windows_are_whole_day<N: Width>(
  network: Network<N>,
  origin: Int,
  departures: [Leaving],
  bounds: [Int],
  found: [Window<N>],
) {
  require search.are_departures(network, origin, departures),
    groups.are_bounds(bounds, departures.size)
  require found.size == bounds.size - 1, every i in 1..bounds.size { bounds[i - 1] < bounds[i] }
  require every at, window in found {
    window.times == search.times_of(departures[bounds[at]..bounds[at + 1]])
      and window.is_search_of(network, origin, window.times)
  }

  claim stitch.are_searches(network, origin, found)
  claim every at, first in departures {
    any window in found { window.times.has(first.time) }
  } by {
    groups.bounds_cover(bounds, departures.size, at)
    own = range_list(0, found.size).first_where(n => bounds[n] <= at < bounds[n + 1]) else 0
    prove found[own].times[at - bounds[own]] == first.time
  }

  prove every at, window in found {
    stitch.has_times(window)
      and window.times[0] == departures[bounds[at]].time
      and stitch.earliest_time(window) == departures[bounds[at + 1] - 1].time
  }
}
