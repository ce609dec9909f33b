// Searches a whole day from one station: its windows on threads, and then stitching.
part proofs/day

import parallel
import ./calls { no_time }
import ./groups
import ./network { Leaving, Network }
import ./proofs/findings
import ./search { Window }
import ./stitch { Listing }
import ./width { Width }
import ./windows { Division }

pub fn search_day<N: Width>(network: Network<N>, origin: u32, division: Division?) -> Listing<N> {
  from network
  require origin < network.station_count()

  // However the day is divided, every journey from the origin is matched.
  claim identical(result.network, network) and result.origin == origin
  claim is_whole_day(result)

  departures = search.departures_from(network, origin)
  bounds = windows.bounds(departures.map(departure => Int(departure.time)), division)
  proof bounds_ascend(bounds)
  found = parallel.filled_by(bounds.size - 1, window => {
    search.search_window(network, origin, departures[bounds[window]..bounds[window + 1]])
  })

  proof windows_are_whole_day(network, origin, departures, bounds, found)
  stitch.stitch(network, origin, found)
}

pub spec fn is_whole_day<N: Width>(listing: Listing<N>) -> Bool {
  every slot in 0..listing.network.slots_at(listing.origin) {
    time = listing.network.time_at(listing.origin, slot)
    time == no_time or findings.is_complete(listing.network, listing.origin, listing.rounds, time)
  }
}
