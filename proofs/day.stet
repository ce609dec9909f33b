// Why the windows make up the whole day.
part of day

proof fn bounds_ascend(bounds: [Int]) {
  require bounds.size > 0, bounds[0] == 0, every i in 1..bounds.size { bounds[i - 1] < bounds[i] }
  claim groups.are_bounds(bounds, bounds[bounds.size - 1])

  if bounds.size > 1 { bounds_ascend(bounds[..bounds.size - 1]) }
}

proof fn windows_are_whole_day<N: Width>(
  network: Network<N>,
  origin: Int,
  departures: [Leaving],
  bounds: [Int],
  found: [Window<N>],
) {
  require search.are_departures(network, origin, departures),
    groups.are_bounds(bounds, departures.size)
  require found.size == bounds.size - 1, every i in 1..bounds.size { bounds[i - 1] < bounds[i] }
  require every at, window in found {
    window.times == search.times_of(departures[bounds[at]..bounds[at + 1]])
      and window.is_search_of(network, origin, window.times)
  }

  claim stitch.are_searches(network, origin, found)
  claim every at, first in departures {
    any window in found { window.times.has(first.time) }
  } by {
    groups.bounds_cover(bounds, departures.size, at)
    own = range_list(0, found.size).first_where(n => bounds[n] <= at < bounds[n + 1]) else 0
    prove found[own].times[at - bounds[own]] == first.time
  }
}
