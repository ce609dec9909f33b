// The quickest way on foot between every two stations that walks join.
part proofs/footpaths

import ./groups { Groups }
import ./timetable { Link, Seconds }

// How long it takes to walk to a destination, and the station where the first walk ends.
pub data Way { time: Seconds, next: u32 }

// Both lists have an item for each station, unless there are no walks.
pub type Footpaths {
  // The way there from each station that has one.
  ways_to: List<Map<u32, Way>>,
  // The others that it has a way to or from.
  neighbors: List<List<u32>>,
  pub readonly links: ProofOnly<List<Link>>,
  pub readonly station_count: Size,
}
  claim are_links(@links, @station_count) and @station_count <= u32.max_value()
  claim @ways_to.size == if @links.is_empty() { 0 } else { @station_count }
  claim every to, ways in @ways_to { are_quickest(ways, to, @links, @station_count) }
  claim are_neighbors(@neighbors, @ways_to)

pub fn Footpaths.new(station_count: Size, links: [Link]) -> Footpaths {
  proved require are_links(links, station_count), station_count <= u32.max_value()
  claim result.links == links and result.station_count == station_count

  ways_to = if links.is_empty() { [] } else { find_all_ways(station_count, links) }
  Footpaths { neighbors: list_neighbors(ways_to), ways_to, links: proof_only(links), station_count }
}

// Returns the least time on foot, which is 0 from a station to itself. It's none if there's no way,
// or if every way takes longer than a Seconds can be.
pub inline fn Footpaths.time(self, from: u32, to: u32) -> Seconds? {
  claim (result else too_far) == @distance(from, to)

  if from == to { return 0 }

  // Most stations have no walks, and this is quicker than looking in the Map.
  if @neighbors_of(from).is_empty() or @neighbors_of(to).is_empty() { return none }
  (try @ways_to.get(to)).get(from)?.time
}

// Returns the least time on foot between stations that are known to have a way.
pub fn Footpaths.known_time(self, from: u32, to: u32) -> Seconds {
  proved require @distance(from, to) < too_far
  claim result == @distance(from, to)

  if from == to { 0 } else { @ways_to[to][from].time }
}

// Returns the first walk of the quickest way from one station to another.
pub fn Footpaths.first_walk(self, from: u32, to: u32) -> Link {
  proved require from != to, @distance(from, to) < too_far
  claim @links.has(result) and result.from == from and result.time > 0
  claim @distance(from, to) == result.time + @distance(result.to, to)

  way = @ways_to[to][from]
  Link { from, to: way.next, time: way.time - @ways_to[to][way.next].time }
}

pub fn Footpaths.neighbors_of(self, station: u32) -> [u32] {
  claim every other in result { other < @station_count }
  claim every other: u32 {
    other == station
      or result.has(other)
      or (@distance(station, other) == too_far and @distance(other, station) == too_far)
  }

  @neighbors.get(station) else []
}

fn list_neighbors(ways_to: [Map<u32, Way>]) -> List<List<u32>> {
  proved require ways_to.size <= u32.max_value(),
    every ways in ways_to {
      every from, _ in ways { from < ways_to.size }
    }

  claim are_neighbors(result, ways_to)

  var neighbors = List.filled(ways_to.size, List<u32>())
  for to, ways in ways_to {
    for from, _ in ways {
      invariant are_listed(neighbors, ways_to, to)
      invariant every done, _ in ways { _rest.has(done) or is_listed(neighbors, ways_to, done, to) }

      if from == to { continue }
      neighbors[to].push(from)
      if not ways_to[from].has(u32(to)) { neighbors[from].push(u32(to)) }
    }
  }

  neighbors
}

fn find_all_ways(station_count: Size, links: [Link]) -> List<Map<u32, Way>> {
  proved require are_links(links, station_count), station_count <= u32.max_value()
  claim result.size == station_count
  claim every to, ways in result { are_quickest(ways, to, links, station_count) }

  inward = Groups.of(station_count, links.map(link => link.to), at => links[at])
  proof links_are_grouped(inward, links, station_count)
  all: ProofOnly<List<Link>> = proof_only(links)
  List.filled_by(station_count, to => find_ways(u32(to), inward, all))
}

data Candidate { station: u32, way: Way }

fn is_nearer(a: Candidate, b: Candidate) -> Bool { a.way.time < b.way.time }

// This is Dijkstra's search, backward from the destination. The graph package's would fill in every
// station for each destination, though few are within a walk of it.
fn find_ways(
  destination: u32,
  inward: Groups<Link>,
  links: ProofOnly<List<Link>>,
) -> Map<u32, Way> {
  spec count = inward.starts.size - 1
  proved require destination < count, are_links(links, count), are_grouped(inward, links)
  claim terminates
  claim are_quickest(result, destination, links, count)

  var ways = Map<u32, Way>(), waiting = Heap<Candidate>()
  start = Candidate { station: destination, way: Way { time: 0, next: destination } }
  waiting.push(start, is_nearer)
  spec var reached = 0
  while waiting.pop(is_nearer) is some(nearest) {
    invariant is_heap(waiting.items(), is_nearer)
    invariant are_real(ways, destination, links, count)
    invariant every _, way in ways { way.time <= reached }
    invariant every one in waiting.items() {
      one.way.time >= reached and is_real(ways, destination, links, count, one.station, one.way)
    }

    invariant is_offered(ways, waiting.items(), destination, 0)
    invariant every link in links { is_tried(ways, waiting.items(), link) }
    decreases (max(count - ways.size, 0), waiting.size)

    if ways.has(nearest.station) { continue }
    ways[nearest.station] = nearest.way
    spec reached = nearest.way.time
    proof pigeonhole_in_range(ways.keys(), station => Int(station), 0, count)
    for done, link in inward.get(nearest.station) {
      invariant is_heap(waiting.items(), is_nearer)
      invariant every one in waiting.items() {
        one.way.time >= reached and is_real(ways, destination, links, count, one.station, one.way)
      }

      invariant is_offered(ways, waiting.items(), destination, 0)
      invariant every other in links {
        other.to == nearest.station or is_tried(ways, waiting.items(), other)
      }

      invariant every other in inward.get(nearest.station)[..done] {
        is_tried(ways, waiting.items(), other)
      }

      time = Seconds.of(link.time + nearest.way.time) else continue
      waiting.push(Candidate { station: link.from, way: Way { time, next: link.to } }, is_nearer)
    }
  }

  ways
}
