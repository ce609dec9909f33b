// The quickest way on foot between every two stations that walks join.
import ./groups { Groups }
import ./timetable { Link, Seconds }

// How long it takes to walk to a destination, and the station where the first walk ends.
pub data Way { time: Seconds, next: u32 }

// Both lists have an item for each station, unless there are no walks.
pub type Footpaths {
  // The way there from each station that has one.
  ways_to: List<Map<u32, Way>>,
  // The others that it has a way to or from.
  neighbors: List<List<u32>>,
}

pub fn Footpaths.new(station_count: Size, links: [Link]) -> Footpaths {
  if links.is_empty() { return Footpaths { ways_to: [], neighbors: [] } }
  inward = Groups.of(station_count, links.map(link => link.to), at => links[at])
  ways_to = List.filled_by(station_count, to => find_ways(u32(to), inward))
  Footpaths { neighbors: list_neighbors(ways_to), ways_to }
}

// Returns the least time on foot, which is 0 from a station to itself. It's none if there's no way,
// or if every way takes longer than a Seconds can be.
pub fn Footpaths.time(self, from: u32, to: u32) -> Seconds? {
  if from == to { 0 } else { @way(from, to)?.time }
}

fn Footpaths.way(self, from: u32, to: u32) -> Way? { (try @ways_to.get(to)).get(from) }

// Returns the first walk of the quickest way from one station to another.
pub fn Footpaths.first_walk(self, from: u32, to: u32) -> Link {
  way = @ways_to[to][from]
  Link { from, to: way.next, time: way.time - @ways_to[to][way.next].time }
}

pub fn Footpaths.neighbors_of(self, station: u32) -> [u32] { @neighbors.get(station) else [] }

fn list_neighbors(ways_to: [Map<u32, Way>]) -> List<List<u32>> {
  var neighbors = List.filled(ways_to.size, List<u32>())
  for to, ways in ways_to {
    for from, _ in ways {
      if from == to { continue }
      neighbors[to].push(from)
      if not ways_to[from].has(u32(to)) { neighbors[from].push(u32(to)) }
    }
  }

  neighbors
}

data Candidate { station: u32, way: Way }

fn is_nearer(a: Candidate, b: Candidate) -> Bool { a.way.time < b.way.time }

// This is Dijkstra's search, backward from the destination. The graph package's would fill in every
// station for each destination, though few are within a walk of it.
fn find_ways(destination: u32, inward: Groups<Link>) -> Map<u32, Way> {
  var ways = Map<u32, Way>(), waiting = Heap<Candidate>()
  waiting.push(
    Candidate { station: destination, way: Way { time: 0, next: destination } },
    is_nearer,
  )
  while waiting.pop(is_nearer) is some(nearest) {
    if ways.has(nearest.station) { continue }
    ways[nearest.station] = nearest.way
    for link in inward.get(nearest.station) {
      time = Seconds.of(link.time + nearest.way.time) else continue
      waiting.push(Candidate { station: link.from, way: Way { time, next: link.to } }, is_nearer)
    }
  }

  ways
}
