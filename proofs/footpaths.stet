// Why each way on foot is real, and no other is quicker.
part of footpaths

// This is one more than the longest time, and stands for no way at all.
pub const too_far = 1_000_000_001

pub spec fn Footpaths.distance(self, from: u32, to: u32) -> Int {
  opaque

  claim 0 <= result <= too_far and (from != to or result == 0)

  if from == to { return 0 }
  if @ways_to.get(to) is some(ways) { time_in(ways, from) } else { too_far }
}

spec fn time_in(ways: Map<u32, Way>, from: u32) -> Int {
  if ways.get(from) is some(way) { way.time } else { too_far }
}

pub spec fn are_links(links: [Link], count: Int) -> Bool {
  every link in links { link.from < count and link.to < count and link.time > 0 }
}

// Each way is real, and no walk at its start would shorten one.
spec fn are_quickest(ways: Map<u32, Way>, to: Int, links: [Link], count: Int) -> Bool {
  are_real(ways, to, links, count) and time_in(ways, u32.wrap(to)) == 0 and every link in links {
    time_in(ways, link.from) <= link.time + time_in(ways, link.to)
  }
}

spec fn are_real(ways: Map<u32, Way>, to: Int, links: [Link], count: Int) -> Bool {
  every from, way in ways { is_real(ways, to, links, count, from, way) }
}

// The way is one walk, and then the way from where that ends.
spec fn is_real(
  ways: Map<u32, Way>,
  to: Int,
  links: [Link],
  count: Int,
  from: u32,
  way: Way,
) -> Bool {
  from < count
    and (from == to or any link in links {
      link.from == from and link.to == way.next and link.time + time_in(ways, link.to) == way.time
    })
}

// The station has a way that takes no longer than this, or is waiting for one.
spec fn is_offered(ways: Map<u32, Way>, waiting: [Candidate], station: u32, time: Int) -> Bool {
  time_in(ways, station) <= time
    or any one in waiting { one.station == station and one.way.time <= time }
}

spec fn is_tried(ways: Map<u32, Way>, waiting: [Candidate], link: Link) -> Bool {
  is_offered(ways, waiting, link.from, link.time + time_in(ways, link.to))
}

// Each station's group has the walks that end there.
spec fn are_grouped(inward: Groups<Link>, links: [Link]) -> Bool {
  groups.are_bounds(inward.starts, inward.items.size)
    and (every station in 0..inward.starts.size - 1 {
      every link in inward.get(station) { link.to == station and links.has(link) }
    })
    and every link in links {
      link.to + 1 < inward.starts.size and inward.get(link.to).has(link)
    }
}

proof fn links_are_grouped(inward: Groups<Link>, links: [Link], count: Size) {
  spec ends = links.map(link => link.to)

  require are_links(links, count),
    inward.starts.size == count + 1,
    groups.are_bounds(inward.starts, inward.items.size)
  require every station in 0..count {
    inward.starts[station + 1] - inward.starts[station] == groups.members(ends, station).size
  }

  require every station in 0..count {
    every k, at in groups.members(ends, station) {
      inward.items[inward.starts[station] + k] == links[at]
    }
  }

  claim are_grouped(inward, links)

  prove every station in 0..count {
    every k, link in inward.get(station) { link.to == station and links.has(link) }
  } by {
    prove link == links[groups.members(ends, station)[k]]
  }

  prove every at, link in links { inward.get(link.to).has(link) } by { prove ends[at] == link.to }
}

spec fn are_neighbors(neighbors: [List<u32>], ways_to: [Map<u32, Way>]) -> Bool {
  are_listed(neighbors, ways_to, ways_to.size)
}

// The ways to the first `count` stations are listed.
spec fn are_listed(neighbors: [List<u32>], ways_to: [Map<u32, Way>], count: Int) -> Bool {
  neighbors.size == ways_to.size
    and (every own in neighbors {
      every other in own { other < ways_to.size }
    })
    and every to, ways in ways_to {
      to >= count or every from, _ in ways { is_listed(neighbors, ways_to, from, to) }
    }
}

// If there's a way back, the end is listed for the start when that way is.
spec fn is_listed(neighbors: [List<u32>], ways_to: [Map<u32, Way>], from: u32, to: Int) -> Bool {
  from == to
    or (0 <= to < min(neighbors.size, 1 << 32)
      and from < min(neighbors.size, ways_to.size)
      and neighbors[to].has(from)
      and (ways_to[from].has(u32(to)) or neighbors[from].has(u32(to))))
}

pub proof fn Footpaths.walk_is_no_shortcut(self, link: Link, to: u32) {
  require @links.has(link)
  claim @distance(link.from, to) <= link.time + @distance(link.to, to)
}

pub proof fn Footpaths.detour_is_no_shortcut(self, from: u32, by_way_of: u32, to: u32) {
  decreases @distance(from, by_way_of)
  claim @distance(from, to) <= @distance(from, by_way_of) + @distance(by_way_of, to)

  if from != by_way_of and @distance(from, by_way_of) < too_far {
    link = @first_walk(from, by_way_of)
    @detour_is_no_shortcut(link.to, by_way_of, to)

    // That's so from the end of the detour's first walk, and the walk itself is no shortcut.
    @walk_is_no_shortcut(link, to)
  }
}
