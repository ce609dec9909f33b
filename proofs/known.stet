// How the rows and the lists stand for what has been reached.
part of known

// What's stored for this many trains was all reached, and has whatever fewer trains can't match.
spec fn is_stored<N: Width>(
  rows: [List<N>],
  listed: [List<Arrival<N>>],
  reach: Reach<N>,
  trains: Int,
) -> Bool {
  if trains <= tabled_rounds {
    every station in 0..reach.station_count {
      best = reach.best(trains, station)
      if rows.get(trains) is some(row) {
        row.get(station) is some(slot)
          and best <= slot
          and (best == slot or best == reach.best(trains - 1, station))
      } else {
        best == reach.best(trains - 1, station)
      }
    }
  } else {
    is_listed(listed.get(trains - tabled_rounds - 1) else [], reach, trains)
  }
}

spec fn is_listed<N: Width>(listed: [Arrival<N>], reach: Reach<N>, trains: Int) -> Bool {
  (every one in listed {
    one.station.wide() < reach.station_count and reach.best(trains, one.station.wide()) <= one.slot
  })
    and every station in 0..reach.station_count {
      reach.best(trains, station) == reach.best(trains - 1, station) or any one in listed {
        one.station.wide() == station and one.slot == reach.best(trains, station)
      }
    }
}

// A round has begun, and its two rows are up to date.
pub spec fn Known.is_in_round(self) -> Bool {
  @row() < @rows.size
    and @changes < tabled_rounds + @listed.size
    and @reach.is_row(@changes, @rows[@row() - 1])
    and @reach.is_row(@changes + 1, @rows[@row()])
}
