// For proofs: how early each station has been reached, with at most each number of trains.
import ../width { Width }

pub spec data Reach<N: Width> { station_count: Size, notes: List<Note<N>> = [] }

// Each station was reached in this slot, with this many trains.
pub spec data Note<N: Width> { trains: Int, row: List<N> }

pub spec fn Reach.best(self, trains: Int, station: Int) -> N { best_of(@notes, trains, station) }

spec fn best_of<N: Width>(notes: [Note<N>], trains: Int, station: Int) -> N {
  last = notes.last() else return N.no_slot
  before = best_of(notes[..notes.size - 1], trains, station)
  if last.trains <= trains and last.row.get(station) is some(slot) {
    min(before, slot)
  } else {
    before
  }
}

pub spec fn Reach.row(self, trains: Int) -> [N] {
  opaque

  claim @is_row(trains, result)

  range_list(0, @station_count).map(station => @best(trains, station))
}

pub spec fn Reach.is_row(self, trains: Int, row: [N]) -> Bool {
  row.size == @station_count and every station, slot in row { slot == @best(trains, station) }
}

pub spec fn Reach.lowered(self, trains: Int, row: [N]) -> Reach<N> {
  Reach { station_count: @station_count, notes: @notes + [Note { trains, row }] }
}

pub proof fn more_trains_are_no_later<N: Width>(reach: Reach<N>, fewer: Int, more: Int) {
  require fewer <= more
  claim every station in 0..reach.station_count {
    reach.best(more, station) <= reach.best(fewer, station)
  }
}

proof fn best_falls<N: Width>(notes: [Note<N>], fewer: Int, more: Int, station: Int) {
  about best_of(notes, fewer, station), best_of(notes, more, station)
  claim if fewer <= more {
    best_of(notes, more, station) <= best_of(notes, fewer, station)
  }
}
