// What it means for the calls to be a copy of the caller's trains.
part of calls

pub spec fn is_number_of(station: Int, call: Call, names: [Text]) -> Bool {
  0 <= station < names.size and names[station] == call.station
}

// Nobody gets off where a train starts, or boards where it ends.
pub spec fn is_copy(times: Times, calls: [Call], train: Int, at: Int) -> Bool {
  0 <= at < calls.size
    and times.train == train
    and times.arrives == (if at == 0 { no_time } else { calls[at].arrives else no_time })
    and times.departs
      == if at == calls.size - 1 { end_of_line } else { calls[at].departs else no_time }
}

pub spec fn Calls.are_copied_from(self, trains: [Train], names: [Text]) -> Bool {
  @train_starts.size == trains.size + 1
    and groups.are_bounds(@train_starts, @times.size)
    and @stations.size == @times.size
    and every number, train in trains {
      start = @train_starts[number]
      @train_starts[number + 1] == start + train.calls.size and every at, call in train.calls {
        is_copy(@times[start + at], train.calls, number, at)
          and is_number_of(@stations[start + at], call, names)
      }
    }
}

// Each call is at a station, and belongs to the train that it names.
pub spec fn Calls.are_in_trains(self, station_count: Int) -> Bool {
  groups.are_bounds(@train_starts, @times.size)
    and @stations.size == @times.size
    and (every station in @stations { station < station_count })
    and every call in 0..@times.size { is_in_train(@times, @train_starts, call) }
}

pub spec fn is_in_train(times: [Times], train_starts: [Int], call: Int) -> Bool {
  times.get(call) is some(own)
    and own.train + 1 < train_starts.size
    and train_starts[own.train] <= call < train_starts[own.train + 1]
    and (call > train_starts[own.train] or own.arrives == no_time)
    and (own.departs == end_of_line) == (call + 1 == train_starts[own.train + 1])
}

proof fn copies_are_in_trains(all: Calls, trains: [Train], names: [Text]) {
  require all.are_copied_from(trains, names)
  claim all.are_in_trains(names.size)

  prove every call in 0..all.times.size {
    all.stations[call] < names.size and is_in_train(all.times, all.train_starts, call)
  } by {
    groups.bounds_cover(all.train_starts, all.times.size, call)
  }
}
