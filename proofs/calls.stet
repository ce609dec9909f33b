// What it means for the calls to be a copy of the caller's trains.
part of calls

pub spec fn is_number_of(station: Int, call: Call, names: [Text]) -> Bool {
  0 <= station < names.size and names[station] == call.station
}

// Nobody gets off where a train starts, or boards where it ends.
pub spec fn is_copy(times: Times, calls: [Call], train: Int, at: Int) -> Bool {
  0 <= at < calls.size
    and times.train == train
    and times.arrives == (if at == 0 { no_time } else { calls[at].arrives else no_time })
    and times.departs
      == if at == calls.size - 1 { end_of_line } else { calls[at].departs else no_time }
}

pub spec fn Calls.are_copied_from(self, trains: [Train], names: [Text]) -> Bool {
  @train_starts.size == trains.size + 1
    and groups.are_bounds(@train_starts, @times.size)
    and @stations.size == @times.size
    and every number, train in trains {
      start = @train_starts[number]
      @train_starts[number + 1] == start + train.calls.size and every at, call in train.calls {
        is_copy(@times[start + at], train.calls, number, at)
          and is_number_of(@stations[start + at], call, names)
      }
    }
}

// Each call is at a station, and belongs to the train that it names.
pub spec fn Calls.are_in_trains(self, station_count: Int) -> Bool {
  groups.are_bounds(@train_starts, @times.size)
    and @stations.size == @times.size
    and (every station in @stations { station < station_count })
    and every call in 0..@times.size { is_in_train(@times, @train_starts, call) }
}

pub spec fn is_in_train(times: [Times], train_starts: [Int], call: Int) -> Bool {
  times.get(call) is some(own)
    and own.train + 1 < train_starts.size
    and train_starts[own.train] <= call < train_starts[own.train + 1]
    and (call > train_starts[own.train] or own.arrives == no_time)
    and (own.departs == end_of_line) == (call + 1 == train_starts[own.train + 1])
}

proof fn copies_are_in_trains(all: Calls, trains: [Train], names: [Text]) {
  require all.are_copied_from(trains, names)
  claim all.are_in_trains(names.size)

  prove every call in 0..all.times.size {
    all.stations[call] < names.size and is_in_train(all.times, all.train_starts, call)
  } by {
    groups.bounds_cover(all.train_starts, all.times.size, call)
  }
}

// The train's calls are those between its start and the next train's.
pub spec fn Calls.has_train(self, train: Int) -> Bool {
  @train_starts.get(train) is some(start)
    and @train_starts.get(train + 1) is some(end)
    and 0 <= start <= end <= @times.size
    and every call, own in @times { (own.train == train) == (start <= call < end) }
}

// No train's times go back.
pub spec fn Calls.run_forward(self) -> Bool {
  opaque

  every j, second in @times {
    (second.departs < 0 or second.arrives <= second.departs) and every i in 0..j {
      @times[i].train != second.train or is_over_before(@times[i], second)
    }
  }
}

pub spec fn is_over_before(first: Times, second: Times) -> Bool {
  (second.arrives < 0 or first.last() <= second.arrives)
    and (second.departs < 0 or first.last() <= second.departs)
}

pub proof fn copies_run_forward(all: Calls, trains: [Train], names: [Text]) {
  require all.are_copied_from(trains, names), all.are_in_trains(names.size)
  require every train in trains { timetable.runs_forward(train.calls) }
  claim all.run_forward()
}
