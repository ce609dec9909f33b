// The caller's trains, checked and copied into one numbered list of calls.
part proofs/calls

import parallel
import ./directory { Directory }
import ./groups
import ./timetable { Call, Station, Time, TimetableError, Train }

// A Time in 32 bits, or else one of the two marks below.
pub type CallTime = i32 where -2 <= it <= 1_000_000_000

// Nobody can get off here, or nobody can board.
pub const no_time: CallTime = -1

// This takes the place of the departure at a train's last call.
pub const end_of_line: CallTime = -2

pub data Times { arrives: CallTime, departs: CallTime, train: u32 }

// The later of a call's times. It's negative if the call has neither.
pub fn Times.last(self) -> CallTime { max(@arrives, @departs) }

// Train n makes the calls in train_starts[n]..train_starts[n + 1].
pub data Calls { train_starts: List<Int>, stations: List<u32>, times: List<Times> }

pub fn Calls.new(trains: [Train], places: [Station], numbers: Directory) -> Calls
    fails TimetableError {
  proved require timetable.can_number(trains), timetable.is_directory_of(numbers.names, places)
  claim succeeds == every train in trains { timetable.can_run(train, places) }
  claim if fails problem { timetable.is_true_of_trains(problem, trains, places) }

  claim if succeeds { result.are_copied_from(trains, numbers.names) }
  claim if succeeds {
    result.are_in_trains(numbers.names.size) and result.times.size <= timetable.size_limit
  }

  train_starts = groups.starts_of(trains.map(train => train.calls.size))
  var stations = List.filled(train_starts[trains.size], u32(0))
  passed = parallel.map_parts(edit stations, train_starts, (train, edit called_at) => {
    invariant every done in 0..train {
      if timetable.can_run(trains[done], places) {
        every at, call in trains[done].calls {
          is_number_of(stations[train_starts[done] + at], call, numbers.names)
        }
      }
    }

    number_calls(trains[train], train, places, numbers, edit called_at)
  })

  // The first bad train is checked again, to fail with the reason.
  if passed.find(false) is some(bad) {
    _ = timetable.check_train(trains[bad], bad, places, numbers)
  }

  var times = List.filled(stations.size, Times { arrives: 0, departs: 0, train: 0 })
  parallel.parts(edit times, train_starts, (train, edit own) => {
    invariant every done in 0..train {
      every at in 0..trains[done].calls.size {
        is_copy(times[train_starts[done] + at], trains[done].calls, done, at)
      }
    }

    copy_times(trains[train].calls, u32(train), edit own)
  })

  all = Calls { train_starts, stations, times }
  proof copies_are_in_trains(all, trains, numbers.names)
  all
}

// It's quicker to look through this many calls than to search them.
pub const few_calls = 32

// Returns a range of a train's calls that divides its day at this time. Those before the range are
// over by then, and those after it arrive later. It's all of a short train's calls, and at most one
// of a long train's.
pub fn Calls.around(self, train: u32, time: Int) -> (Int, Int) {
  proved require @has_train(train), @run_forward()
  claim terminates
  claim @train_starts[train] <= result.0 <= result.1 <= @train_starts[train + 1]
  claim every call in @train_starts[train]..result.0 { @times[call].last() <= max(time, -1) }
  claim every call in result.1..@train_starts[train + 1] { not 0 <= @times[call].arrives <= time }

  (start, end) = (@train_starts[train], @train_starts[Int(train) + 1])
  if end - start <= few_calls { return (start, end) }

  // The first call that isn't over may already have begun, so it's on neither side.
  next = @first_after(start, end, time)
  (next, min(next + 1, end))
}

// Returns the first of a train's calls that has a later time than this, or else their end. Calls
// with no times would mislead partition_point, so this search steps over them.
fn Calls.first_after(self, start: Int, end: Int, time: Int) -> Int {
  proved require 0 <= start <= end <= @times.size, @run_forward()
  proved require every call in start..end { @times[call].train == @times[start].train }
  claim terminates
  claim start <= result <= end and (result == end or @times[result].last() > max(time, -1))
  claim every call in start..result { @times[call].last() <= max(time, -1) }

  var low = start, high = end, found = end
  while low < high {
    // The answer is among low..high, or else it's the one that's been found.
    invariant start <= low <= high <= found <= end

    // That one has a later time, unless it's still the end.
    invariant found == end or @times[found].last() > max(time, -1)
    invariant every call in start..low { @times[call].last() <= max(time, -1) }
    invariant every call in high..found { @times[call].last() < 0 }
    decreases high - low

    middle = (low + high) / 2
    var timed = middle
    while timed < high and @times[timed].last() < 0 { timed += 1 }
    if timed == high {
      high = middle
    } else if @times[timed].last() <= time {
      low = timed + 1
    } else {
      (high, found) = (middle, timed)
    }
  }

  found
}

// Returns false for a bad train. It doesn't fail, as a proof can't follow a parallel pass that
// does.
fn number_calls(
  train: Train,
  index: Size,
  places: [Station],
  numbers: Directory,
  edit called_at: [u32],
) -> Bool {
  require called_at.size == train.calls.size
  proved require timetable.is_directory_of(numbers.names, places)
  claim result == timetable.can_run(train, places)
  claim if result {
    every at, call in train.calls { is_number_of(called_at[at], call, numbers.names) }
  }

  called_at.copy_from(timetable.check_train(train, index, places, numbers) catch _ { return false })
  true
}

fn copy_times(calls: [Call], train: u32, edit times: [Times]) {
  require times.size == calls.size
  claim every at, copied in times { is_copy(copied, calls, train, at) }

  for at, call in calls {
    times[at] = Times {
      arrives: if at == 0 { no_time } else { i32(call.arrives else no_time) },
      departs: if at == calls.size - 1 { end_of_line } else { i32(call.departs else no_time) },
      train,
    }
  }
}
