// The caller's trains, checked and copied into one numbered list of calls.
import parallel
import ./directory { Directory }
import ./groups
import ./timetable { Call, TimetableError, Train }

// A Time in 32 bits, or else one of the two marks below.
pub type CallTime = i32 where -2 <= it <= 1_000_000_000

// Nobody can get off here, or nobody can board.
pub const no_time: CallTime = -1

// This takes the place of the departure at a train's last call.
pub const end_of_line: CallTime = -2

pub data Times { arrives: CallTime, departs: CallTime, train: u32 }

// Train n makes the calls in train_starts[n]..train_starts[n + 1].
pub data Calls { train_starts: List<Int>, stations: List<u32>, times: List<Times> }

pub fn Calls.new(trains: [Train], numbers: Directory) -> Calls fails TimetableError {
  train_starts = groups.starts_of(trains.map(train => train.calls.size))
  var stations = List.filled(train_starts[trains.size], u32(0))
  parallel.parts(edit stations, train_starts, (train, edit called_at) => {
    called_at.copy_from(timetable.check_train(trains[train], numbers))
  })

  var times = List.filled(stations.size, Times { arrives: 0, departs: 0, train: 0 })
  parallel.parts(edit times, train_starts, (train, edit own) => {
    copy_times(trains[train].calls, u32(train), edit own)
  })

  Calls { train_starts, stations, times }
}

fn copy_times(calls: [Call], train: u32, edit times: [Times]) {
  for at, call in calls {
    times[at] = Times {
      arrives: if at == 0 { no_time } else { i32(call.arrives else no_time) },
      departs: if at == calls.size - 1 { end_of_line } else { i32(call.departs else no_time) },
      train,
    }
  }
}
