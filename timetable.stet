// What a caller says about a railway, and the checks that it has to pass.
import ./directory { Directory }

// Seconds since the midnight that starts the day. It runs on past 24:00, so 00:10 on the next
// morning is 24:10. The limit of 31 years lets a time and a transfer time add up within 32 bits.
pub type Time = Int where 0 <= it <= 1_000_000_000

// A length of time.
pub type Seconds = Int where 0 <= it <= 1_000_000_000

// The transfer time is the least that a passenger needs between leaving one train and the departure
// of another.
pub data Station { name: Text, transfer_time: Seconds }

// A train's stop at a station. Nobody gets off at a call with no arrival, and nobody boards at one
// with no departure. Neither has a default, since leaving one out by mistake would lose journeys.
pub data Call { station: Text, arrives: Time?, departs: Time? }

// One run of a train, with its calls in order.
pub data Train { name: Text, calls: List<Call> }

// Why a timetable was refused.
pub type TimetableError = repeated_station(Text) | unknown_station(BadCall) | runs_backward(BadCall)

pub data BadCall { train: Text, station: Text }

TimetableError is Shown {
  fn text(self) -> Text {
    match self {
      :repeated_station(name) => "there are two stations named {name}"
      :unknown_station(call) => "train {call.train} calls at {call.station}, which isn't a station"
      :runs_backward(call) => "train {call.train} goes back in time at {call.station}"
    }
  }
}

pub fn Call.new(station: Str, arrives: Time?, departs: Time?) -> Call {
  Call { station, arrives, departs }
}

// Returns each station's position in the list, by its name.
internal fn number_stations(stations: [Station]) -> Directory fails TimetableError {
  var numbers = Directory(stations.size)
  for station in stations {
    if not numbers.add(station.name) { fail :repeated_station(station.name) }
  }

  numbers
}

// Checks a train, and returns the number of the station at each of its calls.
internal fn check_train(train: Train, numbers: Directory) -> List<u32> fails TimetableError {
  if first_backward_call(train.calls) is some(at) {
    fail :runs_backward(BadCall { train: train.name, station: train.calls[at].station })
  }

  train.calls.map(call => {
    numbers.number_of(call.station)
      else fail TimetableError.unknown_station(BadCall { train: train.name, station: call.station })
  })
}

// Returns the position of the first call with a time that's earlier than one before it. Equal times
// are fine, as a timetable in whole minutes has them between close stations.
fn first_backward_call(calls: [Call]) -> Int? {
  claim (result is none) == runs_forward(calls)

  var latest: Time = 0
  for at, call in calls {
    invariant every done in calls[..at] {
      in_order(done.arrives, latest) and in_order(done.departs, latest)
    }

    arrives = call.arrives else latest
    departs = call.departs else arrives
    if not latest <= arrives <= departs { return at }
    latest = departs
  }

  none
}

spec fn runs_forward(calls: [Call]) -> Bool {
  every i, call in calls {
    in_order(call.arrives, call.departs) and every j in 0..i { is_over_before(calls[j], call) }
  }
}

spec fn is_over_before(a: Call, b: Call) -> Bool {
  in_order(a.arrives, b.arrives)
    and in_order(a.arrives, b.departs)
    and in_order(a.departs, b.arrives)
    and in_order(a.departs, b.departs)
}

spec fn in_order(a: Time?, b: Time?) -> Bool {
  if a is some(first) and b is some(second) { first <= second } else { true }
}
