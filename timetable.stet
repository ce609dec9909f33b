// What a caller says about a railway, and the checks that it has to pass.
import ./directory { Directory }

// Seconds since the midnight that starts the day. It runs on past 24:00, so 00:10 on the next
// morning is 24:10. The limit of 31 years lets a time and a transfer time add up within 32 bits.
pub type Time = Int where 0 <= it <= 1_000_000_000

// A length of time.
pub type Seconds = Int where 0 <= it <= 1_000_000_000

// The transfer time is the least that a passenger needs between leaving one train and the departure
// of another.
pub data Station { name: Text, transfer_time: Seconds }

// A train's stop at a station. Nobody gets off at a call with no arrival, and nobody boards at one
// with no departure. Neither has a default, since leaving one out by mistake would lose journeys.
pub data Call { station: Text, arrives: Time?, departs: Time? }

// One run of a train, with its calls in order.
pub data Train { name: Text, calls: List<Call> }

// A way to go on foot, in one direction. It takes this long at any time of day.
pub data Walk { from: Text, to: Text, time: Seconds }

// A walk, with the numbers of its stations.
internal data Link { from: u32, to: u32, time: Seconds }

// Why a timetable was refused.
pub type TimetableError =
  | repeated_station(Text)
  | unknown_station(BadCall)
  | runs_backward(BadCall)
  | takes_no_time(BadCall)
  | bad_walk(BadWalk)

// The index is the train's position in the caller's list, which tells apart trains that share a
// name.
pub data BadCall { train: Text, train_index: Size, station: Text }

// The index is the walk's position in the caller's list.
pub data BadWalk { from: Text, to: Text, walk_index: Size, fault: WalkFault }

pub type WalkFault = unknown_station(Text) | goes_nowhere | takes_no_time | given_twice

TimetableError is Shown {
  fn text(self) -> Text {
    match self {
      :repeated_station(name) => "there are two stations named {name}"
      :unknown_station(call) =>
        "{call.which_train()} calls at {call.station}, which isn't a station"
      :runs_backward(call) => "{call.which_train()} goes back in time at {call.station}"
      :takes_no_time(call) =>
        "{call.which_train()} takes no time over three stops after {call.station}"
      :bad_walk(walk) =>
        "walk from {walk.from} to {walk.to} (index {walk.walk_index}) {walk.fault.wording()}"
    }
  }
}

fn BadCall.which_train(self) -> Text { "train {@train} (index {@train_index})" }

fn WalkFault.wording(self) -> Text {
  match self {
    :unknown_station(name) => "uses {name}, which isn't a station"
    :goes_nowhere => "goes nowhere"
    :takes_no_time => "takes no time"
    :given_twice => "is given twice"
  }
}

pub fn Call.new(station: Str, arrives: Time?, departs: Time?) -> Call {
  Call { station, arrives, departs }
}

// A timetable may have this many stations, trains and calls, so that its slots, of which each call
// can take two, are numbered in 32 bits.
internal const size_limit = (1 << 31) - 1

internal fn is_within_limits(stations: [Station], trains: [Train]) -> Bool {
  claim result == (stations.size <= size_limit and can_number(trains))

  var calls = 0
  for train in trains {
    calls += train.calls.size
    if calls > size_limit { return false }
  }

  stations.size <= size_limit and trains.size <= size_limit
}

internal spec fn can_number(trains: [Train]) -> Bool {
  trains.size <= size_limit and trains.sum(train => train.calls.size) <= size_limit
}

// Returns each station's position in the list, by its name.
internal fn number_stations(stations: [Station]) -> Directory fails TimetableError {
  require stations.size <= size_limit
  claim succeeds == have_own_names(stations)
  claim if succeeds { is_directory_of(result.names, stations) }
  claim if fails problem { is_true_of_stations(problem, stations) }

  var numbers = Directory(stations.size)
  for at, station in stations {
    invariant is_directory_of(numbers.names, stations[..at])

    if not numbers.add(station.name) { fail :repeated_station(station.name) }
  }

  numbers
}

// Checks a train, and returns the number of the station at each of its calls.
internal fn check_train(
  train: Train,
  index: Size,
  stations: [Station],
  numbers: Directory,
) -> List<u32> fails TimetableError {
  proved require is_directory_of(numbers.names, stations)
  claim succeeds == can_run(train, stations)
  claim if succeeds { are_numbers_of(result, train.calls, numbers.names) }
  claim if fails problem { is_true_of_train(problem, train, index, stations) }

  if first_backward_call(train.calls) is some(at) {
    fail :runs_backward(bad_call(train, index, train.calls[at]))
  }

  called_at = train.calls.map(call => {
    numbers.number_of(call.station)
      else fail TimetableError.unknown_station(bad_call(train, index, call))
  })

  if first_instant_run(train.calls, called_at, stations) is some(at) {
    fail :takes_no_time(bad_call(train, index, train.calls[at]))
  }

  called_at
}

fn bad_call(train: Train, train_index: Size, call: Call) -> BadCall {
  BadCall { train: train.name, train_index, station: call.station }
}

// Returns the position of the first call with a time that's earlier than one before it. Equal times
// are fine, as a timetable in whole minutes has them between close stations.
fn first_backward_call(calls: [Call]) -> Int? {
  claim (result is none) == runs_forward(calls)
  claim if result is some(at) { first_goes_back_at(calls, at) }

  var latest: Time = 0
  for at, call in calls {
    invariant every done in calls[..at] {
      in_order(done.arrives, latest) and in_order(done.departs, latest)
    }

    invariant latest == 0
      or any done in calls[..at] { done.arrives == latest or done.departs == latest }

    arrives = call.arrives else latest
    departs = call.departs else arrives
    if not latest <= arrives <= departs { return at }
    latest = departs
  }

  none
}

// An instant run covers three or more stops in no time, between two stations where a change takes
// none. A passenger could leave the train at its end, and by the clock still board it at its start.
// Over fewer stops that would never gain them anything. Returns where the first such run starts.
fn first_instant_run(calls: [Call], called_at: [u32], stations: [Station]) -> Int? {
  proved require runs_forward(calls), have_own_names(stations)
  proved require are_numbers_of(called_at, calls, names_of(stations))
  claim (result is none) == has_no_instant_run(calls, stations)
  claim if result is some(at) { starts_first_instant_run(calls, stations, at) }

  // Times never go back, so only the first of the latest departures has to be kept.
  var start = 0, departed: Time? = none
  for at, call in calls {
    invariant every end in 0..at {
      every earlier in 0..end { not is_instant_run(calls, stations, earlier, end) }
    }

    invariant departed is none
      or (0 <= start < at
        and calls[start].departs == departed
        and has_instant_changes(stations, calls[start].station))

    invariant every done in 0..at {
      if calls[done].departs is some(time) and has_instant_changes(stations, calls[done].station) {
        departed is some(latest) and if done < start { time < latest } else { time == latest }
      }
    }

    if stations[called_at[at]].transfer_time > 0 { continue }
    if departed is not none and call.arrives == departed and at - start >= 3 { return start }
    if call.departs is not none and call.departs != departed {
      (start, departed) = (at, call.departs)
    }
  }

  none
}

// Checks the walks, and numbers their stations.
internal fn check_walks(walks: [Walk], numbers: Directory) -> List<Link> fails TimetableError {
  claim succeeds == are_good_walks(walks, numbers.names)
  claim if succeeds { are_links_of(result, walks, numbers.names) }
  claim if fails problem { is_true_of_walks(problem, walks, numbers.names) }

  var links = List<Link>(), joined = Set<(u32, u32)>()
  for index, walk in walks {
    invariant are_links_of(links, walks[..index], numbers.names)
    invariant every done in 0..index { fault_of(walks, done, numbers.names) is none }
    invariant every link in links { joined.has((link.from, link.to)) }
    invariant every pair in joined {
      any link in links { pair == (link.from, link.to) }
    }

    from = numbers.number_of(walk.from) else fail bad_walk(walk, index, :unknown_station(walk.from))
    to = numbers.number_of(walk.to) else fail bad_walk(walk, index, :unknown_station(walk.to))
    if from == to { fail bad_walk(walk, index, :goes_nowhere) }
    if walk.time == 0 { fail bad_walk(walk, index, :takes_no_time) }
    if joined.has((from, to)) { fail bad_walk(walk, index, :given_twice) }
    joined.add((from, to))
    links.push(Link { from, to, time: walk.time })
  }

  links
}

fn bad_walk(walk: Walk, walk_index: Size, take fault: WalkFault) -> TimetableError {
  :bad_walk(BadWalk { from: walk.from, to: walk.to, walk_index, fault })
}

// No two stations share a name, and every train calls only at those, never goes back in time and
// has no instant run.
pub spec fn makes_sense(stations: [Station], trains: [Train]) -> Bool {
  have_own_names(stations) and every train in trains { can_run(train, stations) }
}

pub spec fn are_good_walks(walks: [Walk], names: [Text]) -> Bool {
  every index in 0..walks.size { fault_of(walks, index, names) is none }
}

// A repeated station is reported before any train, and a train before any walk.
pub spec fn is_wrong_with(
  problem: TimetableError,
  stations: [Station],
  trains: [Train],
  walks: [Walk],
) -> Bool {
  is_true_of_stations(problem, stations)
    or (have_own_names(stations) and is_true_of_trains(problem, trains, stations))
    or (makes_sense(stations, trains) and is_true_of_walks(problem, walks, names_of(stations)))
}

pub spec fn names_of(stations: [Station]) -> [Text] { stations.map(station => station.name) }

internal spec fn have_own_names(stations: [Station]) -> Bool {
  every j in 0..stations.size {
    every i in 0..j { stations[i].name != stations[j].name }
  }
}

internal spec fn is_directory_of(names: [Text], stations: [Station]) -> Bool {
  names.size == stations.size and every at, station in stations { names[at] == station.name }
}

internal spec fn can_run(train: Train, stations: [Station]) -> Bool {
  runs_forward(train.calls)
    and are_at_stations(train.calls, stations)
    and has_no_instant_run(train.calls, stations)
}

spec fn are_at_stations(calls: [Call], stations: [Station]) -> Bool {
  every call in calls { names_of(stations).has(call.station) }
}

internal spec fn are_numbers_of(numbers: [u32], calls: [Call], names: [Text]) -> Bool {
  numbers.size == calls.size and every at, call in calls {
    numbers[at] < names.size and names[numbers[at]] == call.station
  }
}

internal spec fn is_true_of_stations(problem: TimetableError, stations: [Station]) -> Bool {
  problem is :repeated_station(name) and any j in 0..stations.size {
    stations[j].name == name and any i in 0..j { stations[i].name == name }
  }
}

// The problem is that of the first bad train.
internal spec fn is_true_of_trains(
  problem: TimetableError,
  trains: [Train],
  stations: [Station],
) -> Bool {
  any index, train in trains {
    is_true_of_train(problem, train, index, stations)
      and every earlier in 0..index { can_run(trains[earlier], stations) }
  }
}

// Of a train's faults, going back in time is reported first, and then an unknown station.
spec fn is_true_of_train(
  problem: TimetableError,
  train: Train,
  index: Int,
  stations: [Station],
) -> Bool {
  match problem {
    :repeated_station(_) | :bad_walk(_) => false
    :runs_backward(bad) => any at in 0..train.calls.size {
      names_call(bad, train, index, at) and first_goes_back_at(train.calls, at)
    }
    :unknown_station(bad) => runs_forward(train.calls)
      and not names_of(stations).has(bad.station)
      and any at in 0..train.calls.size { names_call(bad, train, index, at) }
    :takes_no_time(bad) => runs_forward(train.calls)
      and are_at_stations(train.calls, stations)
      and any at in 0..train.calls.size {
        names_call(bad, train, index, at) and starts_first_instant_run(train.calls, stations, at)
      }
  }
}

// The problem is the first fault of the first bad walk.
spec fn is_true_of_walks(problem: TimetableError, walks: [Walk], names: [Text]) -> Bool {
  problem is :bad_walk(bad)
    and walks.get(bad.walk_index) is some(walk)
    and walk.from == bad.from
    and walk.to == bad.to
    and fault_of(walks, bad.walk_index, names) == bad.fault
    and every earlier in 0..bad.walk_index { fault_of(walks, earlier, names) is none }
}

spec fn fault_of(walks: [Walk], index: Int, names: [Text]) -> WalkFault? {
  walk = try walks.get(index)
  if not names.has(walk.from) { return :unknown_station(walk.from) }
  if not names.has(walk.to) { return :unknown_station(walk.to) }
  if walk.from == walk.to { return :goes_nowhere }
  if walk.time == 0 { return :takes_no_time }
  is_repeat = any earlier in 0..index {
    walks[earlier].from == walk.from and walks[earlier].to == walk.to
  }

  if is_repeat { :given_twice } else { none }
}

internal spec fn are_links_of(links: [Link], walks: [Walk], names: [Text]) -> Bool {
  links.size == walks.size and every at, link in links {
    link.from < names.size
      and link.to < names.size
      and names[link.from] == walks[at].from
      and names[link.to] == walks[at].to
      and link.time == walks[at].time
      and link.time > 0
  }
}

spec fn names_call(bad: BadCall, train: Train, index: Int, at: Int) -> Bool {
  bad.train == train.name
    and bad.train_index == index
    and train.calls.get(at)?.station == bad.station
}

spec fn has_no_instant_run(calls: [Call], stations: [Station]) -> Bool {
  every at in 0..calls.size { not starts_instant_run(calls, stations, at) }
}

spec fn starts_first_instant_run(calls: [Call], stations: [Station], at: Int) -> Bool {
  starts_instant_run(calls, stations, at)
    and every earlier in 0..at { not starts_instant_run(calls, stations, earlier) }
}

spec fn starts_instant_run(calls: [Call], stations: [Station], at: Int) -> Bool {
  any end in 0..calls.size { is_instant_run(calls, stations, at, end) }
}

// The train departs from one call and arrives, at that very time, three or more calls later, and
// both stations have a transfer time of 0.
internal spec fn is_instant_run(calls: [Call], stations: [Station], start: Int, end: Int) -> Bool {
  0 <= start
    and start + 3 <= end < calls.size
    and calls[start].departs is not none
    and calls[end].arrives == calls[start].departs
    and has_instant_changes(stations, calls[start].station)
    and has_instant_changes(stations, calls[end].station)
}

spec fn has_instant_changes(stations: [Station], name: Str) -> Bool {
  any station in stations { station.name == name and station.transfer_time == 0 }
}

// The train runs forward until this call, and no further.
spec fn first_goes_back_at(calls: [Call], at: Int) -> Bool {
  0 <= at < calls.size and runs_forward(calls[..at]) and not runs_forward(calls[..=at])
}

internal spec fn runs_forward(calls: [Call]) -> Bool {
  every i, call in calls {
    in_order(call.arrives, call.departs) and every j in 0..i { is_over_before(calls[j], call) }
  }
}

spec fn is_over_before(a: Call, b: Call) -> Bool {
  in_order(a.arrives, b.arrives)
    and in_order(a.arrives, b.departs)
    and in_order(a.departs, b.arrives)
    and in_order(a.departs, b.departs)
}

spec fn in_order(a: Time?, b: Time?) -> Bool {
  if a is some(first) and b is some(second) { first <= second } else { true }
}
