// Chooses where a journey gets on and off its trains, so that it spends the least time on foot.
//
// The changes can't be settled one at a time, as boarding a train later leaves fewer places to get
// off it. So this works back from the destination, a train at a time, and finds the least walking
// that's left from each call where that train can be boarded.
import ./footpaths { too_far }
import ./timetable { Time }
import ./walking { Trip, Walking }

// Where and when a whole journey starts and ends.
pub data Ends { from: u32, departs: Time, to: u32, arrives: Time }

// A passenger who's at the station by the deadline still arrives on time. Unless it's the
// destination, they board at the call `on`, and go on by the exit.
data Goal { station: u32, deadline: Int, on: Int, exit: Exit }

// The call to get off at, the position of the next train's goal to make for, and all the time on
// foot from there to the destination.
data Exit { off: Int, next: Int, on_foot: Int }

// Returns rides on the same trains, with the least time on foot. If none need less than those that
// it's given, it returns those.
pub fn least_walking(railway: Walking, ends: Ends, take rides: List<Trip>) -> List<Trip> {
  limit = time_on_foot(railway, ends, rides)
  if limit == 0 { return rides }

  // There's a list for each train, and then one for the destination.
  var goals = List.filled(rides.size + 1, List<Goal>())
  arrived = Exit { off: 0, next: 0, on_foot: 0 }
  goals[rides.size] = [Goal { station: ends.to, deadline: ends.arrives, on: 0, exit: arrived }]
  for at in reverse 0..rides.size {
    goals[at] = goals_of(railway, rides[at].train, goals[at + 1], limit)
  }

  first = best_start(railway, ends, goals[0], limit) else return rides
  follow(railway, goals, first)
}

fn time_on_foot(railway: Walking, ends: Ends, rides: [Trip]) -> Int {
  var total = 0, station = ends.from
  for ride in rides {
    total += railway.footpaths.time(station, ride.from) else too_far
    station = ride.to
  }

  total + (railway.footpaths.time(station, ends.to) else too_far)
}

// Returns a goal for each of a train's calls from which less than `limit` is left to walk. They're
// by station, and then in the train's order, so a station's first has the least walking left.
fn goals_of(railway: Walking, train: u32, later: [Goal], limit: Int) -> List<Goal> {
  least = later.min_by(goal => goal.exit.on_foot)?.exit.on_foot else return []
  latest = later.max_by(goal => goal.deadline)?.deadline else return []
  calls = railway.calls
  var goals = List<Goal>(), exit = Exit { off: 0, next: 0, on_foot: limit }
  (start, end) = (calls.train_starts[train], calls.train_starts[Int(train) + 1])
  goals.reserve(end - start)
  for call in reverse start..end {
    (station, departs) = (calls.stations[call], Int(calls.times[call].departs))
    if departs >= 0 and exit.on_foot < limit {
      goals.push(Goal {
        station,
        deadline: departs - railway.transfer_times[station],
        on: call,
        exit,
      })
    }

    if exit.on_foot > least and 0 <= calls.times[call].arrives <= latest {
      try_call(railway, edit exit, call, later)
    }
  }

  goals.sort_by(goal => (goal.station, goal.on))
  goals
}

// Replaces the exit, if getting off at this call leaves less walking. Trying every goal would be
// slow between long trains, and trying every neighbor would be slow in a large group.
fn try_call(railway: Walking, edit exit: Exit, off: Int, later: [Goal]) {
  station = railway.calls.stations[off]
  neighbors = railway.footpaths.neighbors_of(station)
  if later.size <= neighbors.size {
    for next in 0..later.size { try_goal(railway, edit exit, off, later, next) }
  } else {
    try_station(railway, edit exit, off, later, station)
    for other in neighbors { try_station(railway, edit exit, off, later, other) }
  }
}

// Tries the first of a station's goals that can be reached in time.
fn try_station(railway: Walking, edit exit: Exit, off: Int, later: [Goal], station: u32) {
  arrives = railway.arrival_at(off, station) else return
  next = later.partition_point(goal => (goal.station, goal.deadline) < (station, arrives))
  if later.get(next)?.station == station { try_goal(railway, edit exit, off, later, next) }
}

fn try_goal(railway: Walking, edit exit: Exit, off: Int, later: [Goal], next: Int) {
  goal = later[next]
  arrives = railway.arrival_at(off, goal.station) else return
  on_foot = arrives - railway.calls.times[off].arrives + goal.exit.on_foot
  if arrives <= goal.deadline and on_foot < exit.on_foot { exit = Exit { off, next, on_foot } }
}

// Returns which of the first train's goals gives the least time on foot, if any gives less than
// `limit`.
fn best_start(railway: Walking, ends: Ends, goals: [Goal], limit: Int) -> Int? {
  var best: Int? = none, least = limit
  for at, goal in goals {
    sets_out = railway.departure_from(goal.on, ends.from) else continue
    walk = railway.footpaths.time(ends.from, goal.station) else continue
    if sets_out >= ends.departs and walk + goal.exit.on_foot < least {
      (best, least) = (at, walk + goal.exit.on_foot)
    }
  }

  best
}

// Returns the rides from one of the first train's goals to the destination.
fn follow(railway: Walking, goals: [List<Goal>], first: Int) -> List<Trip> {
  var rides = List<Trip>(), next = first
  for at in 0..goals.size - 1 {
    goal = goals[at][next]
    rides.push(railway.ride(goal.on, goal.exit.off))
    next = goal.exit.next
  }

  rides
}
