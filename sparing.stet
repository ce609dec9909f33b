// Chooses where a journey gets on and off its trains, so that it spends the least time on foot.
//
// The changes can't be settled one at a time, as boarding a train later leaves fewer places to get
// off it. So this works back from the destination, a train at a time, and finds the least walking
// that's left from each call where that train can be boarded.
import ./footpaths { too_far }
import ./timetable { Time }
import ./walking { Trip, Walking }

// Where and when a whole journey starts and ends.
pub data Ends { from: u32, departs: Time, to: u32, arrives: Time }

// A passenger who's at the station by the deadline still arrives on time. Unless it's the
// destination, they board at the call `on`, and go on by the exit.
data Goal { station: u32, deadline: Int, on: Int, exit: Exit }

// The call to get off at, the position of the next train's goal to make for, and all the time on
// foot from there to the destination.
data Exit { off: Int, next: Int, on_foot: Int }

// Returns rides on the same trains, with the least time on foot. If none need less than those that
// it's given, it returns those.
pub fn least_walking(railway: Walking, ends: Ends, take rides: List<Trip>) -> List<Trip> {
  limit = time_on_foot(railway, ends, rides)
  if limit == 0 { return rides }

  // There's a list for each train, and then one for the destination.
  var goals = List.filled(rides.size + 1, List<Goal>())
  arrived = Exit { off: 0, next: 0, on_foot: 0 }
  goals[rides.size] = [Goal { station: ends.to, deadline: ends.arrives, on: 0, exit: arrived }]
  for at in reverse 0..rides.size {
    goals[at] = goals_of(railway, rides[at].train, goals[at + 1], limit)
  }

  first = best_start(railway, ends, goals[0], limit) else return rides
  follow(railway, goals, first)
}

fn time_on_foot(railway: Walking, ends: Ends, rides: [Trip]) -> Int {
  var total = 0, station = ends.from
  for ride in rides {
    total += railway.footpaths.time(station, ride.from) else too_far
    station = ride.to
  }

  total + (railway.footpaths.time(station, ends.to) else too_far)
}

// Returns a goal for each of a train's calls from which less than `limit` is left to walk. They're
// by station, and then in the train's order, so a station's first has the least walking left.
fn goals_of(railway: Walking, train: u32, later: [Goal], limit: Int) -> List<Goal> {
  calls = railway.calls
  var goals = List<Goal>(), exit = Exit { off: 0, next: 0, on_foot: limit }
  for call in reverse calls.train_starts[train]..calls.train_starts[Int(train) + 1] {
    (station, departs) = (calls.stations[call], Int(calls.times[call].departs))
    if departs >= 0 and exit.on_foot < limit {
      goals.push(Goal {
        station,
        deadline: departs - railway.transfer_times[station],
        on: call,
        exit,
      })
    }

    try_exit(railway, edit exit, call, station, later)
    for other in railway.footpaths.neighbors_of(station) {
      try_exit(railway, edit exit, call, other, later)
    }
  }

  goals.sort_by(goal => (goal.station, goal.on))
  goals
}

// Replaces the exit, if getting off at a call and going on from a station leaves less walking.
fn try_exit(railway: Walking, edit exit: Exit, off: Int, station: u32, later: [Goal]) {
  arrives = Time.of(railway.calls.times[off].arrives) else return
  walk = railway.footpaths.time(railway.calls.stations[off], station) else return
  next = later.partition_point(goal => (goal.station, goal.deadline) < (station, arrives + walk))
  goal = later.get(next) else return
  if goal.station == station and walk + goal.exit.on_foot < exit.on_foot {
    exit = Exit { off, next, on_foot: walk + goal.exit.on_foot }
  }
}

// Returns which of the first train's goals gives the least time on foot, if any gives less than
// `limit`.
fn best_start(railway: Walking, ends: Ends, goals: [Goal], limit: Int) -> Int? {
  var best: Int? = none, least = limit
  for at, goal in goals {
    sets_out = railway.departure_from(goal.on, ends.from) else continue
    walk = railway.footpaths.time(ends.from, goal.station) else continue
    if sets_out >= ends.departs and walk + goal.exit.on_foot < least {
      (best, least) = (at, walk + goal.exit.on_foot)
    }
  }

  best
}

// Returns the rides from one of the first train's goals to the destination.
fn follow(railway: Walking, goals: [List<Goal>], first: Int) -> List<Trip> {
  var rides = List<Trip>(), next = first
  for at in 0..goals.size - 1 {
    goal = goals[at][next]
    rides.push(railway.ride(goal.on, goal.exit.off))
    next = goal.exit.next
  }

  rides
}
