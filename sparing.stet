// Chooses where a journey gets on and off its trains, so that it spends the least time on foot, and
// doesn't double back through a station where it could have changed.
//
// The changes can't be settled one at a time, as boarding a train later leaves fewer places to get
// off it. So this works back from the destination, a train at a time, and finds the least walking
// that's left from each call where that train can be boarded. It then goes forward, and cuts each
// ride short at the first junction with the next, so that it doesn't double back.
part proofs/sparing

import ./calls { Calls }
import ./footpaths { too_far }
import ./timetable { Time }
import ./walking { Ride, Railway }

// Where and when a whole journey starts and ends.
pub data Ends { from: u32, departs: Time, to: u32, arrives: Time }

// A passenger who's at the station by the deadline still arrives on time. Unless it's the
// destination, they board at the call `on`, and go on by the exit.
data Goal { station: u32, deadline: Int, on: Int, exit: Exit }

// The call to get off at, the position of the next train's goal to make for, and all the time on
// foot from there to the destination.
data Exit { off: Int, next: Int, on_foot: OnFoot }

// There's room for the longest walk at each of the most changes that a round can count.
type OnFoot = Int where 0 <= it <= 1 << 62

// Takes rides that don't double back, and keeps them unless others on the same trains need less
// walking. Most journeys have no walking to spare, and need no search.
pub fn spare_walks(railway: Railway, ends: Ends, take rides: List<Ride>) -> List<Ride> {
  proved require railway.is_valid(), is_way(railway, ends, rides), rides.size <= 1 << 32
  proved require railway.are_direct(rides)
  claim are_best(railway, ends, trains_of(old rides), result)
  claim result == old rides
    or walked(railway, ends.from, result, ends.to) < walked(railway, ends.from, old rides, ends.to)

  on_foot = time_on_foot(railway, ends, rides)
  if on_foot == 0 { return rides }
  best_rides(railway, ends, rides, on_foot) else rides
}

// Takes rides that may double back, and so replaces them even if no others need less walking.
pub fn choose_again(railway: Railway, ends: Ends, rides: [Ride]) -> List<Ride> {
  proved require railway.is_valid(), is_way(railway, ends, rides), rides.size <= 1 << 32
  claim are_best(railway, ends, trains_of(rides), result)

  // The limit allows as much walking as these rides need, so there's always an answer.
  limit = time_on_foot(railway, ends, rides) + 1
  best_rides(railway, ends, rides, limit) else never
}

// Returns the rides on the same trains that need the least walking and don't double back, or none
// if that walking isn't less than `limit`.
fn best_rides(railway: Railway, ends: Ends, rides: [Ride], limit: OnFoot) -> List<Ride>? {
  spec trains = trains_of(rides)
  proved require railway.is_valid(), is_way(railway, ends, rides)
  claim if result is some(best) {
    are_best(railway, ends, trains, best) and walked(railway, ends.from, best, ends.to) < limit
  } else {
    all_need(railway, ends, trains, limit)
  }

  // There's a list for each train, and then one for the destination.
  var goals = List.filled(rides.size + 1, List<Goal>())
  arrived = Exit { off: 0, next: 0, on_foot: 0 }
  goals[rides.size] = [Goal { station: ends.to, deadline: ends.arrives, on: 0, exit: arrived }]
  for at in reverse 0..rides.size {
    // Each train so far has a goal, with its best exit, wherever it's of use to board it.
    invariant every done in at..rides.size { has_goals(railway, ends, trains, goals, done, limit) }

    earliest = earliest_boarding(railway, ends, rides, at)
    goals[at] = goals_of(railway, rides[at].train, earliest, goals[at + 1], limit)
  }

  first = best_start(railway, ends, goals[0], limit) else {
    proof all_need_what_starts_do(railway, ends, trains, goals, limit, limit)
    return none
  }

  best = follow(railway, goals, first, proof_only((ends, trains, limit)))
  proof all_need_what_starts_do(
    railway,
    ends,
    trains,
    goals,
    limit,
    walked(railway, ends.from, best, ends.to),
  )
  best
}

inline fn time_on_foot(railway: Railway, ends: Ends, rides: [Ride]) -> OnFoot {
  proved require is_way(railway, ends, rides), rides.size <= 1 << 32
  claim result == walked(railway, ends.from, rides, ends.to) and result < 1 << 62

  var total = 0, station = ends.from
  for done, ride in rides {
    invariant station == if done == 0 { ends.from } else { rides[done - 1].to }
    invariant total == walked(railway, ends.from, rides[..done], station)

    total += railway.footpaths.known_time(station, ride.from)
    station = ride.to
  }

  total + railway.footpaths.known_time(station, ends.to)
}

// Nobody boards a ride's train before the journey starts, or before the previous train does.
fn earliest_boarding(railway: Railway, ends: Ends, rides: [Ride], at: Int) -> Time {
  proved require railway.is_valid(), is_way(railway, ends, rides), 0 <= at < rides.size
  claim result == earliest_for(railway, ends, trains_of(rides), at)

  if at == 0 { return ends.departs }
  first_call = railway.calls.train_starts[rides[at - 1].train]
  max(ends.departs, Int(railway.calls.times[first_call].departs))
}

// Returns a goal for each of a train's departures from `earliest` on, where less than `limit` is
// left to walk. They're by station, and then in the train's order, so a station's first has the
// least walking left.
fn goals_of(
  railway: Railway,
  train: u32,
  earliest: Time,
  later: [Goal],
  limit: OnFoot,
) -> List<Goal> {
  proved require railway.is_valid(), are_in_order(later)
  proved require train + 1 < railway.calls.train_starts.size
  claim are_in_order(result) and are_goals(railway, train, earliest, result, later, limit)

  least = later.min_by(goal => goal.exit.on_foot)?.exit.on_foot else return []
  latest = later.max_by(goal => goal.deadline)?.deadline else return []
  own = railway.calls
  start = own.train_starts[train]
  (_, end) = own.around(train, latest)

  var goals = List<Goal>(), exit = Exit { off: 0, next: 0, on_foot: limit }
  goals.reserve(min(end - start, calls.few_calls))
  for call in reverse start..end {
    // The exit is the best at any of the calls so far.
    invariant exit.on_foot == limit
      or (exit.on_foot < limit and call <= exit.off < end and is_exit(railway, exit, later))
    invariant every off in call..own.train_starts[train + 1] {
      is_unbeaten(railway, exit.on_foot, off, later)
    }

    invariant every goal in goals {
      is_goal(railway, train, goal, later)
        and goal.on >= call
        and exit.on_foot <= goal.exit.on_foot < limit
        and own.times[goal.on].departs >= earliest
    }

    invariant earlier_walk_less(goals)
    invariant every on in call..end {
      own.times[on].departs < earliest or is_covered(railway, train, on, goals, later, limit)
    }

    (station, times) = (own.stations[call], own.times[call])
    if 0 <= times.last() < earliest { break }
    if times.departs >= earliest and exit.on_foot < limit {
      deadline = Int(times.departs) - railway.transfer_times[station]
      goals.push(Goal { station, deadline, on: call, exit })
    }

    if exit.on_foot > least and 0 <= times.arrives <= latest {
      try_call(railway, edit exit, call, later)
    }
  }

  goals.sort_by(goal => (goal.station, goal.on))
  proof sorted_are_in_order(railway, train, goals, later)
  goals
}

// Replaces the exit, if getting off at this call leaves less walking. Trying every goal would be
// slow between long trains, and trying every neighbor would be slow in a large group.
fn try_call(railway: Railway, edit exit: Exit, off: Int, later: [Goal]) {
  proved require railway.is_valid(), 0 <= off < railway.calls.times.size, are_in_order(later)
  claim improves(railway, exit, old exit, off, later)
  claim is_unbeaten(railway, exit.on_foot, off, later)

  station = railway.calls.stations[off]
  neighbors = railway.footpaths.neighbors_of(station)
  if later.size <= neighbors.size {
    for next in 0..later.size { try_goal(railway, edit exit, off, later, next) }
  } else {
    try_station(railway, edit exit, off, later, station)
    for done, other in neighbors {
      invariant every goal in later {
        if goal.station == station or neighbors[..done].has(goal.station) {
          needs_at_least(railway, exit.on_foot, off, goal)
        }
      }

      try_station(railway, edit exit, off, later, other)
    }
  }
}

// Tries the first of a station's goals that can be reached in time.
fn try_station(railway: Railway, edit exit: Exit, off: Int, later: [Goal], station: u32) {
  proved require railway.is_valid(), 0 <= off < railway.calls.times.size, are_in_order(later)
  claim improves(railway, exit, old exit, off, later)
  claim every goal in later {
    goal.station != station or needs_at_least(railway, exit.on_foot, off, goal)
  }

  // Most stations have no goal, and are quickly ruled out.
  if later.is_empty() or not later[0].station <= station <= later[later.size - 1].station { return }
  arrives = railway.arrival_at(off, station) else return
  next = later.partition_point(goal => (goal.station, goal.deadline) < (station, arrives))
  if later.get(next)?.station == station { try_goal(railway, edit exit, off, later, next) }
}

fn try_goal(railway: Railway, edit exit: Exit, off: Int, later: [Goal], next: Int) {
  proved require railway.is_valid(), 0 <= off < railway.calls.times.size, 0 <= next < later.size
  claim improves(railway, exit, old exit, off, later)
  claim needs_at_least(railway, exit.on_foot, off, later[next])

  goal = later[next]
  arrives = railway.arrival_at(off, goal.station) else return
  on_foot = arrives - railway.calls.times[off].arrives + goal.exit.on_foot
  if arrives <= goal.deadline and on_foot < exit.on_foot { exit = Exit { off, next, on_foot } }
}

// Returns which of the first train's goals gives the least time on foot, if any gives less than
// `limit`.
fn best_start(railway: Railway, ends: Ends, goals: [Goal], limit: OnFoot) -> Int? {
  proved require railway.is_valid(), every goal in goals { is_at_call(railway, goal) }
  claim if result is some(at) {
    goals.get(at) is some(goal)
      and can_start(railway, ends, goal.station, goal.deadline)
      and in_all(railway, ends, goal) < limit
      and starts_need(railway, ends, goals, in_all(railway, ends, goal))
  } else {
    starts_need(railway, ends, goals, limit)
  }

  var best: Int? = none, least: Int = limit
  for at, goal in goals {
    invariant if best is some(found) {
      0 <= found < at
        and can_start(railway, ends, goals[found].station, goals[found].deadline)
        and least == in_all(railway, ends, goals[found])
        and least < limit
    } else {
      least == limit
    }

    sets_out = railway.departure_from(goal.on, ends.from) else continue
    on_foot = railway.footpaths.known_time(ends.from, goal.station) + goal.exit.on_foot
    if sets_out >= ends.departs and on_foot < least { (best, least) = (at, on_foot) }
  }

  best
}

// Returns the rides from one of the first train's goals to the destination. Each ends at its first
// junction with the next, if it has one.
fn follow(
  railway: Railway,
  goals: [List<Goal>],
  first: Int,
  given: ProofOnly<(Ends, List<Int>, OnFoot)>,
) -> List<Ride> {
  spec ends = given.0
  spec trains = given.1
  proved require railway.is_valid(), are_all_goals(railway, ends, trains, goals, given.2)
  proved require 0 <= first < goals[0].size,
    can_start(railway, ends, goals[0][first].station, goals[0][first].deadline)
  claim is_way(railway, ends, result) and trains_of(result) == trains
  claim walked(railway, ends.from, result, ends.to) <= in_all(railway, ends, goals[0][first])
  claim railway.are_direct(result)

  var rides = List<Ride>(), goal = goals[0][first]
  for at in 0..goals.size - 1 {
    invariant goals[at].has(goal) and rides.size == at
    invariant lead_to(railway, ends, rides, goal.station, goal.deadline)
    invariant walked(railway, ends.from, rides, goal.station) + goal.exit.on_foot
      <= in_all(railway, ends, goals[0][first])

    // No ride so far doubles back.
    invariant railway.are_direct(rides)

    // Nor will the goal's, wherever it's cut short.
    invariant if rides.last() is some(last) { cannot_meet(railway, last, goal) }

    prove is_goal(railway, trains[at], goal, goals[at + 1])
    proof goals_are_onward(railway, ends, trains, goals, at + 1, given.2)
    exit = first_junction(railway, goal, goals[at + 1]) else goal.exit
    ride = railway.ride(goal.on, exit.off)
    proof ride_is_direct(railway, rides, goal, exit, ride, goals[at + 1])
    rides.push(ride)
    goal = goals[at + 1][exit.next]
  }

  rides
}

// Returns an exit at the first station on the way to the goal's own, where the passenger can board
// the next train further along its run, and walk no more.
fn first_junction(railway: Railway, goal: Goal, later: [Goal]) -> Exit? {
  proved require railway.is_valid(),
    is_goal(railway, railway.calls.times.get(goal.on)?.train else 0, goal, later)
  proved require are_in_order(later)
  claim if result is some(exit) {
    goal.on < exit.off < goal.exit.off
      and exit.on_foot <= goal.exit.on_foot
      and is_exit(railway, exit, later)
  }

  claim if result is some(exit) { later[exit.next].on > later[goal.exit.next].on }
  claim every off in goal.on + 1..(result else goal.exit).off {
    has_no_junction(railway, goal, off, later)
  }

  // A station's first goal that's in time and further along has the least walking left.
  onward = later[goal.exit.next]
  for off in goal.on + 1..goal.exit.off {
    station = railway.calls.stations[off]
    arrives = railway.arrival_at(off, station) else continue
    next = later.partition_point(one => {
      (one.station, one.deadline) < (station, arrives)
        or (one.station, one.on) <= (station, onward.on)
    })

    if later.get(next) is some(found)
        and found.station == station
        and found.exit.on_foot <= goal.exit.on_foot {
      return Exit { off, next, on_foot: found.exit.on_foot }
    }
  }

  none
}
