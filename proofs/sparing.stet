// Why the rides that are chosen keep two rules. No other places to get on and off a journey's
// trains need less time on foot, and from are_onward on, no ride doubles back on the one before it.
part of sparing

pub spec fn trains_of(rides: [Ride]) -> [Int] { rides.map(ride => Int(ride.train)) }

// Someone who sets out no earlier than the journey does can board their first train at the station,
// if it needs those who change to be there by this time.
pub spec fn can_start(railway: Railway, ends: Ends, station: u32, time: Int) -> Bool {
  ends.departs + railway.lead(ends.from, station) <= time + railway.transfer_time(station)
}

// After this many of the rides, a passenger can be at the station by this time.
pub spec fn is_in_time(
  railway: Railway,
  ends: Ends,
  rides: [Ride],
  count: Int,
  station: u32,
  time: Int,
) -> Bool {
  last = rides.get(count - 1) else return can_start(railway, ends, station, time)
  last.arrives + railway.footpaths.distance(last.to, station) <= time
}

// A passenger can catch each of the rides, and then be at the station by this time.
pub spec fn lead_to(railway: Railway, ends: Ends, rides: [Ride], station: u32, time: Int) -> Bool {
  is_in_time(railway, ends, rides, rides.size, station, time) and every at, ride in rides {
    walking.runs(railway.calls, ride)
      and is_in_time(railway, ends, rides, at, ride.from, deadline_of(railway, ride))
  }
}

pub spec fn deadline_of(railway: Railway, ride: Ride) -> Int {
  ride.departs - railway.transfer_time(ride.from)
}

// The rides make the journey, leaving no earlier and arriving no later.
pub spec fn is_way(railway: Railway, ends: Ends, rides: [Ride]) -> Bool {
  rides.size > 0 and lead_to(railway, ends, rides, ends.to, ends.arrives)
}

// The time on foot from one station to another by these rides.
pub spec fn walked(railway: Railway, from: u32, rides: [Ride], to: u32) -> Int {
  claim result >= 0

  last = rides.last() else return railway.footpaths.distance(from, to)
  walked(railway, from, rides[..rides.size - 1], last.from)
    + railway.footpaths.distance(last.to, to)
}

// Every way to make the journey by these trains spends at least this long on foot.
pub spec fn all_need(railway: Railway, ends: Ends, trains: [Int], on_foot: Int) -> Bool {
  opaque

  every other: List<Ride> {
    if is_way(railway, ends, other) and trains_of(other) == trains {
      on_foot <= walked(railway, ends.from, other, ends.to)
    }
  }
}

pub spec fn is_least(railway: Railway, ends: Ends, rides: [Ride]) -> Bool {
  all_need(railway, ends, trains_of(rides), walked(railway, ends.from, rides, ends.to))
}

// The rides make the journey by these trains, with the least walking and no doubling back.
pub spec fn are_best(railway: Railway, ends: Ends, trains: [Int], rides: [Ride]) -> Bool {
  is_way(railway, ends, rides)
    and trains_of(rides) == trains
    and is_least(railway, ends, rides)
    and railway.are_direct(rides)
}

// Someone who gets off at the call is in time for the goal.
spec fn reaches(railway: Railway, off: Int, goal: Goal) -> Bool {
  0 <= railway.arrives_at(off, goal.station) <= min(goal.deadline, too_far - 1)
}

// The time on foot that's left, for someone who gets off at the call and makes for the goal.
spec fn left_from(railway: Railway, off: Int, goal: Goal) -> Int {
  railway.footpaths.distance(railway.calls.stations.get(off) else 0, goal.station)
    + goal.exit.on_foot
}

spec fn needs_at_least(railway: Railway, on_foot: Int, off: Int, goal: Goal) -> Bool {
  not reaches(railway, off, goal) or on_foot <= left_from(railway, off, goal)
}

spec fn is_unbeaten(railway: Railway, on_foot: Int, off: Int, later: [Goal]) -> Bool {
  every goal in later { needs_at_least(railway, on_foot, off, goal) }
}

spec fn is_exit(railway: Railway, exit: Exit, later: [Goal]) -> Bool {
  later.get(exit.next) is some(goal)
    and reaches(railway, exit.off, goal)
    and exit.on_foot == left_from(railway, exit.off, goal)
}

// The exit is as it was, or is a better one at this call.
spec fn improves(railway: Railway, exit: Exit, before: Exit, off: Int, later: [Goal]) -> Bool {
  exit == before
    or (exit.off == off and exit.on_foot < before.on_foot and is_exit(railway, exit, later))
}

spec fn is_at_call(railway: Railway, goal: Goal) -> Bool {
  railway.calls.times.get(goal.on) is some(times)
    and times.departs >= 0
    and railway.calls.stations.get(goal.on) == goal.station
    and goal.deadline == times.departs - railway.transfer_time(goal.station)
}

spec fn is_goal(railway: Railway, train: Int, goal: Goal, later: [Goal]) -> Bool {
  is_at_call(railway, goal)
    and walking.is_ride(railway.calls, train, goal.on, goal.exit.off)
    and is_exit(railway, goal.exit, later)
}

// Wherever someone who boards at the call gets off, they have at least this much left to walk.
spec fn boarding_needs(railway: Railway, train: Int, on: Int, later: [Goal], on_foot: Int) -> Bool {
  every off in 0..railway.calls.times.size {
    if walking.is_ride(railway.calls, train, on, off) { is_unbeaten(railway, on_foot, off, later) }
  }
}

// The call has a goal with its best exit, unless boarding there is of no use.
spec fn is_covered(
  railway: Railway,
  train: Int,
  on: Int,
  goals: [Goal],
  later: [Goal],
  limit: Int,
) -> Bool {
  boarding_needs(railway, train, on, later, limit) or any goal in goals {
    goal.on == on and boarding_needs(railway, train, on, later, goal.exit.on_foot)
  }
}

spec fn are_goals(
  railway: Railway,
  train: Int,
  earliest: Int,
  goals: [Goal],
  later: [Goal],
  limit: Int,
) -> Bool {
  opaque

  (every goal in goals {
    is_goal(railway, train, goal, later)
      and goal.exit.on_foot < limit
      and railway.calls.times[goal.on].departs >= earliest
  })
    and every on, times in railway.calls.times {
      times.train != train
        or times.departs < earliest
        or is_covered(railway, train, on, goals, later, limit)
    }
}

spec fn earliest_for(railway: Railway, ends: Ends, trains: [Int], at: Int) -> Int {
  previous = trains.get(at - 1) else return ends.departs
  first_call = railway.calls.train_starts.get(previous) else 0
  max(ends.departs, Int(railway.calls.times.get(first_call)?.departs else 0))
}

spec fn has_goals(
  railway: Railway,
  ends: Ends,
  trains: [Int],
  goals: [List<Goal>],
  at: Int,
  limit: Int,
) -> Bool {
  require 0 <= at < trains.size < goals.size

  are_in_order(goals[at + 1])
    and are_goals(
      railway,
      trains[at],
      earliest_for(railway, ends, trains, at),
      goals[at],
      goals[at + 1],
      limit,
    )
}

// Each of the rides starts no earlier than its train's goals do.
proof fn rides_are_late_enough(
  railway: Railway,
  ends: Ends,
  trains: [Int],
  rides: [Ride],
  station: u32,
  time: Int,
  at: Int,
) {
  require railway.is_valid(), lead_to(railway, ends, rides, station, time), 0 <= at < rides.size
  require rides.size <= trains.size, every done, ride in rides { ride.train == trains[done] }
  decreases at
  claim rides[at].departs >= earliest_for(railway, ends, trains, at)

  if at > 0 {
    rides_are_late_enough(railway, ends, trains, rides, station, time, at - 1)
  }
}

spec fn is_destination(ends: Ends, goals: [Goal]) -> Bool {
  goals.size == 1
    and goals[0].station == ends.to
    and goals[0].deadline == ends.arrives
    and goals[0].exit.on_foot == 0
    and goals[0].exit.off <= goals[0].on
}

spec fn are_all_goals(
  railway: Railway,
  ends: Ends,
  trains: [Int],
  goals: [List<Goal>],
  limit: Int,
) -> Bool {
  trains.size > 0
    and goals.size == trains.size + 1
    and is_destination(ends, goals[trains.size])
    and every at in 0..trains.size { has_goals(railway, ends, trains, goals, at, limit) }
}

spec fn earlier_walk_less(goals: [Goal]) -> Bool {
  every a in goals {
    every b in goals { a.on > b.on or a.exit.on_foot <= b.exit.on_foot }
  }
}

// They're by station. At each, neither the call, the deadline nor the time on foot ever goes down.
spec fn are_in_order(goals: [Goal]) -> Bool {
  every j, second in goals {
    every i in 0..j {
      goals[i].station < second.station
        or (goals[i].station == second.station
          and goals[i].on <= second.on
          and goals[i].deadline <= second.deadline
          and goals[i].exit.on_foot <= second.exit.on_foot)
    }
  }
}

proof fn sorted_are_in_order(railway: Railway, train: Int, goals: [Goal], later: [Goal]) {
  require railway.calls.run_forward(), earlier_walk_less(goals)
  require every goal in goals { is_goal(railway, train, goal, later) }
  require every j, second in goals {
    every i in 0..j {
      (goals[i].station, goals[i].on) <= (second.station, second.on)
    }
  }

  claim are_in_order(goals)
}

// The whole time on foot, for someone whose first goal is this one.
spec fn in_all(railway: Railway, ends: Ends, goal: Goal) -> Int {
  railway.footpaths.distance(ends.from, goal.station) + goal.exit.on_foot
}

spec fn starts_need(railway: Railway, ends: Ends, goals: [Goal], on_foot: Int) -> Bool {
  every goal in goals {
    if can_start(railway, ends, goal.station, goal.deadline) {
      on_foot <= in_all(railway, ends, goal)
    }
  }
}

// No way by these trains needs less walking than the first train's goals do.
proof fn all_need_what_starts_do(
  railway: Railway,
  ends: Ends,
  trains: [Int],
  goals: [List<Goal>],
  limit: Int,
  least: Int,
) {
  require railway.is_valid(), are_all_goals(railway, ends, trains, goals, limit)
  require least <= limit, starts_need(railway, ends, goals[0], least)
  claim all_need(railway, ends, trains, least)

  prove every other: List<Ride> {
    if is_way(railway, ends, other) and trains_of(other) == trains {
      least <= walked(railway, ends.from, other, ends.to)
    }
  } by {
    goal_needs(railway, ends, trains, goals, limit, least, other, goals[trains.size][0])
  }
}

// Any rides that lead to a goal have a last one, whose own goal leaves no more to walk. And so on,
// back to the first train's.
proof fn goal_needs(
  railway: Railway,
  ends: Ends,
  trains: [Int],
  goals: [List<Goal>],
  limit: Int,
  least: Int,
  rides: [Ride],
  goal: Goal,
) {
  require railway.is_valid(), are_all_goals(railway, ends, trains, goals, limit)
  require least <= limit, starts_need(railway, ends, goals[0], least)
  require rides.size <= trains.size, every at, ride in rides { ride.train == trains[at] }
  require goals[rides.size].has(goal), lead_to(railway, ends, rides, goal.station, goal.deadline)
  decreases rides.size
  claim least <= walked(railway, ends.from, rides, goal.station) + goal.exit.on_foot

  if rides.last() is some(last) {
    at = rides.size - 1
    (on, off) = walking.calls_of(railway.calls, last)
    prove reaches(railway, off, goal)
    prove has_goals(railway, ends, trains, goals, at, limit)
    rides_are_late_enough(railway, ends, trains, rides, goal.station, goal.deadline, at)
    prove is_covered(railway, last.train, on, goals[at], goals[at + 1], limit)
    left = left_from(railway, off, goal)
    if goals[at].first_where(one => one.on == on and one.exit.on_foot <= left) is some(before) {
      goal_needs(railway, ends, trains, goals, limit, least, rides[..at], before)
    }
  }
}

// Wherever a goal's ride passes a call that can be boarded, that has a goal which is just as good.
spec fn are_onward(railway: Railway, goals: [Goal]) -> Bool {
  opaque

  every goal in goals {
    every call, times in railway.calls.times {
      if goal.on < call < goal.exit.off and times.departs >= 0 {
        any other in goals {
          other.on == call
            and is_at_call(railway, other)
            and other.exit.on_foot <= goal.exit.on_foot
        }
      }
    }
  }
}

proof fn goals_are_onward(
  railway: Railway,
  ends: Ends,
  trains: [Int],
  goals: [List<Goal>],
  at: Int,
  limit: Int,
) {
  require railway.is_valid(),
    are_all_goals(railway, ends, trains, goals, limit),
    0 <= at <= trains.size
  claim are_onward(railway, goals[at])

  if at < trains.size {
    (all, train, later) = (railway.calls, trains[at], goals[at + 1])
    prove every goal in goals[at] {
      every call, times in all.times {
        if goal.on < call < goal.exit.off and times.departs >= 0 {
          any other in goals[at] {
            other.on == call
              and is_at_call(railway, other)
              and other.exit.on_foot <= goal.exit.on_foot
          }
        }
      }
    } by {
      prove is_goal(railway, train, goal, later) and times.train == train
      prove is_covered(railway, train, call, goals[at], later, limit)
    }
  }
}

// Nobody who gets off at the call can board further along the next train, and walk no more.
spec fn has_no_junction(railway: Railway, goal: Goal, off: Int, later: [Goal]) -> Bool {
  later.get(goal.exit.next) is some(onward) and every other in later {
    not (railway.calls.stations.get(off) == other.station
      and reaches(railway, off, other)
      and other.on > onward.on
      and other.exit.on_foot <= goal.exit.on_foot)
  }
}

// Nobody can change from the ride to the goal's, at a station that both of them pass.
spec fn cannot_meet(railway: Railway, ride: Ride, goal: Goal) -> Bool {
  opaque

  every off in 0..railway.calls.times.size {
    every on in goal.on + 1..goal.exit.off {
      not (walking.passes(railway.calls, ride, off) and railway.can_connect(off, on))
    }
  }
}

// A ride that ends at its first junction doubles back on neither the one before nor the one after.
proof fn ride_is_direct(
  railway: Railway,
  rides: [Ride],
  goal: Goal,
  exit: Exit,
  ride: Ride,
  later: [Goal],
) {
  require railway.is_valid(), are_onward(railway, later)
  require walking.runs_between(railway.calls, ride, goal.on, exit.off), exit.off <= goal.exit.off
  require is_exit(railway, exit, later), exit.on_foot <= goal.exit.on_foot
  require 0 <= goal.exit.next < later.size, later[exit.next].on >= later[goal.exit.next].on
  require every off in goal.on + 1..exit.off { has_no_junction(railway, goal, off, later) }
  require if rides.last() is some(last) { cannot_meet(railway, last, goal) }
  claim if rides.last() is some(last) { not railway.doubles_back(last, ride) }
  claim cannot_meet(railway, ride, later[exit.next])
}
