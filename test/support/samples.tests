// Railways for the tests, and ways to read their posters.
import random
import /calls { Calls, few_calls }
import /journeys { Division, Journey, Leg, Summary, Timetable }
import ../models/model
import ../models/passenger { is_followed }
import /network { Network }
import /timetable { Call, Station, Time, Train, Walk }

pub data Sample { stations: List<Station>, trains: List<Train>, walks: List<Walk> = [] }

pub fn Sample.transfer_time(self, name: Str) -> Int {
  @stations.first_where(station => station.name == name)?.transfer_time else panic("no {name}")
}

pub fn Sample.timetable(self) -> Timetable { Timetable(@stations, @trains, @walks) }

// Describes each journey that's listed, leg by leg. It also expects that the legs can be followed
// and give the journey's own times and changes, that the summaries agree, and that neither one
// window nor a window for each departure changes the list.
pub fn Sample.listed(
  self,
  origin: Str,
  destination: Str,
  division: Division? = none,
) -> List<List<Text>> {
  timetable = @timetable()
  poster = timetable.poster(origin, division)
  journeys = poster.journeys_to(destination)
  expect journeys.all(journey => is_followed(self, origin, destination, journey))
  expect poster.summaries_to(destination) == journeys.map(summary_of)
  for windows in [1, 1000] {
    divided = timetable.poster(origin, :evenly(windows))
    expect divided.journeys_to(destination) == journeys
  }

  journeys.map(journey => journey.legs.map(describe))
}

// The same, where just one journey should be listed.
pub fn Sample.only_journey(self, origin: Str, destination: Str) -> List<Text> {
  journeys = @listed(origin, destination)
  expect journeys.size == 1
  journeys[0]
}

// Passes each journey from these origins to `visit`, with the names of its origin and destination.
// A railway that's refused for taking no time has none, as `rounded` makes some of those.
pub fn Sample.each_journey(self, origins: [Station], visit: fn(Str, Str, Journey)) {
  timetable = @timetable() catch :takes_no_time(_) { return }
  for origin in origins {
    poster = timetable.poster(origin.name)
    for station in @stations {
      for journey in poster.journeys_to(station.name) { visit(origin.name, station.name, journey) }
    }
  }
}

pub fn summary_of(journey: Journey) -> Summary {
  Summary { departs: journey.departs, arrives: journey.arrives, changes: journey.changes }
}

fn describe(leg: Leg) -> Text {
  "{leg.train} {leg.from} {hours(leg.departs)} to {leg.to} {hours(leg.arrives)}"
}

fn hours(time: Time) -> Text { "{(time / 3600).zero_pad(2)}:{(time / 60 % 60).zero_pad(2)}" }

// Returns the words in which a timetable is refused, or none if it's accepted.
pub fn refusal(places: [Station], trains: [Train], walks: [Walk] = []) -> Text? {
  _ = Timetable(places, trains, walks) catch problem { return "{problem}" }
  none
}

pub fn network_of(places: [Station], trains: [Train]) -> Network<u16> {
  Network<u16>.new(places, Calls(trains, places, timetable.number_stations(places)))
}

// Makes a station of each letter, all with the same transfer time.
pub fn stations(letters: Str, transfer_time: Int = 0) -> List<Station> {
  letters.char_list().map(letter => Station { name: "{letter}", transfer_time })
}

// Makes a train that leaves each station as soon as it arrives.
pub fn train(name: Str, calls: [(Str, Time)]) -> Train {
  Train { name, calls: calls.map(((station, time)) => Call(station, time, time)) }
}

pub fn walk(from: Str, to: Str, time: Time) -> Walk { Walk { from, to, time } }

pub const minute = 60

pub fn clock(hour: Int, minutes: Int) -> Time { (hour * 60 + minutes) * minute }

// Makes a railway whose two lines are joined only by a walk. No train calls at Market.
pub fn termini() -> Sample {
  minutes = [("Ashby", 2), ("North", 5), ("Market", 30), ("South", 3), ("Seaton", 2)]
  Sample {
    stations: minutes.map(((name, time)) => Station { name, transfer_time: time * minute }),
    trains: [
      train("up", [("Ashby", clock(8, 0)), ("North", clock(8, 30))]),
      train("coast", [("South", clock(8, 43)), ("Seaton", clock(9, 30))]),
      train("late coast", [("South", clock(9, 13)), ("Seaton", clock(10, 0))]),
    ],
    walks: [walk("North", "South", 10 * minute)],
  }
}

// Makes a railway that's full of awkward cases. Times are small, so many of them tie. Lines double
// back on themselves, trains overtake, and some calls have no arrival or no departure.
pub fn tangle(seed: u64, station_count: Int, line_count: Int) -> Sample {
  var rng = random.new(seed), trains = List<Train>()
  stations =
    List.filled_by(station_count, n => Station { name: "s{n}", transfer_time: rng.below(4) })
  day = rng.between(4, 40)
  for _ in 0..line_count {
    line = List.filled_by(rng.between(2, 5), _ => rng.below(station_count))
    slowest = rng.between(1, 5)
    for _ in 0..rng.between(1, 4) {
      var time = rng.below(day), calls = List<Call>()
      for station in line {
        arrives = time
        departs = arrives + Int(rng.chance(0.3))
        time = departs + rng.below(slowest)
        calls.push(Call("s{station}", usually(edit rng, arrives), usually(edit rng, departs)))
      }

      trains.push(Train { name: "t{trains.size}", calls })
    }
  }

  rng.shuffle(edit trains)

  // One train that takes no time over three stops would have the whole railway refused.
  drawn = Sample { stations, trains }
  Sample { stations, trains: trains.filter(one => model.takes_no_time_after(drawn, one) is none) }
}

// Adds up to this many walks, which form chains and loops. They're short, so they compete with the
// trains and often tie with them.
pub fn Sample.with_walks(self, seed: u64, most: Int) -> Sample {
  var rng = random.new(~seed), walks = List<Walk>()
  longest = rng.between(1, 12)
  for _ in 0..rng.between(1, most) {
    from = @stations[rng.below(@stations.size)].name
    to = @stations[rng.below(@stations.size)].name
    if from != to and not walks.any(other => other.from == from and other.to == to) {
      walks.push(walk(from, to, rng.between(1, longest)))
    }
  }

  Sample { ..self, walks }
}

// Makes a tangle after heavy engineering work. Trains are cut short, even to one call or none, and
// many calls have lost their arrival or their departure.
pub fn disrupted(seed: u64) -> Sample {
  var railway = tangle(seed, 8, 30), rng = random.new(seed)
  for edit running in railway.trains {
    running.calls.truncate(rng.below(12))
    for edit call in running.calls {
      if rng.chance(0.25) { call.arrives = none }
      if rng.chance(0.25) { call.departs = none }
    }
  }

  railway
}

// Makes a few trains whose times are so roughly rounded that most rides and changes take no time.
pub fn rounded(seed: u64) -> Sample {
  var rng = random.new(seed), trains = List<Train>()
  stations = List.filled_by(6, n => Station { name: "s{n}", transfer_time: Int(rng.chance(0.4)) })
  for _ in 0..rng.between(1, 5) {
    var time = rng.below(2), calls = List<Call>()
    for _ in 0..rng.between(2, 7) {
      arrives = time
      departs = arrives + Int(rng.chance(0.1))
      time = departs + Int(rng.chance(0.1))
      calls.push(Call("s{rng.below(6)}", usually(edit rng, arrives), usually(edit rng, departs)))
    }

    trains.push(Train { name: "rough", calls })
  }

  Sample { stations, trains }
}

// Makes a rounded railway in which a few calls have an unknown station, or a time that's too early.
// Its walks have every kind of fault.
pub fn mistyped(seed: u64) -> Sample {
  var railway = rounded(seed), rng = random.new(~seed)
  for edit running in railway.trains {
    for edit call in running.calls {
      if rng.chance(0.03) { call.station = "not {call.station}" }
      if rng.chance(0.03) { call.departs = 0 }
    }
  }

  for _ in 0..rng.below(5) {
    ends = List.filled_by(2, _ => "{if rng.chance(0.1) { "not " } else { "" }}s{rng.below(3)}")
    railway.walks.push(walk(ends[0], ends[1], rng.below(6)))
  }

  railway
}

// Makes a long line of short trains, so that journeys need dozens of changes.
pub fn ladder(seed: u64, station_count: Int) -> Sample {
  var rng = random.new(seed), trains = List<Train>()
  for first in 0..station_count - 2 {
    for _ in 0..6 {
      departs = 4 * first + rng.below(24)
      last = first + 1 + Int(rng.chance(0.1))
      trains.push(train("shuttle", [("s{first}", departs), ("s{last}", departs + rng.below(3))]))
    }
  }

  Sample {
    stations: List.filled_by(station_count, n => Station { name: "s{n}", transfer_time: 1 }),
    trains,
  }
}

// Makes a few long trains that wander over the same stations at different times of day, so most
// changes can be made in several places.
pub fn crossings(seed: u64) -> Sample {
  var rng = random.new(seed), trains = List<Train>()
  stations = List.filled_by(16, n => Station { name: "s{n}", transfer_time: rng.below(4) })
  for n in 0..5 {
    var time = 15 * n, calls = List<Call>()
    for _ in 0..rng.between(3, 12) {
      time += rng.between(1, 3)
      station = "s{2 * n + rng.below(8)}"
      calls.push(Call(station, usually(edit rng, time), usually(edit rng, time)))
    }

    trains.push(Train { name: "t{n}", calls })
  }

  Sample { stations, trains }
}

// Makes trains that run both ways along a line with branches, so that many of them go back through
// the stations that another has just passed.
pub fn branches(seed: u64) -> Sample {
  var rng = random.new(seed), trains = List<Train>()
  stations = List.filled_by(14, n => Station { name: "s{n}", transfer_time: rng.below(3) })
  inward = List.filled_by(stations.size, n => max(n - rng.between(1, 3), 0))
  for n in 0..14 {
    var line: List<Int> = [rng.below(stations.size)]
    for _ in 0..rng.between(1, 6) { line.push(inward[line[line.size - 1]]) }
    line.dedup()
    if rng.chance(0.5) { line.reverse() }

    var time = 4 * n, calls = List<Call>()
    for station in line {
      time += rng.between(1, 2)
      calls.push(Call("s{station}", usually(edit rng, time), usually(edit rng, time)))
    }

    trains.push(Train { name: "t{n}", calls })
  }

  Sample { stations, trains }
}

// Makes trains that go round loops for most of the day, with enough calls that they're searched and
// not looked through. Many calls share a time, and many have one time or none.
pub fn loops(seed: u64) -> Sample {
  var rng = random.new(seed), trains = List<Train>()
  stations = List.filled_by(12, n => Station { name: "s{n}", transfer_time: rng.between(1, 2) })
  for n in 0..3 {
    line = List.filled_by(rng.between(3, 6), _ => "s{3 * n + rng.below(6)}")
    var time = rng.below(20), calls = List<Call>()
    for at in 0..few_calls + rng.below(12) {
      arrives = time
      departs = arrives + Int(rng.chance(0.2))
      time = departs + rng.below(3)
      var call = Call(line[at % line.size], arrives, departs)
      if rng.chance(0.4) { call.arrives = none }
      if rng.chance(0.4) { call.departs = none }
      calls.push(call)
    }

    trains.push(Train { name: "t{n}", calls })
  }

  Sample { stations, trains }
}

// Makes railways that are too busy for trying every journey, with walks and without.
pub fn busy_railways(seed: u64) -> List<Sample> {
  plain = tangle(seed, 15, 40)
  [plain] + [plain, disrupted(seed), ladder(seed, 50)].map(one => one.with_walks(seed, 20))
}

// A time at which to divide the day. The samples' times are small, so it's often a departure's.
pub type Cut = Int where 0 <= it <= 50

fn usually(edit rng: random.Rng, time: Time) -> Time? {
  if rng.chance(0.95) { time } else { none }
}
