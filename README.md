# journeys

This Stet package finds every worthwhile train journey from a station over a whole day, as a station
poster lists them. You give it stations, trains and any walks between stations. It drops a journey
only when another leaves no earlier, arrives no later and needs no more changes, or when walking all
the way takes no longer. Every change allows the station's transfer time. A poster for a national
railway takes milliseconds.

Read [Making a poster](#making-a-poster) first, and then
[What's proved, and what's only tested](#whats-proved-and-whats-only-tested). You can skip the
[Reference](#reference) and the notes on [Speed](#speed) until you need them.

## Making a poster
Add the package to your program with `stet add PATH rail/journeys`, where PATH is this folder. The
first time, that takes one to four minutes, and your program's release takes three to nine, as they
prove that the package's indexes and sums are safe.

Build a `Timetable` once, ask it for a station's poster, and read the poster for each destination.
This program prints the text below it.

```stet
import rail/journeys { Call, Station, Timetable, Train, Walk }

// A time is the number of seconds since the day's first midnight. It may run past 24:00.
fn at(hour: Int, minute: Int) -> Int { (hour * 60 + minute) * 60 }

fn main() {
  names = ["Ashby", "Market", "Junction", "Capital", "Castle"]
  stations = names.map(name => Station { name, transfer_time: 5 * 60 })

  // A call is a station, an arrival and a departure. With none, nobody can get off, or on.
  stopper = Train {
    name: "stopper",
    calls: [
      Call("Ashby", none, at(7, 0)),
      Call("Market", at(7, 10), at(7, 10)),
      Call("Junction", at(7, 20), at(7, 21)),
      Call("Capital", at(8, 50), none),
    ],
  }

  express = Train {
    name: "express",
    calls: [Call("Junction", none, at(7, 25)), Call("Capital", at(8, 5), none)],
  }

  // A walk goes one way. With no walks, leave out the list.
  walks = [
    Walk { from: "Ashby", to: "Market", time: 10 * 60 },
    Walk { from: "Capital", to: "Castle", time: 10 * 60 },
  ]

  timetable = Timetable(stations, [stopper, express], walks)
  poster = timetable.poster("Ashby")
  for station in stations[1..] {
    Console.print("To {station.name}")

    // A journey isn't listed if walking is as quick, so a station may have only this to show.
    if poster.time_on_foot(station.name) is some(time) {
      Console.print("  {time.ceil_div(60)} minutes on foot")
    }

    for journey in poster.journeys_to(station.name) {
      legs = journey.legs.map(leg => "{if leg.is_walk() { "on foot" } else { leg.train }} to {leg.to}")
      Console.print("  {(journey.arrives - journey.departs) / 60} minutes: {legs.join(", then ")}")
    }
  }
}
```
```text
To Market
  10 minutes on foot
To Junction
  20 minutes: stopper to Junction
To Capital
  65 minutes: stopper to Junction, then express to Capital
  110 minutes: stopper to Capital
To Castle
  75 minutes: stopper to Junction, then express to Capital, then on foot to Castle
  120 minutes: stopper to Capital, then on foot to Castle
```

The stopper calls at Market, but walking there is just as quick, so Market's list is empty. A
station is only out of reach if it has neither a journey nor a time on foot.

When the trains change, build a new Timetable. demo/main.stet does that for a day of engineering
work, and `stet run demo/main.stet` runs it.

### Warnings about walks and changes
**Long walks can push a through train off the poster.** Journeys compete only on their departure,
arrival and changes. So a through train from 08:00 to 09:30 is replaced by a journey from 08:00 to
09:29, even if that walks 20 minutes to a faster train and 20 minutes from it. Walks also join up
without limit, so giving only short ones doesn't keep a journey's walking short.

**Passengers who can't walk far need their own poster.** Make it from a second Timetable with no
walks, or with only those that they can manage even when the walks join up before, between and after
trains. Don't filter the first poster's lists, as the journeys that they need have already been
dropped from those.

**Other trains might need less walking.** A journey gets on and off its own trains wherever that
leaves the least time on foot. But of two journeys with the same times and changes, the one that's
listed may be the one whose trains need more.

**A change needn't be where there's most time in hand.** With walks or without, it may allow just
the transfer time, though the same two trains meet elsewhere with longer.

## What's proved, and what's only tested
These rules are proved of the public calls, for every timetable, origin and division of the day.
- **No worthwhile journey is missing.** Whatever trains and walks can take a passenger to another
  station, `journeys_to` lists a journey that leaves no earlier, arrives no later and needs no more
  changes, unless walking all the way takes no longer.
- **No listed journey is beaten by another, or listed twice.** Each is quicker than walking all the
  way. They're in order of departure and then of arrival, and the origin's own list is empty.
- **Every listed journey can be made.** Its legs join up from the origin to the destination, each
  train runs at the times shown, and each walk is one that you gave, in its direction and taking its
  full time. Boarding after a train or a walk allows the station's transfer time. The journey has
  the times and changes of its legs, and never takes the same train twice.
- **Walks are on time.** A walk starts as the leg before it ends, and walking to the first train
  starts as late as it can.
- **No listed journey spends longer on foot than its trains require.** Any other way to go by the
  same trains in the same order, that leaves no earlier and arrives no later, walks at least as long.
- **Nobody is carried past their junction and back through it.** No listed journey stays aboard
  through a station on two trains in a row, if the passenger could have changed between them there.
  If a train is at one station twice at the very same time, a leg that starts or ends there doesn't
  count as passing the calls between the two.
- **The times and numbers of changes are the same however the day is divided.** `summaries_to` gives
  the same ones as `journeys_to`, and `time_on_foot` is the least time of any series of walks.
- **A timetable is refused exactly when it has one of the [faults](#refusals) below, and the reason
  is true.** An origin or a destination is refused exactly when it isn't a station.
- **No index is out of range, no sum overflows and every loop ends.**

The claims are in journeys.stet, in the words of rules.stet and timetable.stet, so those three files
are all that a reviewer has to read. The proofs trust the claims of Stet's own libraries, and that
work on threads has a plain loop's result. They say nothing of time or memory. `stet add` still
counts eight loops that may not end, since that count doesn't use the claims which show that they do.

These things are only tested.
- **Ties give the same trains and walks however the day is divided.** With no walks, the trains are
  also compared with those of a simple, slow search. With walks, divisions are only compared with
  each other.
- **Choosing where to get on and off keeps a journey's trains.** That's proved of the step that
  chooses, but not of `journeys_to` as a whole. It's also only tested that walks elsewhere on the
  railway don't move a journey's changes.
- **Real threads give the same lists,** on a made-up national railway.
- **Trains that run all day aren't slow to read.**
- **The small details are right.** These are that `Call(…)` holds what it's given, where a division
  puts its cuts, the `train` of a walk, which of several repeated or unknown stations an error
  names, and an error's wording.

The tests also check the proved rules in their own way, by trying every journey on small random
railways and following each listed one call by call.

## Reference
NOTES.md has the finer rules. DESIGN.md says how the package works, and where its proofs and tests
are.

### Calls
| Call | What it does |
|-|-|
| `Timetable(stations, trains)` | It prepares a timetable for searching, on several threads, or fails with a `TimetableError`. Threads can share the result. |
| `Timetable(stations, trains, walks)` | It does the same, and lets passengers walk. |
| `timetable.poster(origin)` | It searches the whole day from one station to all the others, on several threads. |
| `timetable.poster(origin, division)` | It does the same with your choice of windows, which is `:evenly(n)`, or `:at([time, …])` to cut the day at those times. The default is four windows that take about as long as each other. |
| `poster.journeys_to(destination)` | It lists the journeys with their trains and walks, by departure and then by arrival. |
| `poster.summaries_to(destination)` | It lists just their departures, arrivals and numbers of changes, which is quicker. |
| `poster.time_on_foot(destination)` | It gives the least time in which a passenger can walk all the way. That's none for the origin, or if no walks lead there within 1,000,000,000 seconds. |

An origin or a destination that isn't a station fails with `NoSuchStation`.

### Legs and walks
A listed journey has at least one train, and may walk before, between and after its trains. Walks
aren't changes. After walking, a passenger needs the transfer time of the station where they board,
even for their first train.

Each train or walk is a leg, with its two stations and its times. A train's leg has a `train_index`,
which is its position in your list, counted from 0. A walk's `train` is "walk" and its `train_index`
is no train's, so ask `leg.is_walk()` before you use that as an index.

### Refusals
A `TimetableError` names a repeated station if there is one, or else the first bad train, or else
the first bad walk. For a train or a walk, it gives the first fault below that applies.

A train's error holds a `BadCall`, with the train's name, its `train_index` and a station. For a
train that goes back in time or takes none, that's the station of the first call where it does.

| Fault | Wording |
|-|-|
| `:repeated_station(name)` | there are two stations named B |
| `:runs_backward(call)` | train up (index 0) goes back in time at B |
| `:unknown_station(call)` | train up (index 0) calls at Z, which isn't a station |
| `:takes_no_time(call)` | train ring (index 0) takes no time over three stops after A |

A train takes no time if it departs from a call and arrives, at that very same time, at a call three
or more places further down its list, and both of those stations have a transfer time of 0. They may
be the same station, and a call with no times still counts as a place. Such times could make a poster
send a passenger back to a call that the train has already made. Correct the train's times, or give
either station a transfer time of a second.

A walk's error is `:bad_walk`, which holds a `BadWalk` with its `from`, `to`, `walk_index` and
`fault`.

| Fault | Wording |
|-|-|
| `:unknown_station(name)`, for its start before its end | walk from North to Z (index 1) uses Z, which isn't a station |
| `:goes_nowhere` | walk from North to North (index 1) goes nowhere |
| `:takes_no_time` | walk from North to South (index 1) takes no time |
| `:given_twice`, with the same start and end as an earlier walk | walk from North to South (index 1) is given twice |

### Limits
Times are from 0 to 1,000,000,000, and a journey that would depart or arrive outside that range
doesn't count. So a train at 00:05 is left out if the walk to it would start before 00:00.

Going past one of these limits panics.
- A time that you give has to be in that range, so check outside data with `Time.of(n)` and
  `Seconds.of(n)`.
- A division has at least one window.
- A timetable has at most 2,147,483,647 stations, and as many trains and as many calls, counting
  the calls that walks add.
- A poster's search has at most about four billion rounds, a round boards at most as many trains,
  and the number of legs to one destination fits in an Int.

## Speed
The benchmarks make up a railway of 8,281 stations, 55,187 trains and 712,426 calls. A reprint
prepares it once and makes 100 posters in turn, reading the summaries for every destination and the
trains for one in ten. These times are on four cores.

| Job | Time |
|-|-|
| Building the timetable | 40 ms |
| One station's poster, with about 300,000 journeys | 5 to 7 ms |
| Listing all of their summaries | 1.5 ms |
| Listing all of them with their trains | 20 to 50 ms |
| A reprint | 0.9 to 1.2 s |
| A reprint with 1,000 walks in groups of two to four stations, and one group of twenty | About three times as long |
| The posters of all 8,281 stations, with 2.5 billion journeys | 26 to 29 s |

    stet build bench/reprint.stet -o tmp/reprint && tmp/reprint
    tmp/reprint 20    # with walks, and a group of twenty
    stet build bench/main.stet -o tmp/bench && tmp/bench

A reprint peaks at about 115 MB, of which 67 MB is the caller's own list of trains. The default
division suits four cores, so with more, try `:evenly(n)`. Each window starts knowing nothing, so far
more windows than cores is slower. For many posters, give each thread whole stations and pass
`:evenly(1)`, as bench/main.stet does.

### What walks cost
**Walks are slow if there are many groups of stations, even small ones, or one large group.** A
group is all the stations that walks join, directly or through others, so a chain of short walks is
one group. Giving each platform as a station puts nearly every station in a group, so where you can,
give one station with a transfer time instead.

To tell the cost beforehand, count the other stations in each station's group, and average that over
the whole railway. Then find the nearest row below. Busy stations count for more than quiet ones.
These reprints have a walk each way between every two stations of a group.

| Groups | Others in a station's group, on average | Reprint | Times as long | Peak memory |
|-|-|-|-|-|
| None | 0 | 0.85 s | 1 | 115 MB |
| 200 of four | 0.3 | 3.4 s | 4 | 155 MB |
| 4,095 of two (nearly every station) | 1 | 7.8 s | 9 | 215 MB |
| 1,000 of four | 1.4 | 8.3 s | 10 | 230 MB |
| 2,025 of four (nearly every station) | 2.9 | 14 s | 16 | 300 MB |
| 100 of twenty | 4.6 | 12 s | 14 | 440 MB |
| 810 of ten (nearly every station) | 8.8 | 31 s | 36 | 620 MB |
| 396 of twenty (nearly every station) | 18 | 50 s | 59 | 1.1 GB |

    tmp/reprint 4 5 396    # with 396 groups, each a block of 4 by 5 stations

A slower machine took 1.2 s with no walks, 22 s with nearly every station in a group of four, and
93 s with 396 groups of twenty.

One large group costs at least the square of its size, so keep each to about twenty stations too.
These reprints have the 1,000 walks and one more group.

| Stations in the group | Reprint | Peak memory |
|-|-|-|
| 20 | 2.6 s | 150 MB |
| 100 | 4.7 s | 240 MB |
| 300 | 23 s | 1.2 GB |
| 600 | 130 s | 4.1 GB |

### What trains that run all day cost
A train that runs all day can be given as one list of calls. With walks, a ring line's poster of
300,000 journeys is read in 0.22 s that way, and in 0.17 s with each lap as its own train. Journeys
that end on the ring take about three times as long as they do by laps, as its trains make many calls
while the passenger is on the way. Summaries aren't affected.
