# journeys

A Stet package that finds every worthwhile train journey from a station over a whole day, as a
station poster lists them. A journey is dropped only when another leaves no earlier, arrives no later
and needs no more changes, or when walking all the way takes no longer. Every change allows the
station's transfer time, and passengers may walk between the stations that you say they can.

Add it to your program with `stet add PATH rail/journeys`, where PATH is this folder. The first time,
that takes one to four minutes, and your program's release three to nine, as they prove that the
package's indexes and sums are safe.

```stet
import rail/journeys { Call, Station, Timetable, Train, Walk }

// A time is the number of seconds since the day's first midnight. It may run past 24:00.
fn at(hour: Int, minute: Int) -> Int { (hour * 60 + minute) * 60 }

fn main() {
  names = ["Ashby", "Market", "Junction", "Capital", "Castle"]
  stations = names.map(name => Station { name, transfer_time: 5 * 60 })

  // A call is a station, an arrival and a departure. With none, nobody can get off, or on.
  stopper = Train {
    name: "stopper",
    calls: [
      Call("Ashby", none, at(7, 0)),
      Call("Market", at(7, 10), at(7, 10)),
      Call("Junction", at(7, 20), at(7, 21)),
      Call("Capital", at(8, 50), none),
    ],
  }

  express = Train {
    name: "express",
    calls: [Call("Junction", none, at(7, 25)), Call("Capital", at(8, 5), none)],
  }

  // A walk goes one way. With no walks, leave out the list.
  walks = [
    Walk { from: "Ashby", to: "Market", time: 10 * 60 },
    Walk { from: "Capital", to: "Castle", time: 10 * 60 },
  ]

  timetable = Timetable(stations, [stopper, express], walks)
  poster = timetable.poster("Ashby")
  for station in stations[1..] {
    Console.print("To {station.name}")

    // A journey isn't listed if walking is as quick, so a station may have only this to show.
    if poster.time_on_foot(station.name) is some(time) {
      Console.print("  {time.ceil_div(60)} minutes on foot")
    }

    for journey in poster.journeys_to(station.name) {
      legs = journey.legs.map(leg => "{if leg.is_walk() { "on foot" } else { leg.train }} to {leg.to}")
      Console.print("  {(journey.arrives - journey.departs) / 60} minutes: {legs.join(", then ")}")
    }
  }
}
```
```text
To Market
  10 minutes on foot
To Junction
  20 minutes: stopper to Junction
To Capital
  65 minutes: stopper to Junction, then express to Capital
  110 minutes: stopper to Capital
To Castle
  75 minutes: stopper to Junction, then express to Capital, then on foot to Castle
  120 minutes: stopper to Capital, then on foot to Castle
```

The stopper calls at Market, but walking there is just as quick, so Market's list is empty. A
station is only out of reach if it has neither a journey nor a time on foot.

| Call | What it does |
|-|-|
| `Timetable(stations, trains)` | Prepares a timetable for searching, on several threads. It fails with a `TimetableError` if two stations share a name, a train calls at an unknown one, a train's times run backward, or a train takes no time over three stops (see below). |
| `Timetable(stations, trains, walks)` | The same, and lets passengers walk. It also fails for a bad walk (see below). |
| `timetable.poster(origin)` | Searches the whole day from one station to all the others, on several threads. |
| `timetable.poster(origin, division)` | The same, with your choice of windows: `:evenly(n)`, or `:at([time, …])` to cut the day at those times. The default is four windows that take about as long as each other. It never changes the answer. |
| `poster.journeys_to(destination)` | Lists the journeys with their trains and walks, by departure and then by arrival. |
| `poster.summaries_to(destination)` | Lists just their departures, arrivals and numbers of changes, which is quicker. |
| `poster.time_on_foot(destination)` | Gives the least time in which a passenger can walk all the way, or none. That isn't in the lists, but it drops every journey that takes as long or longer. |

A `TimetableError` about a train holds a `BadCall`, with the train's name, the station, and a
`train_index`. As in a leg, that's the train's position in your list, counted from 0.

A train is refused with `:takes_no_time` if it departs from a call and arrives, at that very same
time, at a call three or more places further down its list, and both of those stations have a
transfer time of 0. They may be the same station, and a call with no times still counts as a place.
Such times could make a poster send a passenger back to a call that the train has already made. The
refusal names the station of the first such departure, as in "train ring (index 0) takes no time
over three stops after A". There are two ways out: correct the train's times, or give either station
a transfer time of a second.

A listed journey has at least one train, and may walk before, between and after its trains. Each walk
is a leg in its place among them, with its two stations and its times, and `leg.is_walk()` tells it
from a train. Its `train` is "walk" and its `train_index` is no train's, so ask before you use that
as an index. Walks aren't changes. After walking, a passenger needs the transfer time of the station
where they board, even for their first train.

Each journey gets on and off its trains wherever that leaves the least time on foot, with the same
departure and arrival. So a passenger changes where their trains meet if they can, but a walk that
gets them there sooner stays. **Other trains aren't looked for:** of two journeys with the same times
and changes, the one that's listed may be the one whose trains need more walking.

Nobody is carried through a station on two trains in a row, if they could have changed between those
trains there. Beyond that, **a change needn't be where there's most time in hand.** With walks or
without, it may allow just the transfer time, though the same two trains meet elsewhere with longer.

**Long walks can push a through train off the poster.** Journeys compete only on their departure,
arrival and changes, so less time on foot never saves one from being dropped. Say that a through
train runs from 08:00 to 09:30. A journey from 08:00 to 09:29 replaces it, even if that walks 20
minutes to a faster train and 20 minutes from it. Walks also join up without limit, so giving only
short ones doesn't keep a journey's walking short.

For passengers who can't walk far, make their poster from a second Timetable with no walks, as in
`Timetable(stations, trains)`. Or give it only walks that they can manage even when those join up,
bearing in mind that a journey may walk before, between and after its trains. Don't filter the first
poster's lists, as the journeys that they need have already been dropped from those.

Walks are checked after the stations and trains. The first bad one is refused with `:bad_walk`, which
holds a `BadWalk` with its `from`, `to`, `walk_index` and `fault`. That's the first of these that
applies:

| Fault | Wording |
|-|-|
| `:unknown_station(name)`, for its start before its end | walk from North to Z (index 1) uses Z, which isn't a station |
| `:goes_nowhere` | walk from North to North (index 1) goes nowhere |
| `:takes_no_time` | walk from North to South (index 1) takes no time |
| `:given_twice`, with the same start and end as an earlier walk | walk from North to South (index 1) is given twice |

A name that isn't a station's fails with `NoSuchStation`. Times are from 0 to 1,000,000,000, and one
outside that range panics, so check outside data with `Time.of(n)` and `Seconds.of(n)`. Asking for
fewer than one window panics too. Threads can share a Timetable. When the trains change, build a new
one, as demo/main.stet does for a day of engineering work. NOTES.md has the finer rules.

    stet build demo/main.stet -o tmp/demo && tmp/demo

## How it works
1. network.stet lays out each station's day in slots (layout.stet, slots.stet), so that a search
   compares small numbers and not times. They take 16 bits where the timetable allows, and otherwise
   32 (width.stet). outrun.stet and connections.stet find the few trains that are worth changing to
   from each arrival.
2. windows.stet divides the origin's departure times into windows, which threads search separately
   (day.stet).
3. search.stet takes a window's departures from latest to earliest, each in rounds that add one
   train. It keeps the arrivals that it has found (known.stet), and follows up only those that
   improve on them. A round boards and rides its trains in batches (boarding.stet, riding.stet).
4. stitch.stet joins the windows, and removes the journeys that a later window beats.
5. tracing.stet follows a journey back through the rounds, when its trains are asked for.

The search knows nothing of walks. footpaths.stet finds the quickest way on foot between stations,
and walking.stet then gives each train a call wherever its passengers can walk to or from. When a
journey is read, those calls are turned back into the train's own. If that leaves any walking,
sparing.stet works back through the journey's trains to find the calls that need the least, and then
moves any change that's past a junction back to it. It also runs if a walk ties with part of a
ride, since the calls may then not be those that the search chose.

## Speed
The benchmarks make up a railway of 8,281 stations, 55,187 trains and 712,426 calls. A reprint
prepares it once and makes 100 posters in turn, reading the summaries for every destination and the
trains for one in ten. On four cores:

| Job | Time |
|-|-|
| Building the timetable | 40 ms |
| One station's poster, with about 300,000 journeys | 5 to 7 ms |
| Listing all of their summaries | 1.5 ms |
| Listing all of them with their trains | 20 to 50 ms |
| A reprint | 0.9 to 1.2 s |
| A reprint with 1,000 walks in groups of two to four stations, and one group of twenty | About three times as long |
| The posters of all 8,281 stations, with 2.5 billion journeys | 26 to 29 s |

    stet build bench/reprint.stet -o tmp/reprint && tmp/reprint
    tmp/reprint 20    # with walks, and a group of twenty
    stet build bench/main.stet -o tmp/bench && tmp/bench

A reprint peaks at about 115 MB, of which 67 MB is the caller's own list of trains. The default
division suits four cores, so with more, try `:evenly(n)`. Each window starts knowing nothing, so far
more windows than cores is slower. For many posters, give each thread whole stations and pass
`:evenly(1)`, as bench/main.stet does.

**Walks are slow if there are many groups of stations, even small ones, or one large group.** A
group is all the stations that walks join, directly or through others, so a chain of short walks is
one group. Each call in a group adds up to two at every other station in it, and those have to be
stored and searched.

To tell the cost beforehand, count the other stations in each station's group, and average that over
the whole railway. Then find the nearest row below. Busy stations count for more than quiet ones.
Giving each platform as a station puts nearly every station in a group, so where you can, give one
station with a transfer time instead. These reprints have a walk each way between every two stations
of a group.

| Groups | Others in a station's group, on average | Reprint | Times as long | Peak memory |
|-|-|-|-|-|
| None | 0 | 0.85 s | 1 | 115 MB |
| 200 of four | 0.3 | 3.4 s | 4 | 155 MB |
| 4,095 of two (nearly every station) | 1 | 7.8 s | 9 | 215 MB |
| 1,000 of four | 1.4 | 8.3 s | 10 | 230 MB |
| 2,025 of four (nearly every station) | 2.9 | 14 s | 16 | 300 MB |
| 100 of twenty | 4.6 | 12 s | 14 | 440 MB |
| 810 of ten (nearly every station) | 8.8 | 31 s | 36 | 620 MB |
| 396 of twenty (nearly every station) | 18 | 50 s | 59 | 1.1 GB |

    tmp/reprint 4 5 396    # with 396 groups, each a block of 4 by 5 stations

A slower machine took 1.2 s with no walks, 22 s with nearly every station in a group of four, and
93 s with 396 groups of twenty.

One large group costs at least the square of its size, so keep each to about twenty stations too.
These reprints have the 1,000 walks and one more group.

| Stations in the group | Reprint | Peak memory |
|-|-|-|
| 20 | 2.6 s | 150 MB |
| 100 | 4.7 s | 240 MB |
| 300 | 23 s | 1.2 GB |
| 600 | 130 s | 4.1 GB |

To spare a journey its walks, `journeys_to` looks through the calls that its trains make while it's
under way, but not through the rest of a long train's day. So a train that runs all day can be given
as one list of calls. A ring line's poster of 300,000 journeys is read in 0.22 s that way, and in
0.17 s with each lap as its own train. Journeys that end on the ring take about three times as long
as they do by laps, as its trains make many calls while the passenger is on the way. Summaries skip
all of this work.

## What's proved, and what's tested
These are proved of the public calls, for every timetable, origin and division, at both 16 and 32
bits. The claims are in journeys.stet. They speak of the stations, trains and walks that you passed
in, in the words of rules.stet and timetable.stet, so those three files are all that a reviewer has
to read.
- **No worthwhile journey is missing.** For any trains and walks by which a passenger can get to
  another station, `journeys_to` lists a journey that leaves no earlier, arrives no later and needs
  no more changes, unless walking all the way takes no longer. Only journeys between times 0 and
  1,000,000,000 count, so a train at 00:05 is left out if the walk to it would start before 00:00.
- **No listed journey is beaten by another, or listed twice.** Each is quicker than walking all the
  way. They're in order of departure and then of arrival, and the origin's own list is empty.
- **Every listed journey can be made.** Its legs join up from the origin to the destination, each
  train runs at the times shown, and each walk is one that you gave, in its direction and taking its
  full time. Boarding after a train or a walk allows the station's transfer time. The journey has a
  train, and its own times and number of changes are those of its legs. It never takes the same train
  twice, so nobody is sent back to a call that a train has already made.
- **No listed journey spends longer on foot than its trains require.** Any other way to go by the
  same trains in the same order, that leaves no earlier and arrives no later, walks at least as long.
- **Nobody is carried past their junction and back through it.** No listed journey stays aboard
  through a station on two trains in a row, if the passenger could have got off the first there and
  boarded the second, allowing its transfer time. If a train is at one station twice at the very
  same time, a leg that starts or ends there doesn't count as passing the calls between the two.
- A walk starts as the leg before it ends, and walking to the first train starts as late as it can.
- `time_on_foot` is the least time of any series of walks. It's none exactly when there's no series
  within 1,000,000,000 seconds, or the destination is the origin.
- `summaries_to` gives the same times and changes as `journeys_to`.
- **The times and numbers of changes are the same however the day is divided.** That the trains and
  walks are the same too is only tested.
- **A timetable is refused exactly when it has one of these faults:** two stations share a name; a
  train goes back in time, calls at an unknown station, or takes no time over three stops as
  described above; or a walk has one of the four in the table.
- **The reason for a refusal is true.** It names a repeated station if there is one, or else the
  first bad train, or else the first bad walk. For a train or a walk, it gives the position in your
  list and the first of those faults that applies. For a train that goes back in time or takes none,
  it names the station of the first call where it does.
- An origin or a destination is refused exactly when it isn't a station.
- No index is out of range, no sum overflows and every loop ends. Each number that's narrowed fits,
  and every real slot is below `no_slot`.

The steps on the way have claims of their own, such as the transfer time on `slots.number_slots` and
the three on `stitch.stitch`. The step that spares walks, `sparing.least_walking`, is proved to keep
the trains that it's given, and to alter a journey only if the whole of it then needs less walking,
or it's told that the journey may double back. The lemmas are in proofs/, where pruning.stet says
why trains can be left out, joining.stet why a window need only be compared with the next,
detours.stet why two stops in no time can be allowed, and junctions.stet why the search never
doubles back.

The proofs take on trust the claims of Stet's own libraries, and that work on threads has a plain
loop's result. They say nothing of time or memory. `stet add` still counts eight loops that may not
terminate, since that count doesn't use the claims which show that they do.

These limits are checked at run time, and going past one panics:
- A timetable has at most 2,147,483,647 stations, and as many trains and as many calls, counting
  the calls that walks add.
- A poster has at most about four billion rounds, a round boards at most as many trains, and the
  number of legs to one destination fits in an Int.

These are only tested:
- **Which trains are listed when journeys tie,** and that they're identical however the day is
  divided. With no walks, they equal those from the untuned search in test/models/reference.stet, at both
  widths, on random railways with ties, loops, overtaking, busy stations, closed calls and dozens of
  changes. With walks, divisions are only compared with each other.
- **That sparing walks keeps the trains that `journeys_to` lists, and that walks elsewhere on the
  railway don't move a journey's changes.** The proof above covers just the one step. On 120 random
  railways, the trains match a checksum from before any walk was spared.
- **That trains which run all day aren't slow to read.** test/all_day.stet times the ring line, and
  journeys whose trains make 200,000 other calls.
- **Real threads.** On the national railway, a hub's times and changes equal a plain search's, five
  divisions of the day give identical journeys, and three stations' trains equal the untuned
  search's. With walks, five divisions agree for the hub, and a town's times and changes equal a
  plain search's.
- That `Call(station, arrives, departs)` holds what it's given. The claims start from its result.
- Where a division puts its cuts, the `train` of a walk, and the details of an error: which of
  several repeated stations or of a train's unknown ones is named, the name in a `NoSuchStation`,
  and the wording.

The tests also check the proved rules without using the claims' words. On small random railways,
with walks and without, the lists equal those from trying every journey, the refusals equal a plain
model's, and each listed journey is followed call by call through the original timetable. Its time
on foot equals the least from trying every place to get on and off its trains, and no two calls that
it passes on trains in a row would have made a change. test/extremes.stet tries the sizes where one
width gives way to the other, trains of a million calls, and sparing the walks of a journey with
20,000 trains. test/readme.sh runs the example above, and slow/install.sh, which the gate doesn't
run, does so in a new program that adds the package.
