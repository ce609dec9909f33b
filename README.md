# journeys

A Stet package that finds every worthwhile train journey from a station over a whole day, as a
station poster lists them. A journey is dropped only when another leaves no earlier, arrives no later
and needs no more changes. Every change allows the station's transfer time.

Add it to your program with `stet add PATH rail/journeys`, where PATH is this folder. The first time,
that takes one to four minutes, and your program's release three to nine, as they prove that the
package's indexes and sums are safe.

```stet
import rail/journeys { Call, Station, Timetable, Train }

// A time is the number of seconds since the day's first midnight. It may run past 24:00.
fn at(hour: Int, minute: Int) -> Int { (hour * 60 + minute) * 60 }

fn main() {
  stations = ["Ashby", "Junction", "Capital"].map(name => Station { name, transfer_time: 5 * 60 })

  // A call is a station, an arrival and a departure. With none, nobody can get off, or on.
  stopper = Train {
    name: "stopper",
    calls: [
      Call("Ashby", none, at(7, 0)),
      Call("Junction", at(7, 20), at(7, 21)),
      Call("Capital", at(8, 50), none),
    ],
  }

  express = Train {
    name: "express",
    calls: [Call("Junction", none, at(7, 25)), Call("Capital", at(8, 5), none)],
  }

  timetable = Timetable(stations, [stopper, express])
  poster = timetable.poster("Ashby")
  for journey in poster.journeys_to("Capital") {
    legs = journey.legs.map(leg => "{leg.train} to {leg.to}")
    Console.print("{(journey.arrives - journey.departs) / 60} minutes: {legs.join(", then ")}")
  }
}
```
```text
65 minutes: stopper to Junction, then express to Capital
110 minutes: stopper to Capital
```

| Call | What it does |
|-|-|
| `Timetable(stations, trains)` | Prepares a timetable for searching, on several threads. It fails with a `TimetableError` if two stations share a name, a train calls at an unknown one, a train's times run backward, or a train takes no time over three stops (see below). |
| `timetable.poster(origin)` | Searches the whole day from one station to all the others, on several threads. |
| `timetable.poster(origin, division)` | The same, with your choice of windows: `:evenly(n)`, or `:at([time, …])` to cut the day at those times. The default is four windows that take about as long as each other. It never changes the answer. |
| `poster.journeys_to(destination)` | Lists the journeys with their trains, by departure and then by arrival. |
| `poster.summaries_to(destination)` | Lists just their departures, arrivals and numbers of changes, which is quicker. |

A `TimetableError` about a train holds a `BadCall`, with the train's name, the station, and a
`train_index`. As in a leg, that's the train's position in your list, counted from 0.

A train is refused with `:takes_no_time` if it departs from a call and arrives, at that very same
time, at a call three or more places further down its list, and both of those stations have a transfer
time of 0. They may be the same station, and a call with no times still counts as a place. Such times
could make a poster send a passenger back to a call that the train has already made. The refusal names
the station of the first such departure, as in "train ring (index 0) takes no time over three stops
after A". There are two ways out: correct the train's times, or give either station a transfer time
of a second.

A name that isn't a station's fails with `NoSuchStation`. Times are from 0 to 1,000,000,000, and one
outside that range panics, so check outside data with `Time.of(n)` and `Seconds.of(n)`. Asking for
fewer than one window panics too. Threads can share a Timetable. When the trains change, build a new
one, as demo/main.stet does for a day of engineering work. NOTES.md has the finer rules.

    stet build demo/main.stet -o tmp/demo && tmp/demo

## How it works
1. network.stet lays out each station's day in slots (layout.stet, slots.stet), so that a search
   compares small numbers and not times. They take 16 bits where the timetable allows, and otherwise
   32 (width.stet). outrun.stet and connections.stet find the few trains that are worth changing to
   from each arrival.
2. windows.stet divides the origin's departure times into windows, which threads search separately
   (day.stet).
3. search.stet takes a window's departures from latest to earliest, each in rounds that add one
   train. It keeps the arrivals that it has found (known.stet), and follows up only those that
   improve on them. A round boards and rides its trains in batches (boarding.stet, riding.stet).
4. stitch.stet joins the windows, and removes the journeys that a later window beats.
5. tracing.stet follows a journey back through the rounds, when its trains are asked for.

## Speed
The benchmarks make up a railway of 8,281 stations, 55,187 trains and 712,426 calls. A reprint
prepares it once and makes 100 posters in turn, reading the summaries for every destination and the
trains for one in ten. On four cores:

| Job | Time |
|-|-|
| Building the timetable | 40 ms |
| One station's poster, with about 300,000 journeys | 5 to 7 ms |
| Listing all of their summaries | 1.5 ms |
| Listing all of them with their trains | 20 to 50 ms |
| A reprint | 0.9 to 1.2 s |
| The posters of all 8,281 stations, with 2.5 billion journeys | 26 to 29 s |

    stet build bench/reprint.stet -o tmp/reprint && tmp/reprint
    stet build bench/main.stet -o tmp/bench && tmp/bench

A reprint peaks at about 115 MB, of which 67 MB is the caller's own list of trains. The default
division suits four cores, so with more, try `:evenly(n)`. Each window starts knowing nothing, so far
more windows than cores is slower. For many posters, give each thread whole stations and pass
`:evenly(1)`, as bench/main.stet does.

## What's proved, and what's tested
These are proved of the public calls, for every timetable, origin and division, at both 16 and 32
bits. The claims are in journeys.stet. They speak of the stations and trains that you passed in, in
the words of rules.stet and timetable.stet, so those three files are all that a reviewer has to read.
- **No worthwhile journey is missing.** For any legs by which a passenger can get to another station,
  `journeys_to` lists a journey that leaves no earlier, arrives no later and needs no more changes.
  So the trains that the search leaves out are never needed.
- **No listed journey is beaten by another, or listed twice.** They're in order of departure and then
  of arrival, and the origin's own list is empty.
- **Every listed journey can be made.** Its legs join up from the origin to the destination, each
  one's train runs at the times shown, and every change allows the station's transfer time. The
  journey's own times and number of changes are those of its legs. It never takes the same train
  twice, so nobody is sent back to a call that a train has already made.
- `summaries_to` gives the same times and changes as `journeys_to`.
- **The times and changes are the same however the day is divided.** The trains are only tested.
- **A timetable is refused exactly when it has one of four faults:** two stations share a name, or a
  train goes back in time, calls at an unknown station, or takes no time over three stops as
  described above. A repeated station is reported before any train, and otherwise the first bad train
  is, for the first of those faults that it has. The reason is true of the repeated station, or of
  the train at the position that it gives. For a train that goes back in time or takes none, it
  names the station of the first call where it does.
- An origin or a destination is refused exactly when it isn't a station.
- No index is out of range, no sum overflows and every loop ends. Each number that's narrowed fits,
  and every real slot is below `no_slot`.

The steps on the way have claims of their own, such as the transfer time on `slots.number_slots` and
the three on `stitch.stitch`. The lemmas are in proofs/, where pruning.stet says why trains can be
left out, joining.stet why a window need only be compared with the next, and detours.stet why two
stops in no time can be allowed.

The proofs take on trust the claims of Stet's own libraries, and that work on threads has a plain
loop's result. They say nothing of time or memory. `stet add` still counts four loops that may not
terminate, since that count doesn't use the claims which show that they do.

These limits are checked at run time, and going past one panics:
- A timetable has at most 2,147,483,647 stations, and as many trains and as many calls.
- A poster has at most about four billion rounds, a round boards at most as many trains, and the
  number of legs to one destination fits in an Int.

These are only tested:
- **Which trains are listed when journeys tie,** and that they're identical however the day is
  divided. At both widths they equal those from the untuned search in bench/reference.stet, on random
  railways with ties, loops, overtaking, busy stations, closed calls and dozens of changes.
- **Real threads.** On the national railway, a hub's times and changes equal a plain search's, five
  divisions of the day give identical journeys, and three stations' trains equal the untuned search's.
- That `Call(station, arrives, departs)` holds what it's given. The claims start from its result.
- Where a division puts its cuts, and the details of an error: which of several repeated or unknown
  stations is named, the name in a `NoSuchStation`, and the wording.

The tests also check the proved rules without using the claims' words. On small random railways the
lists equal those from trying every journey, the refusals equal a plain model's, and each listed
journey is followed call by call through the original timetable. test/extremes.stet tries the sizes
where one width gives way to the other, and a train of a million calls.
slow/install.sh, which the gate doesn't run, adds the package to a new program and runs the example
above.
