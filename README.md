# journeys

A Stet package that finds every worthwhile train journey from a station over a whole day, as a
station poster lists them. A journey is dropped only when another leaves no earlier, arrives no later
and needs no more changes. Every change allows the station's transfer time.

Add it to your program with `stet add PATH rail/journeys`, where PATH is this folder.

```stet
import rail/journeys { Call, Station, Timetable, Train }

// A time is the number of seconds since the day's first midnight. It may run past 24:00.
fn at(hour: Int, minute: Int) -> Int { (hour * 60 + minute) * 60 }

fn main() {
  stations = ["Ashby", "Junction", "Capital"].map(name => Station { name, transfer_time: 5 * 60 })

  // A call is a station, an arrival and a departure. With none, nobody can get off, or on.
  stopper = Train {
    name: "stopper",
    calls: [
      Call("Ashby", none, at(7, 0)),
      Call("Junction", at(7, 20), at(7, 21)),
      Call("Capital", at(8, 50), none),
    ],
  }

  express = Train {
    name: "express",
    calls: [Call("Junction", none, at(7, 25)), Call("Capital", at(8, 5), none)],
  }

  timetable = Timetable(stations, [stopper, express])
  poster = timetable.poster("Ashby")
  for journey in poster.journeys_to("Capital") {
    legs = journey.legs.map(leg => "{leg.train} to {leg.to}")
    Console.print("{(journey.arrives - journey.departs) / 60} minutes: {legs.join(", then ")}")
  }
}
```
```text
65 minutes: stopper to Junction, then express to Capital
110 minutes: stopper to Capital
```

| Call | What it does |
|-|-|
| `Timetable(stations, trains)` | Prepares a timetable for searching, on several threads. It fails with a `TimetableError` if two stations share a name, a train calls at an unknown one, or a train's times run backward. |
| `timetable.poster(origin)` | Searches the whole day from one station to all the others, on several threads. |
| `timetable.poster(origin, division)` | The same, with your choice of windows: `:evenly(n)`, or `:at([time, …])` to cut the day at those times. The default is four windows that take about as long as each other. It never changes the answer. |
| `poster.journeys_to(destination)` | Lists the journeys with their trains, by departure and then by arrival. |
| `poster.summaries_to(destination)` | Lists just their departures, arrivals and numbers of changes, which is quicker. |

A name that isn't a station's fails with `NoSuchStation`. Times are from 0 to 1,000,000,000, and one
outside that range panics, so check outside data with `Time.of(n)` and `Seconds.of(n)`. Threads can
share a Timetable. When the trains change, build a new one, as demo/main.stet does for a day of
engineering work. NOTES.md has the finer rules.

    stet build demo/main.stet -o tmp/demo && tmp/demo

## How it works
1. network.stet lays out each station's day in slots (slots.stet), so that a search compares small
   numbers and not times. They take 16 bits where the timetable allows, and otherwise 32
   (width.stet). outrun.stet and connections.stet find the few trains that are worth changing to
   from each arrival.
2. windows.stet divides the origin's departure times into windows, which threads search separately.
3. search.stet takes a window's departures from latest to earliest, each in rounds that add one
   train. It keeps the arrivals that it has found (known.stet), and follows up only those that
   improve on them. A round boards and rides its trains in batches (boarding.stet, riding.stet).
4. stitch.stet joins the windows, and removes the journeys that a later window beats.
5. tracing.stet follows a journey back through the rounds, when its trains are asked for.

## Speed
The benchmarks make up a railway of 8,281 stations, 55,187 trains and 712,426 calls. A reprint
prepares it once and makes 100 posters in turn, reading the summaries for every destination and the
trains for one in ten. On four cores:

| Job | Time |
|-|-|
| Building the timetable | 40 ms |
| One station's poster, with about 300,000 journeys | 5 to 7 ms |
| Listing all of their summaries | 1.5 ms |
| Listing all of them with their trains | 20 to 50 ms |
| A reprint | 0.9 to 1.2 s |
| The posters of all 8,281 stations, with 2.5 billion journeys | 26 to 29 s |

    stet build bench/reprint.stet -o tmp/reprint && tmp/reprint
    stet build bench/main.stet -o tmp/bench && tmp/bench

A reprint peaks at about 115 MB, of which 67 MB is the caller's own list of trains. The default
division suits four cores, so with more, try `:evenly(n)`. Each window starts knowing nothing, so far
more windows than cores is slower. For many posters, give each thread whole stations and pass
`:evenly(1)`, as bench/main.stet does.

## What's proved, and what's tested
These are proved, each of one function. What feeds that function and uses its answer is only tested.
- However the day is divided, each departure time is in exactly one window.
- The check on a train's times passes exactly when none is earlier than one before it.

Everything else is only tested, including transfer times, the search, stitching and tracing:
- An arrival connects with exactly the departures that allow the transfer time, and slots put
  arrivals in order of time. These are the two `tested claim`s in slots.stet.
- On small random railways, stitching keeps exactly the windows' journeys that no other beats.
- On such railways, with ties, loops and overtaking, the lists equal those from trying every
  journey. Each listed journey is followed through the original timetable, and different divisions
  of the day give identical lists, down to the trains.
- At both 16 and 32 bits, the trains equal those from the untuned search in bench/reference.stet,
  also with busy stations, closed calls and dozens of changes. test/extremes.stet tries the sizes
  where one width gives way to the other.
- On the national railway, with real threads, a hub's times and changes equal a plain search's, five
  divisions of the day give identical journeys, and three stations' trains equal the untuned
  search's.

Indexes and sums that aren't proved safe are checked at run time. So is the size of a timetable,
which panics beyond about four billion slots. A call takes at most two.
