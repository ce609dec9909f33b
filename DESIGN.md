# How the package works
This page is for someone who changes the package. README.md says how to use it, and what's proved.

## The search
1. network.stet lays out each station's day in slots (layout.stet, slots.stet), so that a search
   compares small numbers and not times. They take 16 bits where the timetable allows, and otherwise
   32 (width.stet). outrun.stet and connections.stet find the few trains that are worth changing to
   from each arrival.
2. windows.stet divides the origin's departure times into windows, which threads search separately
   (day.stet).
3. search.stet takes a window's departures from latest to earliest, each in rounds that add one
   train. It keeps the arrivals that it has found (known.stet), and follows up only those that
   improve on them. A round boards and rides its trains in batches (boarding.stet, riding.stet).
4. stitch.stet joins the windows, and removes the journeys that a later window beats.
5. tracing.stet follows a journey back through the rounds, when its trains are asked for.

## Walks
The search knows nothing of walks. footpaths.stet finds the quickest way on foot between stations,
and walking.stet then gives each train a call wherever its passengers can walk to or from. So each
call in a group of stations adds up to two at every other station in it.

One train of a journey takes four forms on its way to the caller, which legs.stet goes through.

| Type | What it is |
|-|-|
| `TracedTrip` | What the search found, in slots |
| `Trip` | The same in stations and times, including any walking to the train and from it |
| `Ride` | Just the part that's spent aboard, between two of the train's own calls |
| `Leg` | A ride or a single walk, with the caller's names |

If the rides leave any walking, sparing.stet works back through the journey's trains to find the
calls that need the least, and then moves any change that's past a junction back to it. It also runs
if a walk ties with part of a ride, since the calls may then not be those that the search chose. It
looks only at the calls that a long train makes while the journey is under way.

## Where the lemmas are
They're in proofs/, mostly in a file named after the module that they're about. Of the others,
pruning.stet says why trains can be left out, joining.stet why a window need only be compared with
the next, detours.stet why two stops in no time can be allowed, and junctions.stet why the search
never doubles back.

## Where the tests are
| Place | What's there |
|-|-|
| test/*.tests | A file for each rule, which uses only the public calls |
| Beside a module | The tests that have to see inside it |
| test/models/ | Slow, plain versions to compare with. Keep them apart from the code that they check, however alike it looks |
| test/support/ | Sample railways, and the helpers that tests or scripts share |
| test/*.stet and test/readme.sh | Scripts for real threads, extreme sizes, timings and README.md's example, which `stet test --scripts` runs |
| slow/install.sh | A script that runs the example in a new program that adds the package. Run it by hand |
