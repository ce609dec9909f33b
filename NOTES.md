# Notes

## Open questions
None.

## What must always hold
1. Counting walks, no worthwhile journey is missing: one is dropped only when a listed one leaves no
   earlier, arrives no later and needs no more changes, or when walking all the way takes no longer.
2. No listed journey is beaten by another or by walking all the way, and none is listed twice.
3. Every listed journey can be made: its trains run at the times shown, each walk is one that the
   caller gave, in its direction and taking its full time, every change allows the station's
   transfer time, and no train is boarded at a call that comes before one where the passenger has
   already left it.
4. The lists, down to their trains and walks, are identical however the day is divided, and on any
   number of threads.
5. A timetable is refused exactly when it has one of the faults that README.md lists, and is then
   never turned into a poster. A refusal that names a train or a walk gives its position in the
   caller's list, and is true of the one at that position.
6. A program that gives no walks needs no editing for them, unless it lists every reason for a
   refusal. So `Leg`, `Journey` and `Summary` gain no field, as a pattern has to name them all.
7. No listed journey spends longer on foot than its trains require: no other places to get on and
   off those trains, in the same order, give its departure and arrival with less walking.
8. Choosing where to get on and off never changes which journeys are listed, or their times, changes
   or trains. Other trains that would need less walking aren't looked for.
9. No listed journey takes a passenger through a station on two trains in a row, if they could have
   changed between those trains there. Avoiding that never changes a journey's time on foot.

## Other rules
- The day is the timetable as given, and all of its departures compete. Nothing repeats on the next
  day, so a caller who wants journeys that wait overnight adds the next morning's trains. A sleeper
  from 23:00 to 33:00 is then dropped for an express from 29:00 to 32:30, and a caller who leaves the
  morning's departures off the poster shows neither.
- Of two journeys that leave together, arrive together and need as many changes, exactly one is kept.
  The order of the caller's lists may decide which, and it may be the one whose trains need more
  walking.
- A journey's time on foot is all of its walks added up. Waiting, riding and transfer times don't
  count. Of several places to get on and off that need equally little, any may be shown that doesn't
  double back.
- Two trains are in a row even with a walk between them. A journey may still pass a station twice on
  trains that aren't in a row, or on one train that loops.
- A change that takes exactly the transfer time is allowed. Staying aboard, leaving the last train
  and boarding the first one at the origin need no transfer time.
- A listed journey has at least one train, and its changes are its trains less one. It may walk
  before its first, between any two and after its last, by several walks with no wait between them.
- After walking, a passenger needs the transfer time of the station where they board, even for their
  first train. Those of the stations that they walk from or through play no part.
- Walking after a train starts as it arrives. A journey that begins on foot departs when the walking
  starts, which is as late as still catches its first train, and a division goes by that time.
- A journey that would depart before time 0, or arrive after 1,000,000,000, doesn't count.
- There's no time on foot from a station to itself, or if it would be over 1,000,000,000 seconds.
- There's no limit on the number of changes, or on how long a passenger waits for one.
- The list from a station to itself is empty, even on a circular line.
- Trains may overtake each other, call at a station twice, and share a name. One with fewer than two
  calls is accepted, and carries nobody.
