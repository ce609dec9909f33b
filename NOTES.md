# Notes

## Open questions
None.

## What must always hold
1. No worthwhile journey is missing: one is dropped only when a listed one leaves no earlier,
   arrives no later and needs no more changes.
2. No listed journey is beaten by another, and none is listed twice.
3. Every listed journey can be made: its trains run at the times shown, every change allows the
   station's transfer time, and no train is boarded at a call that comes before one where the
   passenger has already left it.
4. The lists, down to their trains, are identical however the day is divided, and on any number of
   threads.
5. A timetable is refused exactly when it has one of the faults that README.md lists, and is then
   never turned into a poster. A refusal that names a train gives its position in the caller's list,
   and is true of the train at that position.

## Other rules
- The day is the timetable as given, and all of its departures compete. Nothing repeats on the next
  day, so a caller who wants journeys that wait overnight adds the next morning's trains. A sleeper
  from 23:00 to 33:00 is then dropped for an express from 29:00 to 32:30, and a caller who leaves the
  morning's departures off the poster shows neither.
- Of two journeys that leave together, arrive together and need as many changes, exactly one is kept.
  The order of the caller's lists may decide which.
- Nobody walks between stations. Two that count as one place have to be given as one.
- A change that takes exactly the transfer time is allowed. Staying aboard, boarding the first train
  and leaving the last one need no transfer time.
- There's no limit on the number of changes, or on how long a passenger waits for one.
- The list from a station to itself is empty, even on a circular line.
- Trains may overtake each other, call at a station twice, and share a name. One with fewer than two
  calls is accepted, and carries nobody.
