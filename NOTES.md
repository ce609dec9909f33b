# Notes

## Open questions
None.

## What must always hold
1. A list has exactly the worthwhile journeys, each once. A journey is dropped when, and only when,
   a listed one leaves no earlier, arrives no later and needs no more changes, or walking all the
   way takes no longer.
2. Every listed journey can be made: its trains run at the times shown, each walk is one that the
   caller gave, in its direction and taking its full time, every change allows the station's
   transfer time, and no train is boarded at a call that comes before one where the passenger has
   already left it.
3. A listed journey gets on and off its trains where that needs the least walking for its departure
   and arrival. It never passes a station on two trains in a row, if the passenger could have
   changed between them there. Neither choice alters a journey's times, changes or trains, and the
   second never adds to its walking.
4. The lists, down to their trains and walks, are identical however the day is divided, and on any
   number of threads.
5. A timetable is refused exactly when it has one of the faults that README.md lists, and is then
   never turned into a poster. A refusal that names a train or a walk gives its position in the
   caller's list, and is true of the one at that position.
6. A caller who has no walks never has to mention them, except to list every reason for a refusal.
   So `Leg`, `Journey` and `Summary` have no field for walks, as a pattern has to name every field.

## Other rules
- The day is the timetable as given, and all of its departures compete. Nothing repeats on the next
  day, so a caller who wants journeys that wait overnight adds the next morning's trains. A sleeper
  from 23:00 to 33:00 is then dropped for an express from 29:00 to 32:30, and a caller who leaves the
  morning's departures off the poster shows neither.
- Of two journeys with the same times and changes, the order of the caller's lists may decide which
  is kept. Of several places to get on and off that meet rule 3, any may be shown.
- A journey's time on foot is all of its walks added up. Waiting, riding and transfer times don't
  count.
- Two trains are in a row even with a walk between them. A journey may still pass a station twice on
  trains that aren't in a row, or on one train that loops.
- A change that takes exactly the transfer time is allowed. No transfer time is needed to stay
  aboard, to board a first train at the origin, to leave the last train, or to walk from or through
  a station.
- A journey that begins on foot departs when the walking starts, and a division goes by that time.
- There's no limit on the number of changes, or on how long a passenger waits for one.
- Trains may overtake each other, call at a station twice, and share a name. One with fewer than two
  calls is accepted, and carries nobody.
