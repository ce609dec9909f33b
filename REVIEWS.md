# Reviews

## 2027-01-08, of 4535b7a
**No bug was found.**

### What was tried
- About 25,000 random railways went through a caller that isn't committed, and their 970,000
  journeys were compared with an independent plain search. They had ties, repeated trains, loops,
  closed calls, one-way walks, times near 0 and 1,000,000,000, over twenty changes, and both widths.
  Every list and time on foot agreed, every leg could be made, and no journey walked longer than its
  trains require. Five divisions of each day gave identical legs.
- The same journeys had the times, changes and trains that they had before walks were spared
  (011c9ae). Each was identical, unless it now walks strictly less.
- The ticket's seven cases, odd names (empty, long, not ASCII, "walk"), bad walks, 100,000 identical
  trains and `:evenly` of the largest Int all gave the right answers. slow/install.sh passes.
- The national reprint took 1.8 s with no walks (1.7 s before, with the same checksum), and 5.2 s
  with walks (3.6 s before).

### For the owner to decide
The rules allow each of these, but a passenger or a caller could be hurt. The worst is first.

1. **Sparing a walk can send a passenger past a junction and back through it, for no gain.** Every
   transfer time is 3 minutes, and there's a walk of 5 minutes from Seaton to Pier.

   | Train | Calls |
   |-|-|
   | up | Ashby 08:00, Junction 08:30, Far 08:50 |
   | down | Far 08:53, Junction 09:13, Seaton 10:00, Pier 10:15 |
   | boat | Pier 10:30, Quay 11:00 |

   Ashby to Quay used to change at Junction, with 43 minutes in hand, and walk from Seaton to Pier.
   It now rightly stays aboard to Pier, but it also rides on to Far, changes there in 3 minutes, and
   comes back through Junction. Changing at Junction needs no walk either, and is what's shown if no
   walk is given. On the national railway with walks, the posters of 20/70, 44/46 and 72/9 now have
   95, 30 and 30 such journeys among about 320,000 each, and had none before. The ticket lets any way
   with equally little walking be shown, but journeys.tests has "nobody is sent past a junction to
   come back through it". Should that hold with walks too?
2. **A tie may be listed with a walk, though other trains need none.** Two trains leave Ashby at
   08:00, one for North (08:30) and one for South (08:46), which is 15 minutes' walk from North. For
   the 08:58 from South, the poster shows the train to North and the walk, in either order of the
   caller's list. The ticket asks for this limit, and README.md gives it.
3. **A train just after midnight is silently left out, if the walk to it would start before time 0.**
   With a walk of 3 minutes from A to B, a transfer time of 3 and a train from B at 00:05, A's poster
   has no journey by it. NOTES.md gives the rule. A caller can give that train as 24:05.
4. **Trains that run all day as one list of calls are slow to read, with walks.** Twelve trains that
   each circle 30 stations 19 times were joined to the national railway by a walk. Reading all of one
   ring station's journeys took 4.2 s (1.7 s before), where one beside the hub takes 0.6 s. With two
   shuttles of 1,140 calls, it took 7.6 s (2.7 s before). Summaries aren't affected.
5. **A chain of short walks is one large group,** as README.md warns. With 300 stations in a chain,
   each 10 minutes from the next, a national poster took 0.8 to 2.3 s and the program 900 MB. So a
   reprint would take minutes, in a city where every stop is a walk from the next.

## 2027-01-08, of 499a435
**No bug was found.** This second review looked at larger railways, other builds and real callers.

### What was tried
- 300 random railways of 40 to 900 stations had trains as often as every minute, short workings,
  repeated trains, closed calls and walks. Their 9 million journeys equaled an independent plain
  search's, and every leg could be made. Seven divisions gave identical legs. So did adding 66,000
  idle stations, which needs 32 bits, and a walk between two of them.
- A program outside the project added the package and was released. On three railways, its legs
  equaled those of the plain, `--dev`, `--min` and `--no-avx512` builds, and of 1 to 64 threads.
- Tasks and cores shared one Timetable, and got a plain loop's answers. 224 jobs were stopped partway
  by a limit on processor time, and no later answer changed. A railway read from JSON gave the same
  legs, and a time outside its range was refused there.
- Shapes other than the benchmark's grid were timed: an irregular national railway, a metro, a week,
  a year, and 100,000 stops with 11 million calls. None took over 6 s to build or 2 s for a poster.

### For the owner to decide
The rules allow each of these, and the five above still stand. The worst is first. Transfer times
are 3 minutes.

6. **Any amount of walking can push a through train off the poster.** "through" runs from Ashby at
   08:00 to Seaton at 09:30, and "fast" from Market at 08:23 to Pier at 09:09. There are walks of 20
   minutes from Ashby to Market, and from Pier to Seaton. Ashby to Seaton lists only 08:00 to 09:29,
   with 40 minutes on foot to gain one. Unlike 2, this isn't a tie. Walks also join up with no limit:
   two of 20 minutes replaced a connecting train that arrived at the same time, since they save a
   change. Someone who can't walk that far needs a poster made with no walks.
7. **A station with trains all day can have an empty list.** With a train from A to B every hour
   that takes 10 minutes, and a walk of 10 minutes, `journeys_to` and `summaries_to` give nothing, as
   for a station that can't be reached. Only `time_on_foot` tells the two apart, and README.md's
   example doesn't call it, so a program copied from there prints nothing for B.
8. **Even with no walks, a change may be far tighter than it need be.** "up" calls at A 08:00,
   J 08:30, K 08:40 and L 08:50, and "on" at J 08:45, K 08:49, L 08:53 and Z 09:30. A to Z changes at
   L with 3 minutes, where J has 15. Boarding as late as possible is what stops doubling back, but
   neither README.md nor NOTES.md says that a change is placed there.
9. **Many groups are slow, even if none is over twenty stations,** which is the only limit that
   README.md gives. A national reprint took 1.5 s with no walks, 11 s with 40 groups of twenty, and
   83 s and 1.1 GB with 396. With nearly every station in a group of four, as when platforms are
   given as stations, it took 29 s.
10. **The last trains of the day lose their connections or their place, with no warning.** A train
    reaches B at 23:55. If the one from B is given as 00:10 and not 24:10, no journey uses both. And
    once the next morning's trains are added, a sleeper from 23:00 to 33:00 is dropped for an express
    from 29:00 to 32:30. NOTES.md gives both rules.
