# Reviews

## 2027-01-08, of 4535b7a
**No bug was found.**

### What was tried
- About 25,000 random railways went through a caller that isn't committed, and their 970,000
  journeys were compared with an independent plain search. They had ties, repeated trains, loops,
  closed calls, one-way walks, times near 0 and 1,000,000,000, over twenty changes, and both widths.
  Every list and time on foot agreed, every leg could be made, and no journey walked longer than its
  trains require. Five divisions of each day gave identical legs.
- The same journeys had the times, changes and trains that they had before walks were spared
  (011c9ae). Each was identical, unless it now walks strictly less.
- The ticket's seven cases, odd names (empty, long, not ASCII, "walk"), bad walks, 100,000 identical
  trains and `:evenly` of the largest Int all gave the right answers. slow/install.sh passes.
- The national reprint took 1.8 s with no walks (1.7 s before, with the same checksum), and 5.2 s
  with walks (3.6 s before).

### For the owner to decide
The rules allow each of these, but a passenger or a caller could be hurt. The worst is first.

1. **Sparing a walk can send a passenger past a junction and back through it, for no gain.** Every
   transfer time is 3 minutes, and there's a walk of 5 minutes from Seaton to Pier.

   | Train | Calls |
   |-|-|
   | up | Ashby 08:00, Junction 08:30, Far 08:50 |
   | down | Far 08:53, Junction 09:13, Seaton 10:00, Pier 10:15 |
   | boat | Pier 10:30, Quay 11:00 |

   Ashby to Quay used to change at Junction, with 43 minutes in hand, and walk from Seaton to Pier.
   It now rightly stays aboard to Pier, but it also rides on to Far, changes there in 3 minutes, and
   comes back through Junction. Changing at Junction needs no walk either, and is what's shown if no
   walk is given. On the national railway with walks, the posters of 20/70, 44/46 and 72/9 now have
   95, 30 and 30 such journeys among about 320,000 each, and had none before. The ticket lets any way
   with equally little walking be shown, but journeys.tests has "nobody is sent past a junction to
   come back through it". Should that hold with walks too?
2. **A tie may be listed with a walk, though other trains need none.** Two trains leave Ashby at
   08:00, one for North (08:30) and one for South (08:46), which is 15 minutes' walk from North. For
   the 08:58 from South, the poster shows the train to North and the walk, in either order of the
   caller's list. The ticket asks for this limit, and README.md gives it.
3. **A train just after midnight is silently left out, if the walk to it would start before time 0.**
   With a walk of 3 minutes from A to B, a transfer time of 3 and a train from B at 00:05, A's poster
   has no journey by it. NOTES.md gives the rule. A caller can give that train as 24:05.
4. **Trains that run all day as one list of calls are slow to read, with walks.** Twelve trains that
   each circle 30 stations 19 times were joined to the national railway by a walk. Reading all of one
   ring station's journeys took 4.2 s (1.7 s before), where one beside the hub takes 0.6 s. With two
   shuttles of 1,140 calls, it took 7.6 s (2.7 s before). Summaries aren't affected.
5. **A chain of short walks is one large group,** as README.md warns. With 300 stations in a chain,
   each 10 minutes from the next, a national poster took 0.8 to 2.3 s and the program 900 MB. So a
   reprint would take minutes, in a city where every stop is a walk from the next.
