// Times a reprint after engineering work: one timetable, and then 100 posters, one after another.
// Given a number, it adds 1,000 walks in small groups, and a group of that many stations. Given
// three, as in `2 2 500`, it adds that many groups, which are blocks of that height and width.
import journeys { Poster, Timetable, Walk }
import ./country { Country, block_walks, station_name, walks_for }

const side = 91

// What was read from the posters. Two builds that list the same journeys have the same checksum.
type Tally { summaries: Int = 0, legs: Int = 0, checksum: Int = 0 }

// A tenth are intercity hubs, a fifth are regional stations, and the rest are anywhere.
fn origin(n: Int) -> Text {
  spacing = if n % 10 == 0 { 9 } else if n % 10 < 3 { 3 } else { 1 }
  station_name((n * 37 + 5) % side / spacing * spacing, (n * 59 + n / 7) % side / spacing * spacing)
}

fn Tally.read_summaries(edit self, poster: Poster, destination: Str) {
  summaries = poster.summaries_to(destination)
  @summaries += summaries.size
  @checksum = @checksum *% 31 +% summaries.sum(one => one.departs + one.arrives + one.changes)
}

fn Tally.read_journeys(edit self, poster: Poster, destination: Str) {
  for journey in poster.journeys_to(destination) {
    @legs += journey.legs.size
    @checksum = @checksum *% 31 +% journey.legs.sum(leg => {
      leg.train_index + leg.departs + leg.arrives + leg.train.size + leg.from.size + leg.to.size
    })
  }
}

fn main() {
  railway = Country(side, 1)
  numbers = Env.args().map(word => word.to_int() else panic("{word} isn't a number"))
  walks: List<Walk> = match numbers {
    [] => []
    [size] => walks_for(side, size, 1)
    [height, width, count] => block_walks(side, height, width, count, 1)
    else => panic("give no numbers, one or three")
  }

  start = Clock.monotonic()
  timetable = Timetable(railway.stations, railway.trains, walks)
  preparing = Clock.monotonic() - start

  var tally = Tally {}, searching = 0s, summarizing = 0s, tracing = 0s
  for n in 0..100 {
    began = Clock.monotonic()
    poster = timetable.poster(origin(n))
    searched = Clock.monotonic()
    for station in railway.stations { tally.read_summaries(poster, station.name) }
    summarized = Clock.monotonic()
    for at in n % 10..railway.stations.size by 10 {
      tally.read_journeys(poster, railway.stations[at].name)
    }

    searching += searched - began
    summarizing += summarized - searched
    tracing += Clock.monotonic() - summarized
  }

  Console.print("{tally.summaries} journeys, {tally.legs} legs, checksum {tally.checksum}")
  Log.line("preparing {preparing.ms()} ms, searching {searching.ms()} ms")
  Log.line("reading summaries {summarizing.ms()} ms, and trains {tracing.ms()} ms")
  Log.line("in all {(Clock.monotonic() - start).ms()} ms")
}
