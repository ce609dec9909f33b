// Joins the windows' journeys into one list for each destination.
import parallel
import ./groups { Groups }
import ./search { Label }

// Takes what each window found, latest window first. Returns each station's journeys that no later
// window beats, by departure and then by arrival.
pub fn stitch(windows: [Groups<Label>], station_count: Size) -> List<List<Label>> {
  parallel.filled_by(station_count, station => {
    var labels = List<Label>()
    for window in windows { labels.extend(window.get(station)) }
    var kept = unbeaten(labels)
    kept.reverse()
    kept
  })
}

// Drops each journey that another beats. They have to be latest first, and then by fewest changes,
// so that a journey can only be beaten by one that's before it.
fn unbeaten(labels: [Label]) -> List<Label> {
  // The front has the best trade-offs so far between arrival and changes, which are only a few.
  var kept = List<Label>(), front = List<Label>()
  for label in labels {
    if front.any(later => ends_as_well(later, label)) { continue }
    front.retain(later => not ends_as_well(label, later))
    front.push(label)
    kept.push(label)
  }

  kept
}

fn ends_as_well(a: Label, b: Label) -> Bool { a.arrives <= b.arrives and a.changes <= b.changes }
