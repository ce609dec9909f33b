// Joins the windows' journeys into one list for each destination.
import parallel
import ./groups { Groups }
import ./search { Label }

// Takes what each window found, latest window first. Returns each station's journeys that no later
// window beats, by departure and then by arrival.
pub fn stitch(windows: [Groups<Label>], station_count: Size) -> List<List<Label>> {
  parallel.filled_by(station_count, station => {
    var labels = List<Label>()
    for window in windows { labels.extend(window.get(station)) }
    var kept = unbeaten(labels)
    kept.reverse()
    kept
  })
}

// Drops each journey that another beats. They have to be latest first, and then by fewest changes,
// so that a journey can only be beaten by one that's before it.
fn unbeaten(labels: [Label]) -> List<Label> {
  // A journey is only dropped for one that's kept, and nothing is made up.
  claim if is_in_search_order(labels) {
    every label in labels {
      any other in result { is_as_good(other, label) }
    }
  }

  claim every label in result { labels.has(label) }

  // No journey that's kept is as good as another, so none is there twice either.
  claim if is_in_search_order(labels) {
    every i in 0..result.size {
      every j in 0..i {
        not is_as_good(result[i], result[j]) and not is_as_good(result[j], result[i])
      }
    }
  }

  // The front has the best trade-offs so far between arrival and changes, which are only a few.
  var kept = List<Label>(), front = List<Label>()
  for at, label in labels {
    invariant every one in kept { labels[..at].has(one) }

    // So it's enough to compare a journey with the front.
    invariant every one in front { kept.has(one) }
    invariant every one in kept {
      any best in front { ends_as_well(best, one) }
    }

    if front.any(later => ends_as_well(later, label)) { continue }
    front.retain(later => not ends_as_well(label, later))
    front.push(label)
    kept.push(label)
  }

  kept
}

fn ends_as_well(a: Label, b: Label) -> Bool { a.arrives <= b.arrives and a.changes <= b.changes }

// The rule in SPEC.md: a leaves no earlier than b, arrives no later and needs no more changes.
spec fn is_as_good(a: Label, b: Label) -> Bool {
  a.departs >= b.departs and a.arrives <= b.arrives and a.changes <= b.changes
}

spec fn is_in_search_order(labels: [Label]) -> Bool {
  every i in 0..labels.size {
    every j in 0..i { comes_before(labels[j], labels[i]) }
  }
}

spec fn comes_before(a: Label, b: Label) -> Bool {
  a.departs > b.departs or (a.departs == b.departs and a.changes < b.changes)
}
