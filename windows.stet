// Divides a day's departure times into windows, which can be searched separately.
import ./timetable { Time }

pub type WindowCount = Int where it >= 1

// How to divide the day. It changes how long a search takes, and never what it finds.
pub type Division =
  // This many windows with about as many departure times in each, or one for each if there are
  // fewer.
  | evenly(WindowCount)
  // A new window begins at each of these times, which may be in any order.
  | at(List<Time>)

// Given the day's departure times, latest first, returns where each window begins in that list, and
// then where the last one ends. No window is empty.
internal fn bounds(times: [Int], division: Division?) -> List<Int> {
  // So every departure time is in exactly one window.
  claim result.size >= 1 and result[0] == 0 and result[result.size - 1] == times.size
  claim every i in 1..result.size { result[i - 1] < result[i] }

  cuts = match division {
    none => usual_cuts(times.size)
    some(:evenly(wanted)) => even_cuts(times.size, min(wanted, times.size))
    some(:at(starts)) => starts.map(start => times.partition_point(time => time >= start)).sorted()
  }

  var bounds: List<Int> = [0]
  for cut in cuts + [times.size] {
    if cut > bounds[bounds.size - 1] { bounds.push(cut) }
  }

  bounds
}

// Makes four windows that take about as long as each other. The latest is the largest, since
// its departures reach fewer stations before the trains stop.
fn usual_cuts(size: Size) -> List<Int> {
  [7, 10, 13].map(sixteenths => (sixteenths * size + 8) / 16)
}

fn even_cuts(size: Size, count: Size) -> List<Int> {
  List.filled_by(count, window => Int(i128(window) * size / count))
}
