// Many short lists, numbered from 0, that share one block of memory.
part proofs/groups

// Group n is items[starts[n]..starts[n + 1]].
pub data Groups<T: Plain> { starts: List<Int>, items: List<T> }

// Puts item(n) in the group whose number is numbers[n]. A group keeps its items' order.
pub fn Groups.of(count: Size, numbers: [u32], item: fn(Int) -> T) -> Groups<T> {
  proved require every group in numbers { group < count }
  claim result.starts.size == count + 1 and are_bounds(result.starts, result.items.size)
  claim result.items.size == numbers.size
  claim every one in result.items {
    any at in 0..numbers.size { identical(one, item(at)) }
  }

  claim every group in 0..count {
    result.starts[group + 1] - result.starts[group] == members(numbers, group).size
  }

  claim every group in 0..count {
    every k, at in members(numbers, group) {
      identical(result.items[result.starts[group] + k], item(at))
    }
  }

  var starts = List.filled(count + 1, 0)
  for at, group in numbers {
    invariant every other, size in starts { size == members(numbers[..at], other).size }

    starts[group] += 1
  }

  for group in 0..count {
    invariant every other, end in starts {
      end
        == if other <= group {
          count_below(numbers, other + 1)
        } else {
          members(numbers, other).size
        }
    }

    proof one_more_group(numbers, group + 1)
    starts[group + 1] += starts[group]
  }

  proof groups_are_in_order(numbers, count)

  // Each number is now where its group ends. Filling from the back moves it to the group's start.
  var items = if numbers.is_empty() { [] } else { List.filled(numbers.size, item(0)) }
  for at, group in reverse numbers {
    invariant items.size == numbers.size
    invariant every other, start in starts {
      start == count_below(numbers, other) + members(numbers[..at], other).size
    }

    invariant every i in at..numbers.size { identical(items[place_of(numbers, i)], item(i)) }

    proof places_differ(numbers, at)
    starts[group] -= 1
    items[starts[group]] = item(at)
  }

  proof members_are_in_place(numbers, count)
  prove every place, one in items {
    any at in 0..numbers.size { identical(one, item(at)) }
  } by {
    place_is_taken(numbers, count, place)
  }

  Groups { starts, items }
}

pub fn Groups.count(self) -> Size {
  require @starts.size > 0

  @starts.size - 1
}

pub inline fn Groups.get(self, group: Int) -> [T] {
  require 0 <= group < @starts.size - 1, 0 <= @starts[group] <= @starts[group + 1] <= @items.size

  @items[@starts[group]..@starts[group + 1]]
}

// Returns where groups of these sizes begin, and then where the last one ends.
pub fn starts_of(sizes: [Int]) -> List<Int> {
  proved require every size in sizes { size >= 0 }, sizes.sum() <= Int.max_value()
  claim result.size == sizes.size + 1 and are_bounds(result, sizes.sum())
  claim every group, size in sizes { result[group + 1] == result[group] + size }

  var starts = List.filled(sizes.size + 1, 0)
  for group, size in sizes { starts[group + 1] = starts[group] + size }

  starts
}

// These numbers divide 0..size into ranges, which may be empty.
pub spec fn are_bounds(bounds: [Int], size: Int) -> Bool {
  bounds.size > 0
    and bounds[0] == 0
    and bounds[bounds.size - 1] == size
    and (every bound in bounds { 0 <= bound <= size })
    and every j in 0..bounds.size {
      every i in 0..j { bounds[i] <= bounds[j] }
    }
}

// The positions of a group's number, in order.
pub spec fn members(numbers: [u32], group: Int) -> [Int] {
  claim result.size == numbers.count(number => number == group)
  claim every at in result { 0 <= at < numbers.size and numbers[at] == group }
  claim every j in 0..result.size {
    every i in 0..j { result[i] < result[j] }
  }

  claim every at, number in numbers { number != group or result.has(at) }

  last = numbers.last() else return []
  before = members(numbers[..numbers.size - 1], group)
  if last == group { before + [numbers.size - 1] } else { before }
}
