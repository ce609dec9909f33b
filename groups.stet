// Many short lists, numbered from 0, that share one block of memory.

// Group n is items[starts[n]..starts[n + 1]].
pub data Groups<T: Plain> { starts: List<Int>, items: List<T> }

// Puts item(n) in the group whose number is numbers[n]. A group keeps its items' order.
pub fn Groups.of(count: Size, numbers: [u32], item: fn(Int) -> T) -> Groups<T> {
  var starts = List.filled(count + 1, 0)
  for group in numbers { starts[group] += 1 }
  for group in 0..count { starts[group + 1] += starts[group] }

  // Each number is now where its group ends. Filling from the back moves it to the group's start.
  var items = if numbers.is_empty() { [] } else { List.filled(numbers.size, item(0)) }
  for at, group in reverse numbers {
    starts[group] -= 1
    items[starts[group]] = item(at)
  }

  Groups { starts, items }
}

pub fn Groups.count(self) -> Size { @starts.size - 1 }

pub inline fn Groups.get(self, group: Int) -> [T] { @items[@starts[group]..@starts[group + 1]] }

// Returns where groups of these sizes begin, and then where the last one ends.
pub fn starts_of(sizes: [Int]) -> List<Int> {
  var starts = List.filled(sizes.size + 1, 0)
  for group, size in sizes { starts[group + 1] = starts[group] + size }
  starts
}
