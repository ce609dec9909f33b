// Many short lists, numbered from 0, that share one block of memory.

// Group n is items[starts[n]..starts[n + 1]].
pub type Groups<T: Plain> { starts: List<Int>, items: List<T> }

// Puts each item in the group whose number is paired with it. A group keeps its items' order.
pub fn Groups.of(count: Size, pairs: [(u32, T)]) -> Groups<T> {
  var starts = List.filled(count + 1, 0)
  for (group, _) in pairs { starts[Int(group)] += 1 }
  for group in 0..count { starts[group + 1] += starts[group] }

  // Each number is now where its group ends. Filling from the back moves it to the group's start.
  var items = if pairs.first() is some((_, item)) { List.filled(pairs.size, item) } else { [] }
  for (group, item) in reverse pairs {
    starts[group] -= 1
    items[starts[group]] = item
  }

  Groups { starts, items }
}

pub inline fn Groups.get(self, group: Int) -> [T] { @items[@starts[group]..@starts[group + 1]] }
