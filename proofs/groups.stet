// Why a counting sort gives each item a place of its own.
part of groups

spec fn count_below(numbers: [u32], group: Int) -> Int { numbers.count(number => number < group) }

spec fn place_of(numbers: [u32], at: Int) -> Int {
  require 0 <= at < numbers.size
  claim count_below(numbers, numbers[at]) <= result < count_below(numbers, numbers[at] + 1) by {
    one_more_group(numbers, numbers[at])
  }

  count_below(numbers, numbers[at]) + numbers[..at].count(number => number == numbers[at])
}

proof fn one_more_group(numbers: [u32], group: Int) {
  claim count_below(numbers, group + 1)
    == count_below(numbers, group) + members(numbers, group).size
}

proof fn fewer_below(numbers: [u32], a: Int, b: Int) {
  claim if a <= b { count_below(numbers, a) <= count_below(numbers, b) }
}

proof fn groups_are_in_order(numbers: [u32], count: Int) {
  require count >= 0, every group in numbers { group < count }
  claim count_below(numbers, 0) == 0 and count_below(numbers, count) == numbers.size
  claim every group in 0..count + 1 {
    count_below(numbers, group + 1) == count_below(numbers, group) + members(numbers, group).size
  }

  claim every b in 0..count + 1 {
    every a in 0..b { count_below(numbers, a) <= count_below(numbers, b) }
  }
}

proof fn places_differ(numbers: [u32], at: Int) {
  require 0 <= at < numbers.size
  claim every later in at + 1..numbers.size {
    place_of(numbers, later) != place_of(numbers, at)
  } by {
    fewer_below(numbers, numbers[at] + 1, numbers[later])
    fewer_below(numbers, numbers[later] + 1, numbers[at])
  }
}

proof fn members_are_in_place(numbers: [u32], count: Int) {
  claim every group in 0..count {
    every k, at in members(numbers, group) {
      place_of(numbers, at) == count_below(numbers, group) + k
    }
  } by {
    member_rank(numbers, group, k)
  }
}

proof fn member_rank(numbers: [u32], group: Int, k: Int) {
  require 0 <= k < members(numbers, group).size
  claim numbers[..members(numbers, group)[k]].count(number => number == group) == k

  if k < members(numbers[..numbers.size - 1], group).size {
    member_rank(numbers[..numbers.size - 1], group, k)
  }
}

proof fn place_is_taken(numbers: [u32], count: Int, place: Int) {
  require count >= 0, 0 <= place < numbers.size, place < count_below(numbers, count)
  decreases count
  claim any at in 0..numbers.size { place_of(numbers, at) == place }

  group = count - 1
  if place < count_below(numbers, group) {
    place_is_taken(numbers, group, place)
  } else {
    member_rank(numbers, group, place - count_below(numbers, group))
  }
}

pub proof fn bounds_cover(bounds: [Int], size: Int, at: Int) {
  require are_bounds(bounds, size), 0 <= at < size
  claim any group in 0..bounds.size - 1 { bounds[group] <= at < bounds[group + 1] }
}
