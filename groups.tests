type Group = u32 where it < 4

test "each group has its own items, in their order" (pairs: List<(Group, u8)>) {
  groups = Groups<u8>.of(4, pairs.map(pair => u32(pair.0)), at => pairs[at].1)
  for group in 0..4 {
    expect groups.get(group) == pairs.filter(pair => pair.0 == group).map(pair => pair.1)
  }
}
