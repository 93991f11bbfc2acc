fn worst_case(sizes: [Size], crashes: Crashes, servers: Size = 0) -> i128 {
  Budget { bytes: 0, crashes, servers }.worst_case(sizes)
}

expect worst_case([10, 30, 20], 2) == 50
expect worst_case([7, 7, 7], 2) == 14
expect worst_case([10, 30], 5) == 40
expect worst_case([], 1) == 0

expect Budget { bytes: 61, crashes: 2 }.limits([10, 30, 20]) == [25, 35, 25]
expect Budget { bytes: 50, crashes: 2 }.limits([10, 30, 20]) == [20, 30, 20]
expect Budget { bytes: 50, crashes: 9 }.limits([10, 30]) == [15, 35]
expect Budget { bytes: Int.max_value(), crashes: 1 }.limits([0]) == [Int.max_value()]
expect Budget { bytes: 0, crashes: 1 }.limits([]) == []

expect worst_case([20, 30, 10], 3, servers: 1) == 70
expect worst_case([10, 30, 20], 5, servers: 2) == 150
expect worst_case([1 << 56], Int.max_value(), servers: 1) == i128(Int.max_value()) * (1 << 56)
expect Budget { bytes: 400, crashes: 3, servers: 1 }.limits([1, 257, 1]) == [48, 304, 48]
expect Budget { bytes: 50, crashes: 9, servers: 1 }.limits([2, 7]) == [5, 10]

type Few = Int where 0 <= it <= 5

test "a server counts as if its unborn workers were listed" (
  servers: List<Few>,
  workers: List<Few>,
  copies: Few,
  spare: u8,
) {
  sizes = (servers + workers).map(size => Size(size))
  listed = sizes + servers.flat_map(size => List.filled(copies, Size(size)))
  crashes = copies + 1
  needed = listed.sorted().last_items(crashes).sum(size => Int(size))
  budget = Budget { bytes: needed + spare, crashes, servers: servers.size }
  expect budget.worst_case(sizes) == needed
  expect budget.limits(sizes) == Budget { ..budget, servers: 0 }.limits(listed)[..sizes.size]
}
