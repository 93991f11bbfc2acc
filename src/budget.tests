expect worst_case([10, 30, 20], 2) == 50
expect worst_case([7, 7, 7], 2) == 14
expect worst_case([10, 30], 5) == 40
expect worst_case([], 1) == 0

expect Budget { bytes: 61, crashes: 2 }.limits([10, 30, 20]) == [25, 35, 25]
expect Budget { bytes: 50, crashes: 2 }.limits([10, 30, 20]) == [20, 30, 20]
expect Budget { bytes: 50, crashes: 9 }.limits([10, 30]) == [15, 35]
expect Budget { bytes: Int.max_value(), crashes: 1 }.limits([0]) == [Int.max_value()]
expect Budget { bytes: 0, crashes: 1 }.limits([]) == []
