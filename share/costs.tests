expect bill(3.25, 20) == 65.00
expect bill(10_000, 10_000) == 100_000_000

expect split(0, []) == []
expect split(0, [5, 7]) == [0, 0]
expect split(65.00, [100, 50, 30]) == [36.11, 18.06, 10.83]

// A cent that can't be shared evenly falls to the earliest order.
expect split(1.00, [10, 10, 10]) == [0.34, 0.33, 0.33]

test "a whole cent off an exact share isn't fair" {
  expect is_fair_split([1.00, 2.00], 3.00, [1, 2])
  expect not is_fair_split([1.01, 1.99], 3.00, [1, 2])
  expect not is_fair_split([3.00], 3.00, [1, 2])
}
