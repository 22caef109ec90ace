fn share(distance: Distance, tolerance: Tolerance) -> Share { Share { distance, tolerance } }

const largest = Distance.units(Int.max_value())

test "shares are ordered exactly, from 0 to the one above all numbers" {
  // Each row's shares tie, and are below those of the next row.
  rows: List<List<Share>> = [
    [share(0, 0), share(0, 1), share(0, largest)],
    [share(0.001, largest)],
    [share(1, 3), share(0.1, 0.3), share(7, 21)],
    [share(largest - 0.002, largest - 0.001)],  // No float could tell this one from the next two.
    [share(largest - 0.001, largest)],
    [share(0.001, 0.001), share(largest, largest)],
    [share(largest, 0.001)],
    [share(0.001, 0), share(largest, 0)],
  ]

  for first, row in rows {
    for second, other_row in rows {
      expect row.all(a => other_row.all(b => a.is_below(b) == (first < second)))
    }
  }
}

test "a share prints as a whole percentage, rounded up, without commas" {
  expect "{share(0, 0)} {share(0, 5)} {share(0.001, largest)}" == "0% 0% 1%"
  expect "{share(0.07, 1)} {share(0.071, 1)}" == "7% 8%"
  expect "{share(5.52, 5.52)} {share(5.52, 5.519)}" == "100% 101%"
  expect "{share(largest, 0.001)}" == "922337203685477580700%"
  expect "{share(0.001, 0)}" == "over"
}
