test "a point is the nearest float to its units" {
  expect in_units(0) == 0.0 and in_units(1) == 0.000001 and in_units(1_100_000) == 1.1
}

test "a whole number of units is exact, however long the list" (count: u32, rest: Extent) {
  units = Int(count) * max_size + rest
  expect in_units(i128(units) * full) == F64(units)
}
