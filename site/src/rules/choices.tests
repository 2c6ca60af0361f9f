test "every pair in the grid is tried, with held keys repeating and not" {
  filter = Filter {
    hold_ms: each(0, 30, 50, 70, 100, 150, 200, 300),
    delay_ms: each(0, 50, 100, 150, 200, 300, 500),
    stops_repeats: each(false, true),
  }

  expect all_filters.count(it => it == filter) == 1
}
