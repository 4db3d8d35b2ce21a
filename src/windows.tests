test "a huge cluster leaves the smaller ones their full windows" {
  clusters = [1, 5, 18, 100_000].map(size => List<Size>.filled(size, 0))
  expect window_widths(clusters, 2_000_000) == [4, 5, 18, 4]
}
