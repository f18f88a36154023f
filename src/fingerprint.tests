test "no two lists of up to four points share a fingerprint, near the origin or far from it" {
  values: [i32] = each([i32(-1), 0, 1, 2], [i32.min_value(), -1, 0, i32.max_value()])
  var seen = Set<u64>()
  for size in 0..=4 {
    for choice in 0..16.pow(size) {
      corners = List.filled_by(size, i => {
        Point(values[choice / 16.pow(i) % 4], values[choice / 16.pow(i) / 4 % 4])
      })

      expect not seen.has(of(corners))
      seen.add(of(corners))
    }
  }
}
