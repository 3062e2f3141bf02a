test "neighboring steps join into stretches" {
  found = stretches([:too_slow, :too_slow, :out_of_kernels, :too_slow], :too_slow)
  expect found.map(it => (it.from_ms, it.to_ms)) == [(0, 500), (750, 1000)]
}
