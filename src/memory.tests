test "a million holds and 10,000 drivers with the longest names fit in 1,120 MB" {
  longest = "n".repeat(64)
  needed = 1_000_000 * hold_bytes(longest, longest, longest) + 10_000 * driver_bytes
  expect needed <= room_under(each(1_120 * mib, 1_120_000_000))
}

test "10,000 drivers fit in the smallest limit that's supported" {
  expect 10_000 * driver_bytes <= room_under(32 * mib)
}
