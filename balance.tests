// Rounding each part's keys up used to start the last parts past the end. Placing this many copies
// would take minutes, so the shards are made up.
test "every copy is counted when there are few keys for each part of the count" {
  (key_count, copies) = (305, 4096)
  shards = List.filled_by(key_count * copies, at => u32(at % copies))
  loads = Placements { copies, shards, weights: List.filled(copies, 1) }.balance().loads
  expect loads[0].first_copies == key_count
  expect loads.all(load => load.all_copies == key_count)
}
