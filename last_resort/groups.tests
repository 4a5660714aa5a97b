type Few = u8 where it < 4

// Long runs between short ones crowd the short ones under a few hints.
table RunLength | slots: Size {
  one           | 1
  two           | 2
  long          | 90
}

test "a group's slots are counted rightly before every slot, however its runs lie" (
  runs: [(Few, RunLength)],
  repeats: Few,
) {
  var owners = List<Shard>()
  for (shard, length) in runs {
    for _ in 0..=3 * repeats { owners.extend([u32(shard), 4]) }

    owners.grow_by(length.slots, shard)
  }

  layout = Layout.restore_with_racks(5, owners, [7, 7, none, 0, 0])
  index = layout.index_groups()
  for shard in 0..5 {
    if layout.weights[shard] == 0 { continue }
    (own, rack) = (index.group(id_on_its_own(u32(shard))), index.group(layout.rack_ids[shard]))
    var owned = 0, in_rack = 0
    for slot in 0..=owners.size {
      expect own.slots_before(slot) == owned and rack.slots_before(slot) == in_rack
      owner = owners.get(slot) else break
      owned += Int(owner == shard)
      in_rack += Int(layout.racks[owner] == layout.racks[shard])
    }
  }
}
