// Follows one lane of `hop_group` through its hops.

part of estimate

// A group of keys, which set out from some slots after `start` hops.
spec data Trip { keys: [[u64; lanes]; 2], from: [[u32; lanes]; 2], start: Size, slots: SlotCount }

spec data Progress {
  latest: [[F32; lanes]; 2],
  inside: [[F32; lanes]; 2],
  margin: [[F32; lanes]; 2],
}

spec data Lane { latest: F32, inside: F32, margin: F32 }

spec fn Progress.lane(self, row: Int, k: Int) -> Lane {
  require 0 <= row < 2, 0 <= k < lanes

  Lane { latest: @latest[row][k], inside: @inside[row][k], margin: @margin[row][k] }
}

spec fn Trip.is_on_course(self, hops: Int, progress: Progress) -> Bool {
  every row in 0..2 {
    every k in 0..lanes {
      progress.lane(row, k).is_on_course(@keys[row][k], @start, @from[row][k], hops, @slots)
    }
  }
}

// A key that isn't in doubt is bound for the same slot as when it set out, and is there already if
// it has passed the end.
spec fn Lane.is_on_course(
  self,
  key: u64,
  start: Int,
  from: u32,
  hops: Int,
  slots: SlotCount,
) -> Bool {
  opaque

  if from > slots or not (@margin > 0.0) { return true }
  target = destination(key, start, from, slots)
  counted = @inside.to_int() else return false
  1 <= counted <= slots + 1
    and identical(@inside, F32(counted))
    and if @latest <= F32(slots) {
      identical(@latest, @inside)
        and counted <= slots
        and destination(key, hops, counted - 1, slots) == target
    } else {
      F32(slots) < @latest <= 2e6 and counted - 1 == target
    }
}

// The lanes before this one have made the hop, and the rest haven't yet.
spec fn is_hopping(
  keys: [[u64; lanes]; 2],
  leap: Leap,
  end: F32,
  before: Progress,
  after: Progress,
  next_row: Int,
  next_k: Int,
) -> Bool {
  every row in 0..2 {
    every k in 0..lanes {
      (top, partner) = (leap.top_half(keys[row][k]), leap.top_half(keys[1 - row][k]))
      is_done = row < next_row or (row == next_row and k < next_k)
      lane = before.lane(row, k)
      identical(after.lane(row, k), if is_done { lane.hopped(top, partner, end) } else { lane })
    }
  }
}

spec fn Lane.hopped(self, top: u32, partner: u32, end: F32) -> Lane {
  to = hop_to(@latest, stretch_of(F32(top), F32(partner)))
  Lane {
    latest: lower(to, end + 1.0),
    inside: if to <= end { to } else { @inside },
    margin: if to <= end { lower(spare_of(to, F32(top), @latest), @margin) } else { @margin },
  }
}

proof fn group_starts_on_course(trip: Trip, progress: Progress) {
  require every row in 0..2 {
    every k in 0..lanes { progress.lane(row, k).starts_at(trip.from[row][k]) }
  }

  claim trip.is_on_course(trip.start, progress)

  prove every row in 0..2 {
    every k in 0..lanes {
      progress.lane(row, k)
        .is_on_course(trip.keys[row][k], trip.start, trip.from[row][k], trip.start, trip.slots)
    }
  } by {
    starts_on_course(
      progress.lane(row, k),
      trip.keys[row][k],
      trip.start,
      trip.from[row][k],
      trip.slots,
    )
  }
}

spec fn Lane.starts_at(self, from: u32) -> Bool {
  opaque

  identical(@latest, counted_from_one(from)) and identical(@inside, @latest)
}

proof fn group_stays_on_course(
  trip: Trip,
  hops: Int,
  leap: Leap,
  before: Progress,
  after: Progress,
) {
  require hops >= 0, leap.is_for_hop(hops + 1), trip.is_on_course(hops, before)
  require is_hopping(trip.keys, leap, F32(trip.slots), before, after, 2, 0)
  claim trip.is_on_course(hops + 1, after)

  prove every row in 0..2 {
    every k in 0..lanes {
      after.lane(row, k)
        .is_on_course(trip.keys[row][k], trip.start, trip.from[row][k], hops + 1, trip.slots)
    }
  } by {
    partner = leap.top_half(trip.keys[1 - row][k])
    stays_on_course(
      before.lane(row, k),
      trip.keys[row][k],
      trip.start,
      trip.from[row][k],
      hops,
      trip.slots,
      leap,
      partner,
    )
  }
}

proof fn group_ends_on_course(
  trip: Trip,
  hops: Int,
  progress: Progress,
  reached: [[u32; lanes]; 2],
  going: [u16; 2],
) {
  require trip.is_on_course(hops, progress)
  require every row in 0..2 {
    every k in 0..lanes {
      lane = progress.lane(row, k)
      reached[row][k] == slot_reached(lane.inside, lane.margin)
        and has_bit(going[row], k) == (lane.latest <= F32(trip.slots) and lane.margin > 0.0)
    }
  }

  claim every row in 0..2 {
    every k in 0..lanes {
      has_hopped(
        trip.keys[row][k],
        trip.start,
        hops,
        trip.slots,
        trip.from[row][k],
        reached[row][k],
        has_bit(going[row], k),
      )
    }
  } by {
    ends_on_course(
      progress.lane(row, k),
      trip.keys[row][k],
      trip.start,
      trip.from[row][k],
      hops,
      trip.slots,
    )
  }
}

proof fn starts_on_course(lane: Lane, key: u64, start: Int, from: u32, slots: SlotCount) {
  require lane.starts_at(from)
  claim lane.is_on_course(key, start, from, start, slots)

  if from <= slots {
    is_exact_in_f32(from)
    is_exact_in_f32(from + 1)
    prove identical(counted_from_one(from), F32(Int(from) + 1))
    unfold lane.starts_at(from)
    unfold destination(key, start, from, slots)

    // Without this, the search for a proof is so long that a user's release may give up on it.
    if from < slots { order_is_exact(Int(from) + 1, slots) }
  }
}

proof fn stays_on_course(
  lane: Lane,
  key: u64,
  start: Int,
  from: u32,
  hops: Int,
  slots: SlotCount,
  leap: Leap,
  partner: u32,
) {
  require hops >= 0, leap.is_for_hop(hops + 1), lane.is_on_course(key, start, from, hops, slots)

  spec after = lane.hopped(leap.top_half(key), partner, F32(slots))
  claim after.is_on_course(key, start, from, hops + 1, slots)

  unfold lane.is_on_course(key, start, from, hops, slots)
  unfold after.is_on_course(key, start, from, hops + 1, slots)
  if from > slots or not (lane.margin > 0.0) { return }

  top = leap.top_half(key)
  stretch = stretch_of(F32(top), F32(partner))
  to = hop_to(lane.latest, stretch)
  stretch_is_short(top, partner)
  is_exact_in_f32(slots)
  is_exact_in_f32(slots + 1)
  if lane.latest <= F32(slots) {
    slot = (lane.inside.to_int() else 1) - 1
    state = state_after(key, hops + 1)
    next = jump.hop(slot, state)
    leap_gives_top_half(leap, key, hops + 1)
    hop_is_right_or_in_doubt(slot, state, top, stretch, slots)
    one_hop_on(key, hops, slot, slots)
    if next < slots { is_exact_in_f32(next + 1) }
  } else {
    hop_is_not_negative(lane.latest, stretch)
    if to <= F32(slots) { going_back_is_doubted(to, top, lane.latest) }
  }
}

proof fn one_hop_on(key: u64, hops: Int, slot: Slot, slots: SlotCount) {
  require hops >= 0, slot < slots

  spec next = jump.hop(slot, state_after(key, hops + 1))
  claim destination(key, hops, slot, slots)
    == if next < slots { destination(key, hops + 1, next, slots) } else { slot }
}

proof fn ends_on_course(lane: Lane, key: u64, start: Int, from: u32, hops: Int, slots: SlotCount) {
  require lane.is_on_course(key, start, from, hops, slots)

  spec reached = slot_reached(lane.inside, lane.margin)
  claim has_hopped(
    key,
    start,
    hops,
    slots,
    from,
    reached,
    lane.latest <= F32(slots) and lane.margin > 0.0,
  )

  if from <= slots and lane.margin > 0.0 {
    counted = lane.inside.to_int() else 1
    is_exact_in_f32(counted)
  }
}

proof fn leap_gives_top_half(leap: Leap, key: u64, hops: Int) {
  require leap.is_for_hop(hops)
  claim is_top_half(leap.top_half(key), state_after(key, hops))

  stream_is_linear(key, hops)
}

proof fn stream_is_linear(key: u64, hops: Int) {
  decreases hops
  claim state_after(key, hops) == key *% factor_after(hops) +% state_after(0, hops)

  if hops > 0 {
    stream_is_linear(key, hops - 1)
    advance_is_linear(key, factor_after(hops - 1), state_after(0, hops - 1))
  }
}

proof fn advance_is_linear(key: u64, factor: u64, constant: u64) {
  claim advance(key *% factor +% constant) == key *% (factor *% multiplier) +% advance(constant)
}
