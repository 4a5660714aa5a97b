// Decides when the bulk calls index a layout, which they need to where a key's draws run out.
//
// An index takes time and memory for the whole layout, and most calls need none. So a call's first
// pass over its batches has none. A batch that needs one stops, and the call then makes a single
// index for those batches to go on with in a second pass. That wastes a block's draws, so a small
// call or layout is indexed on the spot instead.

part of shards

// What a block does if it needs an index. A plan shares an index for each of its layouts, so `I` is
// either an Index or a ChangeIndex.
type Indexing<I> = on_the_spot | only_if_quick | shared(read I)

spec fn Indexing.may_stop(self) -> Bool { self is :only_if_quick }

type NeedsIndex {}

// This many batches run side by side, so an index for each takes no longer than one would.
const few_batches = 4

// Takes some keys through one pass or two, in batches of `size`. `pass` is given how many of each
// batch's keys are done, and goes on from there until the batch ends or needs an index.
inline fn run_batches<I: Owned>(
  keys: [u64],
  size: Size,
  make_index: fn() -> I,
  pass: fn(Indexing<I>, edit [Size]),
) {
  var keys_done = List<Size>.filled(keys.size.ceil_div(size), 0)
  pass(if keys_done.size <= few_batches { :on_the_spot } else { :only_if_quick }, edit keys_done)
  if are_finished(keys, size, keys_done) { return }

  index = make_index()
  pass(:shared(index), edit keys_done)
}

fn are_finished(keys: [u64], size: Size, keys_done: [Size]) -> Bool {
  proved require size > 0, keys_done.size == keys.size.ceil_div(size)
  claim result == are_all_done(keys, size, keys_done)

  for number, done in keys_done {
    if done != keys.chunk_up_to(number, size).size { return false }
  }

  true
}

// Indexing this many runs or shards takes about as long as one key takes to use up its draws.
const indexed_per_key = 32

// Stopping also wastes the draws of the block's other keys, and costs a second pass. That's counted
// as this many more waiting keys, so a layout that's indexed in about a millisecond never stops.
const keys_worth_a_stop = 1024

// Says whether an index takes no longer than the work that would be wasted by stopping. That's only
// a rough guess, but it changes no answer.
fn Layout.is_quick_to_index(self, waiting_keys: Size) -> Bool {
  max(@runs.size, @weights.size) / indexed_per_key <= waiting_keys + keys_worth_a_stop
}

spec fn Layout.can_use(self, indexing: Indexing<Index>) -> Bool {
  if indexing is :shared(index) { @has_index(index) } else { true }
}

// Gives the keys the copies that are still missing when their draws have run out.
fn Layout.top_up(self, keys: [u64], indexing: Indexing<Index>, edit chosen: Columns)
    fails NeedsIndex {
  proved require @has_room_for(chosen.copies), chosen.key_count == keys.size, @can_use(indexing)
  proved require @has_drawn(keys, chosen, max_draws, chosen.copies)
  claim succeeds or indexing.may_stop()
  claim if succeeds {
    chosen.has_shape(keys.size, old chosen.copies) and @has_placed(keys, chosen)
  }

  if indexing is :shared(index) { return @top_up_by(index, keys, edit chosen) }
  if indexing is :only_if_quick and not @is_quick_to_index(keys.size) { fail NeedsIndex {} }
  @top_up_by(@index(), keys, edit chosen)
}
