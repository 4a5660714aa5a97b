// Finds the moves of a stage's keys, with a batch of them on each core.

part of shards

// What a plan's batches share, if any of them stops for an index.
type ChangeIndex { smaller: Index, larger: Index }

fn Change.index(self) -> ChangeIndex {
  claim @smaller.has_index(result.smaller) and @larger.has_index(result.larger)

  (smaller, larger) = parallel.both_complete(() => @smaller.index(), () => @larger.index())
  ChangeIndex { smaller, larger }
}

fn indexing_of_smaller(indexing: Indexing<ChangeIndex>) -> Indexing<Index> {
  match indexing {
    :on_the_spot => :on_the_spot
    :only_if_quick => :only_if_quick
    :shared(both) => :shared(both.smaller)
  }
}

fn indexing_of_larger(indexing: Indexing<ChangeIndex>) -> Indexing<Index> {
  match indexing {
    :on_the_spot => :on_the_spot
    :only_if_quick => :only_if_quick
    :shared(both) => :shared(both.larger)
  }
}

// Finds the moves of each batch of `size` keys, a block at a time.
fn Change.moves_of_batches(
  self,
  keys: [u64],
  first_key: Size,
  copies: Size,
  size: Size,
) -> List<List<BlockMoves>> {
  require size > 0
  proved require @has_room_for(copies), first_key + keys.size <= key_index_limit
  claim result.size == keys.size.ceil_div(size)
  claim every number, batch in result {
    all_moves(batch) == planned(
      @before(),
      @after(),
      part_of(keys, number, size),
      copies,
      first_key + number * size,
    )
  }

  var found = List.filled(keys.size.ceil_div(size), List<BlockMoves>())
  run_batches(
    keys,
    size,
    () => @index(),
    (indexing, edit keys_done) => {
      @plan_batches(keys, first_key, copies, size, indexing, edit keys_done, edit found)
    },
  )

  found
}

// Makes one of `run_batches`'s passes.
fn Change.plan_batches(
  self,
  keys: [u64],
  first_key: Size,
  copies: Size,
  size: Size,
  indexing: Indexing<ChangeIndex>,
  edit keys_done: [Size],
  edit found: [List<BlockMoves>],
) {
  proved require @has_room_for(copies), first_key + keys.size <= key_index_limit, @can_use(indexing)
  proved require @has_batches(keys, first_key, copies, size, keys_done, found)
  claim @has_batches(keys, first_key, copies, size, keys_done, found)
  claim indexing.may_stop() or are_all_done(keys, size, keys_done)

  parallel.each_index(keys_done.size, number => {
    (batch, first) = (keys.chunk_up_to(number, size), first_key + number * size)
    keys_done[number] =
      @plan_batch(batch, keys_done[number], first, copies, indexing, edit found[number])
  })
}

// Adds the moves of the keys after the first `keys_done`, until it needs an index. Returns how many
// keys are done then.
//
// A draw that lands in a slot that both layouts have lands in the same one if there are fewer
// slots. So every key makes its first draws in the larger layout, and most need no more than that.
fn Change.plan_batch(
  self,
  keys: [u64],
  keys_done: Size,
  first_key: Size,
  copies: Size,
  indexing: Indexing<ChangeIndex>,
  edit blocks: List<BlockMoves>,
) -> Size {
  proved require @has_room_for(copies), first_key + keys.size <= key_index_limit, @can_use(indexing)
  proved require @has_batch(keys, first_key, copies, keys_done, blocks)
  claim @has_batch(keys, first_key, copies, result, blocks)
  claim indexing.may_stop() or result == keys.size

  var scratch = Scratch(), slots = Columns(), chosen = Columns()
  for start in keys_done..keys.size by block_size(copies) {
    // The keys before this block have their moves, whether from this pass or the first.
    invariant all_moves(blocks)
      == planned(@before(), @after(), keys[..min(start, keys.size)], copies, first_key)

    block = keys[start..].first_items(block_size(copies))
    @larger.draw_first_slots(block, copies, edit slots, edit scratch)
    @larger.accept_first_slots(proof_only(block), slots, copies, edit chosen)
    moves = @moves_of_block(
      block,
      first_key + start,
      slots,
      chosen,
      indexing,
      edit scratch,
    ) catch NeedsIndex(_) {
      return start
    }

    blocks.push(moves)
    proof plan_splits_at_any_key(
      @before(),
      @after(),
      keys[..start + block.size],
      copies,
      first_key,
      start,
    )
  }

  keys.size
}
