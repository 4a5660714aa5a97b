// Finds the moves of a stage's keys, with a batch of them on each core.

part of shards

// The moves of a batch's first `keys_done` keys.
type BatchMoves { blocks: List<BlockMoves> = [], keys_done: Size = 0, is_finished: Bool = false }

type Indexings { smaller: Indexing, larger: Indexing }

// Finds the moves of each batch of `size` keys.
fn Change.moves_of_batches(
  self,
  keys: [u64],
  first_key: Size,
  copies: Size,
  size: Size,
) -> List<BatchMoves> {
  require size > 0
  proved require @has_room_for(copies), first_key + keys.size <= key_index_limit
  claim result.size == keys.size.ceil_div(size)
  claim every number, batch in result {
    all_moves(batch.blocks) == planned(
      @before(),
      @after(),
      part_of(keys, number, size),
      copies,
      first_key + number * size,
    )
  }

  count = keys.size.ceil_div(size)
  at_first = Indexings { smaller: Indexing.at_first(count), larger: Indexing.at_first(count) }
  var found = parallel.filled_by(count, number => {
    @moves_of_batch(
      keys.chunk_up_to(number, size),
      first_key + number * size,
      copies,
      at_first,
      BatchMoves {},
    )
  })

  if found.all(batch => batch.is_finished) { return found }
  (smaller, larger) = parallel.both_complete(() => @smaller.index(), () => @larger.index())
  shared = Indexings { smaller: :shared(smaller), larger: :shared(larger) }
  found.parallel_each((number, edit batch) => {
    earlier = replace(edit batch, BatchMoves {})
    batch = @moves_of_batch(
      keys.chunk_up_to(number, size),
      first_key + number * size,
      copies,
      shared,
      earlier,
    )
  })

  found
}

// Goes on from where `batch` got to, until it's finished or needs an index.
//
// A draw that lands in a slot that both layouts have lands in the same one if there are fewer
// slots. So every key makes its first draws in the larger layout, and most need no more than that.
fn Change.moves_of_batch(
  self,
  keys: [u64],
  first_key: Size,
  copies: Size,
  indexing: Indexings,
  take batch: BatchMoves,
) -> BatchMoves {
  proved require @has_room_for(copies), first_key + keys.size <= key_index_limit, @can_use(indexing)
  proved require @has_found(keys, first_key, copies, batch)
  claim @has_found(keys, first_key, copies, result)
  claim result.is_finished or indexing.may_stop()

  var blocks = take batch.blocks, scratch = Scratch(), slots = Columns(), chosen = Columns()
  for start in batch.keys_done..keys.size by block_size(copies) {
    invariant all_moves(blocks)
      == planned(@before(), @after(), keys[..min(start, keys.size)], copies, first_key)

    block = keys[start..].first_items(block_size(copies))
    @larger.draw_first_slots(block, copies, edit slots, edit scratch)
    @larger.accept_first_slots(proof_only(block), slots, copies, edit chosen)
    moves = @moves_of_block(
      block,
      first_key + start,
      slots,
      chosen,
      indexing,
      edit scratch,
    ) catch NeedsIndex(_) {
      return BatchMoves { blocks, keys_done: start }
    }

    blocks.push(moves)
    proof plan_splits_at_any_key(
      @before(),
      @after(),
      keys[..start + block.size],
      copies,
      first_key,
      start,
    )
  }

  BatchMoves { blocks, keys_done: keys.size, is_finished: true }
}
