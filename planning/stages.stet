// Gathers a plan's moves into one list, without knowing beforehand how long that has to be.

part of shards

// Nobody knows how many moves there are until they're found. They're found for this many keys at a
// time, and then copied into the plan, so that few are ever in memory twice.
const keys_in_stage = 1 << 24

fn Change.moves(self, keys: [u64], copies: Size, stage_size: Size) -> List<Move> {
  require stage_size > 0
  proved require @has_room_for(copies)
  claim result == @planned(keys, copies, 0, keys.size)

  var moves = List<Move>(), count: Size = 0
  for start in 0..keys.size by stage_size {
    // The list may be longer than the moves that have been found so far, up to a limit.
    invariant count <= moves.size <= 8 * count
      and moves[..count] == @planned(keys, copies, 0, min(start, keys.size))

    count = @add_stage(keys, start, min(start + stage_size, keys.size), copies, edit moves, count)
  }

  guessed_far_too_many = moves.size > 2 * count
  moves.truncate(count)
  if guessed_far_too_many { moves.shrink_to_fit() }
  moves
}

// Writes the moves of the keys in `start..end` after the first `written`, and returns how many
// there are then.
fn Change.add_stage(
  self,
  keys: [u64],
  start: Size,
  end: Size,
  copies: Size,
  edit moves: List<Move>,
  written: Size,
) -> Size {
  proved require @has_room_for(copies), start < end <= keys.size
  proved require written <= moves.size, moves[..written] == @planned(keys, copies, 0, start)
  claim result <= moves.size and moves[..result] == @planned(keys, copies, 0, end)
  claim written <= result and moves.size <= max(old moves.size, 8 * result)

  stage = keys[start..end]
  size = batch_size(stage.size, copies)
  found = @moves_of_batches(stage, start, copies, size)

  spec edges = batch_edges(start, end, size)
  prove every number, batch in found {
    all_moves(batch) == @planned(keys, copies, edges[number], edges[number + 1])
  }

  prove every number, batch in found {
    @planned(keys, copies, 0, edges[number + 1])
      == @planned(keys, copies, 0, edges[number]) + all_moves(batch)
  } by {
    adjacent_key_ranges_join(self, keys, copies, 0, edges[number], edges[number + 1])
  }

  var bounds: List<Int> = [written], count = written
  for number, batch in found {
    invariant bounds.size == number + 1 and bounds[number] == count and written <= count
    invariant every n, bound in bounds { bound == @planned(keys, copies, 0, edges[n]).size }

    count += batch.sum(block => block.from.size)
    bounds.push(count)
  }

  make_room(edit moves, count, keys_done: end, key_count: keys.size)
  parallel.parts(edit moves, bounds, (number, edit part) => {
    invariant 0 <= bounds[number] <= moves.size
      and moves[..bounds[number]] == @planned(keys, copies, 0, edges[number])

    write_moves(found[number], edit part)
  })

  count
}

// Growing a list clears its new items on one core, while a new list's memory isn't touched until
// it's written. So the first moves that are found are used to guess how many there will be in all.
// The first keys may be nothing like the rest, so the guess is only trusted so far.
fn make_room(edit moves: List<Move>, count: Size, keys_done: Size, key_count: Size) {
  require 0 < keys_done <= key_count
  claim moves.size >= count and (old moves).is_prefix_of(moves)
  claim moves.size <= max(old moves.size, 8 * count)

  unwritten = Move { key_index: 0, from: 0, to: 0 }
  if moves.is_empty() {
    to_come = Int(i128(count) * i128(key_count - keys_done) / i128(keys_done))
    moves = List.filled(min(count + to_come + to_come / 16, 8 * count), unwritten)
  } else {
    moves.grow_to(count, unwritten)
  }
}

fn write_moves(blocks: [BlockMoves], edit moves: [Move]) {
  claim all_moves(blocks).is_prefix_of(moves)

  var at: Size = 0
  for number, block in blocks {
    invariant at <= moves.size and moves[..at] == all_moves(blocks[..number])

    edit part = moves[at..at + block.from.size]
    (key_indexes, to) = (block.key_indexes[..part.size], block.to[..part.size])
    for i, from in block.from {
      part[i] = Move { key_index: block.first_key + key_indexes[i], from, to: to[i] }
    }

    at += part.size
  }
}
