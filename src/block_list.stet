// A list that's kept in blocks, so that adding or removing an item only moves others in its block.

const max_block_size = 512

// A block keeps its memory as it empties, so the list is repacked if they average less than this.
const min_average_size = max_block_size / 4

pub type BlockList<T: Owned> {
  blocks: List<List<T>> = [],
  starts: List<Int> = [],  // the position of each block's first item
  pub readonly size: Size = 0,

  // The same as one list, for claims. It takes no memory.
  pub readonly items: ProofOnly<List<T>> = proof_only([]),
}
  claim @size == @items.size and is_laid_out(@items, @blocks, @starts)

// True if the blocks hold the items in order, and none is empty.
spec fn is_laid_out<T: Exact>(items: [T], blocks: [List<T>], starts: [Int]) -> Bool {
  opaque
  starts.size == blocks.size
    and (starts.first() else items.size) == 0
    and every b, block in blocks {
      end = starts.get(b + 1) else items.size
      0 <= starts[b] < end <= items.size
        and block.size == end - starts[b]
        and every i, item in block { identical(item, items[starts[b] + i]) }
    }
}

pub fn BlockList.new<T: Owned>() -> BlockList<T> { BlockList {} }

pub fn BlockList.item(self, at: Int) -> read T {
  proved require 0 <= at < @size
  claim identical(result, @items[at])

  @piece_from(at)[0]
}

// The items from `at` to the end of its block.
fn BlockList.piece_from(self, at: Int) -> [T] {
  proved require 0 <= at < @size
  claim 0 < result.size <= @size - at
  claim every i in at..at + result.size { identical(result[i - at], @items[i]) }

  b = @block_of(at)
  @blocks[b][at - @starts[b]..]
}

// Calls `visit` on each item from `start` on, with its position, for as long as it returns true.
// This goes a block at a time, since `item` would search for the block of each.
pub fn BlockList.visit_from(self, start: Int, visit: fn(Int, T) -> Bool) {
  proved require 0 <= start <= @size

  var at = start
  while at < @size {
    piece = @piece_from(at)
    for offset, item in piece {
      if not visit(at + offset, item) { return }
    }

    at += piece.size
  }
}

// A binary search for where `is_before` stops being true.
pub fn BlockList.partition_point(self, is_before: pure fn(T) -> Bool) -> Int {
  claim 0 <= result <= @size
  claim result == 0 or is_before(@items[result - 1])
  claim result == @size or not is_before(@items[result])

  count = @blocks.partition_point(block => is_before(block[0]))
  if count == 0 { return 0 }
  @starts[count - 1] + @blocks[count - 1].partition_point(is_before)
}

pub fn BlockList.into_list(take self) -> List<T> {
  claim identical(result, old @items)

  var list = List<T>()
  for b, block in take @blocks {
    invariant list.size == ((old @starts).get(b) else old @size)
    invariant list.size <= old @size and every i, item in list { identical(item, (old @items)[i]) }

    list.append(block)
  }

  list
}

pub fn BlockList.set(edit self, at: Int, take item: T) {
  proved require 0 <= at < @size
  claim identical(@items, (old @items)[..at] + [old item] + (old @items)[at + 1..])

  b = @block_of(at)
  @items = proof_only(@items[..at] + [item] + @items[at + 1..])
  @blocks[b][at - @starts[b]] = item
}

// Puts one item in place of those from `start` up to `end`, which may be none.
pub fn BlockList.replace_range(edit self, start: Int, end: Int, take item: T) {
  proved require 0 <= start <= end <= @size
  claim identical(@items, (old @items)[..start] + [old item] + (old @items)[end..])

  @remove_range(start, end)
  @insert(start, item)
}

fn BlockList.insert(edit self, at: Int, take item: T) {
  proved require 0 <= at <= @size
  claim identical(@items, (old @items)[..at] + [old item] + (old @items)[at..])

  if @size == 0 {
    self = BlockList { items: proof_only([item]), blocks: [[item]], starts: [0], size: 1 }
    return
  }

  @split_if_full(@block_of(at))
  b = @block_of(at)
  prove every c in 0..b { @starts[c] + @blocks[c].size <= at }
  prove every c in b + 1..@blocks.size { at < @starts[c] }
  @items = proof_only(@items[..at] + [item] + @items[at..])
  @blocks[b].insert(at - @starts[b], item)
  for edit start in @starts[b + 1..] { start += 1 }
  @size += 1

  // Only this block has changed. The later ones have moved along with their items.
  prove every i, other in @blocks[b] { identical(other, @items[@starts[b] + i]) }
}

pub fn BlockList.remove_range(edit self, start: Int, end: Int) {
  proved require 0 <= start <= end <= @size
  claim identical(@items, (old @items)[..start] + (old @items)[end..])

  var left = end - start
  while left > 0 {
    invariant identical(@items, (old @items)[..start] + (old @items)[end - left..])

    left -= @remove_in_block(start, left)
  }

  if @blocks.size > @size / min_average_size + 1 { @repack() }
}

// Removes up to `limit` items from `at` on, but only in that block, and returns how many.
fn BlockList.remove_in_block(edit self, at: Int, limit: Int) -> Int {
  proved require 0 <= at < @size and limit > 0
  claim 0 < result <= min(limit, old @size - at)
  claim identical(@items, (old @items)[..at] + (old @items)[at + result..])

  b = @block_of(at)
  offset = at - @starts[b]
  count = min(limit, @blocks[b].size - offset)
  @items = proof_only(@items[..at] + @items[at + count..])
  for edit start in @starts[b + 1..] { start -= count }
  @size -= count
  if count < @blocks[b].size {
    @blocks[b].remove_range(offset, offset + count)
  } else {
    _ = @blocks.remove(b)
    @starts.remove(b)
  }

  count
}

fn BlockList.split_if_full(edit self, b: Int) {
  proved require 0 <= b < @blocks.size
  claim identical(@items, old @items)

  if @blocks[b].size < max_block_size { return }
  later_half = @blocks[b].split_off(max_block_size / 2)
  @blocks.insert(b + 1, later_half)
  @starts.insert(b + 1, @starts[b] + max_block_size / 2)
}

// This leaves the blocks half full.
fn BlockList.repack(edit self) {
  claim identical(@items, old @items)

  list = replace(edit self, BlockList.new()).into_list()
  for at, item in take list {
    invariant identical(@items, (old @items)[..at])

    @insert(at, item)
  }
}

// The block that holds the item at `at`, or the last block if that's the end.
fn BlockList.block_of(self, at: Int) -> Int {
  proved require 0 <= at <= @size and @size > 0
  claim 0 <= result < @blocks.size and @starts.size == @blocks.size
  claim 0 <= at - @starts[result] <= @blocks[result].size
  claim at == @size or at - @starts[result] < @blocks[result].size

  @starts.partition_point(start => start <= at) - 1
}
