import random
import sim

// Each round grows the list past several blocks, and then thins it out until it's repacked.
test "it holds what a plain list does, in blocks that stay small and few" (seed: sim.Seed) {
  var rng = random.new(seed)
  var list = BlockList.new<Int>(), plain = List<Int>()
  for longest_range in [3, 700] {
    for item in 0..3 * max_block_size {
      at = rng.below(plain.size + 1)
      list.insert(at, item)
      plain.insert(at, item)
    }

    expect list.blocks.all(block => block.size <= max_block_size)
    while plain.size > 100 {
      start = rng.below(plain.size)
      expect list.item(start) == plain[start]
      end = min(start + rng.below(longest_range + 1), plain.size)
      list.remove_range(start, end)
      plain.remove_range(start, end)
      expect list.blocks.size * max_block_size <= 4 * plain.size + max_block_size
    }

    expect list.into_list() == plain
  }
}
