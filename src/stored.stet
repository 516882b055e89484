// The copies of names and prefixes that the broker keeps.
//
// The allocator has about 20 sizes of block up to the longest name, and doesn't use a page for
// another size while any block in it is in use. So a few names of each length could hold on to a
// whole allowance of memory at every size. These copies come in just four sizes, and a client is
// counted as using them all.
import ./protocol { max_name_size }

const capacities = [16, 64, 256, max_name_size]

// The most memory that the copies in one place can hold on to, whatever lengths they've had.
pub const max_memory = capacities.sum()

pub fn copy_of(text: Str) -> Text {
  claim result == text

  var kept = ""
  kept.reserve(capacities.first_where(capacity => capacity >= text.size) else text.size)
  kept.add(text)
  kept
}
