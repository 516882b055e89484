// A set of names, kept as sorted scopes that don't overlap. The scopes under a prefix are then
// neighbors, and a binary search finds them.
import ./block_list { BlockList }
import ./scope { Scope, any_matches }
import ./stored

pub type ScopeSet {
  scopes: BlockList<Scope> = BlockList.new(),

  // How many bytes each scope shares with the one before it, so that a fold needn't read them all.
  shared_sizes: BlockList<Int> = BlockList.new(),
}
  claim every j in 0..@scopes.size {
    every i in 0..j { precedes(@scopes.items[i], @scopes.items[j]) }
  }

  claim @shared_sizes.size == @scopes.size
  claim every i in 1..@scopes.size {
    @shared_sizes.items[i] == shared_size(@scopes.items[i - 1].text, @scopes.items[i].text)
  }

spec fn precedes(first: Scope, second: Scope) -> Bool {
  first.text < second.text and not first.contains(second)
}

// The scopes, in order.
pub spec fn ScopeSet.items(self) -> [Scope] { @scopes.items }

pub spec fn ScopeSet.covers(self, name: Str) -> Bool { any_matches(@scopes.items, name) }

// True if the set is `before`, less just the scopes that `removed` contains.
pub spec fn ScopeSet.is_without(self, before: ScopeSet, removed: Scope) -> Bool {
  every member: Scope {
    @scopes.items.has(member) == (before.scopes.items.has(member) and not removed.contains(member))
  }
}

pub spec fn has_two_within(scopes: [Scope], outer: Scope) -> Bool {
  any first in scopes {
    any second in scopes {
      first != second and outer.contains(first) and outer.contains(second)
    }
  }
}

// Two of the scopes start with `prefix`, and no two share a longer one.
pub spec fn is_narrowest_fold(scopes: [Scope], prefix: Text) -> Bool {
  has_two_within(scopes, Scope.prefix(prefix)) and every other: Text {
    if has_two_within(scopes, Scope.prefix(other)) { other.size <= prefix.size }
  }
}

// Which fold is narrowest doesn't depend on the order of the scopes.
pub proof fn narrowest_in_any_order(scopes: [Scope], reordered: [Scope], prefix: Text) {
  require is_narrowest_fold(scopes, prefix)
  require every scope in scopes { reordered.has(scope) }
  require every scope in reordered { scopes.has(scope) }
  claim is_narrowest_fold(reordered, prefix)
}

spec fn ScopeSet.has_prefix_after(self, prefix: Text, cursor: Str) -> Bool {
  @scopes.items.has(Scope.prefix(prefix)) and (cursor == "" or prefix > cursor)
}

// True if `page` is the set's prefixes after `cursor`, in order. It leaves one out only if it's
// full of earlier ones.
pub spec fn ScopeSet.has_page(self, page: [Text], cursor: Str, limit: Int) -> Bool {
  opaque
  is_ordered = every j in 0..page.size {
    every i in 0..j { page[i] < page[j] }
  }

  is_complete = every prefix: Text {
    if @has_prefix_after(prefix, cursor) and not page.has(prefix) {
      page.size == limit and every listed in page { listed < prefix }
    }
  }

  page.size <= limit
    and is_ordered
    and is_complete
    and every listed in page { @has_prefix_after(listed, cursor) }
}

pub fn ScopeSet.new() -> ScopeSet { ScopeSet {} }

pub fn ScopeSet.size(self) -> Size {
  claim result == @items().size

  @scopes.size
}

pub fn ScopeSet.into_list(take self) -> List<Scope> {
  claim result == (old self).items()

  @scopes.into_list()
}

// True if `scope` matches some name in the set.
pub fn ScopeSet.overlaps(self, scope: Scope) -> Bool {
  claim result == any member in @scopes.items { member.overlaps(scope) }

  at = @position(scope)
  (at > 0 and @scopes.item(at - 1).contains(scope))
    or (at < @scopes.size and @scopes.item(at).overlaps(scope))
}

// The first `limit` prefixes in the set that come after `cursor`. An empty cursor skips none, not
// even the empty prefix.
pub fn ScopeSet.prefixes_after(self, cursor: Str, limit: Size) -> List<Text> {
  claim @has_page(result, cursor, limit)

  start = if cursor == "" { 0 } else { @scopes.partition_point(member => member.text <= cursor) }
  var prefixes = List<Text>()
  spec var end = start  // how far the visit has got
  @scopes.visit_from(start, (at, member) => {
    invariant start <= end <= @scopes.size and prefixes.size <= limit
    invariant are_prefixes_in(prefixes, @scopes.items, start, end)

    prove at == end and member == @scopes.items[at]
    if prefixes.size == limit { return false }
    if member.is_prefix { prefixes.push(member.text) }
    spec end += 1
    true
  })

  prefixes
}

// True if `prefixes` are those among the scopes from `start` up to `end`, in order.
spec fn are_prefixes_in(prefixes: [Text], scopes: [Scope], start: Int, end: Int) -> Bool {
  is_ordered = every j in 0..prefixes.size {
    every i in 0..j { prefixes[i] < prefixes[j] }
  }

  is_complete = every i in start..end { not scopes[i].is_prefix or prefixes.has(scopes[i].text) }
  is_ordered and is_complete and every prefix in prefixes {
    any i in start..end { scopes[i] == Scope.prefix(prefix) }
  }
}

// Adds the names that `scope` matches. It takes the place of any scopes that it contains.
pub fn ScopeSet.insert(edit self, scope: Scope) {
  claim every name: Text {
    @covers(name) == ((old self).covers(name) or scope.matches(name))
  }

  claim every member in @scopes.items { member == scope or (old @scopes.items).has(member) }
  claim every member in old @scopes.items { scope.contains(member) or @scopes.items.has(member) }
  claim @scopes.items.has(scope) or any member in old @scopes.items { member.contains(scope) }
  claim @scopes.size <= old @scopes.size + 1
  claim @scopes.size > old @scopes.size
    or any member in old @scopes.items { member.overlaps(scope) }
  claim if any member in old @scopes.items { member.contains(scope) } {
    @scopes.items == old @scopes.items
  }

  claim if has_two_within(old @scopes.items, scope) { @scopes.size < old @scopes.size }

  at = @position(scope)
  if at > 0 and @scopes.item(at - 1).contains(scope) { return }
  if at < @scopes.size and @scopes.item(at).contains(scope) { return }
  end = @end_of_run(scope, at)
  @scopes.replace_range(at, end, Scope { ..scope, text: stored.copy_of(scope.text) })
  @shared_sizes.replace_range(at, end, shared_size_at(@scopes, at))
  update_shared_size(@scopes, edit @shared_sizes, at + 1)
}

// Removes the scopes that `scope` contains. A wider one stays, since it stands for other names too.
pub fn ScopeSet.remove_within(edit self, scope: Scope) {
  claim every name: Text {
    if (old self).covers(name) { @covers(name) or scope.matches(name) }
  }

  claim @is_without(old self, scope) and @scopes.size <= old @scopes.size

  at = @position(scope)
  end = @end_of_run(scope, at)
  @scopes.remove_range(at, end)
  @shared_sizes.remove_range(at, end)
  update_shared_size(@scopes, edit @shared_sizes, at)
}

// If there are more than `limit` scopes, replaces the closest ones with the prefix that they share,
// and returns it. That saves at least one place, so call it after each insert.
pub fn ScopeSet.fold_if_over(edit self, limit: Int) -> Text? {
  require limit >= 1
  claim (result is none) == (old @scopes.size <= limit)
  claim if result is none { self == old self } else { @scopes.size < old @scopes.size }
  claim if result is some(prefix) { is_narrowest_fold(old @scopes.items, prefix) }
  claim every member in @scopes.items { member.is_prefix or (old @scopes.items).has(member) }

  // No name is lost, and the only new ones are under the prefix.
  claim every name: Text {
    if (old self).covers(name) { @covers(name) }
  }

  claim if result is some(prefix) {
    every name: Text {
      @covers(name) == ((old self).covers(name) or name.starts_with(prefix))
    }
  }

  if @scopes.size <= limit { return none }
  prefix = @narrowest_shared_prefix()
  @insert(Scope.prefix(prefix))
  prefix
}

// The longest prefix that any two scopes share, or the first such. In a sorted list, it's shared by
// two neighbors.
fn ScopeSet.narrowest_shared_prefix(self) -> Text {
  require @scopes.size >= 2
  claim is_narrowest_fold(@scopes.items, result)

  var best = 1, longest = @shared_sizes.item(1)
  spec var end = 2  // how far the visit has got
  @shared_sizes.visit_from(2, (at, size) => {
    invariant 1 <= best < end <= @scopes.size and longest == @shared_sizes.items[best]
    invariant every i in 1..end { @shared_sizes.items[i] <= longest }

    if size > longest {
      best = at
      longest = size
    }

    spec end += 1
    true
  })

  // Two scopes under a prefix have only scopes under it between them.
  prove every other: Text {
    if has_two_within(@scopes.items, Scope.prefix(other)) {
      any i in 1..@scopes.size {
        @scopes.items[i - 1].text.starts_with(other) and @scopes.items[i].text.starts_with(other)
      }
    }
  }

  @scopes.item(best).text[..longest]
}

// Call this when the scope at `at`, if there is one, has a new neighbor before it.
fn update_shared_size(scopes: BlockList<Scope>, edit sizes: BlockList<Int>, at: Int) {
  require sizes.size == scopes.size
  claim sizes.size == scopes.size
  claim every i in 1..scopes.size {
    sizes.items[i]
      == if i == at {
        shared_size(scopes.items[i - 1].text, scopes.items[i].text)
      } else {
        (old sizes).items[i]
      }
  }

  if 0 < at < scopes.size { sizes.set(at, shared_size_at(scopes, at)) }
}

// How many bytes the scope at `at` shares with the one before it. The first shares none.
fn shared_size_at(scopes: BlockList<Scope>, at: Int) -> Int {
  proved require 0 <= at < scopes.size

  if at == 0 { 0 } else { shared_size(scopes.item(at - 1).text, scopes.item(at).text) }
}

// The size of `Str.common_prefix`, which doesn't claim that its result is the longest.
fn shared_size(first: Str, second: Str) -> Int {
  claim 0 <= result <= min(first.size, second.size) and second.is_boundary(result)
  claim first.starts_with(second[..result])
  claim every other: Text {
    if first.starts_with(other) and second.starts_with(other) { other.size <= result }
  }

  var size = first.bytes.common_prefix(second.bytes).size
  while not second.is_boundary(size) { size -= 1 }

  size
}

// Where `scope` belongs in the order.
fn ScopeSet.position(self, scope: Scope) -> Int {
  claim 0 <= result <= @scopes.size
  claim every i, member in @scopes.items { (i < result) == (member.text < scope.text) }

  @scopes.partition_point(member => member.text < scope.text)
}

// Where the scopes that `scope` contains end, given its position.
fn ScopeSet.end_of_run(self, scope: Scope, start: Int) -> Int {
  require 0 <= start <= @scopes.size
  proved require every i, member in @scopes.items { (i < start) == (member.text < scope.text) }
  claim start <= result <= @scopes.size
  claim every i, member in @scopes.items { scope.contains(member) == (start <= i < result) }

  var end = start
  while end < @scopes.size and scope.contains(@scopes.item(end)) { end += 1 }

  end
}
