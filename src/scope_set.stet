// A set of names, kept as sorted scopes that don't overlap. The scopes under a prefix are then
// neighbors, and a binary search finds them.
import ./scope { Scope }

pub type ScopeSet { pub readonly scopes: List<Scope> = [] }

pub fn ScopeSet.new() -> ScopeSet { ScopeSet {} }

// True if `scope` matches some name in the set.
pub fn ScopeSet.overlaps(self, scope: Scope) -> Bool {
  at = @position(scope)
  (at > 0 and @scopes[at - 1].contains(scope))
    or (at < @scopes.size and @scopes[at].overlaps(scope))
}

// Adds the names that `scope` matches. It takes the place of any scopes that it contains.
pub fn ScopeSet.insert(edit self, scope: Scope) {
  at = @position(scope)
  if at > 0 and @scopes[at - 1].contains(scope) { return }
  if at < @scopes.size and @scopes[at].contains(scope) { return }
  @scopes.remove_range(at, @end_of_run(scope, at))
  @scopes.insert(at, scope)
}

// Removes the scopes that `scope` contains. A wider one stays, since it stands for other names too.
pub fn ScopeSet.remove_within(edit self, scope: Scope) {
  at = @position(scope)
  @scopes.remove_range(at, @end_of_run(scope, at))
}

// Inserts `scope`, and folds if the set would then have more than `limit` scopes. Returns the
// prefix that it folded to.
pub fn ScopeSet.insert_or_fold(edit self, scope: Scope, limit: Int) -> Text? {
  require limit >= 1

  @insert(scope)
  if @scopes.size <= limit { return none }
  prefix = @narrowest_shared_prefix()
  @insert(Scope.prefix(prefix))
  prefix
}

// The longest prefix that any two scopes share, or the first such. In a sorted list, it's shared by
// two neighbors.
fn ScopeSet.narrowest_shared_prefix(self) -> Text {
  require @scopes.size >= 2

  var longest: Str = ""
  for at in 1..@scopes.size {
    shared = @scopes[at - 1].text.common_prefix(@scopes[at].text)
    if shared.size > longest.size { longest = shared }
  }

  longest
}

// Where `scope` belongs in the order.
fn ScopeSet.position(self, scope: Scope) -> Int {
  @scopes.partition_point(member => member.text < scope.text)
}

// Where the scopes that `scope` contains end, given its position.
fn ScopeSet.end_of_run(self, scope: Scope, start: Int) -> Int {
  require 0 <= start <= @scopes.size

  var end = start
  while end < @scopes.size and scope.contains(@scopes[end]) { end += 1 }

  end
}
