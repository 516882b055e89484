// A set of names, kept as sorted scopes that don't overlap. The scopes under a prefix are then
// neighbors, and a binary search finds them.
import ./scope { Scope }

pub type ScopeSet { pub readonly scopes: List<Scope> = [] }

pub fn ScopeSet.new() -> ScopeSet { ScopeSet {} }

// True if `scope` matches some name in the set.
pub fn ScopeSet.overlaps(self, scope: Scope) -> Bool {
  at = @position(scope)
  (at > 0 and @scopes[at - 1].contains(scope))
    or (at < @scopes.size and @scopes[at].overlaps(scope))
}

// Adds the names that `scope` matches. It takes the place of any scopes that it contains.
pub fn ScopeSet.insert(edit self, scope: Scope) {
  at = @position(scope)
  if at > 0 and @scopes[at - 1].contains(scope) { return }
  if at < @scopes.size and @scopes[at].contains(scope) { return }
  @scopes.remove_range(at, @end_of_run(scope, at))
  @scopes.insert(at, scope)
}

// Removes the scopes that `scope` contains. A wider one stays, since it stands for other names too.
pub fn ScopeSet.remove_within(edit self, scope: Scope) {
  at = @position(scope)
  @scopes.remove_range(at, @end_of_run(scope, at))
}

// Where `scope` belongs in the order.
fn ScopeSet.position(self, scope: Scope) -> Int {
  @scopes.partition_point(member => member.text < scope.text)
}

// Where the scopes that `scope` contains end, given its position.
fn ScopeSet.end_of_run(self, scope: Scope, start: Int) -> Int {
  require 0 <= start <= @scopes.size

  var end = start
  while end < @scopes.size and scope.contains(@scopes[end]) { end += 1 }

  end
}
