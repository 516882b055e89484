// What the broker knows about one client, and the rules for what that client is told.
import ./protocol { Reply, Request }
import ./scope { Scope }
import ./scope_set { ScopeSet }

// How many watches a client may have.
pub type Allowance = Int where 1 <= it <= 100_000

pub type Client {
  pub readonly allowance: Allowance,
  pub readonly skips_own: Bool = false,
  pub readonly watches: ScopeSet = ScopeSet(),
  pub readonly notices: ScopeSet = ScopeSet(),  // These have yet to be sent.
}

pub fn Client.new(allowance: Allowance) -> Client { Client { allowance } }

// Does the part of a request that concerns only the client who sent it.
pub fn Client.answer(edit self, request: Request) -> Reply {
  notices = @take_notices()
  var folded: Text? = none
  match request {
    :watch(name) => folded = @watches.insert_or_fold(Scope.name(name), @allowance)
    :unwatch(scope) => @watches.remove_within(scope)
    :skip_own(is_on) => @skips_own = is_on
    :changed(_) | :ping => {}
  }

  Reply { notices, folded, watch_count: @watches.scopes.size }
}

// Adds a notice if the change touches a watch, and returns whether it did.
pub fn Client.hear(edit self, change: Scope, is_own: Bool) -> Bool {
  // A skipped change mustn't use up the watch, since the writer keeps its copy.
  if is_own and @skips_own { return false }
  if not @watches.overlaps(change) { return false }

  // A folded watch that's wider than the change stays, for the other names that it stands for.
  @watches.remove_within(change)
  @notices.insert(change)
  true
}

pub fn Client.take_notices(edit self) -> List<Scope> { replace(edit @notices, ScopeSet()).scopes }
