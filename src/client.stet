// What the broker knows about one client, and the rules for what that client is told.
import ./protocol { Reply, Request }
import ./scope { Scope }
import ./scope_set { ScopeSet }

// How many watches, or unsent notices, a client may have.
pub type Allowance = Int where 1 <= it <= 100_000

pub data Limits {
  watches: Allowance,

  // Past this many, unsent notices are folded as watches are. So a client that falls behind drops
  // more copies than it had to, but misses nothing and isn't disconnected by a burst.
  notices: Allowance = 1000,
}

pub type Client {
  pub readonly limits: Limits,
  pub readonly skips_own: Bool = false,
  pub readonly watches: ScopeSet = ScopeSet(),
  pub readonly notices: ScopeSet = ScopeSet(),  // These have yet to be sent.
}

pub fn Client.new(limits: Limits) -> Client { Client { limits } }

// Does the part of a request that concerns only the client who sent it.
pub fn Client.answer(edit self, request: Request) -> Reply {
  notices = @take_notices()
  var folded: Text? = none
  match request {
    :watch(name) => {
      @watches.insert(Scope.name(name))
      folded = @watches.fold_if_over(@limits.watches)
    }
    :unwatch(scope) => @watches.remove_within(scope)
    :skip_own(is_on) => @skips_own = is_on
    :changed(_) | :ping => {}
  }

  Reply { notices, folded, watch_count: @watches.scopes.size }
}

// Adds a notice if the change touches a watch, and returns whether it did.
pub fn Client.hear(edit self, change: Scope, is_own: Bool) -> Bool {
  // A skipped change mustn't use up the watch, since the writer keeps its copy.
  if is_own and @skips_own { return false }
  if not @watches.overlaps(change) { return false }

  // A folded watch that's wider than the change stays, for the other names that it stands for.
  @watches.remove_within(change)
  @notices.insert(change)
  _ = @notices.fold_if_over(@limits.notices)
  true
}

pub fn Client.take_notices(edit self) -> List<Scope> { replace(edit @notices, ScopeSet()).scopes }
