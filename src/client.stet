// What the broker knows about one client, and the rules for what that client is told.
import ./protocol { Reply, Request }
import ./scope { Scope }
import ./scope_set { ScopeSet }

pub type Client {
  pub readonly watches: ScopeSet = ScopeSet(),
  pub readonly notices: ScopeSet = ScopeSet(),  // These have yet to be sent.
}

pub fn Client.new() -> Client { Client {} }

// Does the part of a request that concerns only the client who sent it.
pub fn Client.answer(edit self, request: Request) -> Reply {
  notices = @take_notices()
  match request {
    :watch(name) => @watches.insert(Scope.name(name))
    :changed(_) | :ping => {}
  }

  Reply { notices, watch_count: @watches.scopes.size }
}

// Adds a notice if the change touches a watch, and returns whether it did.
pub fn Client.hear(edit self, change: Scope) -> Bool {
  if not @watches.overlaps(change) { return false }
  @watches.remove_within(change)
  @notices.insert(change)
  true
}

pub fn Client.take_notices(edit self) -> List<Scope> { replace(edit @notices, ScopeSet()).scopes }
