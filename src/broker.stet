// The state that all connections share. It's edited in place, because a draft from shared_state
// would copy all of a client's watches for each request. A panic here would end the process.
must only panic explicitly

import tasks
import ./client { Client, Limits }
import ./protocol { Reply, Request }
import ./scope { Scope, any_matches }

const notice_added = tasks.Notify.new()

pub shared port Hub = Broker { join, leave, handle, has_notices, take_notices }

pub type Broker { limits: Limits, clients: Map<Int, Client> = Map(), next_id: Int = 0 }
  claim every id, client in @clients { id < @next_id and client.limits == @limits }

pub fn Broker.new(limits: Limits) -> Broker { Broker { limits } }

// What a client's task waits on, to learn that it has notices to send.
pub fn notice_signal(id: Int) -> tasks.Notify { notice_added.derive(id) }

// Returns the new client's id, which is never used again.
pub fn Broker.join(edit self) -> Int {
  claim not (old @clients).has(result) and @clients.has(result)

  id = @next_id
  @next_id += 1
  @clients[id] = Client(@limits)
  id
}

pub fn Broker.leave(edit self, id: Int) { @clients.swap_remove(id) }

// The reply is made in the same step as the request, so a notice that comes before the answer to a
// watch is never about a later change.
pub fn Broker.handle(edit self, sender: Int, request: Request) -> Reply {
  claim every _, client in @clients { client.watches.scopes.size <= @limits.watches }
  claim if request is :watch(name) { @clients[sender].held.has(name) }

  // The sender goes on holding each name until it gives it up, or is sent a notice for it.
  claim every name: Text {
    @clients[sender].held.has(name) == (old @clients)[sender].holds_after(request, result, name)
  }

  // Nobody's request disconnects another client, or alters what it holds or skips.
  claim every id, client in old @clients {
    id == sender
      or (@clients.get(id) is some(after)
        and after.held == client.held
        and after.skips_own == client.skips_own)
  }

  // Everyone else who holds a changed name has a notice waiting, even if they skip their own.
  claim if request is :changed(change) {
    every id, client in old @clients {
      every name: Text {
        if id != sender and client.held.has(name) and change.matches(name) {
          @clients[id].notices.covers(name)
        }
      }
    }
  }

  // A writer's skipped change costs it no watch, and adds no notice.
  claim if request is :changed(_) and (old @clients)[sender].skips_own {
    @clients[sender].watches == (old @clients)[sender].watches
      and result.notices == (old @clients)[sender].notices.scopes
  }

  if request is :changed(change) { @announce(sender, change) }
  @client(sender).answer(request)
}

pub fn Broker.has_notices(self, id: Int) -> Bool { not @client(id).notices.scopes.is_empty() }

pub fn Broker.take_notices(edit self, id: Int) -> List<Scope> {
  // A name only stops being held if its notice is among those to be sent.
  claim every name: Text {
    @clients[id].held.has(name)
      == ((old @clients)[id].held.has(name) and not any_matches(result, name))
  }

  @client(id).take_notices()
}

fn Broker.announce(edit self, writer: Int, change: Scope) {
  for id, edit client in @clients {
    if client.hear(change, is_own: id == writer) { notice_signal(id).wake_all() }
  }
}

fn Broker.client(self, id: Int) -> edit Client {
  @clients.get(id) else panic("an id is only used between its join and its leave")
}
