// The state that all connections share. It's edited in place, because a draft from shared_state
// would copy all of a client's watches for each request. A panic here would end the process.
must only panic explicitly

import tasks
import ./client { Client, Limits }
import ./protocol { Reply, Request }
import ./scope { Scope, any_matches }

const notice_added = tasks.Notify.new()

pub shared port Hub = Broker { join, leave, handle, publish, has_notices, take_notices }

pub type Broker { limits: Limits, clients: Map<Int, Client> = Map(), next_id: Int = 0 }
  claim every id, client in @clients { id < @next_id and client.limits == @limits }

  // The allowance never changes, and no id comes round again.
  claim every pub method { @limits == old @limits and @next_id >= old @next_id }

pub fn Broker.new(limits: Limits) -> Broker {
  claim result.limits == limits and result.clients.is_empty()

  Broker { limits }
}

// True if the clients other than `id` are exactly those that there were `before`.
spec fn Broker.keeps_others(self, before: Broker, id: Int) -> Bool {
  every other: Int {
    other == id or identical(@clients.get(other), before.clients.get(other))
  }
}

spec fn Broker.has_same_ids(self, before: Broker) -> Bool {
  every id: Int { @clients.has(id) == before.clients.has(id) }
}

// The next three say what a change does. Its `writer` is none if it came from the writers' address.

// True if every client but the writer has heard the change, and nothing else has happened to it.
spec fn Broker.have_others_heard(self, before: Broker, change: Scope, writer: Int?) -> Bool {
  every id, client in before.clients {
    id == writer
      or (@clients.get(id) is some(after) and after.has_heard(client, change, is_own: false))
  }
}

// The harm: everyone but the writer who holds a changed name has a notice waiting, whatever it has
// folded, skips or is restating.
spec fn Broker.has_told_holders(self, before: Broker, change: Scope, writer: Int?) -> Bool {
  every id, client in before.clients {
    every name: Text {
      if id != writer and client.held.has(name) and change.matches(name) {
        @clients.get(id) is some(after) and after.notices.covers(name)
      }
    }
  }
}

// True if the change has used up just the watches that it covers, even where it was a repeat. So
// nobody is left with a watch on a name that has changed, but for a writer that skipped it.
spec fn Broker.has_used_up_watches(self, before: Broker, change: Scope, writer: Int?) -> Bool {
  every id, client in before.clients {
    (id == writer and client.skips_own)
      or (@clients.get(id) is some(after)
        and after.watches.is_without(client.watches, change)
        and every watch in after.watches.items() {
          watch.is_prefix or not change.matches(watch.text)
        })
  }
}

// What a client's task waits on, to learn that it has notices to send.
pub fn notice_signal(id: Int) -> tasks.Notify { notice_added.derive(id) }

// Returns the new client's id, which is never used again.
pub fn Broker.join(edit self) -> Int {
  claim not (old @clients).has(result) and @clients.has(result)
  claim old @next_id <= result and @keeps_others(old self, result)
  claim @clients[result].watches.size() == 0 and @clients[result].notices.size() == 0
  claim not @clients[result].skips_own and @clients[result].restatement is none
  claim not @clients[result].skips_repeats and @clients[result].remembered.is_empty()

  id = @next_id
  @next_id += 1
  @clients[id] = Client(@limits)
  id
}

pub fn Broker.leave(edit self, id: Int) {
  claim not @clients.has(id) and @keeps_others(old self, id)

  @clients.swap_remove(id)
}

// The reply is made in the same step as the request, so a notice that comes before the answer to a
// watch is never about a later change. There's no reply to a request that's refused.
pub fn Broker.handle(edit self, sender: Int, request: Request) -> Reply? {
  spec before = (old @clients)[sender]
  claim every _, client in @clients { client.watches.size() <= @limits.watches }
  claim if request is :watch(name) { @clients[sender].held.has(name) }
  claim @clients[sender].skips_own
    == if request is :skip_own(is_on) { is_on } else { before.skips_own }

  // Only a `restate` or a `restate-end` that's out of turn is refused, and then nothing changes.
  claim (result is none) == match request {
    :restate(prefix) => before.restatement is some(open) and not open.starts_with(prefix)
    :restate_end => before.restatement is none
    else => false
  }

  claim if result is some(reply) {
    reply.watch_count == @clients[sender].watches.size()
      // They're in the reply, and aren't sent twice.
      and @clients[sender].notices.size() == 0
  } else {
    identical(self, old self)
  }

  // Only a watch that's over the allowance causes a fold, which is the narrowest and is reported.
  claim if result is some(reply) {
    if request is :watch(name) {
      @clients[sender].has_watched(before, name, reply.folded)
    } else {
      reply.folded is none
    }
  }

  claim if request is :unwatch(scope) { @clients[sender].watches.is_without(before.watches, scope) }

  // Only `list-folds` lists any, and it gives the first 100 after its cursor.
  claim if result is some(reply) {
    if request is :list_folds(cursor) {
      before.watches.has_page(reply.listed_folds, cursor, limit: 100)
    } else {
      reply.listed_folds.is_empty()
    }
  }

  // `restate` ends the watches that `unwatch-prefix` would. Nothing else opens or alters a
  // restatement, and only `restate-end` closes one.
  claim if request is :restate(prefix) and result is not none {
    @clients[sender].watches.is_without(before.watches, Scope.prefix(prefix))
  }

  claim result is none or @clients[sender].has_right_restatement(before, request)

  // The sender remembers the last 32 names that it was sent while skipping repeats. Only `off`, or
  // a watch on that very name, makes it forget one sooner.
  claim if result is some(reply) {
    @clients[sender].has_remembered(before, request, reply.notices)
  }

  // The harm: a name that was being restated is never dropped, except by `restate-end`. That leaves
  // a watch on each held name that was watched again or lies outside, unless its notice is sent.
  claim every name: Text {
    if before.is_under_restatement(name) {
      @clients[sender].is_under_restatement(name) or request is :restate_end
    }
  }

  claim if request is :restate_end and result is some(reply) {
    every name: Text {
      if before.held.has(name)
          and (before.rewatched.has(name) or not before.is_under_restatement(name)) {
        @clients[sender].watches.covers(name) or any_matches(reply.notices, name)
      }
    }
  }

  // The sender goes on holding each name until it gives it up, or is sent a notice for it.
  claim if result is some(reply) {
    every name: Text {
      @clients[sender].held.has(name) == before.holds_after(request, reply, name)
    }
  }

  // The harm, without `held`: a watch is never lost unless it's unwatched, its change is
  // reported, or a restatement takes its place.
  claim every name: Text {
    if before.watches.covers(name) and not @clients[sender].watches.covers(name) {
      (request is :unwatch(scope) and scope.matches(name))
        or (request is :changed(change)
          and change.matches(name)
          and result is some(reply)
          and any_matches(reply.notices, name))
        or (request is :restate(prefix)
          and name.starts_with(prefix)
          and @clients[sender].is_under_restatement(name))
    }
  }

  // Nobody's request adds or disconnects a client. Only a change does anything to the others.
  claim @has_same_ids(old self)
  claim if request is :changed(change) {
    @have_others_heard(old self, change, sender)
  } else {
    @keeps_others(old self, sender)
  }

  claim if result is some(reply) { @clients[sender].has_right_notices(before, request, reply) }
  claim if request is :changed(change) { @has_told_holders(old self, change, sender) }
  claim if request is :changed(change) { @has_used_up_watches(old self, change, sender) }
  claim if request is not :watch(_) | :unwatch(_) | :restate(_) | :changed(_) {
    @clients[sender].watches == before.watches
  }

  if not @client(sender).may_send(request) { return none }
  if request is :changed(change) { @announce(sender, change) }
  @client(sender).answer(request)
}

// Announces a change from the writers' address, which is no client's own.
pub fn Broker.publish(edit self, change: Scope) {
  claim @has_told_holders(old self, change, writer: none)     // Rule 1, no missed notice.
  claim @have_others_heard(old self, change, writer: none)    // Rules 2 and 7, only what's owed.
  claim @has_used_up_watches(old self, change, writer: none)  // Rule 3, a watch fires once.
  claim @has_same_ids(old self)

  @announce(none, change)
}

pub fn Broker.has_notices(self, id: Int) -> Bool {
  claim result == (@clients[id].notices.size() > 0)

  @client(id).notices.size() > 0
}

pub fn Broker.take_notices(edit self, id: Int) -> List<Scope> {
  spec before = (old @clients)[id]
  claim result == before.notices.items() and @clients[id].notices.size() == 0
  claim @clients[id].watches == before.watches and @clients[id].skips_own == before.skips_own
  claim @clients[id].restatement == before.restatement
    and @clients[id].rewatched == before.rewatched
    and @keeps_others(old self, id)
  claim @clients[id].skips_repeats == before.skips_repeats
  claim @clients[id].remembered == before.remembered_after(result)

  // A name only stops being held if its notice is among those to be sent.
  claim every name: Text {
    @clients[id].held.has(name) == (before.held.has(name) and not any_matches(result, name))
  }

  @client(id).take_notices()
}

fn Broker.announce(edit self, writer: Int?, change: Scope) {
  claim @has_same_ids(old self)
  claim every id, client in old @clients {
    @clients[id].has_heard(client, change, is_own: id == writer)
  }

  // These two follow from `has_heard`. They're repeated to keep the callers' proofs quick.
  claim @has_told_holders(old self, change, writer)
  claim @has_used_up_watches(old self, change, writer)

  for id, edit client in @clients {
    if client.hear(change, is_own: id == writer) { notice_signal(id).wake_all() }
  }
}

fn Broker.client(self, id: Int) -> edit Client {
  @clients.get(id) else panic("an id is only used between its join and its leave")
}
