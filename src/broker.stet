// The state that all connections share. It's edited in place, because a draft from shared_state
// would copy all of a client's watches for each request. A panic here would end the process.
//
// The claims cite the rules in NOTES.md by number. Their terms for one client are in
// client_rules.stet.
must only panic explicitly

import tasks
import ./client { Client, Limits }
import ./protocol { Reply, Request }
import ./scope { Scope, any_matches }

const notice_added = tasks.Notify.new()

pub shared port Hub = Broker { join, leave, handle, publish, has_notices, take_notices }

pub type Broker { limits: Limits, clients: Map<Int, Client> = Map(), next_id: Int = 0 }
  claim every id, client in @clients { id < @next_id and client.limits == @limits }

  // The allowance never changes, and no id comes round again.
  claim every pub method { @limits == old @limits and @next_id >= old @next_id }

pub fn Broker.new(limits: Limits) -> Broker {
  claim result.limits == limits and result.clients.is_empty()

  Broker { limits }
}

// True if the clients other than `id` are exactly those that there were `before`.
spec fn Broker.keeps_others(self, before: Broker, id: Int) -> Bool {
  every other: Int {
    other == id or identical(@clients.get(other), before.clients.get(other))
  }
}

spec fn Broker.has_same_ids(self, before: Broker) -> Bool {
  every id: Int { @clients.has(id) == before.clients.has(id) }
}

// The next three say what a change does. Its `writer` is none if it came from the writers' address.

// True if every client but the writer has heard the change, and nothing else has happened to it.
spec fn Broker.have_others_heard(self, before: Broker, change: Scope, writer: Int?) -> Bool {
  every id, client in before.clients {
    id == writer
      or (@clients.get(id) is some(after) and after.has_heard(client, change, is_own: false))
  }
}

// The harm: everyone but the writer who holds a changed name has a notice waiting, whatever it has
// folded, skips or is restating.
spec fn Broker.has_told_holders(self, before: Broker, change: Scope, writer: Int?) -> Bool {
  every id, client in before.clients {
    every name: Text {
      if id != writer and client.held.has(name) and change.matches(name) {
        @clients.get(id) is some(after) and after.notices.covers(name)
      }
    }
  }
}

// True if the change has used up just the watches that it covers, even where it was a repeat. So
// nobody is left with a watch on a name that has changed, but for a writer that skipped it.
spec fn Broker.has_used_up_watches(self, before: Broker, change: Scope, writer: Int?) -> Bool {
  every id, client in before.clients {
    (id == writer and client.skips_own)
      or (@clients.get(id) is some(after)
        and after.watches.is_without(client.watches, change)
        and every watch in after.watches.items() {
          watch.is_prefix or not change.matches(watch.text)
        })
  }
}

// What a client's task waits on, to learn that it has notices to send.
pub fn notice_signal(id: Int) -> tasks.Notify { notice_added.derive(id) }

// Returns the new client's id, which is never used again.
pub fn Broker.join(edit self) -> Int {
  claim not (old @clients).has(result) and @clients.has(result)
  claim old @next_id <= result and @keeps_others(old self, result)
  claim @clients[result].watches.size() == 0 and @clients[result].notices.size() == 0
  claim not @clients[result].skips_own and @clients[result].restatement is none
  claim not @clients[result].skips_repeats and @clients[result].remembered.is_empty()

  id = @next_id
  @next_id += 1
  @clients[id] = Client(@limits)
  id
}

pub fn Broker.leave(edit self, id: Int) {
  claim not @clients.has(id) and @keeps_others(old self, id)

  @clients.swap_remove(id)
}

// The reply is made in the same step as the request, so a notice that comes before the answer to a
// watch is never about a later change. There's no reply to a request that's refused.
pub fn Broker.handle(edit self, sender: Int, request: Request) -> Reply? {
  spec before = (old @clients)[sender]

  // Only a request that's out of turn is refused, and then nothing changes.
  claim (result is none) == before.is_out_of_turn(request)
  claim if result is none { identical(self, old self) }
  claim if result is some(reply) { @clients[sender].has_right_reply(before, request, reply) }

  // Rule 1, no missed notice.
  claim if request is :changed(change) { @has_told_holders(old self, change, sender) }
  claim if result is some(reply) { @clients[sender].holds_right_names(before, request, reply) }
  claim if result is some(reply) { @clients[sender].has_lost_no_watch(before, request, reply) }

  // Rule 2, no needless notice.
  claim if request is :changed(change) { @have_others_heard(old self, change, sender) }
  claim if result is some(reply) { @clients[sender].has_right_notices(before, request, reply) }

  // Rule 3, a watch fires once.
  claim if request is :changed(change) { @has_used_up_watches(old self, change, sender) }

  // Rule 4, the allowance.
  claim every _, client in @clients { client.watches.size() <= @limits.watches }

  // Rule 5, the narrowest fold.
  claim if result is some(reply) { @clients[sender].has_right_watches(before, request, reply) }

  // Rule 6, restating. Rule 5's claim says which watches it ends.
  claim result is none or @clients[sender].has_right_restatement(before, request)
  claim if result is some(reply) { @clients[sender].has_dropped_no_name(before, request, reply) }

  // Rule 7, repeats. Rule 2's claims say which notices are left out.
  claim if result is some(reply) { @clients[sender].has_right_skips(before, request, reply) }

  // Rule 8, other clients. Only a change does anything to them, and nothing adds or removes one.
  claim request is :changed(_) or @keeps_others(old self, sender)
  claim @has_same_ids(old self)

  if not @client(sender).may_send(request) { return none }
  if request is :changed(change) { @announce(sender, change) }
  @client(sender).answer(request)
}

// Announces a change from the writers' address, which is no client's own.
pub fn Broker.publish(edit self, change: Scope) {
  // Rule 1, no missed notice.
  claim @has_told_holders(old self, change, writer: none)

  // Rules 2 and 7, no needless notice, and repeats.
  claim @have_others_heard(old self, change, writer: none)

  // Rule 3, a watch fires once.
  claim @has_used_up_watches(old self, change, writer: none)

  // Rule 9, the writers' address. A writer there never becomes a client.
  claim @has_same_ids(old self)

  @announce(none, change)
}

pub fn Broker.has_notices(self, id: Int) -> Bool {
  claim result == (@clients[id].notices.size() > 0)

  @client(id).notices.size() > 0
}

pub fn Broker.take_notices(edit self, id: Int) -> List<Scope> {
  spec before = (old @clients)[id]
  claim result == before.notices.items() and @clients[id].notices.size() == 0
  claim @clients[id].watches == before.watches and @clients[id].skips_own == before.skips_own

  // Rule 1, no missed notice. A name only stops being held if its notice is among those to be sent.
  claim every name: Text {
    @clients[id].held.has(name) == (before.held.has(name) and not any_matches(result, name))
  }

  // Rule 6, restating.
  claim @clients[id].restatement == before.restatement
  claim @clients[id].rewatched == before.rewatched

  // Rule 7, repeats.
  claim @clients[id].skips_repeats == before.skips_repeats
  claim @clients[id].remembered == before.remembered_after(result)

  // Rule 8, other clients.
  claim @keeps_others(old self, id)

  @client(id).take_notices()
}

fn Broker.announce(edit self, writer: Int?, change: Scope) {
  claim @has_same_ids(old self)
  claim every id, client in old @clients {
    @clients[id].has_heard(client, change, is_own: id == writer)
  }

  // The rest follow from `has_heard`. They're repeated to keep the callers' proofs quick.
  claim @has_told_holders(old self, change, writer)
  claim @has_used_up_watches(old self, change, writer)
  claim every id, client in old @clients {
    every name: Text {
      if client.watches.covers(name) and not @clients[id].watches.covers(name) {
        change.matches(name) and @clients[id].notices.covers(name)
      }
    }
  }

  for id, edit client in @clients {
    if client.hear(change, is_own: id == writer) { notice_signal(id).wake_all() }
  }
}

fn Broker.client(self, id: Int) -> edit Client {
  @clients.get(id) else panic("an id is only used between its join and its leave")
}
