// The terms in which the claims on Client and Broker are written, by topic. Only proofs use them.
// In each, `before` is the client as it was.
part of client

// ---- Holding a name

// What it means to hold a name, once a request has had its reply. A notice in the reply comes
// before the answer, so it doesn't end a watch that the request makes.
pub spec fn Client.holds_after(self, request: Request, reply: Reply, name: Text) -> Bool {
  is_given_up = (request is :unwatch(scope) and scope.matches(name))
    or (request is :restate_end and @would_give_up(name))
  request == :watch(name)
    or (@held.has(name) and not is_given_up and not any_matches(reply.notices, name))
}

// ---- What a change does

pub spec fn Client.is_repeat(self, change: Scope) -> Bool {
  @skips_repeats and not change.is_prefix and @remembered.has(change.text)
}

// True if the change is to a name that the client watches or is restating, and isn't one it skips.
pub spec fn Client.is_owed_notice(self, change: Scope, is_own: Bool) -> Bool {
  not (is_own and @skips_own) and not @is_repeat(change) and any name: Text {
    change.matches(name) and (@watches.covers(name) or @is_under_restatement(name))
  }
}

// True if `notices` report the change and all that was waiting. They report nothing else, unless
// the client had no room for another.
pub spec fn Client.is_told(self, notices: [Scope], change: Scope) -> Bool {
  every name: Text {
    if change.matches(name) or @notices.covers(name) {
      any_matches(notices, name)
    } else {
      @notices.size() == @limits.notices or not any_matches(notices, name)
    }
  }
}

// All that a change does to a client, whoever announces it and at whichever address.
pub spec fn Client.has_heard(self, before: Client, change: Scope, is_own: Bool) -> Bool {
  opaque
  if not before.is_owed_notice(change, is_own) { return identical(self, before) }
  before.is_told(@notices.items(), change)
    and @watches.is_without(before.watches, change)
    and @held == before.held
    and @skips_own == before.skips_own
    and @restatement == before.restatement
    and @rewatched == before.rewatched
    and @skips_repeats == before.skips_repeats
    and @remembered == before.remembered
}

// True if the reply has just the notices that were waiting. If the request is a change, the client
// hears that first, and is left with the notices and the watches that hearing it gave.
pub spec fn Client.has_right_notices(self, before: Client, request: Request, reply: Reply) -> Bool {
  :changed(change) = request else return reply.notices == before.notices.items()
  any heard: Client {
    heard.has_heard(before, change, is_own: true)
      and reply.notices == heard.notices.items()
      and @watches == heard.watches
  }
}

// ---- Watches

// All that a watch on `name` does to a client's watches. They're folded only if there's no room for
// the name, and then they widen by just the narrowest shared prefix.
pub spec fn Client.has_watched(self, before: Client, name: Text, folded: Text?) -> Bool {
  opaque
  is_over = before.watches.size() == before.limits.watches and not before.watches.covers(name)
  is_fold_right = match folded {
    some(prefix) =>
      is_over and is_narrowest_fold(before.watches.items() + [Scope.name(name)], prefix)
    none => not is_over
  }

  is_fold_right and every other: Text {
    is_added = other == name or (folded is some(prefix) and other.starts_with(prefix))
    @watches.covers(other) == (before.watches.covers(other) or is_added)
  }
}

// ---- Restating

pub spec fn Client.is_under_restatement(self, name: Str) -> Bool {
  @restatement is some(prefix) and name.starts_with(prefix)
}

// True if `restate-end` would give the name up.
pub spec fn Client.would_give_up(self, name: Text) -> Bool {
  @is_under_restatement(name) and not @rewatched.has(name)
}

// All that an answered request does to the restatement of a client.
pub spec fn Client.has_right_restatement(self, before: Client, request: Request) -> Bool {
  match request {
    :restate(prefix) => @restatement == prefix and @rewatched.is_empty()
    :restate_end => @restatement is none
    :watch(name) => @restatement == before.restatement and @rewatched == before.rewatched + [name]
    :unwatch(_) | :changed(_) | :skip_own(_) | :skip_repeats(_) | :list_folds(_) | :ping =>
      @restatement == before.restatement and @rewatched == before.rewatched
  }
}

// ---- Skipping

spec fn single_names(notices: [Scope]) -> [Text] {
  notices.filter(notice => not notice.is_prefix).map(notice => notice.text)
}

spec fn last_32(names: [Text]) -> [Text] { names[max(names.size - 32, 0)..] }

// The names that are remembered once `notices` have been sent.
pub spec fn Client.remembered_after(self, notices: [Scope]) -> [Text] {
  if @skips_repeats { last_32(@remembered + single_names(notices)) } else { [] }
}

// All that an answered request does to the repeats that a client skips. The reply's notices are
// sent before the request takes effect.
pub spec fn Client.has_remembered(
  self,
  before: Client,
  request: Request,
  notices: [Scope],
) -> Bool {
  names = before.remembered_after(notices)
  if request is :skip_repeats(is_on) {
    return @skips_repeats == is_on and @remembered == if is_on { names } else { [] }
  }

  @skips_repeats == before.skips_repeats
    and @remembered
      == if request is :watch(name) { names.filter(other => other != name) } else { names }
}
