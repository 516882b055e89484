// The terms in which the claims on Client and Broker are written, by topic. Only proofs use them.
// In each, `before` is the client as it was.
part of client

// ---- Replies

// True if the request is a `restate` or a `restate-end` that has to be refused.
pub spec fn Client.is_out_of_turn(self, request: Request) -> Bool {
  match request {
    :restate(prefix) => @restatement is some(open) and not open.starts_with(prefix)
    :restate_end => @restatement is none
    else => false
  }
}

// True if the reply has the true count, and no notice is left to be sent twice. Only a watch
// reports a fold, and only `list-folds` lists any, which are the first 100 after its cursor.
pub spec fn Client.has_right_reply(self, before: Client, request: Request, reply: Reply) -> Bool {
  is_listing_right = if request is :list_folds(cursor) {
    before.watches.has_page(reply.listed_folds, cursor, limit: 100)
  } else {
    reply.listed_folds.is_empty()
  }

  is_listing_right
    and reply.watch_count == @watches.size()
    and @notices.size() == 0
    and (request is :watch(_) or reply.folded is none)
}

// ---- Holding a name

// What it means to hold a name. A client holds it from its watch until it gives it up, or is sent a
// notice for it. A notice in the reply comes before the answer, so it doesn't end a watch that the
// request makes.
pub spec fn Client.holds_right_names(self, before: Client, request: Request, reply: Reply) -> Bool {
  every name: Text {
    is_given_up = (request is :unwatch(scope) and scope.matches(name))
      or (request is :restate_end and before.would_give_up(name))
    is_kept = before.held.has(name) and not is_given_up and not any_matches(reply.notices, name)
    @held.has(name) == (request == :watch(name) or is_kept)
  }
}

// The harm, without `held`: a watch is never lost unless it's unwatched, its change is reported, or
// a restatement takes its place.
pub spec fn Client.has_lost_no_watch(self, before: Client, request: Request, reply: Reply) -> Bool {
  every name: Text {
    if before.watches.covers(name) and not @watches.covers(name) {
      match request {
        :unwatch(scope) => scope.matches(name)
        :changed(change) => change.matches(name) and any_matches(reply.notices, name)
        :restate(prefix) => name.starts_with(prefix) and @is_under_restatement(name)
        else => false
      }
    }
  }
}

// The harm that restating could do: a name under the prefix is never dropped, except by
// `restate-end`. That leaves a watch on each held name that was watched again or lies outside,
// unless its notice is in the reply.
pub spec fn Client.has_dropped_no_name(
  self,
  before: Client,
  request: Request,
  reply: Reply,
) -> Bool {
  every name: Text {
    if request is not :restate_end {
      not before.is_under_restatement(name) or @is_under_restatement(name)
    } else {
      is_wanted = before.rewatched.has(name) or not before.is_under_restatement(name)
      not (before.held.has(name) and is_wanted)
        or @watches.covers(name)
        or any_matches(reply.notices, name)
    }
  }
}

// ---- What a change does

pub spec fn Client.is_repeat(self, change: Scope) -> Bool {
  @skips_repeats and not change.is_prefix and @remembered.has(change.text)
}

// True if the change is to a name that the client watches or is restating, and isn't one it skips.
pub spec fn Client.is_owed_notice(self, change: Scope, is_own: Bool) -> Bool {
  not (is_own and @skips_own) and not @is_repeat(change) and any name: Text {
    change.matches(name) and (@watches.covers(name) or @is_under_restatement(name))
  }
}

// True if `notices` report the change and all that was waiting. They report nothing else, unless
// the client had no room for another.
pub spec fn Client.is_told(self, notices: [Scope], change: Scope) -> Bool {
  every name: Text {
    if change.matches(name) or @notices.covers(name) {
      any_matches(notices, name)
    } else {
      @notices.size() == @limits.notices or not any_matches(notices, name)
    }
  }
}

// All that a change does to a client, whoever announces it and at whichever address.
pub spec fn Client.has_heard(self, before: Client, change: Scope, is_own: Bool) -> Bool {
  opaque
  if not before.is_owed_notice(change, is_own) { return identical(self, before) }
  before.is_told(@notices.items(), change)
    and @watches.is_without(before.watches, change)
    and @held == before.held
    and @skips_own == before.skips_own
    and @restatement == before.restatement
    and @rewatched == before.rewatched
    and @skips_repeats == before.skips_repeats
    and @remembered == before.remembered
}

// True if the reply has just the notices that were waiting. If the request is a change, the client
// hears that first, and is left with the notices and the watches that hearing it gave.
pub spec fn Client.has_right_notices(self, before: Client, request: Request, reply: Reply) -> Bool {
  :changed(change) = request else return reply.notices == before.notices.items()
  any heard: Client {
    heard.has_heard(before, change, is_own: true)
      and reply.notices == heard.notices.items()
      and @watches == heard.watches
  }
}

// ---- Watches

// All that a request does to the sender's watches, apart from a change, which `has_heard` covers.
// `restate` ends those that `unwatch-prefix` would.
pub spec fn Client.has_right_watches(self, before: Client, request: Request, reply: Reply) -> Bool {
  match request {
    :watch(name) => @has_watched(before, name, reply.folded)
    :unwatch(scope) => @watches.is_without(before.watches, scope)
    :restate(prefix) => @watches.is_without(before.watches, Scope.prefix(prefix))
    :changed(_) => true
    :skip_own(_) | :skip_repeats(_) | :restate_end | :list_folds(_) | :ping =>
      @watches == before.watches
  }
}

// All that a watch on `name` does to a client's watches. They're folded only if there's no room for
// the name, and then they widen by just the narrowest shared prefix.
pub spec fn Client.has_watched(self, before: Client, name: Text, folded: Text?) -> Bool {
  opaque
  is_over = before.watches.size() == before.limits.watches and not before.watches.covers(name)
  is_fold_right = match folded {
    some(prefix) =>
      is_over and is_narrowest_fold(before.watches.items() + [Scope.name(name)], prefix)
    none => not is_over
  }

  is_fold_right and every other: Text {
    is_added = other == name or (folded is some(prefix) and other.starts_with(prefix))
    @watches.covers(other) == (before.watches.covers(other) or is_added)
  }
}

// ---- Restating

pub spec fn Client.is_under_restatement(self, name: Str) -> Bool {
  @restatement is some(prefix) and name.starts_with(prefix)
}

// True if `restate-end` would give the name up.
pub spec fn Client.would_give_up(self, name: Text) -> Bool {
  @is_under_restatement(name) and not @rewatched.has(name)
}

// All that an answered request does to the restatement of a client.
pub spec fn Client.has_right_restatement(self, before: Client, request: Request) -> Bool {
  match request {
    :restate(prefix) => @restatement == prefix and @rewatched.is_empty()
    :restate_end => @restatement is none
    :watch(name) => @restatement == before.restatement and @rewatched == before.rewatched + [name]
    :unwatch(_) | :changed(_) | :skip_own(_) | :skip_repeats(_) | :list_folds(_) | :ping =>
      @restatement == before.restatement and @rewatched == before.rewatched
  }
}

// ---- Skipping

spec fn single_names(notices: [Scope]) -> [Text] {
  notices.filter(notice => not notice.is_prefix).map(notice => notice.text)
}

spec fn last_32(names: [Text]) -> [Text] { names[max(names.size - 32, 0)..] }

// The names that are remembered once `notices` have been sent.
pub spec fn Client.remembered_after(self, notices: [Scope]) -> [Text] {
  if @skips_repeats { last_32(@remembered + single_names(notices)) } else { [] }
}

// All that an answered request does to what a client skips. It remembers the last 32 names that it
// was sent while skipping repeats, and only `off`, or a watch on that very name, makes it forget
// one sooner. The reply's notices are sent before the request takes effect.
pub spec fn Client.has_right_skips(self, before: Client, request: Request, reply: Reply) -> Bool {
  names = before.remembered_after(reply.notices)
  remembered = match request {
    :skip_repeats(false) => []
    :watch(name) => names.filter(other => other != name)
    else => names
  }

  skips_own = if request is :skip_own(is_on) { is_on } else { before.skips_own }
  skips_repeats = if request is :skip_repeats(is_on) { is_on } else { before.skips_repeats }
  @skips_own == skips_own and @skips_repeats == skips_repeats and @remembered == remembered
}
