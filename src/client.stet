// What the broker knows about one client, and the rules for what that client is told.
import ./protocol { Reply, Request }
import ./scope { Scope, any_matches }
import ./scope_set { ScopeSet, is_narrowest_fold, narrowest_in_any_order }
import ./stored

part client_rules

const max_listed_folds = 100
const max_remembered = 32

// How many watches, or unsent notices, a client may have.
pub type Allowance = Int where 1 <= it <= 100_000

pub data Limits {
  watches: Allowance,

  // Past this many, unsent notices are folded as watches are. So a client that falls behind drops
  // more copies than it had to, but misses nothing and isn't disconnected by a burst.
  notices: Allowance = 1000,
}

pub type Client {
  pub readonly limits: Limits,
  pub readonly skips_own: Bool = false,
  pub readonly skips_repeats: Bool = false,
  pub readonly watches: ScopeSet = ScopeSet(),
  pub readonly notices: ScopeSet = ScopeSet(),  // These have yet to be sent.

  // The prefix under which the client is naming again what it holds. Until it has finished, it
  // hears every change there. This isn't among the watches, so nothing counts, folds or ends it.
  pub readonly restatement: Text? = none,

  // While it skips repeats, the latest names that it was sent `stale` for and hasn't watched since,
  // oldest first. It has no copy of these to drop.
  pub readonly remembered: List<Text> = [],

  // The names that the client may have copies of: it has watched them, and since then has neither
  // given them up nor been sent a notice. Only proofs use this, so it takes no memory.
  pub readonly held: ProofOnly<List<Text>> = proof_only([]),

  // The names that it has watched since its last `restate`. This is only for proofs too.
  pub readonly rewatched: ProofOnly<List<Text>> = proof_only([]),
}
  claim @watches.size() <= @limits.watches
  claim @notices.size() <= @limits.notices

  // The broker never loses track of a copy: it's still watched, or its notice is on the way, or an
  // open restatement stands in for its watch.
  claim every name: Text {
    if @held.has(name) {
      @watches.covers(name) or @notices.covers(name) or @would_give_up(name)
    }
  }

  claim @remembered.size <= 32 and (@skips_repeats or @remembered.is_empty())

  // Leaving out a repeat does no harm, since there's no copy to drop and no watch to end.
  claim every name in @remembered {
    not @held.has(name) and not @watches.items().has(Scope.name(name))
  }

  // A name's own watch has fired by the time that its notice waits.
  claim every notice in @notices.items() { notice.is_prefix or not @watches.items().has(notice) }

pub fn Client.new(limits: Limits) -> Client { Client { limits } }

// A restatement can only start over as wide as it was, since the names under it may have no watch.
pub fn Client.may_send(self, request: Request) -> Bool {
  match request {
    :restate(prefix) => @restatement is not some(open) or open.starts_with(prefix)
    :restate_end => @restatement is not none
    :watch(_)
      | :unwatch(_)
      | :changed(_)
      | :skip_own(_)
      | :skip_repeats(_)
      | :list_folds(_)
      | :ping => true
  }
}

// Does the part of a request that concerns only the client who sent it.
pub fn Client.answer(edit self, request: Request) -> Reply {
  proved require @may_send(request)
  claim result.notices == old @notices.items() and @has_right_reply(old self, request, result)
  claim @holds_right_names(old self, request, result)
  claim @has_right_watches(old self, request, result)
  claim @has_right_restatement(old self, request)
  claim @has_right_skips(old self, request, result)

  // A change has been heard already.
  claim if request is :changed(_) { @watches == old @watches }

  // This follows from those above. It's repeated to keep the proof of `Broker.handle` quick.
  claim @has_lost_no_watch(old self, request, result)

  notices = @take_notices()
  var folded: Text? = none, listed_folds = List<Text>()
  match request {
    :watch(name) => folded = @watch(name)
    :unwatch(scope) => @unwatch(scope)
    :skip_own(is_on) => @skips_own = is_on
    :skip_repeats(is_on) => @skip_repeats(is_on)
    :restate(prefix) => @restate(prefix)
    :restate_end => @end_restatement()
    :list_folds(cursor) => listed_folds = @watches.prefixes_after(cursor, max_listed_folds)
    :changed(_) | :ping => {}
  }

  Reply { notices, folded, listed_folds, watch_count: @watches.size() }
}

// Returns the prefix that some watches were folded into, if the name didn't fit.
fn Client.watch(edit self, name: Text) -> Text? {
  proved require @notices.size() == 0
  claim @has_watched(old self, name, result)

  @watches.insert(Scope.name(name))
  spec unfolded = @watches.items()
  folded = @watches.fold_if_over(@limits.watches)

  // The client is about to have a new copy, so the next notice for it is no repeat.
  @remembered.retain(other => other != name)
  @held = proof_only(@held + [name])
  @rewatched = proof_only(@rewatched + [name])

  // The name took a place unless it was covered. Which place it took doesn't affect the fold.
  proof {
    prove unfolded.size == old @watches.size() + Int(not (old @watches).covers(name))
    if folded is some(prefix) {
      narrowest_in_any_order(unfolded, old @watches.items() + [Scope.name(name)], prefix)
    }
  }

  folded
}

fn Client.unwatch(edit self, scope: Scope) {
  claim every name: Text {
    @held.has(name) == ((old @held).has(name) and not scope.matches(name))
  }

  @watches.remove_within(scope)
  @held = proof_only(@held.filter(name => not scope.matches(name)))
}

fn Client.skip_repeats(edit self, is_on: Bool) {
  @skips_repeats = is_on
  if not is_on { @remembered.clear() }
}

fn Client.restate(edit self, prefix: Text) {
  proved require @restatement is not some(open) or open.starts_with(prefix)

  scope = Scope.prefix(stored.copy_of(prefix))
  @watches.remove_within(scope)
  @restatement = scope.text
  @rewatched = proof_only([])
}

fn Client.end_restatement(edit self) {
  claim every name: Text {
    @held.has(name) == ((old @held).has(name) and not (old self).would_give_up(name))
  }

  @held = proof_only(@held.filter(name => not @would_give_up(name)))
  @restatement = none
}

// Adds a notice if the change touches a watch or the restatement, and isn't one that the client
// skips. Returns whether it did.
pub fn Client.hear(edit self, change: Scope, is_own: Bool) -> Bool {
  spec is_skipped = is_own and old @skips_own
  spec touches_watch = any watch in old @watches.items() { watch.overlaps(change) }
  spec touches_restatement = old @restatement is some(open) and Scope.prefix(open).overlaps(change)
  claim result
    == (not is_skipped
      and not (old self).is_repeat(change)
      and (touches_watch or touches_restatement))
  claim result == (old self).is_owed_notice(change, is_own)
  claim result or identical(self, old self)
  claim @has_heard(old self, change, is_own)

  // The rest follow from `has_heard` and the claims on Client, and are repeated for the callers'
  // proofs. No notice is missed, and none that's waiting is lost.
  claim every name: Text {
    if (old @held).has(name) and change.matches(name) and not is_skipped { @notices.covers(name) }
  }

  claim every name: Text {
    if (old @notices).covers(name) { @notices.covers(name) }
  }

  claim every name: Text {
    if (old @watches).covers(name) { @watches.covers(name) or change.matches(name) }
  }

  // A repeat ends the same watches as any other change.
  claim is_skipped or @watches.is_without(old @watches, change)

  // A watch on a single name fires once.
  claim if not is_skipped {
    every watch in @watches.items() { watch.is_prefix or not change.matches(watch.text) }
  }

  // A skipped change mustn't use up the watch, since the writer keeps its copy.
  if is_own and @skips_own { return false }
  is_being_restated = @restatement is some(prefix) and change.overlaps_prefix(prefix)
  if not is_being_restated and not @watches.overlaps(change) { return false }
  if not change.is_prefix and @remembered.has(change.text) { return false }

  // A folded watch that's wider than the change stays, for the other names that it stands for.
  @watches.remove_within(change)
  @notices.insert(change)
  _ = @notices.fold_if_over(@limits.notices)
  true
}

pub fn Client.take_notices(edit self) -> List<Scope> {
  claim result == old @notices.items() and @notices.size() == 0
  claim @remembered == (old self).remembered_after(result)
  claim every name: Text {
    @held.has(name) == ((old @held).has(name) and not any_matches(result, name))
  }

  @held = proof_only(@held.filter(name => not @notices.covers(name)))
  notices = replace(edit @notices, ScopeSet()).into_list()
  if @skips_repeats { remember(edit @remembered, notices) }
  notices
}

// Adds the single names among `notices`, and makes room by forgetting the oldest.
fn remember(edit names: List<Text>, notices: [Scope]) {
  proved require names.size <= 32
  claim names == last_32(old names + single_names(notices))
  claim every name in names { (old names).has(name) or notices.has(Scope.name(name)) }

  for notice in notices {
    if notice.is_prefix { continue }
    if names.size == max_remembered { _ = names.remove(0) }
    names.push(stored.copy_of(notice.text))
  }
}
