// Compares the broker with a slow model, through the lines that clients send and receive. The model
// shares no code with the broker. It writes a name as "ab" and a prefix as "ab*", and compares them
// by listing the names that they match.
import random
import sim

// Requests use up to three letters. The fourth tells a prefix from the name with the same text.
const letters: List<Text> = ["a", "è", "é"]
const all_names: List<Text> = words_up_to(4)

fn words_up_to(size: Int) -> List<Text> {
  var words: List<Text> = [""]
  if size == 0 { return words }
  for rest in words_up_to(size - 1) { words.append(letters.map(letter => letter + rest)) }

  words
}

fn matches(pattern: Str, name: Str) -> Bool {
  if pattern.strip_suffix("*") is some(prefix) { name.starts_with(prefix) } else { name == pattern }
}

fn includes(outer: Str, inner: Str) -> Bool {
  all_names.all(name => not matches(inner, name) or matches(outer, name))
}

type Model {
  allowance: Int,
  watches: List<Text> = [],
  restatement: Text? = none,
  skips_own: Bool = false,
  dropped: List<Text>? = none,  // newest first, and none unless it skips repeats
  output: Text = "",
}

fn Model.refuses(self, verb: Str, text: Str) -> Bool {
  open = @restatement else return verb == "restate-end"
  verb == "restate" and not includes("{text}*", open)
}

fn Model.forget(edit self, pattern: Str) { @watches.retain(watch => not includes(pattern, watch)) }

fn Model.watch(edit self, name: Str) {
  if edit @dropped is some(names) { names.retain(other => other != name) }
  if not @watches.any(watch => matches(watch, name)) { @watches.push(name) }
  if @watches.size <= @allowance { return }

  shared = all_names.filter(prefix => @watches.count(watch => watch.starts_with(prefix)) >= 2)
  narrowest = shared.min_by(prefix => (-prefix.size, prefix[..])) else panic("all share \"\"")
  @forget("{narrowest}*")
  @watches.push("{narrowest}*")
  @output.add("folded {narrowest}\n")
}

fn Model.hear(edit self, change: Str) {
  changed = all_names.filter(name => matches(change, name))
  heard = if @restatement is some(open) { @watches + [open] } else { @watches }
  if not changed.any(name => heard.any(pattern => matches(pattern, name))) { return }
  @forget(change)
  if edit @dropped is some(names) and not change.ends_with("*") {
    if names.has(change) { return }
    names.insert(0, change)
    names.truncate(32)
  }

  @output.add(match change.strip_suffix("*") {
    some(prefix) => "stale-prefix {prefix}\n"
    none => "stale {change}\n"
  })
}

// No allowance here is large enough to fill a page.
fn Model.list_folds(edit self, cursor: Str) {
  for prefix in all_names.sorted() {
    if @watches.has("{prefix}*") and (cursor == "" or prefix > cursor) {
      @output.add("has-fold {prefix}\n")
    }
  }
}

fn pattern_of(verb: Str, text: Str) -> Text {
  if verb.ends_with("-prefix") { "{text}*" } else { "{text}" }
}

fn run_model(edit models: [Model], sender: Int, verb: Str, text: Str) {
  pattern = pattern_of(verb, text)
  match verb.trim_suffix("-prefix") {
    "watch" => models[sender].watch(text)
    "unwatch" => models[sender].forget(pattern)
    "skip-own" => models[sender].skips_own = text == "on"
    "skip-repeats" if text == "on" => models[sender].dropped = models[sender].dropped else []
    "skip-repeats" => models[sender].dropped = none
    "restate" => {
      models[sender].forget("{text}*")
      models[sender].restatement = "{text}*"
    }
    "restate-end" => models[sender].restatement = none
    "list-folds" => models[sender].list_folds(text)
    "changed" => {
      for id, edit model in models {
        if id != sender or not model.skips_own { model.hear(pattern) }
      }
    }
    else => panic("unknown verb")
  }

  models[sender].output.add("ok {models[sender].watches.size}\n")
}

// Most requests are watches, so that clients often reach their allowance.
fn random_request(edit rng: random.Rng) -> (Text, Text) {
  var name = ""
  for _ in 0..=rng.below(3) { name.add(letters[rng.below(letters.size)]) }

  prefix = if rng.below(8) == 0 { "" } else { name[..] }
  match rng.below(21) {
    0 => ("skip-own", if rng.below(3) == 0 { "off" } else { "on" })
    1 => ("unwatch", name)
    2 => ("unwatch-prefix", prefix)
    3 => ("changed-prefix", prefix)
    4..=6 => ("changed", name)
    7 => ("list-folds", prefix)
    8 => ("restate", prefix)
    9 => ("restate-end", "")
    10 => ("skip-repeats", if rng.below(3) == 0 { "off" } else { "on" })
    else => ("watch", name)
  }
}

// Checks that each client is sent what its model says. The sender has had `reply` already.
fn expect_output(edit broker: Broker, ids: [Int], edit models: [Model], sender: Int, reply: Str) {
  for at, edit model in models {
    pushed = protocol.format_notices(broker.take_notices(ids[at]))
    expect model.output == if at == sender { reply + pushed } else { pushed }
    model.output.clear()
  }
}

test "three clients are sent exactly what the model says" (seed: sim.Seed) {
  var rng = random.new(seed)
  allowance = 1 + rng.below(6)
  var broker = Broker(Limits { watches: allowance })
  var models = List.filled(3, Model { allowance })
  var ids = List.filled_by(3, _ => broker.join())

  for _ in 0..200 {
    sender = rng.below(3)
    if rng.below(40) == 0 {  // It reconnects, and starts again with nothing.
      broker.leave(ids[sender])
      ids[sender] = broker.join()
      models[sender] = Model { allowance }
      expect broker.clients.size == 3
    }

    (verb, text) = random_request(edit rng)
    request = protocol.parse_request("{verb} {text}") else panic("the request is valid")
    var reply = ""
    if request is :changed(change) and rng.below(4) == 0 {  // It comes from the writers' address.
      for edit model in models { model.hear(pattern_of(verb, text)) }
      broker.publish(change)
    } else if models[sender].refuses(verb, text) {
      expect broker.handle(ids[sender], request) is none
    } else {
      run_model(edit models, sender, verb, text)
      reply = protocol.format_reply(broker.handle(ids[sender], request) else panic("it's refused"))
    }

    expect_output(edit broker, ids, edit models, sender, reply)
  }
}

// The request that an app which never restates would send in place of this one.
fn without_restating(request: Request) -> Request {
  match request {
    :restate(prefix) => :unwatch(Scope.prefix(prefix))
    :restate_end => :ping
    else => request
  }
}

test "restating leaves just the watches that unwatch-prefix would" (seed: sim.Seed) {
  var rng = random.new(seed)
  limits = Limits { watches: 1 + rng.below(6) }
  var restating = Broker(limits), unwatching = Broker(limits)
  ids = List.filled_by(2, _ => restating.join())
  expect List.filled_by(2, _ => unwatching.join()) == ids

  for _ in 0..500 {
    id = ids[rng.below(2)]
    (verb, text) = random_request(edit rng)
    request = protocol.parse_request("{verb} {text}") else panic("the request is valid")
    if restating.handle(id, request) is none { continue }
    _ = unwatching.handle(id, without_restating(request))
    expect ids.all(
      other => restating.clients[other].watches.into_list()
        == unwatching.clients[other].watches.into_list()
    )
  }
}

// The client mostly listens, under a fold of everything, to more names than can be remembered.
test "a client that skips repeats of many names is sent what the model says" (seed: sim.Seed) {
  var rng = random.new(seed)
  var broker = Broker(Limits { watches: 1 })
  var models = [Model { allowance: 1 }]
  ids = [broker.join()]
  names = words_up_to(3).filter(name => name != "")
  var requests: List<(Text, Text)> = [("watch", "a"), ("watch", "é"), ("skip-repeats", "on")]
  for _ in 0..300 {
    verb = if rng.below(20) == 0 { "watch" } else { "changed" }
    requests.push((verb, names[rng.below(names.size)]))
  }

  for (verb, text) in requests {
    request = protocol.parse_request("{verb} {text}") else panic("the request is valid")
    run_model(edit models, 0, verb, text)
    reply = protocol.format_reply(broker.handle(ids[0], request) else panic("it's refused"))
    expect_output(edit broker, ids, edit models, 0, reply)
  }
}

// The first client skips repeats in one broker and not in its twin. Both read late, so notices
// wait, merge and fold.
test "skipping repeats changes no watch, and nothing that another client is told" (seed: sim.Seed) {
  var rng = random.new(seed)
  limits = Limits { watches: 1 + rng.below(6), notices: 1 + rng.below(6) }
  var skipping = Broker(limits), twin = Broker(limits)
  ids = List.filled_by(2, _ => skipping.join())
  expect List.filled_by(2, _ => twin.join()) == ids

  for _ in 0..500 {
    id = ids[rng.below(2)]
    (verb, text) = random_request(edit rng)
    request = protocol.parse_request("{verb} {text}") else panic("the request is valid")
    reply = skipping.handle(id, request)
    is_left_out = id == ids[0] and request is :skip_repeats(_)
    twin_reply = twin.handle(id, if is_left_out { :ping } else { request })
    expect id == ids[0] or reply == twin_reply
    expect ids.all(
      other => skipping.clients[other].watches.into_list()
        == twin.clients[other].watches.into_list()
    )
  }
}
