// The lines that clients send and receive. README.md describes them.
import ./scope { Scope }

pub const max_name_size = 1024
pub const max_line_size = max_name_size + 32  // There's room for any verb, and the line's end.

pub type Request =
  | watch(Text)
  | unwatch(Scope)
  | changed(Scope)
  | skip_own(Bool)
  | skip_repeats(Bool)
  | restate(Text)
  | restate_end
  | list_folds(Text)  // those after this prefix, or from the first if it's empty
  | ping

// The answer to a request, and the notices that have to reach the client before it.
pub data Reply {
  notices: List<Scope>,
  folded: Text? = none,  // the prefix that some watches were folded into, to make room
  listed_folds: List<Text> = [],
  watch_count: Size,
}

// The only characters that a name can't hold: the space, the control characters, the line and
// paragraph separators, and the marks of direction.
spec fn is_barred(c: Char) -> Bool {
  Int(c) is 0..=0x20 | 0x7f..=0x9f | 0x2028 | 0x2029
    or Int(c) is 0x61c | 0x200e | 0x200f | 0x202a..=0x202e | 0x2066..=0x2069
}

// True if the line is the verb and then a text that could be sent on as one word of a line.
spec fn has_words(line: [u8], verb: Str, text: Str) -> Bool {
  is_one_word = text.size <= 1024 and every c in text.chars { not is_barred(c) }
  is_one_word and (line == verb.bytes + [' '] + text.bytes or (text == "" and line == verb.bytes))
}

// The table of requests in README.md.
spec fn spells(line: [u8], request: Request) -> Bool {
  match request {
    :watch(name) => name != "" and has_words(line, "watch", name)
    :unwatch(scope) if scope.is_prefix => has_words(line, "unwatch-prefix", scope.text)
    :unwatch(scope) => scope.text != "" and has_words(line, "unwatch", scope.text)
    :changed(scope) if scope.is_prefix => has_words(line, "changed-prefix", scope.text)
    :changed(scope) => scope.text != "" and has_words(line, "changed", scope.text)
    :skip_own(is_on) => has_words(line, "skip-own", if is_on { "on" } else { "off" })
    :skip_repeats(is_on) => has_words(line, "skip-repeats", if is_on { "on" } else { "off" })
    :restate(prefix) => has_words(line, "restate", prefix)
    :restate_end => has_words(line, "restate-end", "")
    :list_folds(cursor) => has_words(line, "list-folds", cursor)
    :ping => has_words(line, "ping", "")
  }
}

// The library also counts some characters for private use as unsafe, since it escapes file names
// with them. They're harmless in a line.
fn is_control(c: Char) -> Bool {
  c.is_unsafe_to_print() and c is not '\u{10fe80}'..='\u{10feff}'
}

pub fn parse_request(line: [u8]) -> Request? {
  claim if result is some(request) { spells(line, request) }
  claim every request: Request {
    if spells(line, request) { result == request }
  }

  (verb, rest) = (try line.utf8()).cut(' ')
  text = rest else ""

  // Other clients are sent this text, so no part of it may pass for another word or line.
  if text.size > max_name_size or text.chars.any(c => c == ' ' or is_control(c)) { return none }

  match verb {
    "watch" if text != "" => :watch(text)
    "unwatch" if text != "" => :unwatch(Scope.name(text))
    "unwatch-prefix" => :unwatch(Scope.prefix(text))
    "changed" if text != "" => :changed(Scope.name(text))
    "changed-prefix" => :changed(Scope.prefix(text))
    "skip-own" if text is "on" | "off" => :skip_own(text == "on")
    "skip-repeats" if text is "on" | "off" => :skip_repeats(text == "on")
    "restate" => :restate(text)
    "restate-end" if text == "" => :restate_end
    "list-folds" => :list_folds(text)
    "ping" if text == "" => :ping
    else => none
  }
}

spec fn line_of(verb: Str, text: Str) -> [u8] { verb.bytes + [' '] + text.bytes + ['\n'] }

spec fn notice_lines(notices: [Scope]) -> [u8] {
  notices.flat_map(
    notice => line_of(if notice.is_prefix { "stale-prefix" } else { "stale" }, notice.text)
  )
}

pub fn format_notices(notices: [Scope]) -> Text {
  claim result.bytes == notice_lines(notices)

  var lines = ""
  for notice in notices {
    verb = if notice.is_prefix { "stale-prefix" } else { "stale" }
    lines.add("{verb} {notice.text}\n")
  }

  lines
}

pub fn format_reply(reply: Reply) -> Text {
  spec fold_line = if reply.folded is some(prefix) { line_of("folded", prefix) } else { [] }
  spec listing = reply.listed_folds.flat_map(prefix => line_of("has-fold", prefix))
  claim result.bytes
    == notice_lines(reply.notices) + fold_line + listing + line_of("ok", "{reply.watch_count}")

  var lines = format_notices(reply.notices)
  if reply.folded is some(prefix) { lines.add("folded {prefix}\n") }
  for prefix in reply.listed_folds { lines.add("has-fold {prefix}\n") }
  lines.add("ok {reply.watch_count}\n")
  lines
}
