// The lines that clients send and receive. README.md describes them.
import ./scope { Scope }

pub const max_name_size = 1024
pub const max_line_size = max_name_size + 32  // There's room for any verb, and the line's end.

pub type Request = watch(Text) | unwatch(Scope) | changed(Scope) | skip_own(Bool) | ping

// The answer to a request, and the notices that have to reach the client before it.
pub data Reply {
  notices: List<Scope>,
  folded: Text? = none,  // the prefix that some watches were folded into, to make room
  watch_count: Size,
}

pub fn parse_request(line: [u8]) -> Request? {
  (verb, rest) = (try line.utf8()).cut(' ')
  text = rest else ""

  // Other clients are sent this text, so no part of it may pass for another word or line.
  if text.size > max_name_size or text.chars.any(c => c == ' ' or c.is_unsafe_to_print()) {
    return none
  }

  match verb {
    "watch" if text != "" => :watch(text)
    "unwatch" if text != "" => :unwatch(Scope.name(text))
    "unwatch-prefix" => :unwatch(Scope.prefix(text))
    "changed" if text != "" => :changed(Scope.name(text))
    "changed-prefix" => :changed(Scope.prefix(text))
    "skip-own" if text is "on" | "off" => :skip_own(text == "on")
    "ping" if text == "" => :ping
    else => none
  }
}

pub fn format_notices(notices: [Scope]) -> Text {
  var lines = ""
  for notice in notices {
    verb = if notice.is_prefix { "stale-prefix" } else { "stale" }
    lines.add("{verb} {notice.text}\n")
  }

  lines
}

pub fn format_reply(reply: Reply) -> Text {
  var lines = format_notices(reply.notices)
  if reply.folded is some(prefix) { lines.add("folded {prefix}\n") }
  lines.add("ok {reply.watch_count}\n")
  lines
}
