// Tests write a name as "ab", and a prefix as "ab*".
import ./scope { Scope }

pub fn scope_of(word: Str) -> Scope {
  if word.strip_suffix("*") is some(prefix) { Scope.prefix(prefix) } else { Scope.name(word) }
}

pub fn show(scopes: [Scope]) -> Text {
  scopes.map(each => if each.is_prefix { "{each.text}*" } else { each.text }).join(" ")
}
