// Watches, changes and notices each refer to one name, or to all the names under a prefix.

pub data Scope { text: Text, is_prefix: Bool }

pub fn Scope.name(take text: Text) -> Scope { Scope { text, is_prefix: false } }

// The empty prefix matches every name.
pub fn Scope.prefix(take text: Text) -> Scope { Scope { text, is_prefix: true } }

// What a scope means. The claims are in these terms.
pub spec fn Scope.matches(self, name: Str) -> Bool {
  if @is_prefix { name.starts_with(@text) } else { name == @text }
}

pub spec fn any_matches(scopes: [Scope], name: Str) -> Bool {
  any scope in scopes { scope.matches(name) }
}

// True if every name that `other` matches is matched by this scope too.
pub fn Scope.contains(self, other: Scope) -> Bool {
  claim every name: Text {
    if result and other.matches(name) { @matches(name) }
  }

  // A prefix matches endlessly many names, so a single name never contains one.
  claim result == (@matches(other.text) and (@is_prefix or not other.is_prefix))

  if @is_prefix {
    other.text.starts_with(@text)
  } else {
    not other.is_prefix and other.text == @text
  }
}

// True if some name is matched by both. Two scopes never overlap in part.
pub fn Scope.overlaps(self, other: Scope) -> Bool {
  claim every name: Text {
    if @matches(name) and other.matches(name) { result }
  }

  claim if result {
    any name: Text { @matches(name) and other.matches(name) }
  }

  spec longer = if @text.size > other.text.size { @text } else { other.text }

  // The longer of the two texts is such a name.
  prove if @contains(other) or other.contains(self) { @matches(longer) and other.matches(longer) }
  @contains(other) or other.contains(self)
}

// The same for a prefix, without the copy that making a Scope of it would take.
pub fn Scope.overlaps_prefix(self, prefix: Text) -> Bool {
  claim result == Scope.prefix(prefix).overlaps(self)

  @text.starts_with(prefix) or (@is_prefix and prefix.starts_with(@text))
}
