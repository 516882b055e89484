// Watches, changes and notices each refer to one name, or to all the names under a prefix.

pub data Scope { text: Text, is_prefix: Bool }

pub fn Scope.name(take text: Text) -> Scope { Scope { text, is_prefix: false } }

// The empty prefix matches every name.
pub fn Scope.prefix(take text: Text) -> Scope { Scope { text, is_prefix: true } }

// True if every name that `other` matches is matched by this scope too.
pub fn Scope.contains(self, other: Scope) -> Bool {
  if @is_prefix {
    other.text.starts_with(@text)
  } else {
    not other.is_prefix and other.text == @text
  }
}

// True if some name is matched by both. Two scopes never overlap in part.
pub fn Scope.overlaps(self, other: Scope) -> Bool { @contains(other) or other.contains(self) }
