// The names that a client has been told to drop. The scripts and the scenes both use this.

pub type Told {
  names: Set<Text> = Set(),
  prefixes: Set<Text> = Set(),
  prefix_sizes: Set<Int> = Set(),  // With these, `covers` needn't try every prefix.
}

pub fn Told.new(lines: [Str] = []) -> Told {
  var told = Told {}
  for line in lines { told.add(line) }

  told
}

pub fn Told.add(edit self, line: Str) {
  match line.cut(' ') {
    ("stale", some(name)) => @names.add(name)
    ("stale-prefix", some(prefix)) => {
      @prefixes.add(prefix)
      @prefix_sizes.add(prefix.size)
    }
    else => panic("a line isn't a notice")
  }
}

pub fn Told.covers(self, name: Str) -> Bool {
  @names.has(name) or @prefix_sizes.any(size => @prefixes.has(name.first_bytes(size)))
}
