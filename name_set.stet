// A set of related names, and what it means for two names to be the same.

import unicode

// The names are kept as they were typed, and compared by their keys, which ignore case, surrounding
// whitespace and the way that an accent is encoded.
pub type NameSet { pub readonly names: List<Text>, pub readonly keys: Set<Text> }
  claim every name in @names { @keys.has(unicode.name_key(name)) }
  claim every key in @keys {
    any name in @names { unicode.name_key(name) == key }
  }

pub fn NameSet.new(take names: List<Text>) -> NameSet {
  claim result.names == old names

  keys = Set.of(names.map(name => unicode.name_key(name)))
  NameSet { names, keys }
}

pub fn NameSet.overlaps(self, other: NameSet) -> Bool {
  claim result == any key in @keys { other.keys.has(key) }

  @keys.any(key => other.keys.has(key))
}

pub proof fn both_sides_see_an_overlap(a: NameSet, b: NameSet) {
  claim a.overlaps(b) == b.overlaps(a)
}
