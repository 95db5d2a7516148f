// A set of related names, and what it means for two names to be the same.

import unicode
import ./rules

// The names are kept as they were typed, and compared by their keys, which ignore case, surrounding
// whitespace and the way that an accent is encoded.
pub type NameSet { pub readonly names: List<Text>, pub readonly keys: Set<Text> }
  claim every name in @names { @keys.has(unicode.name_key(name)) }
  claim every key in @keys {
    any name in @names { unicode.name_key(name) == key }
  }

  claim if @keys.size == @names.size { @names.all_distinct(name => unicode.name_key(name)) }

pub fn NameSet.new(take names: List<Text>) -> NameSet {
  claim result.names == old names

  keys = Set.of(names.map(name => unicode.name_key(name)))
  NameSet { names, keys }
}

pub fn NameSet.overlaps(self, other: NameSet) -> Bool {
  claim result == any key in @keys { other.keys.has(key) }

  @keys.any(key => other.keys.has(key))
}

// Whether two sets have the same name in each place.
pub fn NameSet.is_same_as(self, other: NameSet) -> Bool {
  claim result == rules.are_the_same(@names, other.names)

  // Most sets differ in their keys, which are already worked out.
  @keys == other.keys and @names.map(unicode.name_key) == other.names.map(unicode.name_key)
}

// Whether this set only repeats a name in places where the preferred one does too.
pub fn NameSet.keeps_apart(self, preferred: [Text]) -> Bool {
  proved require preferred.size == @names.size

  claim result == rules.keeps_apart(preferred, @names)

  // Most sets repeat nothing, and needn't have their keys worked out again.
  if @keys.size == @names.size { return true }

  var stands_for = Map<Text, Text>()
  for place, name in @names {
    invariant every i in 0..place {
      stands_for.get(unicode.name_key(@names[i])) == unicode.name_key(preferred[i])
    }

    invariant every key, _ in stands_for {
      any i in 0..place { unicode.name_key(@names[i]) == key }
    }

    original = unicode.name_key(preferred[place])
    if stands_for.get_or_insert(unicode.name_key(name), original) != original { return false }
  }

  true
}

pub proof fn both_sides_see_an_overlap(a: NameSet, b: NameSet) {
  claim a.overlaps(b) == b.overlaps(a)
}
