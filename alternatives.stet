// The names that a claim tries, one set after another.

// Derives an alternative from a preferred name and the number of the attempt, which starts at 2.
// It returns none when there are no more.
pub type Rename = fn(Str, Int) -> Text?

pub type Alternatives { pub readonly preferred: List<Text>, rename: Rename, attempt: Int }

pub fn Alternatives.new(take preferred: List<Text>, take rename: Rename) -> Alternatives {
  Alternatives { preferred, rename, attempt: 0 }
}

// Returns the preferred names first. After that every name is renamed, even one that nobody else
// wanted, so that related names go on matching.
pub fn Alternatives.next(edit self) -> List<Text>? {
  claim if result is some(names) { names.size == @preferred.size }

  // No attempt is skipped, each name keeps its place, and only the caller's function ends the
  // search.
  claim @attempt == old @attempt + 1
  claim if @attempt == 1 {
    result == @preferred
  } else if result is some(names) {
    every i, name in @preferred { @rename(name, @attempt) == names[i] }
  } else {
    any name in @preferred { @rename(name, @attempt) is none }
  }

  @attempt += 1
  if @attempt == 1 { return @preferred }

  var names = List<Text>()
  for name in @preferred { names.push(try @rename(name, @attempt)) }
  names
}
