// The names that a claim tries, one set after another.

// Derives an alternative from a preferred name and the number of the attempt, which starts at 2.
// It returns none when there are no more.
pub type Rename = fn(Str, Int) -> Text?

pub type Alternatives {
  pub readonly preferred: List<Text>,
  pub readonly rename: Rename,
  // The number of the latest set, where the preferred one is 1.
  pub readonly attempt: Int,
}
  claim @attempt >= 0

pub fn Alternatives.new(take preferred: List<Text>, take rename: Rename) -> Alternatives {
  Alternatives { preferred, rename, attempt: 0 }
}

// Whether these are the names of the latest attempt, each in its place.
pub spec fn Alternatives.offers(self, names: [Text]) -> Bool {
  if @attempt == 1 { return names == @preferred }

  @attempt > 1
    and names.size == @preferred.size
    and every i, name in @preferred { @rename(name, @attempt) == names[i] }
}

// Returns the preferred names first. After that every name is renamed, even one that nobody else
// wanted, so that related names go on matching.
pub fn Alternatives.next(edit self) -> List<Text>? {
  // No attempt is skipped, each name keeps its place, and only the caller's function ends the
  // search.
  claim @attempt == old @attempt + 1
  claim if result is some(names) {
    @offers(names)
  } else {
    @attempt > 1 and any name in @preferred { @rename(name, @attempt) is none }
  }

  @attempt += 1
  if @attempt == 1 { return @preferred }

  var names = List<Text>()
  for name in @preferred { names.push(try @rename(name, @attempt)) }
  names
}
