// The names that a claim tries, one set after another.

// Derives an alternative from a preferred name and the number of the attempt, which starts at 2.
// It returns none when there are no more.
pub type Rename = fn(Str, Int) -> Text?

pub type Alternatives { pub readonly preferred: List<Text>, rename: Rename, attempt: Int }

pub fn Alternatives.new(take preferred: List<Text>, take rename: Rename) -> Alternatives {
  Alternatives { preferred, rename, attempt: 0 }
}

// Returns the preferred names first. After that every name is renamed, even one that nobody else
// wanted, so that related names go on matching.
pub fn Alternatives.next(edit self) -> List<Text>? {
  claim if result is some(names) { names.size == @preferred.size }

  @attempt += 1
  if @attempt == 1 { return @preferred }

  var names = List<Text>()
  for name in @preferred { names.push(try @rename(name, @attempt)) }
  names
}
