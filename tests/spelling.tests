// How names are spelled, and how numbered treats their whitespace.

import nameclaim { numbered }
import unicode
import ./helpers { at, gain_from, hear_taken, new_device, run_until }

test "a name with stray whitespace is used as it's spelled, but numbered without it" {
  name = each("Kitchen ", " Kitchen", "Kitchen\t", "Kitchen\u{a0}")
  var device = new_device()
  _ = device.claim([name], numbered, at(0s))
  is_taken = each(false, true)
  if is_taken {
    expect run_until(edit device, 100ms) == ["0 probe {name}"]
    hear_taken(edit device, "Kitchen", 100ms)
    expect run_until(edit device, 850ms) == gain_from(100, "Kitchen (2)")
  } else {
    expect run_until(edit device, 750ms) == gain_from(0, name)
  }
}

fn with_spaces(name: Str, attempt: Int) -> Text? { " {name} {attempt} " }

test "remembered names and the caller's own alternatives keep their whitespace" {
  var device = new_device()
  _ = device.claim(["Kitchen "], with_spaces, at(0s), remembered: [" Den "])
  for name in [" Den ", "Kitchen ", " Kitchen  2 "] {
    expect run_until(edit device, 0s) == ["0 probe {name}"]
    hear_taken(edit device, name, 0s)
  }
}

test "an inner space tells two names apart" {
  var device = new_device()
  _ = device.claim(["Living Room"], numbered, at(0s))
  first_probe = run_until(edit device, 100ms)
  hear_taken(edit device, "Living  Room", 100ms)
  expect first_probe + run_until(edit device, 1s) == gain_from(0, "Living Room")
  expect device.holder_of("living room", at(1s)) == "m"
  expect device.holder_of("Living  Room", at(1s)) == "z"
}

expect numbered("Living  Room", 2) == "Living  Room (2)"

fn numbered_key(name: Str, attempt: Int) -> Text? {
  numbered(name, attempt).map(renamed => unicode.name_key(renamed))
}

test "numbering drops just the characters that comparing names ignores" {
  set_time_limit(120s)
  for code in 0..0x11_0000 {
    char = Char.of(u32(code)) else continue
    name = "{char}a{char}"
    expect numbered(name, 2) == if unicode.name_key(name) == "a" { "a (2)" } else { "{name} (2)" }
  }
}

// Each row has three spellings of one piece of a name.
const pieces: List<List<Text>> = [
  ["k", "K", "\u{212a}"],
  ["é", "É", "e\u{301}"],
  ["σ", "Σ", "ς"],
  ["\u{301}", "\u{301}", "\u{341}"],
  [" ", " ", " "],
]

const margins: List<Text> = ["", " ", "\t\n", "\u{a0}", "\u{3000} "]

type Pick = Int where 0 <= it < 5
type Variant = Int where 0 <= it < 3

test "two spellings of a name are still one name when they're given the same number" (
  parts: [(Pick, Variant)],
  before: Pick,
  after: Pick,
  attempt: Int,
) {
  plain = parts.map(((piece, _)) => pieces[piece][0]).join("")
  varied = parts.map(((piece, variant)) => pieces[piece][variant]).join("")
  padded = "{margins[before]}{varied}{margins[after]}"
  expect unicode.name_key(padded) == unicode.name_key(plain)
  expect numbered_key(padded, attempt) == numbered_key(plain, attempt)
}
