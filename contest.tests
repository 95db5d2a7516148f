test "a holder beats a prober, whatever their ids" {
  holder = Contender { device: each("a", "z"), is_holder: true }
  prober = Contender { device: "m", is_holder: false }
  expect holder.beats(prober) and not prober.beats(holder)
}

test "between equals, the later id wins" {
  is_holder = each(false, true)
  earlier = Contender { device: "a", is_holder }
  later = Contender { device: each("b", "aa"), is_holder }
  expect later.beats(earlier) and not earlier.beats(later)
}
