test "one shared name makes two sets overlap" {
  expect NameSet(["Kitchen", "oven.local"]).overlaps(NameSet(["oven.local", "Oven"]))
  expect not NameSet(["Kitchen", "oven.local"]).overlaps(NameSet(["Kitchen (2)", "oven"]))
  expect not NameSet(["Kitchen"]).overlaps(NameSet([]))
}

test "case, surrounding spaces and the encoding of an accent don't make a new name" {
  expect NameSet(["Café"]).overlaps(NameSet([each("CAFÉ", " café ", "Cafe\u{301}")]))
  expect not NameSet(["Café"]).overlaps(NameSet(["Cafe"]))
}
