import system { FakeStdout }

test "three speakers end up with three names" {
  var stdout = FakeStdout.new()
  with Console = edit stdout { main() }
  expect stdout.out.utf8_lossy().lines() == [
    " 0.00s  amber and birch are plugged in together, and cedar on another network",
    " 0.78s  cedar gained Kitchen and kitchen.local",
    " 0.93s  birch gained Kitchen and kitchen.local",
    " 1.86s  amber gained Kitchen (2) and kitchen-2.local",
    "10.00s  the networks merge",
    "15.78s  birch lost Kitchen and kitchen.local",
    "16.66s  birch gained Kitchen (3) and kitchen-3.local",
    "30.00s  everyone shuts down",
    "30.00s  amber released Kitchen (2) and kitchen-2.local",
    "30.00s  birch released Kitchen (3) and kitchen-3.local",
    "30.00s  cedar released Kitchen and kitchen.local",
  ]
}

expect rename(each("kitchen.local ", " kitchen.local"), 2) == "kitchen-2.local"
