import system { FakeLog, FakeStdout }

test "the demo prices a billion products" {
  var stdout = FakeStdout.new()
  code = with Console = edit stdout, Log = FakeLog.new() { main() }
  expect code == 0
  expect stdout.out.utf8_lossy().lines() == [
    "Sale prices: 450 except [(42, 200), (99, 500)]",
    "Takings: 0 except [(42, 600), (123456789, 900)]",
    "With tax: 540 except [(42, 240), (99, 600)]",
    "Shelf: [450, 200, 200, 500, 200]",
    "Shelf, rebased: 200 except [(0, 450), (3, 500)]",
    "Value of the shelf's stock: 0 except [(1, 2400), (4, 600)]",
    "Visits: 0 except [(7, 3), (42, 4), (900, 1)]",
    "Visits in all: 8",
    "Busiest page: 42, with 4 visits",
  ]
}
