import system { FakeStdout }

test "the demo simplifies a sum, and settles an ambiguity" {
  var stdout = FakeStdout.new()
  with Console = edit stdout { main() }
  expect stdout.out.utf8_lossy().lines() == [
    "+(+(*(width, height), -(gap, gap)), *(*(width, height), 1))",
    "  simplifies to *(2, *(width, height))",
    "+(0, 0) is best matched by +(?x, ?x) and +(?x, 0)",
    "+(0, 0) is best matched by +(0, 0)",
    "The rules about sums:",
    "  +(0, 0) -> 0",
    "  +(?x, ?x) -> *(2, ?x)",
    "  +(?x, 0) -> ?x",
  ]
}
