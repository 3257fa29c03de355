import system { FakeLog, FakeStdout }

test "the demo draws, counts and explains" {
  var stdout = FakeStdout.new()
  code = with Console = edit stdout, Log = FakeLog.new() { main() }
  expect code == 0
  expect stdout.out.contains(
    each(
      "..#.o.#.#.o.#..",
      "###...ooo... has 9 ancestors",
      "##....ooo... has no ancestor",
      "19683 vanish",
    )
  )
}
