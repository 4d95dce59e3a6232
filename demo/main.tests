import system { FakeEnv, FakeLog, FakeStdout }

with Console = FakeStdout.new(), Log = FakeLog.new()

test "the demo plays all of its sections" (seed: Int) {
  code = with Env = FakeEnv { arguments: ["{seed}"] } { main() }
  expect code == 0
  expect Console.out.utf8_lossy().count("Those inputs take the hero") == 6
}

test "a seed has to be a number" {
  code = with Env = FakeEnv { arguments: ["acorn"] } { main() }
  expect code == 2
}
