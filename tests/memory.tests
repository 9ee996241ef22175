// A state can take far longer to come around than the colors do, and that shouldn't take memory.
import stripes { Color, Outcome, Stream, compile, counts, find_repeat }
import tasks
import ./letters { cycle, spelled }

// Fails if the search takes much more than `bytes`.
fn find_within(bytes: Size, stream: Stream<Color>) -> Outcome {
  machine = compile(stream)
  tasks.isolated(limits: tasks.Limits { memory: bytes }, () => find_repeat(machine, 100_000_000))
}

test "a stripe of a million threads isn't kept in order to report a repeat of one" {
  solid = cycle("a").stretch(counts([1_000_000]))
  expect find_within(64 << 10, solid) is :found(repeat) and spelled(repeat.threads) == "a"
}
