// What the scripts in this folder share with each other, and with the tests in tests/. It's not a
// .tests file, since a script is a program, and can't import one.
import stripes { Color, Fit, Repeat, Stream, compile, find_repeat }

pub const most_ends = Int(u32.max_value())

pub const fits: List<Fit> = [
  :exact,
  :whole,
  :balanced(:first),
  :balanced(:second),
  :balanced(:wider),
]

// Stands in for `expect`, which only a test can use.
pub fn check(holds: Bool, what: Str) {
  if not holds { panic("expected {what}") }
}

pub fn repeat_of(stream: Stream<Color>, max_steps: Int = 1_000_000_000) -> Repeat {
  :found(repeat) = find_repeat(compile(stream), max_steps) else panic("expected a repeat")
  repeat
}
