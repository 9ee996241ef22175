// A state can take far longer to come around than the colors do, and that shouldn't take memory.
// Nor should a warp's number of ends.
import stripes { Color, Fit, Outcome, Stream, compile, counts, find_repeat, interleave, lay_warp }
import tasks
import ../test/common { most_ends, repeat_of }
import ./letters { cycle, found, spelled, striped }
import ./samples { sample }

// Fails if the search takes much more than `bytes`.
fn find_within(bytes: Size, stream: Stream<Color>) -> Outcome {
  machine = compile(stream)
  tasks.isolated(limits: tasks.Limits { memory: bytes }, () => find_repeat(machine, 100_000_000))
}

test "a stripe of a million threads isn't kept in order to report a repeat of one" {
  solid = cycle("a").stretch(counts([1_000_000]))
  expect find_within(64 << 10, solid) is :found(repeat) and spelled(repeat.threads) == "a"
}

// Ways to make a state slow to come around, that leave the threads as they were.
type Delay = long_lead_in | long_loop | long_pieces

fn delayed(stream: Stream<Color>, delay: Delay) -> Stream<Color> {
  long = 60_480  // Most small loops divide this, so the two together don't take much longer.
  one = counts([1])
  match delay {
    :long_lead_in => stream.stretch(one.switch_after(u32(long), one))
    :long_loop => stream.stretch(one.stretch(counts([long])))
    :long_pieces => interleave([stream], counts([long]))
  }
}

test "a random design takes memory for its answer, however long its state takes to come around" {
  set_time_limit(120s)
  delay = each(Delay.all)
  for seed in 0..30 {
    stream = sample(u64(seed), seed % 3).stream
    expected = repeat_of(stream, 1_000_000)
    bytes = (32 << 10) + 32 * (expected.lead_in.size + expected.threads.size)
    expect find_within(bytes, delayed(stream, delay)) == :found(expected)
  }
}

test "a warp takes no memory for its ends, or for the width of its edge" {
  repeat = found(each("a", "ab", "aabaa"), lead_in: each("", "xa"))
  fit = each(Fit.exact, :whole, :balanced(:wider))
  edge = striped(each("", "1000000000 x, 1000000000 a"))
  limits = tasks.Limits { memory: 32 << 10 }
  warp = tasks.isolated(limits: limits, () => lay_warp(repeat, most_ends, fit, edge))
  expect warp.ends > most_ends - 5 and warp.end_counts.values().sum() == warp.ends
}
