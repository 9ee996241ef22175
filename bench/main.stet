// Times the search on designs whose repeats run to millions of threads.
import stripes { Color, Count, Stream, colors, counts, interleave }

// Goes around `size` counts from 1 to 4, in an order that has no shorter repeat.
fn uneven(size: Size) -> Stream<Count> {
  counts(List.filled_by(size, i => 1 + i * i * i % 1009 % 4))
}

fn time(name: Str, stream: Stream<Color>, max_steps: Int) {
  start = Clock.monotonic()
  found = match stripes.find_repeat(stripes.compile(stream), max_steps) {
    :found(repeat) => "{repeat.threads.size.with_commas()} threads"
    :unknown => "unknown after {max_steps.with_commas()} steps"
  }

  Console.print("{name}: {found}, in {(Clock.monotonic() - start).ms()} ms")
}

fn main() {
  primes = [2, 3, 5, 7, 11, 13, 17, 19].map(size => colors(List.filled_by(size, i => u32(i))))
  time("interleaved", interleave(primes[1..]), 1_000_000_000)

  ground = colors([1, 2, 3, 4, 5]).stretch(uneven(101))
  time("mirrored", ground.mirror(uneven(103)).reverse(uneven(107)), 1_000_000_000)
  time("wide", ground.stretch(counts([40_000, 1, 20_001])), 1_000_000_000)

  endless = ground.select(uneven(997), uneven(991)).mirror(uneven(983)).reverse(uneven(977))
  time("too long", endless, 500_000_000)

  // This border is never reached, so its million words are the same in every state.
  idle = ground.reverse(counts([1_000_000])).switch_after(0, colors([0]))
  time("large state", interleave([endless, idle]), 1_000_000)
}
