// Makes colorways that are too large for the other tests.
import stripes { Swap, colors, counts, interleave, swap_yarns }
import ./common { check, repeat_of }

// Each of a million yarns is swapped for the next. Their low bits are all the same.
fn many_swaps() {
  yarns = List.filled_by(1_000_000, i => u32(i << 12))
  ground = interleave([colors(yarns), colors(yarns[..5]).stretch(counts([1_000_000]))])
  original = repeat_of(colors([7]).switch_after(1_000_000, ground))
  colorway = swap_yarns(original, yarns.map(from => Swap { from, to: from + (1 << 12) }))
  check(colorway.lead_in == original.lead_in, "the lead-in to keep its yarn")
  check(colorway.threads.size == 10_000_000, "a repeat of the same size")
  check(colorway.threads == original.threads.map(color => color + (1 << 12)), "one swap for each")
  check(colorway.thread_counts.values() == original.thread_counts.values(), "the same counts")
}

// One odd thread ends a long lead-in, and another keeps the repeat long, until they're swapped.
fn collapse() {
  ground = colors([1, 2, 3])
  body = interleave([ground, colors([1, 2, 7])], counts([9_000_000, 3]))
  original = repeat_of(ground.switch_after(8_999_999, colors([8]).switch_after(1, body)))
  check(original.lead_in.size == 9_000_000 and original.threads.size == 9_000_003, "a long design")

  colorway = swap_yarns(original, [Swap { from: 7, to: 3 }, Swap { from: 8, to: 3 }])
  check(colorway.lead_in.is_empty() and colorway.threads == [1, 2, 3], "just the ground")
}

// This size has 504 divisors, and each looks like a repeat until the last thread.
fn nearly_solid() {
  size = 14_414_400
  original = repeat_of(colors([1, 2, 3]).stretch(counts([size - 2, 1, 1])))
  colorway = swap_yarns(original, [Swap { from: 2, to: 1 }])
  check(colorway.threads.size == size and colorway.thread_counts[1] == size - 1, "one odd thread")
}

fn main() {
  many_swaps()
  collapse()
  nearly_solid()
}
