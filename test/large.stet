// Runs designs that are too large for the other tests.
import stripes { colors, compile, counts, interleave }
import ./common { check, repeat_of }

// Cycles of prime sizes only line up again at their product.
fn long_repeat() {
  cycles = [5, 7, 11, 13, 17, 19].map(size => colors(List.filled_by(size, i => u32(i))))
  stream = colors([99]).switch_after(1_000_000, interleave(cycles))
  repeat = repeat_of(stream)
  check(repeat.lead_in.size == 1_000_000, "the whole border as the lead-in")
  check(repeat.threads.size == 6 * 5 * 7 * 11 * 13 * 17 * 19, "the product as the repeat")
  check(repeat.thread_counts[18] == 5 * 7 * 11 * 13 * 17, "the last color once in 19 rounds")

  var reader = compile(stream).reader()
  for at in 0..repeat.lead_in.size + 2 * repeat.threads.size {
    check(reader.next() == repeat.thread_at(at), "the reader's thread")
  }
}

// This piece nearly fills the default limit. Reading the state for each thread would take days.
fn largest_state() {
  repeat = repeat_of(colors([1, 2]).mirror(counts([16_777_000])))
  check(repeat.lead_in.is_empty() and repeat.threads.size == 2 * 16_777_000, "one mirrored piece")
}

// These bands nearly fill the default limit. Visiting them all for each new band, or for each
// thread, would take hours.
fn longest_borders() {
  bands = 1_800_000
  var each_before = colors([99]), each_after = colors([0])
  for band in 1..=bands {
    each_before = colors([u32((bands - band) % 7)]).switch_after(5, each_before)
    following = if band < bands { band % 7 } else { 99 }
    each_after = each_after.switch_after(u32(5 * band), colors([u32(following)]))
  }

  expected = List.filled_by(5 * bands, at => u32(at / 5 % 7))
  for stream in [each_before, each_after] {
    repeat = repeat_of(stream, 40_000_000)
    check(repeat.lead_in == expected and repeat.threads == [99], "each band, and then the ground")
  }
}

fn main() {
  long_repeat()
  largest_state()
  longest_borders()
}
