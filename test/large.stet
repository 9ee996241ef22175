// Runs designs that are too large for the other tests.
import stripes { colors, compile, counts, find_repeat, interleave }

fn check(holds: Bool, what: Str) {
  if not holds { panic("expected {what}") }
}

// Cycles of prime sizes only line up again at their product.
fn long_repeat() {
  cycles = [5, 7, 11, 13, 17, 19].map(size => colors(List.filled_by(size, i => u32(i))))
  machine = compile(colors([99]).switch_after(1_000_000, interleave(cycles)))
  :found(repeat) = find_repeat(machine, 1_000_000_000) else panic("expected a repeat")
  check(repeat.lead_in.size == 1_000_000, "the whole border as the lead-in")
  check(repeat.threads.size == 6 * 5 * 7 * 11 * 13 * 17 * 19, "the product as the repeat")
  check(repeat.thread_counts[18] == 5 * 7 * 11 * 13 * 17, "the last color once in 19 rounds")

  var reader = machine.reader()
  for at in 0..repeat.lead_in.size + 2 * repeat.threads.size {
    check(reader.next() == repeat.thread_at(at), "the reader's thread")
  }
}

// This piece nearly fills the default limit. Reading the state for each thread would take days.
fn largest_state() {
  machine = compile(colors([1, 2]).mirror(counts([16_777_000])))
  :found(repeat) = find_repeat(machine, 1_000_000_000) else panic("expected a repeat")
  check(repeat.lead_in.is_empty() and repeat.threads.size == 2 * 16_777_000, "one mirrored piece")
}

fn main() {
  long_repeat()
  largest_state()
}
