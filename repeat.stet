// Reduces a repeat to the shortest one that can be seen in the threads. A machine's state often
// takes longer to come around than its colors do, as it does for the cycle `abab`.
import ./machine { Color }
import ./plan { Position }

part proofs/repeat

// An endless stream, as a lead-in and then `threads` laid end to end.
pub type Repeat {
  pub readonly lead_in: List<Color>,
  pub readonly threads: List<Color>,

  // How many of `threads` have each color, in the order that the colors first appear.
  pub readonly thread_counts: Map<Color, Int>,
} where threads.size > 0

pub data Stripe { color: Color, width: Int }

// Returns the stream's thread at any position, counting from 0.
pub fn Repeat.thread_at(self, position: Int) -> Color {
  require position >= 0
  claim result == @unrolled(position)

  if position < @lead_in.size { return @lead_in[position] }
  @threads[(position - @lead_in.size) % @threads.size]
}

// Takes the stream that runs through `threads`, and goes back to `loop_start` each time it reaches
// the end. Returns the same stream, with the shortest repeat and the shortest lead-in.
pub fn shortest(take threads: List<Color>, loop_start: Size) -> Repeat {
  require loop_start < threads.size
  spec stream = Loop { threads: old threads, start: loop_start }

  claim every at: Position {
    if at.index >= 0 { result.unrolled(at.index) == stream.thread(at.index) }
  }

  claim every from: Position {
    every size: Position {
      if from.index >= 0 and size.index > 0 and stream.repeats(from.index, size.index) {
        size.index >= result.threads.size and from.index >= result.lead_in.size
      }
    }
  }

  claim result.is_counted()
  claim result.lead_in.size <= loop_start and result.threads.size <= stream.size()

  period = shortest_period(threads, loop_start)
  var start = loop_start
  while start > 0 and threads[start - 1] == threads[start - 1 + period] { start -= 1 }

  prove every from: Position {
    every size: Position {
      if from.index >= 0 and size.index > 0 and stream.repeats(from.index, size.index) {
        size.index >= period and from.index >= start
      }
    }
  } by {
    nothing_is_shorter(stream, start, period, from.index, size.index)
  }

  prove every at: Position {
    if at.index >= start {
      stream.thread(at.index) == threads[start + (at.index - start) % period]
    }
  } by {
    falls_back(stream, start, period, at.index)
  }

  // The repeat can be very long, so it stays in the list that it came in.
  lead_in = copy threads[..start]
  threads.truncate(start + period)
  threads.remove_range(0, start)
  threads.shrink_to_fit()
  thread_counts = count_colors(threads)
  Repeat { lead_in, threads, thread_counts }
}

fn count_colors(threads: [Color]) -> Map<Color, Int> {
  claim are_counts_of(result, threads)

  var counts = Map<Color, Int>()
  for color in threads { counts.increment(color) }
  counts
}

pub fn stripes_of(threads: [Color]) -> List<Stripe> {
  claim are_stripes_of(result, threads)

  var stripes = List<Stripe>()
  for color in threads {
    if edit stripes.last() is some(stripe) and stripe.color == color {
      stripe.width += 1
    } else {
      stripes.push(Stripe { color, width: 1 })
    }
  }

  stripes
}

// Returns the size of the shortest piece that makes the loop when it's laid end to end.
fn shortest_period(threads: [Color], loop_start: Size) -> Size {
  require loop_start < threads.size
  spec stream = Loop { threads, start: loop_start }

  claim 1 <= result <= threads.size - loop_start and stream.repeats(loop_start, result)
  claim stream.has_no_period_below(result)

  cycle = threads[loop_start..]
  var period = 1
  while period < cycle.size {
    decreases cycle.size - period

    copies = cycle.size / period
    if copies * period != cycle.size {
      // Only a divisor will do, and the next one fits `copies` times at most.
      proof skip_to_divisor(stream, period, copies, cycle.size.ceil_div(copies))
      period = cycle.size.ceil_div(copies)
      continue
    }

    mismatch = first_mismatch(cycle, period) else {
      proof divisor_repeats(stream, period, copies)
      return period
    }

    // The first mismatch rules out every period up to its position, since any of those would give
    // an earlier mismatch. That keeps a cycle with many divisors from being read once for each.
    proof skip_past_mismatch(stream, period, mismatch)
    period = max(period, mismatch) + 1
  }

  cycle.size
}

// Returns the position of the first thread that differs from the one `shift` places after it.
fn first_mismatch(cycle: [Color], shift: Size) -> Size? {
  claim every at in 0..(result else cycle.size - shift) { cycle[at] == cycle[at + shift] }
  claim if result is some(at) { at + shift < cycle.size and cycle[at] != cycle[at + shift] }

  for at in 0..cycle.size - shift {
    if cycle[at] != cycle[at + shift] { return at }
  }

  none
}

// The claims above are written in terms of these definitions, which are never compiled.

// The thread at any position, once the repeat is laid end to end after the lead-in.
pub spec fn Repeat.unrolled(self, index: Int) -> Color {
  if index < 0 { return 0 }
  if index < @lead_in.size {
    @lead_in[index]
  } else {
    @threads[(index - @lead_in.size) % @threads.size]
  }
}

pub spec fn Repeat.is_counted(self) -> Bool { are_counts_of(@thread_counts, @threads) }

pub spec fn are_counts_of(counts: Map<Color, Int>, threads: [Color]) -> Bool {
  every color: Color {
    counts.has(color) == threads.has(color)
      and (counts.get(color) else 0) == threads.count_of(color)
  }
}

// The stripes hold just these threads, in order, and each is as wide as it can be.
pub spec fn are_stripes_of(stripes: [Stripe], threads: [Color]) -> Bool {
  woven(stripes) == threads
    and (every stripe in stripes { stripe.width > 0 })
    and every i in 1..stripes.size { stripes[i - 1].color != stripes[i].color }
}

spec fn woven(stripes: [Stripe]) -> List<Color> {
  last = stripes.last() else return []
  woven(stripes[..stripes.size - 1]) + range_list(0, last.width).map(_ => last.color)
}

// The stream that runs through `threads`, and goes back to `start` each time it reaches the end.
pub spec data Loop { threads: List<Color>, start: Int }

pub spec fn Loop.size(self) -> Int { @threads.size - @start }

pub spec fn Loop.is_valid(self) -> Bool { 0 <= @start < @threads.size }

pub spec fn Loop.thread(self, index: Int) -> Color {
  decreases max(index, 0)

  if index < 0 or not @is_valid() { return 0 }
  if index < @threads.size { @threads[index] } else { @thread(index - @size()) }
}

// Whether every thread from `from` on is the same as the one `period` places after it.
pub spec fn Loop.repeats(self, from: Int, period: Int) -> Bool {
  opaque
  every at: Position {
    if at.index >= from { @thread(at.index) == @thread(at.index + period) }
  }
}

spec fn Loop.has_no_period_below(self, limit: Int) -> Bool {
  every period in 1..limit { not @repeats(@start, period) }
}
