// Reduces a repeat to the shortest one that can be seen in the threads. A machine's state often
// takes longer to come around than its colors do, as it does for the cycle `abab`.
import ./machine { Color }

// An endless stream, as a lead-in and then `threads` laid end to end.
pub type Repeat {
  pub readonly lead_in: List<Color>,
  pub readonly threads: List<Color>,

  // How many of `threads` have each color, in the order that the colors first appear.
  pub readonly thread_counts: Map<Color, Int>,
} where threads.size > 0

pub data Stripe { color: Color, width: Int }

// Returns the stream's thread at any position, counting from 0.
pub fn Repeat.thread_at(self, position: Int) -> Color {
  require position >= 0

  if position < @lead_in.size { return @lead_in[position] }
  @threads[(position - @lead_in.size) % @threads.size]
}

// Takes the stream that runs through `threads`, and goes back to `loop_start` each time it reaches
// the end. Returns the same stream, with the shortest repeat and the shortest lead-in.
pub fn shortest(take threads: List<Color>, loop_start: Size) -> Repeat {
  require loop_start < threads.size

  period = shortest_period(threads[loop_start..])
  var start = loop_start
  while start > 0 and threads[start - 1] == threads[start - 1 + period] { start -= 1 }

  // The repeat can be very long, so it stays in the list that it came in.
  lead_in = copy threads[..start]
  threads.truncate(start + period)
  threads.remove_range(0, start)
  threads.shrink_to_fit()
  thread_counts = count_colors(threads)
  Repeat { lead_in, threads, thread_counts }
}

fn count_colors(threads: [Color]) -> Map<Color, Int> {
  var counts = Map<Color, Int>()
  for color in threads { counts.increment(color) }
  counts
}

pub fn stripes_of(threads: [Color]) -> List<Stripe> {
  var stripes = List<Stripe>()
  for color in threads {
    if edit stripes.last() is some(stripe) and stripe.color == color {
      stripe.width += 1
    } else {
      stripes.push(Stripe { color, width: 1 })
    }
  }

  stripes
}

// Returns the size of the shortest piece that makes `cycle` when it's laid end to end.
fn shortest_period(cycle: [Color]) -> Size {
  require cycle.size > 0

  var period = 1
  while period < cycle.size {
    copies = cycle.size / period
    if copies * period != cycle.size {
      // Only a divisor will do, and the next one has to fit `copies` times at most.
      period = cycle.size.ceil_div(copies)
      continue
    }

    // The first mismatch rules out every period up to its position, since any of those would give
    // an earlier mismatch. That keeps a cycle with many divisors from being read once for each.
    mismatch = first_mismatch(cycle, period) else return period
    period = max(period, mismatch) + 1
  }

  cycle.size
}

// Returns the position of the first thread that differs from the one `shift` places after it.
fn first_mismatch(cycle: [Color], shift: Size) -> Size? {
  for at in 0..cycle.size - shift {
    if cycle[at] != cycle[at + shift] { return at }
  }

  none
}
