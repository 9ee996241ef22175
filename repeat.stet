// A found repeat, and what it means for one to be exact and as short as it can be.
import ./counting { are_counts_of, count_colors }
import ./machine { Machine }
import ./position { Position }
import ./unrolling { thread_of, unrolled }
import ./values { Color }

// An endless stream, as a lead-in and then `threads` laid end to end.
pub type Repeat {
  pub readonly lead_in: List<Color>,
  pub readonly threads: List<Color>,

  // How many of `threads` have each color, in the order that the colors first appear.
  pub readonly thread_counts: Map<Color, Int>,
} where threads.size > 0

// If this were `pub`, a caller could use it to forge a repeat that isn't the shortest.
internal fn Repeat.new(take lead_in: List<Color>, take threads: List<Color>) -> Repeat {
  proved require threads.size > 0
  claim result.is_counted() and result.lead_in == lead_in and result.threads == threads

  thread_counts = count_colors(threads)
  Repeat { lead_in, threads, thread_counts }
}

// Returns the stream's thread at any position, counting from 0.
pub fn Repeat.thread_at(self, position: Int) -> Color {
  require position >= 0
  claim result == @unrolled(position)

  thread_of(@lead_in, @threads, position)
}

// The rest is only for claims.

// Where a stream's threads come from.
pub spec type Source = machine(Machine) | lists(lead_in: List<Color>, cycle: List<Color>)

pub spec fn Source.thread(self, index: Int) -> Color {
  match self {
    :machine(machine) => machine.thread(index)
    :lists(lead_in, cycle) => unrolled(lead_in, cycle, index)
  }
}

// The thread at any position, once the repeat is laid end to end after the lead-in.
pub spec fn Repeat.unrolled(self, index: Int) -> Color { unrolled(@lead_in, @threads, index) }

// The lead-in, and then the repeat laid end to end, is the source's stream at every position.
pub spec fn reproduces(found: Repeat, source: Source) -> Bool {
  every at: Position {
    if at.index >= 0 { source.thread(at.index) == found.unrolled(at.index) }
  }
}

// However else the stream repeats, neither that repeat nor its lead-in is shorter.
pub spec fn is_shortest(found: Repeat, source: Source) -> Bool {
  every from: Position {
    every period: Position {
      if from.index >= 0 and period.index > 0 and repeats(source, from.index, period.index) {
        period.index >= found.threads.size and from.index >= found.lead_in.size
      }
    }
  }
}

pub spec fn repeats(source: Source, from: Int, period: Int) -> Bool {
  opaque
  every at: Position {
    if at.index >= from { source.thread(at.index) == source.thread(at.index + period) }
  }
}

// The stream that this spells out has no shorter repeat or lead-in.
pub spec fn Repeat.is_reduced(self) -> Bool { is_shortest(self, :lists(@lead_in, @threads)) }

pub spec fn Repeat.is_counted(self) -> Bool { are_counts_of(@thread_counts, @threads) }
