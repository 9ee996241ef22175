// Reduces a stream that's known to come around to the shortest repeat that can be seen in its
// threads. A machine's state often takes longer to come around than its colors do, as it does for
// the cycle `abab`. A colorway's lists can too, if two yarns have become one.
import ./machine { Machine, Reader }
import ./position { Position }
import ./repeat { Repeat, Source, is_shortest, repeats, reproduces }
import ./unrolling { thread_of }
import ./values { Color }

part proofs/reduction

// Says that a source's threads come around every `size` threads, from `start` on.
pub data Loop { source: ProofOnly<Source>, start: Int, size: Int }

// Takes a machine's loop that starts as early as it can, and returns the stream's shortest repeat.
pub fn shortest_from_machine(machine: Machine, known_loop: Loop) -> Repeat {
  proved require known_loop.is_of(machine)
    and known_loop.is_valid()
    and known_loop.starts_earliest()
  claim reproduces(result, :machine(machine))
  claim is_shortest(result, :machine(machine))
  claim result.is_counted()
  claim result.lead_in.size == known_loop.start and result.threads.size <= known_loop.size

  var reader = machine.reader()
  lead_in = reader.read(known_loop.start)
  known_loop.as_repeat(lead_in, known_loop.read_period(reader))
}

// Returns the shortest repeat of the stream that's `lead_in`, and then `cycle` laid end to end.
pub fn shortest_from_lists(lead_in: [Color], cycle: [Color]) -> Repeat {
  require cycle.size > 0
  spec source = Source.lists(lead_in, cycle)
  claim reproduces(result, source) and result.is_reduced() and result.is_counted()
  claim result.lead_in.size <= lead_in.size and result.threads.size <= cycle.size
  claim terminates

  // The end of the lead-in belongs to the repeat, as far back as it matches the thread a cycle on.
  var start = lead_in.size
  while start > 0 and lead_in[start - 1] == thread_of(lead_in, cycle, start - 1 + cycle.size) {
    // The stream comes around from `start` on, since it does after the lead-in.
    invariant every at in start..lead_in.size {
      source.thread(at) == source.thread(at + cycle.size)
    }

    start -= 1
  }

  known_loop = Loop { source: proof_only(source), start, size: cycle.size }
  threads = List.filled_by(cycle.size, at => thread_of(lead_in, cycle, start + at))
  period = known_loop.next_period(threads, 1)
  proof known_loop.divisor_repeats(period, known_loop.size / period)
  known_loop.as_repeat(lead_in[..start], threads[..period])
}

// Takes the threads before the loop and those of its shortest period.
fn Loop.as_repeat(self, take lead_in: List<Color>, take threads: List<Color>) -> Repeat {
  proved require @is_valid() and @starts_earliest() and @follows(lead_in)
  proved require @begins_with(threads) and @may_have_period(threads.size)
  proved require @repeats(@start, threads.size)
  claim reproduces(result, @source) and is_shortest(result, @source)
  claim result.is_counted() and result.lead_in == lead_in and result.threads == threads

  prove every from: Position {
    every size: Position {
      if from.index >= 0 and size.index > 0 and @repeats(from.index, size.index) {
        size.index >= threads.size and from.index >= @start
      }
    }
  } by {
    @nothing_is_shorter(threads.size, from.index, size.index)
  }

  prove every at: Position {
    if at.index >= @start {
      @thread(at.index) == threads[(at.index - @start) % threads.size]
    }
  } by {
    @falls_back(threads.size, at.index - @start)
  }

  Repeat(lead_in, threads)
}

// Reads once around the loop, and returns the shortest piece that makes it when it's laid end to
// end. The loop may be far too long to hold, so a thread that fits the period so far isn't kept.
fn Loop.read_period(self, take reader: Reader) -> List<Color> {
  proved require @is_valid() and @has_reader_at(reader, 0)
  claim @begins_with(result) and @may_have_period(result.size)
  claim @repeats(@start, result.size)

  var kept = List<Color>(), period = 1
  for at in 0..@size {
    invariant @has_reader_at(reader, at) and @begins_with(kept)
    invariant @may_have_period(period) and @agrees(period, at - period)

    // The period only grows, so this never holds more than two repeats.
    invariant min(at, period) <= kept.size <= min(at, 2 * period)

    thread = reader.next()
    if at < period {
      kept.push(thread)
      continue
    }

    proof @falls_back(period, at - period)
    if thread == kept[at % period] { continue }

    // The period was wrong, but it still gives the threads that were passed over.
    while kept.size < at {
      invariant @begins_with(kept) and period <= kept.size <= at

      kept.push(kept[kept.size - period])
    }

    kept.push(thread)
    proof @skip_past_mismatch(period, at - period)
    period = @next_period(kept, past_mismatch(period, at - period))
  }

  proof @divisor_repeats(period, @size / period)
  kept.truncate(period)
  kept.shrink_to_fit()
  kept
}

// Returns the first period from `from` on that divides the loop, and fits its first `threads`.
fn Loop.next_period(self, threads: [Color], from: Int) -> Int {
  proved require @is_valid() and @begins_with(threads)
  proved require from > 0 and @has_no_period_below(from)
  claim result >= from and @may_have_period(result)
  claim @agrees(result, threads.size - result)
  claim terminates

  var period = from
  loop {
    invariant from <= period <= @size and @has_no_period_below(period)
    decreases @size - period

    copies = @size / period
    if copies * period != @size {
      // Only a divisor will do, and the next one fits `copies` times at most.
      proof @skip_to_divisor(period, copies, @size.ceil_div(copies))
      period = @size.ceil_div(copies)
      continue
    }

    mismatch = first_mismatch(threads, period) else return period
    period = past_mismatch(period, mismatch)
  }
}

// A period's first mismatch rules out every period up to its position, since any of those would
// give an earlier mismatch. That keeps a loop with many divisors from being compared once for each.
fn past_mismatch(period: Int, mismatch: Int) -> Int { max(period, mismatch) + 1 }

// Returns the position of the first thread that differs from the one `shift` places after it.
fn first_mismatch(threads: [Color], shift: Size) -> Size? {
  claim every at in 0..(result else threads.size - shift) { threads[at] == threads[at + shift] }
  claim if result is some(at) {
    at + shift < threads.size and threads[at] != threads[at + shift]
  }

  for at in 0..threads.size - shift {
    if threads[at] != threads[at + shift] { return at }
  }

  none
}

// The claims above are written in terms of these definitions, which are never compiled.

pub spec fn Loop.is_valid(self) -> Bool { @start >= 0 and @size > 0 and @repeats(@start, @size) }

pub spec fn Loop.starts_earliest(self) -> Bool {
  @start == 0 or @thread(@start - 1) != @thread(@start - 1 + @size)
}

pub spec fn Loop.is_of(self, machine: Machine) -> Bool { identical(@source, :machine(machine)) }

// Whether the reader is `offset` threads into the loop.
spec fn Loop.has_reader_at(self, reader: Reader, offset: Int) -> Bool {
  @source is :machine(machine) and reader.is_at(machine, @start + offset)
}

spec fn Loop.thread(self, index: Int) -> Color { @source.thread(index) }

spec fn Loop.repeats(self, from: Int, period: Int) -> Bool { repeats(@source, from, period) }

spec fn Loop.follows(self, lead_in: [Color]) -> Bool {
  lead_in.size == @start and every at, thread in lead_in { thread == @thread(at) }
}

spec fn Loop.begins_with(self, threads: [Color]) -> Bool {
  every at, thread in threads { thread == @thread(@start + at) }
}

// Whether the loop's first `count` threads are each the same as the one `shift` places after it.
spec fn Loop.agrees(self, shift: Int, count: Int) -> Bool {
  every at in 0..count { @thread(@start + at) == @thread(@start + at + shift) }
}

// It divides the loop's size, and everything shorter is ruled out.
spec fn Loop.may_have_period(self, period: Int) -> Bool {
  1 <= period <= @size and @size % period == 0 and @has_no_period_below(period)
}

spec fn Loop.has_no_period_below(self, limit: Int) -> Bool {
  every period in 1..limit { not @repeats(@start, period) }
}
