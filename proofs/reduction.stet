// Facts about periods, which show that the reduced repeat is exact and that none is shorter.
part of reduction

// A thread is the same as the one at its place in the first repeat.
proof fn falls_back(stream: Loop, period: Int, offset: Int) {
  require stream.agrees(period, offset + 1 - period), period > 0, offset >= 0
  claim stream.thread(stream.start + offset) == stream.thread(stream.start + offset % period)
  decreases offset

  if offset >= period { falls_back(stream, period, offset - period) }
}

// If a stream repeats from somewhere, then all of its periods hold from there.
proof fn periods_share_start(stream: Loop, from: Int, period: Int, other_from: Int, other: Int) {
  require stream.repeats(from, period), stream.repeats(other_from, other), period > 0, other > 0
  claim stream.repeats(from, other)

  prove every at: Position {
    if at.index >= from { stream.thread(at.index) == stream.thread(at.index + other) }
  } by {
    period_holds_early(stream, from, period, other_from, other, at.index)
  }
}

proof fn period_holds_early(
  stream: Loop,
  from: Int,
  period: Int,
  other_from: Int,
  other: Int,
  index: Int,
) {
  require stream.repeats(from, period), stream.repeats(other_from, other), period > 0, other > 0
  require index >= from
  claim stream.thread(index) == stream.thread(index + other)
  decreases max(other_from - index, 0)

  if index < other_from {
    period_holds_early(stream, from, period, other_from, other, index + period)
  }
}

proof fn remainder_repeats(stream: Loop, from: Int, long: Int, short: Int) {
  require stream.repeats(from, long), stream.repeats(from, short), long >= 0, short > 0
  claim stream.repeats(from, long % short)
  decreases long

  if long >= short { remainder_repeats(stream, from, long - short, short) }
}

// A shortest period divides the loop's size, or else the remainder would be a shorter one.
proof fn skip_to_divisor(stream: Loop, period: Int, copies: Int, limit: Int) {
  require stream.is_valid(), stream.has_no_period_below(period), period > 0, copies > 0
  require copies * period < stream.size < (copies + 1) * period
  require (limit - 1) * copies < stream.size
  claim stream.has_no_period_below(limit)
  decreases max(limit, 0)

  if limit > period {
    last = limit - 1
    skip_to_divisor(stream, period, copies, last)
    if stream.repeats(stream.start, last) {
      remainder_repeats(stream, stream.start, stream.size, last)
    }
  }
}

proof fn skip_past_mismatch(stream: Loop, shift: Int, mismatch: Int) {
  require stream.has_no_period_below(shift), stream.agrees(shift, mismatch)
  require shift > 0, mismatch >= 0
  require stream.thread(stream.start + mismatch) != stream.thread(stream.start + mismatch + shift)
  claim stream.has_no_period_below(max(shift, mismatch) + 1)

  // Going back by such a period would find the same mismatch among the threads that agree.
  prove every period in 1..=mismatch { not stream.repeats(stream.start, period) }
}

// A divisor that holds inside the loop also holds across the join from its end to its start.
proof fn divisor_repeats(stream: Loop, period: Int, copies: Int) {
  require stream.is_valid(), period > 0
  require stream.agrees(period, stream.size - period), copies * period == stream.size
  claim stream.repeats(stream.start, period)

  prove every at: Position {
    if at.index >= stream.start { stream.thread(at.index) == stream.thread(at.index + period) }
  } by {
    divisor_holds(stream, period, copies, at.index)
  }
}

proof fn divisor_holds(stream: Loop, period: Int, copies: Int, index: Int) {
  require stream.is_valid(), period > 0
  require stream.agrees(period, stream.size - period), copies * period == stream.size
  require index >= stream.start
  claim stream.thread(index) == stream.thread(index + period)
  decreases index

  if index >= stream.start + stream.size {
    divisor_holds(stream, period, copies, index - stream.size)
  } else if index + period >= stream.start + stream.size {
    copies_agree(stream, period, index + period - stream.size, copies - 1)
  }
}

proof fn copies_agree(stream: Loop, period: Int, index: Int, copies: Int) {
  require stream.is_valid(), period > 0
  require stream.agrees(period, stream.size - period), copies >= 0
  require index >= stream.start, index + copies * period < stream.start + stream.size
  claim stream.thread(index) == stream.thread(index + copies * period)
  decreases copies

  if copies > 0 { copies_agree(stream, period, index + period, copies - 1) }
}

proof fn nothing_is_shorter(stream: Loop, period: Int, other_start: Int, other: Int) {
  require stream.is_valid(), stream.starts_earliest(), stream.has_no_period_below(period)
  require stream.repeats(other_start, other), other > 0, other_start >= 0
  claim other >= period and other_start >= stream.start

  // The other period holds from the loop's start, where none is shorter than ours.
  periods_share_start(stream, stream.start, stream.size, other_start, other)

  // The loop holds from the other start, so that can't be before the mismatch that ends our
  // lead-in.
  periods_share_start(stream, other_start, other, stream.start, stream.size)
}
