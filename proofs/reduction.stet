// Facts about periods, which show that the reduced repeat is exact and that none is shorter.
part of reduction

// A thread is the same as the one at its place in the first repeat.
proof fn Loop.falls_back(self, period: Int, offset: Int) {
  require @agrees(period, offset + 1 - period), period > 0, offset >= 0
  claim @thread(@start + offset) == @thread(@start + offset % period)
  decreases offset

  if offset >= period { @falls_back(period, offset - period) }
}

// If a stream repeats from somewhere, then all of its periods hold from there.
proof fn Loop.periods_share_start(self, from: Int, period: Int, other_from: Int, other: Int) {
  require @repeats(from, period), @repeats(other_from, other), period > 0, other > 0
  claim @repeats(from, other)

  prove every at: Position {
    if at.index >= from { @thread(at.index) == @thread(at.index + other) }
  } by {
    @period_holds_early(from, period, other_from, other, at.index)
  }
}

proof fn Loop.period_holds_early(
  self,
  from: Int,
  period: Int,
  other_from: Int,
  other: Int,
  index: Int,
) {
  require @repeats(from, period), @repeats(other_from, other), period > 0, other > 0
  require index >= from
  claim @thread(index) == @thread(index + other)
  decreases max(other_from - index, 0)

  if index < other_from {
    @period_holds_early(from, period, other_from, other, index + period)
  }
}

proof fn Loop.remainder_repeats(self, from: Int, long: Int, short: Int) {
  require @repeats(from, long), @repeats(from, short), long >= 0, short > 0
  claim @repeats(from, long % short)
  decreases long

  if long >= short { @remainder_repeats(from, long - short, short) }
}

// A shortest period divides the loop's size, or else the remainder would be a shorter one.
proof fn Loop.skip_to_divisor(self, period: Int, copies: Int, limit: Int) {
  require @is_valid(), @has_no_period_below(period), period > 0, copies > 0
  require copies * period < @size < (copies + 1) * period
  require (limit - 1) * copies < @size
  claim @has_no_period_below(limit)
  decreases max(limit, 0)

  if limit > period {
    last = limit - 1
    @skip_to_divisor(period, copies, last)
    if @repeats(@start, last) { @remainder_repeats(@start, @size, last) }
  }
}

proof fn Loop.skip_past_mismatch(self, shift: Int, mismatch: Int) {
  require @has_no_period_below(shift), @agrees(shift, mismatch)
  require shift > 0, mismatch >= 0
  require @thread(@start + mismatch) != @thread(@start + mismatch + shift)
  claim @has_no_period_below(max(shift, mismatch) + 1)

  // Going back by such a period would find the same mismatch among the threads that agree.
  prove every period in 1..=mismatch { not @repeats(@start, period) }
}

// A divisor that holds inside the loop also holds across the join from its end to its start.
proof fn Loop.divisor_repeats(self, period: Int, copies: Int) {
  require @is_valid(), period > 0
  require @agrees(period, @size - period), copies * period == @size
  claim @repeats(@start, period)

  prove every at: Position {
    if at.index >= @start { @thread(at.index) == @thread(at.index + period) }
  } by {
    @divisor_holds(period, copies, at.index)
  }
}

proof fn Loop.divisor_holds(self, period: Int, copies: Int, index: Int) {
  require @is_valid(), period > 0
  require @agrees(period, @size - period), copies * period == @size
  require index >= @start
  claim @thread(index) == @thread(index + period)
  decreases index

  if index >= @start + @size {
    @divisor_holds(period, copies, index - @size)
  } else if index + period >= @start + @size {
    @copies_agree(period, index + period - @size, copies - 1)
  }
}

proof fn Loop.copies_agree(self, period: Int, index: Int, copies: Int) {
  require @is_valid(), period > 0
  require @agrees(period, @size - period), copies >= 0
  require index >= @start, index + copies * period < @start + @size
  claim @thread(index) == @thread(index + copies * period)
  decreases copies

  if copies > 0 { @copies_agree(period, index + period, copies - 1) }
}

proof fn Loop.nothing_is_shorter(self, period: Int, other_start: Int, other: Int) {
  require @is_valid(), @starts_earliest(), @has_no_period_below(period)
  require @repeats(other_start, other), other > 0, other_start >= 0
  claim other >= period and other_start >= @start

  // The other period holds from the loop's start, where none is shorter than ours.
  @periods_share_start(@start, @size, other_start, other)

  // The loop holds from the other start, so that can't be before the mismatch that ends our
  // lead-in.
  @periods_share_start(other_start, other, @start, @size)
}
