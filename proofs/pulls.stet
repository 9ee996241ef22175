// Why pulling a node gives its plan's next value, and moves no other node.
//
// Each function here follows a pull one instruction at a time, and returns where it has got to. Its
// body is the proof of its claims.
part of run

// A pull of one node, partway through. It began `began` steps into the run and has got to `time`,
// and by now it has taken `counts` values from the node's parts.
spec data Visit { run: Run, node: Node, began: Int, time: Int, counts: List<Int> }

spec fn Visit.now(self) -> Snapshot { @run.after(@time) }

spec fn Visit.word(self, offset: Int) -> Int { word(@now().words, @node.start.words + offset) }

spec fn Visit.is_valid(self) -> Bool {
  is_runnable(@run.program, @node)
    and layout.is_written(@run.program, @node)
    and 0 <= @began <= @time
    and @now().words.size == @run.program.first_words.size
    and agree_outside(@run.after(@began).words, @now().words, @node.start.words, @node.end().words)
    and @counts.size == @node.part_count()
    and every part in 0..@counts.size { is_at(@node.part(part), @now().words, @counts[part]) }
}

spec fn Visit.follows(self, earlier: Visit) -> Bool {
  identical(@run, earlier.run)
    and identical(@node, earlier.node)
    and @began == earlier.began
    and @time > earlier.time
    and @is_valid()
}

spec fn Visit.is_at(self, count: Int) -> Bool {
  count >= 0
    and own_words_are_at(@node, @now().words, count)
    and every part in 0..@counts.size { @counts[part] == taken(@node.plan, part, count) }
}

spec fn Visit.begins(self, count: Int) -> Bool {
  @is_valid() and @now().at == @node.entry and @is_at(count)
}

spec fn Visit.gives(self, count: Int) -> Bool {
  @now().at == @node.next and @now().thread == @node.plan.at(count) and @is_at(count + 1)
}

// Pulls a node that has given `count` threads, and returns the time at which it gives the next.
pub spec fn pull(run: Run, node: Node, time: Int, count: Int) -> Int {
  opaque
  spec before = run.after(time)

  require is_runnable(run.program, node),
    time >= 0,
    before.words.size == run.program.first_words.size
  require before.at == node.entry, is_at(node, before.words, count)

  claim result > time
    and run.after(result).at == node.next
    and run.after(result).thread == node.plan.at(count)
  claim is_at(node, run.after(result).words, count + 1)
  claim agree_outside(before.words, run.after(result).words, node.start.words, node.end().words)

  decreases (node.plan.call_count(), 4, 0)

  counts = range_list(0, node.part_count()).map(part => taken(node.plan, part, count))
  visit = Visit { run, node, began: time, time, counts }
  prove visit.begins(count)
  finished = match node.plan {
    :cycle(values) => visit.cycle(values, count)
    :stretch(_, widths) => visit.stretch(widths, count)
    :switch(_, _, _) => visit.switch(bands_of(node.plan), count)
    :interleave(sources, lengths) => visit.interleave(sources.size, or_ones(lengths), count)
    :select(_, lengths) => visit.select(lengths, lengths.kept(count - 1) + 1, count)
    :reverse(source, lengths, _) => visit.reverse(source, lengths, count)
    :mirror(_, lengths, _) => visit.mirror(lengths, count)
    :stripe_widths(source, widest) => visit.stripe_widths(source, widest, count)
  }

  finished.time
}

// Runs one of the node's own instructions, which only writes to its own registers.
spec fn Visit.step(self) -> Visit {
  opaque

  require @is_valid()
  require @now().step(@run.program) is some(next)
    and agree_outside(@now().words, next.words, @node.start.words, @node.own_end().words)
  claim result.follows(self) and identical(result.counts, @counts)
  claim identical(some(result.now()), @now().step(@run.program))

  stepped = Visit { ..self, time: @time + 1 }
  unfold @run.after(@time + 1)
  prove every part in 0..@counts.size {
    is_at(@node.part(part), stepped.now().words, @counts[part])
  } by {
    layout.parts_are_apart(@node, part, part)
    is_undisturbed(@node.part(part), @now().words, stepped.now().words, @counts[part])
  }

  stepped
}

// Pulls one of the node's parts.
spec fn Visit.pull(self, part: Int) -> Visit {
  opaque

  require @is_valid(), 0 <= part < @counts.size, @now().at == @node.part(part).entry
  claim result.follows(self)
    and identical(result.counts, @counts.with_item_at(part, @counts[part] + 1))
  claim result.now().at == @node.part(part).next
    and result.now().thread == @node.part(part).plan.at(@counts[part])
  claim agree_inside(@now().words, result.now().words, @node.start.words, @node.own_end().words)
  decreases (@node.plan.call_count(), 0, 0)

  part_is_runnable(@run.program, @node, part)
  layout.parts_are_apart(@node, part, part)
  time = pull(@run, @node.part(part), @time, @counts[part])
  prove every other in 0..@counts.size {
    if other != part {
      is_at(@node.part(other), @run.after(time).words, @counts[other])
    }
  } by {
    layout.parts_are_apart(@node, min(part, other), max(part, other))
    is_undisturbed(@node.part(other), @now().words, @run.after(time).words, @counts[other])
  }

  Visit { ..self, time, counts: @counts.with_item_at(part, @counts[part] + 1) }
}

spec fn Visit.cycle(self, values: [u32], count: Int) -> Visit {
  opaque

  require @begins(count), @node.plan is :cycle(own) and own == values
  claim result.follows(self) and result.gives(count)

  unfold layout.is_written(@run.program, @node)
  plan.remainder_steps(count, values.size)
  @step()
}

spec fn Visit.switch(self, bands: List<Band>, count: Int) -> Visit {
  opaque

  require @begins(count), @node.plan is :switch(_, _, _), identical(bands, bands_of(@node.plan))
  claim result.follows(self) and result.gives(count)
  decreases (@node.plan.call_count(), 3, bands.size - current_band(@node, @now().words, bands))

  unfold layout.is_written(@run.program, @node)
  current = current_band(@node, @now().words, bands)
  is_used_up = current < bands.size and @word(current) == 0

  // It takes a step to move a `turn` on. A lone band has none, so it goes straight to the ground.
  if is_used_up and has_turn(bands) { return @step().switch(bands, count) }
  band = if is_used_up { bands.size } else { current }

  // Just this band gives a thread, since the earlier ones have ended and the later haven't begun.
  prove every i in 0..band { start_of(bands, i) + bands[i].width <= count } by {
    border.starts_grow(bands, i + 1, band)
  }

  prove every i in band + 1..=bands.size { start_of(bands, i) > count } by {
    border.starts_grow(bands, band + 1, i)
  }

  border.border_at(@node.plan, band, count - start_of(bands, band))
  @step().pull(band)
}

spec fn Visit.stretch(self, widths: Plan, count: Int) -> Visit {
  opaque

  require @begins(count), @node.plan is :stretch(_, own) and identical(own, widths)
  claim result.follows(self) and result.gives(count)
  decreases (@node.plan.call_count(), 3, 0)

  unfold layout.is_written(@run.program, @node)
  if @word(0) > 0 { @step() } else { @step().pull(1).step().pull(0).step().step() }
}

spec fn Visit.interleave(self, sources: Int, lengths: Plan, count: Int) -> Visit {
  opaque

  require @begins(count)
  require @node.plan is :interleave(own, pieces)
    and own.size == sources
    and identical(or_ones(pieces), lengths)
  claim result.follows(self) and result.gives(count)
  decreases (@node.plan.call_count(), 3, 0)

  unfold layout.is_written(@run.program, @node)
  plan.piece_bounds(lengths, count - 1)
  plan.remainder_steps(lengths.piece(count), sources)
  turn = lengths.turn(sources, count)
  if @node.plan is :interleave(_, none) {
    plan.pieces_of_one(count - 1)
    plan.pieces_of_one(count)
    return @step().pull(turn)
  }

  if @word(1) > 0 { return @step().step().pull(turn) }
  @step().pull(sources).step().step().step().pull(turn)
}

// Goes on from `seen` threads of the source, to the next one that's kept.
spec fn Visit.select(self, lengths: Plan, seen: Int, count: Int) -> Visit {
  opaque

  require @is_valid(),
    @node.plan is :select(_, own) and identical(own, lengths),
    @now().at == @node.entry
  require count >= 0, seen >= 0, has_sifted(@node, @now().words, lengths, seen)
  require @counts[0] == seen, @counts[1] == begun(lengths, seen)
  require lengths.kept(count)
    == if lengths.piece(seen) % 2 == 0 { seen } else { lengths.total(lengths.piece(seen) + 1) }
  claim result.follows(self) and result.gives(count)
  decreases (@node.plan.call_count(), 3, max(lengths.kept(count) - seen, 0))

  unfold layout.is_written(@run.program, @node)
  plan.piece_bounds(lengths, seen)
  in_piece = if @word(0) > 0 { self } else { @step().pull(1).step() }
  sifted = in_piece.step().pull(0).step()
  if lengths.piece(seen) % 2 == 0 { sifted } else { sifted.select(lengths, seen + 1, count) }
}

spec fn Visit.reverse(self, source: Plan, lengths: Plan, count: Int) -> Visit {
  opaque

  require @begins(count),
    @node.plan is :reverse(a, b, _) and identical(a, source) and identical(b, lengths)
  claim result.follows(self) and result.gives(count)
  decreases (@node.plan.call_count(), 3, 0)

  unfold layout.is_written(@run.program, @node)
  if @word(1) > 0 { return @step() }
  @step().pull(1).step().fill(source, count, lengths.at(lengths.piece(count))).step()
}

// Pushes the rest of a piece that has `length` threads from `start`.
spec fn Visit.fill(self, source: Plan, start: Int, length: Int) -> Visit {
  opaque

  require @is_valid(),
    @node.plan is :reverse(own, _, longest) and identical(own, source) and length <= longest
  require @now().at == @node.start.code,
    @word(0) + @word(1) == length,
    @counts[0] == start + @word(1)
  require has_stacked(@node, @now().words, source, start)
  claim result.follows(self) and result.now().at == @node.entry
  claim result.word(0) == 0
    and result.word(1) == length
    and has_stacked(@node, result.now().words, source, start)
  claim result.counts[0] == start + length and result.counts[1] == @counts[1]
  decreases (@node.plan.call_count(), 2, @word(0))

  unfold layout.is_written(@run.program, @node)
  if @word(0) == 0 { @step() } else { @step().pull(0).step().fill(source, start, length) }
}

spec fn Visit.mirror(self, lengths: Plan, count: Int) -> Visit {
  opaque

  require @begins(count), @node.plan is :mirror(_, own, _) and identical(own, lengths)
  claim result.follows(self) and result.gives(count)
  decreases (@node.plan.call_count(), 3, 0)

  unfold layout.is_written(@run.program, @node)
  if @word(0) > 0 { return @step().pull(0).step() }
  if @word(1) > 0 { return @step().step() }
  @step().step().pull(1).step().step().pull(0).step()
}

spec fn Visit.stripe_widths(self, source: Plan, widest: Int, count: Int) -> Visit {
  opaque

  require @begins(count),
    @node.plan is :stripe_widths(a, b) and identical(a, source) and b == widest
  claim result.follows(self) and result.gives(count)
  decreases (@node.plan.call_count(), 3, 0)

  unfold layout.is_written(@run.program, @node)
  if count == 0 {
    @pull(0).step().measure(source, widest, count)
  } else {
    @measure(source, widest, count)
  }
}

// Measures the rest of a stripe that has begun.
spec fn Visit.measure(self, source: Plan, widest: Int, count: Int) -> Visit {
  opaque
  spec start = source.stripe_start(count, widest)
  spec width = source.stripe_width(start, widest)

  require @is_valid(), @node.plan is :stripe_widths(a, b) and identical(a, source) and b == widest
  require count >= 0, @now().at == @node.entry, @word(0) == source.at(start)
  require 1 <= @word(1) <= width, @counts[0] == start + @word(1)

  claim result.follows(self) and result.gives(count)

  decreases (@node.plan.call_count(), 2, width - @word(1))

  unfold layout.is_written(@run.program, @node)
  plan.stripe_is_solid(
    source,
    source.stripe_start(count, widest),
    widest,
    min(@word(1), @node.plan.at(count) - 1),
  )
  measured = @pull(0).step()
  if @word(1) == @node.plan.at(count) { measured } else { measured.measure(source, widest, count) }
}

// Until a run is done, it has an instruction that it can run. So it's done only once.
pub proof fn is_underway(run: Run, time: Int, end: Int) {
  require 0 <= time <= end, run.after(end).at == machine.done, run.program.code.size <= machine.done
  claim (run.after(time).at == machine.done) == (time == end)
  claim if time < end {
    identical(run.after(time).step(run.program), some(run.after(time + 1)))
  }

  claim run.after(time).at != stuck
  decreases end - time

  if time < end { is_underway(run, time + 1, end) }
}
