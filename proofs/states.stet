// What a node's registers hold between pulls, once it has given some number of threads.
part of run

// Whether these are the node's registers, and all of its parts', after `count` threads.
pub spec fn is_at(node: Node, words: [u32], count: Int) -> Bool {
  opaque

  decreases node.plan.call_count()

  count >= 0
    and 0 <= node.start.words
    and node.end().words <= words.size
    and own_words_are_at(node, words, count)
    and every part in 0..node.part_count() {
      is_at(node.part(part), words, taken(node.plan, part, count))
    }
}

// How many values a plan has taken from one of its parts, by the time that it has given `count`.
spec fn taken(plan: Plan, part: Int, count: Int) -> Int {
  match plan {
    :cycle(_) => 0
    :stretch(_, widths) => begun(widths, count)
    :interleave(sources, lengths) => if 0 <= part < sources.size {
      or_ones(lengths).share(sources.size, part, count)
    } else {
      begun(or_ones(lengths), count)
    }
    :select(_, lengths) => {
      seen = lengths.kept(count - 1) + 1
      if part == 0 { seen } else { begun(lengths, seen) }
    }
    :switch(_, _, _) => {
      since_start = max(count - start_of(bands_of(plan), part), 0)
      if bands_of(plan).get(part) is some(band) {
        min(since_start, Int(band.width))
      } else {
        since_start
      }
    }
    :reverse(_, lengths, _) => if part == 0 {
      lengths.total(begun(lengths, count))
    } else {
      begun(lengths, count)
    }
    :mirror(_, lengths, _) => {
      pieces = begun(lengths, (count + 1) / 2)
      if part == 0 {
        min(count - lengths.total(pieces - 1), lengths.total(pieces))
      } else {
        pieces
      }
    }
    :stripe_widths(source, widest) => if count == 0 {
      0
    } else {
      source.stripe_start(count, widest) + 1
    }
  }
}

spec fn own_words_are_at(node: Node, words: [u32], count: Int) -> Bool {
  first = word(words, node.start.words)
  second = word(words, node.start.words + 1)
  match node.plan {
    :cycle(values) =>
      values.size > 0 and first == node.start.values + remainder(count - 1, values.size)
    :stretch(source, widths) => first == left_in_piece(widths, count)
      and (first == 0 or second == source.at(widths.piece(count - 1)))
    :interleave(sources, lengths) => sources.size > 0
      and first == node.start.code + or_ones(lengths).turn(sources.size, count - 1)
      and (lengths is none or second == left_in_piece(or_ones(lengths), count))
    :select(_, lengths) => has_sifted(node, words, lengths, lengths.kept(count - 1) + 1)
    :switch(_, _, _) => has_followed(node, words, bands_of(node.plan), count)
    :reverse(source, lengths, _) => first == 0
      and second == left_in_piece(lengths, count)
      and has_stacked(node, words, source, lengths.total(lengths.piece(count - 1)))
    :mirror(source, lengths, _) => {
      pieces = begun(lengths, (count + 1) / 2)
      (start, end) = (lengths.total(pieces - 1), lengths.total(pieces))
      first == max(start + end - count, 0)
        and second == min(count - 2 * start, 2 * end - count)
        and has_stacked(node, words, source, start)
    }
    :stripe_widths(source, widest) => if count == 0 {
      second == 0
    } else {
      second == 1 and first == source.at(source.stripe_start(count, widest))
    }
  }
}

// How many pieces the first `count` positions are in.
spec fn begun(lengths: Plan, count: Int) -> Int { lengths.piece(count - 1) + 1 }

spec fn left_in_piece(lengths: Plan, count: Int) -> Int {
  lengths.total(begun(lengths, count)) - count
}

// A select's registers, after it has kept or dropped `seen` threads.
spec fn has_sifted(node: Node, words: [u32], lengths: Plan, seen: Int) -> Bool {
  word(words, node.start.words) == left_in_piece(lengths, seen)
    and word(words, node.start.words + 1) == (begun(lengths, seen) + 1) % 2
}

// A border's registers after `count` threads. It has only moved on from bands that are used up.
spec fn has_followed(node: Node, words: [u32], bands: [Band], count: Int) -> Bool {
  current = current_band(node, words, bands)
  0 <= current <= bands.size and start_of(bands, current) <= count and every i, band in bands {
    word(words, node.start.words + i) == max(band.width - max(count - start_of(bands, i), 0), 0)
  }
}

spec fn current_band(node: Node, words: [u32], bands: [Band]) -> Int {
  if has_turn(bands) { word(words, node.start.words + bands.size) - node.start.code } else { 0 }
}

// The stack is within its room, and has the source's threads from `start` on.
spec fn has_stacked(node: Node, words: [u32], source: Plan, start: Int) -> Bool {
  bottom = node.start.words + 2
  top = bottom + word(words, bottom - 1)
  top <= node.own_end().words
    and every at in bottom..top { word(words, at) == source.at(start + at - bottom) }
}

spec fn word(words: [u32], register: Int) -> Int { words.get(register) else 0 }

spec fn agree_inside(a: [u32], b: [u32], start: Int, end: Int) -> Bool {
  a.size == b.size and every at in 0..a.size {
    if start <= at < end { a[at] == b[at] }
  }
}

spec fn agree_outside(a: [u32], b: [u32], start: Int, end: Int) -> Bool {
  a.size == b.size and every at in 0..a.size {
    if at < start or at >= end { a[at] == b[at] }
  }
}

// No change to another node's registers can move this one.
proof fn is_undisturbed(node: Node, before: [u32], after: [u32], count: Int) {
  require is_at(node, before, count),
    agree_inside(before, after, node.start.words, node.end().words)
  claim is_at(node, after, count)
  decreases node.plan.call_count()

  prove every part in 0..node.part_count() {
    is_at(node.part(part), after, taken(node.plan, part, count))
  } by {
    layout.parts_are_apart(node, part, part)
    is_undisturbed(node.part(part), before, after, taken(node.plan, part, count))
  }
}

// A node that's ready to run, with all of its registers inside the program's.
pub spec fn is_runnable(program: Program, node: Node) -> Bool {
  is_compiled(program, node)
    and layout.extent_of(program).bytes() <= largest_u32
    and node.plan.is_sound()
    and node.end().words <= program.first_words.size
}

proof fn part_is_runnable(program: Program, node: Node, part: Int) {
  require is_runnable(program, node), 0 <= part < node.part_count()
  claim is_runnable(program, node.part(part))

  layout.parts_are_apart(node, part, part)
}

pub proof fn starts_at_zero(program: Program, node: Node) {
  require is_runnable(program, node)
  claim is_at(node, program.first_words, 0)
  decreases node.plan.call_count()

  prove every part in 0..node.part_count() {
    is_at(node.part(part), program.first_words, taken(node.plan, part, 0))
  } by {
    part_is_runnable(program, node, part)
    starts_at_zero(program, node.part(part))
  }
}
