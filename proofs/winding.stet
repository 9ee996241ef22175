// Shows that a winding order's parts make up the warp, and that their totals are the warp's.
part of winding

// One of the warp's stripes begins or ends just before this thread of the body.
spec fn divides(body: Body, beside: Color?, at: Int) -> Bool {
  before = if at > 0 { unrolled(body.lead_in, body.cycle, at - 1) } else { beside }
  after = if at < body.size { unrolled(body.lead_in, body.cycle, at) } else { beside }
  before != after
}

spec fn can_wind(body: Body, beside: Color?, start: Int, times: Int) -> Bool {
  if times == 0 { return true }
  end = start + times * body.cycle.size
  times > 0
    and end <= body.size
    and divides(body, beside, start)
    and divides(body, beside, start + body.cycle.size)
    and divides(body, beside, end)
}

proof fn boundary_comes_again(body: Body, beside: Color?, start: Int, times: Int) {
  require start >= body.lead_in.size, divides(body, beside, start + body.cycle.size)

  spec end = start + times * body.cycle.size
  claim if times > 0 and end < body.size { divides(body, beside, end) }
}

proof fn windings_are_whole(block: [Stripe], body: Body, start: Int, times: Int, end: Int) {
  require start >= body.lead_in.size, times > 0, end == start + times * body.cycle.size
  require start + body.cycle.size <= end <= body.size
  require are_stripes_of(block, body.threads()[start..start + body.cycle.size])
  require times == 1 or divides(body, none, start + body.cycle.size)
  claim are_stripes_of(wound(block, times), body.threads()[start..end])
  decreases times

  if times > 1 {
    threads = body.threads()
    last = end - body.cycle.size
    windings_are_whole(block, body, start, times - 1, last)

    gathering.stripes_join(wound(block, times - 1), threads[start..last], block, threads[last..end])
  }
}

proof fn parts_make_the_warp(winding: Winding, edge: [Stripe], body: Body, start: Int, end: Int) {
  require are_wide(edge),
    winding.times > 0,
    can_wind(body, edge.last()?.color, start, winding.times)
  require body.lead_in.size <= start < end <= body.size,
    end == start + winding.times * body.cycle.size
  require are_stripes_of(winding.opening, woven(edge) + body.threads()[..start])
  require are_stripes_of(winding.block, body.threads()[start..start + body.cycle.size])
  require are_stripes_of(winding.closing, body.threads()[end..] + woven(edge).reversed())
  claim are_stripes_of(winding.written(), framed(body.threads(), edge))

  before = woven(edge) + body.threads()[..start]
  middle = body.threads()[start..end]
  after = body.threads()[end..] + woven(edge).reversed()
  blocks = wound(winding.block, winding.times)
  windings_are_whole(winding.block, body, start, winding.times, end)
  gathering.stripes_join(winding.opening, before, blocks, middle)
  gathering.stripes_join(winding.opening + blocks, before + middle, winding.closing, after)
}

spec fn has_color(stripes: [Stripe], color: Color) -> Bool {
  any stripe in stripes { stripe.color == color }
}

spec fn ends_of(stripes: [Stripe], color: Color) -> Int {
  stripes.sum(stripe => if stripe.color == color { stripe.width } else { 0 })
}

proof fn woven_counts(stripes: [Stripe], color: Color) {
  require are_wide(stripes)
  claim woven(stripes).has(color) == has_color(stripes, color)
  claim woven(stripes).count_of(color) == ends_of(stripes, color)
  decreases stripes.size

  if stripes.size > 0 { woven_counts(stripes[..stripes.size - 1], color) }
}

proof fn wound_counts(block: [Stripe], times: Int, color: Color) {
  claim has_color(wound(block, times), color) == (times > 0 and has_color(block, color))
  claim ends_of(wound(block, times), color) == ends_of(block, color) * max(times, 0)
  decreases max(times, 0)

  if times > 0 { wound_counts(block, times - 1, color) }
}

proof fn tallies_are_counts(counts: Map<Color, Int>, winding: Winding) {
  require are_wide(winding.written()), winding.times > 0 or winding.block.is_empty()
  require every color: Color {
    counts.has(color)
      == (has_color(winding.opening, color)
        or has_color(winding.block, color)
        or has_color(winding.closing, color))
  }

  require every color: Color {
    (counts.get(color) else 0)
      == ends_of(winding.opening, color)
        + ends_of(winding.block, color) * winding.times
        + ends_of(winding.closing, color)
  }

  claim are_counts_of(counts, woven(winding.written()))

  threads = woven(winding.written())
  prove every color: Color {
    counts.has(color) == threads.has(color)
      and (counts.get(color) else 0) == threads.count_of(color)
  } by {
    woven_counts(winding.written(), color)
    wound_counts(winding.block, winding.times, color)
  }
}
