// Shows that a winding order's parts make up the warp.
part of winding

// One of the warp's stripes begins or ends just before this thread of the body.
spec fn divides(body: Body, beside: Color?, at: Int) -> Bool {
  before = if at > 0 { unrolled(body.lead_in, body.cycle, at - 1) } else { beside }
  after = if at < body.size { unrolled(body.lead_in, body.cycle, at) } else { beside }
  before != after
}

spec fn can_wind(body: Body, beside: Color?, start: Int, times: Int) -> Bool {
  if times == 0 { return true }
  end = start + times * body.cycle.size
  times > 0
    and end <= body.size
    and divides(body, beside, start)
    and divides(body, beside, start + body.cycle.size)
    and divides(body, beside, end)
}

proof fn boundary_comes_again(body: Body, beside: Color?, start: Int, times: Int) {
  require start >= body.lead_in.size, divides(body, beside, start + body.cycle.size)

  spec end = start + times * body.cycle.size
  claim if times > 0 and end < body.size { divides(body, beside, end) }
}

proof fn windings_are_whole(block: [Stripe], body: Body, start: Int, times: Int, end: Int) {
  require start >= body.lead_in.size, times > 0, end == start + times * body.cycle.size
  require start + body.cycle.size <= end <= body.size
  require are_stripes_of(block, body.threads()[start..start + body.cycle.size])
  require times == 1 or divides(body, none, start + body.cycle.size)
  claim are_stripes_of(wound(block, times), body.threads()[start..end])
  decreases times

  if times > 1 {
    threads = body.threads()
    last = end - body.cycle.size
    windings_are_whole(block, body, start, times - 1, last)

    gathering.stripes_join(wound(block, times - 1), threads[start..last], block, threads[last..end])
  }
}

proof fn parts_make_the_warp(winding: Winding, edge: [Stripe], body: Body, start: Int, end: Int) {
  require are_wide(edge),
    winding.times > 0,
    can_wind(body, edge.last()?.color, start, winding.times)
  require body.lead_in.size <= start < end <= body.size,
    end == start + winding.times * body.cycle.size
  require are_stripes_of(winding.opening, woven(edge) + body.threads()[..start])
  require are_stripes_of(winding.block, body.threads()[start..start + body.cycle.size])
  require are_stripes_of(winding.closing, body.threads()[end..] + woven(edge).reversed())
  claim are_stripes_of(winding.written(), framed(body.threads(), edge))

  before = woven(edge) + body.threads()[..start]
  middle = body.threads()[start..end]
  after = body.threads()[end..] + woven(edge).reversed()
  blocks = wound(winding.block, winding.times)
  windings_are_whole(winding.block, body, start, winding.times, end)
  gathering.stripes_join(winding.opening, before, blocks, middle)
  gathering.stripes_join(winding.opening + blocks, before + middle, winding.closing, after)
}
