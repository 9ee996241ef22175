// Works out the order in which to wind a warp's stripes, without visiting each of its ends.
import ./body { Body, framed }
import ./gathering { are_stripes_of, are_wide, joined, stripes_of, woven }
import ./unrolling { unrolled }
import ./values { Color, Stripe, Winding, wound }

part proofs/winding

// Where in the body a block begins, and how many times it's wound.
data Placement { start: Int, times: Int }

pub fn wind(edge: [Stripe], body: Body) -> Winding {
  proved require are_wide(edge) and body.size > 0
  claim are_stripes_of(result.written(), framed(body.threads(), edge))
  claim result.has_block_in(
    woven(edge).size + body.lead_in.size,
    woven(edge).size + body.size,
    body.cycle.size,
  )

  proof gathering.woven_reversed(edge)
  Placement { start, times } = place_block(body, edge.last()?.color)
  if times == 0 {
    opening = joined(joined(edge, all_stripes(body)), edge.reversed())
    return Winding { opening, block: [], times, closing: [] }
  }

  end = start + times * body.cycle.size
  winding = Winding {
    opening: joined(edge, stripes_between(body, 0, start)),
    block: stripes_between(body, start, start + body.cycle.size),
    times,
    closing: joined(stripes_between(body, end, body.size), edge.reversed()),
  }

  proof parts_make_the_warp(winding, edge, body, start, end)
  winding
}

// Only two starts can be the best. One is right after the lead-in, which may be partway through one
// of the cycle's stripes. The other is the next boundary, which comes again in every repeat, and so
// does at least as well as any later one. `beside` is the color on each side of the body, if any.
fn place_block(body: Body, beside: Color?) -> Placement {
  claim result.start >= body.lead_in.size and can_wind(body, beside, result.start, result.times)

  first = body.lead_in.size
  earliest = Placement { start: first, times: times_from(body, beside, first) }
  for start in first + 1..min(first + body.cycle.size + 1, body.size) {
    if is_boundary(body, beside, start) {
      times = times_from(body, beside, start)
      return if times > earliest.times { Placement { start, times } } else { earliest }
    }
  }

  earliest
}

// Returns how many times a block that begins at `start` can be wound without splitting a stripe.
fn times_from(body: Body, beside: Color?, start: Int) -> Int {
  proved require body.lead_in.size <= start <= body.size
  claim can_wind(body, beside, start, result)

  width = body.cycle.size
  fitting = (body.size - start) / width
  if fitting == 0 { return 0 }
  if not is_boundary(body, beside, start) or not is_boundary(body, beside, start + width) {
    return 0
  }

  // Each winding ends as the first does, except that the last may run into the edge.
  proof boundary_comes_again(body, beside, start, fitting - 1)
  if is_boundary(body, beside, start + fitting * width) { fitting } else { fitting - 1 }
}

// Whether one of the warp's stripes begins or ends just before this thread of the body.
fn is_boundary(body: Body, beside: Color?, at: Int) -> Bool {
  claim result == divides(body, beside, at)

  before = if at > 0 { body.color_at(at - 1) } else { beside }
  after = if at < body.size { body.color_at(at) } else { beside }
  before != after
}

// A body with no block has at most two repeats, unless the repeat is solid. Then it can have
// billions.
fn all_stripes(body: Body) -> List<Stripe> {
  claim are_stripes_of(result, body.threads())

  width = body.size - body.lead_in.size
  if body.cycle.size > 1 or width == 0 { return stripes_between(body, 0, body.size) }
  joined(stripes_of(body.lead_in), [Stripe { color: body.cycle[0], width }])
}

fn stripes_between(body: Body, from: Int, to: Int) -> List<Stripe> {
  proved require 0 <= from <= to <= body.size
  claim are_stripes_of(result, body.threads()[from..to])

  stripes_of(List.filled_by(to - from, at => body.color_at(from + at)))
}
