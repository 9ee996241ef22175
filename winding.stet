// Works out the order in which to wind a warp's stripes, without visiting each of its ends.
import ./body { Body }
import ./machine { Color }
import ./repeat { Stripe, stripes_of }

// Wind `opening`, then `block` that many `times`, and then `closing`. Each stripe is a whole stripe
// of the warp. The block is one repeat wide, or else everything is in the opening.
pub data Winding { opening: List<Stripe>, block: List<Stripe>, times: Int, closing: List<Stripe> }

// Where in the body a block begins, and how many times it's wound.
data Placement { start: Int, times: Int }

pub fn wind(edge: [Stripe], body: Body) -> Winding {
  Placement { start, times } = place_block(body, edge.last()?.color)
  if times == 0 {
    opening = joined(joined(edge, all_stripes(body)), edge.reversed())
    return Winding { opening, block: [], times, closing: [] }
  }

  end = start + times * body.cycle.size
  Winding {
    opening: joined(edge, stripes_between(body, 0, start)),
    block: stripes_between(body, start, start + body.cycle.size),
    times,
    closing: joined(stripes_between(body, end, body.size), edge.reversed()),
  }
}

// Only two starts can be the best. One is right after the lead-in, which may be partway through one
// of the cycle's stripes. The other is the next boundary, which comes again in every repeat, and so
// does at least as well as any later one. `beside` is the color on each side of the body, if any.
fn place_block(body: Body, beside: Color?) -> Placement {
  first = body.lead_in.size
  earliest = Placement { start: first, times: times_from(body, beside, first) }
  for start in first + 1..min(first + body.cycle.size + 1, body.size) {
    if is_boundary(body, beside, start) {
      times = times_from(body, beside, start)
      return if times > earliest.times { Placement { start, times } } else { earliest }
    }
  }

  earliest
}

// Returns how many times a block that begins at `start` can be wound without splitting a stripe.
fn times_from(body: Body, beside: Color?, start: Int) -> Int {
  width = body.cycle.size
  fitting = (body.size - start) / width
  if fitting == 0 { return 0 }
  if not is_boundary(body, beside, start) or not is_boundary(body, beside, start + width) {
    return 0
  }

  // Each winding ends as the first does, except that the last may run into the edge.
  if is_boundary(body, beside, start + fitting * width) { fitting } else { fitting - 1 }
}

// Whether one of the warp's stripes begins or ends just before this thread of the body.
fn is_boundary(body: Body, beside: Color?, at: Int) -> Bool {
  before = if at > 0 { body.color_at(at - 1) } else { beside }
  after = if at < body.size { body.color_at(at) } else { beside }
  before != after
}

// A body with no block has at most two repeats, unless the repeat is solid. Then it can have
// billions.
fn all_stripes(body: Body) -> List<Stripe> {
  width = body.size - body.lead_in.size
  if body.cycle.size > 1 or width == 0 { return stripes_between(body, 0, body.size) }
  joined(stripes_of(body.lead_in), [Stripe { color: body.cycle[0], width }])
}

fn stripes_between(body: Body, from: Int, to: Int) -> List<Stripe> {
  stripes_of(List.filled_by(to - from, at => body.color_at(from + at)))
}

// Puts one list after another, and makes any neighbors that share a color into one stripe.
fn joined(left: [Stripe], right: [Stripe]) -> List<Stripe> {
  var stripes = List<Stripe>()
  for stripe in left { add(edit stripes, stripe) }
  for stripe in right { add(edit stripes, stripe) }
  stripes
}

fn add(edit stripes: List<Stripe>, stripe: Stripe) {
  if edit stripes.last() is some(last) and last.color == stripe.color {
    last.width += stripe.width
  } else {
    stripes.push(stripe)
  }
}

// Totals the ends of each color, in the order that the colors first appear.
pub fn count_ends(winding: Winding) -> Map<Color, Int> {
  var counts = Map<Color, Int>()
  tally(edit counts, winding.opening, 1)
  tally(edit counts, winding.block, winding.times)
  tally(edit counts, winding.closing, 1)
  counts
}

fn tally(edit counts: Map<Color, Int>, stripes: [Stripe], times: Int) {
  for stripe in stripes {
    counts.get_or_insert(stripe.color, 0) += stripe.width * times
  }
}
