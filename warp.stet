// Lays a repeat into a warp, which is an edge, a body, and the edge reversed.
import ./body { Body, framed }
import ./counting { are_counts_of, count_ends }
import ./edge { Edge }
import ./fit { Room, ample_room, fitted, is_fitted, lacks_turning_point }
import ./gathering { are_stripes_of, woven }
import ./repeat { Repeat }
import ./values { BadWarp, Color, Fit, Stripe, Winding }
import ./winding { wind }

pub type Warp {
  pub readonly ends: Int,  // How many are used, which may be fewer than were given.
  pub readonly winding: Winding,

  // How many ends of the whole warp have each color, in the order that the colors first appear.
  pub readonly end_counts: Map<Color, Int>,
  edge: Edge,
  body: Body,
}
  claim @ends == @body.size + 2 * @edge.width

pub fn lay(found: Repeat, ends: Int, fit: Fit, edge_stripes: [Stripe]) -> Warp fails BadWarp {
  spec room = ends - 2 * woven(edge_stripes).size

  claim if succeeds {
    result.threads() == framed(result.body_threads(), edge_stripes)
  }

  claim if succeeds { is_fitted(result.body_threads(), found, fit, room) }
  claim if succeeds { result.ends == result.threads().size and result.ends <= ends }
  claim if succeeds and fit is :balanced(_) { result.threads() == result.threads().reversed() }
  claim if succeeds { are_counts_of(result.end_counts, result.threads()) }
  claim if succeeds { are_stripes_of(result.winding.written(), result.threads()) }
  claim if succeeds {
    side = woven(edge_stripes).size
    lead_in = if fit is :balanced(_) { 0 } else { found.lead_in.size }
    result.winding.has_block_in(side + lead_in, result.ends - side, found.threads.size)
  }

  claim if has_bad_number(ends, edge_stripes) {
    fails BadWarp.bad_number(_)
  } else if lacks_turning_point(found, fit) {
    fails BadWarp.no_turning_point
  } else {
    succeeds or (room < ample_room(found, fit) and fails BadWarp.too_few_ends(_))
  }

  check_number(ends)
  for stripe in edge_stripes { check_number(stripe.width) }

  edge = Edge(edge_stripes)
  body = fitted(found, fit, Room { ends: u32(ends), edges: 2 * edge.width })
  winding = wind(edge_stripes, body)
  end_counts = count_ends(winding)
  Warp { ends: body.size + 2 * edge.width, winding, end_counts, edge, body }
}

fn check_number(number: Int) {
  if number < 1 or number > u32.max_value() { fail BadWarp.bad_number(number) }
}

// Returns the color of any end that's used, counting from 0.
pub fn Warp.color_at(self, end: Int) -> Color {
  require 0 <= end < @ends
  claim result == @threads()[end]

  depth = min(end, @ends - 1 - end)
  if depth < @edge.width { @edge.color_at(depth) } else { @body.color_at(end - @edge.width) }
}

// The claims above are written in terms of these definitions, which are never compiled.

// Every thread of the warp, in order.
pub spec fn Warp.threads(self) -> List<Color> { framed(@body.threads(), @edge.stripes) }

pub spec fn Warp.body_threads(self) -> List<Color> { @body.threads() }

pub spec fn has_bad_number(ends: Int, edge: [Stripe]) -> Bool {
  most = u32.max_value()
  not (1 <= ends <= most and every stripe in edge { 1 <= stripe.width <= most })
}
