// Lays a repeat into a warp, which is an edge, a body, and the edge reversed.
import ./body { Body, framed }
import ./counting { count_ends }
import ./edge { Edge }
import ./fit { Room, fitted }
import ./repeat { Repeat }
import ./values { BadWarp, Color, Fit, Stripe, Winding, largest_u32 }
import ./winding { wind }

pub type Warp {
  pub readonly ends: Int,  // How many are used, which may be fewer than were given.
  pub readonly winding: Winding,

  // How many ends of the whole warp have each color, in the order that the colors first appear.
  pub readonly end_counts: Map<Color, Int>,
  edge: Edge,
  body: Body,
}
  claim @ends == @body.size + 2 * @edge.width

// Its claims are on the public `lay_warp` in stripes.stet, whose proof reads this body.
pub fn lay(found: Repeat, ends: Int, fit: Fit, edge_stripes: [Stripe]) -> Warp fails BadWarp {
  check_number(ends)
  for stripe in edge_stripes { check_number(stripe.width) }

  edge = Edge(edge_stripes)
  body = fitted(found, fit, Room { ends: u32(ends), edges: 2 * edge.width })
  winding = wind(edge_stripes, body)
  end_counts = count_ends(winding)
  Warp { ends: body.size + 2 * edge.width, winding, end_counts, edge, body }
}

fn check_number(number: Int) {
  if number < 1 or number > largest_u32 { fail BadWarp.bad_number(number) }
}

// Returns the color of any end that's used, counting from 0.
pub fn Warp.color_at(self, end: Int) -> Color {
  require 0 <= end < @ends
  claim result == @threads()[end]

  depth = min(end, @ends - 1 - end)
  if depth < @edge.width { @edge.color_at(depth) } else { @body.color_at(end - @edge.width) }
}

// The claims above and in stripes.stet use these definitions, which are never compiled.

// Every thread of the warp, in order.
pub spec fn Warp.threads(self) -> List<Color> { framed(@body.threads(), @edge.stripes) }

pub spec fn Warp.body_threads(self) -> List<Color> { @body.threads() }

pub spec fn has_bad_number(ends: Int, edge: [Stripe]) -> Bool {
  not (1 <= ends <= largest_u32 and every stripe in edge { 1 <= stripe.width <= largest_u32 })
}
