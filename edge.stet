// A warp's edge. It's kept as stripes, since one of them can be billions of threads wide.
import ./machine { Color }
import ./repeat { Stripe }

pub type Edge {
  pub readonly stripes: List<Stripe>,  // The outermost comes first.
  pub readonly width: Int,
  starts: List<Int>,  // Where each stripe begins.
}

pub fn Edge.new(stripes: [Stripe]) -> Edge {
  var starts = List<Int>(), width = 0
  for stripe in stripes {
    starts.push(width)
    width += stripe.width
  }

  Edge { stripes, width, starts }
}

// Returns the color that's `depth` threads in from the outside.
pub fn Edge.color_at(self, depth: Int) -> Color {
  require 0 <= depth < @width

  @stripes[@starts.partition_point(start => start <= depth) - 1].color
}
