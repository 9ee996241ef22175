// A warp's edge. It's kept as stripes, since one of them can be billions of threads wide.
import ./gathering { woven }
import ./values { Color, Stripe }

part proofs/edge

pub type Edge {
  pub readonly stripes: List<Stripe>,  // The outermost comes first.
  pub readonly width: Int,
  starts: List<Int>,  // Where each stripe begins.
}
  claim @width == woven(@stripes).size and @starts.size == @stripes.size
  claim every at, start in @starts { start == woven(@stripes[..at]).size }

pub fn Edge.new(stripes: [Stripe]) -> Edge {
  proved require every stripe in stripes { stripe.width > 0 }
  claim result.stripes == stripes

  var starts = List<Int>(), width = 0
  for stripe in stripes {
    starts.push(width)
    width += stripe.width
  }

  Edge { stripes, width, starts }
}

// Returns the color that's `depth` threads in from the outside.
pub fn Edge.color_at(self, depth: Int) -> Color {
  require 0 <= depth < @width
  claim result == woven(@stripes)[depth]

  at = @starts.partition_point(start => start <= depth) - 1
  proof stripe_covers(@stripes, at, depth)
  @stripes[at].color
}
