// The part of a warp that's between its edges.
import ./gathering { woven }
import ./unrolling { thread_of, unrolled }
import ./values { Color, Stripe }

// The first `size` threads of `lead_in` and then `cycle` laid end to end.
pub data Body { lead_in: List<Color>, cycle: List<Color>, size: Size }
  where cycle.size > 0 and lead_in.size <= size

pub fn Body.color_at(self, at: Int) -> Color {
  require 0 <= at < @size
  claim result == @threads()[at]

  thread_of(@lead_in, @cycle, at)
}

// The rest is only for claims.

pub spec fn Body.threads(self) -> List<Color> {
  range_list(0, @size).map(at => unrolled(@lead_in, @cycle, at))
}

pub spec fn framed(body: [Color], edge: [Stripe]) -> List<Color> {
  woven(edge) + body + woven(edge).reversed()
}
