// The part of a warp that's between its edges.
import ./machine { Color }

// The first `size` threads of `lead_in` and then `cycle` laid end to end.
pub data Body { lead_in: List<Color>, cycle: List<Color>, size: Size }
  where cycle.size > 0 and lead_in.size <= size

pub fn Body.color_at(self, at: Int) -> Color {
  require 0 <= at < @size

  if at < @lead_in.size { return @lead_in[at] }
  @cycle[(at - @lead_in.size) % @cycle.size]
}
