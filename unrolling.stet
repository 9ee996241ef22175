// Looks up a thread in a lead-in, and then a cycle that's laid end to end. A found repeat and a
// warp's body both have that shape.
import ./values { Color }

pub fn thread_of(lead_in: [Color], cycle: [Color], position: Int) -> Color {
  proved require cycle.size > 0 and position >= 0
  claim result == unrolled(lead_in, cycle, position)

  if position < lead_in.size { return lead_in[position] }
  cycle[(position - lead_in.size) % cycle.size]
}

// What every claim means by that shape. It's kept apart from the code, so that one slip can't
// change both.
pub spec fn unrolled(lead_in: [Color], cycle: [Color], index: Int) -> Color {
  if index < 0 or cycle.size == 0 { return 0 }
  if index < lead_in.size { lead_in[index] } else { cycle[(index - lead_in.size) % cycle.size] }
}
