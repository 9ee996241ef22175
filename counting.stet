// Counts the threads of each color, in a repeat or a whole warp. The colors are listed in the order
// that they first appear.
import ./gathering { are_wide, woven }
import ./values { Color, Stripe, Winding, wound }

part proofs/counting

pub fn count_colors(threads: [Color]) -> Map<Color, Int> {
  claim are_counts_of(result, threads)

  var counts = Map<Color, Int>()
  for color in threads { counts.increment(color) }
  counts
}

// Visits the block once, however many times it's wound.
pub fn count_ends(winding: Winding) -> Map<Color, Int> {
  proved require are_wide(winding.written()) and (winding.times > 0 or winding.block.is_empty())
  claim are_counts_of(result, woven(winding.written()))

  var counts = Map<Color, Int>()
  tally(edit counts, winding.opening, 1)
  tally(edit counts, winding.block, winding.times)
  tally(edit counts, winding.closing, 1)
  proof tallies_are_counts(counts, winding)
  counts
}

fn tally(edit counts: Map<Color, Int>, stripes: [Stripe], times: Int) {
  claim every color: Color {
    counts.has(color) == ((old counts).has(color) or has_color(stripes, color))
      and (counts.get(color) else 0)
        == ((old counts).get(color) else 0) + ends_of(stripes, color) * times
  }

  for stripe in stripes {
    counts.get_or_insert(stripe.color, 0) += stripe.width * times
  }
}

// The claims above are written in terms of this definition, which is never compiled.

pub spec fn are_counts_of(counts: Map<Color, Int>, threads: [Color]) -> Bool {
  every color: Color {
    counts.has(color) == threads.has(color)
      and (counts.get(color) else 0) == threads.count_of(color)
  }
}
