// Swaps the yarns of a repeat that's already been found.
import ./position { Position }
import ./reduction { shortest_from_lists }
import ./repeat { Repeat }
import ./values { Color, Swap, SwappedTwice }

// Its claims are on the public `swap_yarns` in stripes.stet, whose proof reads this body.
pub fn swap_yarns(found: Repeat, swaps: [Swap]) -> Repeat fails SwappedTwice {
  new_colors = by_old_color(swaps)

  // If two yarns become one, the stream may repeat sooner, or begin to repeat earlier.
  shortest_from_lists(recolored(found.lead_in, new_colors), recolored(found.threads, new_colors))
}

fn by_old_color(swaps: [Swap]) -> Map<Color, Color> {
  claim fails == names_a_color_twice(swaps)
  claim if fails SwappedTwice(failure) { is_first_named_twice(failure.color, swaps) }
  claim if succeeds { holds_just(result, swaps) }

  var new_colors = Map<Color, Color>()
  for done, swap in swaps {
    invariant holds_just(new_colors, swaps[..done]) and not names_a_color_twice(swaps[..done])

    if new_colors.has(swap.from) { fail SwappedTwice { color: swap.from } }
    new_colors[swap.from] = swap.to
  }

  new_colors
}

fn recolored(threads: [Color], new_colors: Map<Color, Color>) -> List<Color> {
  threads.map(color => new_colors.get(color) else color)
}

// The claims above and in stripes.stet use these definitions, which are never compiled.

// At every position, forever, the colorway has the original's thread with its yarn swapped.
pub spec fn is_colorway(colorway: Repeat, original: Repeat, swaps: [Swap]) -> Bool {
  every at: Position {
    if at.index >= 0 {
      is_swapped(original.unrolled(at.index), colorway.unrolled(at.index), swaps)
    }
  }
}

// A thread takes the new color of any swap that names it, and otherwise keeps its own.
pub spec fn is_swapped(before: Color, after: Color, swaps: [Swap]) -> Bool {
  (every swap in swaps {
    if swap.from == before { after == swap.to }
  }) and (names(swaps, before) or after == before)
}

pub spec fn names_a_color_twice(swaps: [Swap]) -> Bool {
  any at in 0..swaps.size {
    any earlier in 0..at { swaps[earlier].from == swaps[at].from }
  }
}

pub spec fn is_first_named_twice(color: Color, swaps: [Swap]) -> Bool {
  any at, swap in swaps {
    swap.from == color and names(swaps[..at], color) and not names_a_color_twice(swaps[..at])
  }
}

spec fn names(swaps: [Swap], color: Color) -> Bool {
  any swap in swaps { swap.from == color }
}

spec fn holds_just(new_colors: Map<Color, Color>, swaps: [Swap]) -> Bool {
  (every swap in swaps { new_colors.get(swap.from) == swap.to })
    and every color: Color { new_colors.has(color) == names(swaps, color) }
}
