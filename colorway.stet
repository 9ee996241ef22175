// Swaps the yarns of a repeat that's already been found.
import ./machine { Color }
import ./repeat { Repeat, shortest_of }

// Every thread of the color `from` becomes `to`.
pub data Swap { from: Color, to: Color }

// The first old color that a list of swaps names for a second time.
pub data SwappedTwice { color: Color }

SwappedTwice is Shown {
  fn text(self) -> Text { "the swaps name {@color} as an old color more than once" }
}

pub fn swap_yarns(found: Repeat, swaps: [Swap]) -> Repeat fails SwappedTwice {
  new_colors = by_old_color(swaps)

  // If two yarns become one, the stream may repeat sooner, or begin to repeat earlier.
  shortest_of(recolored(found.lead_in, new_colors), recolored(found.threads, new_colors))
}

fn by_old_color(swaps: [Swap]) -> Map<Color, Color> {
  var new_colors = Map<Color, Color>()
  for swap in swaps {
    if new_colors.has(swap.from) { fail SwappedTwice { color: swap.from } }
    new_colors[swap.from] = swap.to
  }

  new_colors
}

fn recolored(threads: [Color], new_colors: Map<Color, Color>) -> List<Color> {
  threads.map(color => new_colors.get(color) else color)
}
