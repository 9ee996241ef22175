// A program that imports the package, and exports calls to Python with no types of its own.
import stripes {
  BadStream, BadWarp, Color, Fit, Repeat, Stripe, Swap, SwappedTwice, TooLarge, Winding,
}

export fn mirrored(cycle: [Color], length: Int, count: u8) -> List<Color>
    fails BadStream | TooLarge {
  var reader = stripes.compile(stripes.colors(cycle).mirror(stripes.counts([length]))).reader()
  reader.read(count)
}

export fn colorway(cycle: [Color], swaps: [Swap]) -> List<Color> fails SwappedTwice {
  stripes.swap_yarns(repeat_of(cycle), swaps).threads
}

export fn whole_ends(cycle: [Color], ends: Int) -> Int fails BadWarp {
  stripes.lay_warp(repeat_of(cycle), ends, :whole).ends
}

export fn winding_order(
  cycle: [Color],
  swaps: [Swap],
  ends: Int,
  fit: Fit,
  edge: [Stripe],
) -> Winding fails SwappedTwice | BadWarp {
  stripes.lay_warp(stripes.swap_yarns(repeat_of(cycle), swaps), ends, fit, edge).winding
}

fn repeat_of(cycle: [Color]) -> Repeat {
  machine = stripes.compile(stripes.colors(cycle)) catch e { panic("expected a short cycle: {e}") }
  :found(repeat) = stripes.find_repeat(machine, 1_000_000) else panic("expected a short cycle")
  repeat
}
