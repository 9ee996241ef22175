// Shows that the totals of a winding order's parts are the warp's.
part of counting

spec fn has_color(stripes: [Stripe], color: Color) -> Bool {
  any stripe in stripes { stripe.color == color }
}

spec fn ends_of(stripes: [Stripe], color: Color) -> Int {
  stripes.sum(stripe => if stripe.color == color { stripe.width } else { 0 })
}

proof fn woven_counts(stripes: [Stripe], color: Color) {
  require are_wide(stripes)
  claim woven(stripes).has(color) == has_color(stripes, color)
  claim woven(stripes).count_of(color) == ends_of(stripes, color)
  decreases stripes.size

  if stripes.size > 0 { woven_counts(stripes[..stripes.size - 1], color) }
}

proof fn wound_counts(block: [Stripe], times: Int, color: Color) {
  claim has_color(wound(block, times), color) == (times > 0 and has_color(block, color))
  claim ends_of(wound(block, times), color) == ends_of(block, color) * max(times, 0)
  decreases max(times, 0)

  if times > 0 { wound_counts(block, times - 1, color) }
}

proof fn tallies_are_counts(counts: Map<Color, Int>, winding: Winding) {
  require are_wide(winding.written()), winding.times > 0 or winding.block.is_empty()
  require every color: Color {
    counts.has(color)
      == (has_color(winding.opening, color)
        or has_color(winding.block, color)
        or has_color(winding.closing, color))
  }

  require every color: Color {
    (counts.get(color) else 0)
      == ends_of(winding.opening, color)
        + ends_of(winding.block, color) * winding.times
        + ends_of(winding.closing, color)
  }

  claim are_counts_of(counts, woven(winding.written()))

  threads = woven(winding.written())
  prove every color: Color {
    counts.has(color) == threads.has(color)
      and (counts.get(color) else 0) == threads.count_of(color)
  } by {
    woven_counts(winding.written(), color)
    wound_counts(winding.block, winding.times, color)
  }
}
