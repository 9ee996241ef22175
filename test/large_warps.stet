// Lays warps that are too large for the other tests.
import stripes { Repeat, Stripe, Warp, colors, counts, lay_warp }
import ./common { check, fits, most_ends, repeat_of }

// Checks both sides of each stripe against the warp, and returns the end that comes next.
fn check_stripes(warp: Warp, list: [Stripe], from: Int) -> Int {
  var end = from
  for stripe in list {
    check(warp.color_at(end) == stripe.color, "a stripe's first end to have its color")
    end += stripe.width
    check(warp.color_at(end - 1) == stripe.color, "a stripe's last end to have its color")
    check(end == warp.ends or warp.color_at(end) != stripe.color, "a whole stripe")
  }

  end
}

fn check_warp(warp: Warp, repeat: Repeat) {
  winding = warp.winding
  width = repeat.threads.size
  start = check_stripes(warp, winding.opening, 0)
  check(check_stripes(warp, winding.block, start) == start + width, "a block of one repeat")
  end = check_stripes(warp, winding.closing, start + winding.times * width)
  check(end == warp.ends, "every end to be wound")
  check(warp.end_counts.values().sum() == warp.ends, "every end to be counted")
}

// Nearly every thread is a stripe of its own, in the edge, the lead-in and the repeat.
fn millions_of_stripes() {
  ground = colors(List.filled_by(1_000_000, i => u32(i))).mirror(counts([2_000_000]))
  repeat = repeat_of(colors([7, 8, 9]).switch_after(1_000_000, ground))
  edge = List.filled_by(1_000_000, i => Stripe { color: u32(i % 3), width: 1 + i % 1000 })
  for fit in fits { check_warp(lay_warp(repeat, most_ends, fit, edge), repeat) }
}

// Most places here look like a turning point for a million threads or so.
fn nearly_solid() {
  even = repeat_of(colors([1, 2, 1]).stretch(counts([7_000_000, 1, 3_000_000])))
  for fit in fits { check_warp(lay_warp(even, most_ends, fit), even) }

  uneven = repeat_of(colors([1, 0, 2]).stretch(counts([10_000_000, 1, 1])))
  _ = lay_warp(uneven, most_ends, :balanced(:wider)) catch :no_turning_point { return }
  panic("expected no turning point")
}

fn main() {
  millions_of_stripes()
  nearly_solid()
}
