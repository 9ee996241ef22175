// Borders of several bands, which are made by one `switch_after` inside another.
import random
import stripes { Color, Stream, TooLarge, compile, counts, interleave }
import ../test/common { repeat_of }
import ./letters { cycle, first, spelled, spelled_repeat }

const yarns = "abcdefg"

fn yarn(band: Int) -> Str { yarns[band % yarns.size..][..1] }

fn check_16_000_bands(stream: Stream<Color>) {
  repeat = repeat_of(stream, 100_000_000)
  expect spelled(repeat.threads) == "xy"
  expect repeat.lead_in.size == 1_600_000
  expect spelled(repeat.lead_in.last_items(100)) == "e".repeat(100)
  for band, threads in repeat.lead_in.chunks(100) {
    expect spelled(threads) == yarn(band).repeat(100)
  }
}

test "a border of 16,000 bands is found when each is put before the rest" {
  var stream = cycle("xy")
  for band in reverse 0..16_000 { stream = cycle(yarn(band)).switch_after(100, stream) }
  check_16_000_bands(stream)
}

test "a border of 16,000 bands is found when each is added after the others" {
  var stream = cycle(yarn(0))
  for band in 1..16_000 {
    stream = stream.switch_after(u32(100 * band), cycle(yarn(band)))
  }

  check_16_000_bands(stream.switch_after(1_600_000, cycle("xy")))
}

test "a band may have no threads, or look just like the ground" {
  rest = cycle("z").switch_after(1, cycle("ab").switch_after(4, cycle("ab")))
  expect spelled_repeat(cycle("x").switch_after(2, cycle("y").switch_after(0, rest))) == "xxz(ab)"
}

test "a border cuts short the bands that are inside it" {
  border = cycle("x").switch_after(5, cycle("y")).switch_after(3, cycle("z"))
  expect spelled_repeat(border.switch_after(4, cycle("ab"))) == "xxxz(ab)"
}

test "a border can be made of counts" {
  widths = counts([3]).switch_after(1, counts([2]).switch_after(2, counts([1])))
  expect spelled_repeat(cycle("ab").stretch(widths)) == "aaabba(ab)"
}

test "a reversed piece can span several bands" {
  bordered = cycle("x").switch_after(2, cycle("y").switch_after(2, cycle("ab")))
  expect spelled_repeat(bordered.reverse(counts([3]))) == "yxxbay(ab)"
}

test "two bands take the same budget and size, whichever way they're joined" {
  stream = each(
    cycle("x").switch_after(2, cycle("y").switch_after(3, cycle("ab"))),
    cycle("x").switch_after(2, cycle("y")).switch_after(5, cycle("ab")),
  )
  expect spelled_repeat(stream, 19) == "unknown"
  expect spelled_repeat(stream, 20) == "xxyyy(ab)"
  expect compile(stream, 136) succeeds
  expect compile(stream, 135) fails TooLarge { max_bytes: 135 }
}

test "a border's bands may add up to more than a u32" {
  rest =
    cycle("y").switch_after(u32.max_value(), cycle("z").switch_after(u32.max_value(), cycle("ab")))
  stream = cycle("x").switch_after(2, rest)
  expect first(5, stream) == "xxyyy"
  expect spelled_repeat(stream, 1_000_000) == "unknown"
}

// A stream, the threads that it's meant to begin with, and the words and values of its cycles.
data Strip { stream: Stream<Color>, letters: Text, cycle_bytes: Int }

// Where each new piece of a border goes.
type Order = before | after | either_side | any_split

fn drawn_strip(edit rng: random.Rng, bands: Int, order: Order) -> Strip {
  if bands == 1 {
    letters = yarns[rng.below(5)..][..1 + rng.below(3)]
    return Strip {
      stream: cycle(letters),
      letters: letters.repeat(9)[..rng.below(10)],
      cycle_bytes: 4 + 4 * letters.size,
    }
  }

  few = 1 + rng.below(min(3, bands - 1))
  split = match order {
    :before => 1
    :after => bands - 1
    :either_side => if rng.below(2) == 0 { few } else { bands - few }
    :any_split => 1 + rng.below(bands - 1)
  }

  left = drawn_strip(edit rng, split, order)
  right = drawn_strip(edit rng, bands - split, order)

  // Now and then, the join cuts off the last band or two of its left side.
  cut = if rng.below(4) == 0 { rng.below(min(12, left.letters.size) + 1) } else { 0 }
  kept = left.letters[..left.letters.size - cut]
  Strip {
    stream: left.stream.switch_after(u32(kept.size), right.stream),
    letters: kept + right.letters,
    cycle_bytes: left.cycle_bytes + right.cycle_bytes,
  }
}

// Where a border is in its design.
type Role = outermost | mirrored | interleaved | as_widths

fn design_with(bordered: Stream<Color>, role: Role) -> Stream<Color> {
  match role {
    :outermost => bordered
    :mirrored => bordered.mirror(counts([3]))
    :interleaved => interleave([bordered, cycle("z"), bordered])
    :as_widths => cycle("pqr").stretch(bordered.stripe_widths(4))
  }
}

test "a border costs about what its threads would as one band, however its bands are joined" {
  order = each(Order.all)
  role = each(Role.all)
  for bands in [2, 3, 5, 10, 30, 100, 300, 1000] {
    var rng = random.new(u64(10 * bands + Int(role)))
    strip = drawn_strip(edit rng, bands, order)
    width = u32(strip.letters.size)

    one_band = design_with(cycle(strip.letters + "z").switch_after(width, cycle("xy")), role)
    var enough = 1
    while spelled_repeat(one_band, enough) == "unknown" { enough *= 2 }

    // One more thread in the state's lead-in can double what Brent's method takes.
    many_bands = design_with(strip.stream.switch_after(width, cycle("xy")), role)
    expect spelled_repeat(many_bands, 2 * (enough + bands)) == spelled_repeat(one_band, enough)
  }
}

test "a switch adds at most 52 bytes to its two streams' cycles, however they're joined" {
  order = each(Order.all)
  for bands in 1..=40 {
    var rng = random.new(u64(bands))
    strip = drawn_strip(edit rng, bands, order)
    expect compile(strip.stream, u32(24 + strip.cycle_bytes + 52 * (bands - 1))) succeeds
  }
}

test "a band that's never reached still counts toward the size" {
  huge = cycle("ab").mirror(counts([u32.max_value()]))
  stream = cycle("x").switch_after(5, huge).switch_after(3, cycle("z"))
  expect compile(stream) fails TooLarge { .. }
}

test "a border that doubles 60 times is refused before it fills the memory" {
  width: u32 = each(0, 1, u32.max_value())
  var stream = cycle("a")
  for _ in 0..60 { stream = stream.switch_after(width, stream) }
  expect compile(stream, 10_000) fails TooLarge { max_bytes: 10_000 }
}
