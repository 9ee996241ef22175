// Borders of several bands, which are made by one `switch_after` inside another.
import stripes { Color, Stream, compile, find_repeat }
import ./letters { cycle, first, repeat_of, spelled }

const yarns = "abcdefg"

fn yarn(band: Int) -> Str { yarns[band % yarns.size..][..1] }

fn check_16_000_bands(stream: Stream<Color>) {
  outcome = find_repeat(compile(stream), 100_000_000)
  :found(repeat) = outcome else panic("the repeat is unknown")
  expect spelled(repeat.threads) == "xy"
  expect repeat.lead_in.size == 1_600_000
  expect spelled(repeat.lead_in.last_items(100)) == "e".repeat(100)
  for band, threads in repeat.lead_in.chunks(100) {
    expect spelled(threads) == yarn(band).repeat(100)
  }
}

test "a border of 16,000 bands is found when each is put before the rest" {
  var stream = cycle("xy")
  for band in reverse 0..16_000 { stream = cycle(yarn(band)).switch_after(100, stream) }
  check_16_000_bands(stream)
}

test "a border of 16,000 bands is found when each is added after the others" {
  var stream = cycle(yarn(0))
  for band in 1..16_000 {
    stream = stream.switch_after(u32(100 * band), cycle(yarn(band)))
  }

  check_16_000_bands(stream.switch_after(1_600_000, cycle("xy")))
}

test "a band may have no threads, or look just like the ground" {
  rest = cycle("z").switch_after(1, cycle("ab").switch_after(4, cycle("ab")))
  expect repeat_of(cycle("x").switch_after(2, cycle("y").switch_after(0, rest))) == "xxz(ab)"
}

test "a border cuts short the bands that are inside it" {
  border = cycle("x").switch_after(5, cycle("y")).switch_after(3, cycle("z"))
  expect repeat_of(border.switch_after(4, cycle("ab"))) == "xxxz(ab)"
}

test "a border's bands may add up to more than a u32" {
  rest = cycle("y").switch_after(4_294_967_295, cycle("z").switch_after(4_294_967_295, cycle("ab")))
  stream = cycle("x").switch_after(2, rest)
  expect first(5, stream) == "xxyyy"
  expect repeat_of(stream, 1_000_000) == "unknown"
}
