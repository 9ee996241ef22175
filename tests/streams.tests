import stripes { Color, Stream, TooLarge, colors, compile, counts, interleave }
import ./letters { cycle, first, spelled }

expect first(7, cycle("abc")) == "abcabca"
expect first(12, cycle("abc").stretch(counts([2, 1]))) == "aabccabbcaab"
expect first(9, cycle("ab").stretch(counts([1, 2]).stretch(counts([2])))) == "abaabbaba"
expect first(6, interleave([cycle("abc"), cycle("xy")])) == "axbycx"
expect first(6, interleave([cycle("abc"), cycle("xy")], counts([2, 1]))) == "abxcay"
expect first(4, interleave([cycle("abc")], counts([2, 1]))) == "abca"
expect first(8, cycle("abcd").select(counts([2]), counts([1]))) == "abdacdbc"
expect first(7, cycle("xy").switch_after(3, cycle("abc"))) == "xyxabca"
expect first(3, cycle("xy").switch_after(0, cycle("abc"))) == "abc"
expect first(6, cycle("abcd").reverse(counts([3]))) == "cbabad"
expect first(12, cycle("abcd").mirror(counts([3]))) == "abccbadabbad"
expect first(9, cycle("abc").reverse(counts([2, 3])).reverse(counts([2, 3]))) == "abcabcabc"
expect first(8, cycle("xy").stretch(cycle("aabccc").stripe_widths(9))) == "xxyxxxyy"
expect first(8, cycle("xy").stretch(cycle("aaaaab").stripe_widths(3))) == "xxxyyxyy"
expect first(8, cycle("xy").stretch(cycle("a").stripe_widths(3))) == "xxxyyyxx"
expect first(8, cycle("xy").stretch(counts([5, 5, 7]).stripe_widths(9))) == "xxyxxyxx"

fn read(count: Size, stream: Stream<Color>) -> List<Color> {
  var reader = compile(stream).reader()
  reader.read(count)
}

test "each call keeps every bit of a color" {
  a: Color = each(0, 0xffff_ffff)
  b = a ^ (u32(1) << each(0..32))
  pair = colors([a, b])
  two = counts([2])
  expect read(4, pair.stretch(two)) == [a, a, b, b]
  expect read(4, interleave([pair, pair])) == [a, a, b, b]
  expect read(4, interleave([pair, pair], two)) == [a, b, a, b]
  expect read(4, pair.select(two, counts([1]))) == [a, b, b, a]
  expect read(4, pair.switch_after(1, pair)) == [a, a, b, a]
  expect read(4, pair.reverse(two)) == [b, a, b, a]
  expect read(4, pair.mirror(two)) == [a, b, b, a]
}

test "values that differ in any one bit are in different stripes" {
  bit = u32(1) << each(0..32)
  expect first(6, cycle("xy").stretch(colors([0, 0, bit]).stripe_widths(9))) == "xxyxxy"
  widths = counts([0xffff_ffff, 0xffff_ffff, Int(~bit)]).stripe_widths(9)
  expect first(6, cycle("xy").stretch(widths)) == "xxyxxy"
}

test "a stripe or a piece can be wider than 16 bits" {
  wide = 70_000
  solid = cycle("ab").stretch(counts([wide]))
  expected = "a".repeat(wide) + "b"
  expect first(wide + 1, solid) == expected
  expect first(wide + 1, cycle("ab").stretch(solid.stripe_widths(100_000))) == expected
  expect first(wide + 1, interleave([cycle("a"), cycle("b")], counts([wide]))) == expected
  expect first(wide + 1, cycle("a").switch_after(u32(wide), cycle("b"))) == expected
  expect first(2, solid.select(counts([1]), counts([wide - 1]))) == "ab"
  expect first(2, solid.reverse(counts([wide + 1]))) == "ba"
  expect first(wide + 3, solid.mirror(counts([wide + 1]))) == expected + "ba"
}

test "a cycle that couldn't go on forever is refused" {
  expect stripes.colors([]) fails :empty
  expect counts([]) fails :empty
  expect interleave<stripes.Color>([]) fails :empty
  expect counts([3, 0]) fails :bad_count(0)
  expect counts([-1]) fails :bad_count(-1)
}

test "a count may be as large as a u32, and no larger" {
  expect first(3, cycle("ab").stretch(counts([0xffff_ffff]))) == "aaa"
  expect counts([1 << 32]) fails :bad_count(0x1_0000_0000)
}

test "each reader keeps its own place, and so does a copy of one" {
  machine = compile(cycle("abc").stretch(counts([2])))
  var ahead = machine.reader(), behind = machine.reader()
  expect spelled(ahead.read(3)) == "aab"
  var fork = copy ahead
  expect spelled(behind.read(2)) == "aa"
  expect spelled(ahead.read(4)) == "bcca"
  expect spelled(fork.read(2)) == "bc"
  expect spelled(behind.read(2)) == "bb"
}

test "two uses of a stream in one design each start from its beginning" {
  shared = cycle("abc")
  expect first(9, interleave([shared, shared], counts([2, 1]))) == "abacabbcc"
}

test "there's room for the longest piece, wherever its length comes from" {
  short = counts([1])
  long = counts([4])
  for lengths in [
    counts([1, 4]),
    interleave([short, long]),
    short.switch_after(1, long),
    counts([1, 4]).stretch(short),
    counts([1, 9, 4, 9]).select(short, short),
    counts([1, 4]).reverse(short),
    cycle("abbbb").stripe_widths(4),
    counts([1, 4]).mirror(short).select(short, short),
  ] {
    expect first(5, cycle("abcde").reverse(lengths)) == "aedcb"
  }
}

test "a piece that's too long to hold is refused, unless the limit is raised" {
  expect compile(cycle("ab").mirror(counts([0xffff_ffff]))) fails TooLarge { .. }
  stream = cycle("ab").reverse(counts([1000]))
  expect compile(stream, max_bytes: 4000) fails TooLarge { max_bytes: 4000 }
  var reader = compile(stream, max_bytes: 5000).reader()
  expect spelled(reader.read(2)) == "ba"
}

test "a design that doubles 60 times is refused before it fills the memory" {
  var widths = counts([1])
  for _ in 0..60 { widths = widths.stretch(widths) }
  expect compile(cycle("a").stretch(widths), 10_000) fails TooLarge { max_bytes: 10_000 }
}

test "streams can be nested 100,000 deep" {
  one = counts([1])
  var stream = cycle("ab")
  for _ in 0..100_000 { stream = stream.stretch(one) }
  expect first(3, stream) == "aba"
}
