import stripes { BadStream, Color, Stream, TooLarge, colors, compile, counts, interleave }
import ./letters { cycle, first, read, spelled }

expect first(7, cycle("abc")) == "abcabca"
expect first(12, cycle("abc").stretch(counts([2, 1]))) == "aabccabbcaab"
expect first(9, cycle("ab").stretch(counts([1, 2]).stretch(counts([2])))) == "abaabbaba"
expect first(6, interleave([cycle("abc"), cycle("xy")])) == "axbycx"
expect first(6, interleave([cycle("abc"), cycle("xy")], counts([2, 1]))) == "abxcay"
expect first(4, interleave([cycle("abc")], counts([2, 1]))) == "abca"
expect first(8, cycle("abcd").select(counts([2]), counts([1]))) == "abdacdbc"
expect first(7, cycle("xy").switch_after(3, cycle("abc"))) == "xyxabca"
expect first(3, cycle("xy").switch_after(0, cycle("abc"))) == "abc"
expect first(6, cycle("abcd").reverse(counts([3]))) == "cbabad"
expect first(12, cycle("abcd").mirror(counts([3]))) == "abccbadabbad"
expect first(9, cycle("abc").reverse(counts([2, 3])).reverse(counts([2, 3]))) == "abcabcabc"
expect first(8, cycle("xy").stretch(cycle("aabccc").stripe_widths(9))) == "xxyxxxyy"
expect first(8, cycle("xy").stretch(cycle("aaaaab").stripe_widths(3))) == "xxxyyxyy"
expect first(8, cycle("xy").stretch(cycle("a").stripe_widths(3))) == "xxxyyyxx"
expect first(8, cycle("xy").stretch(counts([5, 5, 7]).stripe_widths(9))) == "xxyxxyxx"

test "each call keeps every bit of a color" {
  a: Color = each(0, u32.max_value())
  b = a ^ (u32(1) << each(0..32))
  pair = colors([a, b])
  two = counts([2])
  expect read(4, pair.stretch(two)) == [a, a, b, b]
  expect read(4, interleave([pair, pair])) == [a, a, b, b]
  expect read(4, interleave([pair, pair], two)) == [a, b, a, b]
  expect read(4, pair.select(two, counts([1]))) == [a, b, b, a]
  expect read(4, pair.switch_after(1, pair)) == [a, a, b, a]
  expect read(4, pair.reverse(two)) == [b, a, b, a]
  expect read(4, pair.mirror(two)) == [a, b, b, a]
}

test "values that differ in any one bit are in different stripes" {
  bit = u32(1) << each(0..32)
  expect first(6, cycle("xy").stretch(colors([0, 0, bit]).stripe_widths(9))) == "xxyxxy"
  widths = counts([u32.max_value(), u32.max_value(), Int(~bit)]).stripe_widths(9)
  expect first(6, cycle("xy").stretch(widths)) == "xxyxxy"
}

test "a stripe or a piece can be wider than 16 bits" {
  wide = 70_000
  solid = cycle("ab").stretch(counts([wide]))
  expected = "a".repeat(wide) + "b"
  expect first(wide + 1, solid) == expected
  expect first(wide + 1, cycle("ab").stretch(solid.stripe_widths(100_000))) == expected
  expect first(wide + 1, interleave([cycle("a"), cycle("b")], counts([wide]))) == expected
  expect first(wide + 1, cycle("a").switch_after(u32(wide), cycle("b"))) == expected
  expect first(2, solid.select(counts([1]), counts([wide - 1]))) == "ab"
  expect first(2, solid.reverse(counts([wide + 1]))) == "ba"
  expect first(wide + 3, solid.mirror(counts([wide + 1]))) == expected + "ba"
}

test "a cycle that couldn't go on forever is refused" {
  expect stripes.colors([]) fails :empty
  expect counts([]) fails :empty
  expect interleave<stripes.Color>([]) fails :empty
  expect counts([3, 0]) fails :bad_count(0)
  expect counts([-1]) fails :bad_count(-1)
  expect counts([2, 0, -1]) fails :bad_count(0)
}

test "a stream's or a machine's refusal can be shown" {
  expect "{BadStream.empty}" == "a stream can't be made from an empty list"
  expect "{BadStream.bad_count(0)}" == "a count has to be from 1 to 4294967295, but one is 0"
  expect "{TooLarge { max_bytes: 135 }}" == "the machine needs more than max_bytes, which is 135"
}

test "a count may be as large as a u32, and no larger" {
  expect first(3, cycle("ab").stretch(counts([u32.max_value()]))) == "aaa"
  expect counts([1 << 32]) fails :bad_count(0x1_0000_0000)
}

test "each reader keeps its own place, and so does a copy of one" {
  machine = compile(cycle("abc").stretch(counts([2])))
  var ahead = machine.reader(), behind = machine.reader()
  expect spelled(ahead.read(3)) == "aab"
  var fork = copy ahead
  expect spelled(behind.read(2)) == "aa"
  expect spelled(ahead.read(4)) == "bcca"
  expect spelled(fork.read(2)) == "bc"
  expect spelled(behind.read(2)) == "bb"
}

test "two uses of a stream in one design each start from its beginning" {
  shared = cycle("abc")
  expect first(9, interleave([shared, shared], counts([2, 1]))) == "abacabbcc"
}

test "there's room for the longest piece, wherever its length comes from" {
  short = counts([1])
  long = counts([4])
  for lengths in [
    counts([1, 4]),
    interleave([short, long]),
    interleave([short, long], short),
    short.switch_after(1, long),
    counts([1, 4]).stretch(short),
    counts([1, 9, 4, 9]).select(short, short),
    counts([1, 4]).reverse(short),
    cycle("abbbb").stripe_widths(4),
    counts([1, 4]).mirror(short).select(short, short),
  ] {
    expect first(5, cycle("abcde").reverse(lengths)) == "aedcb"
  }
}

test "there's room for a piece whose length comes first, as a border's does" {
  short = counts([1])
  long = counts([4])
  for lengths in [long.switch_after(1, short), interleave([long, short]), counts([4, 1])] {
    expect first(5, cycle("abcde").reverse(lengths)) == "dcbae"
    expect first(10, cycle("abcde").mirror(lengths)) == "abcddcbaee"
  }
}

// An instruction takes 24 bytes, and a register or a value in a cycle takes 4.
fn takes_exactly(stream: Stream<Color>, instructions: Int, registers: Int, values: Int) {
  bytes = u32(24 * instructions + 4 * registers + 4 * values)
  expect compile(stream, bytes) succeeds
  expect compile(stream, bytes - 1) fails TooLarge { max_bytes: bytes - 1 }
}

test "a machine that fits max_bytes exactly is accepted, and one byte less is refused" {
  abc = cycle("abc")
  lengths = counts([2, 9])
  takes_exactly(abc, instructions: 1, registers: 1, values: 3)
  takes_exactly(cycle("a".repeat(1000)), instructions: 1, registers: 1, values: 1000)
  takes_exactly(abc.stretch(lengths), instructions: 5, registers: 4, values: 5)
  takes_exactly(interleave([abc, abc]), instructions: 3, registers: 3, values: 6)
  takes_exactly(interleave([abc, abc], lengths), instructions: 6, registers: 5, values: 8)
  takes_exactly(abc.select(lengths, lengths), instructions: 7, registers: 6, values: 7)
  takes_exactly(abc.switch_after(1000, abc), instructions: 3, registers: 3, values: 6)
  takes_exactly(abc.reverse(lengths), instructions: 6, registers: 4 + 9, values: 5)
  takes_exactly(abc.mirror(lengths), instructions: 6, registers: 4 + 9, values: 5)
  takes_exactly(abc.stretch(abc.stripe_widths(9)), instructions: 6, registers: 6, values: 6)
  for bordered in [lengths.switch_after(1, counts([1])), counts([1]).switch_after(1, lengths)] {
    takes_exactly(abc.reverse(bordered), instructions: 8, registers: 6 + 9, values: 6)
  }
}

test "a reverse or a mirror has room for the largest count in its lengths, and no more" {
  abc = cycle("abc")
  nine = counts([2, 9])
  wider = counts([50])  // This shapes the lengths, and is never one of them.
  for (lengths, instructions, registers, values) in [
    (nine.stretch(wider), 5, 4, 3),
    (interleave([nine, nine]), 3, 3, 4),
    (interleave([nine, nine], wider), 6, 5, 5),
    (nine.select(wider, wider), 7, 6, 4),
    (nine.switch_after(50, nine), 3, 3, 4),
    (nine.reverse(wider), 6, 4 + 50, 3),
    (nine.mirror(wider), 6, 4 + 50, 3),
    (wider.stripe_widths(9), 2, 3, 1),
  ] {
    for stream in [abc.reverse(lengths), abc.mirror(lengths)] {
      takes_exactly(stream, 5 + instructions, 3 + 9 + registers, 3 + values)
    }
  }
}

test "the default limit is 64 MiB" {
  // All but the stack takes 168 bytes.
  longest = ((64 << 20) - 168) / 4
  expect compile(cycle("a").reverse(counts([longest]))) succeeds
  expect compile(cycle("a").reverse(counts([longest + 1]))) fails TooLarge { .. }
}

test "a piece that's too long to hold is refused, unless the limit is raised" {
  expect compile(cycle("ab").mirror(counts([u32.max_value()]))) fails TooLarge { .. }
  stream = cycle("ab").reverse(counts([1000]))
  expect compile(stream, max_bytes: 4000) fails TooLarge { max_bytes: 4000 }
  var reader = compile(stream, max_bytes: 5000).reader()
  expect spelled(reader.read(2)) == "ba"
}

test "a design that doubles 60 times is refused before it fills the memory" {
  var widths = counts([1])
  for _ in 0..60 { widths = widths.stretch(widths) }
  expect compile(cycle("a").stretch(widths), 10_000) fails TooLarge { max_bytes: 10_000 }
}

test "streams can be nested 100,000 deep" {
  one = counts([1])
  var stream = cycle("ab")
  for _ in 0..100_000 { stream = stream.stretch(one) }
  expect first(3, stream) == "aba"
}
