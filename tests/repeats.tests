import stripes { Count, compile, counts, find_repeat }
import ../test/common { repeat_of }
import ./letters { cycle, spelled, spelled_repeat, totals }

expect spelled_repeat(cycle("a")) == "(a)"
expect spelled_repeat(cycle("abc").stretch(counts([2, 1]))) == "(aabccabbc)"

test "the repeat is what can be seen, however long the state takes to come around" {
  expect spelled_repeat(cycle("ababab")) == "(ab)"
  expect spelled_repeat(cycle("a").stretch(counts([7, 11, 13]))) == "(a)"
  expect spelled_repeat(cycle("aab").stretch(counts([1, 2, 3, 2, 1, 3]))) == "(aaabbb)"
}

test "the lead-in ends where the colors begin to repeat, and not where the border does" {
  expect spelled_repeat(cycle("x").switch_after(2, cycle("abc"))) == "xx(abc)"
  expect spelled_repeat(cycle("xbc").switch_after(3, cycle("abc"))) == "x(bca)"
  expect spelled_repeat(cycle("abc").switch_after(300, cycle("abc"))) == "(abc)"
}

test "a narrow first stripe that's the end of a wide one isn't a lead-in" {
  // The first stripe of `a` is one thread wide, and the later ones are two.
  expect spelled_repeat(cycle("xy").stretch(cycle("aba").stripe_widths(9))) == "(xyx)"
  expect spelled_repeat(cycle("xy").stretch(cycle("abba").stripe_widths(9))) == "(xyyx)"
  expect spelled_repeat(cycle("xyz").stretch(cycle("aba").stripe_widths(9))) == "(xyzzxyyzx)"
}

test "mirrored counts give the widths of a repeat with no lead-in" {
  stream = cycle("ab").stretch(counts([1, 2, 3]).mirror(counts([3])))
  expect spelled_repeat(stream) == "(abbaaabbbaab)"
  expect totals(repeat_of(stream).thread_counts) == "6 a, 6 b"
}

test "a border that seems to repeat isn't taken for the repeat" {
  stream = cycle("ab").switch_after(1000, cycle("c"))
  expect spelled_repeat(stream) == "ab".repeat(500) + "(c)"
  expect spelled_repeat(stream, 1000) == "unknown"
}

test "the budget stops the search in the middle of one slow thread" {
  huge = counts([4_000_000_000])
  expect spelled_repeat(cycle("ab").select(counts([1]), huge).select(counts([1]), huge))
    == "unknown"
}

test "a stripe's width takes steps for its threads, up to the widest" {
  largest = Count(u32.max_value())
  expect spelled_repeat(cycle("xy").stretch(cycle("a").stripe_widths(3))) == "(xxxyyy)"
  expect spelled_repeat(cycle("xy").stretch(cycle("a").stripe_widths(largest))) == "unknown"

  // A large `widest` costs nothing if the stripes are narrow.
  expect spelled_repeat(cycle("xy").stretch(cycle("aab").stripe_widths(largest)), 100) == "(xxy)"
}

test "the budget is exact" {
  // A plain cycle takes a step for each thread. The hare runs 1 and 2 threads, and then all 3.
  expect spelled_repeat(cycle("abc"), 6) == "(abc)"
  expect spelled_repeat(cycle("abc"), each(0..6)) == "unknown"
}

test "a long solid stripe isn't taken for the repeat" {
  expect spelled_repeat(cycle("ab").stretch(counts([4_000_000_000])), 100_000) == "unknown"
}

test "the largest budget is allowed" {
  expect spelled_repeat(cycle("ab"), Int.max_value()) == "(ab)"
}

test "a search doesn't move a reader, whether or not it finds the repeat" {
  machine = compile(cycle("abc").stretch(counts([2])))
  var reader = machine.reader()
  expect spelled(reader.read(3)) == "aab"
  _ = find_repeat(machine, each(4, 1000))
  expect spelled(reader.read(4)) == "bcca"
}
