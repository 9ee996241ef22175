import stripes { Repeat, Swap, SwappedTwice, lay_warp, swap_yarns }
import ../test/common { repeat_of }
import ./letters { cycle, found, in_letters, letters_of, striped, totals, winding }

// Reads swaps that are written like "a>b b>c".
fn swaps(written: Str) -> List<Swap> { written.words().map(w => Swap { from: w[0], to: w[2] }) }

// Writes the lead-in, the repeat in parentheses, and then the counts in their order.
fn described(repeat: Repeat) -> Text { "{in_letters(repeat)} {totals(repeat.thread_counts)}" }

test "a yarn is swapped, and the original is unchanged" {
  original = found("aaabbaaa")
  expect described(swap_yarns(original, swaps("b>c"))) == "(aaaccaaa) 6 a, 2 c"
  expect described(original) == "(aaabbaaa) 6 a, 2 b"
}

test "two colors can trade places, and then trade back" {
  traded = swap_yarns(found("aabc"), swaps("a>b b>a"))
  expect described(traded) == "(bbac) 2 b, 1 a, 1 c"
  expect described(swap_yarns(traded, swaps("a>b b>a"))) == "(aabc) 2 a, 1 b, 1 c"
}

test "no thread is swapped twice" {
  colorway = swap_yarns(found("abbccc"), swaps(each("a>b b>c c>d", "c>d b>c a>b")))
  expect described(colorway) == "(bccddd) 1 b, 2 c, 3 d"
}

test "the lead-in is swapped too" {
  colorway = swap_yarns(found("aab", lead_in: "xa"), swaps("x>y a>c"))
  expect described(colorway) == "yc(ccb) 2 c, 1 b"
}

test "no swaps, an unused color and a color for itself change nothing" {
  colorway = swap_yarns(found("aab", lead_in: "x"), swaps(each("", "z>q a>a", "z>a")))
  expect described(colorway) == "x(aab) 2 a, 1 b"
}

test "the first old color to be named a second time is refused" {
  expect swap_yarns(found("ab"), swaps("a>c b>d b>e a>f")) fails SwappedTwice { color: 'b' }
  expect swap_yarns(found("ab"), swaps("z>q z>q")) fails SwappedTwice { color: 'z' }
  expect swap_yarns(found("ab"), swaps("a>a b>c a>a")) fails SwappedTwice { color: 'a' }
}

expect "{SwappedTwice { color: 7 }}" == "the swaps name 7 as an old color more than once"

test "two yarns that become one are counted together" {
  expect described(swap_yarns(found("abcc"), swaps("a>z c>z"))) == "(zbzz) 3 z, 1 b"
}

test "two yarns that become one can shorten the repeat" {
  expect described(swap_yarns(found("abac"), swaps("c>b"))) == "(ab) 1 a, 1 b"
  expect described(swap_yarns(found("aab"), swaps("b>a"))) == "(a) 1 a"
}

test "two yarns that become one can shorten the lead-in" {
  expect described(swap_yarns(found("aab", lead_in: "x"), swaps("x>b"))) == "(baa) 1 b, 2 a"
  expect described(swap_yarns(found("abac", lead_in: "yxabab"), swaps("c>b x>b")))
    == "y(ba) 1 b, 1 a"
}

test "a shortened colorway is laid by its own repeat" {
  colorway = swap_yarns(found("abac", lead_in: "x"), swaps("c>b x>b"))
  warp = lay_warp(colorway, 7, :whole)
  expect warp.winding.block == striped("1 b, 1 a") and warp.winding.times == 3
  expect lay_warp(colorway, 3, :balanced(:second)).end_counts.keys() == ['b', 'a']
}

test "a swap can give a repeat a turning point" {
  original = found("abc")
  expect lay_warp(original, 8, :balanced(:wider)) fails :no_turning_point

  colorway = swap_yarns(original, swaps("c>a"))
  expect described(colorway) == "(aba) 2 a, 1 b"
  warp = lay_warp(colorway, 8, :balanced(:wider))
  expect letters_of(warp) == "aabaabaa"
  expect warp.winding == winding("", "2 a, 1 b", 2, "2 a")
}

test "a swap can make a band part of the repeat, and the warp follows it" {
  stream = cycle("x").switch_after(2, cycle("y").switch_after(1, cycle("abc")))
  colorway = swap_yarns(repeat_of(stream), swaps("y>c"))
  expect described(colorway) == "xx(cab) 1 c, 1 a, 1 b"

  warp = lay_warp(colorway, 14, :whole, striped("1 x"))
  expect warp.ends == 13
  expect warp.winding == winding("3 x", "1 c, 1 a, 1 b", 3, "1 x")
  expect totals(warp.end_counts) == "4 x, 3 c, 3 a, 3 b"
}
