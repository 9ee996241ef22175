import stripes { BadWarp, Fit, lay_warp }
import ../test/common { most_ends }
import ./letters { found, letters_of, spelled, striped, totals, winding }

test "an exact fit is cut off where the room ends" {
  warp = lay_warp(found("aaabbaaa"), 30, :exact)
  expect letters_of(warp) == "aaabbaaa".repeat(3) + "aaabba"
  expect warp.winding == winding("3 a", "2 b, 6 a", 3, "2 b, 1 a")
  expect totals(warp.end_counts) == "22 a, 8 b"
}

test "a whole fit leaves ends unused" {
  warp = lay_warp(found("aaabbaaa"), 30, :whole)
  expect letters_of(warp) == "aaabbaaa".repeat(3)
  expect warp.winding == winding("3 a", "2 b, 6 a", 2, "2 b, 3 a")
  expect totals(warp.end_counts) == "18 a, 6 b"
}

test "a whole fit has the edges, the lead-in and at least one repeat" {
  repeat = found("aab", lead_in: "x")
  edge = striped("1 y, 2 b")
  expect lay_warp(repeat, 9, :whole, edge) fails :too_few_ends(10)
  warp = lay_warp(repeat, 18, :whole, edge)
  expect letters_of(warp) == "ybbxaabaabaabbby"
  expect warp.winding == winding("1 y, 2 b, 1 x", "2 a, 1 b", 2, "2 a, 3 b, 1 y")
  expect totals(warp.end_counts) == "2 y, 7 b, 1 x, 6 a"
}

test "a balanced fit takes the wider body, unless a turning point is asked for" {
  repeat = found("aab", lead_in: each("", "xx"))
  expect letters_of(lay_warp(repeat, 8, :balanced(:wider))) == "aabaabaa"
  expect letters_of(lay_warp(repeat, 7, :balanced(:wider))) == "baabaab"
  expect letters_of(lay_warp(repeat, 7, :balanced(:first))) == "abaaba"
  expect letters_of(lay_warp(repeat, 8, :balanced(:second))) == "baabaab"
}

test "a balanced fit needs a turning point, and then room for a repeat" {
  expect lay_warp(found("abc"), 1, :balanced(:wider)) fails :no_turning_point
  expect lay_warp(found("ab"), 2, :balanced(:wider)) fails :too_few_ends(3)
}

test "a solid repeat between edges of its color is one stripe" {
  warp = lay_warp(found("a"), 10, :exact, striped("2 a"))
  expect letters_of(warp) == "aaaaaaaaaa"
  expect warp.winding == winding("10 a")
  expect totals(warp.end_counts) == "10 a"
}

test "an exact fit can end inside the lead-in" {
  warp = lay_warp(found("ab", lead_in: "xxx"), 2, :exact)
  expect letters_of(warp) == "xx"
  expect warp.winding == winding("2 x")
  expect totals(warp.end_counts) == "2 x"
}

test "four billion ends are answered at once" {
  warp = lay_warp(found("aab"), 4_000_000_000, :exact)
  expect warp.ends == 4_000_000_000 and warp.color_at(3_999_999_998) == 'b'
  expect warp.winding == winding("", "2 a, 1 b", 1_333_333_333, "1 a")
  expect totals(warp.end_counts) == "2666666667 a, 1333333333 b"
}

test "a solid repeat fills the most ends at once, though it has no block" {
  fit = each(Fit.exact, :whole, :balanced(:wider))
  warp = lay_warp(found("a"), most_ends, fit, striped("1 x, 1 x, 3 a"))
  expect warp.winding == winding("2 x, {most_ends - 4} a, 2 x")
  expect totals(warp.end_counts) == "4 x, {most_ends - 4} a"
}

test "a block that's wound once may begin and end with one color" {
  expect lay_warp(found("aba"), 3, :whole).winding == winding("", "1 a, 1 b, 1 a", 1)
  expect lay_warp(found("aba"), 6, :whole).winding == winding("1 a", "1 b, 2 a", 1, "1 b, 1 a")
  expect lay_warp(found("a"), 3, :whole, striped("1 x")).winding == winding("1 x", "1 a", 1, "1 x")
}

test "an edge can take all but one of the most ends" {
  warp = lay_warp(found("ab"), most_ends, :exact, striped("2147483646 x, 1 y"))
  middle = List.filled_by(5, at => warp.color_at(most_ends / 2 - 2 + at))
  expect spelled(middle) == "xyayx" and warp.color_at(most_ends - 1) == 'x'
  expect warp.winding == winding("2147483646 x, 1 y, 1 a, 1 y, 2147483646 x")
  expect totals(warp.end_counts) == "4294967292 x, 2 y, 1 a"
}

test "a bad number is refused before anything else" {
  bad = each(0, -1, most_ends + 1, Int.min_value(), Int.max_value())
  fit = each(Fit.exact, :whole, :balanced(:wider))
  expect lay_warp(found("abc"), bad, fit) fails BadWarp.bad_number(bad)
  expect lay_warp(found("abc"), bad, fit, striped("-7 x")) fails BadWarp.bad_number(bad)
  expect lay_warp(found("abc"), 1, fit, striped("9 x, {bad} y, -7 z")) fails BadWarp.bad_number(bad)
}

test "edges that no loom could hold still give the ends that they need" {
  edge = striped("{most_ends} x, {most_ends} y")
  expect lay_warp(found("a"), most_ends, :exact, edge) fails :too_few_ends(17_179_869_181)
}

test "a refusal can be shown" {
  expect "{BadWarp.bad_number(0)}"
    == "the ends and each edge width have to be from 1 to 4294967295, but one is 0"
  expect "{BadWarp.no_turning_point}" == "the repeat has no turning point, so it can't be balanced"
  expect "{BadWarp.too_few_ends(10)}" == "this warp needs at least 10 ends"
}
