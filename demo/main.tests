import stripes { Swap, swap_yarns }
import system { FakeLog, FakeStdout }

const band = "4 gold, 2 green, 2 red, 2 green, 4 gold"

test "the demo's repeat begins inside its edge, and is laid into a balanced warp" {
  var stdout = FakeStdout.new()
  code = with Console = edit stdout, Log = FakeLog.new() { main() }
  expect code == 0
  expect stdout.out.utf8_lossy().lines() == [
    "With a budget of 100 steps:",
    "  the repeat is unknown",
    "With a budget of 10000 steps:",
    "  lead-in: 5 black",
    "  repeat: 3 black, {band}, 1 black, {band}",
    "  black: 4 of 32 threads",
    "  gold: 16 of 32 threads",
    "  green: 8 of 32 threads",
    "  red: 4 of 32 threads",
    "Balanced on the thin line, in 239 of 240 ends:",
    "  opening: 9 black",
    "  block, wound 6 times: {band}, 1 black, {band}, 3 black",
    "  closing: {band}, 1 black, {band}, 9 black",
    "  black: 43 ends",
    "  gold: 112 ends",
    "  green: 56 ends",
    "  red: 28 ends",
  ]
}

test "with no turning point asked for, the kente is centered on its thick line" {
  :found(repeat) = find_repeat(compile(design()), 10_000) else panic("the budget is enough")
  warp = lay_warp(repeat, 240, :balanced(:wider), [Stripe { color: black, width: 6 }])
  expect warp.ends == 239 and every end in 118..=120 { warp.color_at(end) == black }
  expect warp.end_counts.keys() == [black, gold, green, red]
  expect warp.end_counts.values() == [41, 114, 56, 28]
  expect written(warp.winding.opening) == "6 black, 1 gold"
  expect written(warp.winding.block) == "1 black, {band}, 3 black, {band}"
  expect warp.winding.times == 7
  expect written(warp.winding.closing) == "1 black, 1 gold, 6 black"
}

test "the kente in white and blue is laid into the same balanced warp" {
  white: Color = 0xffffff
  blue: Color = 0x1d4ed8
  :found(repeat) = find_repeat(compile(design()), 10_000) else panic("the budget is enough")
  colorway = swap_yarns(repeat, [Swap { from: gold, to: white }, Swap { from: red, to: blue }])
  expect written(stripes_of(colorway.lead_in)) == "5 black"
  expect colorway.thread_counts.keys() == [black, white, green, blue]
  expect colorway.thread_counts.values() == [4, 16, 8, 4]

  warp = lay_warp(colorway, 240, :balanced(:second), [Stripe { color: black, width: 6 }])
  expect warp.ends == 239 and warp.end_counts.keys() == [black, white, green, blue]
  expect warp.end_counts.values() == [43, 112, 56, 28]
}
