// Compares colorways with a slow, plain model. It swaps one thread at a time, tries every repeat
// and lead-in, and shares no code with the package.
import stripes { Color, Repeat, Swap, SwappedTwice, swap_yarns }
import ./letters { found, threads }
import ./model
import ./samples { sample }

fn expect_as_modeled(original: Repeat, swaps: [Swap]) {
  for at, swap in swaps {
    if swaps[..at].any(earlier => earlier.from == swap.from) {
      expect swap_yarns(original, swaps) fails SwappedTwice { color: swap.from }
      return
    }
  }

  before = original.lead_in + original.threads + original.threads + original.threads
  after = before.map(color => swaps.first_where(swap => swap.from == color)?.to else color)
  (start, period) = shortest_in_list(after.map(color => Int(color)), original.lead_in.size)
  once = after[start..start + period]
  hues = Set.of(once).keys()

  colorway = swap_yarns(original, swaps)
  expect List.filled_by(after.size, at => colorway.thread_at(at)) == after
  expect colorway.lead_in == after[..start] and colorway.threads == once
  expect colorway.thread_counts.keys() == hues
  expect colorway.thread_counts.values() == hues.map(hue => once.count(color => color == hue))
  expect List.filled_by(before.size, at => original.thread_at(at)) == before
}

// Returns the shortest lead-in of the shortest repeat, and that repeat's size.
fn shortest_in_list(stream: [Int], latest_start: Int) -> (Int, Int) {
  for period in 1..=stream.size {
    for start in 0..=latest_start {
      if model.repeats(stream, start, period) { return (start, period) }
    }
  }

  panic("the original's repeat is one")
}

test "every way to swap three yarns in a small repeat is the model's" {
  set_time_limit(120s)
  lead_in = each("", "a", "cb", "abcab")
  yarns = threads("abc")
  for size in 1..=6 {
    for digits in 0..3.pow(size) {
      original =
        found(List.filled_by(size, at => "abc"[digits / 3.pow(at) % 3]).utf8_lossy(), lead_in)
      for way in 0..27 {
        swaps = List.filled_by(3, at => Swap { from: yarns[at], to: yarns[way / 3.pow(at) % 3] })
        expect_as_modeled(original, swaps)
      }
    }
  }
}

type Layers = Int where 0 <= it <= 3
type Picks = List<(u8, u8)> where it.size <= 6

test "a random design's colorway is the model's, and so is a colorway of that" (
  seed: u64,
  layers: Layers,
  picks: Picks,
  spare: Color,
) {
  machine = stripes.compile(sample(seed, layers).stream)
  :found(original) = stripes.find_repeat(machine, 20_000) else return
  yarns = Set.of(original.lead_in + original.threads + [spare, 0, u32.max_value()]).keys()
  swaps = picks.map(((from, to)) => Swap {
    from: yarns[Int(from) % yarns.size],
    to: yarns[Int(to) % yarns.size],
  })

  // Many random lists are refused, so each of their beginnings is tried as well.
  for size in 0..=swaps.size {
    expect_as_modeled(original, swaps[..size])
    colorway = swap_yarns(original, swaps[..size]) catch _ { return }
    expect_as_modeled(colorway, swaps[size..])
  }
}
