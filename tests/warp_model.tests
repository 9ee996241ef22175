// Compares warps with a slow, plain model. It holds every thread and tries every choice, and shares
// no code with the package.
import stripes { BadWarp, Color, Fit, Repeat, Stripe, Winding, lay_warp }
import ../test/common { fits }
import ./letters { found, striped }

// Grows a run outward from a place, which is in half threads, until it won't fit in the room.
fn centered(threads: [Color], place: Int, room: Int) -> List<Color> {
  var from = place / 2, to = (place + 1) / 2
  while to - from + 2 <= room {
    from -= 1
    to += 1
  }

  List.filled_by(to - from, at => threads[(from + at).floor_mod(threads.size)])
}

fn turning_points(threads: [Color]) -> List<Int> {
  List.filled_by(2 * threads.size, place => place).filter(place => {
    run = centered(threads, place, 2 * threads.size + 1)
    run == run.reversed()
  })
}

// It's empty if nothing fits.
fn plain_body(repeat: Repeat, room: Int, fit: Fit) -> List<Color> {
  var body = repeat.lead_in + repeat.threads
  match fit {
    :exact => {
      while body.size < room { body.extend(repeat.threads) }
      body.truncate(max(room, 0))
    }
    :whole => while body.size + repeat.threads.size <= room { body.extend(repeat.threads) }
    :balanced(center) => {
      runs = turning_points(repeat.threads).map(place => centered(repeat.threads, place, room))
      [first, second] = runs else panic("a repeat has two turning points or none")
      is_second = center == :second or (center == :wider and second.size > first.size)
      body = if is_second { second } else { first }
      if body.size < repeat.threads.size { return [] }
    }
  }

  if body.size <= room { body } else { [] }
}

fn plain_stripes(threads: [Color]) -> List<Stripe> {
  threads.chunks_by(color => color).map(run => Stripe { color: run[0], width: run.size })
}

// Tries a block of this width at every start, and keeps its windings within `from..to`.
fn plain_winding(threads: [Color], from: Int, to: Int, width: Int) -> Winding {
  cuts = List.filled_by(threads.size + 1, at => threads.get(at - 1) != threads.get(at))
  var best = Winding { opening: plain_stripes(threads), block: [], times: 0, closing: [] }
  for start in from..to {
    var end = start, times = 0
    while cuts[start] and end + width <= to and cuts[end + width] {
      end += width
      times += 1
    }

    if times > best.times {
      best = Winding {
        opening: plain_stripes(threads[..start]),
        block: plain_stripes(threads[start..start + width]),
        times,
        closing: plain_stripes(threads[end..]),
      }
    }
  }

  best
}

fn written_out(winding: Winding) -> List<Stripe> {
  var stripes = copy winding.opening
  for _ in 0..winding.times { stripes.extend(winding.block) }
  stripes + winding.closing
}

fn expect_as_modeled(repeat: Repeat, ends: Int, fit: Fit, edge: [Stripe]) {
  if fit is :balanced(_) and turning_points(repeat.threads).is_empty() {
    expect lay_warp(repeat, ends, fit, edge) fails :no_turning_point
    return
  }

  side = edge.flat_map(stripe => List.filled(stripe.width, stripe.color))
  body = plain_body(repeat, ends - 2 * side.size, fit)
  if body.is_empty() {
    var needed = 1
    while plain_body(repeat, needed - 2 * side.size, fit).is_empty() { needed += 1 }
    expect lay_warp(repeat, ends, fit, edge) fails BadWarp.too_few_ends(needed)
    return
  }

  threads = side + body + side.reversed()
  warp = lay_warp(repeat, ends, fit, edge)
  expect List.filled_by(warp.ends, end => warp.color_at(end)) == threads
  expect warp.ends <= ends
  if fit is :balanced(_) { expect threads == threads.reversed() }

  from = side.size + if fit is :balanced(_) { 0 } else { repeat.lead_in.size }
  expect warp.winding == plain_winding(threads, from, side.size + body.size, repeat.threads.size)
  expect written_out(warp.winding) == plain_stripes(threads)

  hues = Set.of(threads).keys()
  expect warp.end_counts.keys() == hues
  expect warp.end_counts.values() == hues.map(hue => threads.count(color => color == hue))
}

test "every small warp of two colors is the model's" {
  set_time_limit(120s)
  fit = each(fits)
  edges = ["", "1 a", "2 b", "1 a, 1 x"].map(written => striped(written))
  for size in 1..=6 {
    for bits in 0..1 << size {
      letters = List.filled_by(size, at => "ab"[(bits >> at) & 1]).utf8_lossy()
      for lead_in in ["", "a", "xb"] {
        repeat = found(letters, lead_in)
        for edge in edges {
          for ends in 1..=3 * size + 7 { expect_as_modeled(repeat, ends, fit, edge) }
        }
      }
    }
  }
}

type Letter = a | b | c
type Letters = List<Letter> where it.size <= 8
type Width = Int where 1 <= it <= 4
type Sides = List<(Letter, Width)> where it.size <= 5
type Ends = Int where 1 <= it <= 120

fn text_of(letters: [Letter]) -> Text { letters.map(letter => letter.name).join("") }

test "a random warp is the model's" (
  lead_in: Letters,
  first: Letter,
  rest: Letters,
  sides: Sides,
  ends: Ends,
) {
  edge = sides.map(((letter, width)) => Stripe { color: letter.name[0], width })

  // Few random repeats have a turning point, so two kinds of mirrored ones are tried as well.
  for tail in [[], rest.reversed(), rest.reversed() + [first]] {
    repeat = found(text_of(tail + [first] + rest), text_of(lead_in))
    for fit in fits { expect_as_modeled(repeat, ends, fit, edge) }
  }
}
