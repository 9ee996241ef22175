// Makes random designs twice over, with the package's calls and for the model.
import random
import stripes { Color, Count, Stream }
import ./model { Design }

pub data Sample<T> { stream: Stream<T>, design: Design }

// Each new stream is made from earlier ones, so many are used more than once in a design.
pub fn sample(seed: u64, layers: Int) -> Sample<Color> {
  var rng = random.new(seed)
  var colors = List<Sample<Color>>(), counts = List<Sample<Count>>()
  yarns = palette(edit rng)
  for _ in 0..2 {
    hues = drawn(edit rng, yarns)
    colors.push(Sample { stream: stripes.colors(hues.map(hue => u32(hue))), design: :cycle(hues) })
    widths = drawn(edit rng, [1, 2, 3])
    counts.push(Sample { stream: stripes.counts(widths), design: :cycle(widths) })
  }

  for _ in 0..layers {
    if rng.below(4) == 0 {
      counts.push(measured(colors[colors.size - 1], 1 + rng.below(4)))
    }

    if rng.below(4) == 0 {
      counts.push(measured(counts[counts.size - 1], 1 + rng.below(4)))
    }

    if rng.below(2) == 0 { counts.push(combine(edit rng, counts, counts)) }
    colors.push(combine(edit rng, colors, counts))
  }

  colors[colors.size - 1]
}

// Picks three colors from anywhere in a u32. Two of them differ in just one bit, so that a
// comparison has to read them all. A register starts as 0, and the largest u32 also means `done`.
fn palette(edit rng: random.Rng) -> List<Int> {
  if rng.below(4) == 0 { return [0, 1, 2] }
  color = [0, Int(u32.max_value()), rng.below(1 << 32)][rng.below(3)]
  [color, color ^ (1 << rng.below(32)), rng.below(1 << 32)]
}

// With only three choices, streams often repeat sooner than their states do.
fn drawn(edit rng: random.Rng, choices: [Int]) -> List<Int> {
  var values = List<Int>()
  for _ in 0..=rng.below(4) { values.push(choices[rng.below(choices.size)]) }
  values
}

fn combine<T>(edit rng: random.Rng, earlier: [Sample<T>], counts: [Sample<Count>]) -> Sample<T> {
  a = earlier[earlier.size - 1]
  b = earlier[rng.below(earlier.size)]
  m = counts[rng.below(counts.size)]
  n = counts[rng.below(counts.size)]
  border = rng.below(8)
  match rng.below(7) {
    0 => Sample { stream: a.stream.stretch(m.stream), design: :stretch(a.design, m.design) }
    1 => Sample {
      stream: stripes.interleave([a.stream, b.stream]),
      design: :interleave([a.design, b.design], :cycle([1])),
    }
    2 => Sample {
      stream: a.stream.select(m.stream, n.stream),
      design: :select(a.design, m.design, n.design),
    }
    3 => Sample {
      stream: b.stream.switch_after(u32(border), a.stream),
      design: :switch(b.design, border, a.design),
    }
    4 => Sample { stream: a.stream.reverse(m.stream), design: :reverse(a.design, m.design) }
    5 => Sample { stream: a.stream.mirror(m.stream), design: :mirror(a.design, m.design) }
    else => Sample {
      stream: stripes.interleave([b.stream, a.stream, b.stream], m.stream),
      design: :interleave([b.design, a.design, b.design], m.design),
    }
  }
}

fn measured<T>(source: Sample<T>, widest: Int) -> Sample<Count> {
  Sample {
    stream: source.stream.stripe_widths(Count(widest)),
    design: :stripe_widths(source.design, widest),
  }
}
