// A slow, plain account of what each call means. It works on whole lists, and shares no code with
// the package.

pub type Design =
  | cycle(values: List<Int>)
  | stretch(source: Design, widths: Design)
  | interleave(sources: List<Design>, lengths: Design)
  | select(source: Design, keep: Design, drop: Design)
  | switch(border: Design, count: Int, rest: Design)
  | reverse(source: Design, lengths: Design)
  | mirror(source: Design, lengths: Design)
  | stripe_widths(source: Design, widest: Int)

// Returns a design's first n values.
pub fn first(design: Design, n: Int) -> List<Int> {
  var out = List<Int>()
  match design {
    :cycle(values) => while out.size < n { out.extend(values) }
    :stretch(source, widths) => {
      threads = first(source, n)
      for i, width in enough(widths, n) { out.grow_by(width, threads[i]) }
    }
    :interleave(sources, lengths) => {
      turns = enough(lengths, n)
      var waiting = sources.map(source => first(source, turns.sum()))
      for i, length in turns {
        edit threads = waiting[i % sources.size]
        out.extend(threads[..length])
        threads.remove_range(0, length)
      }
    }
    :select(source, keep, drop) => {
      kept = enough(keep, n)
      dropped = first(drop, kept.size)
      threads = first(source, kept.sum() + dropped.sum())
      var at = 0
      for i, length in kept {
        out.extend(threads[at..at + length])
        at += length + dropped[i]
      }
    }
    :switch(border, count, rest) => out = first(border, count) + first(rest, n)
    :reverse(source, lengths) =>
      out = pieces(source, lengths, n).flat_map(piece => piece.reversed())
    :mirror(source, lengths) =>
      out = pieces(source, lengths, n).flat_map(piece => piece + piece.reversed())
    :stripe_widths(source, widest) => {
      for stripe in first(source, n * widest).chunks_by(value => value) {
        for part in stripe.chunks(widest) { out.push(part.size) }
      }
    }
  }

  out.truncate(n)
  out
}

// Whether every value from `start` on is the same as the one `period` places after it.
pub fn repeats(values: [Int], start: Int, period: Int) -> Bool {
  values[start..values.size - period] == values[start + period..]
}

// Cuts at least `total` values from the start of a design into pieces.
fn pieces(source: Design, lengths: Design, total: Int) -> List<List<Int>> {
  sizes = enough(lengths, total)
  threads = first(source, sizes.sum())
  var out = List<List<Int>>(), at = 0
  for size in sizes {
    out.push(threads[at..at + size])
    at += size
  }

  out
}

// Returns the fewest counts that add up to at least `total`.
fn enough(lengths: Design, total: Int) -> List<Int> {
  var out = List<Int>(), sum = 0
  for length in first(lengths, total) {
    if sum >= total { break }
    out.push(length)
    sum += length
  }

  out
}
