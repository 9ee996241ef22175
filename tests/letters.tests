// Lets tests write threads as letters.
import stripes { Color, Repeat, Stream, Stripe, Warp, Winding }

pub fn threads(letters: Str) -> List<Color> { letters.bytes.map(letter => u32(letter)) }

pub fn spelled(colors: [Color]) -> Text { colors.map(color => u8(color)).utf8_lossy() }

pub fn cycle(letters: Str) -> Stream<Color> { stripes.colors(threads(letters)) }

pub fn first(count: Size, stream: Stream<Color>) -> Text {
  var reader = stripes.compile(stream).reader()
  spelled(reader.read(count))
}

// Writes a stream as its lead-in, and then its repeat in parentheses.
pub fn spelled_repeat(stream: Stream<Color>, max_steps: Int = 1_000_000) -> Text {
  match stripes.find_repeat(stripes.compile(stream), max_steps) {
    :found(repeat) => "{spelled(repeat.lead_in)}({spelled(repeat.threads)})"
    :unknown => "unknown"
  }
}

// Finds the repeat of a stream that's `lead_in`, and then `letters` laid end to end.
pub fn found(letters: Str, lead_in: Str = "") -> Repeat {
  stream = cycle(lead_in + letters).switch_after(u32(lead_in.size), cycle(letters))
  :found(repeat) = stripes.find_repeat(stripes.compile(stream), 1_000_000) else panic("it's short")
  repeat
}

// Reads stripes that are written like "3 a, 2 b".
pub fn striped(written: Str) -> List<Stripe> {
  written.replace(",", "").words().list().chunks(2).map(pair => {
    Stripe { color: pair[1][0], width: pair[0].to_int() else panic("expected a width") }
  })
}

pub fn letters_of(warp: Warp) -> Text {
  spelled(List.filled_by(warp.ends, end => warp.color_at(end)))
}

pub fn totals(warp: Warp) -> Text {
  warp.end_counts.map((color, count) => "{count} {spelled([color])}").join(", ")
}

pub fn winding(opening: Str, block: Str = "", times: Int = 0, closing: Str = "") -> Winding {
  Winding { opening: striped(opening), block: striped(block), times, closing: striped(closing) }
}
