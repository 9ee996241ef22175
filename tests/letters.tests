// Lets tests write threads as letters.
import stripes { Color, Repeat, Stream, Stripe, Warp, Winding }
import ../test/common { repeat_of }

pub fn threads(letters: Str) -> List<Color> { letters.bytes.map(letter => u32(letter)) }

pub fn spelled(colors: [Color]) -> Text { colors.map(color => u8(color)).utf8_lossy() }

pub fn cycle(letters: Str) -> Stream<Color> { stripes.colors(threads(letters)) }

pub fn read(count: Size, stream: Stream<Color>) -> List<Color> {
  var reader = stripes.compile(stream).reader()
  reader.read(count)
}

pub fn first(count: Size, stream: Stream<Color>) -> Text { spelled(read(count, stream)) }

// Writes the lead-in, and then the repeat in parentheses.
pub fn in_letters(repeat: Repeat) -> Text { "{spelled(repeat.lead_in)}({spelled(repeat.threads)})" }

// Searches a stream, and writes what's found.
pub fn spelled_repeat(stream: Stream<Color>, max_steps: Int = 1_000_000) -> Text {
  match stripes.find_repeat(stripes.compile(stream), max_steps) {
    :found(repeat) => in_letters(repeat)
    :unknown => "unknown"
  }
}

// Finds the repeat of a stream that's `lead_in`, and then `letters` laid end to end.
pub fn found(letters: Str, lead_in: Str = "") -> Repeat {
  repeat_of(cycle(lead_in + letters).switch_after(u32(lead_in.size), cycle(letters)), 1_000_000)
}

// Writes each color's count, in the map's order, like "3 a, 2 b".
pub fn totals(counts: Map<Color, Int>) -> Text {
  counts.map((color, count) => "{count} {spelled([color])}").join(", ")
}

// Reads stripes that are written like "3 a, 2 b".
pub fn striped(written: Str) -> List<Stripe> {
  written.replace(",", "").words().list().chunks(2).map(pair => {
    Stripe { color: pair[1][0], width: pair[0].to_int() else panic("expected a width") }
  })
}

pub fn letters_of(warp: Warp) -> Text {
  spelled(List.filled_by(warp.ends, end => warp.color_at(end)))
}

pub fn winding(opening: Str, block: Str = "", times: Int = 0, closing: Str = "") -> Winding {
  Winding { opening: striped(opening), block: striped(block), times, closing: striped(closing) }
}
