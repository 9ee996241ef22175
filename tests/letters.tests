// Lets tests write threads as letters.
import stripes { Color, Count, Stream }

pub fn threads(letters: Str) -> List<Color> { letters.bytes.map(letter => u32(letter)) }

pub fn spelled(colors: [Color]) -> Text { colors.map(color => u8(color)).utf8_lossy() }

pub fn cycle(letters: Str) -> Stream<Color> { stripes.colors(threads(letters)) }

pub fn first(count: Size, stream: Stream<Color>) -> Text {
  var reader = stripes.compile(stream).reader()
  spelled(reader.read(count))
}

// Writes a stream as its lead-in, and then its repeat in parentheses.
pub fn repeat_of(stream: Stream<Color>, max_steps: Int = 1_000_000) -> Text {
  match stripes.find_repeat(stripes.compile(stream), max_steps) {
    :found(repeat) => "{spelled(repeat.lead_in)}({spelled(repeat.threads)})"
    :unknown => "unknown"
  }
}
