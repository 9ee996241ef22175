// Lets tests write threads as letters.
import stripes { Color, Count, Stream }

pub fn threads(letters: Str) -> List<Color> { letters.bytes.map(letter => u32(letter)) }

pub fn spelled(colors: [Color]) -> Text { colors.map(color => u8(color)).utf8_lossy() }

pub fn cycle(letters: Str) -> Stream<Color> { stripes.colors(threads(letters)) }

pub fn first(count: Size, stream: Stream<Color>) -> Text {
  var reader = stripes.compile(stream).reader()
  spelled(reader.read(count))
}
