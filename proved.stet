// Rules that take several calls to state. Nothing imports this file.
import ./stripes { Color, Count, Machine, Stream, compile, find_repeat }

// What's reported is the stream that the calls describe, and not just what some machine gave.
pub proof fn repeat_is_the_design(
  stream: Stream<Color>,
  max_bytes: u32,
  max_steps: Int,
  position: Int,
) {
  require max_steps >= 0, position >= 0
  claim if compile(stream, max_bytes) returns machine
      and find_repeat(machine, max_steps) returns :found(found) {
    found.thread_at(position) == stream.at(position)
  }
}

// A reader is copied after `shared` threads, and then the two pull in any order. Each gets the
// stream from there on, with no thread missed or repeated.
pub fn readers_take_turns(
  machine: Machine,
  shared: Size,
  turns: [Bool],
) -> (List<Color>, List<Color>) {
  claim result.0.size == turns.count_of(true) and result.1.size == turns.count_of(false)
  claim every at, thread in result.0 { thread == machine.thread(shared + at) }
  claim every at, thread in result.1 { thread == machine.thread(shared + at) }

  var first = machine.reader()
  _ = first.read(shared)
  var second = copy first
  var firsts = List<Color>(), seconds = List<Color>()
  for is_first in turns {
    invariant first.is_at(machine, shared + firsts.size)
    invariant second.is_at(machine, shared + seconds.size)

    if is_first { firsts.push(first.next()) } else { seconds.push(second.next()) }
  }

  (firsts, seconds)
}

// A generic function is proved for the types that it's called with, so this has each call proved
// for both colors and counts.
pub fn use_each_call(colors: Stream<Color>, counts: Stream<Count>) {
  _ = each_call(colors, counts)
  _ = each_call(counts, counts)
}

fn each_call<T>(stream: Stream<T>, counts: Stream<Count>) -> Stream<Count> {
  pieces = stream.stretch(counts).select(counts, counts).reverse(counts).mirror(counts)
  stripes.interleave([pieces, stream]).switch_after(1, stream).stripe_widths(1)
}
