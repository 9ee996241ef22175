// Endless streams of colored threads, and a machine that finds where they begin to repeat.
//
// Build a stream from `colors` and `counts`, and `compile` it. Then read threads from the machine,
// or pass it to `find_repeat`.

pub module

import ./compiler
import ./machine
import ./plan { Plan }
import ./repeat
import ./search

// A thread's color is any u32 that you choose, such as 0xRRGGBB or a yarn's number.
pub type Color = machine.Color
pub type Machine = machine.Machine
pub type Reader = machine.Reader
pub type Outcome = search.Outcome
pub type Repeat = repeat.Repeat
pub type Stripe = repeat.Stripe
pub type TooLarge = compiler.TooLarge

// A width, or the length of a piece. It's never 0, so every stream always has a next thread.
pub type Count = distinct u32 where it >= 1

// Describes an endless stream of Colors or Counts. It has no position, so use it as often as you
// like: each use starts from the beginning.
pub type Stream<T> {
  plan: Frozen<Plan>,
  largest: u32,  // No value is larger. It says how much room a reversed piece can need.
}

pub type BadStream = empty | bad_count(Int)

BadStream is Shown {
  fn text(self) -> Text {
    match self {
      :empty => "a stream can't be made from an empty list"
      :bad_count(count) => "a count has to be from 1 to {u32.max_value()}, but one is {count}"
    }
  }
}

pub const default_max_bytes: u32 = 64 << 20

// Goes around these colors forever, one thread of each.
pub fn colors(cycle: [Color]) -> Stream<Color> fails BadStream { cycle_of(cycle) }

// Goes around these counts forever.
pub fn counts(cycle: [Int]) -> Stream<Count> fails BadStream {
  cycle_of(cycle.map(count => u32(Count.of(count) else fail BadStream.bad_count(count))))
}

fn cycle_of<T>(take values: List<u32>) -> Stream<T> {
  largest = values.max() else fail BadStream.empty
  Stream { plan: Frozen.of(:cycle(values)), largest }
}

// Widens each thread into a stripe. With widths 2 1, `abc` becomes `aabccabbc`.
pub fn Stream.stretch(self, widths: Stream<Count>) -> Stream<T> {
  Stream { plan: Frozen.of(:stretch(@plan, widths.plan)), largest: @largest }
}

// Takes a thread from each stream in turn, or a piece if `lengths` is given. `abc` and `xy` give
// `axbycx`, and with lengths 2 1 they give `abxcay`. A stream waits in place for its next turn.
pub fn interleave<T>(streams: [Stream<T>], lengths: Stream<Count>? = none) -> Stream<T>
    fails BadStream {
  largest = streams.map(stream => stream.largest).max() else fail :empty
  Stream {
    plan: Frozen.of(:interleave(streams.map(stream => stream.plan), lengths?.plan)),
    largest,
  }
}

// Keeps a piece, drops a piece, and so on. Keeping 2 and dropping 1, `abcd` becomes `abdacdbc`.
pub fn Stream.select(self, keep: Stream<Count>, drop: Stream<Count>) -> Stream<T> {
  lengths: Plan = :interleave([keep.plan, drop.plan], none)
  Stream { plan: Frozen.of(:select(@plan, Frozen.of(lengths))), largest: @largest }
}

// Gives `count` threads of this stream, as a border, and then `rest` from its beginning.
pub fn Stream.switch_after(self, count: u32, rest: Stream<T>) -> Stream<T> {
  Stream { plan: Frozen.of(:switch(@plan, count, rest.plan)), largest: max(@largest, rest.largest) }
}

// Cuts the stream into pieces, and reverses each. With lengths 3, `abcd` becomes `cbabad`.
pub fn Stream.reverse(self, lengths: Stream<Count>) -> Stream<T> {
  Stream { plan: Frozen.of(:reverse(@plan, lengths.plan, lengths.largest)), largest: @largest }
}

// Follows each piece with its reflection. With lengths 3, `abcd` becomes `abccbadabbad`.
pub fn Stream.mirror(self, lengths: Stream<Count>) -> Stream<T> {
  Stream { plan: Frozen.of(:mirror(@plan, lengths.plan, lengths.largest)), largest: @largest }
}

// Counts the threads in each stripe of one color, so `aabccc` gives 2 1 3. A stripe that's wider
// than `widest` counts as several, since a solid stream would otherwise never give a count.
pub fn Stream.stripe_widths(self, widest: Count) -> Stream<Count> {
  Stream { plan: Frozen.of(:stripe_widths(@plan, u32(widest))), largest: u32(widest) }
}

// Compiles a stream. `max_bytes` limits its code, its cycles and one reader's state together.
pub fn compile(stream: Stream<Color>, max_bytes: u32 = default_max_bytes) -> Machine
    fails TooLarge {
  machine.load(compiler.compile(stream.plan, max_bytes))
}

// Finds a stream's shortest repeat, and the shortest lead-in before it. The search runs at most
// `max_steps` instructions, in fixed memory. If it succeeds, reading out the answer takes up to
// twice as many again, and memory for at most one thread for each step.
pub fn find_repeat(machine: Machine, max_steps: Int) -> Outcome {
  require max_steps >= 0
  claim if result is :found(found) { search.reproduces(found, machine) }
  claim if result is :found(found) { search.is_shortest(found, machine) }
  claim if result is :found(found) { found.is_counted() }

  search.find_repeat(machine, max_steps)
}

// Gathers neighboring threads of one color into stripes, which is how a warp is written down.
pub fn stripes_of(threads: [Color]) -> List<Stripe> { repeat.stripes_of(threads) }
