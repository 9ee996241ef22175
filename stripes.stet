// Endless streams of colored threads, and a machine that finds where they begin to repeat.
//
// Build a stream from `colors` and `counts`, and `compile` it. Then read threads from the machine,
// or pass it to `find_repeat`. `swap_yarns` makes a colorway of the repeat, and `lay_warp` fits a
// repeat to a loom.

pub module

import ./body
import ./colorway
import ./compiler
import ./counting { are_counts_of }
import ./fit { ample_room, is_fitted, lacks_turning_point }
import ./gathering { are_stripes_of, woven }
import ./layout
import ./machine
import ./plan { Plan }
import ./position { Position }
import ./repeat
import ./search
import ./values { largest_u32 }
import ./warp

pub type Machine = machine.Machine
pub type Reader = machine.Reader
pub type Outcome = search.Outcome
pub type Repeat = repeat.Repeat
pub type Warp = warp.Warp

// A thread's color is any u32 that you choose, such as 0xRRGGBB or a yarn's number.
pub type Color = values.Color
pub type Stripe = values.Stripe
pub type Swap = values.Swap
pub type Fit = values.Fit
pub type Center = values.Center
pub type Winding = values.Winding

pub type BadStream = values.BadStream
pub type TooLarge = values.TooLarge
pub type SwappedTwice = values.SwappedTwice
pub type BadWarp = values.BadWarp

// A width, or the length of a piece. It's never 0, so every stream always has a next thread.
pub type Count = distinct u32 where it >= 1

// Describes an endless stream of Colors or Counts. It has no position, so use it as often as you
// like: each use starts from the beginning.
pub type Stream<T> {
  plan: Frozen<Plan>,
  largest: u32,  // No value is larger. It says how much room a reversed piece can need.
  may_have_zero: Bool,
}
  claim @plan.is_sound()
  claim @plan.is_at_most(@largest)
  claim @may_have_zero or @plan.is_positive()

pub const default_max_bytes: u32 = 64 << 20

// Goes around these colors forever, one thread of each.
pub fn colors(cycle: [Color]) -> Stream<Color> fails BadStream {
  claim fails == cycle.is_empty()
  claim if succeeds {
    every at: Position {
      if at.index >= 0 { result.at(at.index) == cycle[at.index % cycle.size] }
    }
  }

  cycle_of(cycle)
}

// Goes around these counts forever.
pub fn counts(cycle: [Int]) -> Stream<Count> fails BadStream {
  claim fails == (cycle.is_empty() or any count in cycle { count < 1 or count > largest_u32 })
  claim if succeeds {
    every at: Position {
      if at.index >= 0 { result.at(at.index) == cycle[at.index % cycle.size] }
    }
  }

  cycle_of(cycle.map(count => u32(Count.of(count) else fail BadStream.bad_count(count))))
}

fn cycle_of<T>(take values: List<u32>) -> Stream<T> {
  largest = values.max() else fail BadStream.empty
  may_have_zero = values.has(0)
  Stream { plan: Frozen.of(:cycle(values)), largest, may_have_zero }
}

// Widens each thread into a stripe. With widths 2 1, `abc` becomes `aabccabbc`.
pub fn Stream.stretch(self, widths: Stream<Count>) -> Stream<T> {
  claim every place: Place {
    if widths.has(place) {
      result.at(widths.start(place.piece) + place.offset) == @at(place.piece)
    }
  } by {
    plan.piece_at(widths.plan, place.piece, place.offset)
  }

  Stream { ..self, plan: Frozen.of(:stretch(@plan, as_lengths(widths))) }
}

// Takes a thread from each stream in turn, or a piece if `lengths` is given. `abc` and `xy` give
// `axbycx`, and with lengths 2 1 they give `abxcay`. A stream waits in place for its next turn.
pub fn interleave<T>(streams: [Stream<T>], lengths: Stream<Count>? = none) -> Stream<T>
    fails BadStream {
  claim fails == streams.is_empty()
  claim every at: Position {
    if succeeds and lengths is none and at.index >= 0 {
      result.at(at.index) == streams[at.index % streams.size].at(at.index / streams.size)
    }
  } by {
    plan.interleave_by_threads(result.plan, streams.map(stream => stream.plan), at.index)
  }

  claim every place: Place {
    if succeeds and lengths is some(pieces) and pieces.has(place) {
      given = pieces.plan.earlier_turns(streams.size, place.piece)
      result.at(pieces.start(place.piece) + place.offset)
        == streams[place.piece % streams.size].at(given + place.offset)
    }
  } by {
    plan.interleave_by_pieces(
      result.plan,
      streams.map(stream => stream.plan),
      lengths?.plan,
      place.piece,
      place.offset,
    )
  }

  largest = streams.map(stream => stream.largest).max() else fail :empty
  sources = streams.map(stream => stream.plan)
  pieces = lengths.map(stream => as_lengths(stream))
  Stream {
    plan: Frozen.of(:interleave(sources, pieces)),
    largest,
    may_have_zero: streams.any(stream => stream.may_have_zero),
  }
}

// Keeps a piece, drops a piece, and so on. Keeping 2 and dropping 1, `abcd` becomes `abdacdbc`.
pub fn Stream.select(self, keep: Stream<Count>, drop: Stream<Count>) -> Stream<T> {
  claim every place: Place {
    if keep.has(place) {
      result.at(keep.start(place.piece) + place.offset)
        == @at(keep.start(place.piece) + drop.start(place.piece) + place.offset)
    }
  } by {
    if result.plan is :select(_, lengths) {
      plan.kept_at(lengths, keep.plan, drop.plan, place.piece, place.offset)
    }
  }

  lengths: Plan = :interleave([as_lengths(keep), as_lengths(drop)], none)
  Stream { ..self, plan: Frozen.of(:select(@plan, Frozen.of(lengths))) }
}

// Gives `count` threads of this stream, as a border, and then `rest` from its beginning.
pub fn Stream.switch_after(self, count: u32, rest: Stream<T>) -> Stream<T> {
  claim every index in 0..count { result.at(index) == @at(index) }
  claim every at: Position {
    if at.index >= 0 { result.at(count + at.index) == rest.at(at.index) }
  }

  // Gathering nested switches into one border never makes a design too large.
  claim result.bytes() <= @bytes() + rest.bytes() + 28 by {
    layout.switch_is_small(result.plan, @plan, count, rest.plan)
  }

  Stream {
    plan: Frozen.of(:switch(@plan, count, rest.plan)),
    largest: max(@largest, rest.largest),
    may_have_zero: @may_have_zero or rest.may_have_zero,
  }
}

// Cuts the stream into pieces, and reverses each. With lengths 3, `abcd` becomes `cbabad`.
pub fn Stream.reverse(self, lengths: Stream<Count>) -> Stream<T> {
  claim every place: Place {
    if lengths.has(place) {
      result.at(lengths.start(place.piece) + place.offset)
        == @at(lengths.start(place.piece + 1) - 1 - place.offset)
    }
  } by {
    plan.piece_at(lengths.plan, place.piece, place.offset)
  }

  Stream { ..self, plan: Frozen.of(:reverse(@plan, as_lengths(lengths), lengths.largest)) }
}

// Follows each piece with its reflection. With lengths 3, `abcd` becomes `abccbadabbad`.
pub fn Stream.mirror(self, lengths: Stream<Count>) -> Stream<T> {
  claim every place: Place {
    if lengths.has(place) {
      thread = @at(lengths.start(place.piece) + place.offset)
      result.at(2 * lengths.start(place.piece) + place.offset) == thread
        and result.at(2 * lengths.start(place.piece + 1) - 1 - place.offset) == thread
    }
  } by {
    plan.piece_at(lengths.plan, place.piece, place.offset / 2)
    plan.piece_at(lengths.plan, place.piece, lengths.at(place.piece) - 1 - place.offset / 2)
  }

  Stream { ..self, plan: Frozen.of(:mirror(@plan, as_lengths(lengths), lengths.largest)) }
}

// Counts the threads in each stripe of one color, so `aabccc` gives 2 1 3. A stripe that's wider
// than `widest` counts as several, since a solid stream would otherwise never give a count. A count
// isn't known until its stripe has been read, so choose a `widest` that your loom could hold.
pub fn Stream.stripe_widths(self, widest: Count) -> Stream<Count> {
  claim every stripe: Position {
    if stripe.index >= 0 {
      start = result.start(stripe.index)
      width = result.at(stripe.index)
      1 <= width <= u32(widest)
        and (every offset in 0..width { @at(start + offset) == @at(start) })
        and (width == u32(widest) or @at(start + width) != @at(start))
    }
  } by {
    plan.stripe_widths_mean(result.plan, @plan, u32(widest), stripe.index)
  }

  Stream {
    plan: Frozen.of(:stripe_widths(@plan, u32(widest))),
    largest: u32(widest),
    may_have_zero: false,
  }
}

// No call makes a stream of counts with a 0. But a claim on Stream can't depend on T, so the
// proofs learn that from this check.
fn as_lengths(lengths: Stream<Count>) -> Frozen<Plan> {
  require not lengths.may_have_zero

  lengths.plan
}

// Compiles a stream. `max_bytes` limits its code, its cycles and one reader's state together.
pub fn compile(stream: Stream<Color>, max_bytes: u32 = default_max_bytes) -> Machine
    fails TooLarge {
  claim every at: Position {
    if succeeds { result.thread(at.index) == stream.at(at.index) }
  }

  claim fails == (stream.bytes() > max_bytes)
  claim if succeeds { result.bytes() == stream.bytes() }
  claim terminates

  machine.load(compiler.compile(stream.plan, max_bytes), proof_only(stream.plan))
}

// Finds a stream's shortest repeat, and the shortest lead-in before it. The search runs at most
// `max_steps` instructions, in fixed memory. If it succeeds, reading out the answer takes up to
// three times as many again, and holds the lead-in and at most two repeats.
pub fn find_repeat(machine: Machine, max_steps: Int) -> Outcome {
  require max_steps >= 0
  claim if result is :found(found) { repeat.reproduces(found, :machine(machine)) }
  claim if result is :found(found) { repeat.is_shortest(found, :machine(machine)) }
  claim if result is :found(found) { found.is_counted() }
  claim if search.budget_is_enough(machine, max_steps) { result is :found(_) }
  claim if result is :found(found) { search.is_within_budget(found, machine, max_steps) }
  claim terminates

  search.find_repeat(machine, max_steps)
}

// Gathers neighboring threads of one color into stripes, which is how a warp is written down.
pub fn stripes_of(threads: [Color]) -> List<Stripe> {
  claim are_stripes_of(result, threads)

  gathering.stripes_of(threads)
}

// Makes a colorway of a repeat, by making all of the swaps at once. Like any found repeat, it's as
// short as it can be, so it may be shorter than the original if two yarns become one.
pub fn swap_yarns(found: Repeat, swaps: [Swap]) -> Repeat fails SwappedTwice {
  claim fails == colorway.names_a_color_twice(swaps)
  claim if fails SwappedTwice(failure) { colorway.is_first_named_twice(failure.color, swaps) }
  claim if succeeds { colorway.is_colorway(result, found, swaps) }
  claim if succeeds { result.is_reduced() and result.is_counted() }
  claim if succeeds {
    result.lead_in.size <= found.lead_in.size and result.threads.size <= found.threads.size
  }

  claim terminates

  colorway.swap_yarns(found, swaps)
}

// Lays a repeat into at most `ends` ends, with `edge` on both sides, outermost stripe first. Its
// time and memory follow the lead-in, the repeat and the number of edge stripes, and not the ends.
pub fn lay_warp(found: Repeat, ends: Int, fit: Fit, edge: [Stripe] = []) -> Warp fails BadWarp {
  spec room = ends - 2 * woven(edge).size

  claim if succeeds { result.threads() == body.framed(result.body_threads(), edge) }
  claim if succeeds { is_fitted(result.body_threads(), found, fit, room) }
  claim if succeeds { result.ends == result.threads().size and result.ends <= ends }
  claim if succeeds and fit is :balanced(_) { result.threads() == result.threads().reversed() }
  claim if succeeds { are_counts_of(result.end_counts, result.threads()) }
  claim if succeeds { are_stripes_of(result.winding.written(), result.threads()) }
  claim if succeeds {
    side = woven(edge).size
    lead_in = if fit is :balanced(_) { 0 } else { found.lead_in.size }
    result.winding.has_block_in(side + lead_in, result.ends - side, found.threads.size)
  }

  claim if warp.has_bad_number(ends, edge) {
    fails BadWarp.bad_number(_)
  } else if lacks_turning_point(found, fit) {
    fails BadWarp.no_turning_point
  } else {
    succeeds or (room < ample_room(found, fit) and fails BadWarp.too_few_ends(_))
  }

  warp.lay(found, ends, fit, edge)
}

// The claims above are written in terms of these definitions, which are never compiled.

// The stream's value at any position, counting from 0.
pub spec fn Stream.at(self, index: Int) -> u32 { @plan.at(index) }

// Where a piece starts, if the values are lengths. It's the sum of the lengths before it.
pub spec fn Stream.start(self, piece: Int) -> Int { @plan.total(piece) }

// What its machine would take.
pub spec fn Stream.bytes(self) -> Int { layout.root(@plan).end().bytes() }

// A thread's place in a stream that's cut into pieces. Both numbers count from 0.
pub spec data Place { piece: Int, offset: Int }

pub spec fn Stream.has(self, place: Place) -> Bool {
  place.piece >= 0 and 0 <= place.offset < @at(place.piece)
}
