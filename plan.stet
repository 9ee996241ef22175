// A stream as its calls describe it, before it's compiled. Colors and counts are both plain numbers
// here. Parts are shared and never change, so a plan holds no position, and is cheap to reuse.
import ./position { Position }

part proofs/plan

pub type Plan =
  | cycle(values: List<u32>)
  | stretch(source: Frozen<Plan>, widths: Frozen<Plan>)
  | interleave(sources: List<Frozen<Plan>>, lengths: Frozen<Plan>?)
  // The first piece is kept, the second is dropped, and so on.
  | select(source: Frozen<Plan>, lengths: Frozen<Plan>)
  | switch(first: Frozen<Plan>, count: u32, rest: Frozen<Plan>)
  // No length is more than `longest`.
  | reverse(source: Frozen<Plan>, lengths: Frozen<Plan>, longest: u32)
  | mirror(source: Frozen<Plan>, lengths: Frozen<Plan>, longest: u32)
  | stripe_widths(source: Frozen<Plan>, widest: u32)

// The rest is only for claims. It says what a plan means, with no instructions or state.

// The value at any position of the stream, counting from 0.
pub spec fn Plan.at(self, index: Int) -> u32 {
  opaque

  decreases (@call_count(), 0, 0)

  match self {
    :cycle(values) => if values.is_empty() { 0 } else { values[remainder(index, values.size)] }
    :stretch(source, widths) => source.at(widths.piece(index))
    :interleave(sources, lengths) => {
      if sources.is_empty() { return 0 }
      turn = or_ones(lengths).turn(sources.size, index)
      sources[turn].at(or_ones(lengths).share(sources.size, turn, index))
    }
    :select(source, lengths) => source.at(lengths.kept(index))
    :switch(first, count, rest) => if index < count {
      first.at(index)
    } else {
      rest.at(index - count)
    }
    :reverse(source, lengths, _) => {
      piece = lengths.piece(index)
      source.at(lengths.total(piece) + lengths.total(piece + 1) - 1 - index)
    }
    :mirror(source, lengths, _) => {
      piece = lengths.piece(index.floor_div(2))
      source.at(
        min(
          index - lengths.total(piece),
          lengths.total(piece) + 2 * lengths.total(piece + 1) - 1 - index,
        )
      )
    }
    :stripe_widths(source, widest) =>
      u32(source.stripe_width(source.stripe_start(index, widest), widest))
  }
}

// What the machine relies on: no list is empty, no length is 0, and each piece has room.
pub spec fn Plan.is_sound(self) -> Bool {
  match self {
    :cycle(values) => values.size > 0
    :stretch(source, lengths) | :select(source, lengths) =>
      source.is_sound() and lengths.is_sound() and lengths.is_positive()
    :interleave(sources, lengths) => sources.size > 0
      and (every source in sources { source.is_sound() })
      and if lengths is some(plan) { plan.is_sound() and plan.is_positive() } else { true }
    :switch(first, _, rest) => first.is_sound() and rest.is_sound()
    :reverse(source, lengths, longest) | :mirror(source, lengths, longest) => source.is_sound()
      and lengths.is_sound()
      and lengths.is_positive()
      and lengths.is_at_most(longest)
    :stripe_widths(source, widest) => source.is_sound() and widest >= 1
  }
}

pub spec fn Plan.is_positive(self) -> Bool {
  every at: Position { @at(at.index) >= 1 }
}

pub spec fn Plan.is_at_most(self, limit: Int) -> Bool {
  every at: Position { @at(at.index) <= limit }
}

// The sum of the first `count` values. If they're lengths, it's where piece number `count` starts.
pub spec fn Plan.total(self, count: Int) -> Int {
  claim result >= 0
  decreases (@call_count(), 1, max(count, 0))

  if count <= 0 { 0 } else { @total(count - 1) + @at(count - 1) }
}

// Takes the values as lengths, and gives the number of the piece that a position is in.
pub spec fn Plan.piece(self, index: Int) -> Int {
  claim result >= min(max(index, -1), 0)
  decreases (@call_count(), 2, max(index + 1, 0))

  if index < 0 { return -1 }
  previous = @piece(index - 1)
  if index < @total(previous + 1) { previous } else { previous + 1 }
}

// Keeps the even pieces, and gives the position that a kept value had before.
pub spec fn Plan.kept(self, index: Int) -> Int {
  claim result >= -1
  decreases (@call_count(), 3, max(index + 1, 0))

  if index < 0 { return -1 }
  following = @kept(index - 1) + 1
  if @piece(following) % 2 == 0 { following } else { @total(@piece(following) + 1) }
}

// How many values from `start` on are the same, up to `widest`.
pub spec fn Plan.stripe_width(self, start: Int, widest: Int) -> Int {
  claim 1 <= result <= max(widest, 1)
  decreases (@call_count(), 1, max(widest, 0))

  if widest <= 1 or @at(start + 1) != @at(start) { return 1 }
  1 + @stripe_width(start + 1, widest - 1)
}

pub spec fn Plan.stripe_start(self, stripe: Int, widest: Int) -> Int {
  claim result >= 0
  decreases (@call_count(), 2, max(stripe, 0))

  if stripe <= 0 { return 0 }
  previous = @stripe_start(stripe - 1, widest)
  previous + @stripe_width(previous, widest)
}

// Gives the pieces to `count` streams in turn, and says which stream has a position.
pub spec fn Plan.turn(self, count: Int, index: Int) -> Int {
  require count > 0
  claim 0 <= result < count
  decreases (@call_count(), 3, 0)

  remainder(@piece(index), count)
}

// How many of the positions before `index` belong to the stream whose number is `turn`.
pub spec fn Plan.share(self, count: Int, turn: Int, index: Int) -> Int {
  require count > 0
  claim result >= 0
  decreases (@call_count(), 4, max(index, 0))

  if index <= 0 { return 0 }
  @share(count, turn, index - 1) + if @turn(count, index - 1) == turn { 1 } else { 0 }
}

// The sum of the lengths that went to the same one of `count` streams before this piece did.
pub spec fn Plan.earlier_turns(self, count: Int, piece: Int) -> Int {
  require count > 0
  decreases max(piece, 0)

  if piece < count { 0 } else { @earlier_turns(count, piece - count) + @at(piece - count) }
}

// An interleave with no lengths takes pieces of one thread.
pub spec fn or_ones(lengths: Frozen<Plan>?) -> Plan {
  if lengths is some(plan) { plan } else { :cycle([1]) }
}

// Each part of a plan has fewer calls than the whole, which is why these recursions end.
pub spec fn Plan.call_count(self) -> Int {
  claim result >= 1

  1 + match self {
    :cycle(_) => 0
    :interleave(sources, lengths) => sources.sum(source => source.call_count())
      + if lengths is some(plan) { plan.call_count() } else { 1 }
    :stretch(a, b) | :select(a, b) | :switch(a, _, b) | :reverse(a, b, _) | :mirror(a, b, _) =>
      a.call_count() + b.call_count()
    :stripe_widths(source, _) => source.call_count()
  }
}

pub spec fn remainder(index: Int, size: Int) -> Int {
  opaque

  require size > 0
  claim 0 <= result < size

  index.floor_mod(size)
}
