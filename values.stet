// The plain values and refusals that the private modules share with callers, who name them through
// stripes.stet.
//
// An importer can only pass a type on to another language if it's declared in a pub module, and an
// alias there isn't enough. So anything here that callers shouldn't have is `internal`.

pub module

import ./gathering { woven }

// Use this in place of `u32.max_value()`. If the claims make that call themselves, every importer
// has to prove dozens of them again.
internal const largest_u32 = u32.max_value()

pub type Color = u32

pub data Stripe { color: Color, width: Int }

// Every thread of the color `from` becomes `to`.
pub data Swap { from: Color, to: Color }

pub type Fit =
  | exact             // The stream from its beginning, cut off where the room ends.
  | whole             // The lead-in, and as many whole repeats as fit.
  | balanced(Center)  // The widest run that's centered on a turning point, with no lead-in.

// Which turning point to center on. `wider` is the one that gives more ends, or the first on a tie.
pub type Center = first | second | wider

// Wind `opening`, then `block` that many `times`, and then `closing`. Each stripe is a whole stripe
// of the warp. The block is one repeat wide, or else everything is in the opening.
pub data Winding { opening: List<Stripe>, block: List<Stripe>, times: Int, closing: List<Stripe> }

pub type BadStream = empty | bad_count(Int)

BadStream is Shown {
  fn text(self) -> Text {
    match self {
      :empty => "a stream can't be made from an empty list"
      :bad_count(count) => "a count has to be from 1 to {largest_u32}, but one is {count}"
    }
  }
}

// The machine would take more memory than `compile` was allowed to use.
pub data TooLarge { max_bytes: u32 }

TooLarge is Shown {
  fn text(self) -> Text {
    "the machine needs more than max_bytes, which is {@max_bytes}"
  }
}

// The first old color that a list of swaps names for a second time.
pub data SwappedTwice { color: Color }

SwappedTwice is Shown {
  fn text(self) -> Text { "the swaps name {@color} as an old color more than once" }
}

pub type BadWarp = bad_number(Int) | no_turning_point | too_few_ends(needed: Int)

BadWarp is Shown {
  fn text(self) -> Text {
    match self {
      :bad_number(number) =>
        "the ends and each edge width have to be from 1 to {largest_u32}, but one is {number}"
      :no_turning_point => "the repeat has no turning point, so it can't be balanced"
      :too_few_ends(needed) => "this warp needs at least {needed} ends"
    }
  }
}

// The rest is only for claims.

// Every stripe, in the order that it's wound.
pub spec fn Winding.written(self) -> List<Stripe> { @opening + wound(@block, @times) + @closing }

internal spec fn wound(block: [Stripe], times: Int) -> List<Stripe> {
  if times <= 0 { [] } else { wound(block, times - 1) + block }
}

// The block has this width and is wound within the ends `from..to`, or else there's only an
// opening.
pub spec fn Winding.has_block_in(self, from: Int, to: Int, width: Int) -> Bool {
  if @times == 0 { return @block.size == 0 and @closing.size == 0 }
  start = woven(@opening).size
  @times > 0 and woven(@block).size == width and from <= start and start + @times * width <= to
}
