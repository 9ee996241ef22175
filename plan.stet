// A stream as its calls describe it, before it's compiled. Colors and counts are both plain numbers
// here. Parts are shared and never change, so a plan holds no position, and is cheap to reuse.

pub type Plan =
  | cycle(values: List<u32>)
  | stretch(source: Frozen<Plan>, widths: Frozen<Plan>)
  | interleave(sources: List<Frozen<Plan>>, lengths: Frozen<Plan>?)
  // The first piece is kept, the second is dropped, and so on.
  | select(source: Frozen<Plan>, lengths: Frozen<Plan>)
  | switch(first: Frozen<Plan>, count: u32, rest: Frozen<Plan>)
  // No length is more than `longest`.
  | reverse(source: Frozen<Plan>, lengths: Frozen<Plan>, longest: u32)
  | mirror(source: Frozen<Plan>, lengths: Frozen<Plan>, longest: u32)
  | stripe_widths(source: Frozen<Plan>, widest: u32)
