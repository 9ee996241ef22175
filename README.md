# stripes
This is a Stet package for designing striped cloth. You describe an endless stream of colored threads, by stretching, interleaving and mirroring simple cycles. The package finds where that stream truly begins to repeat, and tells you the order in which to wind it onto a loom.

## From a design to a winding order
In your own Stet project, run `stet add DIR loom/stripes`, where DIR is this folder. Then save this as weave.stet:

```stet
import loom/stripes { Color, Stripe, colors, compile, counts, find_repeat, lay_warp, stripes_of }

const black: Color = 0  // A color is any u32 that you choose.
const gold: Color = 1
const green: Color = 2
const names: List<Text> = ["black", "gold", "green"]

fn written(list: [Stripe]) -> Text {
  list.map(stripe => "{stripe.width} {names[stripe.color]}").join(", ")
}

fn main() {
  // A border of black and gold comes before 2 gold and 1 green, which are mirrored.
  ground = colors([gold, green]).stretch(counts([2, 1])).mirror(counts([3]))
  design = colors([black, gold]).switch_after(2, ground)

  :found(repeat) = find_repeat(compile(design), max_steps: 1_000_000) else {
    Console.print("The budget ran out, so the repeat is unknown.")
    return
  }

  Console.print("Lead-in: {written(stripes_of(repeat.lead_in))}")
  Console.print("Repeat: {written(stripes_of(repeat.threads))}")

  // Center the repeat on a loom of 100 ends, with 4 black threads at each edge.
  warp = lay_warp(repeat, 100, :balanced(:wider), [Stripe { color: black, width: 4 }])
  Console.print("Open with {written(warp.winding.opening)}.")
  Console.print("Wind {written(warp.winding.block)}, {warp.winding.times} times.")
  Console.print("Close with {written(warp.winding.closing)}.")
  Console.print("{warp.end_counts[gold]} of the {warp.ends} ends are gold.")
}
```

`stet run weave.stet` prints:

```text
Lead-in: 1 black
Repeat: 3 gold, 2 green, 1 gold
Open with 4 black.
Wind 2 green, 4 gold, 15 times.
Close with 2 green, 4 black.
60 of the 100 ends are gold.
```

The *lead-in* is the threads that come before the repeat begins. The border has two threads, but the lead-in has only one, since the gold thread already belongs to the repeat. A *warp* is all of the threads on the loom, and each of those is an *end*. For a larger example, demo/main.stet designs a strip of kente.

## What's proved, and what's only tested
Stet proves these rules for every design, whenever a call gives an answer:
- The machine gives the threads that your calls describe, and its readers never disturb each other.
- The lead-in, and then the repeat laid end to end, is your stream exactly. Neither could be shorter, and each color's count is right.
- A colorway, which is a repeat in other yarns, has just the swaps that you asked for, and is as short as it can be.
- The winding order, written out, is the warp thread for thread, and never splits a stripe. The warp fits your loom, its totals are right, and a balanced one reads the same from either side.

It's only tested that a warp gets the right center and the best block to wind, and that the number in its refusal is right. The same goes for how much memory a call takes, and that most calls don't panic. Speed is only measured. [The last section](#the-proofs-and-tests-in-full) has the whole list.

## Reference

### Building streams
A stream holds either colors or counts, and each call below works on both, so widths can be mirrored or stretched too. Each use of a stream starts from its beginning. Here letters stand for colors, and each list goes around forever.

| Call | What it does | Example |
|-|-|-|
| `colors(list)`, `counts(list)` | Goes around a list | `abc` gives `abcabc…` |
| `s.stretch(widths)` | Widens each thread into a stripe | `abc` by 2 1 gives `aabccabbc…` |
| `interleave([s, t, …])` | Takes a thread from each in turn | `abc` and `xy` give `axbycx…` |
| `interleave([s, t, …], lengths)` | Takes a piece from each in turn | The same by 2 1 give `abxcay…` |
| `s.select(keep, drop)` | Keeps a piece, and drops a piece | `abcd` by 2 and 1 gives `abdacdbc…` |
| `s.reverse(lengths)` | Reverses each piece | `abcd` by 3 gives `cbabad…` |
| `s.mirror(lengths)` | Follows each piece with its reflection | `abcd` by 3 gives `abccbadabbad…` |
| `s.switch_after(n, t)` | Gives n threads of s, and then t | `xy`, 3 and `abc` give `xyxabcabc…` |
| `s.stripe_widths(widest)` | Counts the threads in each stripe. One that's wider than `widest` counts as several | `aabccc` gives the counts 2 1 3 … |

An empty list fails with `BadStream`, and so does a count outside 1 to 4,294,967,295. A width can't be 0, so use `select` to leave threads out. `widest` is a `Count`, which has the same range, so check a number from outside with `Count.of`.

For a border of several bands, put one `switch_after` inside another. The same bands give the same machine however you join them, and its time and steps grow in proportion to their threads and their number.

### Reading a stream and finding its repeat
- `compile(stream, max_bytes)` returns a machine. It fails with `TooLarge` if the code and one reader's state would take more than `max_bytes`, which is 64 MiB by default.
- `machine.reader()` starts at the first thread, and has `next()` and `read(count)`. A copy of a reader goes on by itself from the same place.
- `find_repeat(machine, max_steps)` returns `:found(repeat)`, or `:unknown` if that budget runs out. It finds a state that comes around, by Brent's method, and reduces the threads in between to the shortest repeat.
- A repeat has `lead_in`, `threads`, `thread_at(position)`, and `thread_counts` for one repeat. A color that's only in the lead-in isn't in `thread_counts`, so look it up with `get`.
- `stripes_of(threads)` gathers threads into stripes, each with a color and a width.

### Making a colorway
`swap_yarns(repeat, swaps)` returns a repeat in other yarns, and leaves the original unchanged. It needs no machine or budget. `Swap { from: gold, to: green }` makes every gold thread green, in the lead-in too.

The swaps happen all at once, so two colors can trade places. A swap of a color for itself, or of one that the design doesn't use, changes nothing. A list that names an old color twice fails with `SwappedTwice`, whose `color` is the first to be named a second time. Nothing else is refused.

If two yarns become one, the colorway's repeat or lead-in may be shorter than the original's. `abac` with c to b gives `ab`, and its counts are for those two threads. So compare the two by `thread_at`, and not by an index into `threads`.

### Laying a warp
`lay_warp(repeat, ends, fit, edge)` fits a repeat to a loom. The warp is the edge, a body, and the edge reversed, so the body's room is the ends less both edges. The edge is a list of stripes, outermost first, and can be left out.

| Fit | The body | It needs room for |
|-|-|-|
| `:exact` | The stream from its beginning, cut off where the room ends | One thread |
| `:whole` | The lead-in, and as many whole repeats as fit | The lead-in and one repeat |
| `:balanced(:first)`, `:balanced(:second)` | The widest run that's centered on that turning point, with no lead-in | Such a run that's at least one repeat wide |
| `:balanced(:wider)` | The wider of those two, or the first on a tie | Either of them |

A turning point is a place, on a thread or between two, about which the endless repeat reads the same both ways. A repeat has two or none, and they're counted from just before its first thread.

A warp has:
- `ends`, the number that it uses. A whole or balanced warp may use fewer than it was given.
- `color_at(end)`, for any of those, counting from 0.
- `end_counts`, the ends of each color in the whole warp, in order of first appearance. A color that the warp doesn't use isn't there, so look it up with `get`.
- `winding`, which has `opening` stripes, a `block` to wind that many `times`, and `closing` stripes. Each is a whole stripe of the warp. The block is one repeat wide, and lies in the body after any lead-in. It's wound as many times as possible, and begins earliest on a tie. If there's no such block, everything is in the opening, and `times` is 0.

It fails with a `BadWarp`, the first of these that applies:
1. `:bad_number(n)`, if the ends or an edge stripe's width is outside 1 to 4,294,967,295.
2. `:no_turning_point`, for a balanced fit of a repeat that has none.
3. `:too_few_ends(needed)`, with the least number that would do. A very wide edge can need more than you're allowed to ask for.

### Passing things on to Python
Your program's own `export fn` can fail with `BadStream`, `TooLarge`, `SwappedTwice` or `BadWarp`, and can take or return a `Stripe`, a `Swap`, a `Fit`, a `Center` or a `Winding`. Streams, machines, readers, repeats and warps don't cross. test/python/ has such a program, and the Python that calls it.

Two names gain an underscore there. `TooLarge` is `TooLarge_`, since Stet's binding has a `TooLarge` of its own, and a swap's `from` is `from_`.

## Limits
**A budget may have to be far larger than the repeat suggests.** It follows the machine's *state*, which has a lead-in and a loop of its own. If those are L and P threads long, allow the steps that the stream's first 2L + 3P threads take. A border of 1,000 threads is in the state's lead-in even if it looks just like the repeat, and even a solid color can be `:unknown`.

A step is one instruction, and a thread usually takes one or two for each call that it passes through. Switches that are directly inside one another count as one call, with one more step at the end of each band.

**A reader has no budget.** `next()` takes as long as it needs to pass every thread that a `select` drops, and to read each whole stripe that `stripe_widths` measures, up to its `widest`.

**Don't use the largest `widest` to mean "no limit".** Choose one that your loom could hold. A solid color's stripe never ends, so with a `widest` of 4,294,967,295, a reader stalls for 20 s or more on each width. `find_repeat` still stops at its budget.

**`max_bytes` doesn't limit your program's memory.** It counts 24 bytes for an instruction, and 4 for a register or a value in a cycle. A reverse or a mirror needs 4 bytes for each thread of its longest possible piece. Compiling, each reader and each search take more on top of that. A search compares only two states, but with the machine and a passing copy it can take four times `max_bytes`.

**Only `max_steps` limits the size of a repeat.** The answer takes 4 bytes for each thread. Reading it out holds the lead-in and at most two repeats, however long the search was.

### Timings
| Job | About |
|-|-|
| One step, in bench/main.stet | 3 ns |
| Finding and counting a repeat of 34 million threads, also there | 1 s |
| Building and searching a border of 16,000 bands of 100 threads | 0.04 s |
| A colorway of ten million threads | 0.1 s with 5,000 swaps, and 1 s with five million |
| Laying a repeat of ten million threads into four billion ends | Under 0.5 s, or 1.5 s with five million colors |

A warp's time and memory follow the lead-in, the repeat and the number of edge stripes, and not the ends.

## The proofs and tests in full
Only a reader's `next` is proved never to panic. For every other call, the proofs cover the times that it returns or fails. `next`, `compile`, `find_repeat` and `swap_yarns` are proved to end, and for `lay_warp` that's only tested. Every proof assumes that memory doesn't run out, and none says how long a call takes. The exact claims are in stripes.stet, and those that take several calls are in proved.stet.

The tests look for panics with a repeat of 14 million threads, a lead-in of nine million, a state of 64 MiB, 1.8 million bands, calls nested 100,000 deep, a million swaps and a million edge stripes. Warps are tried up to the most ends, with a repeat of ten million threads.

### Streams and machines
It's also proved that:
- Each call gives the stream in the table, a reversed piece always has room, and a reader's state never grows.
- `colors`, `counts`, `interleave` and `compile` fail in just the cases above.
- However switches are nested, a `switch_after` makes a machine at most 28 bytes larger than its two streams' machines together.
- `stripes_of` keeps every thread in order, and makes each stripe as wide as it can be.

It's only tested that:
- The claims say what a designer would expect. A thousand random designs are compared with a plain model that shares nothing with them.
- A reverse or a mirror isn't given too much room, the default limit is 64 MiB, and each refusal gives the right failure.
- A border's steps follow its threads and bands, however they're joined.
- Readers and searches can share a machine on several cores at once.
- An importer can pass values on to Python, and can't forge or edit a stream, a machine, a reader, a repeat or a warp, or reach a private call.

### Repeats and colorways
It's also proved that:
- A budget that covers 2L + 3P threads always finds the repeat, and one that doesn't cover L + P always gives `:unknown`. In between, you may get either answer. Nothing is proved about how many steps those come to for a given design.
- A colorway's counts are right, and neither its repeat nor its lead-in is longer than the original's. Swaps are refused just as described above.

It's only tested that:
- A few small designs are found at an exact step, and a larger budget never loses an answer.
- A search takes memory for its state and its answer, however long it runs.
- `thread_counts` has its colors in the right order.

### Warps
It's also proved that:
- The warp is the edge, a body and the edge reversed, and `color_at` gives each of its ends.
- An exact or whole body is the one in the table. A balanced body is at least a repeat wide, and is the widest run that fits around its turning point.
- A block is one repeat wide, and is wound in the body after any lead-in.
- A request gets the first refusal that applies, and otherwise its warp. That leaves out a balanced fit whose room is exactly one repeat.

It's only tested, against a plain model that tries every choice, that:
- The turning point is the one that you asked for, or the wider of the two.
- A block is found when there is one, is wound the most times, and begins earliest.
- The order of `end_counts` is right, and so are the number in a refusal, and the answer for a balanced fit whose room is exactly one repeat.

### Other checks
Stet checks that `next` never allocates, in this package's own builds but not in an importer's. These are checked at run time, and panic if they're false:
- `max_steps` and positions aren't negative, and an end that's given to `color_at` is one that the warp uses.
- A stream that's used as widths or lengths was built without a 0. The proofs rely on this check, which no stream that the calls can make should fail.
- `compile` filled every address, and any index or sum that isn't proved safe is in range.
