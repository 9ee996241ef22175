# stripes
Endless streams of colored threads that stretch, interleave, mirror and count one another, and a machine that finds where a stripe sequence truly begins to repeat. It also makes colorways of that repeat, and lays it into a warp. It's a Stet package. Add it to a program with `stet add DIR loom/stripes`, where DIR is this folder.

```stet
import loom/stripes { colors, compile, counts, find_repeat }

const black: u32 = 0  // A color is any u32 that you choose.
const gold: u32 = 1
const green: u32 = 2

fn main() {
  bands = colors([gold, green]).stretch(counts([2, 1])).mirror(counts([3]))
  machine = compile(colors([black, gold]).switch_after(2, bands))

  var reader = machine.reader()
  Console.print("{reader.read(9)}")  // [0, 1, 1, 1, 2, 2, 1, 1, 1]

  match find_repeat(machine, max_steps: 1_000_000) {
    :found(repeat) => {
      Console.print("{repeat.lead_in} then {repeat.threads}")  // [0] then [1, 1, 1, 2, 2, 1]
      Console.print("{repeat.thread_counts[gold]} gold")       // 4 gold
    }
    :unknown => Console.print("the budget ran out")
  }
}
```
The border has two threads, but the lead-in has only one, since the gold thread already belongs to the repeat. demo/main.stet designs a strip of kente, and prints its repeat and a warp.

## Building streams
A stream holds either colors or counts, and each call below works on both, so widths can be mirrored or stretched too. A stream has no position: each use of it starts from its beginning. Here letters stand for colors, and each list goes around forever.

| Call | What it does | Example |
|-|-|-|
| `colors(list)`, `counts(list)` | Goes around a list | `abc` gives `abcabc…` |
| `s.stretch(widths)` | Widens each thread into a stripe | `abc` by 2 1 gives `aabccabbc…` |
| `interleave([s, t, …])` | Takes a thread from each in turn | `abc` and `xy` give `axbycx…` |
| `interleave([s, t, …], lengths)` | Takes a piece from each in turn | The same by 2 1 give `abxcay…` |
| `s.select(keep, drop)` | Keeps a piece, and drops a piece | `abcd` by 2 and 1 gives `abdacdbc…` |
| `s.reverse(lengths)` | Reverses each piece | `abcd` by 3 gives `cbabad…` |
| `s.mirror(lengths)` | Follows each piece with its reflection | `abcd` by 3 gives `abccbadabbad…` |
| `s.switch_after(n, t)` | Gives n threads of s, and then t | `xy`, 3 and `abc` give `xyxabcabc…` |
| `s.stripe_widths(widest)` | Counts the threads in each stripe. One that's wider than `widest` counts as several | `aabccc` gives the counts 2 1 3 … |

An empty list fails with `BadStream`, and so does a number outside 1 to 2^32 - 1 in `counts`. `widest` is a `Count`, which has the same range, so check a number from outside with `Count.of`.

Choose a `widest` that your loom could hold, and don't use 4,294,967,295 to mean "no limit". A width isn't known until its whole stripe has been read, up to `widest` threads. A solid color's stripe never ends, so with the largest `widest`, a reader stalls for 20 s or more on each width. `find_repeat` still stops at its budget.

For a border of several bands, put one `switch_after` inside another. Each band can go before the rest or after the others, or you can join them half to half. The same bands give the same machine either way, and its time and steps grow in step with their threads. A border of 16,000 bands of 100 threads is built and searched in about 0.04 s.

## Running them
- `compile(stream, max_bytes)` returns a Machine. It fails with `TooLarge` if the code and one reader's state would take more than `max_bytes`, which is 64 MiB by default. A reverse or a mirror needs four bytes for each thread of its longest possible piece.
- `machine.reader()` starts at the first thread, and has `next()` and `read(count)`. A copy of a reader goes on by itself from the same place. A reader has no budget, so `next()` takes as long as it needs to pass every thread that a `select` drops, and to read each whole stripe that `stripe_widths` measures, up to its `widest`.
- `find_repeat(machine, max_steps)` returns `:found(repeat)` or `:unknown`. A repeat has `lead_in`, `threads`, `thread_counts` for one repeat, and `thread_at(position)`. A color that's only in the lead-in isn't in `thread_counts`, so look it up with `get`. The answer takes four bytes for each thread, and only `max_steps` limits its size.
- `stripes_of(threads)` gathers threads into stripes, each with a color and a width.

The search uses Brent's method to find a state that comes around, and compares only two states while it does. With the machine and a passing copy, that can take four times `max_bytes`. The threads between the two visits are then reduced to the shortest repeat that can be seen. It keeps just the lead-in and at most two repeats in memory, however many threads there were. A step is one instruction, and a thread usually takes one or two for each call that it passes through. Switches that are directly inside one another count as one call, with one more step at the end of each band.

The budget has to follow the *state*, which has a lead-in and a loop of its own. If those are L and P threads long, allow the steps that the stream's first 2L + 3P threads take. Both can be far longer than what's visible: a border of 1,000 threads is in the state's lead-in even if it looks just like the repeat.

In bench/main.stet, a step takes about 3 ns, and a repeat of 34 million threads is found and counted in about 1 s.

## Making a colorway
`swap_yarns(repeat, swaps)` changes a found repeat's colors, with no machine and no budget. Every thread of a swap's `from` color becomes its `to` color, in the lead-in too. With the repeat from above:

```stet
swaps = [stripes.Swap { from: gold, to: green }, stripes.Swap { from: green, to: gold }]
colorway = stripes.swap_yarns(repeat, swaps)
Console.print("{colorway.lead_in} then {colorway.threads}")  // [0] then [2, 2, 2, 1, 1, 2]
```

The swaps happen all at once, so two colors can trade places. A swap of a color for itself, or of one that the design doesn't use, changes nothing. A list that names an old color twice fails with `SwappedTwice`, whose `color` is the first to be named a second time. Nothing else is refused.

The original is unchanged, and the colorway is a repeat like any other, so it's as short as it can be. If two yarns become one, its repeat or its lead-in may be shorter than the original's: `abac` with c to b gives `ab`, and its counts are for those two threads. Compare the two by `thread_at`, and not by an index into `threads`.

A repeat of ten million threads takes about 0.1 s with 5,000 swaps, and 1 s with five million.

## Laying a warp
`lay_warp(repeat, ends, fit, edge)` fits a found repeat to a loom. The warp is the edge, a body, and the edge reversed, so the body's room is the ends less both edges. The edge is a list of stripes, outermost first, and can be left out. With the repeat from above:

```stet
warp = stripes.lay_warp(repeat, 100, :balanced(:wider), [stripes.Stripe { color: black, width: 4 }])
Console.print("{warp.end_counts[gold]} of {warp.ends} ends")  // 60 of 100 ends
Console.print("wind the block {warp.winding.times} times")    // wind the block 15 times
```

| Fit | The body | It needs room for |
|-|-|-|
| `:exact` | The stream from its beginning, cut off where the room ends | One thread |
| `:whole` | The lead-in, and as many whole repeats as fit | The lead-in and one repeat |
| `:balanced(:first)`, `:balanced(:second)` | The widest run that's centered on that turning point, with no lead-in | Such a run that's at least one repeat wide |
| `:balanced(:wider)` | The wider of those two, or the first on a tie | Either of them |

A turning point is a place, on a thread or between two, about which the endless repeat reads the same both ways. A repeat has two or none, and they're counted from just before its first thread.

A warp has:
- `ends`, the number that it uses. A whole or balanced warp may use fewer than it was given.
- `color_at(end)`, for any of those, counting from 0.
- `end_counts`, the ends of each color in the whole warp, in order of first appearance. A color that the warp doesn't use isn't there, so look it up with `get`.
- `winding`, which has `opening` stripes, a `block` to wind that many `times`, and `closing` stripes. Each is a whole stripe of the warp. The block is one repeat wide, and lies in the body after any lead-in. It's wound as many times as possible, and begins earliest on a tie. If there's no such block, everything is in the opening, and `times` is 0.

It fails with a `BadWarp`, the first of these that applies:
1. `:bad_number(n)`, if the ends or an edge stripe's width is outside 1 to 4,294,967,295.
2. `:no_turning_point`, for a balanced fit of a repeat that has none.
3. `:too_few_ends(needed)`, with the least number that would do. A very wide edge can need more than you're allowed to ask for.

Time and memory follow the lead-in, the repeat and the number of edge stripes, and not the ends. A repeat of ten million threads is laid into four billion ends in under half a second, or in 1.5 s if it has five million colors.

## Passing things on to Python
Your program's own `export fn` can fail with `BadStream`, `TooLarge`, `SwappedTwice` or `BadWarp`, and can take or return a `Stripe`, a `Swap`, a `Fit`, a `Center` or a `Winding`. Streams, machines, readers, repeats and warps don't cross. test/python/ has such a program, and the Python that calls it.

Two names gain an underscore there. `TooLarge` is `TooLarge_`, since Stet's binding has a `TooLarge` of its own, and a swap's `from` is `from_`.

## What's proved
Only a reader's `next` is proved never to panic. For every other call, these rules cover the times that it returns or fails. They all assume that memory doesn't run out, and none says how long a call takes.

**The calls.** For any design, at every position:
- Each call in the table gives the stream that's described there. The exact wording is its claim in stripes.stet.
- A compiled machine has that same stream. A reader starts at its first thread, and `next` and `read` give the threads in order. `next` always returns, and a reversed piece always has room.
- Readers don't disturb each other. What one gives depends only on how many threads it has pulled, and a copy goes on from the same place.
- A reader's state never grows.

**The repeat.** If `find_repeat` reports one:
- The lead-in, and then the repeat laid end to end, is the design's stream at every position, forever. `thread_at` gives the same.
- The stream has no shorter repeat after any lead-in, and no repeat at all after a shorter lead-in.
- `thread_counts` has exactly the repeat's colors, each with its number of threads.

**The budget.**
- A budget that covers 2L + 3P threads, as advised above, always finds the repeat.
- One that doesn't cover L + P threads always gives `:unknown`. In between, you may get either answer.
- `find_repeat` and `compile` always end.

L and P are the lead-in and loop of the machine's state, and not of the colors. Nothing is proved about how many steps they come to for a given design, so even a solid color can be `:unknown`.

**The colorway.** If `swap_yarns` gives one:
- At every position, forever, it has the original's thread, with its yarn swapped as you asked.
- Its stream has no shorter repeat after any lead-in, and no repeat at all after a shorter lead-in. Neither its repeat nor its lead-in is longer than the original's.
- `thread_counts` has exactly its repeat's colors, each with its number of threads.

A list of swaps is refused if it names an old color twice, and never otherwise. The failure gives the first color to be named a second time. `swap_yarns` always ends, and the compiler ensures that it can't change the original.

**The warp.** If `lay_warp` gives one:
- It's the edge, a body and the edge reversed, and `color_at` gives each of its ends. It never has more ends than were given.
- An exact or whole body is the one in the table. A balanced body is at least a repeat wide, and is the widest run that fits around its turning point. That this is the turning point you asked for, or the wider of the two, is only tested.
- A balanced warp reads the same from either side.
- The winding order, written out, is the warp thread for thread, and never splits a stripe. A block is one repeat wide, and is wound in the body after any lead-in. That a block is found when there is one, and is the best, is only tested.
- `end_counts` has exactly the warp's colors, each with its number of ends.

**A warp's refusals.**
- A bad number is always refused. Failing that, so is a balanced fit of a repeat that has no turning point.
- Any other request gets its warp if there's the room that the table asks for, and otherwise `:too_few_ends`. The one case that's only tested is a balanced fit whose room is exactly one repeat.
- The number in a refusal, such as the ends that are needed, is only tested.

**The rest.**
- `colors`, `counts` and `interleave` fail for an empty list or a count that's out of range, and never otherwise.
- `compile` fails if the machine would be larger than `max_bytes`, and never otherwise. That counts 24 bytes for an instruction, and 4 for a register or a value in a cycle. It's no limit on your program's memory: compiling, each reader and each search take more on top of it.
- However switches are nested, a `switch_after` makes a machine at most 28 bytes larger than its two streams' machines together.
- `stripes_of` keeps every thread in order, and makes each stripe as wide as it can be.

That `next` never allocates is checked by the compiler in this package's own builds, and not in an importer's.

The proofs go from the calls to a plan (plan.stet) and its borders' bands (border.stet), to the instructions that it's compiled to (layout.stet), to what those do (run.stet), and then to the reader and the search. Their lemmas are in proofs/, and proved.stet has the rules that take several calls.

## What's only tested
- That the calls' claims say what a designer would expect. A thousand random designs, with colors from all of a u32, are compared with a plain model that shares nothing with the claims.
- That building, compiling and searching don't panic, up to a repeat of ten million threads, a state of 64 MiB, and calls nested 100,000 deep.
- The memory that `find_repeat` takes. Random designs are given a long hidden lead-in or loop, and run under a limit that's set by the size of their answer.
- How much room a reverse or a mirror is given. The proofs show that it's enough, but would allow too much. The default limit is only tested too.
- The exact step at which `:unknown` turns into an answer, for a few small designs, and that a larger budget never loses an answer.
- That a border's steps follow its threads and bands, however they're joined. Random borders of up to 1,000 bands are compared with the same threads as one band, and 1.8 million bands are tried in both orders.
- What an importing program can pass on to Python, and that it can't forge or edit a stream, a machine, a reader, a repeat or a warp, or reach a private call.
- Readers and searches that share a machine on several cores at once.
- The order of `thread_counts`, and which failure each refusal of a stream gives.
- The order of a colorway's counts. Every way to swap three yarns in a repeat of up to six threads, and random swaps in random designs, are compared with a plain model.
- That making a colorway doesn't panic. That's tried up to a repeat of 14 million threads, a lead-in of nine million, and a million swaps.
- Which turning point a warp is centered on, that its block is wound the most times and begins earliest, the order of `end_counts`, the number in a refusal, and whether a balanced fit is given when the room is exactly one repeat. Small warps for every two-color repeat of up to six threads, and random larger ones, are compared with a plain model that tries every choice.
- That laying a warp ends, doesn't panic, and takes no memory for its ends. That's tried up to the most ends, a repeat of ten million threads, and a million edge stripes.

Speed is only measured, by the benchmark, and by hand for borders, colorways and warps.

## What's checked at run time
- That `max_steps` and positions aren't negative, and that an end given to `color_at` is one that the warp uses.
- That a stream which is used as widths or lengths was built without a 0. The proofs rely on this check, which no stream that the calls can make should fail.
- That the compiler filled every address, and any index or sum that isn't proved safe.
