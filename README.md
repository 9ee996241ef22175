# stripes
Endless streams of colored threads that stretch, interleave, mirror and count one another, and a machine that finds where a stripe sequence truly begins to repeat. It's a Stet package. Add it to a program with `stet add DIR loom/stripes`, where DIR is this folder.

```stet
import loom/stripes { colors, compile, counts, find_repeat }

const black: u32 = 0  // A color is any u32 that you choose.
const gold: u32 = 1
const green: u32 = 2

fn main() {
  bands = colors([gold, green]).stretch(counts([2, 1])).mirror(counts([3]))
  machine = compile(colors([black, gold]).switch_after(2, bands))

  var reader = machine.reader()
  Console.print("{reader.read(9)}")  // [0, 1, 1, 1, 2, 2, 1, 1, 1]

  match find_repeat(machine, max_steps: 1_000_000) {
    :found(repeat) => {
      Console.print("{repeat.lead_in} then {repeat.threads}")  // [0] then [1, 1, 1, 2, 2, 1]
      Console.print("{repeat.thread_counts[gold]} gold")       // 4 gold
    }
    :unknown => Console.print("the budget ran out")
  }
}
```
The border has two threads, but the lead-in has only one, since the gold thread already belongs to the repeat. demo/main.stet designs a strip of kente, and prints it as stripes.

## Building streams
A stream holds either colors or counts, and each call below works on both, so widths can be mirrored or stretched too. A stream has no position: each use of it starts from its beginning. Here letters stand for colors, and each list goes around forever.

| Call | What it does | Example |
|-|-|-|
| `colors(list)`, `counts(list)` | Goes around a list | `abc` gives `abcabc…` |
| `s.stretch(widths)` | Widens each thread into a stripe | `abc` by 2 1 gives `aabccabbc…` |
| `interleave([s, t, …])` | Takes a thread from each in turn | `abc` and `xy` give `axbycx…` |
| `interleave([s, t, …], lengths)` | Takes a piece from each in turn | The same by 2 1 give `abxcay…` |
| `s.select(keep, drop)` | Keeps a piece, and drops a piece | `abcd` by 2 and 1 gives `abdacdbc…` |
| `s.reverse(lengths)` | Reverses each piece | `abcd` by 3 gives `cbabad…` |
| `s.mirror(lengths)` | Follows each piece with its reflection | `abcd` by 3 gives `abccbadabbad…` |
| `s.switch_after(n, t)` | Gives n threads of s, and then t | `xy`, 3 and `abc` give `xyxabcabc…` |
| `s.stripe_widths(widest)` | Counts the threads in each stripe. One that's wider than `widest` counts as several | `aabccc` gives the counts 2 1 3 … |

An empty list, or a count outside 1 to 2^32 - 1, fails with `BadStream`.

## Running them
- `compile(stream, max_bytes)` returns a Machine. It fails with `TooLarge` if the code and one reader's state would take more than `max_bytes`, which is 64 MiB by default. A reverse or a mirror needs four bytes for each thread of its longest possible piece.
- `machine.reader()` starts at the first thread, and has `next()` and `read(count)`. A copy of a reader goes on by itself from the same place.
- `find_repeat(machine, max_steps)` returns `:found(repeat)` or `:unknown`. A repeat has `lead_in`, `threads`, `thread_counts` for one repeat, and `thread_at(position)`.
- `stripes_of(threads)` gathers threads into stripes, each with a color and a width.

The search uses Brent's method to find a state that comes around, and keeps only two states while it does. The threads between the two visits are then reduced to the shortest repeat that can be seen. A step is one instruction, and a thread usually takes one or two for each call that it passes through.

The budget has to follow the *state*, which has a lead-in and a loop of its own. Allow the steps for twice the threads in the state's lead-in, plus three times the threads in its loop. Both can be far longer than what's visible: a border of 1,000 threads is in the state's lead-in even if it looks just like the repeat.

In bench/main.stet, a step takes about 4.5 ns, and a repeat of 34 million threads is found and counted in 1.6 s.

## What's proved
For any machine and any budget, if `find_repeat` reports a repeat:
- The lead-in, and then the repeat laid end to end, is what a new reader's `next` gives, at every position, forever. `thread_at` gives the same.
- The stream has no shorter repeat after any lead-in, and no repeat at all after a shorter lead-in.
- `thread_counts` has exactly the repeat's colors, each with its number of threads.

It's also proved that the budgeted search ends, and that `next` never allocates.

## What's only tested
- That the compiled instructions give the threads that your calls describe. A thousand random designs are compared with a plain model.
- That a large enough budget does find the repeat, that a small one gives `:unknown`, and that the search stays within it.
- That readers don't disturb each other. Each owns its state, and they share only code that can't change.
- `read`, `stripes_of`, and the refusals above.

Indexes and sums that aren't proved safe are checked at run time, as is that `max_steps` and positions aren't negative.
