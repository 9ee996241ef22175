# Reviews

## 2027-01-07, at 1806a93
**No bug was found.**

### What was tried
All of it but the demo ran from a separate program that adds the package as a user would.
- 12,000 random designs, using every call, against a new model in Python. That compared 11,535
  repeats, 57,375 warps, 26,464 colorways and 54,581 refusals, and none differed. It had colorways
  of colorways, warps of those, edges in the body's colors, and numbers at and past each limit.
- Every three-color cycle of up to five threads, after a border of 0 to 2 threads, and its colorway
  with two yarns made one. Each was laid in every fit, in 1 to 19 ends, with three choices of edge.
  All 408,165 warps and 212,565 refusals matched a second model, which tries every center and block.
- Large designs: calls nested 2 million deep, a million streams interleaved, 4 million colors, a
  Fibonacci repeat of 9 million threads, and a repeat and a lead-in of 100 million each. Each repeat
  was swapped, and tried in every fit at 4,294,967,295 ends. No such call panicked or took 2 s.
- A budget of 0, a `max_bytes` of 0 and of 4,294,967,295, and a design that's far too large.
- The README's examples, the demo, and the text of each type of failure.
- Using colors as widths, a `widest` of 0, and editing a found repeat. None of them compiles.

### For the owner to decide
None of these is a wrong answer, but each could hurt a user.
1. **A colorway can be laid differently from its original,** if two yarns become one. It's the open
   question in NOTES.md. `abac`, whole in 7 ends, uses 4 ends, and with c to b it uses 6. Lead-in
   `x` and repeat `aab`, balanced on the first turning point in 8 ends, gives `aabaabaa`. With x to
   b it gives `baabaab`, which has another center, though the original warp had no x in it.
2. **A search takes up to four times `max_bytes`, before its answer.** `colors([1])` mirrored by
   16,000,000 fits the default 64 MiB. It peaked at 61 MiB once compiled, 122 MiB with one reader,
   and 244 MiB in `find_repeat`. A mirror by 1,073,741,000, under the largest `max_bytes`, took
   16 GiB and 13 s to report `:unknown` on a budget of 1,000 steps.

These are already rules in NOTES.md, and are here for what they cost:

3. **Only the budget limits an answer's size.** Two colors stretched by 500,000,000 took 7.5 GiB
   and 15 s to find, for a repeat of two stripes.
4. **A reader has no budget.** Keeping 1 and dropping 4,294,967,295, the second thread took 24 s.
5. **A plain design can be `:unknown`.** Eight interleaved cycles of one and the same color, whose
   sizes are the primes from 5 to 29, are still unknown after two billion steps.
6. **A mirror is charged for pieces that never occur.** One by the `stripe_widths` of `aab`, with a
   `widest` of 17,000,000, is refused by default.

## 2027-01-07, at 65e3743
**No bug was found.** This second review looked where the first didn't.

### What was tried
All of it but the release and the package's own tests ran from a program that adds the package.
- 6,000 designs built from a known answer, with repeats of up to 560 threads. They were ones that
  nearly repeat sooner or nearly turn in many places: Sturmian and Thue-Morse words, nested
  palindromes, and many copies with one odd thread. Each was hidden behind calls that undo each
  other, such as a mirror and a select. Every repeat was the known one, and its colorway, 24,636
  warps and 5,364 refusals matched a new model in Python.
- The same designs built as JavaScript and as Wasm, with the same answers. The package's tests pass
  as both too, apart from those that only run natively.
- Calls nested 300,000 deep through each stream that a call takes, including its widths or lengths,
  in main, in a task and on several cores. None panicked.
- Ten kinds of cycle at 3.6 and 14.4 million threads, sizes with many divisors. The time to search,
  swap and lay grew about in step with the size. Laying a repeat of 17 million one-thread stripes
  raised the peak memory from 132 MiB to 710 MiB.
- A million rounds of calls, with each type of failure, which leaked no memory. A search and a
  reader stopped by a CPU limit, after which their machine still worked.
- More ways to forge or edit a repeat, a warp or a stream, or to reach a private call. None
  compiles. The smallest and largest Int as an edge's width, and the largest as a position.
- `stet release`, and `stet prove deps` in the importing program. Both pass.

### For the owner to decide
None of these is a wrong answer. The numbers go on from the first review's.

7. **A long chain of borders takes quadratic time.** Each thread pays a step for every
   `switch_after` that it has passed. Bands of 100 threads, each put before the rest, took 6.6 s to
   search with 4,000 bands and 104 s with 16,000. Both are `:unknown` on a billion steps. The same
   streams, joined half to half, took 0.04 s and 0.2 s. This isn't counted as a bug, since the
   README gives the cost for each call, and a design is unlikely to have thousands of borders.
8. **`stripe_widths` can stall a reader too,** though the README warns only of `select`. With the
   widths of a solid color, and a `widest` of 4,294,967,295 meant as "no limit", a stretch took 20 s
   to give its first thread.
9. **An importer can't pass three of the failures on to Python.** An `export fn` that fails with
   `TooLarge`, `SwappedTwice` or `BadWarp` doesn't build, with `not-exportable`. One that fails with
   `BadStream` does.

### What the owner decided
Items 1 to 6 stay as the program behaves. Items 7 and 9 are mended, and README.md warns of item 8.
