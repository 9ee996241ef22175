# Reviews

## 2027-01-07, at 1806a93
**No bug was found.**

### What was tried
All of it but the demo ran from a separate program that adds the package as a user would.
- 12,000 random designs, using every call, against a new model in Python. That compared 11,535
  repeats, 57,375 warps, 26,464 colorways and 54,581 refusals, and none differed. It had colorways
  of colorways, warps of those, edges in the body's colors, and numbers at and past each limit.
- Every three-color cycle of up to five threads, after a border of 0 to 2 threads, and its colorway
  with two yarns made one. Each was laid in every fit, in 1 to 19 ends, with three choices of edge.
  All 408,165 warps and 212,565 refusals matched a second model, which tries every center and block.
- Large designs: calls nested 2 million deep, a million streams interleaved, 4 million colors, a
  Fibonacci repeat of 9 million threads, and a repeat and a lead-in of 100 million each. Each repeat
  was swapped, and tried in every fit at 4,294,967,295 ends. No such call panicked or took 2 s.
- A budget of 0, a `max_bytes` of 0 and of 4,294,967,295, and a design that's far too large.
- The README's examples, the demo, and the text of each type of failure.
- Using colors as widths, a `widest` of 0, and editing a found repeat. None of them compiles.

### For the owner to decide
None of these is a wrong answer, but each could hurt a user.
1. **A colorway can be laid differently from its original,** if two yarns become one. It's the open
   question in NOTES.md. `abac`, whole in 7 ends, uses 4 ends, and with c to b it uses 6. Lead-in
   `x` and repeat `aab`, balanced on the first turning point in 8 ends, gives `aabaabaa`. With x to
   b it gives `baabaab`, which has another center, though the original warp had no x in it.
2. **A search takes up to four times `max_bytes`, before its answer.** `colors([1])` mirrored by
   16,000,000 fits the default 64 MiB. It peaked at 61 MiB once compiled, 122 MiB with one reader,
   and 244 MiB in `find_repeat`. A mirror by 1,073,741,000, under the largest `max_bytes`, took
   16 GiB and 13 s to report `:unknown` on a budget of 1,000 steps.

These are already rules in NOTES.md, and are here for what they cost:

3. **Only the budget limits an answer's size.** Two colors stretched by 500,000,000 took 7.5 GiB
   and 15 s to find, for a repeat of two stripes.
4. **A reader has no budget.** Keeping 1 and dropping 4,294,967,295, the second thread took 24 s.
5. **A plain design can be `:unknown`.** Eight interleaved cycles of one and the same color, whose
   sizes are the primes from 5 to 29, are still unknown after two billion steps.
6. **A mirror is charged for pieces that never occur.** One by the `stripe_widths` of `aab`, with a
   `widest` of 17,000,000, is refused by default.
