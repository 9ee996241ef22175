# Notes

## Open questions
None.

## Rules that must always hold
1. The machine gives the threads that my calls describe, from a state that never grows.
2. Two readers of one stream never disturb each other's position, even inside one design.
3. The lead-in, and then the repeat laid end to end, is my stream, thread for thread, forever. No
   shorter repeat does that, after any lead-in, and no shorter lead-in does.
4. The count for each color is the number of its threads in one repeat, without the lead-in.
5. If the step budget runs out first, I'm told that the repeat is unknown, and never given a guess.
6. Finding a repeat takes memory for the state and the answer, however long the search runs.
7. However I join a border's bands, it's quick to build, and takes time and steps in proportion to
   its threads and bands. Each `switch_after` adds at most 28 bytes to what its two streams take.
8. At every position, a colorway has my original thread, with its yarn swapped as I asked. The
   swaps happen all at once, so no thread is swapped twice, and my original is unchanged.
9. A colorway is a found repeat like any other, so rules 3 and 4 hold for it and its swapped stream.
   When two yarns become one, the colorway is shortened, and its counts and warps follow the
   shorter form.
10. A list of swaps is refused just if it names an old color twice, and I'm told the first color to
    be named a second time.
11. The winding order, written out, is my warp thread for thread, and never splits a stripe.
12. Each color's total is the number of its ends in the warp, and the warp never has more ends than
    I gave.
13. A balanced warp reads the same from either side.
14. Laying a warp takes time and memory for the lead-in, the repeat and the number of edge stripes,
    however many ends there are.
15. My program can pass all four refusals on to Python as they are, and take or return a stripe, a
    swap, a fit, a fit's center or a winding order there.
16. My program can't forge or edit a stream, a machine, a reader, a repeat or a warp, or reach a
    private call.

## Other rules
- A repeat starts at the earliest thread that it can, even in the middle of a stripe. So its first
  and last stripes may have the same color.
- `thread_counts` lists colors in the order that they first appear in the repeat.
- The budget covers only the search. Reading out a repeat that was found isn't charged to it.
- Every use of a stream counts toward `max_bytes`. So one that's used twice counts twice, and a band
  counts even if it has no threads, or is cut off and never reached.
- A reverse or a mirror gets room for the largest count that its lengths were made from, even one
  that's dropped or never reached. For `stripe_widths`, that's `widest`, so a `widest` of 17 million
  is refused there by default, even if no stripe is wide.
- Neighboring edge stripes may share a color, and are wound as one stripe.
- If a warp's request has several bad numbers, the refusal gives the ends if they're bad, and
  otherwise the outermost bad width.
- A block that's wound just once may begin and end with the same color, since it never comes around.
  So `aba` in 3 ends is the block 1 a, 1 b, 1 a, wound once, and `a` in 1 end is the block 1 a.
