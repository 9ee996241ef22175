# Notes

## Open questions
None.

## Rules that must always hold
1. The lead-in, and then the repeat laid end to end, is my stream, thread for thread, forever.
2. No shorter repeat does that, after any lead-in, and no shorter lead-in does.
3. The count for each color is the number of its threads in one repeat.
4. Two readers of one stream never disturb each other's position, even inside one design.
5. If the step budget runs out first, I'm told that the repeat is unknown, and never given a guess.
6. The machine gives the threads that my calls describe, from a state that never grows.
7. Finding a repeat takes memory for the state and the answer, however long the search runs.
8. The winding order, written out, is my warp thread for thread, and never splits a stripe.
9. Each color's total is the number of its ends in the warp, and the warp never has more ends than
   I gave.
10. A balanced warp reads the same from either side.
11. Laying a warp takes time and memory for the lead-in, the repeat and the number of edge stripes,
    however many ends there are.
12. At every position, a colorway has my original thread, with its yarn swapped as I asked. The
    swaps happen all at once, so no thread is swapped twice.
13. A colorway is a found repeat like any other, so rules 1 to 3 hold for it and its swapped stream.
    When two yarns become one, the colorway is shortened, and its counts and warps follow the
    shorter form.
14. Making a colorway leaves the repeat that I started from unchanged.
15. A list of swaps is refused just if it names an old color twice, and I'm told the first color to
    be named a second time.
16. A border takes time and steps in step with its threads and bands, whether I build it a band at a
    time, in either order, or join it half to half. Building it is quick too.
17. However borders are nested, a `switch_after` adds at most 28 bytes to what its two streams take.
18. My program can pass all four refusals on to Python as they are, and take or return a stripe, a
    swap, a fit, a fit's center or a winding order there.
19. My program can't forge or edit a stream, a machine, a reader, a repeat or a warp, or reach a
    private call.

## Other rules
- Streams "count one another" in two ways. A stream of counts sets the widths and piece lengths of
  another stream, and `stripe_widths` turns a stream's own stripes into counts.
- A repeat's thread counts are for one repeat, without the lead-in.
- A step is one instruction, and not one thread.
- A width of 0 is refused. `select` is the way to leave threads out.
- Only `find_repeat` has a step budget. A reader has none, however many threads it has to drop, or
  to read before it knows a stripe's width.
- The size of a found repeat has no limit but the budget.
- A mirror gets room for the longest piece that could occur, and not only for those that do. So one
  by `stripe_widths` with a `widest` of 17 million is refused by default, even if no stripe is wide.
- A repeat starts at the earliest thread that it can, even in the middle of a stripe. So its first
  and last stripes may have the same color.
- A mirror doubles the thread at its turn, as in `abccba`.
- `thread_counts` lists colors in the order that they first appear in the repeat.
- The budget covers only the search. Reading out a repeat that was found isn't charged to it.
- A stream that's used twice in a design counts twice toward `max_bytes`.
- A band counts toward `max_bytes` even if it has no threads, or is cut off and never reached.
- A reverse or a mirror is charged for the largest count that its lengths were made from, even one
  that's dropped or never reached. For `stripe_widths`, that's `widest`.
- Neighboring edge stripes may share a color, and are wound as one stripe.
- If a warp's request has several bad numbers, the refusal gives the ends if they're bad, and
  otherwise the outermost bad width.
- A block that's wound just once may begin and end with the same color, since it never comes around.
  So `aba` in 3 ends is the block 1 a, 1 b, 1 a, wound once, and `a` in 1 end is the block 1 a.
- "Too few ends" gives the number that the request really needs, even above 4,294,967,295, though
  asking for that many is then refused. An edge of 3,000,000,000 threads needs 6,000,000,001 ends.
