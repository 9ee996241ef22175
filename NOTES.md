# Notes

## Open questions
- **Does "count one another" mean giving counts, or measuring?** Both are offered. A stream of
  counts sets the widths and piece lengths of another stream, and `stripe_widths` turns a stream's
  own stripes into counts.
- **Does the thread count include the lead-in?** It's taken to be for one repeat, without the
  lead-in, since that's the number that a designer multiplies.
- **What's a step?** One instruction, and not one thread, since a single thread can take any amount
  of work and the budget should bound the time.
- **May a width be 0?** It's refused, since a stream of zeros would leave an "endless" stream with
  no next thread. `select` is the way to leave threads out.
- **Should a reader have a step budget too?** Only `find_repeat` has one. One `next()` that drops
  four billion threads takes about 25 s, and a `select` of a `select` multiplies that.
- **Should the size of an answer have its own limit?** It has none but the budget. Two colors
  stretched by a billion really do repeat after two billion threads, which take 8 GB.
- **Should a mirror get room only for the pieces that really occur?** It gets room for the longest
  that could, so that the state is fixed. So a mirror by `stripe_widths` with a `widest` of 17
  million is refused by default, even if no stripe is wider than 2.

## Rules that must always hold
1. The lead-in, and then the repeat laid end to end, is my stream, thread for thread, forever.
2. No shorter repeat does that, after any lead-in, and no shorter lead-in does.
3. The count for each color is the number of its threads in one repeat.
4. Two readers of one stream never disturb each other's position, even inside one design.
5. If the step budget runs out first, I'm told that the repeat is unknown, and never given a guess.
6. The machine gives the threads that my calls describe, from a state that never grows.
7. Finding a repeat takes memory for the state and the answer, however long the search runs.

## Other rules
- A repeat starts at the earliest thread that it can, even in the middle of a stripe. So its first
  and last stripes may have the same color.
- A mirror doubles the thread at its turn, as in `abccba`.
- `thread_counts` lists colors in the order that they first appear in the repeat.
- The budget covers only the search. Reading out a repeat that was found isn't charged to it.
- A stream that's used twice in a design counts twice toward `max_bytes`.
- A reverse or a mirror is charged for the largest count that its lengths were made from, even one
  that's dropped or never reached. For `stripe_widths`, that's `widest`.
