import ./stripes { colors }
import ./test/common { repeat_of }
import ./tests/letters { in_letters }

// The stream runs through `threads`, and goes back to `loop_start` each time it reaches the end.
fn repeat_of_loop(threads: [Color], loop_start: Size) -> Repeat {
  stream = colors(threads).switch_after(u32(loop_start), colors(threads[loop_start..]))
  repeat_of(stream, 10_000_000)
}

fn reduced(written: Str, loop_start: Size) -> Text {
  in_letters(repeat_of_loop(letters.threads(written), loop_start))
}

expect reduced("a", 0) == "(a)"
expect reduced("ababab", 0) == "(ab)"
expect reduced("ababa", 0) == "(ababa)"
expect reduced("xbabab", 2) == "x(ba)"
expect reduced("cabcabc", 4) == "(cab)"

test "colors are counted in one repeat, without the lead-in" {
  counts = repeat_of_loop([9, 5, 0, 5, 5, 0, 5], 1).thread_counts
  expect counts.keys() == [5, 0] and counts.values() == [2, 1]
}

// Tries every repeat and every lead-in, shortest first, against three times around the loop.
// Returns the sizes of the lead-in and the repeat.
fn shortest_in_loop(threads: [Color], loop_start: Size) -> (Int, Int) {
  stream = threads + threads[loop_start..] + threads[loop_start..]
  for period in 1..=threads.size {
    for start in 0..=loop_start {
      if stream[start..stream.size - period] == stream[start + period..] { return (start, period) }
    }
  }

  panic("the loop itself is a repeat")
}

test "every stream of two colors and up to 12 threads is reduced as far as it can be" {
  for size in 1..=12 {
    for bits in 0..1 << size {
      threads = List.filled_by(size, at => u32((bits >> at) & 1))
      for loop_start in 0..size {
        repeat = repeat_of_loop(threads, loop_start)
        expect (repeat.lead_in.size, repeat.threads.size) == shortest_in_loop(threads, loop_start)
        expect List.filled_by(size, at => repeat.thread_at(at)) == threads
        expect shortest_from_lists(threads[..loop_start], threads[loop_start..]) == repeat
      }
    }
  }
}

test "one odd thread makes the whole cycle the repeat, though its size has 240 divisors" {
  var threads = List.filled(720_720, u32(0))
  threads[each(0, 360_360, 720_719)] = 1
  expect repeat_of_loop(threads, 0).threads.size == 720_720
  expect shortest_from_lists([], threads).threads.size == 720_720
}

test "a listed lead-in gives up many repeats, and part of one more" {
  var lead_in: List<Color> = [9, 3]
  for _ in 0..1000 { lead_in.extend([1, 2, 3]) }
  repeat = shortest_from_lists(lead_in, [1, 2, 3, 1, 2, 3])
  expect repeat.lead_in == [9] and repeat.threads == [3, 1, 2]
  expect repeat.thread_counts.keys() == [3, 1, 2] and repeat.thread_counts.values() == [1, 1, 1]
}
