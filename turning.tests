// Tries every place against every thread.
fn all_turning_points(threads: [Color]) -> List<Int> {
  size = threads.size
  List.filled_by(2 * size, place => place).filter(place => {
    every at in 0..size { threads[at] == threads[(size + place - 1 - at) % size] }
  })
}

test "every repeat of three colors and up to 9 threads has the turning point that trial finds" {
  for size in 1..=9 {
    for digits in 0..3.pow(size) {
      threads = List.filled_by(size, at => u32(digits / 3.pow(at) % 3))
      places = all_turning_points(threads)
      if first_turning_point(threads) is some(first) {
        // A list like `abab` has more than two, but `find_repeat` would have shortened it.
        is_shortest = every cut in 1..size { threads[cut..] + threads[..cut] != threads }
        expect places.has(first) and places.has(first + size)
        expect is_shortest == (places == [first, first + size])
      } else {
        expect places.is_empty()
      }
    }
  }
}

test "a nearly solid repeat isn't compared once for each place" {
  var threads = List.filled(300_000, u32(each(0, 5, 9)))
  threads[100_000] = 4
  expect first_turning_point(threads) == 200_001
  threads[100_001] = 6
  expect first_turning_point(threads) is none
}
