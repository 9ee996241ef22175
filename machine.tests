import ./stripes { colors, compile, counts, find_repeat }
import ./tests/samples { sample }

test "a fingerprint depends on the words, and not on how they came to be" (writes: [(u8, u32)]) {
  var winding = State { words: List.filled(256, u32(7)) }, direct = copy winding
  for (register, value) in writes { winding.write(register, value) }
  for register, value in winding.words { direct.write(u32(register), value) }
  expect direct.fingerprint == winding.fingerprint
}

test "states with one fingerprint and different words aren't the same" {
  reader = compile(colors([7, 8])).reader()
  expect not reader.has_state_of(Reader { ..reader, state: State { words: [0] } })
}

// How many threads go by before a machine's state starts to loop, and how many are in the loop.
data StateLoop { lead_in: Int, size: Int }

// Finds the loop without Brent's method or the fingerprint, by remembering every state.
fn state_loop(machine: Machine, max_threads: Int) -> StateLoop? {
  var reader = machine.reader(), seen = Map<List<u32>, Int>()
  for position in 0..max_threads {
    if seen.put(reader.state.words, position) is some(earlier) {
      return StateLoop { lead_in: earlier, size: position - earlier }
    }

    _ = reader.next()
  }

  none
}

// Counts the instructions that a machine runs for its first threads.
fn steps_for(machine: Machine, threads: Int) -> Int {
  var state = State { words: machine.program.first_words }, steps = 0
  for _ in 0..threads {
    var at = entry, thread: u32 = 0
    while at != done {
      at = state.execute(machine.program, at, edit thread)
      steps += 1
    }
  }

  steps
}

// README.md advises the first budget. The second runs out before any state has come around.
fn check_budgets(machine: Machine, states: StateLoop) {
  enough = steps_for(machine, 2 * states.lead_in + 3 * states.size)
  expect find_repeat(machine, enough) is :found(_)
  too_few = steps_for(machine, states.lead_in + states.size) - 1
  expect find_repeat(machine, too_few) is :unknown
}

test "the advised budget finds the repeat of a random design" {
  var checked = 0
  for seed in 0..1000 {
    machine = compile(sample(u64(seed), seed % 4).stream)
    check_budgets(machine, state_loop(machine, 2000) else continue)
    checked += 1
  }

  expect checked > 800
}

// Brent's method is slowest just past a power of two.
test "the advised budget covers every lead-in and loop up to 70 threads" {
  for lead_in in 0..=70 {
    for size in 1..=70 {
      machine = compile(colors([9]).switch_after(u32(lead_in), colors(List.filled(size, u32(0)))))
      expect state_loop(machine, 1000) == StateLoop { lead_in, size }
      check_budgets(machine, StateLoop { lead_in, size })
    }
  }
}

test "a lead-in takes budget even when it can't be seen" {
  machine = compile(colors([7]).switch_after(1024, colors([7])))
  expect find_repeat(machine, steps_for(machine, 2 * 1024) - 1) is :unknown
  expect find_repeat(machine, steps_for(machine, 2 * 1024)) is :found(_)
}

test "a step is charged for each instruction, and not for each thread" {
  // The first thread of a stripe takes 6 instructions, and the second takes 1. The state loops
  // after 1 thread, and the hare runs 1 and then 2.
  machine = compile(colors([7]).stretch(counts([2])))
  expect find_repeat(machine, 13) is :found(_)
  expect find_repeat(machine, 12) is :unknown
}

test "a border takes a step for each thread, and with several bands, one more to leave each" {
  one = colors([1]).switch_after(3, colors([0]))
  expect steps_for(compile(one), 20) == 2 * 20
  three = colors([2]).switch_after(4, one).switch_after(9, colors([3]))
  expect steps_for(compile(three), 20) == 2 * 20 + 3
}
