// Finds where a machine's state comes around, by Brent's method.
import ./machine { Color, Machine }
import ./repeat { Repeat }

// `unknown` means that the budget ran out. Every stream does repeat, so a larger one may find it.
pub type Outcome = found(Repeat) | unknown

pub fn find_repeat(machine: Machine, max_steps: Int) -> Outcome {
  loop_size = find_loop_size(machine, max_steps) else return :unknown
  (threads, loop_start) = read_first_loop(machine, loop_size)
  :found(repeat.shortest(threads, loop_start))
}

// Returns how many threads it takes the state to come around, or none if the steps run out first.
// The tortoise waits for the hare to come back to it, and jumps to the hare after 1, 2, 4, ...
// threads. Only those two states are kept, however long the search takes.
fn find_loop_size(machine: Machine, max_steps: Int) -> Int? {
  var tortoise = machine.reader(), hare = machine.reader()
  var steps_left = max_steps, distance = 0, patience = 1
  while hare.skip_within(edit steps_left) {
    distance += 1
    if hare.has_state_of(tortoise) { return distance }
    if distance == patience {
      tortoise = hare
      distance = 0
      patience *= 2
    }
  }

  none
}

// Returns the threads up to the end of the first loop, and where that loop starts. It's where two
// readers that are one loop apart first have the same state.
fn read_first_loop(machine: Machine, loop_size: Size) -> (List<Color>, Size) {
  var behind = machine.reader(), ahead = machine.reader()
  var threads = ahead.read(loop_size)
  while not ahead.has_state_of(behind) {
    _ = behind.next()
    threads.push(ahead.next())
  }

  loop_start = threads.size - loop_size
  (threads, loop_start)
}
