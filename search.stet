// Finds where a machine's state comes around, by Brent's method.
import ./machine { Color, Machine, same_words_pull_alike }
import ./plan { Position }
import ./repeat { Loop, Repeat }

part proofs/search

// `unknown` means that the budget ran out. Every stream does repeat, so a larger one may find it.
pub type Outcome = found(Repeat) | unknown

// The state at `start` came again `size` threads later. The loop may have begun before `start`.
data Sighting { start: ProofOnly<Position>, size: Int }

pub fn find_repeat(machine: Machine, max_steps: Int) -> Outcome {
  claim if result is :found(found) { reproduces(found, machine) }
  claim if result is :found(found) { is_shortest(found, machine) }
  claim if result is :found(found) { found.is_counted() }
  claim if budget_is_enough(machine, max_steps) { result is :found(_) }
  claim if result is :found(found) { is_within_budget(found, machine, max_steps) }
  claim terminates

  sighting = find_loop(machine, max_steps) else return :unknown
  (threads, loop_start) = read_first_loop(machine, sighting)
  proof loop_is_the_stream(machine, Loop { threads, start: loop_start })
  :found(repeat.shortest(threads, loop_start))
}

// Returns a state that comes around and how long it takes, or none if the steps run out first.
// The tortoise waits for the hare to come back to it, and jumps to the hare after 1, 2, 4, ...
// threads. Only those two states are kept, however long the search takes.
fn find_loop(machine: Machine, max_steps: Int) -> Sighting? {
  claim if budget_is_enough(machine, max_steps) { result is not none }
  claim if result is some(sighting) {
    comes_around(machine, sighting.states())
      and machine.steps_for(sighting.states().end()) <= max_steps
  }

  claim terminates

  var tortoise = machine.reader(), hare = machine.reader()
  var steps_left = max_steps, distance = 0, patience = 1
  loop {
    invariant tortoise.is_at(machine, patience - 1) and hare.is_at(machine, patience - 1 + distance)
    invariant steps_left == max_steps - machine.steps_for(patience - 1 + distance)

    // This is why Brent's method needs no more than the advised budget.
    invariant is_on_schedule(machine, patience, distance)
    decreases max(steps_left, 0)

    // So a budget that's enough can't run out here.
    proof next_thread_is_covered(machine, patience, distance, max_steps)
    proof stays_on_schedule(machine, patience, distance)
    hare = hare.skip_within(edit steps_left) else return none
    distance += 1
    if hare.has_state_of(tortoise) {
      return Sighting { start: proof_only(Position { index: patience - 1 }), size: distance }
    }

    if distance == patience {
      tortoise = hare
      distance = 0
      patience *= 2
    }
  }
}

// Returns the threads up to the end of the first loop, and where that loop starts. It's where two
// readers that are one loop apart first have the same state.
fn read_first_loop(machine: Machine, sighting: Sighting) -> (List<Color>, Size) {
  proved require comes_around(machine, sighting.states())
  claim result.0.size == result.1 + sighting.size and result.1 <= sighting.start.index
  claim every at, thread in result.0 { machine.thread(at) == thread }
  claim machine.words_after(result.1) == machine.words_after(result.0.size)
  claim terminates

  loop_size = sighting.size
  var behind = machine.reader(), ahead = machine.reader(), threads = List<Color>()
  for _ in 0..loop_size { threads.push(ahead.next()) }

  while not ahead.has_state_of(behind) {
    invariant ahead.is_at(machine, threads.size) and behind.is_at(machine, threads.size - loop_size)
    invariant threads.size <= sighting.states().end()
    decreases sighting.states().end() - threads.size

    _ = behind.next()
    threads.push(ahead.next())
  }

  loop_start = threads.size - loop_size
  (threads, loop_start)
}

// The claims above are written in terms of these definitions, which are never compiled.

// The lead-in, and then the repeat laid end to end, is the machine's stream at every position.
pub spec fn reproduces(found: Repeat, machine: Machine) -> Bool {
  every at: Position {
    if at.index >= 0 { machine.thread(at.index) == found.unrolled(at.index) }
  }
}

// However else the stream repeats, neither that repeat nor its lead-in is shorter.
pub spec fn is_shortest(found: Repeat, machine: Machine) -> Bool {
  every from: Position {
    every period: Position {
      if from.index >= 0 and period.index > 0 and repeats(machine, from.index, period.index) {
        period.index >= found.threads.size and from.index >= found.lead_in.size
      }
    }
  }
}

pub spec fn repeats(machine: Machine, from: Int, period: Int) -> Bool {
  opaque
  every at: Position {
    if at.index >= from {
      machine.thread(at.index) == machine.thread(at.index + period)
    }
  }
}

// After `lead_in` threads, a reader's state comes again every `size` threads.
pub spec data StateLoop { lead_in: Int, size: Int }

pub spec fn StateLoop.end(self) -> Int { @lead_in + @size }

pub spec fn comes_around(machine: Machine, states: StateLoop) -> Bool {
  states.lead_in >= 0
    and states.size > 0
    and machine.words_after(states.lead_in) == machine.words_after(states.end())
}

// The budget pays for twice the state's lead-in, and three times its loop.
pub spec fn budget_is_enough(machine: Machine, max_steps: Int) -> Bool {
  any states: StateLoop {
    comes_around(machine, states)
      and machine.steps_for(2 * states.lead_in + 3 * states.size) <= max_steps
  }
}

// The state came around before the budget ran out, and what's reported is no longer than that.
pub spec fn is_within_budget(found: Repeat, machine: Machine, max_steps: Int) -> Bool {
  any states: StateLoop {
    comes_around(machine, states)
      and machine.steps_for(states.end()) <= max_steps
      and found.lead_in.size <= states.lead_in
      and found.threads.size <= states.size
  }
}
