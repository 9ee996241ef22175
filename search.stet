// Finds where a machine's state comes around, by Brent's method.
import ./machine { Machine, same_words_pull_alike }
import ./position { Position }
import ./reduction { Loop, shortest_from_machine }
import ./repeat { Repeat, repeats }

part proofs/search

// `unknown` means that the budget ran out. Every stream does repeat, so a larger one may find it.
pub type Outcome = found(Repeat) | unknown

// The state at `start` came again `size` threads later. The loop may have begun before `start`.
data Sighting { start: ProofOnly<Position>, size: Int }

// Its claims are on the public `find_repeat` in stripes.stet, whose proof reads this body.
pub fn find_repeat(machine: Machine, max_steps: Int) -> Outcome {
  sighting = find_loop(machine, max_steps) else return :unknown
  start = find_lead_in(machine, sighting)
  known_loop = Loop { source: proof_only(:machine(machine)), start, size: sighting.size }
  :found(shortest_from_machine(machine, known_loop))
}

// Returns a state that comes around and how long it takes, or none if the steps run out first.
// The tortoise waits for the hare to come back to it, and jumps to the hare after 1, 2, 4, ...
// threads. Only those two states are kept, however long the search takes.
fn find_loop(machine: Machine, max_steps: Int) -> Sighting? {
  claim if budget_is_enough(machine, max_steps) { result is not none }
  claim if result is some(sighting) {
    comes_around(machine, sighting.states())
      and machine.steps_for(sighting.states().end()) <= max_steps
  }

  claim terminates

  var tortoise = machine.reader(), hare = machine.reader()
  var steps_left = max_steps, distance = 0, patience = 1
  loop {
    invariant tortoise.is_at(machine, patience - 1) and hare.is_at(machine, patience - 1 + distance)
    invariant steps_left == max_steps - machine.steps_for(patience - 1 + distance)

    // This is why Brent's method needs no more than the advised budget.
    invariant is_on_schedule(machine, patience, distance)
    decreases max(steps_left, 0)

    // So a budget that's enough can't run out here.
    proof next_thread_is_covered(machine, patience, distance, max_steps)
    proof stays_on_schedule(machine, patience, distance)
    hare = hare.skip_within(edit steps_left) else return none
    distance += 1
    if hare.has_state_of(tortoise) {
      return Sighting { start: proof_only(Position { index: patience - 1 }), size: distance }
    }

    if distance == patience {
      tortoise = hare
      distance = 0
      patience *= 2
    }
  }
}

// Returns the size of the lead-in that can be seen. It ends at the last thread that differs for two
// readers that are one loop apart, and none can differ once they have the same state.
fn find_lead_in(machine: Machine, sighting: Sighting) -> Int {
  proved require comes_around(machine, sighting.states())
  claim 0 <= result <= sighting.start.index and repeats(:machine(machine), result, sighting.size)
  claim result == 0 or machine.thread(result - 1) != machine.thread(result - 1 + sighting.size)
  claim terminates

  var behind = machine.reader(), ahead = machine.reader()
  for _ in 0..sighting.size { _ = ahead.next() }

  var position = 0, lead_in = 0
  while not ahead.has_state_of(behind) {
    invariant behind.is_at(machine, position) and ahead.is_at(machine, position + sighting.size)
    invariant 0 <= lead_in <= position <= sighting.start.index

    // The two readers have agreed on every thread since the lead-in.
    invariant every at in lead_in..position {
      machine.thread(at) == machine.thread(at + sighting.size)
    }

    decreases sighting.states().lead_in - position

    position += 1
    if behind.next() != ahead.next() { lead_in = position }
  }

  proof threads_repeat(machine, StateLoop { lead_in: position, size: sighting.size }, lead_in)
  lead_in
}

// The claims above and in stripes.stet use these definitions, which are never compiled.

// After `lead_in` threads, a reader's state comes again every `size` threads.
pub spec data StateLoop { lead_in: Int, size: Int }

pub spec fn StateLoop.end(self) -> Int { @lead_in + @size }

pub spec fn comes_around(machine: Machine, states: StateLoop) -> Bool {
  states.lead_in >= 0
    and states.size > 0
    and machine.words_after(states.lead_in) == machine.words_after(states.end())
}

// The budget pays for twice the state's lead-in, and three times its loop.
pub spec fn budget_is_enough(machine: Machine, max_steps: Int) -> Bool {
  any states: StateLoop {
    comes_around(machine, states)
      and machine.steps_for(2 * states.lead_in + 3 * states.size) <= max_steps
  }
}

// The state came around before the budget ran out, and what's reported is no longer than that.
pub spec fn is_within_budget(found: Repeat, machine: Machine, max_steps: Int) -> Bool {
  any states: StateLoop {
    comes_around(machine, states)
      and machine.steps_for(states.end()) <= max_steps
      and found.lead_in.size <= states.lead_in
      and found.threads.size <= states.size
  }
}
