// Why a state that comes around means that the threads do too, forever, and how soon it's seen.
part of search

proof fn states_repeat(machine: Machine, states: StateLoop, index: Int) {
  require comes_around(machine, states), index >= states.lead_in
  claim machine.words_after(index) == machine.words_after(index + states.size)
  claim machine.thread(index) == machine.thread(index + states.size)
  decreases index

  if index > states.lead_in {
    states_repeat(machine, states, index - 1)
    same_words_pull_alike(machine, index - 1, index - 1 + states.size)
  }

  same_words_pull_alike(machine, index, index + states.size)
}

// Threads that repeat up to the end of the state's lead-in go on repeating after it.
proof fn threads_repeat(machine: Machine, states: StateLoop, from: Int) {
  require comes_around(machine, states)
  require every at in from..states.lead_in {
    machine.thread(at) == machine.thread(at + states.size)
  }

  claim repeats(:machine(machine), from, states.size)

  prove every at: Position {
    if at.index >= from {
      machine.thread(at.index) == machine.thread(at.index + states.size)
    }
  } by {
    if at.index >= states.lead_in { states_repeat(machine, states, at.index) }
  }
}

spec fn Sighting.states(self) -> StateLoop { StateLoop { lead_in: @start.index, size: @size } }

// The tortoise only jumps while it's in the lead-in or its patience is less than the loop. Once
// it's past the lead-in, the hare is less than a loop ahead of it.
spec fn is_on_schedule(machine: Machine, patience: Int, distance: Int) -> Bool {
  0 <= distance < patience and every states: StateLoop {
    if comes_around(machine, states) {
      patience <= 2 * max(states.lead_in, states.size)
        and (patience <= states.lead_in or distance < states.size)
    }
  }
}

proof fn stays_on_schedule(machine: Machine, patience: Int, distance: Int) {
  require is_on_schedule(machine, patience, distance)
  claim if machine.words_after(patience - 1) != machine.words_after(patience + distance) {
    if distance + 1 == patience {
      is_on_schedule(machine, 2 * patience, 0)
    } else {
      is_on_schedule(machine, patience, distance + 1)
    }
  }

  prove every states: StateLoop {
    if comes_around(machine, states) and patience > states.lead_in {
      machine.words_after(patience - 1) == machine.words_after(patience - 1 + states.size)
    }
  } by {
    states_repeat(machine, states, patience - 1)
  }
}

proof fn next_thread_is_covered(machine: Machine, patience: Int, distance: Int, max_steps: Int) {
  require is_on_schedule(machine, patience, distance)
  claim if budget_is_enough(machine, max_steps) {
    machine.steps_for(patience + distance) <= max_steps
  }
}
