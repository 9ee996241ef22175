// Why a state that comes around means that the threads do too, forever.
part of search

// The loop holds the machine's first threads, and the state at its end is the one at its start.
spec fn is_recorded(machine: Machine, stream: Loop) -> Bool {
  stream.is_valid()
    and machine.words_after(stream.start) == machine.words_after(stream.threads.size)
    and every at, thread in stream.threads { machine.thread(at) == thread }
}

// The state after `start` threads is the one that comes `size` threads later.
spec fn comes_around(machine: Machine, start: Int, size: Int) -> Bool {
  start >= 0 and size > 0 and machine.words_after(start) == machine.words_after(start + size)
}

proof fn states_repeat(machine: Machine, start: Int, size: Int, index: Int) {
  require comes_around(machine, start, size), index >= start
  claim comes_around(machine, index, size) and machine.thread(index) == machine.thread(index + size)
  decreases index

  if index > start {
    states_repeat(machine, start, size, index - 1)
    same_words_pull_alike(machine, index - 1, index - 1 + size)
  }

  same_words_pull_alike(machine, index, index + size)
}

proof fn threads_agree(machine: Machine, stream: Loop, index: Int) {
  require is_recorded(machine, stream), index >= 0
  claim machine.thread(index) == stream.thread(index)
  decreases index

  if index >= stream.threads.size {
    threads_agree(machine, stream, index - stream.size())
    states_repeat(machine, stream.start, stream.size(), index - stream.size())
  }
}

proof fn loop_is_the_stream(machine: Machine, stream: Loop) {
  require is_recorded(machine, stream)
  claim every at: Position {
    if at.index >= 0 { machine.thread(at.index) == stream.thread(at.index) }
  } by {
    threads_agree(machine, stream, at.index)
  }

  claim every from: Size {
    every period: Size {
      if period > 0 and repeats(machine, from, period) { stream.repeats(from, period) }
    }
  }
}
