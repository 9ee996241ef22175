// Why a state that comes around means that the threads do too, forever.
part of search

// The loop holds the machine's first threads, and the state at its end is the one at its start.
spec fn is_recorded(machine: Machine, stream: Loop) -> Bool {
  stream.is_valid()
    and identical(machine.reader_after(stream.start), machine.reader_after(stream.threads.size))
    and every at, thread in stream.threads { machine.thread(at) == thread }
}

proof fn states_repeat(machine: Machine, stream: Loop, index: Int) {
  require is_recorded(machine, stream), index >= stream.start
  claim identical(machine.reader_after(index), machine.reader_after(index + stream.size()))
  decreases index

  if index > stream.start { states_repeat(machine, stream, index - 1) }
}

proof fn threads_agree(machine: Machine, stream: Loop, index: Int) {
  require is_recorded(machine, stream), index >= 0
  claim machine.thread(index) == stream.thread(index)
  decreases index

  if index >= stream.threads.size {
    threads_agree(machine, stream, index - stream.size())
    states_repeat(machine, stream, index - stream.size())
  }
}

proof fn loop_is_the_stream(machine: Machine, stream: Loop) {
  require is_recorded(machine, stream)
  claim every at: Position {
    if at.index >= 0 { machine.thread(at.index) == stream.thread(at.index) }
  } by {
    threads_agree(machine, stream, at.index)
  }

  claim every from: Size {
    every period: Size {
      if period > 0 and repeats(machine, from, period) { stream.repeats(from, period) }
    }
  }
}
