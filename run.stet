// What the instructions do, as values. It's only for claims: the machine is proved to take these
// steps, and the steps to give a compiled plan's threads.
import ./border { Band, bands_of, has_turn, start_of }
import ./layout { Node, is_compiled }
import ./machine { Program }
import ./plan { Plan, remainder, or_ones }
import ./values { largest_u32 }

part proofs/states, proofs/pulls

// A reader between two instructions.
pub spec data Snapshot { at: Int, thread: u32, words: List<u32> }

// One pull, by a reader that has these words when it begins.
pub spec data Run { program: Program, words: List<u32> }

// Where a run is left by an instruction that would panic, or by a step past `done`.
pub const stuck = -1

pub spec fn Run.after(self, steps: Int) -> Snapshot {
  opaque

  decreases max(steps, 0)

  if steps <= 0 {
    return Snapshot { at: machine.entry, thread: 0, words: @words }
  }

  now = @after(steps - 1)
  now.step(@program) else now.go(stuck)
}

// Runs one instruction. It's none if that would panic.
pub spec fn Snapshot.step(self, program: Program) -> Snapshot? {
  match try program.code.get(@at) {
    :cycle(position, start, end, next) => {
      moved = try @rotate(position, start, end)
      moved.load(try program.values.get(moved.words[position])).go(next)
    }
    :store(to, next) => @set(to, @thread)?.go(next)
    :replay(left, held, next, at_zero) => {
      count = try @words.get(left)
      if count == 0 { return @go(at_zero) }
      counted = try @set(left, count - 1)
      counted.load(try counted.words.get(held)).go(next)
    }
    :count_down(left, next, at_zero) => {
      count = try @words.get(left)
      if count == 0 { @go(at_zero) } else { @set(left, count - 1)?.go(next) }
    }
    :follow_bands(turn, start, end, lefts, again) => {
      band = try @words.get(turn)
      if band == end { return @go(end) }
      if band < start { return none }
      left = lefts + band - start
      count = try @words.get(left)
      if count == 0 { @set(turn, band + 1)?.go(again) } else { @set(left, count - 1)?.go(band) }
    }
    :take_turn(turn, start, end) => {
      moved = try @rotate(turn, start, end)
      moved.go(moved.words[turn])
    }
    :begin_turn(turn, start, end, left, next) =>
      (try @rotate(turn, start, end)).set(left, @thread)?.go(next)
    :continue_turn(turn) => @go(try @words.get(turn))
    :sift(turn, next, again) => @go(if (try @words.get(turn)) == 0 { next } else { again })
    :push(stack, next) => {
      depth = (try @words.get(stack)) + 1
      (try @set(stack, depth)).set(stack + depth, @thread)?.go(next)
    }
    :pop(stack, next, when_empty) => {
      depth = try @words.get(stack)
      if depth == 0 { return @go(when_empty) }
      @load(try @words.get(stack + depth)).set(stack, depth - 1)?.go(next)
    }
    :measure(color, width, widest, next, again) => {
      so_far = try @words.get(width)
      is_finished = so_far == widest or (so_far > 0 and @thread != try @words.get(color))
      noted = (try @set(color, @thread)).load(so_far)
      if is_finished {
        noted.set(width, 1)?.go(next)
      } else {
        noted.set(width, so_far + 1)?.go(again)
      }
    }
  }
}

spec fn Snapshot.go(self, at: Int) -> Snapshot { Snapshot { ..self, at } }

spec fn Snapshot.load(self, thread: u32) -> Snapshot { Snapshot { ..self, thread } }

spec fn Snapshot.set(self, register: Int, value: Int) -> Snapshot? {
  if not (0 <= register < @words.size and 0 <= value <= largest_u32) { return none }
  Snapshot { ..self, words: @words.with_item_at(register, u32(value)) }
}

spec fn Snapshot.rotate(self, register: Int, start: Int, end: Int) -> Snapshot? {
  following = (try @words.get(register)) + 1
  @set(register, if following == end { start } else { following })
}
