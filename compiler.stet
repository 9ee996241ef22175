// Turns a plan into instructions.
//
// Each use of a stream gets its own code and registers. That's what keeps two uses in one design
// from disturbing each other, and it lets each instruction know its successor in advance.
import ./border { Band, Border, border_of }
import ./layout { Extent, Node }
import ./machine { Address, Instruction, Program, Register }
import ./plan { Plan }
import ./values { TooLarge, largest_u32 }

part proofs/compiler

const word_bytes = 4
const instruction_bytes = 24

// A stream whose code is still to be written. It starts at `entry`, and hands its thread to `next`.
data Job { plan: Frozen<Plan>, entry: Address, next: Address }

// Jobs wait in a list, since recursion would limit how deeply streams can be nested.
type Compiler {
  max_bytes: u32,
  used_bytes: Int = 0,
  jobs: List<Job> = [],
  code: List<Instruction?> = [],
  values: List<u32> = [],
  words: List<u32> = [],
}

pub fn compile(plan: Frozen<Plan>, max_bytes: u32) -> Program {
  spec root = layout.root(plan)
  claim fails == (root.end().bytes() > max_bytes)
  claim if succeeds {
    layout.is_compiled(result, root) and layout.extent_of(result) == root.end()
  }

  claim terminates

  var compiler = Compiler { max_bytes }
  _ = compiler.add_stream(plan, machine.done)  // The first address is `machine.entry`.
  spec var waiting: List<Node> = [root]
  spec var before = compiler
  while compiler.jobs.pop() is some(job) {
    invariant identical(before, compiler) and compiler.max_bytes == max_bytes
    invariant compiler.is_waiting_for(waiting, root) and compiler.would_finish(waiting, root)
    decreases max_bytes - compiler.used_bytes

    spec popped = compiler
    compiler.write(job)
    proof job_is_done(before, popped, compiler, waiting, root)
    spec waiting = after_job(waiting)
    spec before = compiler
  }

  Program {
    code: compiler.code.map(slot => slot else panic("each job fills the addresses that it holds")),
    values: take compiler.values,
    first_words: take compiler.words,
  }
}

fn Compiler.write(edit self, job: Job) {
  spec node = job.node((old self).extent())
  proved require @is_charged(), @is_free(job.entry)
  claim fails == (node.own_end().bytes() > @max_bytes)
  claim if succeeds {
    @has_added(node, old self) and @has_queued_parts(node, old self)
  }

  claim every program: Program {
    if succeeds and @leads_to(program) { layout.is_written(program, node) }
  }

  Job { plan, entry, next } = job
  match plan {
    :cycle(values) => {
      @charge(values.size * word_bytes)
      start = u32(@values.size)
      @values.extend(values)
      end = u32(@values.size)
      @code[entry] = :cycle(@add_rotor(end), start, end, next)
    }
    :stretch(source, widths) => {
      left = @add_register(0)
      held = @add_register(0)
      hold_thread = @add_stream(source, @add(:store(held, entry)))
      begin_stripe = @add_stream(widths, @add(:store(left, hold_thread)))
      @code[entry] = :replay(left, held, next, begin_stripe)
    }
    :interleave(sources, piece_lengths) => {
      start = u32(@code.size)
      for count, source in sources {
        invariant @has_added_sources(old self, sources[..count], next)

        _ = @add_stream(source, next)
      }

      end = u32(@code.size)
      turn = @add_rotor(end)
      if piece_lengths is some(lengths) {
        left = @add_register(0)
        begin_piece = @add_stream(lengths, @add(:begin_turn(turn, start, end, left, entry)))
        @code[entry] = :count_down(left, @add(:continue_turn(turn)), begin_piece)
      } else {
        @code[entry] = :take_turn(turn, start, end)
      }
    }
    :select(source, lengths) => {
      left = @add_register(0)
      turn = @add_rotor(2)
      pull = @add_stream(source, @add(:sift(turn, next, entry)))
      begin_piece = @add_stream(lengths, @add(:begin_turn(turn, 0, 2, left, entry)))
      @code[entry] = :count_down(left, pull, begin_piece)
    }
    :switch(_, _, _) => @write_border(job)
    // The whole piece is pushed before any of it is given out.
    :reverse(source, lengths, longest) => {
      left = @add_register(0)
      stack = @add_stack(longest)
      fill = @add(none)
      @code[fill] = :count_down(left, @add_stream(source, @add(:push(stack, fill))), entry)
      @code[entry] = :pop(stack, next, @add_stream(lengths, @add(:store(left, fill))))
    }
    // Each thread is given out as it's pushed, and again as it's popped.
    :mirror(source, lengths, longest) => {
      left = @add_register(0)
      stack = @add_stack(longest)
      forward = @add_stream(source, @add(:push(stack, next)))
      begin_piece = @add_stream(lengths, @add(:store(left, entry)))
      @code[entry] = :count_down(left, forward, @add(:pop(stack, next, begin_piece)))
    }
    // This has nothing to do before a thread is pulled, so the source's code starts at `entry`.
    :stripe_widths(source, widest) => {
      measure = @add(:measure(@add_register(0), @add_register(0), widest, next, entry))
      @jobs.push(Job { plan: source, entry, next: measure })
    }
  }
}

// Writes a switch, and all that are directly inside it. Each band has a register that counts down
// its threads.
fn Compiler.write_border(edit self, job: Job) {
  proved require @is_charged()

  Job { plan, entry, next } = job
  Border { bands, ground } = border_within(plan, @max_bytes)
  lefts = u32(@words.size)
  start = u32(@code.size)
  for count, band in bands {
    invariant @has_added_sources(old self, border.streams_of(plan)[..count], next)
    invariant @has_added_widths(old self, bands[..count])

    _ = @add_register(band.width)
    _ = @add_stream(band.plan, next)
  }

  end = @add_stream(ground, next)

  // A lone band's count already says whether it or the ground is current. So it does without a
  // `turn`, which would cost a register and a step, and take a lone switch past its 28 bytes.
  @code[entry] = if bands.size == 1 {
    :count_down(lefts, start, end)
  } else {
    turn = @add_register(start)
    :follow_bands(turn, start, end, lefts, entry)
  }
}

// Bands are listed before they're charged for, so the list needs a limit of its own. Each band
// takes at least one instruction, so this refuses no border that would have fit.
fn border_within(plan: Frozen<Plan>, max_bytes: u32) -> Border {
  max_bands = max_bytes / instruction_bytes
  border_of(plan, max_bands) else fail TooLarge { max_bytes }
}

// Returns the address that pulls a thread from a new reader of `plan`, and then goes to `next`.
fn Compiler.add_stream(edit self, plan: Frozen<Plan>, next: Address) -> Address {
  entry = @add(none)
  @jobs.push(Job { plan, entry, next })
  entry
}

// Adds an instruction, or with none, holds an address for one that's written later.
fn Compiler.add(edit self, instruction: Instruction?) -> Address {
  @charge(instruction_bytes)
  @code.push(instruction)
  u32(@code.size - 1)
}

fn Compiler.add_register(edit self, first_value: u32) -> Register {
  @charge(word_bytes)
  @words.push(first_value)
  u32(@words.size - 1)
}

// Adds a register that goes around the numbers before `end`. It starts on the last of them, so that
// its first move is to the first.
fn Compiler.add_rotor(edit self, end: u32) -> Register { @add_register(end - 1) }

fn Compiler.add_stack(edit self, capacity: u32) -> Register {
  stack = @add_register(0)
  @charge(Int(capacity) * word_bytes)
  @words.grow_by(capacity, 0)
  stack
}

// Everything is charged before it's allocated. Since the limit is a u32, every position fits one.
fn Compiler.charge(edit self, bytes: Int) {
  @used_bytes += bytes
  if @used_bytes > @max_bytes { fail TooLarge { max_bytes: @max_bytes } }
}
