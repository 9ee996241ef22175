// The instructions, and the readers that run them.
//
// To pull a thread, a reader starts at `entry` and runs until it reaches `done`. One value, the
// thread, is passed from each instruction to the next. Each instruction names its successor, so
// there are no calls or jumps, and all that lasts between pulls is a fixed list of words.
import ./layout
import ./plan { Plan }
import ./position { Position }
import ./run { Run, Snapshot }
import ./values { Color, largest_u32 }

part proofs/machine

pub type Address = u32   // A position in the code.
pub type Register = u32  // A position in a reader's words.

pub const entry: Address = 0
pub const done: Address = largest_u32

pub type Instruction =
  // Loads the next of `values[start..end]`, going around.
  | cycle(position: Register, start: u32, end: u32, next: Address)
  // Stores the thread.
  | store(to: Register, next: Address)
  // Loads the held thread and counts down, unless the count is already zero.
  | replay(left: Register, held: Register, next: Address, at_zero: Address)
  // Counts down, unless the count is already zero.
  | count_down(left: Register, next: Address, at_zero: Address)
  // Goes to the address that's in `turn`. Those in `start..end` are bands, which each count down a
  // register from `lefts` on, and `end` is the ground. If the band is used up, `turn` moves on.
  | follow_bands(turn: Register, start: Address, end: Address, lefts: Register, again: Address)
  // Goes to the next of the addresses in `start..end`, going around.
  | take_turn(turn: Register, start: Address, end: Address)
  // Moves `turn` on in the same way, and stores the thread as the length of that turn.
  | begin_turn(turn: Register, start: u32, end: u32, left: Register, next: Address)
  // Goes to the address that's in `turn`.
  | continue_turn(turn: Register)
  // Passes the thread on if `turn` is 0, and otherwise goes back for another.
  | sift(turn: Register, next: Address, again: Address)
  // A stack is a register that holds its depth, and then a register for each thread.
  | push(stack: Register, next: Address)
  | pop(stack: Register, next: Address, when_empty: Address)
  // Adds the thread to the stripe that's being measured, and goes back for another. A thread that
  // doesn't belong starts the next stripe, and the finished stripe's width is loaded.
  | measure(color: Register, width: Register, widest: u32, next: Address, again: Address)

pub data Program { code: List<Instruction>, values: List<u32>, first_words: List<u32> }

// A compiled stream. It never changes, and all of its readers share it.
pub type Machine { program: Frozen<Program>, plan: ProofOnly<Plan> }
  claim run.is_runnable(@program, layout.root(@plan))

// A position in a stream. A copy of a reader goes on from the same place by itself.
pub type Reader {
  machine: Machine,
  state: State,
  position: ProofOnly<Position>,  // How many threads it has pulled.
}
  claim @position.index >= 0 and @state.words == @machine.words_after(@position.index)
  claim @state.origin() == wrapped(weighted_sum(@machine.program.first_words))

// The fingerprint is a weighted sum of how far each word is from its first value. Nearly all states
// that differ have different ones, so comparing them seldom has to read the words.
type State { fingerprint: u64 = 0, words: List<u32> }

pub fn load(take program: Program, take plan: ProofOnly<Plan>) -> Machine {
  proved require run.is_runnable(program, layout.root(plan))

  Machine { program: Frozen.of(program), plan }
}

// Returns a reader at the stream's first thread.
pub fn Machine.reader(self) -> Reader {
  claim result.is_at(self, 0)

  Reader {
    machine: self,
    state: State { words: @program.first_words },
    position: proof_only(Position { index: 0 }),
  }
}

// Pulls one thread.
pub inline fn Reader.next(edit self) -> Color {
  claim result == (old self).upcoming(0) and @is_ahead_of(old self, 1)
  claim terminates
  claim never panics
  claim never allocates

  spec pull = @machine.pull(@position.index)
  spec steps = @machine.steps_in(@position.index)
  spec var time = 0
  var at = entry, thread: u32 = 0
  while at != done {
    invariant 0 <= time <= steps and @state.is_snapshot(pull.after(time), at, thread)
    invariant @state.origin() == (old @state).origin()
    decreases steps - time

    proof run.is_underway(pull, time, steps)
    at = @state.execute(@machine.program, at, edit thread)
    spec time += 1
  }

  proof run.is_underway(pull, time, steps)
  @position = proof_only(Position { index: @position.index + 1 })
  thread
}

// Pulls the next `count` threads.
pub fn Reader.read(edit self, count: Size) -> List<Color> {
  claim result.size == count and @is_ahead_of(old self, count)
  claim every offset, thread in result { thread == (old self).upcoming(offset) }

  var threads = List<Color>()
  for _ in 0..count { threads.push(@next()) }
  threads
}

// Passes over one thread, and pays a step for each instruction. If the steps run out partway
// through the pull, the reader is lost.
internal fn Reader.skip_within(take self, edit steps_left: Int) -> Reader? {
  spec steps = (old @machine).steps_in(old @position.index)
  claim (result is none) == (old steps_left < steps)
  claim if result is some(reader) {
    reader.is_ahead_of(self, 1) and steps_left == old steps_left - steps
  }

  claim if result is not none { 0 <= steps_left < old steps_left }
  claim terminates

  spec pull = @machine.pull(@position.index)
  var at = entry, thread: u32 = 0
  while at != done {
    spec time = old steps_left - steps_left

    invariant 0 <= time <= steps and @state.is_snapshot(pull.after(time), at, thread)
    invariant time == 0 or steps_left >= 0
    decreases max(steps_left, 0)

    proof run.is_underway(pull, old steps_left - steps_left, steps)
    if steps_left <= 0 { return none }
    steps_left -= 1
    at = @state.execute(@machine.program, at, edit thread)
  }

  proof run.is_underway(pull, old steps_left - steps_left, steps)
  @position = proof_only(Position { index: @position.index + 1 })
  self
}

// If two readers of one machine have the same state, they'll give the same threads from now on.
internal fn Reader.has_state_of(self, other: Reader) -> Bool {
  claim if identical(@machine, other.machine) { result == (@state.words == other.state.words) }

  @state.fingerprint == other.state.fingerprint and @state.words == other.state.words
}

// Runs one instruction, and returns the address of the next.
inline fn State.execute(edit self, program: Program, at: Address, edit thread: u32) -> Address {
  spec stepped = Snapshot { at, thread: old thread, words: old @words }.step(program)
  proved require stepped is not none and @words.size <= largest_u32
  claim stepped is some(after) and @is_snapshot(after, result, thread)
  claim @origin() == (old self).origin()
  claim never panics

  match program.code[at] {
    :cycle(position, start, end, next) => {
      thread = program.values[@rotate(position, start, end)]
      next
    }
    :store(to, next) => {
      @write(to, thread)
      next
    }
    :replay(left, held, next, at_zero) => {
      if @words[left] == 0 { return at_zero }
      @write(left, @words[left] - 1)
      thread = @words[held]
      next
    }
    :count_down(left, next, at_zero) => {
      if @words[left] == 0 { return at_zero }
      @write(left, @words[left] - 1)
      next
    }
    :follow_bands(turn, start, end, lefts, again) => {
      band = @words[turn]
      if band == end { return end }
      left = lefts + (band - start)
      if @words[left] == 0 {
        @write(turn, band + 1)
        return again
      }

      @write(left, @words[left] - 1)
      band
    }
    :take_turn(turn, start, end) => @rotate(turn, start, end)
    :begin_turn(turn, start, end, left, next) => {
      _ = @rotate(turn, start, end)
      @write(left, thread)
      next
    }
    :continue_turn(turn) => @words[turn]
    :sift(turn, next, again) => if @words[turn] == 0 { next } else { again }
    :push(stack, next) => {
      depth = @words[stack] + 1
      @write(stack, depth)
      @write(stack + depth, thread)
      next
    }
    :pop(stack, next, when_empty) => {
      depth = @words[stack]
      if depth == 0 { return when_empty }
      thread = @words[stack + depth]
      @write(stack, depth - 1)
      next
    }
    :measure(color, width, widest, next, again) => {
      so_far = @words[width]
      is_finished = so_far == widest or (so_far > 0 and thread != @words[color])
      @write(color, thread)
      @write(width, if is_finished { 1 } else { so_far + 1 })
      thread = so_far
      if is_finished { next } else { again }
    }
  }
}

// Moves a register to the next number in `start..end`, going around, and returns that number.
inline fn State.rotate(edit self, register: Register, start: u32, end: u32) -> u32 {
  following = @words[register] + 1
  value = if following == end { start } else { following }
  @write(register, value)
  value
}

// Every change goes through here. If one missed the fingerprint, equal states could seem to differ.
inline fn State.write(edit self, register: Register, value: u32) {
  proved require register < @words.size <= largest_u32
  claim @words == (old @words).with_item_at(register, value)
  claim @origin() == (old self).origin() by { origin_is_kept(old self, self, register, value) }
  claim never panics

  @fingerprint = @fingerprint +% (u64(value) -% u64(@words[register])) *% weight(register)
  @words[register] = value
}

// The shift keeps the weights from rising evenly, which would let small changes cancel out.
inline fn weight(register: Register) -> u64 {
  spread = (u64(register) + 1) *% 0x9e37_79b9_7f4a_7c15
  spread ^ (spread >> 29)
}

// The rest is only for claims.

// The size of the code, the cycles and one reader's words.
pub spec fn Machine.bytes(self) -> Int { layout.extent_of(@program).bytes() }

// The machine's stream, which is what its plan means.
pub spec fn Machine.thread(self, index: Int) -> Color { @plan.at(index) }

// Whether this reads that machine, and has pulled `count` threads.
pub spec fn Reader.is_at(self, machine: Machine, count: Int) -> Bool {
  identical(@machine, machine) and @position.index == count
}

pub spec fn Reader.is_ahead_of(self, other: Reader, count: Int) -> Bool {
  @is_at(other.machine, other.position.index + count)
}

// The thread that's `offset` places after the reader's own position.
pub spec fn Reader.upcoming(self, offset: Int) -> Color {
  @machine.thread(@position.index + offset)
}

// How many instructions it takes to pull the first `count` threads.
pub spec fn Machine.steps_for(self, count: Int) -> Int {
  if count <= 0 { 0 } else { @steps_for(count - 1) + @steps_in(count - 1) }
}

// A reader's words, once it has pulled `count` threads.
pub spec fn Machine.words_after(self, count: Int) -> List<u32> {
  opaque

  claim result.size == @program.first_words.size
  claim run.is_at(layout.root(@plan), result, max(count, 0))
  decreases (max(count, 0), 0)

  run.starts_at_zero(@program, layout.root(@plan))
  if count <= 0 { @program.first_words } else { @pull(count - 1).after(@steps_in(count - 1)).words }
}

// The pull that gives the thread at `index`.
spec fn Machine.pull(self, index: Int) -> Run {
  decreases (max(index, 0), 1)

  Run { program: @program, words: @words_after(index) }
}

// How many instructions that pull runs before it's done.
pub spec fn Machine.steps_in(self, index: Int) -> Int {
  opaque

  require index >= 0
  claim result > 0 and @pull(index).after(result).at == done
  claim @pull(index).after(result).thread == @thread(index)
  claim @pull(index).after(result).words.size == @program.first_words.size
  claim run.is_at(layout.root(@plan), @pull(index).after(result).words, index + 1)
  decreases (index, 2)

  run.pull(@pull(index), layout.root(@plan), 0, index)
}
