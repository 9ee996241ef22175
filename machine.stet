// The instructions, and the readers that run them.
//
// To pull a thread, a reader starts at `entry` and runs until it reaches `done`. One value, the
// thread, is passed from each instruction to the next. Each instruction names its successor, so
// there are no calls or jumps, and all that lasts between pulls is a fixed list of words.
import ./layout

pub type Color = u32
pub type Address = u32   // A position in the code.
pub type Register = u32  // A position in a reader's words.

pub const entry: Address = 0
pub const done: Address = 0xffff_ffff

pub type Instruction =
  // Loads the next of `values[start..end]`, going around.
  | cycle(position: Register, start: u32, end: u32, next: Address)
  // Stores the thread.
  | store(to: Register, next: Address)
  // Loads the held thread and counts down, unless the count is already zero.
  | replay(left: Register, held: Register, next: Address, at_zero: Address)
  // Counts down, unless the count is already zero.
  | count_down(left: Register, next: Address, at_zero: Address)
  // Goes to the next of the addresses in `start..end`, going around.
  | take_turn(turn: Register, start: Address, end: Address)
  // Moves `turn` on in the same way, and stores the thread as the length of that turn.
  | begin_turn(turn: Register, start: u32, end: u32, left: Register, next: Address)
  // Goes to the address that's in `turn`.
  | continue_turn(turn: Register)
  // Passes the thread on if `turn` is 0, and otherwise goes back for another.
  | sift(turn: Register, next: Address, again: Address)
  // A stack is a register that holds its depth, and then a register for each thread.
  | push(stack: Register, next: Address)
  | pop(stack: Register, next: Address, when_empty: Address)
  // Adds the thread to the stripe that's being measured, and goes back for another. A thread that
  // doesn't belong starts the next stripe, and the finished stripe's width is loaded.
  | measure(color: Register, width: Register, widest: u32, next: Address, again: Address)

pub data Program { code: List<Instruction>, values: List<u32>, first_words: List<u32> }

// A compiled stream. It never changes, and all of its readers share it.
pub type Machine { program: Frozen<Program> }

// A position in a stream. A copy of a reader goes on from the same place by itself.
pub type Reader { program: Frozen<Program>, state: State }

// The fingerprint is a weighted sum of how far each word is from its first value. Nearly all states
// that differ have different ones, so comparing them seldom has to read the words.
type State { fingerprint: u64 = 0, words: List<u32> }

pub fn load(take program: Program) -> Machine { Machine { program: Frozen.of(program) } }

// Returns a reader at the stream's first thread.
pub fn Machine.reader(self) -> Reader {
  Reader { program: @program, state: State { words: @program.first_words } }
}

// Pulls one thread.
pub inline fn Reader.next(edit self) -> Color {
  claim never allocates

  var at = entry, thread: u32 = 0
  while at != done { at = @state.execute(@program, at, edit thread) }
  thread
}

// Pulls the next `count` threads.
pub fn Reader.read(edit self, count: Size) -> List<Color> {
  var threads = List<Color>()
  for _ in 0..count { threads.push(@next()) }
  threads
}

// Passes over one thread, and pays a step for each instruction. If the steps run out, it returns
// false partway through a pull, and the reader mustn't be used again.
internal fn Reader.skip_within(edit self, edit steps_left: Int) -> Bool {
  claim if result { 0 <= steps_left < old steps_left }
  claim terminates

  var at = entry, thread: u32 = 0
  while at != done {
    decreases max(steps_left, 0)

    if steps_left <= 0 { return false }
    steps_left -= 1
    at = @state.execute(@program, at, edit thread)
  }

  true
}

// If two readers of one machine have the same state, they'll give the same threads from now on.
internal fn Reader.has_state_of(self, other: Reader) -> Bool {
  @state.fingerprint == other.state.fingerprint and @state.words == other.state.words
}

// Runs one instruction, and returns the address of the next.
inline fn State.execute(edit self, program: Program, at: Address, edit thread: u32) -> Address {
  match program.code[at] {
    :cycle(position, start, end, next) => {
      thread = program.values[@rotate(position, start, end)]
      next
    }
    :store(to, next) => {
      @write(to, thread)
      next
    }
    :replay(left, held, next, at_zero) => {
      if @words[left] == 0 { return at_zero }
      @write(left, @words[left] - 1)
      thread = @words[held]
      next
    }
    :count_down(left, next, at_zero) => {
      if @words[left] == 0 { return at_zero }
      @write(left, @words[left] - 1)
      next
    }
    :take_turn(turn, start, end) => @rotate(turn, start, end)
    :begin_turn(turn, start, end, left, next) => {
      _ = @rotate(turn, start, end)
      @write(left, thread)
      next
    }
    :continue_turn(turn) => @words[turn]
    :sift(turn, next, again) => if @words[turn] == 0 { next } else { again }
    :push(stack, next) => {
      depth = @words[stack] + 1
      @write(stack, depth)
      @write(stack + depth, thread)
      next
    }
    :pop(stack, next, when_empty) => {
      depth = @words[stack]
      if depth == 0 { return when_empty }
      thread = @words[stack + depth]
      @write(stack, depth - 1)
      next
    }
    :measure(color, width, widest, next, again) => {
      so_far = @words[width]
      is_finished = so_far == widest or (so_far > 0 and thread != @words[color])
      @write(color, thread)
      @write(width, if is_finished { 1 } else { so_far + 1 })
      thread = so_far
      if is_finished { next } else { again }
    }
  }
}

// Moves a register to the next number in `start..end`, going around, and returns that number.
inline fn State.rotate(edit self, register: Register, start: u32, end: u32) -> u32 {
  following = @words[register] + 1
  value = if following == end { start } else { following }
  @write(register, value)
  value
}

// Every change goes through here. If one missed the fingerprint, equal states could seem to differ.
inline fn State.write(edit self, register: Register, value: u32) {
  @fingerprint = @fingerprint +% (u64(value) -% u64(@words[register])) *% weight(register)
  @words[register] = value
}

// The shift keeps the weights from rising evenly, which would let small changes cancel out.
inline fn weight(register: Register) -> u64 {
  spread = (u64(register) + 1) *% 0x9e37_79b9_7f4a_7c15
  spread ^ (spread >> 29)
}

// The rest is only for claims.

// The size of the code, the cycles and one reader's words.
pub spec fn Machine.bytes(self) -> Int { layout.extent_of(@program).bytes() }

// What a call of `next` gives, as a value.
pub data Pulled { thread: Color, reader: Reader }

pub fn pulled(take reader: Reader) -> Pulled? {
  thread = reader.next()
  Pulled { thread, reader }
}

// A new reader, after it has pulled `count` threads. It's none if one of those pulls doesn't
// return.
pub spec fn Machine.reader_after(self, count: Int) -> Reader? {
  decreases max(count, 0)

  if count <= 0 { return @reader() }
  pulled(try @reader_after(count - 1))?.reader
}

// The machine's stream: what a new reader's `next` returns, after `index` earlier calls.
pub spec fn Machine.thread(self, index: Int) -> Color? { pulled(try @reader_after(index))?.thread }
