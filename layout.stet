// Says where a compiled plan's instructions, registers and values are. It's only for claims: the
// compiler is proved to write this layout, and the machine to give the plan's threads from it.
import ./border { Band, bands_of, has_turn }
import ./machine { Program }
import ./plan { Plan }
import ./values { largest_u32 }

part proofs/layout

// An amount of each thing that a program holds, or a position in each.
pub spec data Extent { code: Int = 0, words: Int = 0, values: Int = 0 }

pub spec fn Extent.plus(self, other: Extent) -> Extent {
  Extent { code: @code + other.code, words: @words + other.words, values: @values + other.values }
}

pub spec fn Extent.is_within(self, other: Extent) -> Bool {
  @code <= other.code and @words <= other.words and @values <= other.values
}

pub spec fn Extent.bytes(self) -> Int { 24 * @code + 4 * @words + 4 * @values }

// What a plan's outermost call takes. That counts its parts' entries, and not its own.
pub spec fn own_extent(plan: Plan) -> Extent {
  match plan {
    :cycle(values) => Extent { words: 1, values: values.size }
    :stretch(_, _) | :select(_, _) => Extent { code: 4, words: 2 }
    :interleave(sources, none) => Extent { code: sources.size, words: 1 }
    :interleave(sources, some(_)) => Extent { code: sources.size + 3, words: 2 }
    // Each band and the ground has an entry. Each band has a count, and any `turn` follows those.
    :switch(_, _, _) => {
      bands = bands_of(plan)
      Extent { code: bands.size + 1, words: bands.size + if has_turn(bands) { 1 } else { 0 } }
    }
    :reverse(_, _, longest) | :mirror(_, _, longest) => Extent { code: 5, words: 2 + Int(longest) }
    :stripe_widths(_, _) => Extent { code: 1, words: 2 }
  }
}

// The streams that a plan pulls from. Any lengths come last.
pub spec fn parts(plan: Plan) -> List<Frozen<Plan>> {
  claim every part in result { part.call_count() < plan.call_count() }

  match plan {
    :cycle(_) => []
    :interleave(sources, none) => sources
    :interleave(sources, some(lengths)) => sources + [lengths]
    :switch(_, _, _) => border.streams_of(plan)
    :stretch(a, b) | :select(a, b) | :reverse(a, b, _) | :mirror(a, b, _) => [a, b]
    :stripe_widths(source, _) => [source]
  }
}

// What a plan's own call takes, together with its parts from number `first` on.
pub spec fn extent_from(plan: Plan, first: Int) -> Extent {
  claim Extent {}.is_within(result) and own_extent(plan).is_within(result)
  decreases (plan.call_count(), max(parts(plan).size - first, 0))

  part = parts(plan).get(first) else return own_extent(plan)
  extent_from(plan, first + 1).plus(extent_from(part, 0))
}

// One use of a plan. Its code is entered at `entry`, and hands its thread to `next`. All else that
// it has is in one stretch from `start`: first what's its own, and then its parts, last to first.
pub spec data Node { plan: Plan, entry: Int, next: Int, start: Extent }

pub spec fn root(plan: Plan) -> Node {
  Node { plan, entry: machine.entry, next: machine.done, start: Extent { code: 1 } }
}

pub spec fn Node.end(self) -> Extent { @start.plus(extent_from(@plan, 0)) }

pub spec fn Node.own_end(self) -> Extent { @start.plus(own_extent(@plan)) }

pub spec fn Node.part_count(self) -> Int { parts(@plan).size }

pub spec fn Node.part(self, index: Int) -> Node {
  require 0 <= index < @part_count()

  code = @start.code
  (entry, next) = match @plan {
    :interleave(sources, _) => if index < sources.size {
      (code + index, @next)
    } else {
      (code + index + 1, code + index)
    }
    :switch(_, _, _) => (code + index, @next)
    :reverse(_, _, _) => (code + 2 * index + 2, code + 2 * index + 1)
    :stripe_widths(_, _) => (@entry, code)
    else => (code + 2 * index + 1, code + 2 * index)
  }

  Node { plan: parts(@plan)[index], entry, next, start: @start.plus(extent_from(@plan, index + 1)) }
}

// Each part ends where the one before it starts, so they're inside the whole and don't overlap.
pub proof fn parts_are_apart(node: Node, index: Int, later: Int) {
  require 0 <= index <= later < node.part_count()
  claim node.own_end().is_within(node.part(later).start)
  claim node.part(later)
    .end()
    .is_within(if later > index { node.part(index).start } else { node.end() })

  extent_shrinks(node.plan, 0, later)
  if later > index { extent_shrinks(node.plan, index + 1, later) }
}

proof fn extent_shrinks(plan: Plan, first: Int, later: Int) {
  require 0 <= first <= later <= parts(plan).size
  claim extent_from(plan, later).is_within(extent_from(plan, first))
  decreases later - first

  if first < later { extent_shrinks(plan, first + 1, later) }
}

pub spec fn is_compiled(program: Program, node: Node) -> Bool {
  opaque

  decreases node.plan.call_count()

  is_written(program, node)
    and every index in 0..node.part_count() { is_compiled(program, node.part(index)) }
}

// Whether a node's own instructions, first words and values are in the program.
pub spec fn is_written(program: Program, node: Node) -> Bool {
  opaque

  if not node.has_room_in(program) { return false }
  entry = u32(node.entry)
  next = u32(node.next)
  code = u32(node.start.code)
  word = u32(node.start.words)
  at_entry = program.code[entry]
  own = program.code[code..]
  first = program.first_words[word..]
  match node.plan {
    :cycle(values) => {
      start = u32(node.start.values)
      end = u32(node.own_end().values)
      at_entry == :cycle(word, start, end, next)
        and first[0] == end - 1
        and every i, value in values { program.values[start + i] == value }
    }
    :stretch(_, _) => at_entry == :replay(word, word + 1, next, code + 3)
      and own[0] == :store(word + 1, entry)
      and own[2] == :store(word, code + 1)
      and first[0] == 0
    :interleave(sources, none) => {
      end = u32(node.start.code + sources.size)
      at_entry == :take_turn(word, code, end) and first[0] == end - 1
    }
    :interleave(sources, some(_)) => {
      end = u32(node.start.code + sources.size)
      at_entry == :count_down(word + 1, end + 2, end + 1)
        and program.code[end] == :begin_turn(word, code, end, word + 1, entry)
        and program.code[end + 2] == :continue_turn(word)
        and first[0] == end - 1
        and first[1] == 0
    }
    :select(_, _) => at_entry == :count_down(word, code + 1, code + 3)
      and own[0] == :sift(word + 1, next, entry)
      and own[2] == :begin_turn(word + 1, 0, 2, word, entry)
      and first[0] == 0
      and first[1] == 1
    :switch(_, _, _) => {
      bands = bands_of(node.plan)
      end = u32(node.start.code + bands.size)
      turn = u32(node.start.words + bands.size)
      (every i, band in bands { program.first_words[word + i] == band.width })
        and if has_turn(bands) {
          at_entry == :follow_bands(turn, code, end, word, entry)
            and program.first_words[turn] == code
        } else {
          // A lone band's count is enough to choose between it and the ground.
          at_entry == :count_down(word, code, end)
        }
    }
    :reverse(_, _, _) => at_entry == :pop(word + 1, next, code + 4)
      and own[0] == :count_down(word, code + 2, entry)
      and own[1] == :push(word + 1, code)
      and own[3] == :store(word, code)
      and first[0] == 0
      and first[1] == 0
    :mirror(_, _, _) => at_entry == :count_down(word, code + 1, code + 4)
      and own[0] == :push(word + 1, next)
      and own[2] == :store(word, entry)
      and own[4] == :pop(word + 1, next, code + 3)
      and first[0] == 0
      and first[1] == 0
    :stripe_widths(_, widest) =>
      own[0] == :measure(word, word + 1, widest, next, entry) and first[1] == 0
  }
}

pub spec fn extent_of(program: Program) -> Extent {
  Extent { code: program.code.size, words: program.first_words.size, values: program.values.size }
}

pub spec fn Node.has_room_in(self, program: Program) -> Bool {
  extent_of(program).bytes() <= largest_u32
    and 0 <= @entry < program.code.size
    and 0 <= @next <= machine.done
    and Extent {}.is_within(@start)
    and @own_end().is_within(extent_of(program))
}
