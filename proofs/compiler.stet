// Why working through the jobs writes the whole layout.
part of compiler

spec fn Compiler.extent(self) -> Extent {
  Extent { code: @code.size, words: @words.size, values: @values.size }
}

spec fn Compiler.is_charged(self) -> Bool {
  @used_bytes == @extent().bytes() and @used_bytes <= @max_bytes
}

// Whether a finished program has all that's been written so far.
spec fn Compiler.leads_to(self, program: Program) -> Bool {
  layout.extent_of(program).bytes() <= largest_u32
    and @extent().is_within(layout.extent_of(program))
    and (every at, slot in @code { slot is none or slot == program.code[at] })
    and (every at, word in @words { program.first_words[at] == word })
    and every at, value in @values { program.values[at] == value }
}

spec fn Job.node(self, start: Extent) -> Node {
  Node { plan: @plan, entry: @entry, next: @next, start }
}

spec fn Job.is_for(self, node: Node) -> Bool {
  @plan == node.plan and @entry == node.entry and @next == node.next
}

spec fn Compiler.is_free(self, address: Int) -> Bool {
  0 <= address < @code.size and @code[address] is none
}

// Writing a node fills its entry and adds what's its own, and changes nothing that was there.
spec fn Compiler.has_added(self, node: Node, before: Compiler) -> Bool {
  @extent() == node.own_end()
    and @is_charged()
    and before.code.size <= @code.size
    and (every at, slot in before.code { at == node.entry or @code[at] == slot })
    and before.words.is_prefix_of(@words)
    and before.values.is_prefix_of(@values)
}

spec fn Compiler.has_queued_parts(self, node: Node, before: Compiler) -> Bool {
  @jobs.size == before.jobs.size + node.part_count()
    and before.jobs.is_prefix_of(@jobs)
    and every index in 0..node.part_count() {
      @jobs[before.jobs.size + index].is_for(node.part(index)) and @is_free(node.part(index).entry)
    }
}

spec fn Compiler.has_added_sources(
  self,
  before: Compiler,
  sources: [Frozen<Plan>],
  next: Int,
) -> Bool {
  @is_charged()
    and @code.size == before.code.size + sources.size
    and @jobs.size == before.jobs.size + sources.size
    and before.code.is_prefix_of(@code)
    and before.jobs.is_prefix_of(@jobs)
    and every i, source in sources {
      job = @jobs[before.jobs.size + i]
      job.plan == source
        and job.entry == before.code.size + i
        and job.next == next
        and @is_free(job.entry)
    }
}

spec fn Compiler.has_added_widths(self, before: Compiler, bands: [Band]) -> Bool {
  @words.size == before.words.size + bands.size
    and before.words.is_prefix_of(@words)
    and every i, band in bands { @words[before.words.size + i] == band.width }
}

// Each job has a node in `waiting`, and a free address of its own. Written from the last to the
// first, those nodes take up just what's left of the root.
spec fn Compiler.is_waiting_for(self, waiting: List<Node>, root: Node) -> Bool {
  @is_charged()
    and waiting.size == @jobs.size
    and (every i, node in waiting {
      @jobs[i].is_for(node) and @is_free(node.entry) and node.end().is_within(root.end())
    })
    and (every j in 0..waiting.size {
      every i in 0..j { waiting[i].entry < waiting[j].entry }
    })
    and (every i in 0..waiting.size {
      waiting[i].end() == if i == 0 { root.end() } else { waiting[i - 1].start }
    })
    and @extent() == if waiting.is_empty() { root.end() } else { waiting[waiting.size - 1].start }
}

// The root is compiled in any program that has what's written so far, and the waiting nodes.
spec fn Compiler.would_finish(self, waiting: List<Node>, root: Node) -> Bool {
  every program: Program {
    if @leads_to(program) and every node in waiting { layout.is_compiled(program, node) } {
      layout.is_compiled(program, root)
    }
  }
}

// The last node gives way to its parts.
spec fn after_job(waiting: List<Node>) -> List<Node> {
  opaque

  require waiting.size > 0

  spec last = waiting.size - 1
  claim result.size == last + waiting[last].part_count()
  claim every i, node in result {
    node == if i < last { waiting[i] } else { waiting[last].part(i - last) }
  }

  node = waiting[waiting.size - 1]
  waiting[..waiting.size - 1] + range_list(0, node.part_count()).map(index => node.part(index))
}

proof fn job_is_done(
  before: Compiler,
  popped: Compiler,
  after: Compiler,
  waiting: List<Node>,
  root: Node,
) {
  require waiting.size > 0, before.is_waiting_for(waiting, root), before.would_finish(waiting, root)

  spec last = waiting.size - 1
  spec node = waiting[last]

  require identical(popped, Compiler { ..before, jobs: before.jobs[..last] })
  require after.has_added(node, popped), after.has_queued_parts(node, popped)
  require every program: Program {
    if after.leads_to(program) { layout.is_written(program, node) }
  }

  claim after.is_waiting_for(after_job(waiting), root)
  claim after.would_finish(after_job(waiting), root)

  prove every index in 0..node.part_count() { node.part(index).end().is_within(node.end()) } by {
    layout.parts_are_apart(node, index, index)
  }

  prove every program: Program {
    if after.leads_to(program)
        and every part in after_job(waiting) { layout.is_compiled(program, part) } {
      layout.is_compiled(program, root)
    }
  } by {
    prove before.leads_to(program)
    prove every index in 0..node.part_count() { layout.is_compiled(program, node.part(index)) } by {
      prove after_job(waiting)[last + index] == node.part(index)
    }

    prove layout.is_compiled(program, node)
    prove every i in 0..last { layout.is_compiled(program, waiting[i]) } by {
      prove after_job(waiting)[i] == waiting[i]
    }
  }
}
