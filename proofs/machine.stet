// What ties a reader to the description of its pulls.
part of machine

spec fn State.is_snapshot(self, snapshot: Snapshot, at: Address, thread: u32) -> Bool {
  snapshot.at == at
    and snapshot.thread == thread
    and snapshot.words == @words
    and @words.size <= 0xffff_ffff
}

// A pull depends on nothing but the words that it starts from.
pub proof fn same_words_pull_alike(machine: Machine, a: Int, b: Int) {
  require a >= 0, b >= 0, machine.words_after(a) == machine.words_after(b)
  claim machine.thread(a) == machine.thread(b)
  claim machine.words_after(a + 1) == machine.words_after(b + 1)

  (first, second) = (machine.steps_in(a), machine.steps_in(b))
  prove identical(machine.pull(a), machine.pull(b))
  run.is_underway(machine.pull(a), min(first, second), max(first, second))
}
